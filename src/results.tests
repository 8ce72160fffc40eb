import ./league { new_league }
import ./plan { house_offers }
import ./power/grid { Megawatts }
import ./power/samples { league_days }

const house_plans = league_grid.stations.flat_map(station => house_offers(station))

test "on a first day that's left to the house, lines fill up but the lights stay on" (seed: u64) {
  var league = new_league(), rng = random.new(seed)
  results = play_day(edit league, house_plans, [], edit rng)
  expect results.hours.all(it => it.unserved == 0)
  expect results.hours.any(it => it.lines.any(line => line.state is :relieved))
  expect league.next_day == 2 and league.seats.all(seat => seat.earnings > 0)
}

// Whether, in each hour, `second`'s coal is only scheduled above its least once `first`'s is at its
// most.
fn takes_coal_first(first: Statement, second: Statement) -> Bool {
  every hour in 1..24 {
    first.entries[hour * 3].scheduled == min(first.entries[hour * 3 - 3].output + 32, 160)
      or second.entries[hour * 3].scheduled == max(second.entries[hour * 3 - 3].output - 32, 0)
  }
}

// The house asks the same for cedar's coal and for damson's, and at night it doesn't need both.
test "a league's ties go one way on its odd days, and the other way on its even days" (seed: u64) {
  var league = new_league(), rng = random.new(seed)
  for is_odd in [true, false, true, false] {
    [_, _, cedar, damson] = play_day(edit league, house_plans, [], edit rng).statements
      else panic("there are four stations")
    expect takes_coal_first(cedar, damson) == is_odd
    expect takes_coal_first(damson, cedar) == not is_odd
  }
}

test "each day is run on the outlook that the league had before it" (seed: u64, outlook: Outlook) {
  var league = new_league(), rng = random.new(seed)
  _ = play_day(edit league, [], [], edit rng)
  league.outlook = outlook
  expected = demand.forecast(league_grid, outlook)

  // Just after midnight, demand may still be held up by the day before.
  for reported in play_day(edit league, [], [], edit rng).hours[2..] {
    for i, town in reported.towns {
      mw = expected[reported.hour][i]
      expect (town.demand - mw).abs() * 10 <= mw + 5
    }
  }
}

test "choosing the next outlook changes nothing else about a day" (seed: u64, chosen: Outlook) {
  var drawn = new_league(), rng = random.new(seed)
  var steered = copy drawn, same_rng = random.new(seed)
  results = play_day(edit drawn, house_plans, [], edit rng)
  expect play_day(edit steered, house_plans, [], edit same_rng, chosen) == results
  expect steered == League { ..drawn, outlook: chosen }
}

test "a season has plenty of every outlook" {
  var league = new_league(), rng = random.new(1)
  outlooks = List.filled_by(365, _ => {
    _ = play_day(edit league, [], [], edit rng)
    league.outlook
  })

  expect Outlook.all.all(outlook => outlooks.count(it => it == outlook) >= 60)
}

test "a rehearsal with a day's real demand has that day's results" (seed: u64) {
  var league = new_league(), rng = random.new(seed)
  for Day { offers, breakdowns, .. } in league_days(edit rng) {
    eve = copy league
    real = play_day(edit league, offers, breakdowns, edit rng)
    actual = real.hours.map(report => report.towns.map(it => Megawatts(it.demand)))
    expect rehearse_day(eve, actual, offers, breakdowns) == real
  }
}
