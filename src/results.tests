import ./league { Person }
import ./plan { house_offers }
import ./power/demand { Outlook }

test "on a first day that's left to the house, lines fill up but the lights stay on" (seed: u64) {
  var league = League("Winter", Person { id: "t", name: "tess" }), rng = random.new(seed)
  offers = league_grid.stations.flat_map(station => house_offers(station))
  results = play_day(edit league, offers, [], edit rng)
  expect results.hours.all(it => it.unserved == 0)
  expect results.hours.any(it => it.lines.any(line => line.state is :relieved))
  expect league.next_day == 2 and league.seats.all(seat => seat.earnings > 0)
}

// At night the house's coal is enough, and cedar's and damson's cost the same.
test "a league's ties go one way on its odd days, and the other way on its even days" (seed: u64) {
  var league = League("Winter", Person { id: "t", name: "tess" }), rng = random.new(seed)
  offers = league_grid.stations.flat_map(station => house_offers(station))
  for winner_is_cedar in [true, false, true, false] {
    statements = play_day(edit league, offers, [], edit rng).statements
    coal_at_three = statements.map(it => it.entries[3 * 3].scheduled)
    expect (coal_at_three[2] > coal_at_three[3]) == winner_is_cedar
  }
}

test "each day is run on the outlook that the league had before it" (seed: u64, outlook: Outlook) {
  var league = League("Winter", Person { id: "t", name: "tess" }), rng = random.new(seed)
  _ = play_day(edit league, [], [], edit rng)
  league.outlook = outlook
  expected = demand.forecast(league_grid, outlook)

  // Just after midnight, demand may still be held up by the day before.
  for reported in play_day(edit league, [], [], edit rng).hours[2..] {
    for i, town in reported.towns {
      mw = expected[reported.hour][i]
      expect (town.demand - mw).abs() * 10 <= mw + 5
    }
  }
}

test "a season has plenty of every outlook" {
  var league = League("Winter", Person { id: "t", name: "tess" }), rng = random.new(1)
  outlooks = List.filled_by(365, _ => {
    _ = play_day(edit league, [], [], edit rng)
    league.outlook
  })

  expect Outlook.all.all(outlook => outlooks.count(it => it == outlook) >= 60)
}
