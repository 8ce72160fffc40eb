import ./league { Person }
import ./plan { house_offers }

test "on a first day that's left to the house, lines fill up but the lights stay on" (seed: u64) {
  var league = League("Winter", Person { id: "t", name: "tess" }), rng = random.new(seed)
  offers = league_grid.stations.flat_map(station => house_offers(station))
  results = play_day(edit league, offers, [], edit rng)
  expect results.hours.all(it => it.unserved == 0)
  expect results.hours.any(it => it.lines.any(line => line.state is :relieved))
  expect league.next_day == 2 and league.seats.all(seat => seat.earnings > 0)
}
