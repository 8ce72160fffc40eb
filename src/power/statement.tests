import ./day { Day, Offer }
import ./hour { GridState }
import ./samples { generator_at, triangle }

// Station a has a slow generator, and its rival in town c a quick one. No line can fill up.
const open_market =
  triangle(1000, [generator_at("a", ramp: 60, warm_up_hours: 2), generator_at("c")])

// Station a's statement for a day of 200 MW, on which its rival asks for 50.
fn statement(edit state: GridState, offers: [Offer]) -> Statement {
  today = Day {
    number: 1,
    demand: List.filled(24, [0, 0, 200]),
    offers: offers + [Offer { generator: "c", price: 50 }],
    breakdowns: [],
  }

  Statement(open_market, "a", today.run(open_market, edit state))
}

test "a station earns its price, less its fuel, its start and its hours of heating" {
  var state = GridState.cold(open_market)
  earned = statement(edit state, [Offer { generator: "a", price: 30, until_hour: 5 }])
  expect earned.entries[..8].map(it => it.output) == [0, 0, 60, 120, 180, 120, 60, 0]
  expect earned.revenue == 360 * 30 + 180 * 10  // While it stops, it's paid for its fuel.
  expect earned.costs == 540 * 10 + 500 + 7 * 20
  expect earned.earnings == 6560
}

test "a generator that's warmed and never wanted loses money" {
  var state = GridState.cold(open_market)
  expect statement(edit state, [Offer { generator: "a", price: 51 }]).earnings == -500 - 24 * 20
  expect statement(edit state, [Offer { generator: "a", price: 51 }]).earnings == -24 * 20
}

test "a generator that's left cold costs nothing" {
  var state = GridState.cold(open_market)
  expect statement(edit state, []).costs == 0
}

test "being slow to turn down doesn't let a generator name its price" {
  var state = GridState.cold(open_market)
  _ = statement(edit state, [Offer { generator: "a", price: 30 }])
  greedy = statement(edit state, [Offer { generator: "a", price: 120 }])
  expect greedy.entries[..4].map(it => it.output) == [140, 80, 20, 0]
  expect greedy.revenue == 240 * 50
  expect greedy.entries[0].turn_downs.map(it => it.reason) == [:cheaper_power]
}
