import ./samples { generator_at, random_hours, triangle }

const lone = triangle(100, [generator_at("c", ramp: 100, warm_up_hours: 2)])

// The lone generator's output in each hour of a day whose demand is 250 MW.
fn outputs(
  edit state: GridState,
  offer: Offer,
  take breakdowns: List<Breakdown> = [],
) -> List<Int> {
  day = Day { number: 1, demand: List.filled(24, [0, 0, 250]), offers: [offer], breakdowns }
  day.run(lone, edit state).map(done => done.run_of(lone.generators[0]).output)
}

const all_day = Offer { generator: "c", price: 10 }

test "a generator keeps to the hours of its offer" {
  var state = GridState.cold(lone)
  expect outputs(edit state, Offer { ..all_day, from_hour: 1, until_hour: 7 })[..10]
    == [0, 0, 0, 100, 200, 250, 250, 150, 50, 0]
}

test "warming and output carry over midnight" {
  var state = GridState.cold(lone)
  expect outputs(edit state, Offer { ..all_day, from_hour: 23 }).sum() == 0
  expect outputs(edit state, all_day)[..4] == [0, 100, 200, 250]
  expect outputs(edit state, Offer { ..all_day, from_hour: 12 })[..3] == [150, 50, 0]
}

test "a repaired generator has to warm up again" {
  var state = GridState.cold(lone)
  breakdown = Breakdown { equipment: "c", from_hour: 5, until_hour: 7 }
  expect outputs(edit state, all_day, [breakdown])[..10] == [0, 0, 100, 200, 250, 0, 0, 0, 0, 100]
}

test "every hour balances, whatever the grid, the plans and the breakdowns" (seed: u64) {
  (grid, hours) = random_hours(seed)
  for done in hours {
    generated = grid.generators.sum(generator => done.run_of(generator).output)
    unserved = done.islands.flat_map(island => island.supplies).sum(supply => supply.unserved)
    expect generated + unserved == done.conditions.demand.sum()
  }
}

test "only a new breakdown makes a generator change faster than its limits allow" (seed: u64) {
  (grid, hours) = random_hours(seed)
  for i, generator in grid.generators {
    var last = 0, hours_heated = 0, was_broken = List<Text>()
    for done in hours {
      Conditions { offers, broken, .. } = done.conditions
      output = done.run_of(generator).output
      is_sudden = (output - last).abs() > generator.ramp
      expect not is_sudden or (output == 0 and broken.any(name => not was_broken.has(name)))
      expect output == 0
        or (hours_heated >= generator.warm_up_hours and not broken.has(generator.name))
      expect output <= generator.capacity

      is_cold = is_sudden or broken.has(generator.name) or (offers[i] is none and output == 0)
      hours_heated = if is_cold { 0 } else { hours_heated + 1 }
      last = output
      was_broken = broken
    }
  }
}

test "equal prices are taken in the grid's order on odd days, and in reverse on even ones" {
  trio = triangle(1000, ["a", "b", "c"].map(town => generator_at(town)))
  (number, shares) = each(
    (1, [300, 100, 0]),
    (2, [0, 100, 300]),
    (3, [300, 100, 0]),
    (364, [0, 100, 300]),
    (365, [300, 100, 0]),
  )

  // The order in which the offers were made counts for nothing.
  offers = ["b", "c", "a"].map(generator => Offer { generator, price: 40 })
  day = Day { number, demand: List.filled(24, [0, 0, 400]), offers, breakdowns: [] }
  var state = GridState.cold(trio)
  for done in day.run(trio, edit state) {
    expect trio.generators.map(it => Int(done.run_of(it).output)) == shares
  }
}
