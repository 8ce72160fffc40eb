import random { Rng }
import ./grid { Grid, Line, LineLimit, Town }
import ./map { league_grid }
import ./samples { random_grid, triangle }

fn generator(town: Size, price: Int, ceiling: Megawatts = 300, floor: Megawatts = 0) -> Source {
  Source { town, price, floor, ceiling }
}

// The triangle, with all of its demand in town c. The last source is cutting that.
fn island(limit: LineLimit, demand: Megawatts, generators: [Source]) -> Island {
  Island {
    sources: generators + [Source.cut(2, demand)],
    loads: [Load { town: 2, demand }],
    network: Network(triangle(limit), []),
  }
}

test "the merit order stands if the lines can carry it" {
  expect island(100, 150, [generator(0, 10), generator(1, 20)]).dispatch()?.taken
    == some([150, 0, 0])
}

// a-c carries two thirds of a's output and a third of b's.
test "output is shifted just far enough to relieve a line" {
  expect island(100, 200, [generator(0, 10), generator(1, 20)]).dispatch()
    == Dispatch { scheduled: [200, 0, 0], taken: [100, 100, 0] }
}

test "a dearer generator is raised if it relieves the line for less" {
  generators = [generator(0, 10), generator(1, 20), generator(2, 25)]
  expect island(100, 200, generators).dispatch()?.taken == some([150, 0, 50, 0])
}

test "cheap power is given up entirely before any demand is cut" {
  expect island(100, 300, [generator(0, 0), generator(1, 120)]).dispatch()?.taken
    == some([0, 300, 0])
}

test "an overload that can't be relieved cuts demand" {
  generators = [generator(0, 10), generator(1, 20, ceiling: 40)]
  expect island(100, 200, generators).dispatch()?.taken == some([130, 40, 30])
}

test "a generator isn't turned down past its floor, even if that cuts demand" {
  generators = [generator(0, 10, floor: 120), generator(1, 20)]
  expect island(100, 200, generators).dispatch()?.taken == some([120, 60, 20])
}

test "there's no dispatch if a floor overloads a line, or exceeds the demand" {
  expect island(100, 200, [generator(0, 10, floor: 151)]).dispatch() is none
  expect island(100, 20, [generator(0, 10, floor: 21)]).dispatch() is none
}

// A drawn hour on the league's grid, with eastport-kingsbury broken.
test "demand isn't cut for an overload that whole megawatts can relieve" {
  demands: List<Megawatts> = [347, 183, 144, 109, 65, 64]
  loads = List.filled_by(6, town => Load { town, demand: demands[town] })
  generators = [
    generator(5, 30, 160, floor: 128),
    generator(4, 30, 160, floor: 128),
    generator(2, 31, 160, floor: 128),
    generator(1, 56, 100),
    generator(2, 71, 120),
    generator(4, 75, 200),
    generator(5, 110, 120),
    generator(1, 111, 120),
  ]
  sources = generators + loads.map(it => Source.cut(it.town, it.demand))
  expect Island { sources, loads, network: Network(league_grid, [5]) }.dispatch()?.taken
    == some([160, 160, 160, 100, 99, 111, 2, 120, 0, 0, 0, 0, 0, 0])
}

test "of two equal offers behind a line, the later one is turned down" {
  generators = [generator(0, 10, ceiling: 100), generator(0, 10, ceiling: 100), generator(2, 50)]
  expect island(100, 200, generators).dispatch()?.taken == some([100, 50, 50, 0])
}

test "no whole outputs serve more demand, or serve the same for less" (seed: u64) {
  var rng = random.new(seed)
  (limit, demand) = (rng.between(50, 60), rng.between(60, 180))
  (a, b) = (generator(0, 10, rng.between(80, 120), rng.below(80)), generator(1, 20, rng.below(90)))

  var best: List<Int>? = none
  for from_a in a.floor..=a.ceiling {
    for from_b in 0..=b.ceiling {
      cut = demand - from_a - from_b
      if cut < 0 or 2 * from_a + from_b > 3 * limit { continue }
      if best is some(other) and other[2] < cut { continue }
      best = [from_a, from_b, cut]
    }
  }

  expect island(limit, demand, [a, b]).dispatch()?.taken == best
}

// Four towns, all joined by tight lines, with demand in the first two. It's small enough to try
// every dispatch, and its few prices often tie.
fn small_mesh(edit rng: Rng) -> Island {
  lines = [(0, 1), (0, 2), (0, 3), (1, 2), (1, 3), (2, 3)].map(((from, to)) => Line {
    name: "{from}-{to}",
    from: "{from}",
    to: "{to}",
    susceptance: rng.between(1, 4),
    limit: 50,
  })

  towns = List.filled_by(4, i => Town { name: "{i}", peak_demand: 0 })
  var network = Network(Grid { towns, lines, stations: [], generators: [] }, [])

  outputs = List.filled_by(4, _ => rng.between(200, 400))
  first = rng.between(0, outputs.sum())
  exports = [outputs[0] - first, outputs[1] + first - outputs.sum(), outputs[2], outputs[3]]
  for edit branch in network.branches {
    branch.limit = max(branch.scaled_flow(exports).abs().ceil_div(branch.scale) + rng.below(3), 50)
  }

  generators = List.filled_by(
    4,
    town => generator(
      town,
      price: [20, 45, 45, 46, 120][rng.below(5)],
      ceiling: outputs[town] + rng.below(12),
      floor: outputs[town] - rng.below(12),
    ),
  )
  loads: List<Load> = [
    Load { town: 0, demand: first + rng.below(15) },
    Load { town: 1, demand: outputs.sum() - first + rng.below(15) },
  ]

  cuts = loads.map(it => Source.cut(it.town, it.demand))
  Island { sources: generators.sorted_by(it => it.price) + cuts, loads, network }
}

// What counts against a dispatch: its cut, then its cost, and then how far down the order it goes.
fn Island.drawbacks(self, amounts: [Int]) -> (Int, Int, Int) {
  var cut = 0, cost = 0, depth = 0
  for i, source in @sources {
    if source.is_cut() { cut += amounts[i] } else { cost += amounts[i] * source.price }
    depth += amounts[i] * i
  }

  (cut, cost, depth)
}

// Tries all the amounts that begin with `chosen`.
fn Island.can_beat(self, taken: [Int], edit chosen: List<Int>) -> Bool {
  left = @demand() - chosen.sum()
  source = @sources.get(chosen.size)
    else return left == 0 and @drawbacks(chosen) < @drawbacks(taken) and @is_safe(chosen)

  least = max(source.floor, left - @sources[chosen.size + 1..].sum(it => it.ceiling))
  for mw in least..=min(source.ceiling, left) {
    chosen.push(mw)
    if @can_beat(taken, edit chosen) { return true }
    _ = chosen.pop()
  }

  false
}

test "on a mesh, no whole amounts cut less, cost less, or keep better to the order" (seed: u64) {
  var rng = random.new(seed), chosen = List<Int>()
  mesh = small_mesh(edit rng)
  expect mesh.dispatch() is some(it) and not mesh.can_beat(it.taken, edit chosen)
}

// An island that's drawn around a safe dispatch, with its lines and generators left hardly any
// room.
fn with_narrow_way(edit rng: Rng, cuts_demand: Bool) -> Island {
  var network = Network(if rng.chance(0.5) { league_grid } else { random_grid(edit rng) }, [])
  towns = copy network.islands[0]
  var outputs = List.filled(network.town_count, 0), served = List.filled(network.town_count, 0)
  for _ in 0..4 {
    mw = rng.between(100, 600)
    outputs[towns[rng.below(towns.size)]] += mw
    served[towns[rng.below(towns.size)]] += mw
  }

  exports = List.filled_by(network.town_count, town => outputs[town] - served[town])
  for edit branch in network.branches {
    branch.limit = max(branch.scaled_flow(exports).abs().ceil_div(branch.scale), 50)
  }

  generators = towns.map(
    town => generator(
      town,
      rng.below(121),
      outputs[town] + rng.below(3),
      max(outputs[town] - rng.below(3), 0),
    )
  )
  loads = towns.map(town => Load {
    town,
    demand: served[town] + if cuts_demand { rng.below(9) } else { 0 },
  })

  cuts = loads.map(it => Source.cut(it.town, it.demand))
  Island { sources: generators.sorted_by(it => it.price) + cuts, loads, network }
}

test "a safe dispatch is found, however little room the lines leave it" (seed: u64) {
  var rng = random.new(seed)
  for _ in 0..20 {
    expect with_narrow_way(edit rng, cuts_demand: true).dispatch() is not none
  }
}

test "a safe dispatch is found when it's far from the cheapest fractions" {
  var rng = random.new(each(29_105, 117_932, 660_692))
  expect with_narrow_way(edit rng, cuts_demand: true).dispatch() is not none
}

test "nothing is cut if it can all be served, however little room the lines leave" (seed: u64) {
  var rng = random.new(seed)
  for _ in 0..20 {
    tight = with_narrow_way(edit rng, cuts_demand: false)
    expect tight.dispatch() is some(it) and it.taken.last_items(tight.loads.size).sum() == 0
  }
}
