import ./dispatch { Island }
import ./grid { Megawatts, Price }
import ./hour { Conditions, GridState }
import ./samples { generator_at, random_hours, triangle }
import ./simplex { Bounds, Constraint, Variable }

// Both generators are away from town c, where all the demand is.
const both_remote = triangle(100, [generator_at("a"), generator_at("b")])

fn report(
  demand: Megawatts,
  offers: [Price?],
  take broken: List<Text> = [],
  grid: Grid = both_remote,
) -> HourReport {
  conditions = Conditions { demand: [0, 0, demand], offers, broken, reverses_ties: false }
  HourReport(grid, 0, hour.run(grid, GridState.cold(grid), conditions))
}

test "a relieved overload shows the flow before and after" {
  relieved = report(200, [10, 20])
  expect relieved.cuts.is_empty()
  expect relieved.lines.map(it => it.state) == [:normal, :relieved, :normal]
  expect relieved.lines[1].scheduled_flow == 133.3 and relieved.lines[1].flow == 100
}

test "an overload that can't be relieved is reported with its cut" {
  cut = report(200, [10, none])
  expect (cut.demand, cut.generated, cut.unserved) == (200, 150, 50)
  expect cut.towns[2] == TownReport { town: "c", demand: 200, unserved: 50 }
  expect cut.lines[1].state == :cut_demand
  explanation = "No shift of output could relieve the overload on a-c."
  expect cut.cuts == [Cut { mw: 50, reason: :overload, lines: ["a-c"], explanation }]
}

// With a-c broken, all of c's power comes by b-c. Taking b's in place of a's relieves a-b.
test "a line that a shift of output relieved isn't blamed for another line's cut" {
  var chain = copy both_remote
  chain.lines[0].limit = 50
  chain.lines[2].limit = 100
  cut = report(200, [10, 20], ["a-c"], chain)
  expect cut.cuts.map(it => (it.mw, it.lines)) == [(100, ["b-c"])]
  expect cut.lines.map(it => it.state) == [:relieved, :out, :cut_demand]
}

test "a shortage isn't blamed on a line" {
  expect report(400, [10, none]).cuts.map(it => (it.reason, it.mw))
    == [(:shortage, 100), (:overload, 150)]
}

test "a town that's cut off has a shortage" {
  dark = report(200, [10, 20], ["a-c", "b-c"])
  expect dark.lines.map(it => it.state) == [:normal, :out, :out]
  explanation = "Too little generation was ready to supply c."
  expect dark.cuts == [Cut { mw: 200, reason: :shortage, explanation }]
}

test "no line is ever over its limit, and every cut is explained" (seed: u64) {
  (grid, hours) = random_hours(seed)
  for at, done in hours {
    reported = HourReport(grid, at, done)
    expect reported.demand == done.conditions.demand.sum()
    expect reported.lines.all(it => it.flow.units.abs() <= it.limit * 10)
    expect reported.cuts.sum(cut => cut.mw) == reported.unserved
    expect reported.cuts.all(cut => cut.lines.is_empty() == (cut.reason is :shortage))

    // A line that's blamed really is full.
    for line in reported.lines.filter(it => it.state is :cut_demand) {
      expect line.flow.units.abs() >= (line.limit - 1) * 10
    }
  }
}

// The most that the generators could supply, in fractions, if the `lifted` lines had no limits.
fn most_supplied(balance: Balance, lifted: [Size]) -> F64 {
  Island { sources, loads, network } = balance.island
  demand = F64(loads.sum(it => it.demand))
  var constraints: List<Constraint> = [
    Constraint { weights: sources.map(_ => 1.0), bounds: Bounds { low: demand, high: demand } },
  ]
  for Branch { line, limit, shares, scale } in network.branches {
    if lifted.has(line) { continue }
    drawn = F64(loads.sum(it => shares[it.town] * it.demand)) / F64(scale)
    constraints.push(Constraint {
      weights: sources.map(it => F64(shares[it.town]) / F64(scale)),
      bounds: Bounds { low: drawn - F64(limit), high: drawn + F64(limit) },
    })
  }

  variables = List.filled_by(sources.size, i => Variable {
    cost: if i < balance.runs.size { 0.0 } else { 1.0 },
    bounds: Bounds { low: F64(sources[i].floor), high: F64(sources[i].ceiling) },
  })

  amounts = simplex.minimize(variables, constraints) else panic("the hour has a dispatch")
  amounts[..balance.runs.size].sum()
}

test "of the full lines, a cut names enough to force it, and none that it doesn't need" (
  seed: u64,
) {
  (grid, hours) = random_hours(seed)
  for done in hours {
    lines = HourReport(grid, 0, done).lines
    for balance in done.islands {
      exports = balance.island.exports(balance.dispatch.taken)
      full = done.network.branches
        .filter(it => it.scaled_flow(exports).abs() > (it.limit - 1) * it.scale)
        .map(it => it.line)

      // If no full line holds any power back, then a cut is only down to whole megawatts.
      supplied = most_supplied(balance, []) + 1e-7
      if most_supplied(balance, full) < supplied { continue }

      cleared = full.filter(line => lines[line].state is not :cut_demand)
      expect most_supplied(balance, cleared) < supplied
      for blamed in full.filter(line => not cleared.has(line)) {
        expect most_supplied(balance, cleared + [blamed]) > supplied
      }
    }
  }
}
