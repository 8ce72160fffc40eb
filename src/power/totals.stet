// A statement's entries, added up for each generator. These aren't saved. They're worked out as a
// statement is shown, so every day has them, whenever it was run.
import format { Flat }
import json { Json }
import ./grid { Generator, Grid }
import ./statement { Entry, Statement }
import ./turn_down { TurnDown }

pub data Totaled is Json { statement: Flat<Statement>, totals: List<Totals> }

// One generator's day.
pub data Totals {
  generator: Text,
  output: Int,
  starts: Int,
  revenue: Int,
  costs: Int,
  earnings: Int,
  turned_down: Map<Text, Int>,  // Megawatts, by the name of the reason.
}

pub fn Totaled.new(grid: Grid, statement: Statement) -> Totaled {
  claim result.statement.value == statement
  claim result.totals.size == grid.generators.count(it => it.station == statement.station)
  claim every i, generator in grid.generators.filter(it => it.station == statement.station) {
    result.totals[i].add_up(generator, statement.entries)
  }

  own = grid.generators.filter(it => it.station == statement.station)
  Totaled { statement: Flat(statement), totals: own.map(it => Totals(it, statement.entries)) }
}

pub spec fn Totals.add_up(self, generator: Generator, entries: [Entry]) -> Bool {
  own = entries.filter(it => it.generator == generator.name)
  @generator == generator.name
    and @output == own.sum(it => it.output)
    and @starts == own.count(it => it.heating_cost > generator.hourly_cost)
    and @revenue == own.sum(it => it.revenue)
    and @costs == own.sum(it => it.fuel_cost) + own.sum(it => it.heating_cost)
    and @earnings == @revenue - @costs
    and sums_by_reason(@turned_down, own.flat_map(it => it.turn_downs))
}

// Whether it has just the reasons that occurred, each with all of its megawatts.
spec fn sums_by_reason(sums: Map<Text, Int>, steps: [TurnDown]) -> Bool {
  every name: Text {
    sums.has(name) == steps.any(it => it.reason.name == name)
      and (sums.get(name) else 0) == steps.sum(it => if it.reason.name == name { it.mw } else { 0 })
  }
}

fn Totals.new(generator: Generator, entries: [Entry]) -> Totals {
  claim result.add_up(generator, entries)

  own = entries.filter(it => it.generator == generator.name)
  revenue = own.sum(it => it.revenue)
  costs = own.sum(it => it.fuel_cost) + own.sum(it => it.heating_cost)
  Totals {
    generator: generator.name,
    output: own.sum(it => it.output),
    // A start is charged on top of its hour's heating.
    starts: own.count(it => it.heating_cost > generator.hourly_cost),
    revenue,
    costs,
    earnings: revenue - costs,
    turned_down: by_reason(own.flat_map(it => it.turn_downs)),
  }
}

fn by_reason(steps: [TurnDown]) -> Map<Text, Int> {
  claim sums_by_reason(result, steps)

  var sums = Map<Text, Int>()
  for at, step in steps {
    invariant sums_by_reason(sums, steps[..at])

    sums.get_or_insert(step.reason.name, 0) += step.mw
  }

  sums
}
