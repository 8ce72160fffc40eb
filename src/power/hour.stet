// Running the whole grid for one hour.
import ./balance { Area, Balance, Run, Unit }
import ./dispatch { Load }
import ./grid { Generator, Grid, Megawatts, Price }
import ./machine { Machine }
import ./network { Network }

// What one hour hands on to the next, even across midnight. Lists are in the grid's order.
pub data GridState {
  machines: List<Machine>,
  demand: List<Megawatts>,
  lines_out: List<Size>,
  relief: List<Megawatts> = [],  // It's empty on a cold grid, and in a league saved without it.
}

pub fn GridState.cold(grid: Grid) -> GridState {
  GridState {
    machines: grid.generators.map(_ => Machine.cold),
    demand: grid.towns.map(_ => 0),
    lines_out: [],
  }
}

pub data Conditions {
  demand: List<Megawatts>,
  offers: List<Price?>,
  broken: List<Text>,   // The names of lines and generators.
  reverses_ties: Bool,  // Whether equal offers are taken from the end of the grid's list first.
}

pub data Hour { conditions: Conditions, lines_out: List<Size>, islands: List<Balance> }

pub fn run(grid: Grid, before: GridState, conditions: Conditions) -> Hour {
  claim if conditions.broken.is_empty() { result.trips() == 0 }

  units = merit_order(grid, before, conditions)
  broken_lines: List<Size> =
    conditions.broken.filter_map(name => grid.lines.find_where(line => line.name == name))
  var hour = run_without(grid, broken_lines, units, conditions)

  // Switching a repaired line back in changes every flow. It waits if that would trip a generator.
  repaired = before.lines_out.filter(line => not broken_lines.has(line))
  if hour.trips() > 0 and not repaired.is_empty() {
    cautious = run_without(grid, broken_lines + repaired, units, conditions)
    if cautious.trips() < hour.trips() { hour = cautious }
  }

  if conditions.broken.is_empty() and hour.trips() != 0 {
    panic("demand falls slowly enough that only a breakdown can trip a generator")
  }

  hour
}

fn merit_order(grid: Grid, before: GridState, conditions: Conditions) -> List<Unit> {
  claim every unit in result { not unit.is_tripped() }

  var units = List<Unit>()
  for i, generator in grid.generators {
    units.push(Unit {
      generator,
      town: grid.town_index(generator.town),
      before: before.machines[i],
      offer: conditions.offers[i],
      fault: if conditions.broken.has(generator.name) { :broken } else { none },
      relief_before: before.relief.get(i) else 0,
    })
  }

  if conditions.reverses_ties { units.reverse() }
  units.sorted_by(unit => unit.price())
}

fn run_without(grid: Grid, lines_out: [Size], units: [Unit], conditions: Conditions) -> Hour {
  proved require every unit in units { not unit.is_tripped() }

  network = Network(grid, lines_out)
  islands = network.islands.map(towns => {
    loads = towns.map(town => Load { town, demand: conditions.demand[town] })
    Area { loads, network: copy network }.balance(units.filter(unit => towns.has(unit.town)))
  })

  Hour { conditions, lines_out, islands }
}

fn Hour.trips(self) -> Int {
  @islands.sum(island => island.runs.count(it => it.unit.fault == :tripped))
}

pub fn Hour.island_of(self, town: Size) -> read Balance {
  @islands.first_where(island => island.supplies.any(it => it.town == town))
    else panic("every town is in an island")
}

pub fn Hour.run_of(self, generator: Generator) -> Run {
  for island in @islands {
    if island.runs.first_where(it => it.unit.generator == generator) is some(found) { return found }
  }

  panic("every generator is in an island")
}

pub fn Hour.state_after(self, grid: Grid) -> GridState {
  runs = grid.generators.map(generator => @run_of(generator))
  GridState {
    machines: runs.map(it => it.after()),
    demand: @conditions.demand,
    lines_out: @lines_out,
    relief: runs.map(it => it.relief()),
  }
}
