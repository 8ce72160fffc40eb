// Running the whole grid for one hour. repairs.stet decides which lines are in service.
part proofs/hour, repairs

import bytes { Bytes }
import ./balance { Area, Balance, Run, Supply, Unit }
import ./dispatch { Load }
import ./grid { Generator, Grid, Megawatts, Price }
import ./machine { Machine }
import ./network { Network, times_listed }
import ./sums

// What one hour hands on to the next, even across midnight. Lists are in the grid's order.
pub data GridState {
  machines: List<Machine>,
  demand: List<Megawatts>,
  lines_out: List<Size>,
  relief: List<Megawatts>,  // What each generator made beyond its schedule, for the lines.
}

pub fn GridState.cold(grid: Grid) -> GridState {
  GridState {
    machines: grid.generators.map(_ => Machine.cold),
    demand: grid.towns.map(_ => 0),
    lines_out: [],
    relief: grid.generators.map(_ => 0),
  }
}

// A league that was saved before relief was kept is taken to have had none.
pub GridState is Bytes {
  version = 2

  fn upgrade(take old: GridStateV1) -> GridState {
    relief: List<Megawatts> = if old.relief.is_empty() {
      old.machines.map(_ => 0)
    } else {
      old.relief
    }

    GridState { machines: old.machines, demand: old.demand, lines_out: old.lines_out, relief }
  }
}

data GridStateV1 {
  machines: List<Machine>,
  demand: List<Megawatts>,
  lines_out: List<Size>,
  relief: List<Megawatts> = [],
}

pub GridStateV1 is Bytes

pub data Conditions {
  demand: List<Megawatts>,
  offers: List<Price?>,
  broken: List<Text>,   // The names of lines and generators.
  reverses_ties: Bool,  // Whether equal offers are taken from the end of the grid's list first.
}

pub data Hour {
  before: ProofOnly<GridState>,
  conditions: Conditions,
  lines_out: List<Size>,
  network: Network,
  islands: List<Balance>,
}

pub spec fn Hour.runs(self) -> [Run] { @islands.flat_map(it => it.runs) }
pub spec fn Hour.supplies(self) -> [Supply] { @islands.flat_map(it => it.supplies) }

// What each of the grid's generators made.
pub spec fn Hour.outputs(self, grid: Grid) -> [Int] { grid.generators.map(it => @output_of(it)) }

pub spec fn Hour.output_of(self, generator: Generator) -> Int {
  @runs().sum(it => if it.unit.generator == generator { it.output } else { 0 })
}

// Whether each of the grid's towns is in just one island, with the hour's demand, and each of its
// generators has just one run, in its own town's island.
pub spec fn Hour.covers(self, grid: Grid) -> Bool {
  @network.is_of(grid, @lines_out)
    and @conditions.demand.size == grid.towns.size
    and @islands.size == @network.islands.size
    and every i, island in @islands {
      is_island_of(island, @network, @network.islands[i], @conditions)
        and every run in island.runs { is_on(grid, run.unit) }
    }
    and every generator in grid.generators {
      @runs().count(it => it.unit.generator == generator) == 1
    }
}

spec fn is_island_of(
  island: Balance,
  network: Network,
  towns: [Size],
  conditions: Conditions,
) -> Bool {
  island.island.network == network
    and island.supplies.map(it => it.town) == towns
    and every supply in island.supplies { conditions.demand.get(supply.town) == supply.demand }
    and every run in island.runs { towns.has(run.unit.town) }
}

spec fn is_on(grid: Grid, unit: Unit) -> Bool {
  grid.generators.has(unit.generator)
    and unit.town < grid.towns.size
    and grid.towns[unit.town].name == unit.generator.town
}

// Whether the unit has its generator's own state, offer and breakdown.
pub spec fn is_as_given(unit: Unit, grid: Grid, before: GridState, conditions: Conditions) -> Bool {
  (unit.fault is some(:broken)) == conditions.broken.has(unit.generator.name)
    and every i, generator in grid.generators {
      generator != unit.generator
        or (before.machines.get(i) == unit.before
          and i < conditions.offers.size
          and conditions.offers[i] == unit.offer
          and before.relief.get(i) == unit.relief_before)
    }
}

// Whether `a` is cheaper than `b`, or wins the tie.
pub spec fn is_ahead(a: Unit, b: Unit, grid: Grid, reverses_ties: Bool) -> Bool {
  (price_a, price_b) = (a.offer else a.generator.fuel_cost, b.offer else b.generator.fuel_cost)
  if price_a != price_b { return price_a < price_b }
  every i, first in grid.generators, j, second in grid.generators {
    first != a.generator or second != b.generator or (if reverses_ties { i > j } else { i < j })
  }
}

pub spec fn Hour.is_in_merit_order(self, grid: Grid) -> Bool {
  every island in @islands, later in 0..island.runs.size, earlier in 0..later {
    is_ahead(island.runs[earlier].unit, island.runs[later].unit, grid, @conditions.reverses_ties)
  }
}

pub spec fn Hour.is_run_on(self, grid: Grid) -> Bool {
  @covers(grid)
    and @is_in_merit_order(grid)
    and every it in @runs() { is_as_given(it.unit, grid, @before, @conditions) }
    and (@conditions.broken.size > 0 or every it in @runs() { not it.unit.is_tripped() })
}

pub fn run(grid: Grid, before: GridState, conditions: Conditions) -> Hour {
  require conditions.demand.size == grid.towns.size
  claim result.before == before and result.conditions == conditions and result.is_run_on(grid)

  units = merit_order(grid, before, conditions)
  broken_lines: List<Size> =
    conditions.broken.filter_map(name => grid.lines.find_where(line => line.name == name))
  hour = run_with_repairs(grid, before, broken_lines, units, conditions)
  if conditions.broken.is_empty() and hour.trips() != 0 {
    panic("demand falls slowly enough that only a breakdown can trip a generator")
  }

  hour
}

// Whether there's one unit for each generator, in merit order.
spec fn are_lined_up(units: [Unit], grid: Grid, conditions: Conditions) -> Bool {
  every unit in units { is_on(grid, unit) and unit.is_fresh() }
    and every generator in grid.generators { units.count(it => it.generator == generator) == 1 }
    and every later in 0..units.size, earlier in 0..later {
      is_ahead(units[earlier], units[later], grid, conditions.reverses_ties)
    }
}

fn merit_order(grid: Grid, before: GridState, conditions: Conditions) -> List<Unit> {
  claim are_lined_up(result, grid, conditions)
  claim every unit in result { is_as_given(unit, grid, before, conditions) }

  var units = List<Unit>()
  for i, generator in grid.generators {
    invariant every j, unit in units {
      unit.generator == grid.generators[j]
        and is_on(grid, unit)
        and unit.is_fresh()
        and is_as_given(unit, grid, before, conditions)
    }

    units.push(Unit {
      generator,
      town: grid.town_index(generator.town),
      before: before.machines[i],
      offer: conditions.offers[i],
      fault: if conditions.broken.has(generator.name) { :broken } else { none },
      relief_before: before.relief[i],
    })
  }

  proof each_once(units, grid)
  if conditions.reverses_ties { units.reverse() }
  units.sorted_by(unit => unit.price())
}

spec fn Hour.is_run_with(
  self,
  grid: Grid,
  before: GridState,
  units: [Unit],
  conditions: Conditions,
) -> Bool {
  @before == before
    and @conditions == conditions
    and @covers(grid)
    and @is_in_merit_order(grid)
    and every it in @runs() {
      any unit in units { it.unit.stands_for(unit) }
    }
}

// Runs the hour with just those lines out.
fn run_without(
  grid: Grid,
  before: GridState,
  lines_out: [Size],
  units: [Unit],
  conditions: Conditions,
) -> Hour {
  proved require are_lined_up(units, grid, conditions), conditions.demand.size == grid.towns.size
  claim result.is_run_with(grid, before, units, conditions) and result.lines_out == lines_out

  network = Network(grid, lines_out)
  var islands = List<Balance>()
  for done, towns in network.islands {
    invariant islands.size == done

    // Each island so far has its own towns' demand and generators.
    invariant every i, island in islands {
      is_island_of(island, network, network.islands[i], conditions)
        and has_units(island, units, network.islands[i])
    }

    islands.push(balance_island(network, towns, units, conditions))
  }

  hour = Hour { before: proof_only(before), conditions, lines_out, network, islands }
  proof islands_cover(hour, grid, units)
  hour
}

spec fn has_units(island: Balance, units: [Unit], towns: [Size]) -> Bool {
  own = units.filter(unit => towns.has(unit.town))
  island.runs.size == own.size and every i, unit in own { island.runs[i].unit.stands_for(unit) }
}

fn balance_island(
  network: Network,
  towns: [Size],
  units: [Unit],
  conditions: Conditions,
) -> Balance {
  proved require every unit in units { unit.is_fresh() }
  claim is_island_of(result, network, towns, conditions) and has_units(result, units, towns)

  loads = towns.map(town => Load { town, demand: conditions.demand[town] })
  Area { loads, network }.balance(units.filter(unit => towns.has(unit.town)))
}

fn Hour.trips(self) -> Int {
  claim (result == 0) == every it in @runs() { not it.unit.is_tripped() }

  @islands.sum(island => island.runs.count(it => it.unit.fault == :tripped))
}

pub fn Hour.island_of(self, town: Size) -> read Balance {
  claim @islands.has(result) and any supply in result.supplies { supply.town == town }

  @islands.first_where(island => island.supplies.any(it => it.town == town))
    else panic("every town is in an island")
}

pub fn Hour.supply_of(self, town: Size) -> Supply {
  claim result.town == town and @supplies().has(result)

  @island_of(town).supplies.first_where(it => it.town == town) else panic("it's in its own island")
}

pub fn Hour.run_of(self, generator: Generator) -> Run {
  claim result.unit.generator == generator and @runs().has(result)

  for island in @islands {
    if island.runs.first_where(it => it.unit.generator == generator) is some(found) { return found }
  }

  panic("every generator is in an island")
}

// Whether `after` has the hour's demand and lines, and each generator as its run left it.
pub spec fn Hour.ends_in(self, grid: Grid, after: GridState) -> Bool {
  after.demand == @conditions.demand
    and after.lines_out == @lines_out
    and after.machines.size == grid.generators.size
    and after.relief.size == grid.generators.size
    and every it in @runs(), i, generator in grid.generators {
      generator != it.unit.generator
        or (it.leaves(after.machines[i]) and after.relief[i] == max(it.output - it.scheduled, 0))
    }
}

pub fn Hour.state_after(self, grid: Grid) -> GridState {
  proved require @covers(grid)
  claim @ends_in(grid, result)

  runs = grid.generators.map(generator => @run_of(generator))

  GridState {
    machines: runs.map(it => it.after()),
    demand: @conditions.demand,
    lines_out: @lines_out,
    relief: runs.map(it => it.relief()),
  }
}
