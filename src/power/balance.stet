// Balancing one island for one hour: from the generators' offers and limits to their outputs.
import ./dispatch { Dispatch, Island, Load, demand_in, taken_in }
import ./grid { Generator, Megawatts, Price }
import ./machine { Machine, Status, Window, limits_allow }
import ./merit { Source, is_cheapest_first }
import ./network { Network }

// A generator as an hour begins. It has no offer in an hour that's outside its plan.
pub data Unit {
  generator: Generator,
  town: Size,
  before: Machine,
  offer: Price?,
  fault: Fault? = none,
  must_ease: Bool = false,
  relief_before: Megawatts = 0,
} where before.output() <= generator.capacity

pub type Fault = broken | tripped

pub fn Unit.status(self) -> Status {
  match @fault {
    some(:broken) => :broken
    some(:tripped) => :tripped
    none => @before.status(@generator, @offer is not none, @must_ease)
  }
}

// Whether this is `given`, as it came or else eased or tripped.
pub spec fn Unit.stands_for(self, given: Unit) -> Bool {
  self == Unit { ..given, fault: @fault, must_ease: @must_ease }
    and (@fault == given.fault or (given.fault is none and @is_tripped()))
}

pub spec fn Unit.is_tripped(self) -> Bool { @fault is some(:tripped) }

// Whether it's as the hour found it, and neither eased nor tripped.
pub spec fn Unit.is_fresh(self) -> Bool { not @must_ease and not @is_tripped() }

// Whether it's offered and sound, and has warmed up for long enough.
spec fn Unit.is_ready(self) -> Bool {
  is_warm = match @before {
    :cold => @generator.warm_up_hours == 0
    :warming(hours) => hours >= @generator.warm_up_hours
    :warm(_) => true
  }

  is_warm and @offer is not none and @fault is none
}

pub fn Unit.window(self) -> Window {
  // Nothing but its ramp and its capacity holds a generator back, or keeps it from turning down.
  claim if @is_ready() {
    result.ceiling == min(@before.output() + @generator.ramp, @generator.capacity)
  }

  claim result.floor == if @fault is none { max(@before.output() - @generator.ramp, 0) } else { 0 }

  // Outside its plan it comes down as fast as it can, or if it's easing, by at least a fifth.
  claim if @offer is none {
    result.ceiling == result.floor
      or (@status() is :easing and result.ceiling * 5 <= @before.output() * 4)
  }

  @before.window(@generator, @status())
}

// What a generator makes while it stops, outside its plan, is sold at the cost of the fuel.
pub fn Unit.price(self) -> Price { @offer else @generator.fuel_cost }

fn Unit.source(self) -> Source {
  claim result.town == @town
    and result.floor == @window().floor
    and result.ceiling == @window().ceiling

  Window { floor, ceiling } = @window()
  Source { town: @town, price: @price(), floor, ceiling }
}

// What a generator did in an hour. `scheduled` is what it would have made but for the lines.
pub type Run {
  pub readonly unit: Unit,
  pub readonly scheduled: Megawatts,
  pub readonly output: Megawatts,
}
  claim @unit.window().floor <= @output <= @unit.window().ceiling

// How much it made beyond its schedule, for the sake of the lines.
pub fn Run.relief(self) -> Megawatts { max(@output - @scheduled, 0) }

// Whether the generator's limits, or else its fault, take it to `after` with this output.
pub spec fn Run.leaves(self, after: Machine) -> Bool {
  after.output() == @output
    and (@unit.offer is not none or @output > 0 or after is :cold)
    and if @unit.fault is none {
      limits_allow(@unit.generator, @unit.before, after)
    } else {
      after is :cold
    }
}

// The generator's state for the next hour.
pub fn Run.after(self) -> Machine {
  claim @leaves(result)

  @unit.before.after(@unit.status(), @output)
}

pub data Supply { town: Size, demand: Megawatts, unserved: Megawatts } where unserved <= demand

// The island's sources are its runs, in the same order, and then the cuts to its supplies.
pub type Balance {
  pub readonly runs: List<Run>,
  pub readonly supplies: List<Supply>,
  pub readonly island: Island,
  pub readonly dispatch: Dispatch,
}
  claim @runs.sum(it => it.output) + @supplies.sum(it => it.unserved)
    == @supplies.sum(it => it.demand)
  claim @island.network.can_carry(@exports())
  claim @island.exact_exports(@dispatch.taken) == @exports()
  claim @island.sources.size == @runs.size + @supplies.size
  claim @island.loads.sum(it => it.demand) == @supplies.sum(it => it.demand)
  claim @island.is_met_by(@dispatch.scheduled),
    is_cheapest_first(@island.sources, @dispatch.scheduled)
  claim @island.is_met_by(@dispatch.taken), @island.wastes_nothing(@dispatch.taken)
  claim every i, run in @runs {
    @island.sources[i] == run.unit.source()
      and @dispatch.scheduled[i] == run.scheduled
      and @dispatch.taken[i] == run.output
  }
  claim every i, supply in @supplies {
    @island.sources[@runs.size + i].floor == 0
      and @dispatch.taken[@runs.size + i] == supply.unserved
  }

// For each of the grid's towns, what this island generates there, less what it serves there.
pub spec fn Balance.exports(self) -> [Int] {
  range_list(0, @island.network.town_count)
    .map(town => generated_in(town, @runs) - served_in(town, @supplies))
}

pub spec fn generated_in(town: Int, runs: [Run]) -> Int {
  runs.sum(it => if it.unit.town == town { it.output } else { 0 })
}

pub spec fn served_in(town: Int, supplies: [Supply]) -> Int {
  supplies.sum(it => if it.town == town { it.demand - it.unserved } else { 0 })
}

// A generator's place in the island's merit order.
pub fn Balance.rank_of(self, generator: Generator) -> Size {
  claim result < @runs.size and @runs[result].unit.generator == generator

  @runs.find_where(it => it.unit.generator == generator) else panic("it's in its town's island")
}

// The towns of one island, and the lines that they may use.
pub data Area { loads: List<Load>, network: Network }

// Whether the balance is of this area's own towns, demand and lines.
pub spec fn Area.is_served_by(self, balance: Balance) -> Bool {
  balance.island.network == @network
    and balance.supplies.size == @loads.size
    and every i, load in @loads {
      balance.supplies[i].town == load.town and balance.supplies[i].demand == load.demand
    }
}

// `units` are the area's generators, in merit order.
pub fn Area.balance(self, units: [Unit]) -> Balance {
  proved require every unit in units { unit.is_fresh() }
  claim @is_served_by(result)
  claim result.runs.size == units.size
  claim every i, unit in units { result.runs[i].unit.stands_for(unit) }

  // Nothing is eased or tripped if the area can be balanced without that.
  claim if @try_balance(units) is some(plain) { result == plain }

  // A generator only trips if it can't stop in time, and no dispatch is found that keeps it on,
  // even with every other free to ease.
  claim every i, run in result.runs {
    if run.unit.is_tripped() {
      run.unit.before.output() > run.unit.generator.ramp
        and @try_balance(with_trip_undone(all_eased(result.runs.map(it => it.unit)), i)) is none
    }
  }

  // A generator is only kept on past its plan if no dispatch is found that lets it stop.
  claim every i, run in result.runs {
    if run.unit.status() is :easing {
      @try_balance(with_easing_undone(result.runs.map(it => it.unit), i)) is none
    }
  }

  if @try_balance(units) is some(balance) { return balance }

  // A generator whose plan has ended may have been pushing against another's flow on a line.
  eased = all_eased(units)
  safe = @try_balance(eased) else @balance_with_trips(eased)
  balance = @without_needless_easing(safe)
  prove all_eased(balance.runs.map(it => it.unit)) == safe.runs.map(it => it.unit)
  balance
}

fn all_eased(units: [Unit]) -> List<Unit> { units.map(unit => Unit { ..unit, must_ease: true }) }

fn Area.without_needless_easing(self, eased: Balance) -> Balance {
  proved require @is_served_by(eased)
  claim @is_served_by(result) and only_differ_in_easing(result, eased)
  claim every i, run in result.runs {
    run.unit.status() is not :easing
      or @try_balance(with_easing_undone(result.runs.map(it => it.unit), i)) is none
  }

  var balance = eased
  while @with_one_stopped(balance) is some(next) { balance = next }

  balance
}

// Lets one easing generator stop as its plan says, the dearest that the lines can do without.
fn Area.with_one_stopped(self, balance: Balance) -> Balance? {
  claim if result is some(next) { @is_served_by(next) and only_differ_in_easing(next, balance) }
  claim if result is none {
    every i, run in balance.runs {
      run.unit.status() is not :easing
        or @try_balance(with_easing_undone(balance.runs.map(it => it.unit), i)) is none
    }
  }

  units = balance.runs.map(it => it.unit)
  for at, unit in reverse units {
    if unit.status() is :easing and @try_balance(with_easing_undone(units, at)) is some(next) {
      return next
    }
  }

  none
}

spec fn only_differ_in_easing(a: Balance, b: Balance) -> Bool {
  a.runs.size == b.runs.size and every i, run in a.runs {
    run.unit == Unit { ..b.runs[i].unit, must_ease: run.unit.must_ease }
  }
}

// Those that have to keep generating are taken in merit order, and any that doesn't fit is tripped.
// One that's taken can make room on a line for one that didn't fit, so each time they're all tried.
fn Area.balance_with_trips(self, units: [Unit]) -> Balance {
  proved require every unit in units { not unit.is_tripped() }
  claim @is_served_by(result)
  claim result.runs.size == units.size
  claim every i, unit in units { result.runs[i].unit.stands_for(unit) }
  claim every i, unit in units { result.runs[i].unit.must_ease == unit.must_ease }
  claim every i, run in result.runs {
    if run.unit.is_tripped() {
      run.unit.before.output() > run.unit.generator.ramp
        and @try_balance(with_trip_undone(result.runs.map(it => it.unit), i)) is none
    }
  }

  var kept =
    units.map(unit => if unit.window().floor > 0 { Unit { ..unit, fault: :tripped } } else { unit })
  while @first_needless_trip(kept) is some(at) {
    invariant every i, unit in kept {
      unit.stands_for(units[i])
        and (not unit.is_tripped() or unit.before.output() > unit.generator.ramp)
    }

    kept = with_trip_undone(kept, at)
  }

  @try_balance(kept) else panic("cutting all demand is safe once nothing has to generate")
}

fn Area.first_needless_trip(self, units: [Unit]) -> Size? {
  claim if result is some(at) { at < units.size and units[at].is_tripped() }
  claim if result is none {
    every i, unit in units {
      not unit.is_tripped() or @try_balance(with_trip_undone(units, i)) is none
    }
  }

  for at, unit in units {
    if unit.fault == :tripped and @try_balance(with_trip_undone(units, at)) is not none {
      return at
    }
  }

  none
}

fn with_trip_undone(units: [Unit], at: Size) -> List<Unit> {
  claim at < units.size and result == units.with_item_at(at, Unit { ..units[at], fault: none })

  var undone = copy units
  undone[at].fault = none
  undone
}

fn with_easing_undone(units: [Unit], at: Size) -> List<Unit> {
  claim at < units.size and result == units.with_item_at(at, Unit { ..units[at], must_ease: false })

  var undone = copy units
  undone[at].must_ease = false
  undone
}

fn Area.try_balance(self, units: [Unit]) -> Balance? {
  claim if result is some(it) { @is_served_by(it) and it.runs.map(run => run.unit) == units }

  sources = units.map(unit => unit.source()) + @loads.map(it => Source.cut(it.town, it.demand))
  island = Island { sources, loads: @loads, network: @network }
  dispatch = try island.dispatch()

  var runs = List<Run>()
  for i, unit in units {
    invariant runs.sum(it => it.output) == dispatch.taken[..i].sum()
    invariant runs.size == i and every j, run in runs {
      run.unit == units[j]
        and run.scheduled == dispatch.scheduled[j]
        and run.output == dispatch.taken[j]
    }

    invariant every town in 0..@network.town_count {
      generated_in(town, runs) == taken_in(town, island.sources[..i], dispatch.taken)
    }

    runs.push(Run { unit, scheduled: dispatch.scheduled[i], output: dispatch.taken[i] })
  }

  var supplies = List<Supply>()
  for i, load in @loads {
    invariant runs.sum(it => it.output) + supplies.sum(it => it.unserved)
      == dispatch.taken[..units.size + i].sum()
    invariant supplies.sum(it => it.demand) == @loads[..i].sum(it => it.demand)
    invariant supplies.size == i and every j, supply in supplies {
      supply.town == @loads[j].town
        and supply.demand == @loads[j].demand
        and supply.unserved == dispatch.taken[units.size + j]
    }

    invariant every town in 0..@network.town_count {
      generated_in(town, runs) - served_in(town, supplies)
        == taken_in(town, island.sources[..units.size + i], dispatch.taken)
          - demand_in(town, @loads[..i])
    }

    unserved = dispatch.taken[units.size + i]
    supplies.push(Supply { town: load.town, demand: load.demand, unserved })
  }

  Balance { runs, supplies, island, dispatch }
}
