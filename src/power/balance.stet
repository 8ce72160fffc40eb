// Balancing one island for one hour: from the generators' offers and limits to their outputs.
import ./dispatch { Dispatch, Island, Load }
import ./grid { Generator, Megawatts, Price }
import ./machine { Machine, Status, Window, limits_allow }
import ./merit { Source }
import ./network { Network }

// A generator as an hour begins. It has no offer in an hour that's outside its plan.
pub data Unit {
  generator: Generator,
  town: Size,
  before: Machine,
  offer: Price?,
  fault: Fault? = none,
  must_ease: Bool = false,
  relief_before: Megawatts = 0,
} where before.output() <= generator.capacity

pub type Fault = broken | tripped

pub fn Unit.status(self) -> Status {
  match @fault {
    some(:broken) => :broken
    some(:tripped) => :tripped
    none => @before.status(@generator, @offer is not none, @must_ease)
  }
}

pub fn Unit.window(self) -> Window { @before.window(@generator, @status()) }

// What a generator makes while it stops, outside its plan, is sold at the cost of the fuel.
pub fn Unit.price(self) -> Price { @offer else @generator.fuel_cost }

fn Unit.source(self) -> Source {
  Window { floor, ceiling } = @window()
  Source { town: @town, price: @price(), floor, ceiling }
}

// What a generator did in an hour. `scheduled` is what it would have made but for the lines.
pub type Run {
  pub readonly unit: Unit,
  pub readonly scheduled: Megawatts,
  pub readonly output: Megawatts,
}
  claim @unit.window().floor <= @output <= @unit.window().ceiling

// How much it made beyond its schedule, for the sake of the lines.
pub fn Run.relief(self) -> Megawatts { max(@output - @scheduled, 0) }

// The generator's state for the next hour.
pub fn Run.after(self) -> Machine {
  claim result.output() == @output
  claim @unit.fault is not none or limits_allow(@unit.generator, @unit.before, result)
  claim if @unit.fault is not none { result is :cold }

  @unit.before.after(@unit.status(), @output)
}

pub data Supply { town: Size, demand: Megawatts, unserved: Megawatts } where unserved <= demand

// The island's sources are its runs, in the same order, and then the cuts to its supplies.
pub type Balance {
  pub readonly runs: List<Run>,
  pub readonly supplies: List<Supply>,
  pub readonly island: Island,
  pub readonly dispatch: Dispatch,
}
  claim @runs.sum(it => it.output) + @supplies.sum(it => it.unserved)
    == @supplies.sum(it => it.demand)

// A generator's place in the island's merit order.
pub fn Balance.rank_of(self, generator: Generator) -> Size {
  @runs.find_where(it => it.unit.generator == generator) else panic("it's in its town's island")
}

// The towns of one island, and the lines that they may use.
pub data Area { loads: List<Load>, network: Network }

// `units` are the area's generators, in merit order.
pub fn Area.balance(self, units: [Unit]) -> Balance {
  if @try_balance(units) is some(balance) { return balance }

  // A generator whose plan has ended may have been pushing against another's flow on a line.
  eased = units.map(unit => Unit { ..unit, must_ease: true })
  @try_balance(eased) else @balance_with_trips(eased)
}

// Those that have to keep generating are taken in merit order, and any that doesn't fit is tripped.
// One that's taken can make room on a line for one that didn't fit, so each time they're all tried.
fn Area.balance_with_trips(self, units: [Unit]) -> Balance {
  var kept =
    units.map(unit => if unit.window().floor > 0 { Unit { ..unit, fault: :tripped } } else { unit })
  while @first_needless_trip(kept) is some(at) { kept = with_trip_undone(kept, at) }

  @try_balance(kept) else panic("cutting all demand is safe once nothing has to generate")
}

fn Area.first_needless_trip(self, units: [Unit]) -> Size? {
  for at, unit in units {
    if unit.fault == :tripped and @try_balance(with_trip_undone(units, at)) is not none {
      return at
    }
  }

  none
}

fn with_trip_undone(units: [Unit], at: Size) -> List<Unit> {
  var undone = copy units
  undone[at].fault = none
  undone
}

fn Area.try_balance(self, units: [Unit]) -> Balance? {
  sources = units.map(unit => unit.source()) + @loads.map(it => Source.cut(it.town, it.demand))
  island = Island { sources, loads: @loads, network: @network }
  dispatch = try island.dispatch()

  var runs = List<Run>()
  for i, unit in units {
    invariant runs.sum(it => it.output) == dispatch.taken[..i].sum()

    runs.push(Run { unit, scheduled: dispatch.scheduled[i], output: dispatch.taken[i] })
  }

  var supplies = List<Supply>()
  for i, load in @loads {
    invariant runs.sum(it => it.output) + supplies.sum(it => it.unserved)
      == dispatch.taken[..units.size + i].sum()
    invariant supplies.sum(it => it.demand) == @loads[..i].sum(it => it.demand)

    unserved = dispatch.taken[units.size + i]
    supplies.push(Supply { town: load.town, demand: load.demand, unserved })
  }

  Balance { runs, supplies, island, dispatch }
}
