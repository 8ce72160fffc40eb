// What a station earned in a day, hour by hour.
import json { Json }
import ./balance { Balance, Run }
import ./grid { Generator, Grid, Price }
import ./hour { Hour }
import ./machine { Status }
import ./turn_down { TurnDown }

pub data Statement is Json {
  station: Text,
  revenue: Int,
  costs: Int,
  earnings: Int,
  entries: List<Entry>,
}

// One generator's hour.
pub data Entry {
  hour: Int,
  generator: Text,
  status: Status,
  offer: Price?,
  scheduled: Int,
  output: Int,
  rate: Price,
  revenue: Int,
  fuel_cost: Int,
  heating_cost: Int,
  turn_downs: List<TurnDown>,
}

// Whether it has one true entry for each of the station's generators in each hour, and no others.
pub spec fn Statement.is_of(self, grid: Grid, hours: [Hour]) -> Bool {
  every entry in @entries {
    0 <= entry.hour < hours.size and entry.is_from(hours[entry.hour])
  }
    and every at in 0..hours.size, generator in grid.generators {
      @entries.count(it => it.is_for(generator, at))
        == if generator.station == @station { 1 } else { 0 }
    }
    and @revenue == @entries.sum(it => it.revenue)
    and @costs == @entries.sum(it => it.fuel_cost) + @entries.sum(it => it.heating_cost)
    and @earnings == @revenue - @costs
}

pub spec fn Entry.is_for(self, generator: Generator, at: Int) -> Bool {
  @generator == generator.name and @hour == at
}

pub spec fn Entry.is_from(self, done: Hour) -> Bool {
  any island in done.islands, rank in 0..island.runs.size { @is_true_of(island, rank) }
}

pub spec fn Entry.is_true_of(self, island: Balance, rank: Int) -> Bool {
  run = island.runs.get(rank) else return false
  @records(run)
    and @is_paid_for(run, island.runs)
    and @is_charged_for(run)
    and turn_down.explains(@turn_downs, island, rank)
}

pub fn Statement.new(grid: Grid, station: Str, hours: [Hour]) -> Statement {
  claim result.station == station and result.is_of(grid, hours)

  var entries = List<Entry>()
  for at, done in hours {
    invariant every entry in entries { 0 <= entry.hour < at and entry.is_from(hours[entry.hour]) }

    entries += hour_entries(grid, station, at, done)
  }

  revenue = entries.sum(it => it.revenue)
  costs = entries.sum(it => it.fuel_cost) + entries.sum(it => it.heating_cost)
  Statement { station, revenue, costs, earnings: revenue - costs, entries }
}

fn hour_entries(grid: Grid, station: Str, at: Int, done: Hour) -> List<Entry> {
  claim every entry in result { entry.hour == at and entry.is_from(done) }
  claim every generator in grid.generators {
    result.count(it => it.is_for(generator, at)) == if generator.station == station { 1 } else { 0 }
  }

  var entries = List<Entry>()
  for next, generator in grid.generators {
    invariant every i, other in grid.generators {
      entries.count(it => it.is_for(other, at))
        == if i < next and other.station == station { 1 } else { 0 }
    }

    if generator.station != station { continue }
    island = done.island_of(grid.town_index(generator.town))
    entries.push(Entry(grid, at, island, island.rank_of(generator)))
  }

  entries
}

// The entry of the generator at `rank` in the island's merit order.
fn Entry.new(grid: Grid, at: Int, island: Balance, rank: Size) -> Entry {
  require rank < island.runs.size
  claim result.hour == at and result.is_true_of(island, rank)

  // Nobody is paid more than they asked, or less than both that and a price that the grid chose.
  claim if result.offer is some(price) { result.rate <= price }
  claim every other in island.runs {
    if could_make_less(other) { result.rate >= min(asked(island.runs[rank]), asked(other)) }
  }

  run = island.runs[rank]
  rate = rate_for(run, going_rate(island))
  Entry {
    hour: at,
    generator: run.unit.generator.name,
    status: run.unit.status(),
    offer: run.unit.offer,
    scheduled: run.scheduled,
    output: run.output,
    rate,
    revenue: run.output * rate,
    fuel_cost: run.output * run.unit.generator.fuel_cost,
    heating_cost: heating_cost(run),
    turn_downs: turn_down.explain(grid, island, rank),
  }
}

pub spec fn Entry.records(self, run: Run) -> Bool {
  @generator == run.unit.generator.name
    and @offer == run.unit.offer
    and @scheduled == run.scheduled
    and @output == run.output
    and (@status is :broken) == (run.unit.fault is some(:broken))
    and (@status is :tripped) == (run.unit.fault is some(:tripped))
}

// NOTES.md's rules of pay. `peers` are all the runs on that part of the grid.
pub spec fn Entry.is_paid_for(self, run: Run, peers: [Run]) -> Bool {
  is_due = if run.output == 0 or could_make_less(run) {
    @rate == asked(run)
  } else if peers.any(it => could_make_less(it)) {
    any dearest in peers {
      could_make_less(dearest)
        and @rate == min(asked(run), asked(dearest))
        and every other in peers { not could_make_less(other) or asked(other) <= asked(dearest) }
    }
  } else {
    @rate == min(asked(run), run.unit.generator.fuel_cost)
  }

  is_due and @revenue == run.output * @rate
}

spec fn asked(run: Run) -> Int { run.unit.offer else run.unit.generator.fuel_cost }

spec fn could_make_less(run: Run) -> Bool {
  run.output > max(run.unit.before.output() - run.unit.generator.ramp, 0)
}

// A generator is heated while it's offered and sound, or still generating. From cold, that's a
// start.
pub spec fn Entry.is_charged_for(self, run: Run) -> Bool {
  generator = run.unit.generator
  is_heated = (run.unit.offer is not none and run.unit.fault is none) or run.output > 0
  start = if run.unit.before is :cold { Int(generator.start_cost) } else { 0 }
  @fuel_cost == run.output * generator.fuel_cost
    and @heating_cost == if is_heated { start + generator.hourly_cost } else { 0 }
}

// A generator is paid its own price. But if its output is only taken because it can't turn down any
// faster, it gets at most the going rate. Otherwise a shift could run flat out until midnight, and
// then charge the highest price all the way down.
fn rate_for(run: Run, going: Price?) -> Price {
  claim result <= run.unit.price()
  claim if run.output == 0 or could_make_less(run) { result == asked(run) }
  claim if run.output > 0 and not could_make_less(run) {
    result == min(asked(run), going else run.unit.generator.fuel_cost)
  }

  if run.output == 0 or is_chosen(run) { return run.unit.price() }
  min(run.unit.price(), going else run.unit.generator.fuel_cost)
}

// The dearest price that the island chose to pay.
fn going_rate(island: Balance) -> Price? {
  claim every run in island.runs {
    if could_make_less(run) { result is some(price) and asked(run) <= price }
  }

  claim if result is some(price) {
    any run in island.runs { could_make_less(run) and asked(run) == price }
  }

  island.runs.filter(run => is_chosen(run)).map(run => run.unit.price()).max()
}

fn is_chosen(run: Run) -> Bool {
  claim result == could_make_less(run)

  run.output > run.unit.window().floor
}

fn heating_cost(run: Run) -> Int {
  Generator { start_cost, hourly_cost, .. } = run.unit.generator
  match (run.unit.before, run.after()) {
    (_, :cold) => 0
    (:cold, _) => Int(start_cost) + hourly_cost
    else => hourly_cost
  }
}
