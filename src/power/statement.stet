// What a station earned in a day, hour by hour.
import json { Json }
import ./balance { Balance, Run }
import ./grid { Generator, Grid, Price }
import ./hour { Hour }
import ./machine { Status }
import ./turn_down { TurnDown }

pub data Statement is Json {
  station: Text,
  revenue: Int,
  costs: Int,
  earnings: Int,
  entries: List<Entry>,
}

// One generator's hour.
pub data Entry {
  hour: Int,
  generator: Text,
  status: Status,
  offer: Price?,
  scheduled: Int,
  output: Int,
  rate: Price,
  revenue: Int,
  fuel_cost: Int,
  heating_cost: Int,
  turn_downs: List<TurnDown>,
}

pub fn Statement.new(grid: Grid, station: Str, hours: [Hour]) -> Statement {
  claim result.earnings
    == result.entries.sum(it => it.revenue)
      - result.entries.sum(it => it.fuel_cost)
      - result.entries.sum(it => it.heating_cost)

  generators = grid.generators.filter(it => it.station == station)
  var entries = List<Entry>()
  for at, done in hours {
    entries += generators.map(generator => Entry(grid, generator, at, done))
  }

  revenue = entries.sum(it => it.revenue)
  costs = entries.sum(it => it.fuel_cost) + entries.sum(it => it.heating_cost)
  Statement { station, revenue, costs, earnings: revenue - costs, entries }
}

fn Entry.new(grid: Grid, generator: Generator, at: Int, done: Hour) -> Entry {
  claim result.revenue == result.output * result.rate
  claim if result.offer is some(price) { result.rate <= price }

  island = done.island_of(grid.town_index(generator.town))
  rank = island.rank_of(generator)
  run = island.runs[rank]
  rate = rate_for(run, going_rate(island))
  Entry {
    hour: at,
    generator: generator.name,
    status: run.unit.status(),
    offer: run.unit.offer,
    scheduled: run.scheduled,
    output: run.output,
    rate,
    revenue: run.output * rate,
    fuel_cost: run.output * generator.fuel_cost,
    heating_cost: heating_cost(run),
    turn_downs: turn_down.explain(grid, island, rank),
  }
}

// A generator is paid its own price. But if its output is only taken because it can't turn down any
// faster, it gets at most the going rate. Otherwise a shift could run flat out until midnight, and
// then charge the highest price all the way down.
fn rate_for(run: Run, going: Price?) -> Price {
  claim result <= run.unit.price()
  claim if run.output > run.unit.window().floor {
    result == (run.unit.offer else run.unit.generator.fuel_cost)
  }

  claim if 0 < run.output <= run.unit.window().floor {
    result <= (going else run.unit.generator.fuel_cost)
  }

  if run.output == 0 or is_chosen(run) { return run.unit.price() }
  min(run.unit.price(), going else run.unit.generator.fuel_cost)
}

// The dearest price that the island chose to pay.
fn going_rate(island: Balance) -> Price? {
  island.runs.filter(run => is_chosen(run)).map(run => run.unit.price()).max()
}

fn is_chosen(run: Run) -> Bool { run.output > run.unit.window().floor }

fn heating_cost(run: Run) -> Int {
  Generator { start_cost, hourly_cost, .. } = run.unit.generator
  match (run.unit.before, run.after()) {
    (_, :cold) => 0
    (:cold, _) => Int(start_cost) + hourly_cost
    else => hourly_cost
  }
}
