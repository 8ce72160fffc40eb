// Grids for tests.
import random { Rng }
import ./day { Breakdown, Day, Offer }
import ./demand
import ./grid { Generator, Grid, Line, LineLimit, Megawatts, Town }
import ./hour { GridState, Hour }
import ./map { league_grid }

// Three towns, joined by the lines a-b, a-c and b-c. Between any two, two thirds of the power takes
// the direct line, and a third goes round by the other town. Only a-c is likely to fill up.
pub fn triangle(limit_a_c: LineLimit, take generators: List<Generator> = []) -> Grid {
  Grid {
    towns: ["a", "b", "c"].map(name => Town { name, peak_demand: 300 }),
    lines: [
      Line { name: "a-b", from: "a", to: "b", susceptance: 1, limit: 1000 },
      Line { name: "a-c", from: "a", to: "c", susceptance: 1, limit: limit_a_c },
      Line { name: "b-c", from: "b", to: "c", susceptance: 1, limit: 1000 },
    ],
    stations: ["a", "b", "c"],
    generators,
  }
}

// A triangle on which only a-b can fill up, at 50 MW. It carries a third of what a sends to c, less
// a third of what b does, so either town's output makes room for the other's.
pub fn tight_triangle(take generators: List<Generator> = []) -> Grid {
  var grid = triangle(1000, generators)
  grid.lines[0].limit = 50
  grid
}

// A generator of 300 MW, which is named after its town, as is its station.
pub fn generator_at(town: Str, ramp: Megawatts = 300, warm_up_hours: u8 = 0) -> Generator {
  Generator {
    name: town,
    station: town,
    town,
    capacity: 300,
    ramp,
    warm_up_hours,
    fuel_cost: 10,
    start_cost: 500,
    hourly_cost: 20,
  }
}

// Up to six towns, with tight lines, slow generators and often several islands.
pub fn random_grid(edit rng: Rng) -> Grid {
  size = rng.between(2, 6)
  towns = List.filled_by(size, i => Town { name: "{i}", peak_demand: rng.below(300) })
  lines = List.filled_by(rng.below(10), i => {
    from = rng.below(size)
    Line {
      name: "line {i}",
      from: "{from}",
      to: "{(from + 1 + rng.below(size - 1)) % size}",
      susceptance: rng.between(1, 10),
      limit: rng.between(50, 120),
    }
  })

  generators = List.filled_by(rng.below(9), i => {
    capacity = rng.below(400)
    Generator {
      ..generator_at("{rng.below(size)}"),
      name: "generator {i}",
      capacity,
      ramp: capacity.ceil_div(rng.between(1, 5)),
      warm_up_hours: u8(rng.below(5)),
      fuel_cost: rng.below(100),
      start_cost: u16(rng.below(2000)),
      hourly_cost: u16(rng.below(200)),
    }
  })

  Grid { stations: towns.map(town => town.name), towns, lines, generators }
}

// Two days on the grid, with patchy plans, and demand that leaps up or falls as fast as it may.
fn random_days(grid: Grid, edit rng: Rng) -> List<Day> {
  var last: List<Megawatts> = grid.towns.map(_ => 0)
  List.filled_by(2, number => Day {
    number,
    demand: List.filled_by(24, _ => {
      for i, town in grid.towns {
        last[i] = demand.limit_fall(last[i], if rng.below(4) == 0 { town.peak_demand } else { 0 })
      }

      copy last
    }),
    offers: grid.generators.map(generator => Offer {
      generator: generator.name,
      price: rng.below(7) * 20,
      from_hour: rng.below(2) * rng.below(12),
      until_hour: 24 - rng.below(2) * rng.below(12),
    }),
    breakdowns: random_breakdowns(grid, edit rng),
  })
}

fn random_breakdowns(grid: Grid, edit rng: Rng) -> List<Breakdown> {
  chance = F64(rng.below(3)) * 0.2
  chosen = grid.equipment().filter(_ => rng.chance(chance))
  chosen.map(equipment => {
    from_hour = rng.below(24)
    Breakdown { equipment, from_hour, until_hour: rng.between(from_hour + 1, 24) }
  })
}

// Three days as a league might play them, with real demand, and prices that change at noon.
pub fn league_days(edit rng: Rng) -> List<Day> {
  var last: List<Megawatts> = league_grid.towns.map(_ => 0)
  List.filled_by(3, i => {
    expected = demand.forecast(league_grid, demand.draw_outlook(edit rng))
    actual = demand.draw_actual(expected, last, edit rng)
    last = actual[23]
    halves = league_grid.generators.flat_map(generator => [0, 12].map(from_hour => Offer {
      generator: generator.name,
      price: generator.fuel_cost + rng.below(5) * 10,
      from_hour,
      until_hour: from_hour + 12,
    }))

    Day {
      number: i + 1,
      demand: actual,
      offers: halves.filter(_ => rng.chance(0.85)),
      breakdowns: random_breakdowns(league_grid, edit rng),
    }
  })
}

// A grid, and some days to run on it from cold. It's the league's grid half of the time.
pub fn random_play(seed: u64) -> (Grid, List<Day>) {
  var rng = random.new(seed)
  if rng.below(4) == 0 { return (league_grid, league_days(edit rng)) }

  grid = if rng.below(3) == 0 { league_grid } else { random_grid(edit rng) }
  days = random_days(grid, edit rng)
  (grid, days)
}

pub fn random_hours(seed: u64) -> (Grid, List<Hour>) {
  (grid, days) = random_play(seed)
  var state = GridState.cold(grid)
  hours = days.flat_map(day => day.run(grid, edit state))
  (grid, hours)
}
