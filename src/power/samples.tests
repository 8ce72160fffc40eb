// Grids for tests.
import random { Rng }
import ./grid { Generator, Grid, Line, LineLimit, Megawatts, Town }

// Three towns, joined by the lines a-b, a-c and b-c. Between any two, two thirds of the power takes
// the direct line, and a third goes round by the other town. Only a-c is likely to fill up.
pub fn triangle(limit_a_c: LineLimit, take generators: List<Generator> = []) -> Grid {
  Grid {
    towns: ["a", "b", "c"].map(name => Town { name, peak_demand: 300 }),
    lines: [
      Line { name: "a-b", from: "a", to: "b", susceptance: 1, limit: 1000 },
      Line { name: "a-c", from: "a", to: "c", susceptance: 1, limit: limit_a_c },
      Line { name: "b-c", from: "b", to: "c", susceptance: 1, limit: 1000 },
    ],
    stations: ["a", "b", "c"],
    generators,
  }
}

// A generator of 300 MW, which is named after its town, as is its station.
pub fn generator_at(town: Str, ramp: Megawatts = 300, warm_up_hours: u8 = 0) -> Generator {
  Generator {
    name: town,
    station: town,
    town,
    capacity: 300,
    ramp,
    warm_up_hours,
    fuel_cost: 10,
    start_cost: 500,
    hourly_cost: 20,
  }
}

// Up to six towns, with tight lines, slow generators and often several islands.
pub fn random_grid(edit rng: Rng) -> Grid {
  size = rng.between(2, 6)
  towns = List.filled_by(size, i => Town { name: "{i}", peak_demand: rng.below(300) })
  lines = List.filled_by(rng.below(10), i => {
    from = rng.below(size)
    Line {
      name: "line {i}",
      from: "{from}",
      to: "{(from + 1 + rng.below(size - 1)) % size}",
      susceptance: rng.between(1, 10),
      limit: rng.between(50, 120),
    }
  })

  generators = List.filled_by(rng.below(9), i => {
    capacity = rng.below(400)
    Generator {
      ..generator_at("{rng.below(size)}"),
      name: "generator {i}",
      capacity,
      ramp: capacity.ceil_div(rng.between(1, 5)),
      warm_up_hours: u8(rng.below(5)),
    }
  })

  Grid { stations: towns.map(town => town.name), towns, lines, generators }
}
