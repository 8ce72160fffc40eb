// The one grid that every league plays on. Fuel is cheap in the north, most of the demand is in the
// south, and the lines between them fill up at the peaks.
//
//     northmoor ---- highfell
//         |        /    |
//       midvale --'  eastport
//         |        /    |
//     kingsbury --'--- southbay
//
// Saved leagues refer to these lists by position, so changing them takes a migration.
import ./grid { Generator, Grid, Line, LineLimit, Price, Susceptance, Town }

pub const league_grid = Grid {
  towns: [
    Town { name: "kingsbury", peak_demand: 380 },
    Town { name: "southbay", peak_demand: 200 },
    Town { name: "eastport", peak_demand: 160 },
    Town { name: "midvale", peak_demand: 120 },
    Town { name: "northmoor", peak_demand: 70 },
    Town { name: "highfell", peak_demand: 70 },
  ],
  lines: [
    line("northmoor", "highfell", susceptance: 2, limit: 80),
    line("northmoor", "midvale", susceptance: 4, limit: 220),
    line("highfell", "midvale", susceptance: 2, limit: 110),
    line("highfell", "eastport", susceptance: 2, limit: 110),
    line("midvale", "kingsbury", susceptance: 4, limit: 200),
    line("eastport", "kingsbury", susceptance: 3, limit: 190),
    line("eastport", "southbay", susceptance: 2, limit: 110),
    line("southbay", "kingsbury", susceptance: 3, limit: 160),
  ],
  stations: ["alder", "birch", "cedar", "damson"],
  generators: fleet("alder", "northmoor", haulage: 0)
    + fleet("birch", "highfell", haulage: 0)
    + fleet("cedar", "eastport", haulage: 1)
    + fleet("damson", "southbay", haulage: 1),
}

fn line(from: Str, to: Str, susceptance: Susceptance, limit: LineLimit) -> Line {
  Line { name: "{from}-{to}", from, to, susceptance, limit }
}

// Every station has one generator of each kind. The cheaper its fuel, the slower it is.
table Kind | capacity: Int | ramp: Int | warm_up: u8 | fuel: Int | start: u16 | hourly: u16 {
  coal     | 160           | 32        | 8           | 20        | 6000       | 900
  gas      | 200           | 100       | 3           | 45        | 1200       | 600
  jet      | 120           | 120       | 0           | 70        | 200        | 100
}

// `haulage` is what it costs to bring fuel to that town.
fn fleet(station: Str, town: Str, haulage: Price) -> List<Generator> {
  Kind.all.map(kind => Generator {
    name: "{station}-{kind.name}",
    station,
    town,
    capacity: kind.capacity,
    ramp: kind.ramp,
    warm_up_hours: kind.warm_up,
    fuel_cost: kind.fuel + haulage,
    start_cost: kind.start,
    hourly_cost: kind.hourly,
  })
}
