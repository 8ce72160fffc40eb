// What a grid is made of. Power is in whole megawatts, and money is in whole crowns.
import json { Json }

pub const hours_per_day = 24

pub type Megawatts = Int where 0 <= it <= 100_000

// The price of one megawatt for one hour.
pub type Price = Int where 0 <= it <= 120

pub data Town { name: Text, peak_demand: Megawatts }

pub data Line {
  name: Text,
  from: Text,
  to: Text,
  // How readily power takes this line. Of two side by side, one with twice as much carries double.
  susceptance: Susceptance,
  limit: LineLimit,
}

pub type Susceptance = Int where 1 <= it <= 10

// A fifth of the smallest limit is more than rounding to whole megawatts can add to a flow.
pub type LineLimit = Int where 50 <= it <= 100_000

pub data Generator {
  name: Text,
  station: Text,
  town: Text,
  capacity: Megawatts,
  ramp: Megawatts,  // The most that its output can rise or fall from one hour to the next.
  warm_up_hours: u8,
  fuel_cost: Price,
  start_cost: u16,
  hourly_cost: u16,  // For each hour that it's warming up or warm, whatever its output.
} where ramp * 5 >= capacity  // So that it can follow demand down. See NOTES.md.

pub data Grid is Json {
  towns: List<Town>,
  lines: List<Line>,
  stations: List<Text>,
  generators: List<Generator>,
}
  where every i in 0..towns.size, j in 0..i { towns[i].name != towns[j].name }
    and every i in 0..stations.size, j in 0..i { stations[i] != stations[j] }
    and every i in 0..generators.size, j in 0..i { generators[i].name != generators[j].name }
    and every generator in generators { stations.has(generator.station) }

pub fn Grid.town_index(self, name: Str) -> Size {
  claim result < @towns.size and @towns[result].name == name

  @towns.find_where(town => town.name == name) else panic("a grid only names its own towns")
}

// The names of the lines at those positions, once each, in the grid's order.
pub fn Grid.line_names(self, positions: [Size]) -> List<Text> {
  Set.of(positions).keys().sorted().map(at => copy @lines[at].name)
}

// The names of everything that can break down.
pub fn Grid.equipment(self) -> List<Text> {
  @lines.map(it => it.name) + @generators.map(it => it.name)
}
