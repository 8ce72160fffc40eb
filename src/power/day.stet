// Running a day, hour by hour.
import json { Json }
import ./demand { DayDemand }
import ./grid { Grid, Price, hours_per_day }
import ./hour { Conditions, GridState, Hour }

// A period includes its `from_hour`, and ends as its `until_hour` begins.
pub type FromHour = Int where 0 <= it < hours_per_day
pub type UntilHour = Int where 1 <= it <= hours_per_day

// A generator is heated from `from_hour`. Once it's warm, its output is for sale at `price`.
pub data Offer is Json {
  generator: Text,
  price: Price,
  from_hour: FromHour = 0,
  until_hour: UntilHour = hours_per_day,
} where from_hour < until_hour, "from_hour must be before until_hour"

// `equipment` is the name of a line or a generator.
pub data Breakdown is Json {
  equipment: Text,
  from_hour: FromHour = 0,
  until_hour: UntilHour = hours_per_day,
} where from_hour < until_hour, "from_hour must be before until_hour"

pub data Day { number: Int, demand: DayDemand, offers: List<Offer>, breakdowns: List<Breakdown> }

// Takes `state` from one midnight to the next, and returns what happened in each hour.
pub fn Day.run(self, grid: Grid, edit state: GridState) -> List<Hour> {
  var hours = List<Hour>()
  for at in 0..hours_per_day {
    done = hour.run(grid, state, @conditions(grid, at))
    state = done.state_after(grid)
    hours.push(done)
  }

  hours
}

fn Day.conditions(self, grid: Grid, at: Int) -> Conditions {
  offers = @offers.filter(it => it.from_hour <= at < it.until_hour)
  broken = @breakdowns.filter(it => it.from_hour <= at < it.until_hour).map(it => it.equipment)
  Conditions {
    demand: @demand[at],
    offers: grid.generators.map(
      generator => offers.first_where(it => it.generator == generator.name)?.price
    ),
    broken: Set.of(broken).keys(),
    reverses_ties: @number % 2 == 0,  // So each station wins a tie with any other on half the days.
  }
}
