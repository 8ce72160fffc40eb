// Running a day, hour by hour.
import json { Json }
import ./demand { DayDemand }
import ./grid { Grid, Price, hours_per_day }
import ./hour { Conditions, GridState, Hour }

// A period includes its `from_hour`, and ends as its `until_hour` begins.
pub type FromHour = Int where 0 <= it < hours_per_day
pub type UntilHour = Int where 1 <= it <= hours_per_day

// A generator is heated from `from_hour`. Once it's warm, its output is for sale at `price`.
pub data Offer is Json {
  generator: Text,
  price: Price,
  from_hour: FromHour = 0,
  until_hour: UntilHour = hours_per_day,
} where from_hour < until_hour, "from_hour must be before until_hour"

// `equipment` is the name of a line or a generator.
pub data Breakdown is Json {
  equipment: Text,
  from_hour: FromHour = 0,
  until_hour: UntilHour = hours_per_day,
} where from_hour < until_hour, "from_hour must be before until_hour"

pub data Day { number: Int, demand: DayDemand, offers: List<Offer>, breakdowns: List<Breakdown> }

// Whether these are the day's own demand, offers, breakdowns and order of ties for that hour.
pub spec fn Day.sets(self, grid: Grid, at: Int, given: Conditions) -> Bool {
  0 <= at < @demand.size
    and given.demand == @demand[at]
    and given.reverses_ties == (@number % 2 == 0)
    and given.offers.size == grid.generators.size
    and every i, generator in grid.generators { @asks(generator.name, at, given.offers[i]) }
    and every name in given.broken { @breaks(name, at) }
    and every it in @breakdowns {
      not (it.from_hour <= at < it.until_hour) or given.broken.has(it.equipment)
    }
}

pub spec fn Day.asks(self, generator: Text, at: Int, price: Price?) -> Bool {
  if price is none {
    every it in @offers {
      not (it.generator == generator and it.from_hour <= at < it.until_hour)
    }
  } else {
    any it in @offers {
      it.generator == generator and it.from_hour <= at < it.until_hour and price == it.price
    }
  }
}

pub spec fn Day.breaks(self, equipment: Text, at: Int) -> Bool {
  any it in @breakdowns {
    it.equipment == equipment and it.from_hour <= at < it.until_hour
  }
}

// Whether the hours are this day's first ones, each beginning as the one before it ended.
pub spec fn Day.leads(self, grid: Grid, from: GridState, hours: [Hour], to: GridState) -> Bool {
  (if hours.size == 0 { to == from } else { hours[0].before == from }) and every at, done in hours {
    done.is_run_on(grid)
      and @sets(grid, at, done.conditions)
      and done.ends_in(grid, if at + 1 < hours.size { hours[at + 1].before } else { to })
  }
}

// Takes `state` from one midnight to the next, and returns what happened in each hour.
pub fn Day.run(self, grid: Grid, edit state: GridState) -> List<Hour> {
  claim result.size == hours_per_day and @leads(grid, old state, result, state)

  var hours = List<Hour>()
  for at in 0..hours_per_day {
    invariant hours.size == at and @leads(grid, old state, hours, state)

    done = hour.run(grid, state, @conditions(grid, at))
    state = done.state_after(grid)
    hours.push(done)
  }

  hours
}

fn Day.conditions(self, grid: Grid, at: Int) -> Conditions {
  claim @sets(grid, at, result)

  offers = @offers.filter(it => it.from_hour <= at < it.until_hour)
  broken = @breakdowns.filter(it => it.from_hour <= at < it.until_hour).map(it => it.equipment)
  Conditions {
    demand: @demand[at],
    offers: grid.generators.map(
      generator => offers.first_where(it => it.generator == generator.name)?.price
    ),
    broken: Set.of(broken).keys(),
    reverses_ties: @number % 2 == 0,  // So each station wins a tie with any other on half the days.
  }
}
