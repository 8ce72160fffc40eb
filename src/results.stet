// Playing or rehearsing a league's next day, and what's kept of it.
part proofs/results

import random { Rng }
import ./league { League }
import ./power/balance { Run }
import ./power/day { Breakdown, Day, Offer }
import ./power/demand { DayDemand, Outlook }
import ./power/grid { Generator, Grid, hours_per_day }
import ./power/hour { GridState, Hour }
import ./power/machine { Machine, limits_allow }
import ./power/map { league_grid }
import ./power/report { HourReport }
import ./power/statement { Entry, Statement }
import ./power/sums

// The statements are in the order of the grid's stations, as a league's seats are.
pub data Results { hours: List<HourReport>, statements: List<Statement> }

spec fn Results.entries(self) -> [Entry] { @statements.flat_map(it => it.entries) }

// What the statements pay each of the grid's generators for, in one hour.
spec fn Results.outputs(self, grid: Grid, at: Int) -> [Int] {
  grid.generators.map(generator => @entries()
    .sum(it => if it.is_for(generator, at) { it.output } else { 0 }))
}

// Whether, in each hour, what the statements pay for and what's unserved add up to the day's
// demand, and every line is within its limit.
pub spec fn Results.balances(self, grid: Grid, today: Day) -> Bool {
  @hours.size == hours_per_day
    and today.demand.size >= hours_per_day
    and every at, report in @hours {
      report.hour == at
        and report.balances(grid, today.demand[at], @outputs(grid, at))
        and report.keeps_line_limits(grid)
        and report.cuts.sum(cut => cut.mw) == report.unserved
    }
}

// Whether the entries take each generator from one midnight's state to the next within its limits.
pub spec fn Results.keeps_limits(
  self,
  grid: Grid,
  today: Day,
  from: GridState,
  to: GridState,
) -> Bool {
  every i, generator in grid.generators {
    any states: List<Machine> {
      states.size == hours_per_day + 1
        and from.machines.get(i) == states[0]
        and to.machines.get(i) == states[hours_per_day]
        and @follows(states, generator, today)
    }
  }
}

// `states` has the generator's state as each hour begins, and as the last one ends.
spec fn Results.follows(self, states: [Machine], generator: Generator, today: Day) -> Bool {
  every at in 0..states.size - 1 {
    @entries().count(it => it.is_for(generator, at)) == 1 and every entry in @entries() {
      not entry.is_for(generator, at)
        or is_step(entry, generator, today, states[at], states[at + 1])
    }
  }
}

spec fn is_step(
  entry: Entry,
  generator: Generator,
  today: Day,
  before: Machine,
  after: Machine,
) -> Bool {
  is_allowed = match entry.status {
    :broken => after is :cold and today.breaks(generator.name, entry.hour)
    :tripped => after is :cold
      and any it in today.breakdowns { it.from_hour <= entry.hour < it.until_hour }
    else => limits_allow(generator, before, after)
  }

  is_allowed
    and entry.output == after.output()
    and today.asks(generator.name, entry.hour, entry.offer)
    and (entry.offer is not none or entry.output > 0 or after is :cold)
}

// Whether the reports and the statements are all of the same hours.
spec fn Results.is_of(self, grid: Grid, hours: [Hour]) -> Bool {
  @hours.size == hours.size
    and @statements.size == grid.stations.size
    and every i, it in @statements { it.station == grid.stations[i] and it.is_of(grid, hours) }
    and every at, it in @hours {
      it.has_flows(grid, hours[at].network, @outputs(grid, at))
        and it.broken == hours[at].conditions.broken
    }
}

// All that's proved of a day's results.
pub spec fn Results.tells(self, grid: Grid, today: Day, from: GridState, to: GridState) -> Bool {
  @balances(grid, today)
    and @keeps_limits(grid, today, from, to)
    and any hours: List<Hour> { today.leads(grid, from, hours, to) and @is_of(grid, hours) }
}

pub spec fn Results.has_demand(self, actual: DayDemand) -> Bool {
  actual.size == @hours.size and every at, report in @hours {
    report.towns.size == actual[at].size
      and every i, town in report.towns { town.demand == actual[at][i] }
  }
}

// The real demand is only drawn now, so nobody could have known it when they planned. So is the
// outlook of the day after, unless `next_outlook` gives it.
pub fn play_day(
  edit league: League,
  offers: [Offer],
  breakdowns: [Breakdown],
  edit rng: Rng,
  next_outlook: Outlook? = none,
) -> Results {
  require league.seats.map(seat => seat.station) == league_grid.stations

  // The day has the league's number, plans and breakdowns, and the outlook that it had beforehand.
  claim any today: Day {
    today.number == (old league).next_day
      and today.offers == offers
      and today.breakdowns == breakdowns
      and demand.is_near(
        today.demand,
        demand.forecast(league_grid, (old league).outlook),
        (old league).grid_state.demand,
      )
      and result.tells(league_grid, today, (old league).grid_state, league.grid_state)
  }

  // Beforehand, a rehearsal with the demand that the reports show would have given these results.
  claim any actual: DayDemand {
    result.has_demand(actual) and result == rehearse_day(old league, actual, offers, breakdowns)
  }

  // Each station is paid its own statement's earnings, and the seats are otherwise left alone.
  claim league.seats.size == (old league).seats.size == result.statements.size
  claim every i, seat in (old league).seats {
    result.statements[i].station == seat.station
      and league.seats[i].station == seat.station
      and league.seats[i].shift == seat.shift
      and league.seats[i].earnings == seat.earnings + result.statements[i].earnings
  }

  claim league.next_day == (old league).next_day + 1 and league.trainer == (old league).trainer
  claim if next_outlook is some(chosen) { league.outlook == chosen }

  expected = demand.forecast(league_grid, league.outlook)
  actual = demand.draw_actual(expected, league.grid_state.demand, edit rng)
  today = Day { number: league.next_day, demand: actual, offers, breakdowns }
  results = run_day(league_grid, today, edit league.grid_state)

  for i, statement in results.statements { league.seats[i].earnings += statement.earnings }
  league.next_day += 1
  league.outlook = next_outlook else demand.draw_outlook(edit rng)
  results
}

// Runs the league's next day on paper.
pub fn rehearse_day(
  league: League,
  assumed: DayDemand,
  offers: [Offer],
  breakdowns: [Breakdown],
) -> Results {
  var state = copy league.grid_state
  today = Day { number: league.next_day, demand: assumed, offers, breakdowns }
  run_day(league_grid, today, edit state)
}

// Takes `state` from one midnight to the next, and returns all that the league is told of the day.
pub fn run_day(grid: Grid, today: Day, edit state: GridState) -> Results {
  claim result.tells(grid, today, old state, state)

  hours = today.run(grid, edit state)
  results = Results {
    hours: List.filled_by(hours.size, at => HourReport(grid, at, hours[at])),
    statements: grid.stations.map(station => Statement(grid, station, hours)),
  }

  prove every at, done in hours { results.outputs(grid, at) == done.outputs(grid) } by {
    pays_for_outputs(results, grid, hours, at)
  }

  prove results.balances(grid, today)
  prove results.is_of(grid, hours)
  proof entries_keep_limits(results, grid, today, old state, hours, state)
  results
}
