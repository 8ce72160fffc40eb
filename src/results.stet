// Playing a league's next day, and what's kept of it.
import random { Rng }
import ./league { League }
import ./power/day { Breakdown, Day, Offer }
import ./power/demand
import ./power/grid { Grid }
import ./power/hour { GridState }
import ./power/map { league_grid }
import ./power/report { HourReport }
import ./power/statement { Statement }

// The statements are in the order of the grid's stations, as a league's seats are.
pub data Results { hours: List<HourReport>, statements: List<Statement> }

// The real demand is only drawn now, so nobody could have known it when they planned.
pub fn play_day(
  edit league: League,
  offers: [Offer],
  breakdowns: [Breakdown],
  edit rng: Rng,
) -> Results {
  require league.seats.map(seat => seat.station) == league_grid.stations

  expected = demand.forecast(league_grid, league.outlook)
  actual = demand.draw_actual(expected, league.grid_state.demand, edit rng)
  today = Day { number: league.next_day, demand: actual, offers, breakdowns }
  results = run_day(league_grid, today, edit league.grid_state)

  for i, statement in results.statements { league.seats[i].earnings += statement.earnings }
  league.next_day += 1
  league.outlook = demand.draw_outlook(edit rng)
  results
}

// Takes `state` from one midnight to the next, and returns all that the league is told of the day.
pub fn run_day(grid: Grid, today: Day, edit state: GridState) -> Results {
  hours = today.run(grid, edit state)
  Results {
    hours: List.filled_by(hours.size, at => HourReport(grid, at, hours[at])),
    statements: grid.stations.map(station => Statement(grid, station, hours)),
  }
}
