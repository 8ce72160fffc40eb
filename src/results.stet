// Playing a league's next day, and what's kept of it.
import random { Rng }
import ./league { League }
import ./power/day { Breakdown, Day, Offer }
import ./power/demand
import ./power/map { league_grid }
import ./power/report { HourReport }
import ./power/statement { Statement }

// The statements are in the order of the league's seats.
pub data Results { hours: List<HourReport>, statements: List<Statement> }

// The real demand is only drawn now, so nobody could have known it when they planned.
pub fn play_day(
  edit league: League,
  offers: [Offer],
  breakdowns: [Breakdown],
  edit rng: Rng,
) -> Results {
  expected = demand.forecast(league_grid, league.outlook)
  actual = demand.draw_actual(expected, league.grid_state.demand, edit rng)
  today = Day { number: league.next_day, demand: actual, offers, breakdowns }
  hours = today.run(league_grid, edit league.grid_state)

  statements = league.seats.map(seat => Statement(league_grid, seat.station, hours))
  for i, statement in statements { league.seats[i].earnings += statement.earnings }
  league.next_day += 1
  league.outlook = demand.draw_outlook(edit rng)

  reports = List.filled_by(hours.size, at => HourReport(league_grid, at, hours[at]))
  Results { hours: reports, statements }
}
