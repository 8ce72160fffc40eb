// A league: one trainer's copy of the grid, and the shifts who compete on it.
import error
import ./plan { house_offers }
import ./power/day { Day }
import ./power/demand { Outlook }
import ./power/hour { GridState }
import ./power/map { league_grid }

pub const season_days = 365

// The day that the shifts are planning, or one past the last once the season is over.
pub type NextDay = Int where 1 <= it <= season_days + 1

pub type LeagueName = Text
  where 1 <= it.char_count() <= 80 and not it.is_blank(),
    "must have 1 to 80 characters, and not be blank"

pub data Person { id: Text, name: Text }

// The house runs a station that has no shift.
pub data Seat { station: Text, shift: Person? = none, earnings: Int = 0 }

pub data League {
  name: LeagueName,
  trainer: Person,
  seats: List<Seat>,
  next_day: NextDay = 1,
  outlook: Outlook = :mild,
  grid_state: GridState,
}

pub type Role = trainer | shift(station: Text)

pub fn League.new(take name: LeagueName, take trainer: Person) -> League {
  seats = league_grid.stations.map(station => Seat { station })
  League { name, trainer, seats, grid_state: handover() }
}

// The shifts take over from a mild day that the house ran, so that they don't begin in a blackout.
fn handover() -> GridState {
  var state = GridState.cold(league_grid)
  offers = league_grid.stations.flat_map(station => house_offers(station))
  eve = Day { number: 0, demand: demand.forecast(league_grid, :mild), offers, breakdowns: [] }
  _ = eve.run(league_grid, edit state)
  state
}

pub fn League.role_of(self, member_id: Str) -> Role? {
  claim (result is some(:trainer)) == (member_id == @trainer.id)
  claim if result is some(:shift(station)) {
    any seat in @seats {
      seat.station == station and seat.shift is some(it) and it.id == member_id
    }
  }

  if member_id == @trainer.id { return :trainer }
  seat = try @seats.first_where(seat => seat.shift is some(it) and it.id == member_id)
  :shift(seat.station)
}

pub fn League.is_over(self) -> Bool { @next_day > season_days }

pub fn League.check_is_in_season(self) {
  if @is_over() {
    fail error.conflict("the season is over", code: "season_over")
  }
}

// Requests name the day that they mean, so that a late or repeated one can't act on the day after.
pub fn League.check_is_next(self, day: Int) {
  claim succeeds == (day == @next_day and day <= season_days)

  @check_is_ahead(day)
  if day > @next_day {
    fail error.conflict("day {@next_day} comes first", code: "too_early")
  }
}

pub fn League.check_is_ahead(self, day: Int) {
  if not (1 <= day <= season_days) {
    fail error.bad_request("a season has days 1 to {season_days}", code: "no_such_day")
  }

  if day < @next_day {
    fail error.conflict("day {day} has been run", code: "too_late")
  }
}

// The shifts are already planning from the next day's forecast, so that day can't be given another
// outlook, or be left to chance by a `choice` of none.
pub fn League.check_keeps_forecast(self, day: Int, choice: Outlook?) {
  if day == @next_day and choice != @outlook {
    fail error.conflict("day {day}'s forecast is already out", code: "too_late")
  }
}

pub fn League.earnings(self) -> List<Int> { @seats.map(seat => seat.earnings) }

pub fn League.set_shift(edit self, station: Str, shift: Person?) {
  claim @earnings() == (old self).earnings()

  for edit seat in @seats {
    if seat.station == station { seat.shift = shift }
  }
}

pub fn League.member_ids(self) -> List<Text> {
  [@trainer.id] + @seats.filter_map(seat => copy seat.shift?.id)
}

// The league as it is once a shift has left.
pub fn League.without(self, member_id: Str) -> League {
  var league = copy self
  for edit seat in league.seats {
    if seat.shift?.id == member_id { seat.shift = none }
  }

  league
}
