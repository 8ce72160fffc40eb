// Who may do what. Handlers reach a league only through these functions.
import error
import server/http
import server/private_rows { Private, Reader }
import server/saved_state { Tx }
import ./league { League, Role, Seat }
import ./plan { Plan }
import ./power/demand { Outlook }
import ./power/report { HourReport }
import ./power/statement { Statement }
import ./results { Results }
import ./state { PendingBreakdown, State }

// A member of a league, with that league as it was when they asked.
pub check Viewer { pub readonly league: League, role: Role, reader: Reader }

pub fn viewer_for(state: State, caller: http.SignedIn<Text>, id: Str) -> Viewer {
  admit(state, caller.id, id)
}

// Use this inside a change, where a handler can't set who it's for.
pub fn writer_for(state: State, tx: Tx, id: Str) -> Viewer { admit(state, tx.user_id, id) }

// An outsider gets 404, as if the league didn't exist.
fn admit(state: State, member_id: Str, id: Str) -> Viewer {
  claim if succeeds { state.role(result.reader.owner, member_id) == result.role }

  league = error.found(state.leagues.get(id))
  Viewer { role: error.found(league.role_of(member_id)), league, reader: private_rows.read_as(id) }
}

pub type Action = train | oversee(station: Text) | operate(station: Text)

fn may(role: Role, action: Action) -> Bool {
  match (role, action) {
    (:trainer, :train | :oversee(_)) => true
    (:shift(own), :oversee(station) | :operate(station)) => own == station
    (:shift(_), :train) | (:trainer, :operate(_)) => false
  }
}

pub fn Viewer.permit(self, action: Action) {
  if not may(@role, action) {
    fail error.forbidden("your role in this league doesn't allow that", code: "not_allowed")
  }
}

pub fn Viewer.seat(self, station: Str) -> Seat {
  error.found(@league.seats.first_where(seat => seat.station == station))
}

// Returns none if the station is on the house's plan.
pub fn Viewer.plan(self, state: State, station: Str) -> Plan? {
  claim if succeeds {
    @role is :trainer or (@role is :shift(own) and own == station)
  }

  _ = @seat(station)
  @permit(:oversee(station))
  @open(try state.plans.get((@reader.owner, station)))
}

// The breakdowns that are still to come, with their ids.
pub fn Viewer.breakdowns(self, state: State) -> List<(Text, PendingBreakdown)> {
  claim succeeds == (@role is :trainer)

  @permit(:train)
  rows = state.breakdowns.all().under(@reader.owner).to_list()
  rows.map((((_, id), stored)) => (id, @open(stored)))
}

// The choices for days that haven't been run, in order of day.
pub fn Viewer.chosen_outlooks(self, state: State) -> List<(Int, Outlook)> {
  claim succeeds == (@role is :trainer)

  @permit(:train)
  rows = state.outlooks.all().under(@reader.owner).to_list()
  rows.map((((_, day), stored)) => (day, @open(stored)))
}

// Returns none if the day is left to chance.
pub fn Viewer.chosen_outlook(self, state: State, day: Int) -> Outlook? {
  claim succeeds == (@role is :trainer)

  @permit(:train)
  @open(try state.outlooks.get((@reader.owner, day)))
}

pub fn Viewer.hours(self, state: State, day: Int) -> List<HourReport> { @results(state, day).hours }

// A shift only gets its own, since a statement shows prices that may well stand for the next day.
pub fn Viewer.statements(self, state: State, day: Int) -> List<Statement> {
  claim if succeeds and @role is :shift(own) {
    every it in result { it.station == own }
  }

  @results(state, day).statements.filter(it => may(@role, :oversee(it.station)))
}

fn Viewer.results(self, state: State, day: Int) -> Results {
  @open(error.found(state.results.get((@reader.owner, day))))
}

fn Viewer.open<T: Copy>(self, stored: Private<T>) -> T {
  stored.read(@reader) else panic("a league owns the rows under its id")
}
