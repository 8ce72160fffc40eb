// Who may do what. Handlers reach a league only through these functions.
import error
import server/http
import server/saved_state { Tx }
import ./league { League, Role, Seat }
import ./state { State }

// A member of a league, with that league as it was when they asked.
pub check Viewer { pub readonly league: League, role: Role }

pub fn viewer_for(state: State, caller: http.SignedIn<Text>, id: Str) -> Viewer {
  admit(state, caller.id, id)
}

// Use this inside a change, where a handler can't set who it's for.
pub fn writer_for(state: State, tx: Tx, id: Str) -> Viewer { admit(state, tx.user_id, id) }

// An outsider gets 404, as if the league didn't exist.
fn admit(state: State, member_id: Str, id: Str) -> Viewer {
  claim if succeeds {
    state.leagues.get(id) is some(it) and it.role_of(member_id) == result.role
  }

  league = error.found(state.leagues.get(id))
  Viewer { role: error.found(league.role_of(member_id)), league }
}

pub type Action = train | oversee(station: Text)

fn may(role: Role, action: Action) -> Bool {
  match (role, action) {
    (:trainer, :train | :oversee(_)) => true
    (:shift(own), :oversee(station)) => own == station
    (:shift(_), :train) => false
  }
}

pub fn Viewer.permit(self, action: Action) {
  if not may(@role, action) {
    fail error.forbidden("your role in this league doesn't allow that", code: "not_allowed")
  }
}

pub fn Viewer.seat(self, station: Str) -> Seat {
  error.found(@league.seats.first_where(seat => seat.station == station))
}
