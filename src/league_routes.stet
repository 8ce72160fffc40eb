// The routes that found a league and say who is in it.
import error
import json { Json }
import server/http { Created, Reply, Request, Response, SignedIn }
import server/verbs { Verbs }
import ./access
import ./league { League, LeagueName, Person }
import ./state { State, database }

pub fn add_routes(edit router: http.Router<Text>) {
  router.write("POST /leagues", create)
  router.read("GET /leagues", list)
  router.read("GET /leagues/:id", show)
  router.write("DELETE /leagues/:id", delete)
  router.write("PUT /leagues/:id/stations/:station/shift", seat_shift)
  router.write("DELETE /leagues/:id/stations/:station/shift", remove_shift)
}

// There's no `next_day` once the season is over.
pub data LeagueView is Json {
  id: Text,
  name: Text,
  trainer: Text,
  next_day: Int?,
  standings: List<Standing>,
}

pub data Standing { station: Text, shift: Text?, earnings: Int }

fn view(id: Str, league: League) -> LeagueView {
  standings = league.seats
    .sorted_by(seat => -seat.earnings)
    .map(it => Standing { station: it.station, shift: it.shift?.name, earnings: it.earnings })
  next_day = if league.is_over() { none } else { some(league.next_day) }
  LeagueView { id, name: league.name, trainer: league.trainer.name, next_day, standings }
}

data NewLeague is Json { name: LeagueName }

fn create(caller: SignedIn<Text>, request: Request, new: NewLeague) -> Response {
  database.write(request, caller, (state, tx) => {
    member = error.found(tx.members.get(tx.user_id))
    id = tx.new_id()
    league = League(new.name, Person { id: tx.user_id, name: member.name })
    state.leagues.insert(id, league)
    Created(view(id, league)).respond()
  })
}

pub type PageSize = Int where 1 <= it <= 200
pub data Wanted is http.Query { from: Text = "", limit: PageSize = 50 }
pub data LeaguePage is Json { leagues: List<LeagueView>, next: Text? }

fn list(caller: SignedIn<Text>, request: Request, wanted: Wanted) -> LeaguePage {
  database.read(request, state => leagues_for(state, caller, wanted))
}

pub fn leagues_for(state: State, caller: SignedIn<Text>, wanted: Wanted) -> LeaguePage {
  own = state.leagues.all_with_key(it => it.member, caller.id)
  page = own.page(wanted.from, wanted.limit, (id, league) => view(id, league))
  LeaguePage { leagues: page.items, next: page.next }
}

fn show(caller: SignedIn<Text>, request: Request, id: Str) -> LeagueView {
  database.read(request, state => league_for(state, caller, id))
}

pub fn league_for(state: State, caller: SignedIn<Text>, id: Str) -> LeagueView {
  view(id, access.viewer_for(state, caller, id).league)
}

fn delete(caller: SignedIn<Text>, request: Request, id: Str) -> Response {
  database.write(request, caller, (state, tx) => {
    access.writer_for(state, tx, id).permit(:train)
    state.remove_league(id)
    http.empty(204)
  })
}

data NewShift is Json { name: Text }

fn seat_shift(
  caller: SignedIn<Text>,
  request: Request,
  id: Str,
  station: Str,
  new: NewShift,
) -> Response {
  database.write(request, caller, (state, tx) => {
    viewer = access.writer_for(state, tx, id)
    viewer.permit(:train)
    seat = viewer.seat(station)
    member = error.check_field("name", tx.members.by_name(new.name), "isn't a member's name")
    if seat.shift?.id != member.id {
      if seat.shift is not none {
        fail error.conflict("that station has a shift", code: "station_taken")
      }

      if viewer.league.member_ids().has(member.id) {
        fail error.conflict("that member already has a role in this league", code: "in_league")
      }

      state.set_shift(id, station, Person { id: member.id, name: member.name })
    }

    http.json_of(200, view(id, access.writer_for(state, tx, id).league))
  })
}

fn remove_shift(caller: SignedIn<Text>, request: Request, id: Str, station: Str) -> Response {
  database.write(request, caller, (state, tx) => {
    viewer = access.writer_for(state, tx, id)
    seat = viewer.seat(station)
    viewer.permit(:oversee(station))
    tx.withhold_stored_responses(error.found(seat.shift).id)
    state.set_shift(id, station, none)
    http.empty(204)
  })
}
