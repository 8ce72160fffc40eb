// The routes by which a trainer sets up breakdowns. The shifts only find out when the day is run.
import error
import json { Json }
import server/http { Created, Reply, Request, Response, SignedIn }
import server/private_rows { Private }
import server/verbs { Verbs }
import ./access
import ./checks { check_equipment }
import ./power/day { Breakdown }
import ./state { PendingBreakdown, State, database }

pub fn add_routes(edit router: http.Router<Text>) {
  router.write("POST /leagues/:id/days/:day/breakdowns", add)
  router.read("GET /leagues/:id/breakdowns", list)
  router.write("DELETE /leagues/:id/breakdowns/:breakdown_id", withdraw)
}

pub data BreakdownView is Json {
  id: Text,
  day: Int,
  equipment: Text,
  from_hour: Int,
  until_hour: Int,
}

fn view(id: Str, pending: PendingBreakdown) -> BreakdownView {
  Breakdown { equipment, from_hour, until_hour } = pending.breakdown
  BreakdownView { id, day: pending.day, equipment, from_hour, until_hour }
}

fn add(caller: SignedIn<Text>, request: Request, id: Str, day: Int, new: Breakdown) -> Response {
  database.write(request, caller, (state, tx) => {
    viewer = access.writer_for(state, tx, id)
    viewer.permit(:train)
    viewer.league.check_is_ahead(day)
    check_equipment(new)

    breakdown_id = tx.new_id()
    pending = PendingBreakdown { day, breakdown: new }
    state.breakdowns.insert((id, breakdown_id), Private(id, pending))
    Created(view(breakdown_id, pending)).respond()
  })
}

pub data BreakdownList is Json { breakdowns: List<BreakdownView> }

fn list(caller: SignedIn<Text>, request: Request, id: Str) -> BreakdownList {
  database.read(request, state => breakdowns_for(state, caller, id))
}

pub fn breakdowns_for(state: State, caller: SignedIn<Text>, id: Str) -> BreakdownList {
  rows = access.viewer_for(state, caller, id).breakdowns(state)
  BreakdownList { breakdowns: rows.map(((breakdown_id, pending)) => view(breakdown_id, pending)) }
}

fn withdraw(caller: SignedIn<Text>, request: Request, id: Str, breakdown_id: Str) -> Response {
  database.write(request, caller, (state, tx) => {
    access.writer_for(state, tx, id).permit(:train)
    if not state.breakdowns.has((id, breakdown_id)) { fail error.not_found() }
    state.breakdowns.remove((id, breakdown_id))
    http.empty(204)
  })
}
