// The routes by which a trainer chooses a day's outlook. The shifts only find out from that day's
// forecast.
import error
import json { Json }
import server/http { Request, Response, SignedIn }
import server/private_rows { Private }
import server/verbs { Verbs }
import ./access
import ./power/demand { Outlook }
import ./state { State, database }

pub fn add_routes(edit router: http.Router<Text>) {
  router.write("PUT /leagues/:id/days/:day/outlook", choose)
  router.read("GET /leagues/:id/outlooks", list)
  router.write("DELETE /leagues/:id/days/:day/outlook", withdraw)
}

data NewChoice is Json { outlook: Outlook }
pub data Choice is Json { day: Int, outlook: Outlook }

fn choose(caller: SignedIn<Text>, request: Request, id: Str, day: Int, new: NewChoice) -> Response {
  database.write(request, caller, (state, tx) => {
    viewer = access.writer_for(state, tx, id)
    viewer.permit(:train)
    viewer.league.check_is_ahead(day)
    viewer.league.check_keeps_forecast(day, new.outlook)

    state.outlooks.put((id, day), Private(id, new.outlook))
    http.json_of(200, Choice { day, outlook: new.outlook })
  })
}

pub data ChoiceList is Json { outlooks: List<Choice> }

fn list(caller: SignedIn<Text>, request: Request, id: Str) -> ChoiceList {
  database.read(request, state => outlooks_for(state, caller, id))
}

pub fn outlooks_for(state: State, caller: SignedIn<Text>, id: Str) -> ChoiceList {
  rows = access.viewer_for(state, caller, id).chosen_outlooks(state)
  ChoiceList { outlooks: rows.map(((day, outlook)) => Choice { day, outlook }) }
}

fn withdraw(caller: SignedIn<Text>, request: Request, id: Str, day: Int) -> Response {
  database.write(request, caller, (state, tx) => {
    viewer = access.writer_for(state, tx, id)
    viewer.permit(:train)
    viewer.league.check_is_ahead(day)
    if not state.outlooks.has((id, day)) { fail error.not_found() }
    viewer.league.check_keeps_forecast(day, none)

    state.outlooks.remove((id, day))
    http.empty(204)
  })
}
