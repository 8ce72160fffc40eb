// The routes by which a trainer chooses a day's outlook. The shifts only find out from that day's
// forecast.
import json { Json }
import server/http { Request, Response, SignedIn }
import server/private_rows { Private }
import server/verbs { Verbs }
import ./access
import ./power/demand { Outlook }
import ./state { database }

pub fn add_routes(edit router: http.Router<Text>) {
  router.write("PUT /leagues/:id/days/:day/outlook", choose)
}

data NewChoice is Json { outlook: Outlook }
pub data Choice is Json { day: Int, outlook: Outlook }

fn choose(caller: SignedIn<Text>, request: Request, id: Str, day: Int, new: NewChoice) -> Response {
  database.write(request, caller, (state, tx) => {
    viewer = access.writer_for(state, tx, id)
    viewer.permit(:train)
    viewer.league.check_is_ahead(day)
    viewer.league.check_keeps_forecast(day, new.outlook)

    state.outlooks.put((id, day), Private(id, new.outlook))
    http.json_of(200, Choice { day, outlook: new.outlook })
  })
}
