// The routes that found a league and say who is in it.
import json { Json }
import server/http { Created, Reply, Request, Response, SignedIn }
import server/verbs { Verbs }
import ./league { League, LeagueName }
import ./state { database }

pub fn add_routes(edit router: http.Router<Text>) { router.write("POST /leagues", create) }

data NewLeague is Json { name: LeagueName }
data LeagueView is Json { id: Text, name: Text }

fn create(caller: SignedIn<Text>, request: Request, new: NewLeague) -> Response {
  database.write(request, caller, (state, tx) => {
    id = tx.new_id()
    state.leagues.insert(id, League { name: new.name, trainer: tx.user_id })
    Created(LeagueView { id, name: new.name }).respond()
  })
}
