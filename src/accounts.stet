// Signing up, logging in and leaving.
import error
import server/account
import server/http { Anyone, NoLimit, Request, Response, SignedIn }
import server/members
import server/verbs { Verbs }
import ./state { database, State }

pub fn add_routes(edit router: http.Router<Text>) {
  router.write("POST /logout", log_out)

  // These hash a password, so they get a longer time limit.
  router.with(members.slow, group => {
    group.write("POST /join", join)
    group.write("POST /login", log_in)
    group.write("DELETE /me", leave)
  })

  // `leave` gives up a member's stations itself. This drops their stored replies, and finishes any
  // deletion that an older release began.
  members.on_removed(edit router, database, State.remove_member)
}

// server/members limits these two itself.
fn join(_: Anyone<NoLimit>, request: Request) -> Response {
  members.sign_up_by_name(request, database)
}

fn log_in(_: Anyone<NoLimit>, request: Request) -> Response {
  members.log_in_by_name(request, database)
}

fn log_out(caller: SignedIn<Text>, request: Request) -> Response {
  members.log_out(request, caller, database)
}

// Ten minutes after logging in, a member has to send their password to do this.
fn leave(caller: SignedIn<Text>, request: Request) -> Response {
  // A member's data is removed in one change, and twenty full seasons would hold up every writer.
  if database.state().leagues.count_by(it => it.trainer, caller.id) > 0 {
    fail error.conflict("delete the leagues that you train first", code: "trains_leagues")
  }

  password = account.password_if_sent(request)
  members.confirm_caller(request, caller, password, database, grace: 600s)
  database.write(request, caller, (state, tx) => {
    tx.allow_when_full()
    member_id = copy tx.user_id
    state.remove_member(edit tx, member_id)
    members.remove_account(edit tx, member_id, members.as_self(), database)
    http.empty(204)
  })
}
