// Tomorrow's Load, a power station league. NOTES.md lists what must always hold, and README.md says
// what checks each of those rules.

import cores
import settings
import system
import server/auth
import server/config
import server/http
import server/members
import server/private_rows
import server/saved_state
import server/saved_state_disk
import ./access
import ./accounts
import ./breakdown_routes
import ./briefing_routes
import ./day_routes
import ./league_routes
import ./outlook_routes
import ./plan_routes
import ./privacy
import ./rehearsal_routes
import ./state { database }

// A league's private rows can only be opened for one of its members.
claim never uses private_rows.read_as except [
  access.viewer_for,
  access.writer_for,
  state.State.rules,
]

fn add_routes(edit router: http.Router<Text>) {
  briefing_routes.add_routes(edit router)
  rehearsal_routes.add_routes(edit router)
  add_all_but_briefing_and_rehearsal(edit router)
}

// This is only apart so that the searches for leaked secrets in privacy.tests can serve it alone. A
// new route goes here, where they'll find it. A GET also needs a proof in privacy.stet.
fn add_all_but_briefing_and_rehearsal(edit router: http.Router<Text>) {
  accounts.add_routes(edit router)
  league_routes.add_routes(edit router)
  plan_routes.add_routes(edit router)
  breakdown_routes.add_routes(edit router)
  outlook_routes.add_routes(edit router)
  day_routes.add_routes(edit router)
  router.health("/healthz", () => true)
}

fn sign_in(request: http.SignInRequest) -> auth.SignIn<Text> {
  members.identify_caller(request, database.members())
}

// HOSTS lists the names that the server answers to, and DATA is the folder for its data.
fn main() {
  system.private_file_modes()  // so that this machine's other users can't read what it saves
  host = settings.host("HOST") else "127.0.0.1"
  port = settings.port("PORT") else 8080

  http_config = http.Config {
    max_body: 65_536,
    logged_params: ["id"],  // The log shows each write's :id, so it mustn't be a secret.
  }

  // Check the settings first, since opening the data may upgrade it, and that can't be undone.
  http_config.validate(host)
  with saved_state.Store = saved_state_disk.open(database) {
    // Up to four cores serve requests. They share what's provided above, and each has its own
    // copy of anything that's created inside this call.
    cores.each(config.core_count(port), _ => {
      http.serve(
        host,
        port,
        http_config,
        sign_in,
        http.coded_errors,
        add_routes,
        store: database.upkeep(),
      )
    })
  }
}
