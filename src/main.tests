// How tests start the real server, on a simulated network, disk and clock, and the searches that
// cover all of its routes. A route's own tests are beside its handler.
import server/access_test { Customer }
import server/request_search
import server/scenarios
import ./game { coal_plan, full_rehearsal, new_game, sign_up }

pub fn with_server(scenario: fn()) { scenarios.run(main, scenario) }

// Gives the same seed to each day that's run in the same hour, so that two leagues can be twins.
type HourlyLuck {}

HourlyLuck is Random {
  fn below(self, n: Int) -> Int {
    if n <= 0 { 0 } else { Clock.now().seconds() / 3600 % n }
  }

  fn bytes(self, n: Int) -> List<u8> { Random.bytes(n) }
}

pub fn with_hourly_luck(scenario: fn()) {
  scenarios.run(() => {
    with Random = HourlyLuck {} { main() }
  }, scenario)
}

// A server for `two_worlds`, which tries every number that it's shown in every input, in pairs. A
// briefing or a rehearsal has too many for that to finish, so their secrets have tests of their
// own.
pub fn without_briefing_or_rehearsal(scenario: fn()) {
  scenarios.run(() => {
    serve_all_but_briefing_and_rehearsal() catch _ { return 1 }
    0
  }, scenario)
}

fn serve_all_but_briefing_and_rehearsal() {
  with saved_state.Store = saved_state_disk.open(database) {
    http.serve(
      "127.0.0.1",
      8090,
      http.Config {},
      sign_in,
      http.coded_errors,
      add_all_but_briefing_and_rehearsal,
      store: database.upkeep(),
    )
  }
}

// The next two tests find each route by themselves. If they can't make one work, send it here.
fn set_up_customer(name: Str) -> Customer {
  game = new_game(name)
  expect game.run(1).status() == 200
  expect game.ann.put(game.alder_plan(), coal_plan(2)).status() == 200
  expect game.break_down(3, "alder-coal").status() == 201
  expect game.choose(30, "hot").status() == 200 and game.withdraw(30).status() == 204
  expect game.choose(30, "cold").status() == 200
  expect game.rehearse(full_rehearsal()).status() == 200
  spare = sign_up("{name}cy")
  expect game.seat("cedar", "{name}cy").status() == 200
  Customer {
    people: [game.trainer, game.ann, game.bo],
    leavers: [(spare, game.trainer.new_request("DELETE", "{game.path}/stations/cedar/shift", ""))],
  }
}

test "each route keeps leagues apart" with scenarios {
  set_time_limit(5m)

  // A member doesn't belong to one league, so any trainer may seat them.
  access_test.run(with_server, set_up_customer, [
    :shared("/grid"),
    :shared_input("PUT /leagues/:id/stations/:station/shift", "name"),
  ])
}

test "no sequence of requests breaks a rule" (seed: request_search.Seed) with scenarios {
  request_search.run(with_server, seed, set_up_customer)
}
