// These tests run the real server on a simulated network, disk and clock.
import json
import random
import tasks
import server/access_test { Customer }
import server/request_search
import server/scenarios { Reply, TestClient, anonymous, as_user, kill, set_disk_fault, start, wait }
import server/two_worlds
import ./league { League, Person }
import ./plan { house_offers }
import ./power/day { Breakdown, Day, Offer }
import ./power/grid { Megawatts, Price }
import ./power/hour { GridState }
import ./power/machine { Status }
import ./power/map { league_grid }
import ./power/report { HourReport }
import ./power/samples { league_days }
import ./power/statement { Entry, Statement }
import ./power/totals { Totaled }
import ./results { run_day }

fn with_server(scenario: fn()) { scenarios.run(main, scenario) }

fn sign_up(name: Str) -> TestClient {
  as_user(name).with_login(anonymous().post("/join", "name={name}&password={name}+password", :form))
}

// A league in which Ann runs alder and Bo runs birch. Everyone's name begins with `prefix`.
data Game { path: Text, trainer: TestClient, ann: TestClient, bo: TestClient }

fn new_game(prefix: Str = "") -> Game {
  trainer = sign_up("{prefix}tess")
  id = trainer.post("/leagues", named("{prefix}Winter")).text_at("id")
  game = Game {
    path: "/leagues/{id}",
    trainer,
    ann: sign_up("{prefix}ann"),
    bo: sign_up("{prefix}bo"),
  }

  expect game.seat("alder", "{prefix}ann").status() == 200
  expect game.seat("birch", "{prefix}bo").status() == 200
  game
}

fn named(name: Str) -> Text { json.object().put("name", name).finish() }

fn Game.seat(self, station: Str, name: Str) -> Reply {
  @trainer.put("{@path}/stations/{station}/shift", named(name))
}

// A plan that only offers alder's coal.
fn coal_plan(day: Int, price: Price = 30) -> Text {
  json.object().put("day", day).put("offers", [Offer { generator: "alder-coal", price }]).finish()
}

fn Game.alder_plan(self) -> Text { "{@path}/stations/alder/plan" }

// Breaks something from noon until two o'clock.
fn Game.break_down(self, day: Int, equipment: Str) -> Reply {
  body = json.encode(Breakdown { equipment, from_hour: 12, until_hour: 14 })
  @trainer.post("{@path}/days/{day}/breakdowns", body)
}

fn Game.run(self, day: Int) -> Reply { @trainer.post("{@path}/days/{day}/run", "") }

fn Game.alder_statement(self, day: Int) -> Reply { @ann.get("{@path}/days/{day}/statements") }

fn Game.alder_total(self) -> Int {
  league = @ann.get(@path)
  for i in 0..4 {
    if league.text_at("standings.{i}.station") == "alder" {
      return league.int_at("standings.{i}.earnings")
    }
  }

  panic("alder is in the standings")
}

test "anyone can read the grid" with scenarios {
  with_server(() => {
    grid = anonymous().get("/grid")
    expect grid.int_at("lines.size") == 8
    expect grid.text_at("generators.0.name") == "alder-coal"
    expect grid.int_at("generators.0.warm_up_hours") == 8
  })
}

test "a member founds a league, which needs a name" with scenarios {
  with_server(() => {
    tess = sign_up("tess")
    expect tess.post("/leagues", `{"name":"Winter"}`).text_at("name") == "Winter"
    expect tess.post("/leagues", `{"name":" "}`).status() == 400
    expect anonymous().post("/leagues", `{"name":"Winter"}`).status() == 401
  })
}

test "only the people in a league can see it" with scenarios {
  with_server(() => {
    Game { path, ann, .. } = new_game()
    expect ann.get(path).text_at("standings.1.shift") == "bo"
    expect ann.get("/leagues").int_at("leagues.size") == 1
    stranger = sign_up("cy")
    expect stranger.get(path).status() == 404
    expect stranger.get("/leagues").int_at("leagues.size") == 0
  })
}

test "the trainer seats each member once, at a station that's free" with scenarios {
  with_server(() => {
    game = new_game()
    _ = sign_up("cy")
    expect game.seat("alder", "ann").status() == 200
    expect game.seat("alder", "cy").text_at("error") == "station_taken"
    for name in ["ann", "tess"] {
      expect game.seat("cedar", name).text_at("error") == "in_league"
    }

    expect game.seat("cedar", "nobody").status() == 400
    expect game.seat("elm", "cy").status() == 404
    expect game.ann.put("{game.path}/stations/cedar/shift", named("cy")).status() == 403
  })
}

test "of two members seated at one station at once, only one gets it" with scenarios {
  with_server(() => {
    game = new_game()
    names = ["cy", "di"]
    for name in names { _ = sign_up(name) }
    statuses =
      simulate(only: [], () => tasks.map_index(2, i => game.seat("cedar", names[i]).status()))
    expect statuses.sorted() == [200, 409]
  })
}

test "a shift may leave, and only the trainer may dismiss one or end the league" with scenarios {
  with_server(() => {
    Game { path, trainer, ann, bo } = new_game()
    expect ann.delete("{path}/stations/birch/shift").status() == 403
    expect ann.delete(path).status() == 403
    expect ann.delete("{path}/stations/alder/shift").status() == 204
    expect trainer.delete("{path}/stations/birch/shift").status() == 204
    expect ann.get(path).status() == 404 and bo.get(path).status() == 404
    expect trainer.delete(path).status() == 204
    expect trainer.get(path).status() == 404
  })
}

test "a shift reads the forecast, and replaces the house's plan with its own" with scenarios {
  with_server(() => {
    game = new_game()
    forecast = game.ann.get("{game.path}/forecast")
    expect forecast.int_at("day") == 1 and forecast.int_at("total.18") == 1000
    expect forecast.int_at("towns.kingsbury.18") == 380

    expect game.ann.get(game.alder_plan()).int_at("offers.size") == 3
    expect game.ann.put(game.alder_plan(), coal_plan(1)).status() == 200
    expect game.trainer.get(game.alder_plan()).body == coal_plan(1)

    expect game.ann.delete("{game.path}/stations/alder/shift").status() == 204
    expect game.trainer.get(game.alder_plan()).int_at("offers.size") == 3
  })
}

test "a plan is refused if it's wrong, or isn't the caller's to make" with scenarios {
  with_server(() => {
    game = new_game()
    expect game.bo.put(game.alder_plan(), coal_plan(1)).status() == 403
    expect game.trainer.put(game.alder_plan(), coal_plan(1)).status() == 403
    expect game.ann.put(game.alder_plan(), coal_plan(2)).text_at("error") == "too_early"
    for (good, bad) in [
      ("alder", "birch"),
      (":30", ":121"),
      (":30", ":-1"),
      (":30", ":30.5"),
      (":24", ":25"),
      (`:0,"until_hour":24`, `:9,"until_hour":9`),
    ] {
      expect game.ann.put(game.alder_plan(), coal_plan(1).replace(good, bad)).status() == 400
    }
  })
}

// The next test tries every number that it's shown in every input, in pairs. A briefing or a
// rehearsal has too many for that to finish, so those have tests of their own.
fn without_briefing(scenario: fn()) {
  scenarios.run(() => {
    serve_play_routes() catch _ { return 1 }
    0
  }, scenario)
}

fn serve_play_routes() {
  with saved_state.Store = saved_state_disk.open(database) {
    http.serve(
      "127.0.0.1",
      8090,
      http.Config {},
      sign_in,
      http.coded_errors,
      add_play_routes,
      store: database.upkeep(),
    )
  }
}

test "a rival can't tell what Ann is charging, or what's going to break" with scenarios {
  set_time_limit(5m)
  two_worlds.run(without_briefing, worlds => {
    game = new_game()
    _ = worlds.secretly_either(
      owner: game.trainer,
      outsiders: [game.bo, anonymous()],
      () => game.ann.put(game.alder_plan(), coal_plan(1, price: 30)),
      () => {
        _ = game.break_down(1, "birch-coal")
        game.ann.put(game.alder_plan(), coal_plan(1, price: 90))
      },
    )

    for outsider in [game.bo, anonymous()] {
      _ = outsider.post("{game.path}/days/1/breakdowns", `{"equipment":"birch-coal"}`)
    }
  })
}

test "a shift can't tell whether a later day's outlook was chosen" with scenarios {
  set_time_limit(5m)
  two_worlds.run(without_briefing, worlds => {
    game = new_game()
    outsiders = [game.ann, anonymous()]
    _ = worlds.secretly(owner: game.trainer, outsiders, () => game.choose(2, "cold"))
    _ = game.ann.put(game.outlook_path(2), `{"outlook":"cold"}`)
    _ = game.ann.delete(game.outlook_path(2))
  })
}

test "the forecast gives no secret away" with scenarios { check_keeps_secrets("forecast") }
test "the generators give no secret away" with scenarios { check_keeps_secrets("generators") }

fn check_keeps_secrets(page: Str) {
  with_server(() => {
    game = new_game()
    before = game.bo.get("{game.path}/{page}").body
    expect game.ann.put(game.alder_plan(), coal_plan(1)).status() == 200
    expect game.break_down(1, "birch-coal").status() == 201
    expect game.choose(2, "cold").status() == 200
    expect game.bo.get("{game.path}/{page}").body == before
  })
}

// The state, output and hours to warm of the generator at that place in the grid's order.
fn warmth(tonight: Reply, at: Int) -> (Text, Int, Int) {
  (
    tonight.text_at("generators.{at}.state"),
    tonight.int_at("generators.{at}.output"),
    tonight.int_at("generators.{at}.hours_to_warm"),
  )
}

// Day 1's plan, if it only offers alder's coal, and only from that hour.
fn late_coal_plan(from_hour: Int) -> Text {
  coal_plan(1).replace(`"from_hour":0`, "\"from_hour\":{from_hour}")
}

test "everyone in a new league sees that its generators are all warm" with scenarios {
  with_server(() => {
    game = new_game()
    tonight = game.bo.get("{game.path}/generators")
    grid = anonymous().get("/grid")
    expect tonight.int_at("day") == 1 and tonight.int_at("generators.size") == 12
    for i, output in [160, 0, 0, 160, 0, 0, 128, 0, 0, 129, 0, 0] {
      expect tonight.text_at("generators.{i}.generator") == grid.text_at("generators.{i}.name")
      expect warmth(tonight, i) == ("warm", output, 0)
    }

    expect game.trainer.get("{game.path}/generators").body == tonight.body
    expect sign_up("cy").get("{game.path}/generators").status() == 404
  })
}

test "the generators are shown as the next day will find them" with scenarios {
  (from_hour, coal, hours_left) = each((20, "warming", 4), (17, "warming", 1), (16, "warm", 0))
  with_server(() => {
    game = new_game()
    expect game.ann.put(game.alder_plan(), late_coal_plan(from_hour)).status() == 200
    expect game.run(1).status() == 200

    tonight = game.bo.get("{game.path}/generators")
    expect tonight.int_at("day") == 2
    expect warmth(tonight, 0) == (coal, 0, hours_left)
    expect warmth(tonight, 1) == ("cold", 0, 3) and warmth(tonight, 2) == ("cold", 0, 0)
  })
}

test "a day is run from the plans, and a plan stands for the days after" with scenarios {
  with_server(() => {
    game = new_game()
    _ = game.ann.put(game.alder_plan(), coal_plan(1, price: 10))
    expect game.alder_statement(1).status() == 404
    first = game.run(1).int_at("earnings.alder")
    expect game.alder_statement(1).int_at("statements.0.earnings") == first
    expect game.bo.get("{game.path}/days/1").int_at("hours.size") == 24

    kill()
    start([])
    expect game.run(2).status() == 200

    // The coal runs flat out, at 10 under the cost of its fuel, so alder comes last.
    second = -24 * (160 * 10 + 900)
    expect game.alder_statement(2).int_at("statements.0.earnings") == second
    expect game.alder_total() == first + second
    expect game.bo.get(game.path).text_at("standings.3.station") == "alder"
  })
}

test "each day is run on the forecast that was shown for it" with scenarios {
  with_server(() => {
    game = new_game()
    var outlooks = Set<Text>()
    for day in 1..=8 {
      forecast = game.ann.get("{game.path}/forecast")
      expect forecast.int_at("day") == day and game.run(day).status() == 200
      outlooks.add(forecast.text_at("outlook"))

      report = game.ann.get("{game.path}/days/{day}")
      for hour in [7, 14, 18] {  // The outlooks differ most at these.
        expected = forecast.int_at("towns.kingsbury.{hour}")
        real = report.int_at("hours.{hour}.towns.0.demand")
        expect (real - expected).abs() * 10 <= expected + 5
      }
    }

    expect outlooks.size > 1
  })
}

test "only the trainer runs a day, once and in order, and that closes its plans" with scenarios {
  with_server(() => {
    game = new_game()
    expect game.ann.post("{game.path}/days/1/run", "").status() == 403
    expect game.run(2).text_at("error") == "too_early"
    expect game.run(1).status() == 200
    expect game.run(1).text_at("error") == "too_late"
    expect game.ann.put(game.alder_plan(), coal_plan(1)).text_at("error") == "too_late"
  })
}

test "a shift sees its own statement, and the trainer sees them all" with scenarios {
  with_server(() => {
    game = new_game()
    _ = game.run(1)
    own = game.bo.get("{game.path}/days/1/statements")
    expect own.int_at("statements.size") == 1 and own.text_at("statements.0.station") == "birch"
    expect game.trainer.get("{game.path}/days/1/statements").int_at("statements.size") == 4
  })
}

// A generator's output, starts, revenue, costs and earnings, from the totals at that path.
fn figures(reply: Reply, totals: Str) -> List<Int> {
  ["output", "starts", "revenue", "costs", "earnings"].map(name => reply.int_at("{totals}.{name}"))
}

test "a statement has totals for each of the station's generators" with scenarios {
  with_server(() => {
    game = new_game()
    expect game.ann.put(game.alder_plan(), late_coal_plan(20)).status() == 200
    expect game.run(1).status() == 200

    own = game.alder_statement(1)
    expect own.int_at("statements.0.totals.size") == 3
    expect own.text_at("statements.0.totals.0.generator") == "alder-coal"
    expect figures(own, "statements.0.totals.0") == [320, 1, 6400, 19_600, -13_200]
    expect own.json_at("statements.0.totals.0.turned_down") == `{"plan_ended":160}`

    all = game.trainer.get("{game.path}/days/1/statements")
    expect all.text_at("statements.3.totals.2.generator") == "damson-jet"
  })
}

test "a plan that races two runs is either used or refused, and the day runs once" with scenarios {
  set_time_limit(5m)
  with_server(() => {
    game = new_game()
    statuses = simulate(only: [], () => tasks.map_index(3, i => {
      if i == 0 {
        game.ann.put(game.alder_plan(), coal_plan(1)).status()
      } else {
        game.run(1).status()
      }
    }))

    expect statuses[1..].sorted() == [200, 409]
    expect (statuses[0], game.alder_statement(1).int_at("statements.0.entries.0.offer")) is (
      200,
      30,
    ) | (409, 40)
  })
}

test "whatever fails, a day that's retried is paid once" with scenarios {
  set_time_limit(5m)
  with_server(() => {
    game = new_game()
    expect game.choose(2, "cold").status() == 200
    reply = simulate(() => game.run(1))
    was_saved = game.alder_statement(1).status() == 200
    if reply.end is :status(200) {
      expect was_saved and game.alder_total() == reply.int_at("earnings.alder")
    }

    expect game.run(1).status() == if was_saved { 409 } else { 200 }
    expect game.ann.get(game.path).int_at("next_day") == 2
    expect game.alder_total() == game.alder_statement(1).int_at("statements.0.earnings")
    expect game.forecast().text_at("outlook") == "cold" and game.choices() == [(2, "cold")]
  })
}

test "a breakdown happens on its own day, unless it's withdrawn" with scenarios {
  with_server(() => {
    game = new_game()
    _ = game.break_down(1, "alder-coal")
    _ = game.break_down(1, "midvale-kingsbury")
    _ = game.break_down(2, "birch-coal")
    mistake = game.break_down(1, "cedar-coal").text_at("id")
    expect game.ann.delete("{game.path}/breakdowns/{mistake}").status() == 403
    expect game.trainer.delete("{game.path}/breakdowns/{mistake}").status() == 204
    expect game.run(1).status() == 200

    report = game.bo.get("{game.path}/days/1")
    expect report.json_at("hours.12.broken") == `["alder-coal","midvale-kingsbury"]`
    expect report.text_at("hours.12.lines.4.state") == "out"
    expect report.json_at("hours.14.broken") == "[]"
    coal_at_noon = "statements.0.entries.36"
    expect game.alder_statement(1).text_at("{coal_at_noon}.turn_downs.0.reason") == "breakdown"
    expect game.trainer.get("{game.path}/breakdowns").int_at("breakdowns.size") == 1
  })
}

test "a breakdown needs the trainer, real equipment and a day that's to come" with scenarios {
  with_server(() => {
    game = new_game()
    _ = game.run(1)
    expect game.break_down(1, "alder-coal").text_at("error") == "too_late"
    expect game.break_down(366, "alder-coal").text_at("error") == "no_such_day"
    expect game.break_down(2, "alder").text_at("error") == "no_such_equipment"
    sabotage = game.bo.post("{game.path}/days/2/breakdowns", `{"equipment":"alder-coal"}`)
    expect sabotage.status() == 403 and game.bo.get("{game.path}/breakdowns").status() == 403
  })
}

fn Game.outlook_path(self, day: Int) -> Text { "{@path}/days/{day}/outlook" }

fn Game.choose(self, day: Int, outlook: Str) -> Reply {
  @trainer.put(@outlook_path(day), json.object().put("outlook", outlook).finish())
}

fn Game.withdraw(self, day: Int) -> Reply { @trainer.delete(@outlook_path(day)) }

fn Game.choices(self) -> List<(Int, Text)> {
  list = @trainer.get("{@path}/outlooks")
  List.filled_by(list.int_at("outlooks.size"), i => {
    (list.int_at("outlooks.{i}.day"), list.text_at("outlooks.{i}.outlook"))
  })
}

fn Game.forecast(self) -> Reply { @ann.get("{@path}/forecast") }

fn refusal(reply: Reply) -> (Int, Text) { (reply.status(), reply.text_at("error")) }

test "a chosen outlook is in its day's forecast, rehearsals and real demand" with scenarios {
  with_server(() => {
    game = new_game()
    first = game.forecast()
    expect first.int_at("day") == 1 and first.text_at("outlook") == "mild"
    chosen = game.choose(2, "cold")
    expect chosen.status() == 200 and chosen.body == `{"day":2,"outlook":"cold"}`
    expect game.forecast().body == first.body

    expect game.run(1).status() == 200
    second = game.forecast()
    expect second.int_at("day") == 2 and second.text_at("outlook") == "cold"
    expect second.int_at("total.0") == 558 and second.int_at("total.18") == 1177
    expect game.rehearse(`{"day":2}`).int_at("hours.18.demand") == 1177

    expect game.run(2).status() == 200
    expect 1059 <= game.ann.get("{game.path}/days/2").int_at("hours.18.demand") <= 1295
  })
}

test "the trainer's latest choices are listed by day, until their days are run" with scenarios {
  with_server(() => {
    game = new_game()
    expect game.trainer.get("{game.path}/outlooks").body == `{"outlooks":[]}`
    for (day, outlook) in [(365, "hot"), (10, "cold"), (2, "cold"), (2, "holiday")] {
      expect game.choose(day, outlook).status() == 200
    }

    listed = game.choices()
    expect listed == [(2, "holiday"), (10, "cold"), (365, "hot")]

    expect game.run(1).status() == 200
    forecast = game.forecast()
    expect forecast.text_at("outlook") == "holiday"
    expect forecast.int_at("total.0") == 507 and forecast.int_at("total.18") == 777
    expect game.choices() == listed

    expect game.run(2).status() == 200
    expect game.choices() == [(10, "cold"), (365, "hot")]
  })
}

test "a withdrawn choice leaves its day to chance" with scenarios {
  with_server(() => {
    game = new_game()
    for day in 3..=12 {
      expect game.choose(day, "hot").status() == 200
      expect game.withdraw(day).status() == 204 and game.choices() == []
      expect game.withdraw(day).status() == 404
    }

    // A choice that stands doesn't carry over to the days after it, either.
    expect game.choose(2, "hot").status() == 200
    var outlooks = Set<Text>()
    for day in 1..12 {
      expect game.run(day).status() == 200
      outlooks.add(game.forecast().text_at("outlook"))
    }

    expect outlooks.size > 2
  })
}

test "a choice survives a restart, and is for its own league alone" with scenarios {
  with_server(() => {
    game = new_game()
    other_id = game.trainer.post("/leagues", named("Summer")).text_at("id")
    expect game.choose(3, "hot").status() == 200

    kill()
    start([])
    expect game.choices() == [(3, "hot")]
    expect game.trainer.get("/leagues/{other_id}/outlooks").body == `{"outlooks":[]}`

    expect game.run(1).status() == 200 and game.run(2).status() == 200
    forecast = game.forecast()
    expect forecast.text_at("outlook") == "hot"
    expect forecast.int_at("total.0") == 549 and forecast.int_at("total.14") == 1107
  })
}

test "only the trainer lists, chooses or withdraws outlooks" with scenarios {
  with_server(() => {
    game = new_game()
    expect game.choose(3, "cold").status() == 200
    for (client, status) in [(game.ann, 403), (sign_up("cy"), 404)] {
      expect client.get("{game.path}/outlooks").status() == status
      for day in [0, 1, 3, 4] {
        expect client.put(game.outlook_path(day), `{"outlook":"hot"}`).status() == status
        expect client.delete(game.outlook_path(day)).status() == status
      }
    }

    expect game.choices() == [(3, "cold")]
  })
}

test "a choice needs a real outlook, and a day of the season that's to come" with scenarios {
  with_server(() => {
    game = new_game()
    expect game.choose(3, "stormy").status() == 400
    expect game.trainer.put(game.outlook_path(3), `{}`).status() == 400
    for day in [-1, 0, 366, Int.max_value()] {
      expect refusal(game.choose(day, "cold")) == (400, "no_such_day")
      expect refusal(game.withdraw(day)) == (400, "no_such_day")
    }

    expect game.run(1).status() == 200 and game.run(2).status() == 200
    for day in [1, 2] {
      expect refusal(game.choose(day, "cold")) == (409, "too_late")
      expect refusal(game.withdraw(day)) == (409, "too_late")
    }

    expect game.choices() == []
  })
}

test "once a day's forecast is out, it's too late to change its outlook" with scenarios {
  with_server(() => {
    game = new_game()
    expect game.choose(3, "hot").status() == 200

    // The first day's outlook is fixed, the second's is drawn, and the third's was chosen.
    for day in 1..=3 {
      (shown, listed) = (game.forecast(), game.choices())
      outlook = shown.text_at("outlook")
      for other in ["mild", "cold", "hot", "holiday"].filter(it => it != outlook) {
        expect refusal(game.choose(day, other)) == (409, "too_late")
      }

      expect game.withdraw(day).status() == if day == 3 { 409 } else { 404 }
      expect game.choices() == listed

      expect game.choose(day, outlook).status() == 200
      expect refusal(game.withdraw(day)) == (409, "too_late")
      expect game.choices()[0] == (day, outlook)
      expect game.forecast().body == shown.body and game.run(day).status() == 200
    }
  })
}

test "a change of outlook that races the day before it either counts, or is too late"
    with scenarios {
  set_time_limit(5m)
  withdraws = each(false, true)
  with_server(() => {
    game = new_game()
    expect game.choose(2, "cold").status() == 200
    replies = simulate(only: [], () => tasks.map_index(2, i => {
      if i == 0 {
        game.run(1)
      } else if withdraws {
        game.withdraw(2)
      } else {
        game.choose(2, "hot")
      }
    }))

    expect replies[0].status() == 200
    outlook = game.forecast().text_at("outlook")
    if replies[1].status() == 409 {
      expect outlook == "cold" and game.choices() == [(2, "cold")]
    } else if withdraws {
      expect replies[1].status() == 204 and game.choices() == []
    } else {
      expect replies[1].status() == 200 and outlook == "hot" and game.choices() == [(2, "hot")]
    }
  })
}

// Gives the same seed to each day that's run in the same hour, so that two leagues can be twins.
type HourlyLuck {}

HourlyLuck is Random {
  fn below(self, n: Int) -> Int {
    if n <= 0 { 0 } else { Clock.now().seconds() / 3600 % n }
  }

  fn bytes(self, n: Int) -> List<u8> { Random.bytes(n) }
}

fn with_hourly_luck(scenario: fn()) {
  scenarios.run(() => {
    with Random = HourlyLuck {} { main() }
  }, scenario)
}

// Runs the day, and returns all that Ann is then told of it and of the next.
fn Game.run_and_read(self, day: Int) -> List<Text> {
  expect @run(day).status() == 200
  pages = ["forecast", "generators", "outlooks", "days/{day}", "days/{day}/statements"]
  pages.map(page => @ann.get("{@path}/{page}").body)
    + [@rehearse(json.object().put("day", day + 1).finish()).body]
}

test "until a chosen day is next, the days go just as they would have" with scenarios {
  with_hourly_luck(() => {
    (game, twin) = (new_game("a"), new_game("b"))
    for day in 6..=8 { expect game.choose(day, "cold").status() == 200 }
    for day in 1..=4 {
      expect game.run_and_read(day) == twin.run_and_read(day)
      wait(1h)
    }

    expect twin.choose(6, "hot").status() == 200
    expect game.run_and_read(5) != twin.run_and_read(5)
  })
}

// COAL in the body stands for an offer of alder's coal at 30.
fn Game.rehearse_as(self, client: TestClient, station: Str, body: Str) -> Reply {
  coal = `{"generator":"alder-coal","price":30}`
  client.post("{@path}/stations/{station}/rehearsal", body.replace("COAL", coal))
}

fn Game.rehearse(self, body: Str) -> Reply { @rehearse_as(@ann, "alder", body) }

fn coal_totals(rehearsed: Reply) -> (List<Int>, Text) {
  (figures(rehearsed, "statement.totals.0"), rehearsed.json_at("statement.totals.0.turned_down"))
}

fn coal_entry(hour: Int) -> Text { "statement.entries.{hour * 3}" }

test "a shift rehearses a plan, and nothing is submitted or paid" with scenarios {
  with_server(() => {
    game = new_game()
    tried = game.rehearse(`{"day":1,"offers":[COAL]}`)
    expect tried.status() == 200 and tried.int_at("day") == 1
    expect tried.int_at("hours.0.demand") == 518 and tried.int_at("hours.18.demand") == 1000
    expect coal_totals(tried) == ([3840, 0, 115_200, 98_400, 16_800], `{}`)
    for idle in ["statement.totals.1", "statement.totals.2"] {
      expect figures(tried, idle) == [0, 0, 0, 0, 0] and tried.json_at("{idle}.turned_down") == `{}`
    }

    expect game.ann.get(game.alder_plan()).int_at("offers.size") == 3
    for i in 0..4 {
      expect game.ann.get(game.path).int_at("standings.{i}.earnings") == 0
    }

    expect game.ann.get("{game.path}/days/1").status() == 404
  })
}

test "a rehearsal shows what it costs to offer the coal from hour 6" with scenarios {
  with_server(() => {
    tried = new_game().rehearse(late_coal_plan(6))
    expect [0, 1, 2, 3, 14].map(hour => tried.int_at("{coal_entry(hour)}.output"))
      == [128, 96, 64, 32, 32]
    for hour in 6..=13 {
      expect tried.text_at("{coal_entry(hour)}.status") == "warming"
    }

    expect coal_totals(tried) == ([1600, 1, 44_800, 57_800, -13_000], `{"plan_ended":160}`)
  })
}

test "a what-if breaks a generator in the rehearsal alone" with scenarios {
  with_server(() => {
    game = new_game()
    what_if = `{"equipment":"alder-coal","from_hour":10,"until_hour":12}`
    tried = game.rehearse(`{"day":1,"offers":[COAL],"breakdowns":[` + what_if + `]}`)
    expect coal_totals(tried) == ([1920, 1, 57_600, 64_200, -6600], `{"breakdown":160}`)
    expect game.trainer.get("{game.path}/breakdowns").int_at("breakdowns.size") == 0
  })
}

test "a rehearsal can have less demand than the forecast" with scenarios {
  with_server(() => {
    tried = new_game().rehearse(`{"day":1,"offers":[COAL],"demand_percent":90}`)
    expect tried.int_at("hours.0.demand") == 466 and tried.int_at("{coal_entry(0)}.output") == 145
    expect coal_totals(tried) == ([3825, 0, 114_750, 98_100, 16_650], `{"lower_demand":15}`)
  })
}

test "a rehearsal follows the guesses at its rivals' plans" with scenarios {
  with_server(() => {
    body = `{"day":1,"offers":[COAL],"rivals":{"birch":[],"cedar":[],"damson":[]}}`
    tried = new_game().rehearse(body)
    expect tried.int_at("hours.0.unserved") == 37
    expect tried.int_at("hours.18.generated") == 160 and tried.int_at("hours.18.unserved") == 840
    expect coal_totals(tried) == ([3840, 0, 115_200, 98_400, 16_800], `{}`)
  })
}

test "without offers, a rehearsal has the standing plan, or else the house's" with scenarios {
  with_server(() => {
    game = new_game()
    offer = "{coal_entry(0)}.offer"
    expect game.rehearse(`{"day":1}`).int_at(offer) == 40

    expect game.ann.put(game.alder_plan(), coal_plan(1, price: 25)).status() == 200
    expect game.run(1).status() == 200
    expect game.rehearse(`{"day":2}`).int_at(offer) == 25
    expect game.rehearse(`{"day":2,"offers":[COAL]}`).int_at(offer) == 30
    expect game.rehearse(`{"day":2,"offers":[]}`).text_at("{coal_entry(0)}.status") == "stopping"
  })
}

test "a rehearsal ignores rivals' real plans and real breakdowns, even for the trainer"
    with scenarios {
  with_server(() => {
    game = new_game()
    blind = game.rehearse(`{"day":1,"offers":[COAL]}`)
    expect blind.status() == 200

    free = ["coal", "gas", "jet"].map(kind => Offer { generator: "birch-{kind}", price: 0 })
    birch_plan = json.object().put("day", 1).put("offers", free).finish()
    expect game.ann.put(game.alder_plan(), coal_plan(1)).status() == 200
    expect game.bo.put("{game.path}/stations/birch/plan", birch_plan).status() == 200
    broken = game.trainer.post("{game.path}/days/1/breakdowns", `{"equipment":"alder-coal"}`)
    expect broken.status() == 201

    for client in [game.ann, game.trainer] {
      expect game.rehearse_as(client, "alder", `{"day":1}`).body == blind.body
    }
  })
}

test "a rehearsal needs no room on the disk, and changes nothing that others see" with scenarios {
  with_server(() => {
    game = new_game()
    expect game.run(1).status() == 200
    before = (game.seen_by(game.bo), game.seen_by(game.trainer))

    set_disk_fault(:full)
    expect game.rehearse(full_rehearsal).status() == 200
    expect (game.seen_by(game.bo), game.seen_by(game.trainer)) == before
    expect game.ann.put(game.alder_plan(), coal_plan(2)).status() == 507
  })
}

fn Game.seen_by(self, client: TestClient) -> List<Text> {
  pages = ["", "/forecast", "/generators", "/breakdowns", "/stations/alder/plan", "/days/2"]
  pages.map(page => client.get("{@path}{page}").body)
    + [@rehearse_as(client, "birch", `{"day":2}`).body]
}

fn offers_of(today: Day, station: Str) -> List<Offer> {
  today.offers.filter(it => it.generator.starts_with(station))
}

// A station's rehearsal, if it guesses all of the day's plans and breakdowns.
fn right_guess(today: Day, station: Str, demand_percent: Int) -> Text {
  rivals =
    Map.of(league_grid.stations.filter(it => it != station), it => (copy it, offers_of(today, it)))

  json.object()
    .put("day", today.number)
    .put("offers", offers_of(today, station))
    .put("rivals", rivals)
    .put("breakdowns", today.breakdowns)
    .put("demand_percent", demand_percent)
    .finish()
}

// Checks that they're what the day comes to from `grid_state`, with the demand that the hours show.
fn check_results(today: Day, edit grid_state: GridState, hours_json: Str, birch_json: Str) {
  hours = json.decode<List<HourReport>>(hours_json)
  demand = hours.map(it => it.towns.map(town => Megawatts(town.demand)))
  due = run_day(league_grid, Day { ..today, demand }, edit grid_state)
  expect hours == due.hours
  expect birch_json == json.encode(Totaled(league_grid, due.statements[1]))
}

fn check_demand(tried: Reply, forecast: Reply, midnight: [Megawatts], percent: Int) {
  hours = json.decode<List<HourReport>>(tried.json_at("hours"))
  for i, town in league_grid.towns {
    var last = Int(midnight[i])
    for at, mw in json.decode<List<Int>>(forecast.json_at("towns.{town.name}")) {
      last = max((mw * percent * 2 + 100) / 200, last - last / 5)
      expect hours[at].towns[i].demand == last
    }
  }
}

// A body can't give the real demand, which is drawn town by town.
test "rehearsals of drawn days only differ from the real ones by their demand" (seed: u64)
    with scenarios {
  set_time_limit(5m)
  with_server(() => {
    game = new_game()
    shifts = [game.ann, game.bo, sign_up("cy"), sign_up("di")]
    expect game.seat("cedar", "cy").status() == 200 and game.seat("damson", "di").status() == 200

    var grid_state = League("Winter", Person { id: "t", name: "tess" }).grid_state
    var rng = random.new(seed)
    for today in league_days(edit rng) {
      percent = rng.between(90, 110)
      tried = game.rehearse_as(game.bo, "birch", right_guess(today, "birch", percent))
      check_demand(tried, game.bo.get("{game.path}/forecast"), grid_state.demand, percent)
      var on_paper = copy grid_state
      check_results(today, edit on_paper, tried.json_at("hours"), tried.json_at("statement"))

      day_path = "{game.path}/days/{today.number}"
      for i, station in league_grid.stations {
        plan = json.object().put("day", today.number).put("offers", offers_of(today, station))
        expect shifts[i].put("{game.path}/stations/{station}/plan", plan.finish()).status() == 200
      }

      for it in today.breakdowns {
        expect game.trainer.post("{day_path}/breakdowns", json.encode(it)).status() == 201
      }

      expect game.run(today.number).status() == 200
      real = game.bo.get("{day_path}/statements").json_at("statements.0")
      check_results(today, edit grid_state, game.bo.get(day_path).json_at("hours"), real)
    }
  })
}

test "a rehearsal that races the real day is of the night before, or is too late" with scenarios {
  set_time_limit(5m)
  with_server(() => {
    game = new_game()
    alone = game.rehearse(`{"day":1}`)
    replies = simulate(only: [], () => tasks.map_index(2, i => {
      if i == 0 { game.run(1) } else { game.rehearse(`{"day":1}`) }
    }))

    expect replies[0].status() == 200
    expect replies[1].body == alone.body or replies[1].text_at("error") == "too_late"
  })
}

test "only a station's shift or the trainer rehearses it" with scenarios {
  with_server(() => {
    game = new_game()
    stranger = sign_up("cy")
    for body in [`{"day":1}`, `{"day":1,"offers":[COAL]}`, `{"day":2}`] {
      expect game.rehearse_as(game.bo, "alder", body).status() == 403
      expect game.rehearse_as(stranger, "alder", body).status() == 404
      expect game.rehearse_as(game.trainer, "elm", body).status() == 404
    }

    unseated = game.rehearse_as(game.trainer, "cedar", `{"day":1}`)
    expect unseated.text_at("statement.station") == "cedar"
  })
}

fn with_what_ifs(count: Size) -> Text {
  what_ifs = List.filled(count, Breakdown { equipment: "alder-jet" })
  json.object().put("day", 1).put("breakdowns", what_ifs).finish()
}

test "a rehearsal is refused if any part of it is wrong" with scenarios {
  with_server(() => {
    game = new_game()
    for (body, status, code) in [
      (`{"day":2}`, 409, "too_early"),
      (`{"day":0}`, 400, "no_such_day"),
      (`{"day":1,"rivals":{"alder":[]}}`, 400, "wrong_station"),
      (`{"day":1,"rivals":{"elm":[]}}`, 400, "wrong_station"),
      (`{"day":1,"rivals":{"birch":[COAL]}}`, 400, "wrong_generator"),
      (`{"day":1,"offers":[{"generator":"birch-gas","price":0}]}`, 400, "wrong_generator"),
      (`{"day":1,"offers":[COAL,COAL]}`, 400, "overlap"),
      (`{"day":1,"breakdowns":[{"equipment":"kingsbury-midvale"}]}`, 400, "no_such_equipment"),
    ] {
      refused = game.rehearse(body)
      expect refused.status() == status and refused.text_at("error") == code
    }

    for (percent, status) in [(89, 400), (90, 200), (110, 200), (111, 400)] {
      body = json.object().put("day", 1).put("demand_percent", percent).finish()
      expect game.rehearse(body).status() == status
    }

    expect game.rehearse(with_what_ifs(200)).status() == 200
    expect game.rehearse(with_what_ifs(201)).status() == 400

    expect game.run(1).status() == 200
    late = game.rehearse(`{"day":1}`)
    expect late.status() == 409 and late.text_at("error") == "too_late"
  })
}

// Day 1, with each station's prices for coal, gas and jet. The house runs any that isn't listed.
fn first_day(prices: [(Str, [Price?; 3])], take breakdowns: List<Breakdown> = []) -> Day {
  offers = league_grid.stations.flat_map(station => {
    (_, own) = prices.first_where(it => it.0 == station) else return house_offers(station)
    [0, 1, 2].filter_map(i => Offer {
      generator: "{station}-{["coal", "gas", "jet"][i]}",
      price: try own[i],
    })
  })

  Day { number: 1, demand: [], offers, breakdowns }
}

// One hour's report, and its entries in the grid's order.
data Rehearsed { report: HourReport, entries: List<Entry> }

// The trainer rehearses each station with the same plans.
fn Game.rehearse_hour(self, today: Day, hour: Size, demand_percent: Int = 100) -> Rehearsed {
  replies = league_grid.stations.map(
    station => @rehearse_as(@trainer, station, right_guess(today, station, demand_percent))
  )
  entries = replies.flat_map(it => json.decode<Statement>(it.json_at("statement")).entries)
  Rehearsed {
    report: json.decode<HourReport>(replies[0].json_at("hours.{hour}")),
    entries: entries.filter(it => it.hour == hour),
  }
}

fn Rehearsed.outputs(self) -> List<Int> { @entries.map(it => it.output) }
fn Rehearsed.cuts(self) -> List<Int> { @report.towns.map(it => it.unserved) }
fn Rehearsed.cost(self) -> Int { @entries.sum(it => it.output * (it.offer else 0)) }

test "a needless megawatt doesn't get a generator its own price for all of its output"
    with scenarios {
  with_server(() => {
    today = first_day(
      [
        ("alder", [40, 45, 90]),
        ("birch", [40, 45, 90]),
        ("cedar", [41, 45, 91]),
        ("damson", [80, 80, 91]),
      ],
      [Breakdown { equipment: "eastport-kingsbury", from_hour: 1, until_hour: 22 }],
    )
    hour = new_game().rehearse_hour(today, 21, demand_percent: 97)
    expect hour.entries[9] is Entry { output: 128, rate: 45, revenue: 5760, .. }
    expect hour.outputs() is [160, alder, 0, 160, birch, 0, 160, cedar, 0, 128, 0, 0]
      and alder + birch + cedar == 144
    expect hour.report.unserved == 0 and hour.cost() == 36_080
  })
}

test "in an hour with a cut, a jet doesn't make what gas could have" with scenarios {
  with_server(() => {
    today = first_day([
      ("alder", [none, 65, none]),
      ("birch", [40, 45, 90]),
      ("cedar", [none, none, none]),
      ("damson", [41, 66, 120]),
    ])
    hour = new_game().rehearse_hour(today, 19, demand_percent: 109)
    expect hour.outputs() == [0, 200, 0, 160, 125, 0, 0, 0, 0, 160, 200, 87]
    expect hour.cuts() == [90, 0, 22, 0, 0, 0] and hour.cost() == 55_225
  })
}

test "two cheaper generators take over from a dearer one, though neither could alone"
    with scenarios {
  with_server(() => {
    today = first_day(
      [("alder", [60, 110, 110]), ("cedar", [90, 100, 100]), ("damson", [30, 20, 70])],
      [Breakdown { equipment: "eastport-kingsbury" }],
    )
    hour = new_game().rehearse_hour(today, 17)
    expect hour.outputs() == [160, 105, 0, 160, 134, 0, 38, 0, 0, 160, 200, 1]
    expect hour.cuts() == [9, 0, 0, 0, 0, 0] and hour.cost() == 48_550
  })
}

test "a repaired line returns if that keeps the cheaper generator on" with scenarios {
  (coal, gas, statuses) = each(
    (40, 65, [Status.running, :tripped, :running]),
    (50, 45, [Status.tripped, :running, :running]),
    (70, 45, [Status.running, :running, :running]),
  )
  with_server(() => {
    today = first_day(
      [("alder", [coal, gas, 90])],
      [
        Breakdown { equipment: "northmoor-highfell", until_hour: 12 },
        Breakdown { equipment: "northmoor-midvale", from_hour: 12 },
      ],
    )
    hour = new_game().rehearse_hour(today, 12)
    expect hour.report.lines[0].state is not :out
    expect hour.entries[..3].map(it => it.status) == statuses
  })
}

test "a shift may delete its account at once, but a trainer ends their leagues first"
    with scenarios {
  with_server(() => {
    Game { path, trainer, ann, .. } = new_game()
    expect ann.delete("/me").status() == 204
    expect not trainer.get(path).body.contains(`"ann"`)

    expect trainer.delete("/me").text_at("error") == "trains_leagues"
    expect trainer.delete(path).status() == 204
    expect trainer.delete("/me").status() == 204
  })
}

// Alder's offers in the first hour of the statement at that path.
fn first_offers(reply: Reply, statement: Str) -> List<Price?> {
  json.decode<Statement>(reply.json_at(statement)).entries[..3].map(it => it.offer)
}

fn Game.run_for_alder_offers(self) -> List<Price?> {
  expect @run(1).status() == 200
  first_offers(@trainer.get("{@path}/days/1/statements"), "statements.0")
}

type NextRequest = run | rehearsal | standings | plan | seating

test "a deleted account's station is the house's in the very next request" with scenarios {
  next = each(NextRequest.all)
  with_server(() => {
    game = new_game()
    (bob, house_plan) = (sign_up("bob"), game.trainer.get(game.alder_plan()).body)
    expect game.ann.put(game.alder_plan(), coal_plan(1, price: 55)).status() == 200
    expect game.ann.delete("/me").status() == 204
    match next {
      :run => expect game.run_for_alder_offers() == [40, 65, 90]
      :rehearsal => {
        tried = game.rehearse_as(game.trainer, "alder", `{"day":1}`)
        expect first_offers(tried, "statement") == [40, 65, 90]
      }
      :standings => expect not game.trainer.get(game.path).contains(`"ann"`)
      :plan => expect game.trainer.get(game.alder_plan()).body == house_plan
      :seating => {
        expect game.seat("alder", "bob").status() == 200
        expect bob.put(game.alder_plan(), coal_plan(1)).status() == 200
        wait(1m)
        expect bob.get(game.alder_plan()).body == coal_plan(1)
      }
    }
  })
}

// What the trainer is told, without the names and the id that tell twin leagues apart.
fn Game.ask(self, prefix: Str, next: NextRequest, day: Int) -> (Int, Text) {
  reply = match next {
    :run => @run(day)
    :rehearsal => @rehearse_as(@trainer, "alder", json.object().put("day", day).finish())
    :standings => @trainer.get(@path)
    :plan => @trainer.get(@alder_plan())
    :seating => @seat("alder", "{prefix}bob")
  }

  (reply.status(), reply.body.replace(prefix, "").replace(@path.trim_prefix("/leagues/"), ""))
}

test "deleting an account is just like leaving its station" (
  price: Price,
  requests: [NextRequest; 4],
) with scenarios {
  with_hourly_luck(() => {
    told = ["left_", "deleted_"].map(prefix => {
      game = new_game(prefix)
      _ = sign_up("{prefix}bob")
      expect game.ann.put(game.alder_plan(), coal_plan(1, price)).status() == 200
      way_out = if prefix == "left_" { "{game.path}/stations/alder/shift" } else { "/me" }
      expect game.ann.delete(way_out).status() == 204
      List.filled_by(
        4,
        i => game.ask(prefix, requests[i], 1 + requests[..i].count(it => it is :run)),
      )
    })

    expect told[0] == told[1]
  })
}

test "whatever fails, an account and its plan go together" with scenarios {
  set_time_limit(5m)
  with_server(() => {
    game = new_game()
    expect game.ann.put(game.alder_plan(), coal_plan(1, price: 55)).status() == 200
    deleted = simulate(() => game.ann.delete("/me"))
    offers = game.run_for_alder_offers()
    if game.ann.get("/leagues").status() == 401 {
      expect offers == [40, 65, 90]
    } else {
      expect deleted.end is not :status(204) and offers == [55, none, none]
    }
  })
}

test "a plan or a seat that races its account's deletion doesn't outlast it" with scenarios {
  set_time_limit(5m)
  with_server(() => {
    game = new_game()
    other = "/leagues/{game.trainer.post("/leagues", named("Summer")).text_at("id")}"
    replies = simulate(only: [], () => tasks.map_index(3, i => match i {
      0 => game.ann.delete("/me")
      1 => game.ann.put(game.alder_plan(), coal_plan(1, price: 55))
      else => game.trainer.put("{other}/stations/alder/shift", named("ann"))
    }))

    expect replies[0].status() == 204
    expect not game.trainer.get("/leagues").contains(`"ann"`)
    expect game.run_for_alder_offers() == [40, 65, 90]
  })
}

test "a deletion that's refused leaves the shift its station and its plan" with scenarios {
  trains = each(true, false)
  with_server(() => {
    game = new_game()
    expect game.ann.put(game.alder_plan(), coal_plan(1, price: 55)).status() == 200
    if trains {
      expect game.ann.post("/leagues", named("Summer")).status() == 201
      expect refusal(game.ann.delete("/me")) == (409, "trains_leagues")
    } else {
      wait(1h)
      expect game.ann.call("DELETE", "/me", `{"password":"a wrong guess"}`).status() == 403
    }

    expect game.ann.get(game.path).text_at("standings.0.shift") == "ann"
    expect game.run_for_alder_offers() == [55, none, none]
  })
}

test "an old session needs the password to delete the account" with scenarios {
  with_server(() => {
    ann = sign_up("ann")
    wait(24h)
    expect ann.delete("/me").status() == 403
    expect ann.call("DELETE", "/me", `{"password":"ann password"}`).status() == 204
  })
}

const full_rehearsal = `{"day":2,"demand_percent":95,"rivals":{"cedar":[],"birch":[`
  + `{"generator":"birch-gas","price":50,"from_hour":4,"until_hour":22},`
  + `{"generator":"birch-jet","price":90}]},`
  + `"offers":[{"generator":"alder-gas","price":50,"from_hour":4,"until_hour":22},COAL],`
  + `"breakdowns":[{"equipment":"alder-coal","from_hour":1,"until_hour":2},`
  + `{"equipment":"alder-gas"}]}`

// The next two tests find each route by themselves. If they can't make one work, send it here.
fn set_up_customer(name: Str) -> Customer {
  game = new_game(name)
  expect game.run(1).status() == 200
  expect game.ann.put(game.alder_plan(), coal_plan(2)).status() == 200
  expect game.break_down(3, "alder-coal").status() == 201
  expect game.choose(30, "hot").status() == 200 and game.withdraw(30).status() == 204
  expect game.choose(30, "cold").status() == 200
  expect game.rehearse(full_rehearsal).status() == 200
  spare = sign_up("{name}cy")
  expect game.seat("cedar", "{name}cy").status() == 200
  Customer {
    people: [game.trainer, game.ann, game.bo],
    leavers: [(spare, game.trainer.new_request("DELETE", "{game.path}/stations/cedar/shift", ""))],
  }
}

test "each route keeps leagues apart" with scenarios {
  set_time_limit(5m)

  // A member doesn't belong to one league, so any trainer may seat them.
  access_test.run(with_server, set_up_customer, [
    :shared("/grid"),
    :shared_input("PUT /leagues/:id/stations/:station/shift", "name"),
  ])
}

test "no sequence of requests breaks a rule" (seed: request_search.Seed) with scenarios {
  request_search.run(with_server, seed, set_up_customer)
}
