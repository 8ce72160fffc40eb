// A league on the simulated server, and the requests that several files of tests send to it.
import json
import server/scenarios { Reply, TestClient, anonymous, as_user }
import ./power/day { Breakdown, Offer }
import ./power/grid { Price }

pub fn sign_up(name: Str) -> TestClient {
  as_user(name).with_login(anonymous().post("/join", "name={name}&password={name}+password", :form))
}

pub fn named(name: Str) -> Text { json.object().put("name", name).finish() }

// A league in which Ann runs alder and Bo runs birch. Everyone's name begins with `prefix`.
pub data Game { path: Text, trainer: TestClient, ann: TestClient, bo: TestClient }

pub fn new_game(prefix: Str = "") -> Game {
  trainer = sign_up("{prefix}tess")
  id = trainer.post("/leagues", named("{prefix}Winter")).text_at("id")
  game = Game {
    path: "/leagues/{id}",
    trainer,
    ann: sign_up("{prefix}ann"),
    bo: sign_up("{prefix}bo"),
  }

  expect game.seat("alder", "{prefix}ann").status() == 200
  expect game.seat("birch", "{prefix}bo").status() == 200
  game
}

pub fn Game.seat(self, station: Str, name: Str) -> Reply {
  @trainer.put("{@path}/stations/{station}/shift", named(name))
}

// A plan that only offers alder's coal.
pub fn coal_plan(day: Int, price: Price = 30) -> Text {
  json.object().put("day", day).put("offers", [Offer { generator: "alder-coal", price }]).finish()
}

pub fn Game.alder_plan(self) -> Text { "{@path}/stations/alder/plan" }

// Day 1's plan, if it only offers alder's coal, and only from that hour.
pub fn late_coal_plan(from_hour: Int) -> Text {
  coal_plan(1).replace(`"from_hour":0`, "\"from_hour\":{from_hour}")
}

// Breaks something from noon until two o'clock.
pub fn Game.break_down(self, day: Int, equipment: Str) -> Reply {
  body = json.encode(Breakdown { equipment, from_hour: 12, until_hour: 14 })
  @trainer.post("{@path}/days/{day}/breakdowns", body)
}

pub fn Game.run(self, day: Int) -> Reply { @trainer.post("{@path}/days/{day}/run", "") }

pub fn Game.alder_statement(self, day: Int) -> Reply { @ann.get("{@path}/days/{day}/statements") }

pub fn Game.outlook_path(self, day: Int) -> Text { "{@path}/days/{day}/outlook" }

pub fn Game.choose(self, day: Int, outlook: Str) -> Reply {
  @trainer.put(@outlook_path(day), json.object().put("outlook", outlook).finish())
}

pub fn Game.withdraw(self, day: Int) -> Reply { @trainer.delete(@outlook_path(day)) }

pub fn Game.choices(self) -> List<(Int, Text)> {
  list = @trainer.get("{@path}/outlooks")
  List.filled_by(list.int_at("outlooks.size"), i => {
    (list.int_at("outlooks.{i}.day"), list.text_at("outlooks.{i}.outlook"))
  })
}

pub fn Game.forecast(self) -> Reply { @ann.get("{@path}/forecast") }

// COAL in the body stands for an offer of alder's coal at 30.
pub fn Game.rehearse_as(self, client: TestClient, station: Str, body: Str) -> Reply {
  coal = `{"generator":"alder-coal","price":30}`
  client.post("{@path}/stations/{station}/rehearsal", body.replace("COAL", coal))
}

pub fn Game.rehearse(self, body: Str) -> Reply { @rehearse_as(@ann, "alder", body) }

pub const full_rehearsal = `{"day":2,"demand_percent":95,"rivals":{"cedar":[],"birch":[`
  + `{"generator":"birch-gas","price":50,"from_hour":4,"until_hour":22},`
  + `{"generator":"birch-jet","price":90}]},`
  + `"offers":[{"generator":"alder-gas","price":50,"from_hour":4,"until_hour":22},COAL],`
  + `"breakdowns":[{"equipment":"alder-coal","from_hour":1,"until_hour":2},`
  + `{"equipment":"alder-gas"}]}`

pub fn refusal(reply: Reply) -> (Int, Text) { (reply.status(), reply.text_at("error")) }

// A generator's output, starts, revenue, costs and earnings, from the totals at that path.
pub fn figures(reply: Reply, totals: Str) -> List<Int> {
  ["output", "starts", "revenue", "costs", "earnings"].map(name => reply.int_at("{totals}.{name}"))
}
