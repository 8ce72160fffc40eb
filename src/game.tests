// A league on the simulated server, and the requests that several files of tests send to it. The
// tests build every JSON body with `json.object()`.
import json { Writer }
import server/scenarios { Reply, TestClient, anonymous, as_user }
import ./power/day { Breakdown, FromHour, Offer }
import ./power/grid { Price }

pub fn sign_up(name: Str) -> TestClient {
  as_user(name).with_login(anonymous().post("/join", "name={name}&password={name}+password", :form))
}

pub fn named(name: Str) -> Text { json.object().put("name", name).finish() }

// The start of a plan or a rehearsal.
pub fn on_day(day: Int) -> Writer { json.object().put("day", day) }

pub fn refusal(reply: Reply) -> (Int, Text) { (reply.status(), reply.text_at("error")) }

// A league in which Ann runs alder and Bo runs birch. Everyone's name begins with `prefix`.
pub data Game { path: Text, trainer: TestClient, ann: TestClient, bo: TestClient }

pub fn new_game(prefix: Str = "") -> Game {
  trainer = sign_up("{prefix}tess")
  id = trainer.post("/leagues", named("{prefix}Winter")).text_at("id")
  game = Game {
    path: "/leagues/{id}",
    trainer,
    ann: sign_up("{prefix}ann"),
    bo: sign_up("{prefix}bo"),
  }

  expect game.seat("alder", "{prefix}ann").status() == 200
  expect game.seat("birch", "{prefix}bo").status() == 200
  game
}

pub fn Game.seat(self, station: Str, name: Str) -> Reply {
  @trainer.put("{@path}/stations/{station}/shift", named(name))
}

pub fn Game.forecast(self) -> Reply { @ann.get("{@path}/forecast") }

// Plans

pub fn Game.alder_plan(self) -> Text { "{@path}/stations/alder/plan" }

pub const alder_coal = Offer { generator: "alder-coal", price: 30 }

// A plan that only offers alder's coal.
pub fn coal_plan(day: Int, price: Price = 30, from_hour: FromHour = 0) -> Text {
  on_day(day).put("offers", [Offer { ..alder_coal, price, from_hour }]).finish()
}

// Breakdowns

// A breakdown that leaves out its hours.
pub fn all_day(equipment: Str) -> Text { json.object().put("equipment", equipment).finish() }

pub fn Game.break_down(self, day: Int, equipment: Str, from: Int = 12, until: Int = 14) -> Reply {
  body = json.object().put("equipment", equipment).put("from_hour", from).put("until_hour", until)
  @trainer.post("{@path}/days/{day}/breakdowns", body.finish())
}

// Outlooks

pub fn Game.outlook_path(self, day: Int) -> Text { "{@path}/days/{day}/outlook" }

pub fn choice_of(outlook: Str) -> Text { json.object().put("outlook", outlook).finish() }

pub fn Game.choose(self, day: Int, outlook: Str) -> Reply {
  @trainer.put(@outlook_path(day), choice_of(outlook))
}

pub fn Game.withdraw(self, day: Int) -> Reply { @trainer.delete(@outlook_path(day)) }

pub fn Game.choices(self) -> List<(Int, Text)> {
  list = @trainer.get("{@path}/outlooks")
  List.filled_by(list.int_at("outlooks.size"), i => {
    (list.int_at("outlooks.{i}.day"), list.text_at("outlooks.{i}.outlook"))
  })
}

// Days

pub fn Game.run(self, day: Int) -> Reply { @trainer.post("{@path}/days/{day}/run", "") }

pub fn Game.alder_statement(self, day: Int) -> Reply { @ann.get("{@path}/days/{day}/statements") }

// The path of alder's place in the standings, which are in order of earnings.
pub fn alder_standing(league: Reply) -> Text {
  ["standings.0", "standings.1", "standings.2", "standings.3"].first_where(
    it => league.text_at("{it}.station") == "alder"
  ) else panic("alder is in the standings")
}

// A generator's output, starts, revenue, costs and earnings, from the totals at that path.
pub fn figures(reply: Reply, totals: Str) -> List<Int> {
  ["output", "starts", "revenue", "costs", "earnings"].map(name => reply.int_at("{totals}.{name}"))
}

// Rehearsals

pub fn Game.rehearse_as(self, client: TestClient, station: Str, take body: Writer) -> Reply {
  client.post("{@path}/stations/{station}/rehearsal", body.finish())
}

pub fn Game.rehearse(self, take body: Writer) -> Reply { @rehearse_as(@ann, "alder", body) }

// A rehearsal of alder's second day that uses every field.
pub fn full_rehearsal() -> Writer {
  gas = Offer { generator: "alder-gas", price: 50, from_hour: 4, until_hour: 22 }
  birch = [Offer { ..gas, generator: "birch-gas" }, Offer { generator: "birch-jet", price: 90 }]
  on_day(2)
    .put("demand_percent", 95)
    .object("rivals", json.object().put("cedar", List<Offer>()).put("birch", birch))
    .put("offers", [gas, alder_coal])
    .put("breakdowns", [
      Breakdown { equipment: "alder-coal", from_hour: 1, until_hour: 2 },
      Breakdown { equipment: "alder-gas" },
    ])
}
