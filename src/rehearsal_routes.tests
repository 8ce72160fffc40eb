import json { Writer }
import random
import tasks
import server/scenarios { Reply, TestClient, set_disk_fault }
import ./game {
  Game, alder_coal, all_day, coal_plan, figures, full_rehearsal, new_game, on_day, refusal, sign_up,
}
import ./league { new_league }
import ./main { with_server }
import ./power/day { Day }
import ./power/grid { Megawatts }
import ./power/hour { GridState }
import ./power/samples { league_days }
import ./results { run_day }

// A rehearsal that only offers alder's coal.
fn with_coal(day: Int) -> Writer { on_day(day).put("offers", [alder_coal]) }

const no_offers = List<Offer>()

fn coal_totals(rehearsed: Reply) -> (List<Int>, Text) {
  (figures(rehearsed, "statement.totals.0"), rehearsed.json_at("statement.totals.0.turned_down"))
}

fn coal_entry(hour: Int) -> Text { "statement.entries.{hour * 3}" }

test "a shift rehearses a plan, and nothing is submitted or paid" with scenarios {
  with_server(() => {
    game = new_game()
    tried = game.rehearse(with_coal(1))
    expect tried.status() == 200 and tried.int_at("day") == 1
    expect tried.int_at("hours.0.demand") == 518 and tried.int_at("hours.18.demand") == 1000
    expect coal_totals(tried) == ([3840, 0, 115_200, 98_400, 16_800], `{}`)
    for idle in ["statement.totals.1", "statement.totals.2"] {
      expect figures(tried, idle) == [0, 0, 0, 0, 0] and tried.json_at("{idle}.turned_down") == `{}`
    }

    expect game.ann.get(game.alder_plan()).int_at("offers.size") == 3
    for i in 0..4 {
      expect game.ann.get(game.path).int_at("standings.{i}.earnings") == 0
    }

    expect game.ann.get("{game.path}/days/1").status() == 404
  })
}

test "a rehearsal shows what it costs to offer the coal from hour 6" with scenarios {
  with_server(() => {
    tried = new_game().rehearse(on_day(1).put("offers", [Offer { ..alder_coal, from_hour: 6 }]))
    expect [0, 1, 2, 3, 14].map(hour => tried.int_at("{coal_entry(hour)}.output"))
      == [128, 96, 64, 32, 32]
    for hour in 6..=13 {
      expect tried.text_at("{coal_entry(hour)}.status") == "warming"
    }

    expect coal_totals(tried) == ([1600, 1, 44_800, 57_800, -13_000], `{"plan_ended":160}`)
  })
}

test "a what-if breaks a generator in the rehearsal alone" with scenarios {
  with_server(() => {
    game = new_game()
    what_if = Breakdown { equipment: "alder-coal", from_hour: 10, until_hour: 12 }
    tried = game.rehearse(with_coal(1).put("breakdowns", [what_if]))
    expect coal_totals(tried) == ([1920, 1, 57_600, 64_200, -6600], `{"breakdown":160}`)
    expect game.trainer.get("{game.path}/breakdowns").int_at("breakdowns.size") == 0
  })
}

test "what-ifs that overlap are listed once, in their own order" with scenarios {
  with_server(() => {
    game = new_game()
    what_ifs = [
      Breakdown { equipment: "damson-jet", from_hour: 2, until_hour: 6 },
      Breakdown { equipment: "alder-jet", from_hour: 0, until_hour: 5 },
      Breakdown { equipment: "damson-jet", from_hour: 4, until_hour: 8 },
    ]
    tried = game.rehearse_as(game.trainer, "damson", on_day(1).put("breakdowns", what_ifs))
    expect [1, 4, 7, 8].map(hour => tried.json_at("hours.{hour}.broken"))
      == [`["alder-jet"]`, `["damson-jet","alder-jet"]`, `["damson-jet"]`, `[]`]

    expect tried.text_at("statement.totals.2.generator") == "damson-jet"
    expect figures(tried, "statement.totals.2") == [0, 1, 0, 2000, -2000]
  })
}

test "a rehearsal can have less demand than the forecast" with scenarios {
  with_server(() => {
    tried = new_game().rehearse(with_coal(1).put("demand_percent", 90))
    expect tried.int_at("hours.0.demand") == 466 and tried.int_at("{coal_entry(0)}.output") == 145
    expect coal_totals(tried) == ([3825, 0, 114_750, 98_100, 16_650], `{"lower_demand":15}`)
  })
}

const idle_rivals = Map.of(["birch", "cedar", "damson"], it => (copy it, no_offers))

test "a rehearsal follows the guesses at its rivals' plans" with scenarios {
  with_server(() => {
    tried = new_game().rehearse(with_coal(1).put("rivals", idle_rivals))
    expect tried.int_at("hours.0.unserved") == 37
    expect tried.int_at("hours.18.generated") == 160 and tried.int_at("hours.18.unserved") == 840
    expect coal_totals(tried) == ([3840, 0, 115_200, 98_400, 16_800], `{}`)
  })
}

test "a shortage cuts the largest towns first" with scenarios {
  with_server(() => {
    game = new_game()
    tried = game.rehearse_as(game.trainer, "alder", with_coal(1).put("rivals", idle_rivals))
    peak = json.decode<HourReport>(tried.json_at("hours.18"))
    expect peak.cuts.map(it => (it.reason, it.mw)) == [(:shortage, 840)]
    expect peak.towns.map(it => (it.town, it.unserved)) == [
      ("kingsbury", 380),
      ("southbay", 200),
      ("eastport", 160),
      ("midvale", 100),
      ("northmoor", 0),
      ("highfell", 0),
    ]
  })
}

test "without offers, a rehearsal has the standing plan, or else the house's" with scenarios {
  with_server(() => {
    game = new_game()
    offer = "{coal_entry(0)}.offer"
    expect game.rehearse(on_day(1)).int_at(offer) == 40

    expect game.ann.put(game.alder_plan(), coal_plan(1, price: 25)).status() == 200
    expect game.run(1).status() == 200
    expect game.rehearse(on_day(2)).int_at(offer) == 25
    expect game.rehearse(with_coal(2)).int_at(offer) == 30
    expect game.rehearse(on_day(2).put("offers", no_offers)).text_at("{coal_entry(0)}.status")
      == "stopping"
  })
}

test "a rehearsal ignores rivals' real plans and real breakdowns, even for the trainer"
    with scenarios {
  with_server(() => {
    game = new_game()
    blind = game.rehearse(with_coal(1))
    expect blind.status() == 200

    free = ["coal", "gas", "jet"].map(kind => Offer { generator: "birch-{kind}", price: 0 })
    birch_plan = on_day(1).put("offers", free).finish()
    expect game.ann.put(game.alder_plan(), coal_plan(1)).status() == 200
    expect game.bo.put("{game.path}/stations/birch/plan", birch_plan).status() == 200
    broken = game.trainer.post("{game.path}/days/1/breakdowns", all_day("alder-coal"))
    expect broken.status() == 201

    for client in [game.ann, game.trainer] {
      expect game.rehearse_as(client, "alder", on_day(1)).body == blind.body
    }
  })
}

fn Game.seen_by(self, client: TestClient) -> List<Text> {
  pages = ["", "/forecast", "/generators", "/breakdowns", "/stations/alder/plan", "/days/2"]
  pages.map(page => client.get("{@path}{page}").body)
    + [@rehearse_as(client, "birch", on_day(2)).body]
}

test "a rehearsal needs no room on the disk, and changes nothing that others see" with scenarios {
  with_server(() => {
    game = new_game()
    expect game.run(1).status() == 200
    before = (game.seen_by(game.bo), game.seen_by(game.trainer))

    set_disk_fault(:full)
    expect game.rehearse(full_rehearsal()).status() == 200
    expect (game.seen_by(game.bo), game.seen_by(game.trainer)) == before
    expect game.ann.put(game.alder_plan(), coal_plan(2)).status() == 507
  })
}

fn offers_of(today: Day, station: Str) -> List<Offer> {
  today.offers.filter(it => it.generator.starts_with(station))
}

// A station's rehearsal, if it guesses all of the day's plans and breakdowns.
pub fn right_guess(today: Day, station: Str, demand_percent: Int) -> Writer {
  rivals =
    Map.of(league_grid.stations.filter(it => it != station), it => (copy it, offers_of(today, it)))

  on_day(today.number)
    .put("offers", offers_of(today, station))
    .put("rivals", rivals)
    .put("breakdowns", today.breakdowns)
    .put("demand_percent", demand_percent)
}

// Checks that they're what the day comes to from `grid_state`, with the demand that the hours show.
fn check_results(today: Day, edit grid_state: GridState, hours_json: Str, birch_json: Str) {
  hours = json.decode<List<HourReport>>(hours_json)
  demand = hours.map(it => it.towns.map(town => Megawatts(town.demand)))
  due = run_day(league_grid, Day { ..today, demand }, edit grid_state)
  expect hours == due.hours
  expect birch_json == json.encode(Totaled(league_grid, due.statements[1]))
}

fn check_demand(tried: Reply, forecast: Reply, midnight: [Megawatts], percent: Int) {
  hours = json.decode<List<HourReport>>(tried.json_at("hours"))
  for i, town in league_grid.towns {
    var last = Int(midnight[i])
    for at, mw in json.decode<List<Int>>(forecast.json_at("towns.{town.name}")) {
      last = max((mw * percent * 2 + 100) / 200, last - last / 5)
      expect hours[at].towns[i].demand == last
    }
  }
}

// A body can't give the real demand, which is drawn town by town.
test "rehearsals of drawn days only differ from the real ones by their demand" (seed: u64)
    with scenarios {
  set_time_limit(5m)
  with_server(() => {
    game = new_game()
    shifts = [game.ann, game.bo, sign_up("cy"), sign_up("di")]
    expect game.seat("cedar", "cy").status() == 200 and game.seat("damson", "di").status() == 200

    var grid_state = new_league().grid_state
    var rng = random.new(seed)
    for today in league_days(edit rng) {
      percent = rng.between(90, 110)
      tried = game.rehearse_as(game.bo, "birch", right_guess(today, "birch", percent))
      check_demand(tried, game.bo.get("{game.path}/forecast"), grid_state.demand, percent)
      var on_paper = copy grid_state
      check_results(today, edit on_paper, tried.json_at("hours"), tried.json_at("statement"))

      day_path = "{game.path}/days/{today.number}"
      for i, station in league_grid.stations {
        plan = on_day(today.number).put("offers", offers_of(today, station))
        expect shifts[i].put("{game.path}/stations/{station}/plan", plan.finish()).status() == 200
      }

      for Breakdown { equipment, from_hour, until_hour } in today.breakdowns {
        expect game.break_down(today.number, equipment, from_hour, until_hour).status() == 201
      }

      expect game.run(today.number).status() == 200
      real = game.bo.get("{day_path}/statements").json_at("statements.0")
      check_results(today, edit grid_state, game.bo.get(day_path).json_at("hours"), real)
    }
  })
}

test "a rehearsal that races the real day is of the night before, or is too late" with scenarios {
  set_time_limit(5m)
  with_server(() => {
    game = new_game()
    alone = game.rehearse(on_day(1))
    replies = simulate(only: [], () => tasks.map_index(2, i => {
      if i == 0 { game.run(1) } else { game.rehearse(on_day(1)) }
    }))

    expect replies[0].status() == 200
    expect replies[1].body == alone.body or replies[1].text_at("error") == "too_late"
  })
}

test "only a station's shift or the trainer rehearses it" with scenarios {
  with_server(() => {
    game = new_game()
    stranger = sign_up("cy")
    for body in [on_day(1), with_coal(1), on_day(2)] {
      expect game.rehearse_as(game.bo, "alder", body).status() == 403
      expect game.rehearse_as(stranger, "alder", body).status() == 404
      expect game.rehearse_as(game.trainer, "elm", body).status() == 404
    }

    unseated = game.rehearse_as(game.trainer, "cedar", on_day(1))
    expect unseated.text_at("statement.station") == "cedar"
  })
}

fn with_what_ifs(count: Size, equipment: Str = "alder-jet") -> Writer {
  on_day(1).put("breakdowns", List.filled(count, Breakdown { equipment }))
}

fn with_guess(rival: Str, offers: [Offer]) -> Writer {
  on_day(1).object("rivals", json.object().put(rival, offers))
}

test "a rehearsal is refused if any part of it is wrong" with scenarios {
  with_server(() => {
    game = new_game()
    birch_gas = Offer { generator: "birch-gas", price: 0 }
    for (body, status, code) in [
      (on_day(2), 409, "too_early"),
      (on_day(0), 400, "no_such_day"),
      (with_guess("alder", []), 400, "wrong_station"),
      (with_guess("elm", []), 400, "wrong_station"),
      (with_guess("birch", [alder_coal]), 400, "wrong_generator"),
      (on_day(1).put("offers", [birch_gas]), 400, "wrong_generator"),
      (on_day(1).put("offers", [alder_coal, alder_coal]), 400, "overlap"),
      (with_what_ifs(1, "kingsbury-midvale"), 400, "no_such_equipment"),
    ] {
      expect refusal(game.rehearse(body)) == (status, code)
    }

    for (percent, status) in [(89, 400), (90, 200), (110, 200), (111, 400)] {
      expect game.rehearse(on_day(1).put("demand_percent", percent)).status() == status
    }

    expect game.rehearse(with_what_ifs(200)).status() == 200
    expect game.rehearse(with_what_ifs(201)).status() == 400

    expect game.run(1).status() == 200
    expect refusal(game.rehearse(on_day(1))) == (409, "too_late")
  })
}

test "a rehearsal's body is at most 128 KiB" with scenarios {
  with_server(() => {
    game = new_game()
    (path, body) = ("{game.path}/stations/alder/rehearsal", on_day(1).finish())
    expect game.ann.post(path, body.pad_end(131_072)).status() == 200
    expect refusal(game.ann.post(path, body.pad_end(131_073))) == (413, "too_large")
  })
}
