import tasks
import server/scenarios { anonymous }
import ./game { Game, alder_standing, coal_plan, named, new_game, sign_up }
import ./main { with_server }
import ./power/day { Offer }

test "a member founds a league, which needs a name" with scenarios {
  with_server(() => {
    tess = sign_up("tess")
    expect tess.post("/leagues", named("Winter")).text_at("name") == "Winter"
    expect tess.post("/leagues", named(" ")).status() == 400
    expect anonymous().post("/leagues", named("Winter")).status() == 401
  })
}

test "a trainer founds at most 20 leagues" with scenarios {
  with_server(() => {
    tess = sign_up("tess")
    for _ in 0..20 {
      expect tess.post("/leagues", named("Winter")).status() == 201
    }

    refused = tess.post("/leagues", named("Winter"))
    expect refused.status() == 409
    expect refused.text_at("message") == "You train too many leagues. Delete one first."
  })
}

fn names_on(page: LeaguePage) -> List<Text> { page.leagues.map(it => it.name) }

test "a member's leagues are listed a page at a time, oldest first" with scenarios {
  with_server(() => {
    tess = sign_up("tess")
    for name in ["Winter", "Spring", "Summer"] {
      expect tess.post("/leagues", named(name)).status() == 201
    }

    first = json.decode<LeaguePage>(tess.get("/leagues?limit=2").body)
    expect names_on(first) == ["Winter", "Spring"]
    from = first.next else panic("there's a second page")
    second = json.decode<LeaguePage>(tess.get("/leagues?limit=2&from={from}").body)
    expect names_on(second) == ["Summer"] and second.next is none

    expect [200, 0, 201].map(limit => tess.get("/leagues?limit={limit}").status())
      == [200, 400, 400]
  })
}

test "only the people in a league can see it" with scenarios {
  with_server(() => {
    Game { path, ann, .. } = new_game()
    expect ann.get(path).text_at("standings.1.shift") == "bo"
    expect ann.get("/leagues").int_at("leagues.size") == 1
    stranger = sign_up("cy")
    expect stranger.get(path).status() == 404
    expect stranger.get("/leagues").int_at("leagues.size") == 0
  })
}

test "the trainer seats each member once, at a station that's free" with scenarios {
  with_server(() => {
    game = new_game()
    _ = sign_up("cy")
    expect game.seat("alder", "ann").status() == 200
    expect game.seat("alder", "cy").text_at("error") == "station_taken"
    for name in ["ann", "tess"] {
      expect game.seat("cedar", name).text_at("error") == "in_league"
    }

    expect game.seat("cedar", "nobody").status() == 400
    expect game.seat("elm", "cy").status() == 404
    expect game.ann.put("{game.path}/stations/cedar/shift", named("cy")).status() == 403
  })
}

test "of two members seated at one station at once, only one gets it" with scenarios {
  with_server(() => {
    game = new_game()
    names = ["cy", "di"]
    for name in names { _ = sign_up(name) }
    statuses =
      simulate(only: [], () => tasks.map_index(2, i => game.seat("cedar", names[i]).status()))
    expect statuses.sorted() == [200, 409]
  })
}

test "a shift may leave, and only the trainer may dismiss one or end the league" with scenarios {
  with_server(() => {
    Game { path, trainer, ann, bo } = new_game()
    expect ann.delete("{path}/stations/birch/shift").status() == 403
    expect ann.delete(path).status() == 403
    expect ann.delete("{path}/stations/alder/shift").status() == 204
    expect trainer.delete("{path}/stations/birch/shift").status() == 204
    expect ann.get(path).status() == 404 and bo.get(path).status() == 404
    expect trainer.delete(path).status() == 204
    expect trainer.get(path).status() == 404
  })
}

test "a new shift inherits its station's earnings and statements, but not its plan" with scenarios {
  with_server(() => {
    game = new_game()
    expect game.ann.put(game.alder_plan(), coal_plan(1, price: 10)).status() == 200
    earned = game.run(1).int_at("earnings.alder")
    statements = game.alder_statement(1)
    expect statements.int_at("statements.0.earnings") == earned

    bob = sign_up("bob")
    expect game.ann.delete("{game.path}/stations/alder/shift").status() == 204
    expect game.seat("alder", "bob").status() == 200

    league = bob.get(game.path)
    expect league.text_at("{alder_standing(league)}.shift") == "bob"
    expect league.int_at("{alder_standing(league)}.earnings") == earned
    expect bob.get("{game.path}/days/1/statements").body == statements.body
    expect game.alder_statement(1).status() == 404

    house_plan = [
      Offer { generator: "alder-coal", price: 40 },
      Offer { generator: "alder-gas", price: 65 },
      Offer { generator: "alder-jet", price: 90 },
    ]
    expect bob.get(game.alder_plan()).body == json.object().put("offers", house_plan).finish()
  })
}
