import tasks
import server/scenarios { anonymous }
import ./game { Game, named, new_game, sign_up }
import ./main { with_server }

test "a member founds a league, which needs a name" with scenarios {
  with_server(() => {
    tess = sign_up("tess")
    expect tess.post("/leagues", named("Winter")).text_at("name") == "Winter"
    expect tess.post("/leagues", named(" ")).status() == 400
    expect anonymous().post("/leagues", named("Winter")).status() == 401
  })
}

test "only the people in a league can see it" with scenarios {
  with_server(() => {
    Game { path, ann, .. } = new_game()
    expect ann.get(path).text_at("standings.1.shift") == "bo"
    expect ann.get("/leagues").int_at("leagues.size") == 1
    stranger = sign_up("cy")
    expect stranger.get(path).status() == 404
    expect stranger.get("/leagues").int_at("leagues.size") == 0
  })
}

test "the trainer seats each member once, at a station that's free" with scenarios {
  with_server(() => {
    game = new_game()
    _ = sign_up("cy")
    expect game.seat("alder", "ann").status() == 200
    expect game.seat("alder", "cy").text_at("error") == "station_taken"
    for name in ["ann", "tess"] {
      expect game.seat("cedar", name).text_at("error") == "in_league"
    }

    expect game.seat("cedar", "nobody").status() == 400
    expect game.seat("elm", "cy").status() == 404
    expect game.ann.put("{game.path}/stations/cedar/shift", named("cy")).status() == 403
  })
}

test "of two members seated at one station at once, only one gets it" with scenarios {
  with_server(() => {
    game = new_game()
    names = ["cy", "di"]
    for name in names { _ = sign_up(name) }
    statuses =
      simulate(only: [], () => tasks.map_index(2, i => game.seat("cedar", names[i]).status()))
    expect statuses.sorted() == [200, 409]
  })
}

test "a shift may leave, and only the trainer may dismiss one or end the league" with scenarios {
  with_server(() => {
    Game { path, trainer, ann, bo } = new_game()
    expect ann.delete("{path}/stations/birch/shift").status() == 403
    expect ann.delete(path).status() == 403
    expect ann.delete("{path}/stations/alder/shift").status() == 204
    expect trainer.delete("{path}/stations/birch/shift").status() == 204
    expect ann.get(path).status() == 404 and bo.get(path).status() == 404
    expect trainer.delete(path).status() == 204
    expect trainer.get(path).status() == 404
  })
}
