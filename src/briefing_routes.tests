import server/scenarios { Reply, anonymous }
import ./game { coal_plan, new_game, sign_up }
import ./main { with_server }

test "anyone can read the grid" with scenarios {
  with_server(() => {
    grid = anonymous().get("/grid")
    expect grid.int_at("lines.size") == 8
    expect grid.text_at("generators.0.name") == "alder-coal"
    expect grid.int_at("generators.0.warm_up_hours") == 8
  })
}

// The state, output and hours to warm of the generator at that place in the grid's order.
fn warmth(tonight: Reply, at: Int) -> (Text, Int, Int) {
  (
    tonight.text_at("generators.{at}.state"),
    tonight.int_at("generators.{at}.output"),
    tonight.int_at("generators.{at}.hours_to_warm"),
  )
}

test "everyone in a new league sees that its generators are all warm" with scenarios {
  with_server(() => {
    game = new_game()
    tonight = game.bo.get("{game.path}/generators")
    grid = anonymous().get("/grid")
    expect tonight.int_at("day") == 1 and tonight.int_at("generators.size") == 12
    for i, output in [160, 0, 0, 160, 0, 0, 128, 0, 0, 129, 0, 0] {
      expect tonight.text_at("generators.{i}.generator") == grid.text_at("generators.{i}.name")
      expect warmth(tonight, i) == ("warm", output, 0)
    }

    expect game.trainer.get("{game.path}/generators").body == tonight.body
    expect sign_up("cy").get("{game.path}/generators").status() == 404
  })
}

test "the generators are shown as the next day will find them" with scenarios {
  (from_hour, coal, hours_left) = each((20, "warming", 4), (17, "warming", 1), (16, "warm", 0))
  with_server(() => {
    game = new_game()
    expect game.ann.put(game.alder_plan(), coal_plan(1, from_hour: from_hour)).status() == 200
    expect game.run(1).status() == 200

    tonight = game.bo.get("{game.path}/generators")
    expect tonight.int_at("day") == 2
    expect warmth(tonight, 0) == (coal, 0, hours_left)
    expect warmth(tonight, 1) == ("cold", 0, 3) and warmth(tonight, 2) == ("cold", 0, 0)
  })
}
