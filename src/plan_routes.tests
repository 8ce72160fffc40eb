import server/scenarios
import ./game { coal_plan, new_game }
import ./main { with_server }

test "a shift reads the forecast, and replaces the house's plan with its own" with scenarios {
  with_server(() => {
    game = new_game()
    forecast = game.ann.get("{game.path}/forecast")
    expect forecast.int_at("day") == 1 and forecast.int_at("total.18") == 1000
    expect forecast.int_at("towns.kingsbury.18") == 380

    expect game.ann.get(game.alder_plan()).int_at("offers.size") == 3
    expect game.ann.put(game.alder_plan(), coal_plan(1)).status() == 200
    expect game.trainer.get(game.alder_plan()).body == coal_plan(1)

    expect game.ann.delete("{game.path}/stations/alder/shift").status() == 204
    expect game.trainer.get(game.alder_plan()).int_at("offers.size") == 3
  })
}

test "a plan is refused if it's wrong, or isn't the caller's to make" with scenarios {
  with_server(() => {
    game = new_game()
    expect game.bo.put(game.alder_plan(), coal_plan(1)).status() == 403
    expect game.trainer.put(game.alder_plan(), coal_plan(1)).status() == 403
    expect game.ann.put(game.alder_plan(), coal_plan(2)).text_at("error") == "too_early"
    for (good, bad) in [
      ("alder", "birch"),
      (":30", ":121"),
      (":30", ":-1"),
      (":30", ":30.5"),
      (":24", ":25"),
      (`:0,"until_hour":24`, `:9,"until_hour":9`),
    ] {
      expect game.ann.put(game.alder_plan(), coal_plan(1).replace(good, bad)).status() == 400
    }
  })
}
