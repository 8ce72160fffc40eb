// Tests that no route gives a secret away. Unlike the proofs, these cover the writes too.
import server/scenarios { anonymous, wait }
import server/two_worlds
import ./game { Game, all_day, choice_of, coal_plan, new_game, on_day }
import ./main { with_hourly_luck, with_server, without_briefing_or_rehearsal }

test "a rival can't tell what Ann is charging, or what's going to break" with scenarios {
  set_time_limit(5m)
  two_worlds.run(without_briefing_or_rehearsal, worlds => {
    game = new_game()
    _ = worlds.secretly_either(
      owner: game.trainer,
      outsiders: [game.bo, anonymous()],
      () => game.ann.put(game.alder_plan(), coal_plan(1, price: 30)),
      () => {
        _ = game.break_down(1, "birch-coal")
        game.ann.put(game.alder_plan(), coal_plan(1, price: 90))
      },
    )

    for outsider in [game.bo, anonymous()] {
      _ = outsider.post("{game.path}/days/1/breakdowns", all_day("birch-coal"))
    }
  })
}

test "a shift can't tell whether a later day's outlook was chosen" with scenarios {
  set_time_limit(5m)
  two_worlds.run(without_briefing_or_rehearsal, worlds => {
    game = new_game()
    outsiders = [game.ann, anonymous()]
    _ = worlds.secretly(owner: game.trainer, outsiders, () => game.choose(2, "cold"))
    _ = game.ann.put(game.outlook_path(2), choice_of("cold"))
    _ = game.ann.delete(game.outlook_path(2))
  })
}

fn check_keeps_secrets(page: Str) {
  with_server(() => {
    game = new_game()
    before = game.bo.get("{game.path}/{page}").body
    expect game.ann.put(game.alder_plan(), coal_plan(1)).status() == 200
    expect game.break_down(1, "birch-coal").status() == 201
    expect game.choose(2, "cold").status() == 200
    expect game.bo.get("{game.path}/{page}").body == before
  })
}

test "the forecast gives no secret away" with scenarios { check_keeps_secrets("forecast") }
test "the generators give no secret away" with scenarios { check_keeps_secrets("generators") }

// Runs the day, and returns all that Ann is then told of it and of the next.
fn Game.run_and_read(self, day: Int) -> List<Text> {
  expect @run(day).status() == 200
  pages = ["forecast", "generators", "outlooks", "days/{day}", "days/{day}/statements"]
  pages.map(page => @ann.get("{@path}/{page}").body) + [@rehearse(on_day(day + 1)).body]
}

test "until a chosen day is next, the days go just as they would have" with scenarios {
  with_hourly_luck(() => {
    (game, twin) = (new_game("a"), new_game("b"))
    for day in 6..=8 { expect game.choose(day, "cold").status() == 200 }
    for day in 1..=4 {
      expect game.run_and_read(day) == twin.run_and_read(day)
      wait(1h)
    }

    expect twin.choose(6, "hot").status() == 200
    expect game.run_and_read(5) != twin.run_and_read(5)
  })
}
