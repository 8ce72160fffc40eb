import tasks
import server/scenarios { kill, start }
import ./game { Game, alder_standing, coal_plan, figures, new_game }
import ./main { with_server }

fn Game.alder_total(self) -> Int {
  league = @ann.get(@path)
  league.int_at("{alder_standing(league)}.earnings")
}

test "a day is run from the plans, and a plan stands for the days after" with scenarios {
  with_server(() => {
    game = new_game()
    _ = game.ann.put(game.alder_plan(), coal_plan(1, price: 10))
    expect game.alder_statement(1).status() == 404
    first = game.run(1).int_at("earnings.alder")
    expect game.alder_statement(1).int_at("statements.0.earnings") == first
    expect game.bo.get("{game.path}/days/1").int_at("hours.size") == 24

    kill()
    start([])
    expect game.run(2).status() == 200

    // The coal runs flat out, at 10 under the cost of its fuel, so alder comes last.
    second = -24 * (160 * 10 + 900)
    expect game.alder_statement(2).int_at("statements.0.earnings") == second
    expect game.alder_total() == first + second
    expect game.bo.get(game.path).text_at("standings.3.station") == "alder"
  })
}

test "each day is run on the forecast that was shown for it" with scenarios {
  with_server(() => {
    game = new_game()
    var outlooks = Set<Text>()
    for day in 1..=8 {
      forecast = game.ann.get("{game.path}/forecast")
      expect forecast.int_at("day") == day and game.run(day).status() == 200
      outlooks.add(forecast.text_at("outlook"))

      report = game.ann.get("{game.path}/days/{day}")
      for hour in [7, 14, 18] {  // The outlooks differ most at these.
        expected = forecast.int_at("towns.kingsbury.{hour}")
        real = report.int_at("hours.{hour}.towns.0.demand")
        expect (real - expected).abs() * 10 <= expected + 5
      }
    }

    expect outlooks.size > 1
  })
}

test "only the trainer runs a day, once and in order, and that closes its plans" with scenarios {
  with_server(() => {
    game = new_game()
    expect game.ann.post("{game.path}/days/1/run", "").status() == 403
    expect game.run(2).text_at("error") == "too_early"
    expect game.run(1).status() == 200
    expect game.run(1).text_at("error") == "too_late"
    expect game.ann.put(game.alder_plan(), coal_plan(1)).text_at("error") == "too_late"
  })
}

test "a shift sees its own statement, and the trainer sees them all" with scenarios {
  with_server(() => {
    game = new_game()
    _ = game.run(1)
    own = game.bo.get("{game.path}/days/1/statements")
    expect own.int_at("statements.size") == 1 and own.text_at("statements.0.station") == "birch"
    expect game.trainer.get("{game.path}/days/1/statements").int_at("statements.size") == 4
  })
}

test "a statement has totals for each of the station's generators" with scenarios {
  with_server(() => {
    game = new_game()
    expect game.ann.put(game.alder_plan(), coal_plan(1, from_hour: 20)).status() == 200
    expect game.run(1).status() == 200

    own = game.alder_statement(1)
    expect own.int_at("statements.0.totals.size") == 3
    expect own.text_at("statements.0.totals.0.generator") == "alder-coal"
    expect figures(own, "statements.0.totals.0") == [320, 1, 6400, 19_600, -13_200]
    expect own.json_at("statements.0.totals.0.turned_down") == `{"plan_ended":160}`

    all = game.trainer.get("{game.path}/days/1/statements")
    expect all.text_at("statements.3.totals.2.generator") == "damson-jet"
  })
}

test "a plan that races two runs is either used or refused, and the day runs once" with scenarios {
  set_time_limit(5m)
  with_server(() => {
    game = new_game()
    statuses = simulate(only: [], () => tasks.map_index(3, i => {
      if i == 0 {
        game.ann.put(game.alder_plan(), coal_plan(1)).status()
      } else {
        game.run(1).status()
      }
    }))

    expect statuses[1..].sorted() == [200, 409]
    expect (statuses[0], game.alder_statement(1).int_at("statements.0.entries.0.offer")) is (
      200,
      30,
    ) | (409, 40)
  })
}

test "whatever fails, a day that's retried is paid once" with scenarios {
  set_time_limit(5m)
  with_server(() => {
    game = new_game()
    expect game.choose(2, "cold").status() == 200
    reply = simulate(() => game.run(1))
    was_saved = game.alder_statement(1).status() == 200
    if reply.end is :status(200) {
      expect was_saved and game.alder_total() == reply.int_at("earnings.alder")
    }

    expect game.run(1).status() == if was_saved { 409 } else { 200 }
    expect game.ann.get(game.path).int_at("next_day") == 2
    expect game.alder_total() == game.alder_statement(1).int_at("statements.0.earnings")
    expect game.forecast().text_at("outlook") == "cold" and game.choices() == [(2, "cold")]
  })
}
