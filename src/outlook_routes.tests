import tasks
import server/scenarios { kill, start }
import ./game { choice_of, named, new_game, on_day, refusal, sign_up }
import ./main { with_server }

test "a chosen outlook is in its day's forecast, rehearsals and real demand" with scenarios {
  with_server(() => {
    game = new_game()
    first = game.forecast()
    expect first.int_at("day") == 1 and first.text_at("outlook") == "mild"
    chosen = game.choose(2, "cold")
    expect chosen.status() == 200 and chosen.body == `{"day":2,"outlook":"cold"}`
    expect game.forecast().body == first.body

    expect game.run(1).status() == 200
    second = game.forecast()
    expect second.int_at("day") == 2 and second.text_at("outlook") == "cold"
    expect second.int_at("total.0") == 558 and second.int_at("total.18") == 1177
    expect game.rehearse(on_day(2)).int_at("hours.18.demand") == 1177

    expect game.run(2).status() == 200
    expect 1059 <= game.ann.get("{game.path}/days/2").int_at("hours.18.demand") <= 1295
  })
}

test "the trainer's latest choices are listed by day, until their days are run" with scenarios {
  with_server(() => {
    game = new_game()
    expect game.trainer.get("{game.path}/outlooks").body == `{"outlooks":[]}`
    for (day, outlook) in [(365, "hot"), (10, "cold"), (2, "cold"), (2, "holiday")] {
      expect game.choose(day, outlook).status() == 200
    }

    listed = game.choices()
    expect listed == [(2, "holiday"), (10, "cold"), (365, "hot")]

    expect game.run(1).status() == 200
    forecast = game.forecast()
    expect forecast.text_at("outlook") == "holiday"
    expect forecast.int_at("total.0") == 507 and forecast.int_at("total.18") == 777
    expect game.choices() == listed

    expect game.run(2).status() == 200
    expect game.choices() == [(10, "cold"), (365, "hot")]
  })
}

test "a withdrawn choice leaves its day to chance" with scenarios {
  with_server(() => {
    game = new_game()
    for day in 3..=12 {
      expect game.choose(day, "hot").status() == 200
      expect game.withdraw(day).status() == 204 and game.choices() == []
      expect game.withdraw(day).status() == 404
    }

    // A choice that stands doesn't carry over to the days after it, either.
    expect game.choose(2, "hot").status() == 200
    var outlooks = Set<Text>()
    for day in 1..12 {
      expect game.run(day).status() == 200
      outlooks.add(game.forecast().text_at("outlook"))
    }

    expect outlooks.size > 2
  })
}

test "a choice survives a restart, and is for its own league alone" with scenarios {
  with_server(() => {
    game = new_game()
    other_id = game.trainer.post("/leagues", named("Summer")).text_at("id")
    expect game.choose(3, "hot").status() == 200

    kill()
    start([])
    expect game.choices() == [(3, "hot")]
    expect game.trainer.get("/leagues/{other_id}/outlooks").body == `{"outlooks":[]}`

    expect game.run(1).status() == 200 and game.run(2).status() == 200
    forecast = game.forecast()
    expect forecast.text_at("outlook") == "hot"
    expect forecast.int_at("total.0") == 549 and forecast.int_at("total.14") == 1107
  })
}

test "only the trainer lists, chooses or withdraws outlooks" with scenarios {
  with_server(() => {
    game = new_game()
    expect game.choose(3, "cold").status() == 200
    for (client, status) in [(game.ann, 403), (sign_up("cy"), 404)] {
      expect client.get("{game.path}/outlooks").status() == status
      for day in [0, 1, 3, 4] {
        expect client.put(game.outlook_path(day), choice_of("hot")).status() == status
        expect client.delete(game.outlook_path(day)).status() == status
      }
    }

    expect game.choices() == [(3, "cold")]
  })
}

test "a choice needs a real outlook, and a day of the season that's to come" with scenarios {
  with_server(() => {
    game = new_game()
    expect game.choose(3, "stormy").status() == 400
    expect game.trainer.put(game.outlook_path(3), json.object().finish()).status() == 400
    for day in [-1, 0, 366, Int.max_value()] {
      expect refusal(game.choose(day, "cold")) == (400, "no_such_day")
      expect refusal(game.withdraw(day)) == (400, "no_such_day")
    }

    expect game.run(1).status() == 200 and game.run(2).status() == 200
    for day in [1, 2] {
      expect refusal(game.choose(day, "cold")) == (409, "too_late")
      expect refusal(game.withdraw(day)) == (409, "too_late")
    }

    expect game.choices() == []
  })
}

test "once a day's forecast is out, it's too late to change its outlook" with scenarios {
  with_server(() => {
    game = new_game()
    expect game.choose(3, "hot").status() == 200

    // The first day's outlook is fixed, the second's is drawn, and the third's was chosen.
    for day in 1..=3 {
      (shown, listed) = (game.forecast(), game.choices())
      outlook = shown.text_at("outlook")
      for other in ["mild", "cold", "hot", "holiday"].filter(it => it != outlook) {
        expect refusal(game.choose(day, other)) == (409, "too_late")
      }

      expect game.withdraw(day).status() == if day == 3 { 409 } else { 404 }
      expect game.choices() == listed

      expect game.choose(day, outlook).status() == 200
      expect refusal(game.withdraw(day)) == (409, "too_late")
      expect game.choices()[0] == (day, outlook)
      expect game.forecast().body == shown.body and game.run(day).status() == 200
    }
  })
}

test "a change of outlook that races the day before it either counts, or is too late"
    with scenarios {
  set_time_limit(5m)
  withdraws = each(false, true)
  with_server(() => {
    game = new_game()
    expect game.choose(2, "cold").status() == 200
    replies = simulate(only: [], () => tasks.map_index(2, i => {
      if i == 0 {
        game.run(1)
      } else if withdraws {
        game.withdraw(2)
      } else {
        game.choose(2, "hot")
      }
    }))

    expect replies[0].status() == 200
    outlook = game.forecast().text_at("outlook")
    if replies[1].status() == 409 {
      expect outlook == "cold" and game.choices() == [(2, "cold")]
    } else if withdraws {
      expect replies[1].status() == 204 and game.choices() == []
    } else {
      expect replies[1].status() == 200 and outlook == "hot" and game.choices() == [(2, "hot")]
    }
  })
}
