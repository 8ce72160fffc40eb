import server/scenarios
import ./game { all_day, new_game, on_day }
import ./main { with_server }

test "a breakdown happens on its own day, unless it's withdrawn" with scenarios {
  with_server(() => {
    game = new_game()
    _ = game.break_down(1, "alder-coal")
    _ = game.break_down(1, "midvale-kingsbury")
    _ = game.break_down(2, "birch-coal")
    mistake = game.break_down(1, "cedar-coal").text_at("id")
    expect game.ann.delete("{game.path}/breakdowns/{mistake}").status() == 403
    expect game.trainer.delete("{game.path}/breakdowns/{mistake}").status() == 204
    expect game.run(1).status() == 200

    report = game.bo.get("{game.path}/days/1")
    expect report.json_at("hours.12.broken") == `["alder-coal","midvale-kingsbury"]`
    expect report.text_at("hours.12.lines.4.state") == "out"
    expect report.json_at("hours.14.broken") == "[]"
    coal_at_noon = "statements.0.entries.36"
    expect game.alder_statement(1).text_at("{coal_at_noon}.turn_downs.0.reason") == "breakdown"
    expect game.trainer.get("{game.path}/breakdowns").int_at("breakdowns.size") == 1
  })
}

test "a breakdown needs the trainer, real equipment and a day that's to come" with scenarios {
  with_server(() => {
    game = new_game()
    _ = game.run(1)
    expect game.break_down(1, "alder-coal").text_at("error") == "too_late"
    expect game.break_down(366, "alder-coal").text_at("error") == "no_such_day"
    expect game.break_down(2, "alder").text_at("error") == "no_such_equipment"
    sabotage = game.bo.post("{game.path}/days/2/breakdowns", all_day("alder-coal"))
    expect sabotage.status() == 403 and game.bo.get("{game.path}/breakdowns").status() == 403
  })
}

test "a league has at most 200 breakdowns to come, which leave room for what-ifs" with scenarios {
  with_server(() => {
    game = new_game()
    for _ in 0..200 { expect game.break_down(5, "alder-jet").status() == 201 }

    refused = game.break_down(5, "alder-jet")
    expect refused.status() == 409
    expect refused.text_at("message") == "This league has too many breakdowns to come."

    what_ifs = List.filled(200, Breakdown { equipment: "alder-jet" })
    tried = game.rehearse_as(game.trainer, "alder", on_day(1).put("breakdowns", what_ifs))
    expect tried.status() == 200
  })
}
