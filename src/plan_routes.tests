import json { Writer }
import server/scenarios
import ./game { coal_plan, new_game, on_day, refusal }
import ./main { with_server }

test "a shift reads the forecast, and replaces the house's plan with its own" with scenarios {
  with_server(() => {
    game = new_game()
    forecast = game.ann.get("{game.path}/forecast")
    expect forecast.int_at("day") == 1 and forecast.int_at("total.18") == 1000
    expect forecast.int_at("towns.kingsbury.18") == 380

    expect game.ann.get(game.alder_plan()).int_at("offers.size") == 3
    expect game.ann.put(game.alder_plan(), coal_plan(1)).status() == 200
    expect game.trainer.get(game.alder_plan()).body == coal_plan(1)

    expect game.ann.delete("{game.path}/stations/alder/shift").status() == 204
    expect game.trainer.get(game.alder_plan()).int_at("offers.size") == 3
  })
}

// These offers can be wrong in ways that an Offer can't.
fn offer_of(generator: Str) -> Writer { json.object().put("generator", generator) }

fn plan_of(take offer: Writer) -> Text { on_day(1).put("offers", [offer.finish_raw()]).finish() }

test "an offer that leaves out its hours is for the whole day" with scenarios {
  with_server(() => {
    game = new_game()
    plan = plan_of(offer_of("alder-coal").put("price", 30))
    expect game.ann.put(game.alder_plan(), plan).body == coal_plan(1)
  })
}

test "a plan is refused if it's wrong, or isn't the caller's to make" with scenarios {
  with_server(() => {
    game = new_game()
    expect game.bo.put(game.alder_plan(), coal_plan(1)).status() == 403
    expect game.trainer.put(game.alder_plan(), coal_plan(1)).status() == 403
    expect game.ann.put(game.alder_plan(), coal_plan(2)).text_at("error") == "too_early"
    for bad in [
      offer_of("birch-coal").put("price", 30),
      offer_of("alder-coal").put("price", 121),
      offer_of("alder-coal").put("price", -1),
      offer_of("alder-coal").put("price", 30.5),
      offer_of("alder-coal").put("price", 30).put("until_hour", 25),
      offer_of("alder-coal").put("price", 30).put("from_hour", 9).put("until_hour", 9),
    ] {
      expect game.ann.put(game.alder_plan(), plan_of(bad)).status() == 400
    }
  })
}

test "a plan's body is at most 64 KiB" with scenarios {
  with_server(() => {
    game = new_game()
    plan = on_day(1).put("offers", List<Offer>()).finish()
    expect game.ann.put(game.alder_plan(), plan.pad_end(65_536)).status() == 200
    expect refusal(game.ann.put(game.alder_plan(), plan.pad_end(65_537))) == (413, "too_large")
  })
}
