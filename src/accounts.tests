import json
import tasks
import server/scenarios { Reply, TestClient, anonymous, as_user, wait }
import ./game { Game, coal_plan, named, new_game, on_day, refusal, sign_up }
import ./main { with_hourly_luck, with_server }
import ./power/grid { Price }
import ./power/statement { Statement }

fn log_in_with(name: Str, password: Str) -> Reply {
  anonymous().post("/login", json.object().put("name", name).put("password", password).finish())
}

test "logging out ends that session alone, and logging in needs the password" with scenarios {
  with_server(() => {
    first = new_game().trainer
    token = log_in_with("tess", "tess password").text_at("token")
    second = as_user("tess").with_header("authorization", "Bearer {token}")
    expect second.get("/leagues").status() == 200

    expect second.post("/logout", "").status() == 204
    expect second.get("/leagues").status() == 401 and first.get("/leagues").status() == 200
    expect refusal(log_in_with("tess", "a wrong guess")) == (401, "bad_password")
  })
}

test "a shift may delete its account at once, but a trainer ends their leagues first"
    with scenarios {
  with_server(() => {
    Game { path, trainer, ann, .. } = new_game()
    expect ann.delete("/me").status() == 204
    expect not trainer.get(path).body.contains(`"ann"`)

    expect trainer.delete("/me").text_at("error") == "trains_leagues"
    expect trainer.delete(path).status() == 204
    expect trainer.delete("/me").status() == 204
  })
}

// Alder's offers in the first hour of the statement at that path.
fn first_offers(reply: Reply, statement: Str) -> List<Price?> {
  json.decode<Statement>(reply.json_at(statement)).entries[..3].map(it => it.offer)
}

fn Game.alder_offers(self) -> List<Price?> {
  first_offers(@trainer.get("{@path}/days/1/statements"), "statements.0")
}

fn Game.run_for_alder_offers(self) -> List<Price?> {
  expect @run(1).status() == 200
  @alder_offers()
}

// The trainer's requests that could show whether alder still has its shift.
type NextRequest = run | rehearsal | standings | plan | seating

fn Game.ask(self, next: NextRequest, day: Int = 1, prefix: Str = "") -> Reply {
  match next {
    :run => @run(day)
    :rehearsal => @rehearse_as(@trainer, "alder", on_day(day))
    :standings => @trainer.get(@path)
    :plan => @trainer.get(@alder_plan())
    :seating => @seat("alder", "{prefix}bob")
  }
}

test "a deleted account's station is the house's in the very next request" with scenarios {
  next = each(NextRequest.all)
  with_server(() => {
    game = new_game()
    (bob, house_plan) = (sign_up("bob"), game.ask(:plan).body)
    expect game.ann.put(game.alder_plan(), coal_plan(1, price: 55)).status() == 200
    expect game.ann.delete("/me").status() == 204

    reply = game.ask(next)
    expect reply.status() == 200
    match next {
      :run => expect game.alder_offers() == [40, 65, 90]
      :rehearsal => expect first_offers(reply, "statement") == [40, 65, 90]
      :standings => expect not reply.contains(`"ann"`)
      :plan => expect reply.body == house_plan
      :seating => {
        expect bob.put(game.alder_plan(), coal_plan(1)).status() == 200
        wait(1m)
        expect bob.get(game.alder_plan()).body == coal_plan(1)
      }
    }
  })
}

// A reply's status and body, without the names and the id that tell twin leagues apart.
fn Game.anonymize(self, reply: Reply, prefix: Str) -> (Int, Text) {
  (reply.status(), reply.body.replace(prefix, "").replace(@path.trim_prefix("/leagues/"), ""))
}

test "deleting an account is just like leaving its station" (
  price: Price,
  requests: [NextRequest; 4],
) with scenarios {
  with_hourly_luck(() => {
    told = ["left_", "deleted_"].map(prefix => {
      game = new_game(prefix)
      _ = sign_up("{prefix}bob")
      expect game.ann.put(game.alder_plan(), coal_plan(1, price)).status() == 200
      way_out = if prefix == "left_" { "{game.path}/stations/alder/shift" } else { "/me" }
      expect game.ann.delete(way_out).status() == 204
      List.filled_by(4, i => {
        day = 1 + requests[..i].count(it => it is :run)
        game.anonymize(game.ask(requests[i], day, prefix), prefix)
      })
    })

    expect told[0] == told[1]
  })
}

test "whatever fails, an account and its plan go together" with scenarios {
  set_time_limit(5m)
  with_server(() => {
    game = new_game()
    expect game.ann.put(game.alder_plan(), coal_plan(1, price: 55)).status() == 200
    deleted = simulate(() => game.ann.delete("/me"))
    offers = game.run_for_alder_offers()
    if game.ann.get("/leagues").status() == 401 {
      expect offers == [40, 65, 90]
    } else {
      expect deleted.end is not :status(204) and offers == [55, none, none]
    }
  })
}

test "a plan or a seat that races its account's deletion doesn't outlast it" with scenarios {
  set_time_limit(5m)
  with_server(() => {
    game = new_game()
    other = "/leagues/{game.trainer.post("/leagues", named("Summer")).text_at("id")}"
    replies = simulate(only: [], () => tasks.map_index(3, i => match i {
      0 => game.ann.delete("/me")
      1 => game.ann.put(game.alder_plan(), coal_plan(1, price: 55))
      else => game.trainer.put("{other}/stations/alder/shift", named("ann"))
    }))

    expect replies[0].status() == 204
    expect not game.trainer.get("/leagues").contains(`"ann"`)
    expect game.run_for_alder_offers() == [40, 65, 90]
  })
}

fn leave_with(member: TestClient, password: Str) -> Reply {
  member.call("DELETE", "/me", json.object().put("password", password).finish())
}

test "a deletion that's refused leaves the shift its station and its plan" with scenarios {
  trains = each(true, false)
  with_server(() => {
    game = new_game()
    expect game.ann.put(game.alder_plan(), coal_plan(1, price: 55)).status() == 200
    if trains {
      expect game.ann.post("/leagues", named("Summer")).status() == 201
      expect refusal(game.ann.delete("/me")) == (409, "trains_leagues")
    } else {
      wait(1h)
      expect leave_with(game.ann, "a wrong guess").status() == 403
    }

    expect game.ann.get(game.path).text_at("standings.0.shift") == "ann"
    expect game.run_for_alder_offers() == [55, none, none]
  })
}

test "an old session needs the password to delete the account" with scenarios {
  with_server(() => {
    ann = sign_up("ann")
    wait(24h)
    expect ann.delete("/me").status() == 403
    expect leave_with(ann, "ann password").status() == 204
  })
}
