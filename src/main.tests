// These tests run the real server on a simulated network, disk and clock.
import server/access_test { Customer }
import server/request_search
import server/scenarios { TestClient, anonymous, as_user, wait }

fn with_server(scenario: fn()) { scenarios.run(main, scenario) }

fn sign_up(name: Str) -> TestClient {
  as_user(name).with_login(anonymous().post("/join", "name={name}&password={name}+password", :form))
}

test "anyone can read the grid" with scenarios {
  with_server(() => {
    grid = anonymous().get("/grid")
    expect grid.int_at("lines.size") == 8
    expect grid.text_at("generators.0.name") == "alder-coal"
    expect grid.int_at("generators.0.warm_up_hours") == 8
  })
}

test "a member founds a league, which needs a name" with scenarios {
  with_server(() => {
    tess = sign_up("tess")
    expect tess.post("/leagues", `{"name":"Winter"}`).text_at("name") == "Winter"
    expect tess.post("/leagues", `{"name":" "}`).status() == 400
    expect anonymous().post("/leagues", `{"name":"Winter"}`).status() == 401
  })
}

test "an old session needs the password to delete the account" with scenarios {
  with_server(() => {
    ann = sign_up("ann")
    wait(24h)
    expect ann.delete("/me").status() == 403
    expect ann.call("DELETE", "/me", `{"password":"ann password"}`).status() == 204
  })
}

// The next two tests find each route by themselves. If they can't make one work, send it here.
fn set_up_customer(name: Str) -> Customer { Customer { people: [sign_up(name)] } }

test "each route keeps leagues apart" with scenarios {
  set_time_limit(5m)
  access_test.run(with_server, set_up_customer)
}

test "no sequence of requests breaks a rule" (seed: request_search.Seed) with scenarios {
  request_search.run(with_server, seed, set_up_customer)
}
