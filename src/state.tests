// These tests break each rule in `State.rules` on purpose. The routes never do, so nothing else
// would notice if a rule were weakened or removed.
import random
import ./results { play_day }

// Tess trains league "0", in which Ann runs alder and Bo runs birch.
fn sample() -> State {
  var state = State {}
  add_league(edit state, "tess", 0)
  state.set_shift("0", "alder", person("ann"))
  state.set_shift("0", "birch", person("bo"))
  state
}

fn is_allowed(user_id: Str, make_edit: fn(edit State)) -> Bool {
  is_allowed_from(sample(), user_id, make_edit)
}

fn is_allowed_from(before: State, user_id: Str, make_edit: fn(edit State)) -> Bool {
  var after = copy before, tx = saved_state.fake_tx(user_id, Moment.epoch())
  make_edit(edit after)
  saved_state.run_rules(before, after, edit tx)
  tx.broken_rule is none
}

fn add_league(edit state: State, trainer: Str, number: Int) {
  state.leagues.insert("{number}", League("Winter", person(trainer)))
}

fn person(name: Str) -> Person { Person { id: name, name } }

test "a league's trainer is the member who founded it" {
  expect is_allowed("ann", state => add_league(edit state, "ann", 1))
  expect not is_allowed("ann", state => add_league(edit state, "tess", 1))
}

test "a trainer has at most 20 leagues" {
  expect is_allowed("tess", state => for i in 1..20 { add_league(edit state, "tess", i) })
  expect not is_allowed("tess", state => for i in 1..21 { add_league(edit state, "tess", i) })
}

test "only its trainer changes a league, though a shift may leave it" {
  expect is_allowed("tess", state => state.remove_league("0"))
  expect not is_allowed("ann", state => state.remove_league("0"))
  expect is_allowed(each("tess", "ann"), state => state.set_shift("0", "alder", none))
  expect not is_allowed("bo", state => state.set_shift("0", "alder", none))
  expect not is_allowed("cy", state => state.set_shift("0", "cedar", person("cy")))
}

test "nobody has two roles in a league" {
  expect is_allowed("tess", state => state.set_shift("0", "cedar", person("cy")))
  name = each("tess", "ann")
  expect not is_allowed("tess", state => state.set_shift("0", "cedar", person(name)))
}

test "only a station's shift writes its plan" {
  row = Private("0", Plan { day: 1, offers: [] })
  for name in ["ann", "bo", "tess", "cy"] {
    expect is_allowed(name, state => state.plans.put(("0", "alder"), copy row)) == (name == "ann")
  }
}

fn add_breakdowns(edit state: State, count: Int) {
  pending = PendingBreakdown { day: 1, breakdown: Breakdown { equipment: "alder-coal" } }
  for i in 0..count { state.breakdowns.insert(("0", "{i}"), Private("0", pending)) }
}

test "only its trainer adds breakdowns to a league, and at most 200" {
  expect is_allowed("tess", state => add_breakdowns(edit state, 200))
  expect not is_allowed("tess", state => add_breakdowns(edit state, 201))
  expect not is_allowed("ann", state => add_breakdowns(edit state, 1))
}

fn choose(edit state: State, day: Int, outlook: Outlook) {
  state.outlooks.put(("0", day), Private("0", outlook))
}

test "only its trainer chooses a league's outlooks" {
  for name in ["tess", "ann", "cy"] {
    expect is_allowed(name, state => choose(edit state, 2, :cold)) == (name == "tess")
  }
}

// Runs league "0"'s first day, and pays alder `bonus` more than its statement says.
fn run_day(edit state: State, bonus: Int = 0) {
  var league = state.leagues.get("0") else panic("it's in the sample"), rng = random.new(1)
  state.results.put(("0", 1), Private("0", play_day(edit league, [], [], edit rng)))
  league.seats[0].earnings += bonus
  state.leagues.put("0", league)
}

test "earnings only move by the statements of the day that's run" {
  expect is_allowed("tess", state => run_day(edit state))
  expect not is_allowed("tess", state => run_day(edit state, bonus: 1))
  expect not is_allowed(
    "tess",
    state => _ = state.leagues.update("0", it => it.seats[0].earnings += 1),
  )
  expect not is_allowed("tess", state => _ = state.leagues.update("0", it => it.next_day += 1))
}

// These tests' members have no accounts.
test "no day is run on a deleted account's plan" {
  var planned = sample()
  planned.plans.put(("0", each("alder", "cedar")), Private("0", Plan { day: 1, offers: [] }))
  expect not is_allowed_from(planned, "tess", state => run_day(edit state))
}

test "a league's generators and its outlook only change as a day is run" {
  expect not is_allowed("tess", state => _ = state.leagues.update("0", it => it.outlook = :hot))
  expect not is_allowed(
    "tess",
    state => _ = state.leagues.update("0", it => it.grid_state.machines[0] = :cold),
  )
}

test "a choice can't be for a day that's been run, or differ from the next day's forecast" {
  expect is_allowed("tess", state => choose(edit state, 1, :mild))
  expect not is_allowed("tess", state => choose(edit state, 1, :cold))

  var chosen = sample()
  for day in [1, 2] { choose(edit chosen, day, :mild) }
  expect not is_allowed_from(chosen, "tess", state => state.outlooks.remove(("0", 1)))
  expect is_allowed_from(chosen, "tess", state => state.outlooks.remove(("0", 2)))
  expect is_allowed_from(chosen, "tess", state => state.remove_league("0"))

  var played = sample()
  run_day(edit played)
  expect not is_allowed_from(played, "tess", state => choose(edit state, 1, :mild))
}

// Runs league "0"'s first day, and gives its second that outlook.
fn run_into(edit state: State, outlook: Outlook) {
  run_day(edit state)
  _ = state.leagues.update("0", it => it.outlook = outlook)
}

test "a run gives the day after its chosen outlook, and drops no choice that's still to come" {
  var chosen = sample()
  for day in [2, 3] { choose(edit chosen, day, :cold) }
  expect is_allowed_from(chosen, "tess", state => run_into(edit state, :cold))
  expect not is_allowed_from(chosen, "tess", state => run_into(edit state, :hot))
  for day in [2, 3] {
    expect not is_allowed_from(chosen, "tess", state => {
      run_into(edit state, :cold)
      state.outlooks.remove(("0", day))
    })
  }
}

test "a day's results are saved as it's run, and never change" {
  var played = sample()
  run_day(edit played)
  blank = Private("0", Results { hours: [], statements: [] })
  for day in [1, 2] {
    expect not is_allowed_from(played, "tess", state => state.results.put(("0", day), copy blank))
  }

  expect not is_allowed_from(played, "tess", state => state.results.remove(("0", 1)))
  expect is_allowed_from(played, "tess", state => state.remove_league("0"))
}

test "a removed league leaves nothing behind" {
  var state = sample()
  run_day(edit state)
  add_breakdowns(edit state, 1)
  state.plans.put(("0", "alder"), Private("0", Plan { day: 1, offers: [] }))
  choose(edit state, 3, :cold)
  state.remove_league("0")
  expect state.plans.size() + state.breakdowns.size() + state.results.size() == 0
  expect state.outlooks.size() == 0
}

test "a removed member's leagues are deleted, and their stations go back to the house" {
  var state = sample(), tx = saved_state.fake_tx("ann", Moment.epoch())
  add_league(edit state, "ann", 1)
  state.remove_member(edit tx, "ann")
  expect state.leagues.all().values().map(it => it.member_ids()) == [["tess", "bo"]]
}
