// These tests break each rule in `State.rules` on purpose. The routes never do, so nothing else
// would notice if a rule were weakened or removed.

// Whether the rules let `user_id` make this edit to a State in which Tess trains league "0".
fn is_allowed(user_id: Str, make_edit: fn(edit State)) -> Bool {
  var before = State {}
  add_league(edit before, "tess", 0)
  var after = copy before, tx = saved_state.fake_tx(user_id, Moment.epoch())
  make_edit(edit after)
  saved_state.run_rules(before, after, edit tx)
  tx.broken_rule is none
}

fn add_league(edit state: State, trainer: Str, number: Int) {
  state.leagues.insert("{number}", League { name: "Winter", trainer })
}

test "a league's trainer is the member who founded it" {
  expect is_allowed("ann", state => add_league(edit state, "ann", 1))
  expect not is_allowed("ann", state => add_league(edit state, "tess", 1))
}

test "a trainer has at most 20 leagues" {
  expect is_allowed("tess", state => for i in 1..20 { add_league(edit state, "tess", i) })
  expect not is_allowed("tess", state => for i in 1..21 { add_league(edit state, "tess", i) })
}

test "a removed member's leagues are deleted, and nobody else's are" {
  var state = State {}, tx = saved_state.fake_tx("tess", Moment.epoch())
  for i, trainer in ["tess", "ann"] { add_league(edit state, trainer, i) }
  state.remove_member(edit tx, "tess")
  expect state.leagues.all().keys() == ["1"]
}
