// These tests break each rule in `State.rules` on purpose. The routes never do, so nothing else
// would notice if a rule were weakened or removed.

fn add_race(edit state: State, organizer: Str, id: Str) {
  state.races.put(id, Race { organizer, name: "Race", starts_at: Moment.epoch() })
}

// Returns whether the rules let `user_id` make this edit, when Olga has one race.
fn is_allowed(user_id: Str, make_edit: fn(edit State)) -> Bool {
  var before = State {}
  add_race(edit before, "olga", "race")
  var after = copy before, tx = saved_state.fake_tx(user_id, Moment.epoch())
  make_edit(edit after)
  saved_state.run_rules(before, after, edit tx)
  tx.broken_rule is none
}

test "only its organizer adds or removes a race" {
  expect is_allowed("olga", state => state.races.remove("race"))
  expect not is_allowed("bo", state => state.races.remove("race"))
  expect not is_allowed("bo", state => add_race(edit state, "olga", "other"))
}

test "a member has at most 20 races" {
  expect is_allowed("olga", state => for i in 1..20 { add_race(edit state, "olga", "{i}") })
  expect not is_allowed("olga", state => for i in 1..21 { add_race(edit state, "olga", "{i}") })
}
