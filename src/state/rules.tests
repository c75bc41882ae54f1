// These tests break each rule in `State.rules` on purpose. The routes never do, so nothing else
// would notice if a rule were weakened or removed.
import ../samples { dash, finished_journey, sample_journey, stormy_dash }

with settings.Given = settings.give(RaceRoom { size: 1_000 })

const dash_closes = dash.starts_at + 24h * 3
const dash_week_ends = dash_closes + 24h * 7

fn start_week_at(edit state: State, start: Moment) {
  _ = state.races.update("race", race => { race.week_starts = start })
}

// Returns whether the rules let `tx` make this edit.
fn passes(before: State, edit tx: Tx, make_edit: fn(edit State)) -> Bool {
  var after = copy before
  make_edit(edit after)
  saved_state.run_rules(before, after, edit tx)
  tx.broken_rule is none
}

// The same, when Ann has entered Olga's one race and has a postcard. Its week counts from its
// close.
fn is_allowed(user_id: Str, make_edit: fn(edit State), now: Moment = Moment.epoch()) -> Bool {
  var before = one_race(:open), tx = saved_state.fake_tx(user_id, now)
  start_week_at(edit before, dash_closes)
  enter(edit before, "ann")
  before.postcards.put(("race", "ann", 0), Private("ann", sample_journey().1))
  passes(before, edit tx, make_edit)
}

test "only its organizer adds or removes a race" {
  later = dash_week_ends
  expect is_allowed("olga", state => state.remove_race("race", later), now: later)
  expect not is_allowed("bo", state => state.remove_race("race", later), now: later)
  expect not is_allowed("bo", state => add_race(edit state, "olga", "other"))
}

test "a job removes a race only once its organizer and its week are gone" {
  (is_member, is_early) = (each(true, false), each(true, false))
  now = if is_early { dash_week_ends - 1ms } else { dash_week_ends }
  var tx = saved_state.fake_tx("", now)
  member = add_member(edit tx, "olga")
  var before = one_race(:open, organizer: if is_member { member } else { "gone" })
  start_week_at(edit before, dash_closes)
  expect passes(before, edit tx, state => state.remove_race("race", now))
    == (not is_member and not is_early)
}

test "a race isn't edited, or reopened once it has started" {
  var before = one_race(:closed), tx = saved_state.fake_tx("olga", Moment.epoch())
  start_week_at(edit before, Moment.epoch())
  (race, _) = before.race("race")
  edited = each(
    Race { ..race, has_started: false },
    Race { ..race, has_closed: false },
    Race { ..race, week_starts: none },
    Race { ..race, closes: 0 },
  )
  expect not passes(before, edit tx, state => state.races.put("race", edited))
}

test "a race keeps its timetable and its delays" {
  expect not is_allowed("olga", state => add_race(edit state, "olga", "race", stormy_dash))
  expect not is_allowed("olga", state => state.setups.remove("race"))
}

test "a player changes only their own entry" {
  expect is_allowed("ann", state => state.entries.remove(("race", "ann")))
  expect not is_allowed("bo", state => state.entries.remove(("race", "ann")))
  expect not is_allowed("olga", state => enter(edit state, "ann", traveler: "Fix"))
}

test "no plan is saved once its race has started" {
  start = dash.starts_at
  expect is_allowed("ann", state => enter(edit state, "ann", traveler: "Fix"), now: start - 1ms)
  expect not is_allowed("ann", state => enter(edit state, "ann", traveler: "Fix"), now: start)
}

test "no member moves a traveler" {
  (journey, _) = sample_journey()
  expect is_allowed("", state => state.journeys.put(("race", "ann"), journey))
  expect not is_allowed("ann", state => state.journeys.put(("race", "ann"), journey))
}

test "a race isn't taken from its players" {
  expect not is_allowed("olga", state => state.remove_race("race", Moment.epoch()))
}

test "a race's week doesn't start before its close or its results" {
  now = dash_closes + each(-1h, 1h)
  (is_finished, is_early) = (each(true, false), each(true, false))
  var before = one_race(:started), tx = saved_state.fake_tx("", now)
  before.journeys.put(("race", "ann"), sample_journey().0)
  has_passed = passes(before, edit tx, state => {
    if is_finished { state.journeys.put(("race", "ann"), finished_journey()) }
    start_week_at(edit state, max(dash_closes, now) - if is_early { 1ms } else { 0s })
  })

  expect has_passed == (is_finished and not is_early)
}

test "a race that's over keeps its results, but for a leaver's names" {
  var before = one_race(:closed), tx = saved_state.fake_tx("", Moment.epoch())
  (member, result) = (add_member(edit tx, "ann"), finished_journey())
  for player in [member, "gone"] { before.journeys.put(("race", player), result) }
  (player, kind) = (each(member, "gone", "newcomer"), each("anonymous", "restarted", "removed"))
  has_passed = passes(before, edit tx, state => match kind {
    "anonymous" => state.journeys.put(("race", player), result.anonymous())
    "restarted" => state.journeys.put(("race", player), sample_journey().0)
    else => state.journeys.remove(("race", "gone"))
  })

  expect has_passed == (player == "gone" and kind == "anonymous")
}

test "a postcard stays as it was sent, for as long as its entry" {
  expect not is_allowed("ann", state => state.postcards.remove(("race", "ann", 0)))
}

test "a race has at most 200 entries, and a member at most 1,000" {
  (is_one_race, is_over_limit) = (each(true, false), each(true, false))
  var before = one_race(:open), tx = saved_state.fake_tx("ann", Moment.epoch())
  limit = if is_one_race { 200 } else { 1_000 }
  earlier_entries = if is_over_limit { limit } else { limit - 1 }
  for i in 0..earlier_entries {
    if is_one_race { enter(edit before, "{i}") } else { enter(edit before, "ann", "{i}") }
  }

  expect passes(before, edit tx, state => enter(edit state, "ann")) != is_over_limit
}

test "a member has at most 20 races" {
  expect is_allowed("olga", state => for i in 1..20 { add_race(edit state, "olga", "{i}") })
  expect not is_allowed("olga", state => for i in 1..21 { add_race(edit state, "olga", "{i}") })
}
