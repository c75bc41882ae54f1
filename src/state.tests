// These tests break each rule in `State.rules` on purpose. The routes never do, so nothing else
// would notice if a rule were weakened or removed.
import json
import server/members
import ./itinerary { Leg }
import ./samples { dash, finished_journey, sample_journey, stormy_dash }
import ./setup { NewRace }

with settings.Given = settings.give(RaceRoom { size: 1_000 })

fn add_race(edit state: State, organizer: Str, id: Str, new: NewRace = dash) {
  made = new.set_up("fresh")
  state.races.put(id, Race {
    organizer,
    name: new.name,
    clock: new.clock(),
    closes: made.course.closes,
  })

  state.setups.put(id, Frozen.of(made))
}

fn enter(edit state: State, player: Str, race: Str = "race", traveler: Str = "Fogg") {
  leg = json.decode<Leg>(`{"service":"Packet","date":"2027-03-01"}`)
  state.entries.put((race, player), Private(player, Entry {
    traveler,
    itinerary: [leg],
    runs: [0],
    instructions: [],
  }))
}

// Returns whether the rules let `user_id` make this edit, when Ann has entered Olga's one race.
// Its week counts from its close.
fn is_allowed(user_id: Str, make_edit: fn(edit State), now: Moment = Moment.epoch()) -> Bool {
  var before = State {}
  add_race(edit before, "olga", "race")
  _ = before.races.update("race", race => { race.week_starts = race.closes_at() })
  enter(edit before, "ann")
  (_, postcard) = sample_journey()
  before.postcards.put(("race", "ann", 0), Private("ann", postcard))
  var after = copy before, tx = saved_state.fake_tx(user_id, now)
  make_edit(edit after)
  saved_state.run_rules(before, after, edit tx)
  tx.broken_rule is none
}

test "only its organizer adds or removes a race" {
  later = dash.starts_at + 24h * 10
  expect is_allowed("olga", state => state.remove_race("race", later), now: later)
  expect not is_allowed("bo", state => state.remove_race("race", later), now: later)
  expect not is_allowed("bo", state => add_race(edit state, "olga", "other"))
}

test "a job removes a race only once its organizer and its week are gone" {
  (is_member, is_early) = (each(true, false), each(true, false))
  week_ends = dash.starts_at + 24h * 10
  var before = State {}
  var tx = saved_state.fake_tx("", if is_early { week_ends - 1ms } else { week_ends })
  member = members.add_account(edit tx, "olga", members.no_password(), database)
  add_race(edit before, if is_member { member.id } else { "gone" }, "race")
  _ = before.races.update("race", race => { race.week_starts = week_ends - 24h * 7 })
  var after = copy before
  after.remove_race("race", tx.now)
  saved_state.run_rules(before, after, edit tx)
  expect (tx.broken_rule is not none) == (is_member or is_early)
}

test "a race isn't edited, or reopened once it has started" {
  var before = State {}, tx = saved_state.fake_tx("olga", Moment.epoch())
  add_race(edit before, "olga", "race")
  started = Race {
    ..before.race("race").0,
    has_started: true,
    has_closed: true,
    week_starts: Moment.epoch(),
  }

  before.races.put("race", started)
  var after = copy before
  after.races.put(
    "race",
    each(
      Race { ..started, has_started: false },
      Race { ..started, has_closed: false },
      Race { ..started, week_starts: none },
      Race { ..started, closes: 0 },
    ),
  )
  saved_state.run_rules(before, after, edit tx)
  expect tx.broken_rule is not none
}

test "a member has at most 20 races" {
  expect is_allowed("olga", state => for i in 1..20 { add_race(edit state, "olga", "{i}") })
  expect not is_allowed("olga", state => for i in 1..21 { add_race(edit state, "olga", "{i}") })
}

test "a race keeps its timetable and its delays" {
  expect not is_allowed("olga", state => add_race(edit state, "olga", "race", stormy_dash))
  expect not is_allowed("olga", state => state.setups.remove("race"))
}

test "a player changes only their own entry" {
  expect is_allowed("ann", state => state.entries.remove(("race", "ann")))
  expect not is_allowed("bo", state => state.entries.remove(("race", "ann")))
  expect not is_allowed("olga", state => enter(edit state, "ann", traveler: "Fix"))
}

test "no plan is saved once its race has started" {
  start = dash.starts_at
  expect is_allowed("ann", state => enter(edit state, "ann", traveler: "Fix"), now: start - 1ms)
  expect not is_allowed("ann", state => enter(edit state, "ann", traveler: "Fix"), now: start)
}

test "no member moves a traveler" {
  (journey, _) = sample_journey()
  expect is_allowed("", state => state.journeys.put(("race", "ann"), journey))
  expect not is_allowed("ann", state => state.journeys.put(("race", "ann"), journey))
}

test "a race that's over keeps its results, but for a leaver's names" {
  var before = State {}, tx = saved_state.fake_tx("", Moment.epoch())
  member = members.add_account(edit tx, "ann", members.no_password(), database).id
  add_race(edit before, "olga", "race")
  _ = before.races.update("race", race => {
    race.has_started = true
    race.has_closed = true
  })

  result = finished_journey()
  for player in [member, "gone"] { before.journeys.put(("race", player), result) }
  var after = copy before
  (player, kind) = (each(member, "gone", "newcomer"), each("anonymous", "restarted", "removed"))
  match kind {
    "anonymous" => after.journeys.put(("race", player), result.anonymous())
    "restarted" => after.journeys.put(("race", player), sample_journey().0)
    else => after.journeys.remove(("race", "gone"))
  }

  saved_state.run_rules(before, after, edit tx)
  expect (tx.broken_rule is none) == (player == "gone" and kind == "anonymous")
}

test "a postcard stays as it was sent, for as long as its entry" {
  expect not is_allowed("ann", state => state.postcards.remove(("race", "ann", 0)))
}

test "a race isn't taken from its players" {
  expect not is_allowed("olga", state => state.remove_race("race", Moment.epoch()))
}

test "a race's week doesn't start before its close or its results" {
  closes = dash.starts_at + 24h * 3
  (now, is_finished, is_early) = (closes + each(-1h, 1h), each(true, false), each(true, false))
  var before = State {}, tx = saved_state.fake_tx("", now)
  add_race(edit before, "olga", "race")
  _ = before.races.update("race", race => { race.has_started = true })
  before.journeys.put(("race", "ann"), sample_journey().0)

  var after = copy before
  if is_finished { after.journeys.put(("race", "ann"), finished_journey()) }
  start = max(closes, now) - if is_early { 1ms } else { 0s }
  _ = after.races.update("race", race => { race.week_starts = start })
  saved_state.run_rules(before, after, edit tx)
  expect (tx.broken_rule is none) == (is_finished and not is_early)
}

test "if the last traveler under way leaves after the close, the week starts then" {
  now = dash.starts_at + 24h * 20
  var state = State {}, tx = saved_state.fake_tx("ann", now)
  add_race(edit state, "olga", "race")
  _ = state.races.update("race", race => {
    race.has_started = true
    race.has_closed = true
  })

  enter(edit state, "ann")
  state.journeys.put(("race", "ann"), sample_journey().0)
  state.remove_member(edit tx, "ann")
  expect state.journeys.size() == 0 and state.race("race").0.week_starts == now
}

test "a race has at most 200 entries, and a member at most 1,000" {
  (is_one_race, is_over_limit) = (each(true, false), each(true, false))
  var before = State {}, tx = saved_state.fake_tx("ann", Moment.epoch())
  add_race(edit before, "olga", "race")
  limit = if is_one_race { 200 } else { 1_000 }
  earlier_entries = if is_over_limit { limit } else { limit - 1 }
  for i in 0..earlier_entries {
    if is_one_race { enter(edit before, "{i}") } else { enter(edit before, "ann", "{i}") }
  }

  var after = copy before
  enter(edit after, "ann")
  saved_state.run_rules(before, after, edit tx)
  expect (tx.broken_rule is not none) == is_over_limit
}

test "entries are shut once the race's clock has started, even by a fraction of a millisecond" {
  var state = State {}
  add_race(edit state, "olga", "race", NewRace { ..dash, starts_at: dash.starts_at + 500us })
  (race, setup) = state.race("race")
  now = dash.starts_at
  expect race.clock.minute_at(now) == setup.course.opens
  expect not race.takes_entries(now) and race.takes_entries(now - 1ms)
}
