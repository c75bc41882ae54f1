import server/saved_state
import ./samples { dash, finished_journey, sample_journey }
import ./state { add_member, one_race }

test "a removed entry's postcards are swept up, and nobody else's are" {
  var state = State {}, tx = saved_state.fake_tx("", Moment.epoch())
  (_, postcard) = sample_journey()
  for player in ["ann", "bo"] {
    state.postcards.put(("race", player, 0), Private(player, postcard))
  }

  state.remove_entry(("race", "ann"), tx.now)
  for key in state.discarded.all().keys() { sweep(edit state, edit tx, key) }
  expect state.postcards.size() == 1 and state.postcards.has(("race", "bo", 0))
  expect state.discarded.size() == 0
}

test "a player who left before the end isn't in the results, even if their rows are still there" {
  var tx = saved_state.fake_tx("", dash.starts_at + 24h * 4)
  member = add_member(edit tx, "ann")
  var state = one_race(:started, organizer: member)
  state.journeys.put(("race", member), sample_journey().0)
  state.journeys.put(("race", "gone"), finished_journey())

  closes_first = each(true, false)
  if closes_first { state.close_race(edit tx, "race") }
  while state.journeys.count_by(it => it.racing_in, "race") > 0 {
    wake(edit state, edit tx, ("race", member))
  }

  if not closes_first { state.close_race(edit tx, "race") }
  expect state.phase("race", state.race("race").0, tx.now) is :over
  expect state.journeys.size() == 1 and state.journeys.has(("race", member))
}
