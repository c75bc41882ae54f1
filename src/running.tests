import server/saved_state
import ./scenes { sample_journey }

test "a removed entry's postcards are swept up, and nobody else's are" {
  var state = State {}, tx = saved_state.fake_tx("", Moment.epoch())
  (_, postcard) = sample_journey()
  for player in ["ann", "bo"] {
    state.postcards.put(("race", player, 0), Private(player, postcard))
  }

  state.remove_entry(("race", "ann"), tx.now)
  for key in state.discarded.all().keys() { sweep(edit state, edit tx, key) }
  expect state.postcards.size() == 1 and state.postcards.has(("race", "bo", 0))
  expect state.discarded.size() == 0
}
