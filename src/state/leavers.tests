import ../samples { dash, sample_journey }

test "if the last traveler under way leaves after the close, the week starts then" {
  now = dash.starts_at + 24h * 20
  var state = one_race(:closed), tx = saved_state.fake_tx("ann", now)
  enter(edit state, "ann")
  state.journeys.put(("race", "ann"), sample_journey().0)
  state.remove_member(edit tx, "ann")
  expect state.journeys.size() == 0 and state.race("race").0.week_starts == now
}
