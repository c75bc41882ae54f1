import ../samples { dash }
import ../setup { NewRace }

test "entries are shut once the race's clock has started, even by a fraction of a millisecond" {
  var state = State {}
  add_race(edit state, "olga", "race", NewRace { ..dash, starts_at: dash.starts_at + 500us })
  (race, setup) = state.race("race")
  now = dash.starts_at
  expect race.clock.minute_at(now) == setup.course.opens
  expect not race.takes_entries(now) and race.takes_entries(now - 1ms)
}
