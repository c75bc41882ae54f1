import json
import sim
import tasks
import ./samples { dash, sample_journey }
import ./setup { NewRace }

test "a traveler is woken at the real time of each step" {
  race = json.decode<NewRace>(dash)
  setup = race.set_up("fresh")
  var journey = sample_journey().0, minutes = List<Int>()
  while journey.wakes_at is some(now) {
    cards = journey.wake(setup, race.clock(), now)
    expect cards.all(card => race.clock().minute_at(now) == card.sent_at)
    minutes.push(race.clock().minute_at(now) - setup.course.opens)
  }

  expect minutes == [0, 90, 120, 360, 405, 600, 1320]
}

test "nobody sets out or takes a step before its time" {
  sim.allow_panics(2)
  race = json.decode<NewRace>(dash)
  (setup, too_soon) = (race.set_up("fresh"), race.starts_at - 1ms)
  expect tasks.isolated(() => set_out("Fogg", [0, 1, 3], [], setup, race.clock(), too_soon)) fails _
  expect tasks.isolated(() => {
    var journey = sample_journey().0
    journey.wake(setup, race.clock(), too_soon)
  }) fails _
}
