import json
import ./scenes { dash, sample_journey }
import ./setup { NewRace }

test "a traveler is woken at the real time of each step" {
  race = json.decode<NewRace>(dash)
  setup = race.set_up("fresh")
  var journey = sample_journey().0, minutes = List<Int>()
  while journey.wakes_at is some(now) {
    cards = journey.wake(setup, race.clock(), now)
    expect cards.all(card => race.clock().minute_at(now) == card.sent_at)
    minutes.push(race.clock().minute_at(now) - setup.course.opens)
  }

  expect minutes == [0, 90, 120, 360, 600, 1320]
}
