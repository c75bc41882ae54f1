import sim
import tasks
import ./samples { dash, sample_journey }

test "a traveler is woken at the real time of each step" {
  setup = dash.set_up("fresh")
  var journey = sample_journey().0, minutes = List<Int>()
  while journey.wakes_at is some(now) {
    cards = journey.wake(setup, dash.clock(), now)
    expect cards.all(card => dash.clock().minute_at(now) == card.sent_at)
    minutes.push(dash.clock().minute_at(now) - setup.course.opens)
  }

  expect minutes == [0, 90, 120, 360, 405, 600, 1320]
}

test "nobody sets out or takes a step before its time" {
  sim.allow_panics(2)
  (setup, too_soon) = (dash.set_up("fresh"), dash.starts_at - 1ms)
  expect tasks.isolated(() => set_out("Fogg", [0, 1, 3], [], setup, dash.clock(), too_soon)) fails _
  expect tasks.isolated(() => {
    var journey = sample_journey().0
    journey.wake(setup, dash.clock(), too_soon)
  }) fails _
}
