import ./samples { day_trip, stormy_dash, train, twin_dashes, with_service }
import ./timetable { Weekday }

// Each run's delay, and the race minute at which the board first shows it.
fn announcements(race: NewRace, fresh_seed: Seed) -> List<(Int, Int)> {
  Setup { course, schedule, .. } = race.set_up(fresh_seed)
  List.filled_by(schedule.board_at(0).run_count(), id => {
    for now in course.opens - 1..course.closes {
      board = schedule.board_at(now)
      late = board.expected(id).arrives - board.scheduled(id).arrives
      if late > 0 { return (late, now - course.opens) }
    }

    panic("every run of a stormy race is late")
  })
}

// Like those in delays.tests, these numbers were worked out apart from this program, and must stay.
test "a known seed gives a known race, whether the organizer or the server chose it" {
  expect announcements(stormy_dash, "unused")
    == [(111, 65), (108, 4), (30, 406), (73, 1152), (27, 1406), (14, 1772), (61, 2527)]
  expect announcements(NewRace { ..stormy_dash, seed: none }, "Passepartout à Suez")
    == [(71, 68), (59, 242), (64, 198), (18, 1266), (51, 1424), (72, 1653), (13, 2366)]
}

test "the twin races begin alike, and then differ" {
  expect announcements(twin_dashes[0], "unused")[..3] == [(36, 80), (120, 302), (99, 355)]
  expect announcements(twin_dashes[1], "unused")[..3] == [(36, 80), (80, 274), (67, 218)]
}

test "a daily service runs from the race's first minute to its last" (days: Days) {
  first_minute = train("First", "A", "B", "00:00", "09:00")
  last_minute = train("Evening", "C", "D", "23:59", "00:00", arrival_day: 1)
  var race = NewRace { ..day_trip, days }
  race = with_service(race, "First", service => { service = first_minute })
  race = with_service(race, "Evening", service => { service = last_minute })
  for edit service in race.services { service.days = copy Weekday.all[..] }
  expect race.set_up("unused").schedule.run_count() == days * race.services.size
}

test "a race's delays are drawn with the odds and the seed that were sent" (
  odds: Odds,
  seed: Seed,
) {
  race = NewRace { ..stormy_dash, delays: odds, seed }
  Setup { course, schedule, .. } = race.set_up("unused")
  runs = List.filled_by(schedule.run_count(), id => schedule.scheduled(id))
  expect schedule == Schedule(runs, run => odds.draw(seed, run, course.opens))
}
