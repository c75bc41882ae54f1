// How a beginning and the route that's added to it make one trip.
part of desk

spec fn gets_there(course: Course, board: Board, beginning: Beginning) -> Bool {
  Position { city, ready, next_stop, spent } = beginning.position
  follow(course, board, course.start(), beginning.runs) is some(end)
    and (end.city, end.ready, end.next_stop, end.fare) == (city, ready, next_stop, spent)
}

// Nothing is added just if the beginning has already finished.
spec fn adds_up(
  course: Course,
  board: Board,
  beginning: Beginning,
  added: Reached,
  whole: Reached,
) -> Bool {
  whole.fare == beginning.position.spent + added.fare
    and whole.leg_count == beginning.runs.size + added.leg_count
    and (whole.city, whole.next_stop) == (added.city, added.next_stop)
    and if added.leg_count > 0 {
      (whole.arrives, whole.ready) == (added.arrives, added.ready)
        and beginning.position.next_stop < course.stops.size
    } else {
      follow(course, board, course.start(), beginning.runs) == whole
    }
}

proof fn joins_on(
  course: Course,
  board: Board,
  beginning: Beginning,
  start: Position,
  terms: Terms,
  rest: [RunId],
) {
  spec runs = beginning.runs

  require gets_there(course, board, beginning)
  require start == Position { ..beginning.position, ready: start.ready }
  require start.ready
    == beginning.position.ready + if runs.size == 0 { 0 } else { terms.spare_minutes }

  claim if follow(course, board, start, rest) is some(added)
      and keeps_to(course, board, terms, rest, 0) {
    follow(course, board, course.start(), runs + rest) is some(whole)
      and keeps_to(course, board, terms, runs + rest, runs.size)
      and adds_up(course, board, beginning, added, whole)
  } else {
    follow(course, board, course.start(), runs + rest) is none
      or not keeps_to(course, board, terms, runs + rest, runs.size)
  }

  if rest.size > 0 {
    joins_on(course, board, beginning, start, terms, rest[..rest.size - 1])
  }
}

// What's accepted as a beginning is a trip by the timetable.
proof fn booked_is_trip(setup: Setup, board: Board, legs: [RunId]) {
  spec origin = Place { city: setup.course.origin, next_stop: 0 }

  require identical(board.schedule(), setup.schedule), setup.schedule.has_no_delays()

  claim if is_in_time(setup, legs)
      and place_after(setup.course, setup.schedule, origin, legs) is some(place) {
    follow(setup.course, board, setup.course.start(), legs) is some(end)
      and place == Place { city: end.city, next_stop: end.next_stop }
      and end.ready == ready_for(setup, legs)
      and end.fare == fares(setup.schedule, legs)
  }

  if legs.size > 0 {
    booked_is_trip(setup, board, legs[..legs.size - 1])
    one_more_leg(setup.course, setup.schedule, origin, legs[..legs.size - 1], legs[legs.size - 1])
  }
}
