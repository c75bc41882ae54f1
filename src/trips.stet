// What a trip is, for the claims on itineraries, replanning and travelers. None of this runs, and
// it shares no code with what it describes.
import ./course { Course, Position, RunId }
import ./delays { Board, Schedule }
import ./planner { Goal, Terms }

// Where a trip ends up. `next_stop` is how many stops are behind it.
pub spec data Reached {
  city: Int,
  arrives: Int,
  ready: Int,
  next_stop: Int,
  fare: Int,
  leg_count: Int,
}

// A stop counts on arrival, and only in its turn.
pub spec fn stops_behind(course: Course, next_stop: Int, city: Int) -> Int {
  if 0 <= next_stop < course.stops.size and course.stops[next_stop] == city {
    next_stop + 1
  } else {
    next_stop
  }
}

pub spec fn transfer_time(course: Course, city: Int) -> Int {
  if 0 <= city < course.transfer_minutes.size { course.transfer_minutes[city] } else { 0 }
}

// Whether a trip can go on by this run, if the board is right.
pub spec fn can_take(course: Course, board: Board, so_far: Reached, id: Int) -> Bool {
  0 <= id < board.schedule().size()
    and so_far.next_stop < course.stops.size
    and board.schedule().from(id) == so_far.city
    and board.shown_departure(id) >= so_far.ready
    and board.shown_arrival(id) <= course.closes
}

pub spec fn after_taking(course: Course, board: Board, so_far: Reached, id: Int) -> Reached {
  city = board.schedule().to(id)
  Reached {
    city,
    arrives: board.shown_arrival(id),
    ready: board.shown_arrival(id) + transfer_time(course, city),
    next_stop: stops_behind(course, so_far.next_stop, city),
    fare: so_far.fare + board.schedule().fare(id),
    leg_count: so_far.leg_count + 1,
  }
}

pub spec fn standing_at(start: Position) -> Reached {
  Reached {
    city: start.city,
    arrives: start.ready,
    ready: start.ready,
    next_stop: start.next_stop,
    fare: 0,
    leg_count: 0,
  }
}

// Returns none unless these runs can be taken one after another from `start`.
pub spec fn follow(course: Course, board: Board, start: Position, legs: [RunId]) -> Reached? {
  claim if result is some(end) {
    end.leg_count == legs.size and end.fare >= 0 and end.next_stop >= start.next_stop
  }

  if legs.size == 0 { return standing_at(start) }
  so_far = try follow(course, board, start, legs[..legs.size - 1])
  id = legs[legs.size - 1]
  if can_take(course, board, so_far, id) { after_taking(course, board, so_far, id) } else { none }
}

// Returns none unless they also visit every stop that's left, for no more than `budget`.
pub spec fn finish(
  course: Course,
  board: Board,
  start: Position,
  budget: Int,
  legs: [RunId],
) -> Reached? {
  end = try follow(course, board, start, legs)
  if end.next_stop >= course.stops.size and end.fare <= budget { end } else { none }
}

// From position `first` on, no leg uses a service that's avoided, and each change leaves the spare
// minutes.
pub spec fn keeps_to(
  course: Course,
  board: Board,
  terms: Terms,
  legs: [RunId],
  first: Int,
) -> Bool {
  every i, id in legs {
    if i >= first {
      not terms.avoided.has(board.schedule().service(id))
        and if i > 0 {
          time_to_spare(course, board, legs[i - 1], id) >= terms.spare_minutes
        }
    }
  }
}

pub spec fn time_to_spare(course: Course, board: Board, earlier: Int, id: Int) -> Int {
  transfer = transfer_time(course, board.schedule().to(earlier))
  board.shown_departure(id) - board.shown_arrival(earlier) - transfer
}

pub spec fn finish_on(
  course: Course,
  board: Board,
  start: Position,
  terms: Terms,
  legs: [RunId],
) -> Reached? {
  if not keeps_to(course, board, terms, legs, 0) { return none }
  finish(course, board, start, terms.budget, legs)
}

pub spec fn is_as_good(
  goal: Goal,
  arrives: Int,
  fare: Int,
  leg_count: Int,
  other: Reached,
) -> Bool {
  match goal {
    :soonest => (arrives, fare, leg_count) <= (other.arrives, other.fare, other.leg_count)
    :cheapest => (fare, leg_count) <= (other.fare, other.leg_count)
  }
}

pub spec fn fares(schedule: Schedule, legs: [RunId]) -> Int {
  claim result >= 0

  legs.sum(id => schedule.fare(id))
}

// A delay can spoil a plan's times, but not the rest of it, which is what follows.

pub spec data Place { city: Int, next_stop: Int }

// Returns none unless the runs join up, and none of them comes after the finish.
pub spec fn place_after(course: Course, schedule: Schedule, place: Place, legs: [RunId]) -> Place? {
  id = legs.first() else return place
  if id >= schedule.size() or schedule.from(id) != place.city { return none }
  if place.next_stop >= course.stops.size { return none }
  place_after(course, schedule, landing(course, schedule, place.next_stop, id), legs[1..])
}

pub spec fn landing(course: Course, schedule: Schedule, next_stop: Int, id: Int) -> Place {
  Place { city: schedule.to(id), next_stop: stops_behind(course, next_stop, schedule.to(id)) }
}

pub spec fn leads_to_finish(
  course: Course,
  schedule: Schedule,
  place: Place,
  legs: [RunId],
) -> Bool {
  place_after(course, schedule, place, legs) is some(end) and end.next_stop >= course.stops.size
}

// Whether a traveler can set out with these legs.
pub spec fn is_plan(course: Course, schedule: Schedule, legs: [RunId]) -> Bool {
  legs.size > 0
    and course.opens <= course.closes
    and leads_to_finish(course, schedule, Place { city: course.origin, next_stop: 0 }, legs)
    and fares(schedule, legs) <= course.purse
}

pub proof fn one_more_leg(
  course: Course,
  schedule: Schedule,
  place: Place,
  legs: [RunId],
  id: RunId,
) {
  claim if place_after(course, schedule, place, legs) is some(end) {
    place_after(course, schedule, place, legs + [id]) == place_after(course, schedule, end, [id])
  } else {
    place_after(course, schedule, place, legs + [id]) is none
  }

  if legs.size > 0 {
    one_more_leg(
      course,
      schedule,
      landing(course, schedule, place.next_stop, legs[0]),
      legs[1..],
      id,
    )
  }
}

pub proof fn trip_joins_up(course: Course, board: Board, start: Position, legs: [RunId]) {
  claim if follow(course, board, start, legs) is some(end) {
    place_after(
      course,
      board.schedule(),
      Place { city: start.city, next_stop: start.next_stop },
      legs,
    ) == Place { city: end.city, next_stop: end.next_stop }
      and fares(board.schedule(), legs) == end.fare
      and if legs.size > 0 {
        board.shown_departure(legs[0]) >= start.ready
          and board.shown_arrival(legs[0]) <= course.closes
      }
  }

  if legs.size > 0 {
    (earlier, id) = (legs[..legs.size - 1], legs[legs.size - 1])
    trip_joins_up(course, board, start, earlier)
    one_more_leg(
      course,
      board.schedule(),
      Place { city: start.city, next_stop: start.next_stop },
      earlier,
      id,
    )
  }
}
