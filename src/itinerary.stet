// Checks a player's itinerary against the timetable.
import error
import json { Json }
import time { Date }
import ./course { Name, Obstacle, Position, RunId }
import ./refusals { invalid }
import ./setup { Setup }
import ./trips { Place, fares, is_plan, one_more_leg, place_after, transfer_time }

pub const max_legs = 500

// `date` is the local date of departure.
pub data Leg is Json { service: Name, date: Date }
pub type Itinerary = List<Leg> where 1 <= it.size <= max_legs

table complaint(obstacle: Obstacle) -> Literal {
  :elsewhere => "doesn't leave from where the traveler would be"
  :too_soon  => "doesn't leave the full transfer time"
  :too_dear  => "costs more than would be left in the purse"
}

// Each run leaves a full transfer time after the one before, and arrives before the race closes.
pub spec fn is_in_time(setup: Setup, runs: [RunId]) -> Bool {
  every i, id in runs {
    setup.schedule.planned_departure(id) >= ready_for(setup, runs[..i])
      and setup.schedule.planned_arrival(id) <= setup.course.closes
  }
}

pub spec fn ready_for(setup: Setup, earlier: [RunId]) -> Int {
  id = earlier.last() else return setup.course.opens
  setup.schedule.planned_arrival(id) + transfer_time(setup.course, setup.schedule.to(id))
}

// Each leg gives the service and the date of its run.
pub spec fn names_runs(setup: Setup, legs: [Leg], runs: [RunId]) -> Bool {
  legs.size == runs.size and every i, id in runs {
    setup.timetable.services.get(setup.schedule.service(id))?.name == legs[i].service
      and setup.schedule.day(id) == legs[i].date.day_number()
  }
}

// Returns the itinerary's runs. It fails unless they'd finish the race if none of them were late.
pub fn book(setup: Setup, legs: Itinerary) -> List<RunId> {
  claim if succeeds {
    result.size == legs.size and is_plan(setup.course, setup.schedule, result)
  }

  claim if succeeds { is_in_time(setup, result) }

  beginning = book_beginning(setup, legs, "itinerary")
  if not setup.course.is_finished(beginning.position) {
    fail invalid("itinerary", "doesn't visit every stop in order")
  }

  beginning.runs
}

// The first runs of a plan, and where they leave a traveler if none of them is late.
pub data Beginning { runs: List<RunId>, position: Position }

pub spec fn Beginning.is_sound(self, setup: Setup) -> Bool {
  Position { city, ready, next_stop, spent } = @position
  origin = Place { city: setup.course.origin, next_stop: 0 }
  is_in_time(setup, @runs)
    and ready == ready_for(setup, @runs)
    and spent == fares(setup.schedule, @runs)
    and spent <= setup.course.purse
    and place_after(setup.course, setup.schedule, origin, @runs) == Place { city, next_stop }
}

// These legs needn't reach the finish. A refusal calls them by `list_name`.
pub fn book_beginning(setup: Setup, legs: [Leg], list_name: Str) -> Beginning {
  claim if succeeds {
    names_runs(setup, legs, result.runs) and result.is_sound(setup)
  }

  (course, schedule) = (setup.course, setup.schedule)
  var run_ids = Map<(Size, Int), RunId>()
  for id in 0..schedule.run_count() {
    invariant every key, known in run_ids {
      key.0 == schedule.service(known) and key.1 == schedule.day(known)
    }

    run = schedule.scheduled(id)
    run_ids[(run.service, run.day)] = id
  }

  var booked = List<RunId>(), position = course.start()
  spec origin = Place { city: course.origin, next_stop: 0 }
  for index, leg in legs {
    // The legs so far make a sound beginning.
    invariant names_runs(setup, legs[..index], booked) and is_in_time(setup, booked)
    invariant position.ready == ready_for(setup, booked) and position.ready >= course.opens
    invariant position.spent == fares(setup.schedule, booked) and position.spent <= course.purse
    invariant place_after(course, setup.schedule, origin, booked)
      == Place { city: position.city, next_stop: position.next_stop }

    field = "{list_name}[{index}]"
    if course.is_finished(position) { fail invalid(field, "comes after the finish") }
    service = setup.timetable.service_named(leg.service, "{field}.service")
    id = run_ids.get((service, leg.date.day_number()))
      else fail invalid("{field}.date", "isn't a day of the race on which that service runs")

    run = schedule.scheduled(id)
    if course.obstacle(position, run) is some(obstacle) {
      fail invalid(field, "{complaint(obstacle)}")
    }

    if run.arrives > course.closes { fail invalid(field, "arrives after the race has closed") }
    position.spent += run.fare
    position = course.get_off(position, run)
    proof one_more_leg(course, setup.schedule, origin, booked, id)
    booked.push(id)
  }

  Beginning { runs: booked, position }
}
