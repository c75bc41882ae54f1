// Checks a player's itinerary against the timetable.
import error
import json { Json }
import time { Date }
import ./course { Name, Obstacle, RunId }
import ./setup { Setup }
import ./timetable { invalid }
import ./trips { Place, fares, is_plan, one_more_leg, place_after, transfer_time }

// `date` is the local date of departure.
pub data Leg is Json { service: Name, date: Date }
pub type Itinerary = List<Leg> where 1 <= it.size <= 500

table complaint(obstacle: Obstacle) -> Literal {
  :elsewhere => "doesn't leave from where the traveler would be"
  :too_soon  => "doesn't leave the full transfer time"
  :too_dear  => "costs more than would be left in the purse"
}

// Each run leaves a full transfer time after the one before, and arrives before the race closes.
pub spec fn is_in_time(setup: Setup, runs: [RunId]) -> Bool {
  every i, id in runs {
    setup.schedule.planned_departure(id) >= ready_for(setup, runs[..i])
      and setup.schedule.planned_arrival(id) <= setup.course.closes
  }
}

pub spec fn ready_for(setup: Setup, earlier: [RunId]) -> Int {
  id = earlier.last() else return setup.course.opens
  setup.schedule.planned_arrival(id) + transfer_time(setup.course, setup.schedule.to(id))
}

// Returns the itinerary's runs. It fails unless they'd finish the race if none of them were late.
pub fn book(setup: Setup, legs: Itinerary) -> List<RunId> {
  claim if succeeds {
    result.size == legs.size and is_plan(setup.course, setup.schedule, result)
  }

  claim if succeeds { is_in_time(setup, result) }

  (course, schedule) = (setup.course, setup.schedule)
  var run_ids = Map<(Size, Int), RunId>()
  for id in 0..schedule.run_count() {
    run = schedule.scheduled(id)
    run_ids[(run.service, run.day)] = id
  }

  var booked = List<RunId>(), position = course.start()
  spec origin = Place { city: course.origin, next_stop: 0 }
  for index, leg in legs {
    invariant booked.size == index and is_in_time(setup, booked)
    invariant position.ready == ready_for(setup, booked) and position.ready >= course.opens
    invariant position.spent == fares(setup.schedule, booked) and position.spent <= course.purse
    invariant place_after(course, setup.schedule, origin, booked)
      == Place { city: position.city, next_stop: position.next_stop }

    field = "itinerary[{index}]"
    if course.is_finished(position) { fail invalid(field, "comes after the finish") }
    service = setup.timetable.services.find_where(listed => listed.name == leg.service)
      else fail invalid("{field}.service", "isn't in the timetable")
    id = run_ids.get((service, leg.date.day_number()))
      else fail invalid("{field}.date", "isn't a day of the race on which that service runs")

    run = schedule.scheduled(id)
    if course.obstacle(position, run) is some(obstacle) {
      fail invalid(field, "{complaint(obstacle)}")
    }

    if run.arrives > course.closes { fail invalid(field, "arrives after the race has closed") }
    position.spent += run.fare
    position = course.get_off(position, run)
    proof one_more_leg(course, setup.schedule, origin, booked, id)
    booked.push(id)
  }

  if not course.is_finished(position) {
    fail invalid("itinerary", "doesn't visit every stop in order")
  }

  booked
}
