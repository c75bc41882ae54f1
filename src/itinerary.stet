// Checks a player's itinerary against the timetable.
import error
import json { Json }
import time { Date }
import ./course { Name, Obstacle, RunId }
import ./setup { Setup }
import ./timetable { invalid }

// `date` is the local date of departure.
pub data Leg is Json { service: Name, date: Date }
pub type Itinerary = List<Leg> where 1 <= it.size <= 500

table complaint(obstacle: Obstacle) -> Literal {
  :elsewhere => "doesn't leave from where the traveler would be"
  :too_soon  => "doesn't leave the full transfer time"
  :too_dear  => "costs more than would be left in the purse"
}

// Returns the itinerary's runs. It fails unless they'd finish the race if none of them were late.
pub fn book(setup: Setup, legs: Itinerary) -> List<RunId> {
  course = setup.course
  board = setup.schedule.board_at(course.opens - 1)
  var run_ids = Map<(Size, Int), RunId>()
  for id in 0..board.run_count() {
    run = board.scheduled(id)
    run_ids[(run.service, run.day)] = id
  }

  var booked = List<RunId>(), position = course.start()
  for index, leg in legs {
    field = "itinerary[{index}]"
    if course.is_finished(position) { fail invalid(field, "comes after the finish") }
    service = setup.timetable.services.find_where(listed => listed.name == leg.service)
      else fail invalid("{field}.service", "isn't in the timetable")
    id = run_ids.get((service, leg.date.day_number()))
      else fail invalid("{field}.date", "isn't a day of the race on which that service runs")

    run = board.scheduled(id)
    if course.obstacle(position, run) is some(obstacle) {
      fail invalid(field, "{complaint(obstacle)}")
    }

    if run.arrives > course.closes { fail invalid(field, "arrives after the race has closed") }
    position.spent += run.fare
    position = course.get_off(position, run)
    booked.push(id)
  }

  if not course.is_finished(position) {
    fail invalid("itinerary", "doesn't visit every stop in order")
  }

  booked
}
