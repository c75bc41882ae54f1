// The planning desk's searches, which are for whole itineraries, and go by the timetable alone.
import ./course { Course, Position, RunId }
import ./delays { Board }
import ./itinerary { Beginning }
import ./planner { Terms, search }
import ./setup { Setup }

pub data Choice { runs: List<RunId>, fare: Int }

// Returns the best itinerary with this beginning, then the best that's cheaper, and so on.
pub fn trade_offs(setup: Setup, beginning: Beginning, terms: Terms, limit: Size) -> List<Choice> {
  on_time = setup.schedule.on_time()
  var choices = List<Choice>(), stricter = copy terms
  while choices.size < limit {
    choice = complete(setup.course, on_time.board(), beginning, stricter) else break
    stricter.budget = choice.fare - 1
    choices.push(choice)
  }

  choices
}

// The budget is for the whole itinerary, and the other terms are for the legs that are added.
fn complete(course: Course, board: Board, beginning: Beginning, terms: Terms) -> Choice? {
  Beginning { runs, position } = beginning
  if position.spent > terms.budget { return none }

  // The race's first boarding isn't a change.
  ready = position.ready + if runs.is_empty() { 0 } else { terms.spare_minutes }
  onward = Terms { ..terms, budget: terms.budget - position.spent }
  rest = try search(course, board, Position { ..position, ready }, onward)
  Choice { runs: runs + rest.legs, fare: position.spent + rest.fare }
}

// Returns none if no purse could finish the race.
pub fn least_purse(setup: Setup) -> Int? {
  on_time = setup.schedule.on_time()
  terms = Terms { budget: Int.max_value(), goal: :cheapest }
  search(setup.course, on_time.board(), setup.course.start(), terms)?.fare
}
