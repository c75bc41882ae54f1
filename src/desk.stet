// The planning desk's searches, which are for whole itineraries, and go by the timetable alone.
part proofs/desk

import ./course { Course, Position, RunId }
import ./delays { Board }
import ./itinerary { Beginning, is_in_time, ready_for }
import ./planner { Terms, asks_nothing_more, search }
import ./setup { Setup }
import ./trips {
  Place, Reached, fares, finish, finish_on, follow, is_as_good, keeps_to, one_more_leg, place_after,
}

pub data Choice { runs: List<RunId>, fare: Int }

// For claims, what a player asks for. The terms judge only the legs after `begun`, except for the
// budget.
pub spec data Inquiry { course: Course, board: Board, begun: List<RunId>, terms: Terms }

// Returns none unless these legs finish the race in the way that was asked for.
pub spec fn Inquiry.outcome(self, legs: [RunId]) -> Reached? {
  if legs.size < @begun.size or legs[..@begun.size] != @begun { return none }
  if not keeps_to(@course, @board, @terms, legs, @begun.size) { return none }
  finish(@course, @board, @course.start(), @terms.budget, legs)
}

// Of all that meet the request within `budget`, it's the soonest, then the cheapest, and then has
// the fewest legs.
pub spec fn Inquiry.is_best(self, choice: Choice, budget: Int) -> Bool {
  @outcome(choice.runs) is some(end)
    and end.fare == choice.fare
    and choice.fare <= budget
    and every legs: List<RunId> {
      if @outcome(legs) is some(other) and other.fare <= budget {
        is_as_good(:soonest, end.arrives, end.fare, end.leg_count, other)
      }
    }
}

// Each choice has to be strictly cheaper than the one before.
pub spec fn Inquiry.budget_at(self, choices: [Choice], at: Int) -> Int {
  if 0 < at <= choices.size { choices[at - 1].fare - 1 } else { @terms.budget }
}

// The list is short of the limit only if nothing cheaper is left.
pub spec fn Inquiry.is_answered_by(self, choices: [Choice], limit: Int) -> Bool {
  choices.size <= limit
    and every at, choice in choices { @is_best(choice, @budget_at(choices, at)) }
    and if choices.size < limit {
      every legs: List<RunId> {
        if @outcome(legs) is some(other) { other.fare > @budget_at(choices, choices.size) }
      }
    }
}

// Returns the best itinerary with this beginning, then the best that's cheaper, and so on.
pub fn trade_offs(setup: Setup, beginning: Beginning, terms: Terms, limit: Size) -> List<Choice> {
  proved require beginning.is_sound(setup), setup.schedule.has_no_delays(), terms.goal is :soonest

  spec asked = Inquiry {
    course: setup.course,
    board: setup.schedule.on_time_board(),
    begun: beginning.runs,
    terms,
  }

  claim asked.is_answered_by(result, limit)

  // Nothing that meets the request is sooner and no dearer, or cheaper and no later.
  claim every choice in result {
    asked.outcome(choice.runs) is some(end) and every legs: List<RunId> {
      if asked.outcome(legs) is some(other)
          and other.arrives <= end.arrives
          and other.fare <= end.fare {
        other.arrives == end.arrives and other.fare == end.fare
      }
    }
  }

  board = setup.schedule.on_time_board()
  proof booked_is_trip(setup, board, beginning.runs)
  var choices = List<Choice>(), stricter = copy terms
  while choices.size < limit {
    invariant stricter.budget == asked.budget_at(choices, choices.size)
      and stricter.budget <= terms.budget
    invariant every at, earlier in choices { asked.is_best(earlier, asked.budget_at(choices, at)) }

    choice = complete(setup.course, board, beginning, stricter) else break
    stricter.budget = choice.fare - 1
    choices.push(choice)
  }

  choices
}

// The budget is for the whole itinerary, and the other terms are for the legs that are added.
fn complete(course: Course, board: Board, beginning: Beginning, terms: Terms) -> Choice? {
  proved require gets_there(course, board, beginning), terms.goal is :soonest

  spec asked = Inquiry { course, board, begun: beginning.runs, terms }
  claim if result is some(choice) { asked.is_best(choice, terms.budget) }
  claim if result is none {
    every legs: List<RunId> { asked.outcome(legs) is none }
  }

  Beginning { runs, position } = beginning

  // The race's first boarding isn't a change.
  ready = position.ready + if runs.is_empty() { 0 } else { terms.spare_minutes }
  onward = Terms { ..terms, budget: terms.budget - position.spent }
  start = Position { ..position, ready }
  prove every legs: List<RunId> {
    if asked.outcome(legs) is some(whole) {
      finish_on(course, board, start, onward, legs[runs.size..]) is some(added)
        and adds_up(course, board, beginning, added, whole)
    }
  } by {
    if legs.size >= runs.size {
      joins_on(course, board, beginning, start, terms, legs[runs.size..])
    }
  }

  if onward.budget < 0 { return none }
  rest = try search(course, board, start, onward)
  proof joins_on(course, board, beginning, start, terms, rest.legs)

  Choice { runs: runs + rest.legs, fare: position.spent + rest.fare }
}

// Returns none if no purse could finish the race.
pub fn least_purse(setup: Setup) -> Int? {
  spec course = setup.course
  spec timetable = setup.schedule.without_delays().on_time_board()
  claim if result is some(least) {
    any legs: List<RunId> {
      finish(course, timetable, course.start(), least, legs) is not none
    }
  }

  claim every legs: List<RunId> {
    if finish(course, timetable, course.start(), Int.max_value(), legs) is some(end) {
      result is some(least) and least <= end.fare
    }
  }

  schedule = setup.schedule.without_delays()
  board = schedule.on_time_board()
  terms = Terms { budget: Int.max_value(), goal: :cheapest }
  prove every legs: List<RunId> {
    finish_on(course, board, course.start(), terms, legs)
      == finish(course, board, course.start(), terms.budget, legs)
  } by {
    asks_nothing_more(course, board, course.start(), terms, legs)
  }

  search(setup.course, board, setup.course.start(), terms)?.fare
}
