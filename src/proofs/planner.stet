// What's true of a Scan as it goes.
part of planner

// The scan counts the spare minutes as part of each transfer.

spec fn can_ride(course: Course, board: Board, terms: Terms, way: Reached, id: Int) -> Bool {
  can_take(course, board, way, id) and not terms.avoided.has(board.schedule().service(id))
}

spec fn after_riding(course: Course, board: Board, terms: Terms, way: Reached, id: Int) -> Reached {
  end = after_taking(course, board, way, id)
  Reached { ..end, ready: end.ready + terms.spare_minutes }
}

spec fn follow_on(
  course: Course,
  board: Board,
  start: Position,
  terms: Terms,
  legs: [RunId],
) -> Reached? {
  claim if result is some(end) {
    end.leg_count == legs.size and end.fare >= 0 and end.next_stop >= start.next_stop
  }

  if legs.size == 0 { return standing_at(start) }
  so_far = try follow_on(course, board, start, terms, legs[..legs.size - 1])
  id = legs[legs.size - 1]
  if not can_ride(course, board, terms, so_far, id) { return none }
  after_riding(course, board, terms, so_far, id)
}

// That allows just the trips that keep to the terms.
proof fn same_trip(course: Course, board: Board, start: Position, terms: Terms, legs: [RunId]) {
  claim if follow(course, board, start, legs) is some(end)
      and keeps_to(course, board, terms, legs, 0) {
    follow_on(course, board, start, terms, legs)
      == Reached { ..end, ready: end.ready + if legs.size > 0 { terms.spare_minutes } else { 0 } }
  } else {
    follow_on(course, board, start, terms, legs) is none
  }

  if legs.size > 0 {
    same_trip(course, board, start, terms, legs[..legs.size - 1])
  }
}

pub proof fn asks_nothing_more(
  course: Course,
  board: Board,
  start: Position,
  terms: Terms,
  legs: [RunId],
) {
  require terms.spare_minutes == 0, terms.avoided.is_empty()

  claim if follow(course, board, start, legs) is not none {
    keeps_to(course, board, terms, legs, 0)
  }

  if legs.size > 0 {
    asks_nothing_more(course, board, start, terms, legs[..legs.size - 1])
  }
}

spec data Path { legs: List<RunId>, end: Reached }

spec fn extended(course: Course, board: Board, terms: Terms, path: Path, id: RunId) -> Path {
  Path { legs: path.legs + [id], end: after_riding(course, board, terms, path.end, id) }
}

spec fn legs_of(paths: [Path], trail: Trail) -> [RunId] {
  if trail.leg_count == 0 or trail.previous >= paths.size { return [] }
  paths[trail.previous].legs + [Int(trail.run)]
}

// Each Trail has its Path's legs and cost.
spec fn Scan.is_linked(self) -> Bool {
  @paths.size == @trails.size
    and every i, trail in @trails {
      trail.previous < @trails.size
        and @paths[i].legs == legs_of(@paths, trail)
        and @paths[i].end.fare == trail.fare
        and @paths[i].end.leg_count == trail.leg_count
    }
    and if @best is some(best) { best.trail.previous < @trails.size }
}

// Each Path is a trip that could be made, and the best one finishes.
spec fn Scan.is_real(self, course: Course, board: Board, start: Position, terms: Terms) -> Bool {
  @is_linked()
    and every path in @paths {
      follow_on(course, board, start, terms, path.legs) == path.end
    }
    and if @best is some(best) {
      follow_on(course, board, start, terms, legs_of(@paths, best.trail)) is some(end)
        and end.next_stop >= course.stops.size
        and end.fare <= terms.budget
        and end.arrives == best.arrives
        and end.fare == best.trail.fare
        and end.leg_count == best.trail.leg_count
    }
}

spec fn leads_to(paths: [Path], trail: Int, city: Int, next_stop: Int, ready: Int) -> Bool {
  0 <= trail < paths.size
    and paths[trail].end.city == city
    and paths[trail].end.next_stop == next_stop
    and paths[trail].end.ready <= ready
}

spec fn holds_trails(paths: [Path], arrival: Arrival) -> Bool {
  every (next_stop, trail) in arrival.trails {
    leads_to(paths, trail, arrival.city, next_stop, arrival.ready)
  }
}

// Each Trail is filed under the place that it leads to, and is in `cheapest` only once it's ready.
spec fn Scan.is_filed(self, now: Int) -> Bool {
  every city, row in @cheapest {
    every next_stop, known in row {
      if known is some(trail) { leads_to(@paths, trail, city, next_stop, now) }
    }
  } and every arrival in @under_way.items() { holds_trails(@paths, arrival) }
}

// The rest shows that the scan misses nothing: it always has a Trail that's as good as any trip
// that ends with one of the runs so far.

spec fn has_run(departures: [(Minute, RunId)], id: Int) -> Bool {
  any departure in departures { departure.1 == id }
}

spec fn lists_departures(board: Board, ready: Int, departures: [(Minute, RunId)]) -> Bool {
  every (departs, id) in departures {
    id < board.schedule().size() and departs == board.shown_departure(id) and departs >= ready
  }
    and every j in 0..departures.size {
      every i in 0..j { departures[i].0 <= departures[j].0 }
    }
    and every id in 0..board.schedule().size() {
      if board.shown_departure(id) >= ready { has_run(departures, id) }
    }
}

spec fn can_afford(course: Course, board: Board, terms: Terms, way: Reached, id: Int) -> Bool {
  can_ride(course, board, terms, way, id) and way.fare + board.schedule().fare(id) <= terms.budget
}

spec fn is_as_cheap(trails: [Trail], trail: Int, way: Reached) -> Bool {
  0 <= trail < trails.size
    and (trails[trail].fare, Int(trails[trail].leg_count)) <= (way.fare, way.leg_count)
}

spec fn Scan.has_ready(self, way: Reached) -> Bool {
  0 <= way.city < @cheapest.size
    and 0 <= way.next_stop < @cheapest[way.city].size
    and @cheapest[way.city][way.next_stop] is some(trail)
    and is_as_cheap(@trails, trail, way)
}

// Whether one of this Arrival's Trails, from position `first` on, is as good as `way`.
spec fn brings(trails: [Trail], arrival: Arrival, first: Int, way: Reached) -> Bool {
  arrival.city == way.city and arrival.ready <= way.ready and any i in 0..arrival.trails.size {
    i >= first
      and arrival.trails[i].0 == way.next_stop
      and is_as_cheap(trails, arrival.trails[i].1, way)
  }
}

spec fn Scan.keeps(self, way: Reached) -> Bool {
  @has_ready(way) or any arrival in @under_way.items() { brings(@trails, arrival, 0, way) }
}

spec fn Scan.beats(self, terms: Terms, way: Reached) -> Bool {
  @best is some(best)
    and is_as_good(terms.goal, best.arrives, best.trail.fare, best.trail.leg_count, way)
}

spec fn Scan.covers(self, course: Course, terms: Terms, way: Reached) -> Bool {
  if way.next_stop >= course.stops.size { @beats(terms, way) } else { @keeps(way) }
}

// The same, counting an Arrival that's still to be put under way.
spec fn Scan.covers_with(
  self,
  course: Course,
  terms: Terms,
  arrival: Arrival,
  way: Reached,
) -> Bool {
  if way.next_stop >= course.stops.size { return @beats(terms, way) }
  @has_ready(way) or brings(@trails, arrival, 0, way)
}

spec fn Scan.covers_trip(
  self,
  course: Course,
  board: Board,
  start: Position,
  terms: Terms,
  scanned: [(Minute, RunId)],
  legs: [RunId],
) -> Bool {
  way = follow_on(course, board, start, terms, legs) else return true
  if way.fare <= terms.budget and (legs.size == 0 or has_run(scanned, legs[legs.size - 1])) {
    @covers(course, terms, way)
  } else {
    true
  }
}

// A trip that ends with this run got to it by earlier ones, so its Trail was ready to be extended.
proof fn one_more_run(
  course: Course,
  board: Board,
  start: Position,
  terms: Terms,
  departures: [(Minute, RunId)],
  at: Int,
  before: Scan,
  after: Scan,
  legs: List<RunId>,
) {
  require 0 <= at < departures.size, lists_departures(board, start.ready, departures)
  require before.covers_trip(course, board, start, terms, departures[..at], legs)
  require if legs.size > 0 {
    before.covers_trip(course, board, start, terms, departures[..at], legs[..legs.size - 1])
  }

  require every arrival in before.under_way.items() { arrival.ready > departures[at].0 }
  require every way: Reached {
    if before.covers(course, terms, way) { after.covers(course, terms, way) }
  }

  require every way: Reached {
    if before.has_ready(way) and can_afford(course, board, terms, way, departures[at].1) {
      after.covers(course, terms, after_riding(course, board, terms, way, departures[at].1))
    }
  }

  claim after.covers_trip(course, board, start, terms, departures[..at + 1], legs)

  if legs.size > 0 and legs[legs.size - 1] == departures[at].1 {
    ends_in_order(course, board, start, terms, legs[..legs.size - 1])
  }
}

proof fn ends_in_order(course: Course, board: Board, start: Position, terms: Terms, legs: [RunId]) {
  claim if follow_on(course, board, start, terms, legs) is some(end) {
    end.ready >= start.ready
      and if legs.size > 0 {
        legs[legs.size - 1] < board.schedule().size()
          and start.ready <= board.shown_departure(legs[legs.size - 1]) < end.arrives <= end.ready
      }
  }
}
