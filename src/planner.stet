// Finds the earliest affordable arrival at the finish, or the cheapest, going only by the board.
//
// It's a connection scan: one pass over the runs in order of departure, which keeps the cheapest
// way to be ready in each city by now, for each number of stops visited. Anyone who's ready can
// wait, so a dearer way that got there sooner is no better for any later departure.
part proofs/planner

import ./course { Course, Minutes, Position, RunId }
import ./delays { Board }
import ./race_time { Minute }
import ./trips {
  Reached, after_taking, can_take, finish, finish_on, follow, is_as_good, keeps_to, standing_at,
}

pub data Route { legs: List<RunId>, arrives: Minute, fare: Int }

pub type Goal = soonest | cheapest

// Each change between two of a route's runs leaves `spare_minutes` beyond the transfer time.
// `avoided` has the positions of the services that it mayn't use.
pub data Terms {
  budget: Int,
  goal: Goal = :soonest,
  spare_minutes: Minutes = 0,
  avoided: Set<Int> = Set(),
}

// A way to get somewhere. `previous` is the position of the Trail that led to its last run. A scan
// can make millions of these, so the fields are narrow.
data Trail { fare: Int, leg_count: u32, run: u32, previous: u32 }

fn Trail.cost(self) -> (Int, u32) { (@fare, @leg_count) }

// The Trails that end with one run, each with the stop that it makes for next. They can't be used
// until their passengers have had time to transfer.
data Arrival { ready: Minute, city: Size, trails: List<(u32, u32)> }

fn is_sooner(one: Arrival, other: Arrival) -> Bool { one.ready < other.ready }

data Finish { arrives: Minute, trail: Trail }

// The lower, the better.
fn Finish.rank(self, goal: Goal) -> (Minute, (Int, u32)) {
  match goal {
    :soonest => (@arrives, @trail.cost())
    :cheapest => (0, @trail.cost())
  }
}

type Scan {
  trails: List<Trail>,
  cheapest: List<List<u32?>>,  // a position in `trails`, by city and then by next stop
  under_way: Heap<Arrival> = Heap(),
  best: Finish? = none,
  paths: ProofOnly<List<Path>>,  // the trip that each Trail stands for
}

// Returns none if `budget` pays for no route that finishes before the race closes. Of routes that
// arrive together it takes the cheapest, and then the one with the fewest legs.
pub fn earliest_arrival(course: Course, board: Board, start: Position, budget: Int) -> Route? {
  require 0 <= budget <= course.purse - start.spent

  // The route joins up, leaves each transfer time, visits the stops in order and keeps to the
  // budget.
  claim if result is some(route) {
    finish(course, board, start, budget, route.legs) is some(end)
      and end.arrives == route.arrives
      and end.fare == route.fare
  }

  // No other is better, and there's none only if no list of runs would do.
  claim every legs: List<RunId> {
    if finish(course, board, start, budget, legs) is some(other) {
      result is some(route)
        and (route.arrives, route.fare, route.legs.size)
          <= (other.arrives, other.fare, other.leg_count)
    }
  }

  terms = Terms { budget }
  prove every legs: List<RunId> {
    finish_on(course, board, start, terms, legs) == finish(course, board, start, budget, legs)
  } by {
    asks_nothing_more(course, board, start, terms, legs)
  }

  search(course, board, start, terms)
}

// Returns none if no route on these terms finishes before the race closes.
pub fn search(course: Course, board: Board, start: Position, terms: Terms) -> Route? {
  require terms.budget >= 0

  claim if result is some(route) {
    finish_on(course, board, start, terms, route.legs) is some(end)
      and end.arrives == route.arrives
      and end.fare == route.fare
  }

  claim every legs: List<RunId> {
    if finish_on(course, board, start, terms, legs) is some(other) {
      result is some(route)
        and is_as_good(terms.goal, route.arrives, route.fare, route.legs.size, other)
    }
  }

  if course.is_finished(start) { return Route { legs: [], arrives: start.ready, fare: 0 } }

  var scan = Scan(course, start)
  departures = departures_from(board, start.ready)
  for at, (departs, id) in departures {
    invariant scan.is_filed(if at == 0 { start.ready } else { departures[at - 1].0 })
    invariant every legs: List<RunId> {
      scan.covers_trip(course, board, start, terms, departures[..at], legs)
    }

    if terms.goal is :soonest and scan.best is some(best) and best.arrives <= departs { break }
    scan.admit_arrivals(departs)
    spec before = scan
    scan.ride(course, board, id, terms, proof_only(start))
    prove every legs: List<RunId> {
      scan.covers_trip(course, board, start, terms, departures[..at + 1], legs)
    } by {
      one_more_run(course, board, start, terms, departures, at, before, scan, legs)
    }
  }

  prove every legs: List<RunId> {
    if finish_on(course, board, start, terms, legs) is some(other) { scan.beats(terms, other) }
  } by {
    ends_in_order(course, board, start, terms, legs)
    same_trip(course, board, start, terms, legs)
  }

  scan.best_route()
}

// Delays change the order of departures, so they're sorted again for each scan.
fn departures_from(board: Board, ready: Minute) -> List<(Minute, RunId)> {
  claim lists_departures(board, ready, result)

  var departures = List<(Minute, RunId)>()
  for id in 0..board.run_count() {
    departs = board.expected(id).departs
    if departs >= ready { departures.push((departs, id)) }
  }

  departures.sort_by_int(((departs, _)) => departs)
  departures
}

fn Scan.new(course: Course, start: Position) -> Scan {
  claim result.is_filed(start.ready) and result.is_linked() and result.best is none
  claim result.paths == [Path { legs: [], end: standing_at(start) }]
  claim result.under_way.size == 0 and result.has_ready(standing_at(start))

  unreached: u32? = none
  var cheapest =
    List.filled(course.transfer_minutes.size, List.filled(course.stops.size, unreached))
  cheapest[start.city][start.next_stop] = 0
  Scan {
    trails: [Trail { fare: 0, leg_count: 0, run: 0, previous: 0 }],
    cheapest,
    paths: proof_only([Path { legs: [], end: standing_at(start) }]),
  }
}

fn Scan.improves(self, city: Size, next_stop: Size, trail: Trail) -> Bool {
  known = @cheapest[city][next_stop] else return true
  trail.cost() < @trails[known].cost()
}

fn Scan.admit_arrivals(edit self, now: Minute) {
  proved require @is_filed(now), is_heap(@under_way.items(), is_sooner)

  claim @is_filed(now) and is_heap(@under_way.items(), is_sooner)
  claim every arrival in @under_way.items() { arrival.ready > now }
  claim every way: Reached {
    if (old self).keeps(way) { @keeps(way) }
  }

  claim @trails == old @trails and @paths == old @paths and @best == old @best

  while @under_way.peek() is some(first) and first.ready <= now {
    invariant @is_filed(now) and is_heap(@under_way.items(), is_sooner)
    invariant every way: Reached {
      if (old self).keeps(way) { @keeps(way) }
    }

    arrival = @under_way.pop(is_sooner) else panic("it was just seen")
    for at, (next_stop, trail) in arrival.trails {
      invariant every way: Reached {
        if (old self).keeps(way) { @keeps(way) or brings(@trails, arrival, at, way) }
      }

      if @improves(arrival.city, next_stop, @trails[trail]) {
        @cheapest[arrival.city][next_stop] = trail
      }
    }
  }
}

// Extends every Trail that's ready to take this run.
fn Scan.ride(
  edit self,
  course: Course,
  board: Board,
  id: RunId,
  terms: Terms,
  start: ProofOnly<Position>,
) {
  proved require @is_filed(board.shown_departure(id)), @is_real(course, board, start, terms)
  proved require is_heap(@under_way.items(), is_sooner)

  claim @is_filed(board.shown_departure(id)) and is_heap(@under_way.items(), is_sooner)
  claim @is_real(course, board, start, terms)
  claim every way: Reached {
    if (old self).covers(course, terms, way) { @covers(course, terms, way) }
  }

  claim every way: Reached {
    if (old self).has_ready(way) and can_afford(course, board, terms, way, id) {
      @covers(course, terms, after_riding(course, board, terms, way, id))
    }
  }

  run = board.expected(id)
  if run.arrives > course.closes or terms.avoided.has(run.service) { return }

  ready = course.ready_after(run) + terms.spare_minutes
  var arrival = Arrival { ready, city: run.to, trails: [] }
  for stop in 0..course.stops.size {
    invariant every way: Reached {
      if way.next_stop < stop
          and (old self).has_ready(way)
          and can_afford(course, board, terms, way, id) {
        @covers_with(course, terms, arrival, after_riding(course, board, terms, way, id))
      }
    }

    previous = @cheapest[run.from][stop] else continue
    so_far = @trails[previous]
    fare = Int(so_far.fare) + run.fare
    if fare > terms.budget { continue }

    trail = Trail { fare, leg_count: so_far.leg_count + 1, run: u32(id), previous }
    next_stop = course.stop_after(stop, run.to)
    spec path = extended(course, board, terms, @paths[previous], id)
    if next_stop == course.stops.size {
      @offer(terms.goal, Finish { arrives: run.arrives, trail })
    } else if @improves(run.to, next_stop, trail) {
      arrival.trails.push((u32(next_stop), u32(@trails.size)))
      @trails.push(trail)
      @paths = proof_only(@paths + [path])
    }
  }

  if not arrival.trails.is_empty() { @under_way.push(arrival, is_sooner) }
}

fn Scan.offer(edit self, goal: Goal, candidate: Finish) {
  if @best is some(best) and best.rank(goal) <= candidate.rank(goal) { return }
  @best = candidate
}

fn Scan.best_route(self) -> Route? {
  proved require @is_linked()

  claim (result is none) == (@best is none)
  claim if result is some(route) and @best is some(best) {
    route.legs == legs_of(@paths, best.trail)
      and route.arrives == best.arrives
      and route.fare == best.trail.fare
  }

  best = try @best
  var legs = List<RunId>(), trail = best.trail
  while trail.leg_count > 0 {
    invariant legs_of(@paths, trail) + legs.reversed() == legs_of(@paths, best.trail)

    legs.push(trail.run)
    trail = @trails[trail.previous]
  }

  legs.reverse()
  Route { legs, arrives: best.arrives, fare: best.trail.fare }
}
