// Finds the earliest affordable arrival at the finish, going only by what's on the board.
//
// It's a connection scan: one pass over the runs in order of departure, which keeps the cheapest
// way to be ready in each city by now, for each number of stops visited. Anyone who's ready can
// wait, so a dearer way that got there sooner is no better for any later departure.
part proofs/planner

import ./course { Course, Position, RunId }
import ./delays { Board }
import ./race_time { Minute }
import ./trips { Reached, after_taking, can_take, finish, follow, standing_at }

pub data Route { legs: List<RunId>, arrives: Minute, fare: Int }

// A way to get somewhere. `previous` is the position of the Trail that led to its last run. A scan
// can make millions of these, so the fields are narrow.
data Trail { fare: u32, leg_count: u32, run: u32, previous: u32 }

fn Trail.cost(self) -> (u32, u32) { (@fare, @leg_count) }

// The Trails that end with one run, each with the stop that it makes for next. They can't be used
// until their passengers have had time to transfer.
data Arrival { ready: Minute, city: Size, trails: List<(u32, u32)> }

fn is_sooner(one: Arrival, other: Arrival) -> Bool { one.ready < other.ready }

data Finish { arrives: Minute, trail: Trail }

type Scan {
  trails: List<Trail>,
  cheapest: List<List<u32?>>,  // a position in `trails`, by city and then by next stop
  under_way: Heap<Arrival> = Heap(),
  best: Finish? = none,
  paths: ProofOnly<List<Path>>,  // the trip that each Trail stands for
}

// Returns none if `budget` pays for no route that finishes before the race closes. Of routes that
// arrive together it takes the cheapest, and then the one with the fewest legs.
pub fn earliest_arrival(course: Course, board: Board, start: Position, budget: Int) -> Route? {
  require 0 <= budget <= course.purse - start.spent

  // The route joins up, leaves each transfer time, visits the stops in order and keeps to the
  // budget.
  claim if result is some(route) {
    finish(course, board, start, budget, route.legs) is some(end)
      and end.arrives == route.arrives
      and end.fare == route.fare
  }

  // No other is better, and there's none only if no list of runs would do.
  claim every legs: List<RunId> {
    if finish(course, board, start, budget, legs) is some(other) {
      result is some(route)
        and (route.arrives, route.fare, route.legs.size)
          <= (other.arrives, other.fare, other.leg_count)
    }
  }

  if course.is_finished(start) { return Route { legs: [], arrives: start.ready, fare: 0 } }

  var scan = Scan(course, start)
  departures = departures_from(board, start.ready)
  for at, (departs, id) in departures {
    invariant scan.is_filed(if at == 0 { start.ready } else { departures[at - 1].0 })
    invariant every legs: List<RunId> {
      scan.covers_trip(course, board, start, budget, departures[..at], legs)
    }

    if scan.best is some(best) and best.arrives <= departs { break }
    scan.admit_arrivals(departs)
    spec before = scan
    scan.ride(course, board, id, budget, proof_only(start))
    prove every legs: List<RunId> {
      scan.covers_trip(course, board, start, budget, departures[..at + 1], legs)
    } by {
      one_more_run(course, board, start, budget, departures, at, before, scan, legs)
    }
  }

  prove every legs: List<RunId> {
    if finish(course, board, start, budget, legs) is some(other) { scan.beats(other) }
  } by {
    ends_in_order(course, board, start, legs)
  }

  scan.best_route()
}

// Delays change the order of departures, so they're sorted again for each scan.
fn departures_from(board: Board, ready: Minute) -> List<(Minute, RunId)> {
  claim lists_departures(board, ready, result)

  var departures = List<(Minute, RunId)>()
  for id in 0..board.run_count() {
    departs = board.expected(id).departs
    if departs >= ready { departures.push((departs, id)) }
  }

  departures.sort_by_int(((departs, _)) => departs)
  departures
}

fn Scan.new(course: Course, start: Position) -> Scan {
  claim result.is_filed(start.ready) and result.is_linked() and result.best is none
  claim result.paths == [Path { legs: [], end: standing_at(start) }]
  claim result.under_way.size == 0 and result.has_ready(standing_at(start))

  unreached: u32? = none
  var cheapest =
    List.filled(course.transfer_minutes.size, List.filled(course.stops.size, unreached))
  cheapest[start.city][start.next_stop] = 0
  Scan {
    trails: [Trail { fare: 0, leg_count: 0, run: 0, previous: 0 }],
    cheapest,
    paths: proof_only([Path { legs: [], end: standing_at(start) }]),
  }
}

fn Scan.improves(self, city: Size, next_stop: Size, trail: Trail) -> Bool {
  known = @cheapest[city][next_stop] else return true
  trail.cost() < @trails[known].cost()
}

fn Scan.admit_arrivals(edit self, now: Minute) {
  proved require @is_filed(now), is_heap(@under_way.items(), is_sooner)

  claim @is_filed(now) and is_heap(@under_way.items(), is_sooner)
  claim every arrival in @under_way.items() { arrival.ready > now }
  claim every way: Reached {
    if (old self).keeps(way) { @keeps(way) }
  }

  claim @trails == old @trails and @paths == old @paths and @best == old @best

  while @under_way.peek() is some(first) and first.ready <= now {
    invariant @is_filed(now) and is_heap(@under_way.items(), is_sooner)
    invariant every way: Reached {
      if (old self).keeps(way) { @keeps(way) }
    }

    arrival = @under_way.pop(is_sooner) else panic("it was just seen")
    for at, (next_stop, trail) in arrival.trails {
      invariant every way: Reached {
        if (old self).keeps(way) { @keeps(way) or brings(@trails, arrival, at, way) }
      }

      if @improves(arrival.city, next_stop, @trails[trail]) {
        @cheapest[arrival.city][next_stop] = trail
      }
    }
  }
}

// Extends every Trail that's ready to take this run.
fn Scan.ride(
  edit self,
  course: Course,
  board: Board,
  id: RunId,
  budget: Int,
  start: ProofOnly<Position>,
) {
  proved require @is_filed(board.shown_departure(id)), @is_real(course, board, start, budget)
  proved require is_heap(@under_way.items(), is_sooner)

  claim @is_filed(board.shown_departure(id)) and is_heap(@under_way.items(), is_sooner)
  claim @is_real(course, board, start, budget)
  claim every way: Reached {
    if (old self).covers(course, way) { @covers(course, way) }
  }

  claim every way: Reached {
    if (old self).has_ready(way) and can_afford(course, board, budget, way, id) {
      @covers(course, after_taking(course, board, way, id))
    }
  }

  run = board.expected(id)
  if run.arrives > course.closes { return }

  var arrival = Arrival { ready: course.ready_after(run), city: run.to, trails: [] }
  for stop in 0..course.stops.size {
    invariant every way: Reached {
      if way.next_stop < stop
          and (old self).has_ready(way)
          and can_afford(course, board, budget, way, id) {
        @covers_with(course, arrival, after_taking(course, board, way, id))
      }
    }

    previous = @cheapest[run.from][stop] else continue
    so_far = @trails[previous]
    fare = Int(so_far.fare) + run.fare
    if fare > budget { continue }

    trail = Trail { fare: u32(fare), leg_count: so_far.leg_count + 1, run: u32(id), previous }
    next_stop = course.stop_after(stop, run.to)
    spec path = extended(course, board, @paths[previous], id)
    if next_stop == course.stops.size {
      @offer(Finish { arrives: run.arrives, trail })
    } else if @improves(run.to, next_stop, trail) {
      arrival.trails.push((u32(next_stop), u32(@trails.size)))
      @trails.push(trail)
      @paths = proof_only(@paths + [path])
    }
  }

  if not arrival.trails.is_empty() { @under_way.push(arrival, is_sooner) }
}

fn Scan.offer(edit self, candidate: Finish) {
  if @best is some(best)
      and (best.arrives, best.trail.cost()) <= (candidate.arrives, candidate.trail.cost()) {
    return
  }

  @best = candidate
}

fn Scan.best_route(self) -> Route? {
  proved require @is_linked()

  claim (result is none) == (@best is none)
  claim if result is some(route) and @best is some(best) {
    route.legs == legs_of(@paths, best.trail)
      and route.arrives == best.arrives
      and route.fare == best.trail.fare
  }

  best = try @best
  var legs = List<RunId>(), trail = best.trail
  while trail.leg_count > 0 {
    invariant legs_of(@paths, trail) + legs.reversed() == legs_of(@paths, best.trail)

    legs.push(trail.run)
    trail = @trails[trail.previous]
  }

  legs.reverse()
  Route { legs, arrives: best.arrives, fare: best.trail.fare }
}
