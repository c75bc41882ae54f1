import random
import ./course { Run }
import ./delays { Delay, Schedule }
import ./worlds { Trip, World, every_trip }

// From city 0 to city 2, by way of city 1.
const line = Course {
  transfer_minutes: [5, 5, 5],
  origin: 0,
  stops: [1, 2],
  purse: 100,
  opens: 0,
  closes: 999,
  skip_penalty: 0,
}

fn hop(from: Size, departs: Minute, arrives: Minute, fare: Int) -> Run {
  Run { service: 0, day: 0, from, to: from + 1, departs, arrives, fare }
}

test "it saves money early on, if that buys an earlier finish" {
  runs = [hop(0, 0, 10, 9), hop(0, 0, 40, 1), hop(1, 50, 60, 9), hop(1, 50, 500, 1)]
  schedule = Schedule(runs, _ => none)
  board = schedule.board_at(0)
  expect earliest_arrival(line, board, line.start(), 10)
    == Route { legs: [1, 2], arrives: 60, fare: 10 }
  expect earliest_arrival(line, board, line.start(), 9)
    == Route { legs: [1, 3], arrives: 500, fare: 2 }
  expect earliest_arrival(line, board, line.start(), 1) is none
}

test "it counts on a late connection only once the delay is announced" {
  runs = [hop(0, 10, 20, 1), hop(1, 24, 30, 1), hop(1, 90, 99, 1)]
  schedule = Schedule(runs, run => if run.departs == 24 {
    Delay { minutes: 1, announced_at: 5 }
  } else {
    none
  })

  start = Position { ..line.start(), ready: 5 }
  expect earliest_arrival(line, schedule.board_at(4), start, 9)?.arrives == 99
  expect earliest_arrival(line, schedule.board_at(5), start, 9)?.arrives == 31
}

// Returns whether there was a route.
fn compare_with_model(seed: Int) -> Bool {
  var rng = random.new(seed)
  world = World(edit rng, 45)
  (course, schedule, now) = (world.course, world.schedule(), rng.below(15))
  next_stop = rng.below(course.stops.size)
  start = Position { city: rng.below(4), ready: now, next_stop, spent: 0 }
  budget = rng.between(0, course.purse)

  from = Trip { city: start.city, ready: now }
  trips = every_trip(course, world.runs_known_at(now), from, course.stops[next_stop..], budget)
  route = earliest_arrival(course, schedule.board_at(now), start, budget) else {
    expect trips.is_empty()
    return false
  }

  expect trips.any(
    trip => (trip.legs, trip.arrives, trip.fare) == (route.legs, route.arrives, route.fare)
  )
  expect trips.all(
    trip => (trip.arrives, trip.fare, trip.legs.size)
      >= (route.arrives, route.fare, route.legs.size)
  )
  true
}

test "it finds the best of every possible trip" (seed: Int) { _ = compare_with_model(seed) }

test "the model is compared both where there's a route and where there's none" {
  expect 300 < List.filled_by(1000, seed => compare_with_model(seed)).count(found => found) < 900
}

test "a change leaves the spare minutes, but the first boarding and the finish need none" {
  schedule = Schedule([hop(0, 0, 10, 1), hop(1, 22, 999, 1)], _ => none)
  board = schedule.board_at(0)
  expect search(line, board, line.start(), Terms { budget: 2, spare_minutes: 7 })?.arrives == 999
  expect search(line, board, line.start(), Terms { budget: 2, spare_minutes: 8 }) is none
}

test "it keeps off the services that are avoided" {
  runs = [hop(0, 0, 10, 1), Run { ..hop(1, 20, 30, 1), service: 7 }, hop(1, 20, 40, 1)]
  schedule = Schedule(runs, _ => none)
  terms = Terms { budget: 2, avoided: Set.of([7]) }
  expect search(line, schedule.board_at(0), line.start(), terms)?.legs == [0, 2]
}

test "the cheapest route may leave after the soonest has arrived" {
  runs = [hop(0, 0, 10, 5), hop(1, 20, 30, 5), hop(0, 40, 50, 4), hop(1, 60, 70, 5)]
  schedule = Schedule(runs, _ => none)
  expect search(line, schedule.board_at(0), line.start(), Terms { budget: 99, goal: :cheapest })
    == Route { legs: [2, 3], arrives: 70, fare: 9 }
}
