// Small random races, crowded enough that ties, tight transfers and empty purses are common.
import random
import ./course { CityId, Course, Run }
import ./delays { Delay, Schedule }

// A run's `service` is its position in both lists.
pub data World { course: Course, runs: List<Run>, delays: List<Delay?> }

const city_count = 4

fn another_city(edit rng: random.Rng, city: CityId) -> CityId {
  (city + rng.between(1, city_count - 1)) % city_count
}

pub fn World.new(edit rng: random.Rng, run_count: Int) -> World {
  var runs = List<Run>(), delays = List<Delay?>()
  for service in 0..run_count {
    (from, departs) = (rng.below(city_count), rng.below(40))
    (to, arrives) = (another_city(edit rng, from), departs + rng.between(1, 6))
    runs.push(Run { service, day: 0, from, to, departs, arrives, fare: rng.below(6) })
    delay = Delay {
      minutes: rng.between(1, 8),
      announced_at: rng.between(departs - 8, arrives - 1),
    }

    delays.push(if rng.chance(0.4) { delay } else { none })
  }

  var stops = List<CityId>()
  for _ in 0..rng.between(1, 4) { stops.push(another_city(edit rng, stops.last() else 0)) }
  course = Course {
    transfer_minutes: List.filled_by(city_count, _ => rng.below(4)),
    origin: 0,
    stops,
    purse: rng.below(25),
    opens: 0,
    closes: 40,
    skip_penalty: 10,
  }

  World { course, runs, delays }
}

pub fn World.schedule(self) -> Schedule { Schedule(@runs, run => @delays[run.service]) }

// The runs as they're known at `now`, worked out without a Board.
pub fn World.runs_known_at(self, now: Int) -> List<Run> {
  @runs.map(run => {
    delay = @delays[run.service] else return run
    if delay.announced_at > now { return run }
    has_left = delay.announced_at > run.departs
    Run {
      ..run,
      departs: run.departs + if has_left { 0 } else { delay.minutes },
      arrives: run.arrives + delay.minutes,
    }
  })
}

pub data Trip { legs: List<Size> = [], city: Size, ready: Int, arrives: Int = 0, fare: Int = 0 }

// A slow model, which lists every way to go on from `trip` through `stops` before the race closes.
pub fn every_trip(
  course: Course,
  runs: [Run],
  trip: Trip,
  stops: [CityId],
  budget: Int,
) -> List<Trip> {
  if stops.is_empty() { return [trip] }
  var trips = List<Trip>()
  for id, run in runs {
    if run.from != trip.city or run.departs < trip.ready { continue }
    if run.arrives > course.closes or trip.fare + run.fare > budget { continue }
    longer = Trip {
      legs: trip.legs + [id],
      city: run.to,
      ready: run.arrives + course.transfer_minutes[run.to],
      arrives: run.arrives,
      fare: trip.fare + run.fare,
    }

    left = if stops[0] == run.to { stops[1..] } else { stops }
    trips.append(every_trip(course, runs, longer, left, budget))
  }

  trips
}
