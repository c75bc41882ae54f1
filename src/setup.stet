// What an organizer sends, and the setup that's made from it, which never changes afterward.
import error
import json { Json }
import ./course { CityId, Course, Minutes, Money, Name }
import ./delays { Odds, Schedule, SealedSeed, Seed }
import ./race_time { RaceClock, Speed, StartTime, minutes_per_day }
import ./refusals { invalid }
import ./timetable { Cities, Services, Timetable }

pub type Days = Int where 1 <= it <= 100
pub type CityList = List<Name> where 2 <= it.size <= 30

pub data NewRace is Json {
  name: Name,
  starts_at: StartTime,
  days: Days,
  speed: Speed = 1,
  purse: Money,
  route: CityList,
  skip_penalty_minutes: Minutes?? = none,  // It may be left out, but not null.
  delays: Odds = Odds {},
  seed: Seed? = none,
  cities: Cities,
  services: Services,
}

// The runs are saved along with the timetable that they came from, so that a new release's time
// zone rules can't move a train in a race that's under way.
pub data Setup {
  timetable: Timetable,
  course: Course,
  schedule: Schedule,
  odds: Odds,
  seed: SealedSeed,
  organizer_chose_seed: Bool,
}

// The two differ only in what's still secret at `now`: the seed, and delays that aren't announced.
pub spec fn Setup.looks_like(self, other: Setup, now: Int) -> Bool {
  identical(other, Setup { ..self, schedule: other.schedule, seed: other.seed })
    and @schedule.looks_like(other.schedule, now)
    and @seed.looks_like(other.seed, now)
}

// The two differ only in their seeds and their delays, announced or not.
pub spec fn Setup.has_timetable_of(self, other: Setup) -> Bool {
  identical(other, Setup { ..self, schedule: other.schedule, seed: other.seed })
    and @schedule.has_runs_of(other.schedule)
}

// The room that the race takes on the server.
pub fn Setup.size(self) -> Size {
  @timetable.services.size * ((@course.closes - @course.opens) / minutes_per_day)
}

// What the planning desk goes by.
pub fn Setup.without_delays(self) -> Setup {
  Setup { ..self, schedule: @schedule.without_delays() }
}

pub fn NewRace.clock(self) -> RaceClock { RaceClock { starts_at: @starts_at, speed: @speed } }

// A course names each city by its position in the organizer's list.
pub spec fn NewRace.is_laid_out_as(self, course: Course) -> Bool {
  route = [course.origin] + course.stops
  course.purse == @purse
    and if @skip_penalty_minutes is some(sent) {
      sent == course.skip_penalty
    } else {
      course.skip_penalty == course.closes - course.opens
    }
    and 0 <= course.opens * 60_000 - @starts_at.ms() < 60_000
    and course.closes - course.opens == @days * 24 * 60
    and course.transfer_minutes.size == @cities.size
    and every id, city in @cities { course.transfer_minutes[id] == city.transfer_minutes }
    and route.size == @route.size
    and every at, name in @route { @cities.get(route[at])?.name == name }
}

// `fresh_seed` is used unless the organizer chose one.
pub fn NewRace.set_up(self, fresh_seed: Seed) -> Setup {
  claim if succeeds {
    result.course.opens == @clock().first_minute()
      and result.schedule.is_quiet_before(result.course.opens)
  }

  // The race runs by the numbers that its organizer sent.
  claim if succeeds {
    @is_laid_out_as(result.course)
      and identical(result.timetable.cities, @cities)
      and identical(result.timetable.services, @services)
      and result.odds == @delays
  }

  claim if succeeds {
    every id in 0..result.schedule.size() { result.timetable.lists(result.schedule.scheduled(id)) }
  }

  claim if succeeds and result.size() returns size { size == @services.size * @days }

  // The seed stays sealed up to the closing minute.
  claim if succeeds { result.seed.open_at(result.course.closes) is none }

  timetable = Timetable { cities: @cities, services: @services }
  course = @course(timetable)
  runs = timetable.runs(course.opens, course.closes)
  seed = @seed else fresh_seed
  Setup {
    timetable,
    course,
    schedule: Schedule(runs, run => @delays.draw(seed, run, course.opens)),
    odds: @delays,
    seed: SealedSeed(seed, until: course.closes),
    organizer_chose_seed: @seed is not none,
  }
}

fn NewRace.course(self, timetable: Timetable) -> Course {
  var route = List<CityId>()
  for index, name in @route {
    city = timetable.city_named(name, "route[{index}]")
    if route.last() == city { fail invalid("route[{index}]", "repeats the city before it") }
    route.push(city)
  }

  (opens, length) = (@clock().first_minute(), @days * minutes_per_day)
  skip_penalty = if @skip_penalty_minutes is some(sent) {
    error.check_field("skip_penalty_minutes", sent, "is null")
  } else {
    length
  }

  Course {
    transfer_minutes: @cities.map(city => city.transfer_minutes),
    origin: route[0],
    stops: route[1..],
    purse: @purse,
    opens,
    closes: opens + length,
    skip_penalty,
  }
}
