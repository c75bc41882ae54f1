// The departure board, in local times.
import json { Json }
import time { Date }
import server/http { Request, SignedIn }
import server/verbs { Verbs }
import ./course { CityId, Money, RunId }
import ./delays { Board, Schedule }
import ./race_time { Present, present }
import ./setup { Setup }
import ./state { database, Race }
import ./timetable { Vehicle }

pub fn add_routes(edit router: http.Router<Text>) { router.read("GET /races/:id/departures", list) }

// `departs` and `arrives` include the delay, once it's announced.
pub data Departure is Json {
  service: Text,
  kind: Vehicle,
  date: Date,
  from: Text,
  to: Text,
  departs: Text,
  arrives: Text,
  minutes: Int,
  delay_minutes: Int,
  fare: Money,
}

pub fn describe(setup: Setup, board: Board, id: RunId) -> Departure {
  claim id < board.schedule().size() and result.date.day_number() == board.schedule().day(id)

  run = board.expected(id)
  service = setup.timetable.services[run.service]
  Departure {
    service: service.name,
    kind: service.kind,
    date: Date.from_day_number(run.day),
    from: service.from,
    to: service.to,
    departs: setup.timetable.cities[run.from].local_time(run.departs),
    arrives: setup.timetable.cities[run.to].local_time(run.arrives),
    minutes: run.arrives - run.departs,
    delay_minutes: run.arrives - board.scheduled(id).arrives,
    fare: run.fare,
  }
}

// `date` is the local date on which the runs are meant to leave.
data Wanted is http.Query { date: Date, city: Text? }
pub data Departures is Json { departures: List<Departure> }

fn list(_: SignedIn<Text>, request: Request, id: Str, wanted: Wanted) -> Departures {
  now = present()
  database.read(request, state => {
    (race, setup) = state.race(id)
    city = wanted.city.map(name => setup.timetable.city_named(name, "city"))
    on_day(race, setup, now, wanted.date.day_number(), city)
  })
}

// Those of the first `count` runs that are meant to leave on this day, and from any city that's
// given.
pub spec fn runs_on(schedule: Schedule, day: Int, city: CityId?, count: Int) -> [Int] {
  claim every id in 0..count {
    if schedule.day(id) == day and city is none { result.has(id) }
  }

  range_list(0, count).filter(
    id => schedule.day(id) == day
      and (city is none or (city is some(from) and from == schedule.from(id)))
  )
}

pub spec fn are_lines_for(lines: [Departure], setup: Setup, board: Board, runs: [Int]) -> Bool {
  lines.size == runs.size and every at, id in runs {
    describe(setup, board, id) returns _ and lines[at] == describe(setup, board, id)
  }
}

pub fn on_day(race: Race, setup: Setup, now: Present, day: Int, city: CityId?) -> Departures {
  spec wanted = runs_on(setup.schedule, day, city, setup.schedule.size())
  claim are_lines_for(result.departures, setup, race.board(setup, now), wanted)

  board = race.board(setup, now)
  var departures = List<Departure>()
  for id in 0..board.run_count() {
    invariant are_lines_for(departures, setup, board, runs_on(setup.schedule, day, city, id))

    run = board.scheduled(id)
    if run.day == day and (city is none or city == run.from) {
      departures.push(describe(setup, board, id))
    }
  }

  Departures { departures }
}

pub proof fn departures_keep_secrets(
  race: Race,
  one: Setup,
  other: Setup,
  now: Present,
  day: Int,
  city: CityId?,
) {
  require one.looks_like(other, race.clock.minute_at(now.moment))

  claim if on_day(race, one, now, day, city) returns first
      and on_day(race, other, now, day, city) returns second {
    first == second
  }

  same_runs_on(one.schedule, other.schedule, day, city, one.schedule.size())
  prove every id in 0..one.schedule.size() {
    if describe(one, race.board(one, now), id) returns first
        and describe(other, race.board(other, now), id) returns second {
      first == second
    }
  }
}

proof fn same_runs_on(one: Schedule, other: Schedule, day: Int, city: CityId?, count: Int) {
  require one.has_runs_of(other)

  claim runs_on(one, day, city, count) == runs_on(other, day, city, count)
}
