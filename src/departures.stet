// The departure board, in local times.
import json { Json }
import time { Date }
import server/http { Request, SignedIn }
import server/verbs { Verbs }
import ./course { CityId, Money, RunId }
import ./delays { Board }
import ./race_time { Present, present }
import ./setup { Setup }
import ./state { database, Race }
import ./timetable { Vehicle }

pub fn add_routes(edit router: http.Router<Text>) { router.read("GET /races/:id/departures", list) }

// `departs` and `arrives` include the delay, once it's announced.
pub data Departure is Json {
  service: Text,
  kind: Vehicle,
  date: Date,
  from: Text,
  to: Text,
  departs: Text,
  arrives: Text,
  minutes: Int,
  delay_minutes: Int,
  fare: Money,
}

pub fn describe(setup: Setup, board: Board, id: RunId) -> Departure {
  run = board.expected(id)
  service = setup.timetable.services[run.service]
  Departure {
    service: service.name,
    kind: service.kind,
    date: Date.from_day_number(run.day),
    from: service.from,
    to: service.to,
    departs: setup.timetable.cities[run.from].local_time(run.departs),
    arrives: setup.timetable.cities[run.to].local_time(run.arrives),
    minutes: run.arrives - run.departs,
    delay_minutes: run.arrives - board.scheduled(id).arrives,
    fare: run.fare,
  }
}

// `date` is the local date on which the runs are meant to leave.
data Wanted is http.Query { date: Date, city: Text? }
data Departures is Json { departures: List<Departure> }

fn list(_: SignedIn<Text>, request: Request, id: Str, wanted: Wanted) -> Departures {
  now = present()
  database.read(request, state => {
    (race, setup) = state.race(id)
    city = wanted.city.map(name => setup.timetable.city_named(name, "city"))
    on_day(race, setup, now, wanted.date.day_number(), city)
  })
}

fn on_day(race: Race, setup: Setup, now: Present, day: Int, city: CityId?) -> Departures {
  board = race.board(setup, now)
  var departures = List<Departure>()
  for id in 0..board.run_count() {
    run = board.scheduled(id)
    if run.day == day and (city is none or city == run.from) {
      departures.push(describe(setup, board, id))
    }
  }

  Departures { departures }
}

pub proof fn departures_keep_secrets(
  race: Race,
  one: Setup,
  other: Setup,
  now: Present,
  day: Int,
  city: CityId?,
) {
  require one.looks_like(other, race.clock.minute_at(now.moment))

  claim if on_day(race, one, now, day, city) returns first
      and on_day(race, other, now, day, city) returns second {
    first == second
  }
}
