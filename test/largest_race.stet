// Runs the largest race that the limits allow on the built server, which is killed along the way.
//
// The timetable is a hard one to replan in. A tight shuttle between two cities covers all but the
// last stop, the finish is 90 days off, and every other service is a long ride to nowhere.
// A second race, of the same size, is as hard as can be for the planning desk. A third is
// the first with nothing late, and has 200 travelers for its standings.
import clock
import exec
import json { Json }
import settings
import tasks
import time { Date, TimeOfDay }
import web

pub data Login is Json { name: Text, password: Text }
data Joined is Json { token: Text }
pub data Created is Json { id: Text }
pub data City is Json { name: Text, zone: Text = "UTC", transfer_minutes: Int = 0 }
pub data Leg is Json { service: Text, date: Date }
data Instruction is Json { action: Text = "skip_stop", max_late_minutes: Int = 0 }
data Departure is Json { to: Text }
data Postcard is Json { message: Text, instruction: Text?, next_departure: Departure? }
data Postcards is Json { items: List<Postcard> }
data Standing is Json { aboard: Text?, leg: Departure? }
data Standings is Json { travelers: List<Standing> }
data Prospects is Json { id: Text, least_purse: Int }
data Quote is Json { fare: Int }
data Suggestions is Json { suggestions: List<Quote> }

pub data Service is Json {
  name: Text,
  kind: Text = "train",
  from: Text,
  to: Text,
  departs: TimeOfDay,
  arrives: TimeOfDay,
  arrival_day: Int,
  days: List<Text> = ["mon", "tue", "wed", "thu", "fri", "sat", "sun"],
  fare: Int = 1,
}

const shuttles = 28

pub fn service(number: Int) -> Service {
  (to, arrival_day) = if number < shuttles {
    (1 - number % 2, 0)
  } else if number == shuttles {
    (2, 90)
  } else {
    (3 + number % 197, 50)
  }

  departs = TimeOfDay.from_ms_since_midnight(number * 600_000)
  Service {
    name: "service {number}",
    from: "city {number % 2}",
    to: "city {to}",
    departs,
    arrives: departs.plus(10m),
    arrival_day,
  }
}

pub fn largest_race(starts_at: Moment, percent_late: Int) -> Text {
  json.object()
    .put("name", "The largest race")
    .put("starts_at", "{starts_at}")
    .put("days", 100)
    .put("speed", 86_400)
    .put("purse", 1_000_000_000)
    .put("route", List.filled_by(30, i => "city {if i <= shuttles { i % 2 } else { 2 }}"))
    .put("seed", "largest")
    .object("delays", json.object().put("percent", percent_late).put("max_minutes", 9))
    .put("cities", List.filled_by(200, i => City { name: "city {i}" }))
    .put("services", List.filled_by(1_000, i => service(i)))
    .finish()
}

// A shuttle between cities 1 and 2 calls at a hub, city 0, which is so reached with any number of
// stops behind. From there, ten ever cheaper services reach the finish late in the race, and all
// the rest go to cities whose transfers never end.
fn hub_service(number: Int) -> Service {
  usual = Service { ..service(number), from: "city 0", arrival_day: 0 }
  if number < 57 {
    calls = [1, 0, 2, 0, 1]
    Service { ..usual, from: "city {calls[number % 4]}", to: "city {calls[number % 4 + 1]}" }
  } else if number < 67 {
    Service { ..usual, to: "city 3", arrival_day: 99, fare: 100 - number }
  } else {
    Service { ..usual, to: "city {4 + number % 196}", arrival_day: 1 }
  }
}

fn hub_race() -> Text {
  json.object()
    .put("name", "The hardest race to plan")
    .put("starts_at", "2999-01-01T00:00:00Z")
    .put("days", 100)
    .put("purse", 1_000_000_000)
    .put("route", List.filled_by(30, i => "city {if i < 29 { 1 + i % 2 } else { 3 }}"))
    .put("cities", List.filled_by(200, i => City {
      name: "city {i}",
      transfer_minutes: if i < 4 { 0 } else { 1_000_000 },
    }))
    .put("services", List.filled_by(1_000, i => hub_service(i)))
    .finish()
}

fn promptly<T, E>(call: fn() -> T fails E) -> T {
  began = Clock.monotonic()
  answer = call()
  if Clock.monotonic() - began > 5s { panic("a call took over 5 seconds") }
  answer
}

fn check_desk(api: web.Client) {
  created = promptly(() => api.post_json<Prospects>("/races", hub_race()))
  if created.least_purse != 91 { panic("the least purse is wrong") }

  race = created.id
  reply = promptly(() => api.post_json<Suggestions>("/races/{race}/suggestions", `{"limit":10}`))
  if reply.suggestions.map(quote => quote.fare) != List.filled_by(10, i => 100 - i) {
    panic("the suggestions are wrong")
  }

  // That's more searches than there's room for, so some have to wait.
  shown = tasks.map_index(4, _ => promptly(() => api.get_json<Prospects>("/races/{race}")))
  if shown.any(prospects => prospects != created) { panic("the least purse has changed") }
}

fn entry(date: Date) -> Text {
  json.object()
    .put("traveler", "Fogg")
    .put("itinerary", List.filled_by(shuttles + 1, i => Leg { service: "service {i}", date }))
    .put("if_missed", List.filled(5, Instruction {}))
    .finish()
}

fn enter(player: web.Client, id: Str, starts_at: Moment) {
  _ = player.request("/races/{id}/entry", web.Request {
    method: "PUT",
    body: :json(entry(time.date(starts_at + 24h))),
  })
}

pub fn join(name: Str) -> web.Client {
  url = settings.url("URL") else panic("URL isn't set")
  var api = web.Client { site: web.site(url) }
  login = Login { name, password: "a long password" }
  token = api.post_json<Joined>("/join", json.encode(login)).token
  api.auth = web.bearer_from_secret(copy token, url)
  api
}

fn check_standings(api: web.Client) {
  players = List.filled_by(200, i => join("player{i}"))
  starts_at = Clock.now() + 15s
  id = api.post_json<Created>("/races", largest_race(starts_at, percent_late: 0)).id
  for player in players { enter(player, id, starts_at) }

  // The last leg takes 90 days, so they're all aboard it at once.
  for _ in 0..600 {
    lines = promptly(() => api.get_json<Standings>("/races/{id}/standings")).travelers
    if lines.any(line => (line.aboard is none) != (line.leg is none)) {
      panic("a leg is missing, or gives away a plan")
    }

    if lines.count(line => line.leg?.to == "city 2") == 200 { return }
    _ = clock.sleep_until(Clock.now() + 100ms)
  }

  panic("the travelers never boarded their last leg")
}

// Starts the server, and waits until it says that it's ready.
pub fn start(variables: List<exec.EnvVar> = []) -> exec.Child {
  program = settings.program("PROGRAM") else panic("PROGRAM isn't set")
  options = exec.Start {
    output: :pipe,
    error: :inherit,
    settings: variables,
    overrides: exec.any_environment(),
  }

  :started(server) = exec.start(program, options) else panic("the server didn't start")
  if Exec.stream(server, :output)?.next() is none { panic("the server didn't start") }
  server
}

// Returns the postcards so far, once one of them is the one that's wanted.
fn wait_for_postcard(api: web.Client, id: Str, is_wanted: fn(Postcard) -> Bool) -> List<Postcard> {
  for _ in 0..600 {
    cards = api.get_json<Postcards>("/races/{id}/postcards?limit=200").items
    if cards.any(is_wanted) { return cards }
    _ = clock.sleep_until(Clock.now() + 100ms)
  }

  panic("the postcard never came")
}

fn main() {
  var server = start()
  api = join("ann")

  starts_at = Clock.now() + 10s
  id = api.post_json<Created>("/races", largest_race(starts_at, percent_late: 100)).id
  enter(api, id, starts_at)

  earlier = wait_for_postcard(api, id, card => card.instruction is not none)

  _ = exec.stop(server, :kill, 0s)
  server = start()
  later = wait_for_postcard(api, id, card => card.next_departure?.to == "city 2")
  if later[..earlier.size] != earlier { panic("a postcard was lost or changed") }

  check_desk(api)
  check_standings(api)

  if exec.stop(server, :term, 10s) is not :exited(0) { panic("the server didn't stop cleanly") }
}
