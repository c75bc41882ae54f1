// How the scripts in this folder run the built server and call it. This file isn't a script.
import clock
import exec
import json { Json }
import settings
import web

data Login is Json { name: Text, password: Text = "a long password" }
data Joined is Json { token: Text }
data Created is Json { id: Text }
pub data Departure is Json { to: Text }
pub data Standing is Json { status: Text, aboard: Text?, leg: Departure? }
data Standings is Json { travelers: List<Standing> }

// Starts the server, and waits until it says that it's ready.
pub fn start(variables: List<exec.EnvVar> = []) -> exec.Child {
  program = settings.program("PROGRAM") else panic("PROGRAM isn't set")
  options = exec.Start {
    output: :pipe,
    error: :inherit,
    settings: variables,
    overrides: exec.any_environment(),
  }

  :started(server) = exec.start(program, options) else panic("the server didn't start")
  if Exec.stream(server, :output)?.next() is none { panic("the server didn't start") }
  server
}

pub fn stop(server: exec.Child, grace: Duration = 10s) {
  if exec.stop(server, :term, grace) is not :exited(0) { panic("the server didn't stop cleanly") }
}

pub fn join(name: Str) -> web.Client {
  url = settings.url("URL") else panic("URL isn't set")
  var api = web.Client { site: web.site(url) }
  token = api.post_json<Joined>("/join", json.encode(Login { name })).token
  api.auth = web.bearer_from_secret(copy token, url)
  api
}

pub fn log_in(api: web.Client, name: Str) {
  _ = api.post_json<Joined>("/login", json.encode(Login { name }))
}

// Returns the race's id.
pub fn organize(organizer: web.Client, race: Str) -> Text {
  organizer.post_json<Created>("/races", race).id
}

pub fn enter(player: web.Client, id: Str, entry: Str) {
  _ = player.request("/races/{id}/entry", web.Request { method: "PUT", body: :json(entry) })
}

pub fn standings(member: web.Client, id: Str) -> List<Standing> {
  member.get_json<Standings>("/races/{id}/standings").travelers
}

pub fn promptly<T, E>(call: fn() -> T fails E) -> T {
  began = Clock.monotonic()
  answer = call()
  if Clock.monotonic() - began > 5s { panic("a call took over 5 seconds") }
  answer
}

// Fetches ten times a second, and returns the first answer that's wanted. It gives up after 600.
pub fn poll<T, E>(wanted: Literal, fetch: fn() -> T fails E, is_wanted: fn(T) -> Bool) -> T {
  for _ in 0..600 {
    answer = fetch()
    if is_wanted(answer) { return answer }
    _ = clock.sleep_until(Clock.now() + 100ms)
  }

  panic("gave up waiting for {wanted}")
}
