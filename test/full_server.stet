// Fills the default room with the largest races, on the built server with 512 MB. After a restart,
// a traveler still has to finish, and a member to log in.
import exec
import json { Json }
import time
import web
import ./driver { enter, join, log_in, organize, poll, standings, start, stop }
import ./timetables { City, Leg, largest_race, service }

data Refusal is Json { message: Text }

// It lasts a day, which takes a real minute, and its one train takes 20 real seconds.
fn small_race(starts_at: Moment) -> Text {
  var train = service(0)
  train.departs = time.time_of_day(departure(starts_at))
  train.arrives = train.departs.plus(8h)
  train.arrival_day = if train.arrives < train.departs { 1 } else { 0 }
  json.object()
    .put("name", "A small race")
    .put("starts_at", "{starts_at}")
    .put("days", 1)
    .put("speed", 1_440)
    .put("purse", 1)
    .put("route", List.filled_by(2, i => "city {i}"))
    .object("delays", json.object().put("percent", 0))
    .put("cities", List.filled_by(2, i => City { name: "city {i}" }))
    .put("services", List.filled(1, train))
    .finish()
}

fn departure(starts_at: Moment) -> Moment { Moment.from_ms(starts_at.ms().round_up(60_000)) }

fn check_refused(organizer: web.Client) {
  call = web.Request { method: "POST", body: :json(small_race(Clock.now() + 1h)) }
  :response(reply) = organizer.send("/races", call) else panic("the server didn't answer")
  if reply.status != 409
      or json.decode<Refusal>(reply.full_body()).message
        != "The server has no room for this race." {
    panic("a race with no room wasn't refused")
  }
}

fn wait_for_status(player: web.Client, id: Str, status: Str) {
  _ = poll(
    "the traveler to move",
    () => standings(player, id),
    lines => { lines.any(line => line.status == status) },
  )
}

fn main() {
  memory_limit: List<exec.EnvVar> = [exec.EnvVar { name: "STET_MEMORY", value: "512M" }]
  var server = start(memory_limit)
  (ann, bo) = (join("ann"), join("bo"))
  large = List.filled_by(20, i => {
    organize(if i < 10 { ann } else { bo }, largest_race(Clock.now() + 24h, percent_late: 100))
  })

  check_refused(ann)
  stop(server, 60s)
  server = start(memory_limit)
  check_refused(ann)

  _ = ann.request("/races/{large[0]}", web.Request { method: "DELETE" })
  starts_at = Clock.now() + 10s
  id = organize(ann, small_race(starts_at))
  leg = Leg { service: "service 0", date: time.date(departure(starts_at)) }
  entry = json.object().put("traveler", "Fogg").put("itinerary", List.filled(1, leg)).finish()
  enter(ann, id, entry)

  wait_for_status(ann, id, "aboard")
  stop(server, 60s)
  server = start(memory_limit)
  wait_for_status(ann, id, "finished")
  log_in(ann, "ann")
  stop(server, 60s)
}
