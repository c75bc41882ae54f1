// These tests run the real server on a simulated network, disk and clock.
import json
import tasks
import time
import server/access_test { Customer }
import server/request_search
import server/scenarios {
  Reply, TestClient, anonymous, becomes_true, day, kill, move_clock, run_command, set_disk_fault,
  start, stored_rows, wait,
}
import server/two_worlds
import ./course { Minutes, Money }
import ./day_trips {
  Late, day_plan, day_trip, desk_trip, short_trip, with_late, without_evening, without_later,
}
import ./race_time { Speed }
import ./round_trips { lenient_round_trip, round_plan, round_trip, tight_round_trip }
import ./scenes { dash, leave, log_in, organize, plan, sign_up, stormy_dash, twin_dashes }
import ./setup { Days, NewRace }

fn with_server(scenario: fn()) { scenarios.run(main, scenario) }

fn moment(text: Str) -> Moment { time.parse(text) else panic("that's a time") }

test "a member can set up a race, which others can see after a restart" with scenarios {
  with_server(() => {
    expect anonymous().post("/races", dash).status() == 401
    (race, ann) = (organize(sign_up("olga")), sign_up("ann"))
    kill()
    start([])
    expect ann.get("/races").text_at("items.0.name") == "Channel Dash"
    shown = ann.get(race)
    expect shown.text_at("phase") == "open" and shown.int_at("services.size") == 4
    expect shown.json_at("route") == `["Dover","Paris","Rome"]`
    expect ann.get("/races/unknown").status() == 404
  })
}

test "a race is saved with the numbers that were sent, and closes by them" (
  days: Days,
  speed: Speed,
  purse: Money,
  penalty: Minutes,
) with scenarios {
  with_server(() => {
    olga = sign_up("olga")
    sent = dash
      .replace(`"skip_penalty_minutes":600`, "\"skip_penalty_minutes\":{penalty}")
      .replace(`"days":3,"purse":200`, "\"days\":{days},\"speed\":{speed},\"purse\":{purse}")
    race = organize(olga, sent)
    (shown, starts_at) = (olga.get(race), moment("2027-03-01T10:00:00Z"))
    expect shown.int_at("purse") == purse and shown.int_at("skip_penalty_minutes") == penalty
    expect shown.int_at("speed") == speed
    expect moment(shown.text_at("closes_at")) == starts_at + day * days

    // The closing minute is part of the race. A session doesn't last as long as a race can.
    move_clock(starts_at + (day * days + 1m) / speed - 10s - Clock.now())
    ann = sign_up("ann")
    wait(5s)
    expect ann.get(race).text_at("phase") != "over"
    wait(10s)
    expect ann.get(race).text_at("phase") == "over"
  })
}

test "a race that makes no sense is refused, with the field at fault" with scenarios {
  with_server(() => {
    olga = sign_up("olga")
    for (right, wrong, field) in [
      ("2027-03-01T10", "2027-03-01T08", "starts_at"),
      ("2027-03-01T10", "9999-12-31T10", "starts_at"),
      ("Europe/London", "Europe/Atlantis", "cities[0].zone"),
      (`"Paris","Rome"]`, `"Paris","Paris"]`, "route[2]"),
      (`["Dover"`, `["Deal"`, "route[0]"),
      (`"12:30"`, `"10:30"`, "services[0].arrives"),
      (`"12:30"`, `"12:30:20"`, "services[0].arrives"),
      (`"fare":20`, `"fare":-20`, "services[0].fare"),
      (":600", ":null", "skip_penalty_minutes"),
      (":600", ":-1", "skip_penalty_minutes"),
    ] {
      reply = olga.post("/races", dash.replace(right, wrong))
      expect reply.status() == 400 and reply.text_at("field") == field
    }
  })
}

const no_room = "The server has no room for this race."

fn dash_of(days: Int) -> Text { dash.replace(`"days":3`, "\"days\":{days}") }

test "a race is refused if there's no room, and those that are stored go on" with scenarios {
  with_server(() => {
    start(["RACE_ROOM=100"])
    (olga, ann) = (sign_up("olga"), sign_up("ann"))
    long = organize(olga, dash_of(days: 15))
    refused = ann.post("/races", dash_of(days: 11))
    expect refused.status() == 409 and refused.text_at("message") == no_room
    short = organize(ann, dash_of(days: 10))
    expect ann.post("/races", dash.replace("01T10", "01T08")).text_at("field") == "starts_at"

    start(["RACE_ROOM=10"])
    expect ann.post("/races", dash_of(days: 1)).text_at("message") == no_room
    for race in [long, short] { expect ann.put("{race}/entry", plan("Fogg")).status() == 204 }
    wait(day * 11)
    expect ann.get("{short}/standings").int_at("travelers.0.rank") == 1
    expect ann.get(short).text_at("phase") == "over" and ann.delete(short).status() == 204
    wait(day * 5)
    expect ann.get("{long}/standings").int_at("travelers.0.rank") == 1
    expect ann.get(long).text_at("phase") == "over"
  })
}

test "the server doesn't start unless RACE_ROOM is a whole number in range" with scenarios {
  scenarios.run(main, autostart: false, () => {
    for room in ["0", "-1", "1000000001", "1.5", "lots", ""] {
      ended = run_command("RACE_ROOM={room}")
      expect ended.exit_code == 2 and ended.stderr.contains("RACE_ROOM")
    }

    for room in [1, 1_000_000_000] {
      start(["RACE_ROOM={room}"])
      expect anonymous().get("/healthz").status() == 200
    }
  })
}

test "a member with too many races is told so, even if there's also no room" with scenarios {
  scenarios.run(main, settings: ["RACE_ROOM=80"], () => {
    olga = sign_up("olga")
    for _ in 0..20 { _ = organize(olga, dash_of(days: 1)) }
    expect olga.post("/races", dash).text_at("message") == "You have too many races."
  })
}

type SmallRoom = Int where 1 <= it <= 40
type FewServices = Int where 0 <= it <= 4
type FewDays = Int where 1 <= it <= 5
type Batch = List<(FewServices, FewDays)> where 1 <= it.size <= 3
type RoomStep = send_at_once(Batch) | delete_one | restart_with(SmallRoom) | two_days_pass
type RoomSteps = List<RoomStep> where it.size <= 5

test "races are accepted just when they fit, whoever sends them and however many at once" (
  first_room: SmallRoom,
  steps: RoomSteps,
  last: Batch,
) with scenarios {
  set_time_limit(5m)
  scenarios.run(main, settings: ["RACE_ROOM={first_room}"], () => {
    members = ["olga", "ann", "bo"].map(name => sign_up(name))
    var room = first_room, stored = List<(TestClient, Text, Int)>()
    for step in steps + [:send_at_once(last)] {
      match step {
        :send_at_once(batch) => {
          replies = tasks.map_index(batch.size, i => {
            var race = json.decode<NewRace>(dash_of(days: batch[i].1))
            race.starts_at = Clock.now() + 1h
            race.services = race.services[..batch[i].0]
            members[i].post("/races", json.encode(race))
          })

          sizes = batch.map(((services, days)) => services * days)
          for i, reply in replies {
            if reply.status() == 201 { stored.push((members[i], reply.text_at("id"), sizes[i])) }
          }

          used = stored.sum(((_, _, size)) => size)
          for i, reply in replies {
            if reply.status() == 201 {
              expect used <= room
            } else {
              expect reply.status() == 409 and reply.text_at("message") == no_room
              expect used + sizes[i] > room
            }
          }
        }
        :delete_one => if stored.pop() is some((organizer, id, _)) {
          expect organizer.delete("/races/{id}").status() == 204
        }
        :restart_with(new_room) => {
          start(["RACE_ROOM={new_room}"])
          room = new_room
        }
        :two_days_pass => wait(day * 2, jumps: 2)
      }
    }

    expect stored_rows("races").size == stored.size
  })
}

test "the seed is published only once the race is over" with scenarios {
  with_server(() => {
    (race, ann) = (organize(sign_up("olga")), sign_up("ann"))
    wait(day * 3)
    expect ann.get(race).text_at("phase") == "running" and not ann.get(race).contains("fogg")
    wait(2h)
    expect ann.get(race).text_at("phase") == "over" and ann.get(race).text_at("seed") == "fogg"
  })
}

test "the board lists a day's departures in local time" with scenarios {
  with_server(() => {
    (race, ann) = (organize(sign_up("olga")), sign_up("ann"))
    monday = ann.get("{race}/departures?date=2027-03-01")
    expect monday.int_at("departures.size") == 4
    expect monday.text_at("departures.0.departs") == "2027-03-01T10:00:00+00:00"
    expect monday.text_at("departures.0.arrives") == "2027-03-01T12:30:00+01:00"
    expect monday.int_at("departures.0.minutes") == 90
    expect ann.get("{race}/departures?date=2027-03-02&city=Calais").int_at("departures.size") == 1
    expect ann.get("{race}/departures?date=2027-03-02&city=Atlantis").status() == 400
  })
}

test "the board shows a delay only once it's announced" with scenarios {
  with_server(() => {
    olga = sign_up("olga")
    (calm, stormy) = (organize(olga), organize(olga, stormy_dash))
    (monday, tuesday) = ("departures?date=2027-03-01", "departures?date=2027-03-02")
    wait(59m)
    expect olga.get("{stormy}/{monday}").body == olga.get("{calm}/{monday}").body
    wait(12h)
    expect olga.get("{stormy}/{monday}").int_at("departures.0.delay_minutes") > 0
    expect olga.get("{stormy}/{tuesday}").body == olga.get("{calm}/{tuesday}").body
  })
}

test "a player can change or withdraw an entry until the race starts" with scenarios {
  with_server(() => {
    (race, ann, bo) = (organize(sign_up("olga")), sign_up("ann"), sign_up("bo"))
    entry = "{race}/entry"
    final_plan = plan("Aouda", `{"action":"pay_more","max_extra":5}`)
    expect ann.put(entry, plan("Fogg")).status() == 204
      and ann.put(entry, final_plan).status() == 204
    expect bo.get(entry).status() == 404
    expect bo.put(entry, plan("Fix")).status() == 204 and bo.delete(entry).status() == 204
    expect bo.get(race).int_at("entries") == 1

    wait(1h)
    for reply in [ann.put(entry, plan("Fogg")), ann.delete(entry), bo.put(entry, plan("Fix"))] {
      expect reply.status() == 409 and reply.text_at("error") == "race_started"
    }

    expect ann.get(entry).body == final_plan
  })
}

test "a plan that can't work is refused" with scenarios {
  with_server(() => {
    (race, ann) = (organize(sign_up("olga")), sign_up("ann"))
    expect ann.put("{race}/entry", plan("Fogg").replace("Local", "Sleeper")).text_at("field")
      == "itinerary[1]"
    expect ann.put("{race}/entry", plan("Fogg", `{"action":"wait","max_extra":5}`)).status() == 400
    expect ann.put("{race}/entry", plan("Fogg", `{"action":"fly"}`)).status() == 400
    expect ann.put("/races/unknown/entry", plan("Fogg")).status() == 404
    expect ann.get("{race}/entry").status() == 404
  })
}

test "a traveler sends postcards as the race goes on" with scenarios {
  with_server(() => {
    (race, ann) = (organize(sign_up("olga")), sign_up("ann"))
    _ = ann.put("{race}/entry", plan("Fogg"))
    expect ann.get("{race}/postcards").int_at("items.size") == 0
    wait(149m)
    expect ann.get("{race}/postcards").int_at("items.size") == 1
    wait(2m)
    cards = ann.get("{race}/postcards")
    expect cards.text_at("items.1.message")
      == "Greetings from Calais! Next is the Local to Paris, on Monday 1 March at 13:00."
    expect cards.text_at("items.1.sent_at") == "2027-03-01T12:30:00+01:00"
    expect cards.int_at("items.1.race_minute") == 90
    expect cards.int_at("items.1.spent") == 20 and cards.int_at("items.1.left") == 180
    expect cards.text_at("items.1.next_departure.departs") == "2027-03-01T13:00:00+01:00"

    wait(day)
    cursor = ann.get("{race}/postcards?limit=3").text_at("next")
    last = ann.get("{race}/postcards?cursor={cursor}")
    expect last.text_at("items.0.location") == "Rome" and last.int_at("items.0.spent") == 95
    expect last.int_at("items.0.race_minute") == 22 * 60
    expect sign_up("bo").get("{race}/postcards").status() == 404
  })
}

// Runs the stormy race while `meanwhile` lets time pass, and returns a traveler's postcards.
fn stormy_postcards(speed: Int, meanwhile: fn()) -> Text {
  var cards = ""
  with_server(() => {
    race =
      organize(sign_up("olga"), stormy_dash.replace(`"days":3`, "\"days\":3,\"speed\":{speed}"))
    ann = sign_up("ann")
    _ = ann.put("{race}/entry", plan("Fogg", `{"action":"pay_more"}`))
    meanwhile()
    cards = ann.get("{race}/postcards").body
  })

  cards
}

test "a race goes the same way at any speed, and through an outage" with scenarios {
  steady = stormy_postcards(1, () => wait(day * 2))
  expect steady.contains("Missed the Local to Paris") and steady.contains("Made it to Rome")
  expect stormy_postcards(86_400, () => wait(61m)) == steady
  expect steady == stormy_postcards(1, () => {
    wait(2h)
    kill()
    wait(day * 5)
    start([])
    wait(1m)
  })
}

test "a race goes the same way if the machine's clock is set back" with scenarios {
  expect stormy_postcards(1, () => wait(day * 2)) == stormy_postcards(1, () => {
    wait(3h)
    move_clock(-2h)
    wait(day * 2)
  })
}

test "a race that has started stays shut if the machine's clock is set back" with scenarios {
  with_server(() => {
    (race, ann) = (organize(sign_up("olga")), sign_up("ann"))
    _ = ann.put("{race}/entry", plan("Fogg"))
    wait(3h)
    move_clock(-150m)
    expect ann.get("{race}/standings").text_at("phase") == "running"
    expect ann.put("{race}/entry", plan("Fix")).status() == 409
    expect ann.delete("{race}/entry").status() == 409
  })
}

test "a race that closed during an outage isn't called over until its results are in"
    with scenarios {
  with_server(() => {
    (race, ann) = (organize(sign_up("olga")), sign_up("ann"))
    _ = ann.put("{race}/entry", plan("Fogg"))
    wait(each(1m, 2h))  // The server goes down before the start, or during the race.
    kill()
    wait(day * 5)
    set_disk_fault(:slow(100ms))  // so that it takes a while to catch up
    start([])

    (page, field) =
      each(("/races", "items.0.phase"), (race, "phase"), ("{race}/standings", "phase"))
    expect becomes_true(1m, () => ann.get(page).text_at(field) == "over")
    expect ann.get("{race}/standings").contains(`"rank":1`)
  })
}

test "the race's clock stops at the close while the results come in" with scenarios {
  with_server(() => {
    (race, ann) = (organize(sign_up("olga")), sign_up("ann"))
    _ = ann.put("{race}/entry", plan("Fogg"))
    kill()
    wait(day * 5)
    set_disk_fault(:slow(100ms))
    start([])
    shown = ann.get("{race}/standings")
    expect shown.text_at("phase") == "running"
    expect shown.text_at("race_clock") == ann.get(race).text_at("closes_at")
  })
}

test "a race ends even if nobody finishes it, and whatever other races are doing" with scenarios {
  with_server(() => {
    (olga, ann) = (sign_up("olga"), sign_up("ann"))

    // A day leaves no time for a missed connection, or for runs that are weeks late.
    (doomed, ending) = each(
      (stormy_dash, "gave_up"),
      (dash.replace(`"percent":0`, `"percent":100,"max_minutes":1000000`), "out_of_time"),
    )
    race =
      organize(olga, doomed.replace(`"days":3`, `"days":1`).replace(`"purse":200`, `"purse":95`))
    other = organize(olga, dash.replace(`"days":3`, `"days":14`))
    expect ann.put("{race}/entry", plan("Fogg")).status() == 204
    expect ann.put("{other}/entry", plan("Fogg").replace("03-01", "03-08")).status() == 204

    wait(day + 2h)
    results = ann.get("{race}/standings")
    expect results.text_at("phase") == "over" and results.text_at("travelers.0.status") == ending
  })
}

test "three travelers miss the same connection, and each follows their own instructions"
    with scenarios {
  with_server(() => {
    mail = `{"name":"Mail","kind":"train","from":"Calais","to":"Rome","departs":"17:00","arrives":"05:00","arrival_day":1,"days":["mon"],"fare":150}`
    with_shortcut = stormy_dash
      .replace(`"fare":60}`, `"fare":60},` + mail)
      .replace(`"skip_penalty_minutes":600`, `"skip_penalty_minutes":60`)
    race = organize(sign_up("olga"), with_shortcut)
    players = [("ann", "wait"), ("bo", "pay_more"), ("cy", "skip_stop")].map(((name, action)) => {
      player = sign_up(name)
      _ = player.put("{race}/entry", plan(action, json.object().put("action", action).finish()))
      player
    })

    expect players[0].get("{race}/standings").body == `{"phase":"open","travelers":[]}`
    wait(14h)
    midway = players[0].get("{race}/standings")
    expect midway.text_at("travelers.0.aboard") == "Sleeper" and not midway.contains("rank")
    expect midway.text_at("travelers.1.status") == "waiting"
      and midway.text_at("travelers.1.location") == "Calais"

    wait(day * 3)
    results = players[0].get("{race}/standings")
    for i, (agent, spent, penalty) in [("cy", 170, 60), ("bo", 150, 0), ("ann", 95, 0)] {
      row = "travelers.{i}"
      expect results.int_at("{row}.rank") == i + 1 and results.text_at("{row}.agent") == agent
      expect results.int_at("{row}.spent") == spent
      expect results.int_at("{row}.total_minutes") == results.int_at("{row}.race_minutes") + penalty
    }

    expect results.json_at("travelers.0.skipped") == `["Paris"]`
    expect players[2].get("{race}/postcards").contains("Paris will have to wait")
  })
}

// Runs a day trip with one traveler to its end, and returns the standings and the postcards.
fn run_day_trip(trip: Str, late: Late, entry: Str) -> (Reply, Reply) {
  var replies: (Reply, Reply)? = none
  with_server(() => {
    (race, ann) = (organize(sign_up("olga"), with_late(trip, late)), sign_up("ann"))
    expect ann.put("{race}/entry", entry).status() == 204
    wait(day * 8)
    replies = (ann.get("{race}/standings"), ann.get("{race}/postcards"))
  })

  replies else panic("the scene ran to its end")
}

test "a stop is skipped only if that beats keeping it, penalty and all" with scenarios {
  (penalty, skipped, spent, total) = each((1440, 0, 30, 840), (60, 0, 30, 840), (59, 1, 20, 839))
  race = day_trip.replace(":1440", ":{penalty}")
  (results, cards) = run_day_trip(race, :first_20_at_0830, day_plan(`{"action":"skip_stop"}`))
  expect results.int_at("travelers.0.total_minutes") == total
  expect results.int_at("travelers.0.skipped.size") == skipped
  expect results.int_at("travelers.0.spent") == spent
  expect cards.text_at("items.2.sent_at") == "2027-03-08T09:30:00+00:00"
  expect cards.text_at("items.2.instruction") == "skip_stop"
  expect cards.text_at("items.2.next_departure.service") == ["Later", "Shortcut"][skipped]
}

// Ann and Bo have entered Olga's round trip. Ann's traveler may skip a stop, and Bo's will wait.
data Rivals { race: Text, olga: TestClient, ann: TestClient, bo: TestClient }

fn Rivals.new(trip: Str) -> Rivals {
  (olga, ann, bo) = (sign_up("olga"), sign_up("ann"), sign_up("bo"))
  race = organize(olga, trip)
  expect ann.put("{race}/entry", round_plan("Hasty", "skip_stop")).status() == 204
  expect bo.put("{race}/entry", round_plan("Patient", "wait")).status() == 204
  Rivals { race, olga, ann, bo }
}

// Waits until this long after the round trip opens.
fn wait_until(since_opening: Duration) {
  wait(moment("2027-03-08T00:00:00Z") + since_opening - Clock.now())
}

test "a penalty that's left out is the race's length, so a missed train wins nothing"
    with scenarios {
  with_server(() => {
    Rivals { race, bo, .. } = Rivals(round_trip)
    expect bo.get(race).int_at("skip_penalty_minutes") == 21_600
    wait_until(day * 16)
    results = sign_up("cy").get("{race}/standings")
    for line in ["travelers.0", "travelers.1"] {
      expect results.int_at("{line}.rank") == 1 and results.int_at("{line}.total_minutes") == 17_040
      expect results.int_at("{line}.spent") == 30 and results.json_at("{line}.skipped") == "[]"
    }
  })
}

type RoundTripDays = Int where 11 <= it <= 100

test "unless a penalty was sent, no finisher who skips a stop beats the time of one who doesn't" (
  days: RoundTripDays,
  seed: Int,
) with scenarios {
  var trip = json.decode<NewRace>(round_trip)
  trip.days = days
  trip.seed = "{seed}"
  trip.delays.percent = 60
  with_server(() => {
    race = Rivals(json.encode(trip)).race
    move_clock(day * (7 + days))
    wait(10s)
    results = json.parse(sign_up("cy").get("{race}/standings").body)
    finishers = results.at("travelers").items().filter_map(line => {
      (line.at("skipped").json() != "[]", try line.at("total_minutes").as_int())
    })

    for (has_skipped, total) in finishers {
      if has_skipped { expect finishers.all(((_, other)) => other <= total) }
    }
  })
}

const hasty_wins = `{"rank":1,"traveler":"Hasty","agent":"ann","status":"finished","location":"L","stops_visited":1,"skipped":["T"],"spent":20,"race_minutes":960,"total_minutes":2400}`

const patient_is_second = `{"rank":2,"traveler":"Patient","agent":"bo","status":"finished","location":"L","stops_visited":2,"skipped":[],"spent":30,"race_minutes":17040,"total_minutes":17040}`

const patient_gives_up = `{"traveler":"Patient","agent":"bo","status":"gave_up","location":"P","stops_visited":0,"skipped":[],"spent":10}`

test "a stop is still skipped for a small penalty, or if no route keeps it" with scenarios {
  (trip, penalty, lines) = each(
    (lenient_round_trip, 1_440, "{hasty_wins},{patient_is_second}"),
    (tight_round_trip, 15_840, "{hasty_wins.replace("2400", "16800")},{patient_gives_up}"),
  )
  with_server(() => {
    Rivals { race, bo, .. } = Rivals(trip)
    expect bo.get(race).int_at("skip_penalty_minutes") == penalty
    wait_until(day * 16)
    expect sign_up("cy").get("{race}/standings").json_at("travelers") == "[{lines}]"
  })
}

const skip_unless_late = `{"action":"skip_stop","max_late_minutes":0}`

test "a skip's penalty doesn't count as lateness" with scenarios {
  (results, _) = run_day_trip(without_later, :first_20_at_0830, day_plan(skip_unless_late))
  expect results.json_at("travelers.0.skipped") == `["C"]`
  expect results.int_at("travelers.0.total_minutes") == 2220
}

test "if keeping the stop is better but too late, the instruction fails" with scenarios {
  race = day_trip.replace(`"arrives":"11:00"`, `"arrives":"12:00"`)
  (results, cards) = run_day_trip(race, :first_20_at_0830, day_plan(skip_unless_late))
  expect results.int_at("travelers.0.total_minutes") == 1200
  expect cards.text_at("items.2.instruction") == "wait"
  expect cards.text_at("items.2.next_departure.service") == "Later"
  expect cards.text_at("items.3.next_departure.service") == "Evening"
}

test "a run that's put off past the close is dropped as the transfer ends, or when it was to leave"
    with scenarios {
  (late, dropped_at) = each((Late.last_601_at_1010, "10:10"), (Late.last_601_at_1011, "12:00"))
  (results, cards) = run_day_trip(day_trip, late, day_plan())
  expect results.text_at("travelers.0.status") == "finished"
  expect results.int_at("travelers.0.total_minutes") == 1200
  expect results.int_at("travelers.0.spent") == 30
  expect cards.text_at("items.3.sent_at") == "2027-03-08T{dropped_at}:00+00:00"
  expect cards.text_at("items.3.instruction") == "wait"
  expect cards.text_at("items.3.message")
    == "The Last to D was put off too late, so I've made new plans. Next is the Evening to D, on Monday 8 March at 18:00."
}

test "a traveler who drops a run gives up if nothing else can finish" with scenarios {
  (results, cards) = run_day_trip(without_evening, :last_601_at_1010, day_plan())
  expect results.text_at("travelers.0.status") == "gave_up"
  expect results.int_at("travelers.0.spent") == 20
  expect cards.text_at("items.3.sent_at") == "2027-03-08T10:10:00+00:00"
  expect cards.text_at("items.3.message")
    == "The Last to D was put off too late, and I can't see a way to finish. I'm staying in C."
}

// Postcards are worded when they're read, so a change here would rewrite those already sent.
test "a postcard says that a missed run was missed" with scenarios {
  (race, sequel) = each(
    (day_trip, "so I've made new plans. Next is the Later to C, on Monday 8 March at 10:00."),
    (without_later, "and I can't see a way to finish. I'm staying in B."),
  )
  (_, cards) = run_day_trip(race, :first_20_at_0830, day_plan())
  expect cards.text_at("items.2.message") == "Missed the Second to C, {sequel}"
}

test "a traveler who drops a last side trip says why as they finish" with scenarios {
  race = day_trip
    .replace(`["A","C","D"]`, `["A","D","C"]`)
    .replace(
      `"Evening","kind":"train","from":"C","to":"D"`,
      `"Back","kind":"train","from":"D","to":"C"`,
    )
  entry = day_plan(`{"action":"skip_stop"}`, "First Second Last Back")
  (_, cards) = run_day_trip(race, :last_601_at_1011, entry)
  expect cards.text_at("items.3.sent_at") == "2027-03-08T12:00:00+00:00"
  expect cards.text_at("items.3.message")
    == "The Last to D was put off too late, but I've made it to C, and the finish! D will have to wait for another trip."
}

test "a late run is waited for if it arrives in the closing minute" with scenarios {
  (results, _) = run_day_trip(day_trip, :last_600_at_1010, day_plan())
  expect results.int_at("travelers.0.total_minutes") == 1440
}

test "a run isn't dropped by a traveler who's already aboard" with scenarios {
  (results, _) = run_day_trip(day_trip, :last_601_at_1201, day_plan())
  expect results.text_at("travelers.0.status") == "out_of_time" and not results.contains(`"leg"`)
  expect results.int_at("travelers.0.spent") == 30
}

// Ann has entered Olga's race, and Bo hasn't.
data Club { race: Text, olga: TestClient, ann: TestClient, bo: TestClient }

fn Club.new(trip: Str = short_trip, services: Str = "First Second") -> Club {
  (olga, ann, bo) = (sign_up("olga"), sign_up("ann"), sign_up("bo"))
  race = organize(olga, trip)
  expect ann.put("{race}/entry", day_plan("", services)).status() == 204
  Club { race, olga, ann, bo }
}

// Waits until this time on the race's day, in UTC, and returns Ann's line as the member sees it.
fn Club.line_at(self, time_of_day: Str, member: TestClient) -> json.Doc {
  wait(max(moment("2027-03-08T{time_of_day}:01Z") - Clock.now(), 0s))
  json.parse(member.get("{@race}/standings").json_at("travelers.0"))
}

fn leg_in(line: json.Doc) -> Text? { line.root().get("leg").map(leg => leg.json()) }

fn Club.board_line(self, index: Int) -> Text {
  @bo.get("{@race}/departures?date=2027-03-08").json_at("departures.{index}")
}

const first_on_time = `{"service":"First","kind":"train","date":"2027-03-08","from":"A","to":"B","departs":"2027-03-08T08:00:00+00:00","arrives":"2027-03-08T09:00:00+00:00","minutes":60,"delay_minutes":0,"fare":10}`

const first_late = `{"service":"First","kind":"train","date":"2027-03-08","from":"A","to":"B","departs":"2027-03-08T08:00:00+00:00","arrives":"2027-03-08T09:40:00+00:00","minutes":100,"delay_minutes":40,"fare":10}`

const later_on_time = `{"service":"Later","kind":"train","date":"2027-03-08","from":"B","to":"C","departs":"2027-03-08T11:00:00+00:00","arrives":"2027-03-08T12:00:00+00:00","minutes":60,"delay_minutes":0,"fare":10}`

const later_late = `{"service":"Later","kind":"train","date":"2027-03-08","from":"B","to":"C","departs":"2027-03-08T11:48:00+00:00","arrives":"2027-03-08T12:48:00+00:00","minutes":60,"delay_minutes":48,"fare":10}`

test "any member sees the run that a traveler is aboard, as the board has it" with scenarios {
  with_server(() => {
    club = Club()
    for (at, leg) in [
      ("08:30", first_on_time),
      ("08:41", first_on_time),
      ("08:42", first_late),
      ("08:45", first_late),
    ] {
      line = club.line_at(at, club.bo)
      expect line.at("location").text() == "A" and line.at("aboard").text() == "First"
      expect line.at("leg").json() == leg and club.board_line(0) == leg
    }
  })
}

test "only its player sees the run that a traveler is waiting for, unless they'll miss it"
    with scenarios {
  with_server(() => {
    club = Club()
    cases: List<(Text, Text, Text?)> = [
      ("07:00", "A", first_on_time),
      ("09:45", "B", none),
      ("09:49", "B", none),
      ("09:50", "B", later_on_time),
      ("10:00", "B", later_on_time),
      ("10:13", "B", later_on_time),
      ("10:30", "B", later_late),
      ("11:47", "B", later_late),
    ]

    for (at, city, leg) in cases {
      line = club.line_at(at, club.ann)
      expect line.at("status").text() == "waiting" and line.at("location").text() == city
      expect leg_in(line) == leg and not line.at("aboard").has_value()
      for other in [club.olga, club.bo] {
        expect club.line_at(at, other).json() == line.json().replace(",\"leg\":{leg else ""}", "")
      }
    }
  })
}

test "a run that's to be dropped is the leg until the traveler has replanned" with scenarios {
  with_server(() => {
    club = Club(with_late(day_trip, :last_601_at_1011), "First Second Last")
    expect club.line_at("11:59", club.ann).at("leg").at("delay_minutes").int() == 601
    expect club.line_at("12:00", club.ann).at("leg").at("service").text() == "Evening"
  })
}

test "whatever the delays, each leg is on the board, and is shown to those who may see it" (
  seed: Int,
) with scenarios {
  with_server(() => {
    club = Club(short_trip.replace(`"54"`, "\"{seed}\""))
    expect club.bo.put("{club.race}/entry", day_plan("", "First Later")).status() == 204
    wait(moment("2027-03-08T07:00:01Z") - Clock.now())
    for _ in 0..21 {
      board = List.filled_by(3, index => club.board_line(index))
      for (name, member) in [("ann", club.ann), ("bo", club.bo)] {
        standings = json.parse(member.get("{club.race}/standings").body)
        for line in standings.at("travelers").items() {
          leg = line.get("leg")
          if leg is some(run) { expect board.has(run.json()) }
          if line.at("status").text() != "waiting" or line.at("agent").text() != name {
            expect line.at("leg").at("service").as_text() == line.at("aboard").as_text()
          } else if leg is some(run) {
            expect run.at("from").text() == line.at("location").text()
          }
        }
      }

      wait(20m)
    }
  })
}

test "a leg outlasts a restart, and is gone at the finish" with scenarios {
  with_server(() => {
    club = Club()
    line = club.line_at("12:00", club.olga)
    expect line.at("status").text() == "aboard" and line.at("leg").json() == later_late
    kill()
    start([])
    expect club.line_at("12:00", club.olga).json() == line.json()
    expect club.line_at("13:00", club.ann).json()
      == `{"rank":1,"traveler":"Fogg","agent":"ann","status":"finished","location":"C","stops_visited":1,"skipped":[],"spent":20,"race_minutes":768,"total_minutes":768}`
  })
}

test "a time zone changes a leg's local times, and none of its minutes" with scenarios {
  with_server(() => {
    club = Club(
      short_trip
        .replace(`"C","zone":"UTC"`, `"C","zone":"Asia/Tokyo"`)
        .replace(`"arrives":"10:00"`, `"arrives":"19:00"`)
        .replace(`"arrives":"12:00"`, `"arrives":"21:00"`)
    )
    expect club.line_at("12:00", club.ann).at("leg").json()
      == later_late.replace("12:48:00+00:00", "21:48:00+09:00")
  })
}

test "a traveler who has given up has no leg" with scenarios {
  with_server(() => {
    var trip = json.decode<NewRace>(short_trip)
    trip.services = trip.services.filter(service => service.name != "Later")
    club = Club(json.encode(trip))
    line = club.line_at("10:00", club.ann)
    expect line.at("status").text() == "gave_up" and leg_in(line) is none
    expect club.ann.get("{club.race}/postcards").text_at("items.2.sent_at")
      == "2027-03-08T09:50:00+00:00"
  })
}

test "a player can see what their own plan comes to" with scenarios {
  with_server(() => {
    (olga, ann) = (sign_up("olga"), sign_up("ann"))
    race = organize(olga, desk_trip)
    expect ann.put("{race}/entry", day_plan()).status() == 204
    preview = ann.get("{race}/entry/preview")
    expect preview.json_at("itinerary") == ann.get("{race}/entry").json_at("itinerary")
    expect preview.int_at("race_minutes") == 840 and preview.int_at("fare") == 60

    // Each leg is its line on the board, and then some.
    board = ann.get("{race}/departures?date=2027-03-08")
    legs = [
      (1, `"left":90`),
      (2, `"left":60,"spare_minutes":0`),
      (6, `"left":40,"spare_minutes":110`),
    ].map(((line, more)) => board.json_at("departures.{line}").replace("}", ",{more}}"))
    expect preview.json_at("legs") == "[{legs.join(",")}]"

    whole = ann.post("{race}/suggestions", "\{{begin_with("First Second Last")}}")
    expect whole.json_at("suggestions") == "[{preview.body}]"

    expect olga.get("{race}/entry/preview").status() == 404
    expect ann.get("/races/unknown/entry/preview").status() == 404
    expect anonymous().get("{race}/entry/preview").status() == 401
  })
}

// The field that asks to begin with these services of a day trip.
fn begin_with(services: Str) -> Text {
  "\"begin_with\":{json.parse(day_plan("", services)).at("itinerary").json()}"
}

// Writes each suggestion as its legs, its minutes and its fare, as in "Direct Flyer 720 90".
fn suggested(reply: Reply) -> List<Text> {
  List.filled_by(reply.int_at("suggestions.size"), i => {
    at = "suggestions.{i}"
    services = List.filled_by(reply.int_at("{at}.itinerary.size"), leg => {
      reply.text_at("{at}.itinerary.{leg}.service")
    })

    "{services.join(" ")} {reply.int_at("{at}.race_minutes")} {reply.int_at("{at}.fare")}"
  })
}

const usual_three: List<Text> = [
  "Direct Flyer 720 90",
  "First Later Last 840 40",
  "First Later Evening 1440 25",
]

test "the desk suggests the soonest itinerary, and then ever cheaper ones" with scenarios {
  with_server(() => {
    (race, ann) = (organize(sign_up("olga"), desk_trip), sign_up("ann"))
    by_second: List<Text> = [
      "First Second Flyer 720 90",
      "First Second Last 840 60",
      "First Second Evening 1440 45",
    ]
    not_later = begin_with("First") + `,"avoid":["Later"]`
    already_chosen = begin_with("First Second") + `,"avoid":["Second"],"spare_minutes":21`
    cases: List<(Text, List<Text>)> = [
      ("", usual_three),
      (`"begin_with":[],"avoid":[]`, usual_three),
      (`"budget":90`, usual_three),
      (`"budget":5000`, usual_three),
      (`"budget":89`, usual_three[1..]),
      (`"budget":24`, []),
      (`"limit":1`, usual_three[..1]),
      (`"spare_minutes":20`, usual_three),
      (`"spare_minutes":21`, usual_three[1..]),
      (`"spare_minutes":51`, ["Direct Last 840 60", "Direct Evening 1440 45"]),
      (`"spare_minutes":1000000`, []),
      (not_later, by_second),
      (not_later + `,"spare_minutes":1`, []),
      (already_chosen, by_second[1..]),
      (already_chosen + `,"budget":39`, []),
      (begin_with("First Second Last") + `,"budget":60,"spare_minutes":999`, by_second[1..2]),
      (begin_with("First Second Last") + `,"budget":59`, []),
    ]

    for (fields, expected) in cases {
      expect suggested(ann.post("{race}/suggestions", "\{{fields}}")) == expected
    }
  })
}

test "the desk refuses bad input, with the field at fault" with scenarios {
  with_server(() => {
    ann = sign_up("ann")
    race = organize(ann, desk_trip.replace(`"purse":100`, `"purse":89`))
    for (fields, field) in [
      (begin_with("First Flyer"), "begin_with[1]"),
      (begin_with("Direct Flyer"), "begin_with[1]"),
      (begin_with("Direct Last Evening"), "begin_with[2]"),
      (begin_with("Zeppelin"), "begin_with[0].service"),
      (begin_with("First").replace("03-08", "03-09"), "begin_with[0].date"),
      (begin_with("First ".repeat(501)), "begin_with"),
      (`"avoid":["Later","Zeppelin"]`, "avoid[1]"),
      (`"avoid":` + json.encode(List.filled(1001, "Later")), "avoid"),
      (`"limit":0`, "limit"),
      (`"limit":11`, "limit"),
      (`"budget":-1`, "budget"),
      (`"budget":1000000001`, "budget"),
      (`"spare_minutes":-1`, "spare_minutes"),
      (`"spare_minutes":1000001`, "spare_minutes"),
    ] {
      reply = ann.post("{race}/suggestions", "\{{fields}}")
      expect reply.status() == 400 and reply.text_at("field") == field
    }

    expect anonymous().post("{race}/suggestions", `{}`).status() == 401
    expect ann.post("/races/unknown/suggestions", `{}`).status() == 404
  })
}

test "a time zone changes a suggestion's local times, and none of its minutes" with scenarios {
  with_server(() => {
    to_tokyo = desk_trip
      .replace(`"D","zone":"UTC"`, `"D","zone":"Asia/Tokyo"`)
      .replace(`"09:30","arrives":"10:00"`, `"09:30","arrives":"19:00"`)
      .replace(`"arrives":"12:00"`, `"arrives":"21:00"`)
      .replace(`"arrives":"14:00"`, `"arrives":"23:00"`)
      .replace(`"arrives":"00:00"`, `"arrives":"09:00"`)
    ann = sign_up("ann")
    reply = ann.post("{organize(ann, to_tokyo)}/suggestions", `{}`)
    expect suggested(reply) == usual_three
    expect reply.text_at("suggestions.0.legs.1.arrives") == "2027-03-08T21:00:00+09:00"
    expect reply.int_at("suggestions.0.legs.1.minutes") == 90
  })
}

test "the desk answers the same at any time, whatever the delays, the seed and others' plans"
    with scenarios {
  with_server(() => {
    (olga, ann) = (sign_up("olga"), sign_up("ann"))
    calm =
      organize(olga, desk_trip.replace(`"max_minutes":601`, `"percent":0`).replace("SEED", "calm"))
    stormy = organize(olga, desk_trip.replace(`"max_minutes":601`, `"percent":100`))
    for race in [calm, stormy] { expect ann.put("{race}/entry", day_plan()).status() == 204 }
    expect olga.put("{stormy}/entry", day_plan("", "Direct Flyer")).status() == 204
    (suggestions, preview) = (ann.post("{calm}/suggestions", `{}`), ann.get("{calm}/entry/preview"))
    expect suggested(suggestions) == usual_three and preview.int_at("fare") == 60

    for at in ["2027-03-07T23:59:00Z", "2027-03-08T12:00:00Z", "2027-03-10T00:00:00Z"] {
      wait(moment(at) - Clock.now())
      expect ann.post("{stormy}/suggestions", `{}`).body == suggestions.body
      expect ann.get("{stormy}/entry/preview").body == preview.body
      expect ann.get(stormy).int_at("least_purse") == 25
    }

    expect ann.get("{stormy}/postcards").contains("Missed the Second")
  })
}

test "a suggestion can be entered as it is, and then ends as it said" with scenarios {
  with_server(() => {
    ann = sign_up("ann")
    race = organize(ann, desk_trip.replace(`"max_minutes":601`, `"percent":0`))
    (reply, chosen) = (ann.post("{race}/suggestions", `{}`), "suggestions.{each(0..3)}")
    expect stored_rows("entries").is_empty()
    entry = "\{\"traveler\":\"Fogg\",\"itinerary\":{reply.json_at("{chosen}.itinerary")}}"
    expect ann.put("{race}/entry", entry).status() == 204

    wait(day * 8)
    results = ann.get("{race}/standings")
    expect results.int_at("travelers.0.race_minutes") == reply.int_at("{chosen}.race_minutes")
    expect results.int_at("travelers.0.spent") == reply.int_at("{chosen}.fare")
  })
}

test "several members can use the desk at once, even as the race is deleted" with scenarios {
  with_server(() => {
    members = ["olga", "ann", "bo"].map(name => sign_up(name))
    race = organize(members[0], desk_trip)
    replies = simulate(only: [], () => tasks.map_index(3, i => {
      if i == 0 {
        members[i].delete(race)
      } else {
        members[i].post("{race}/suggestions", "\{\"limit\":{i}}")
      }
    }))

    expect replies[0].status() == 204
    for i in 1..3 {
      expect replies[i].status() == 404 or suggested(replies[i]) == usual_three[..i]
    }
  })
}

test "a race says what the least purse is that could finish it, and whether its own could"
    with scenarios {
  with_server(() => {
    (olga, ann) = (sign_up("olga"), sign_up("ann"))
    usual = json.decode<NewRace>(desk_trip)
    var dear = copy usual, free = NewRace { ..usual, purse: 0 }
    for edit service in dear.services { service.fare = 1_000_000_000 }
    for edit service in free.services { service.fare = 0 }
    cases: List<(NewRace, Int?, Bool)> = [
      (usual, 25, true),
      (NewRace { ..usual, purse: 25 }, 25, true),
      (NewRace { ..usual, purse: 24 }, 25, false),
      (dear, 2_000_000_000, false),
      (free, 0, true),
      (
        NewRace { ..usual, services: usual.services.filter(service => service.from != "C") },
        none,
        false,
      ),
    ]

    for (sent, least_purse, can_finish) in cases {
      created = olga.post("/races", json.encode(sent))
      expect created.status() == 201
      race = "/races/{created.text_at("id")}"
      for reply in [created, ann.get(race)] {
        expect reply.json_at("can_finish") == "{can_finish}"
        expect reply.contains("least_purse") == (least_purse is not none)
        expect json.parse(reply.body).at("least_purse").opt_int() == least_purse
      }

      expect suggested(ann.post("{race}/suggestions", `{}`)).is_empty() != can_finish
    }
  })
}

test "an organizer can delete a race that's empty, or a week past its close" with scenarios {
  with_server(() => {
    (olga, ann) = (sign_up("olga"), sign_up("ann"))
    (empty, entered) = (organize(olga), organize(olga))
    _ = ann.put("{entered}/entry", plan("Fogg"))
    expect ann.delete(empty).status() == 403 and olga.delete(empty).status() == 204
    wait(day * 10)
    expect olga.delete(entered).status() == 409
    wait(1h)
    expect olga.delete(entered).status() == 204
    wait(1m)
    for part in ["", "/entry", "/postcards", "/standings"] {
      expect ann.get(entered + part).status() == 404
    }
  })
}

test "a race outlasts its organizer's account, and a player who leaves takes only their traveler"
    with scenarios {
  with_server(() => {
    (olga, ann, bo) = (sign_up("olga"), sign_up("ann"), sign_up("bo"))
    (empty, race) = (organize(olga), organize(olga))
    for player in [ann, bo] { _ = player.put("{race}/entry", plan("Fogg")) }
    wait(3h)
    expect olga.call("DELETE", "/me", `{"password":"olga password"}`).status() == 204
    expect bo.call("DELETE", "/me", `{"password":"bo password"}`).status() == 204
    wait(day)
    expect ann.get(empty).status() == 404 and ann.get(race).int_at("entries") == 1
    results = ann.get("{race}/standings")
    expect results.int_at("travelers.size") == 1 and results.int_at("travelers.0.rank") == 1
    expect ann.get("{race}/postcards").int_at("items.size") == 4
  })
}

fn without_names(standings: Str, traveler: Str, agent: Str) -> Text {
  standings.replace("\"traveler\":\"{traveler}\",\"agent\":\"{agent}\",", "")
}

test "a winner who leaves once the race is over keeps their line, without its names"
    with scenarios {
  with_server(() => {
    race = Rivals(lenient_round_trip).race
    wait_until(day * 16)
    bo = log_in("bo")
    lines = "[{without_names(hasty_wins, "Hasty", "ann")},{patient_is_second}]"

    set_disk_fault(:slow(100ms))  // so that her rows are still there at the first look
    leave("ann")
    expect bo.get("{race}/standings").json_at("travelers") == lines
    set_disk_fault(:ok)
    kill()
    start([])
    expect bo.get("{race}/standings").json_at("travelers") == lines

    newcomer = sign_up("ann")
    expect becomes_true(1m, () => bo.get(race).int_at("entries") == 1)
    expect newcomer.get("{race}/standings").json_at("travelers") == lines
    for part in ["/entry", "/postcards"] { expect newcomer.get(race + part).status() == 404 }
  })
}

test "a player who leaves before the race is over has no line, even if they had finished"
    with scenarios {
  with_server(() => {
    Rivals { race, bo, .. } = Rivals(lenient_round_trip)
    wait_until(day * 2)
    expect bo.get("{race}/standings").json_at("travelers.0") == hasty_wins
    leave("ann")
    wait_until(day * 16)
    expect log_in("bo").get("{race}/standings").json_at("travelers")
      == "[{patient_is_second.replace(`"rank":2`, `"rank":1`)}]"
  })
}

test "a line with no rank stays too, and nothing else of its player's does" with scenarios {
  with_server(() => {
    race = Rivals(tight_round_trip).race
    wait_until(day * 12)
    expect stored_rows("journeys").all(row => not row.value.contains(`"instructions":[]`))
    for player in ["bo", "ann"] { leave(player) }
    wait(1m)
    olga = log_in("olga")
    expect olga.get("{race}/standings").json_at("travelers.1")
      == without_names(patient_gives_up, "Patient", "bo")
    expect stored_rows("entries").is_empty() and stored_rows("postcards").is_empty()
    for row in stored_rows("journeys") {
      expect row.value.contains(`"legs":""`) and row.value.contains(`"instructions":[]`)
      expect not row.value.contains("Hasty") and not row.value.contains("Patient")
    }

    expect olga.delete(race).status() == 204 and stored_rows("journeys").is_empty()
  })
}

test "a race whose organizer has left goes a week after it closes" with scenarios {
  with_server(() => {
    (olga, ann) = (sign_up("olga"), sign_up("ann"))
    (orphan, kept) = (organize(olga, day_trip), organize(sign_up("bo"), day_trip))
    for race in [orphan, kept] { expect ann.put("{race}/entry", day_plan()).status() == 204 }
    expect olga.delete("/me").status() == 204

    parts = ["", "/entry", "/postcards", "/standings"]
    wait(moment("2027-03-15T23:59:00Z") - Clock.now())
    for part in parts { expect ann.get(orphan + part).status() == 200 }

    is_down = each(false, true)
    if is_down { kill() }
    wait(110s)
    if is_down { start([]) }
    wait(10s)
    for part in parts {
      expect ann.get(orphan + part).status() == 404 and ann.get(kept + part).status() == 200
    }

    expect ann.get("/races").int_at("items.size") == 1
    expect stored_rows("entries").size == 1  // which is what her quota counts
  })
}

test "a race's week counts from its last result, if an outage put that off" with scenarios {
  has_organizer = each(false, true)
  with_server(() => {
    race = Rivals(round_trip).race
    wait_until(1h)
    if not has_organizer { leave("olga") }
    wait_until(day * 2)
    kill()
    wait_until(day * 23)
    start([])
    wait(10s)
    expect log_in("ann").get(race).text_at("phase") == "over"

    // Once begun, the week runs on while the server is down.
    kill()
    wait_until(day * 30 - 1m)
    start([])
    (ann, parts) = (log_in("ann"), ["", "/standings", "/postcards"])
    for part in parts { expect ann.get(race + part).status() == 200 }
    if has_organizer {
      expect log_in("olga").delete(race).text_at("error") == "race_in_use"
    }

    wait(2m)
    if has_organizer { expect log_in("olga").delete(race).status() == 204 }
    for part in parts { expect ann.get(race + part).status() == 404 }
  })
}

test "a race's week counts from its close, if its results were in by then" with scenarios {
  with_server(() => {
    race = Rivals(round_trip).race
    wait_until(1h)
    leave("olga")
    (goes_down, phase) = each((day * 13, "running"), (day * 15 + 2m, "over"))
    wait_until(goes_down)
    expect log_in("ann").get(race).text_at("phase") == phase
    kill()
    wait_until(day * 23)
    start([])
    wait(10s)
    expect log_in("ann").get(race).status() == 404
  })
}

// Days after the dash starts. Its traveler finishes before day 1, and it closes on day 3.
type Day = Int where 0 <= it <= 20

type Event =
  | olga_leaves
  | ann_leaves
  | olga_deletes
  | clock_set_to(Day)
  | outage_until(Day)
  | week_passes

type Events = List<Event> where it.size <= 6

fn set_clock_to_day(number: Int) {
  move_clock(moment("2027-03-01T10:00:00Z") + day * number - Clock.now())
}

// Ann has entered Olga's race. Checks that it stays for as long as either needs it, and no longer.
// Ann needs it for a week from its close, or from when the server could first show her result.
fn check_lifetime(events: Events) {
  with_server(() => {
    (olga, ann, _) = (sign_up("olga"), sign_up("ann"), sign_up("bo"))
    race = organize(olga)
    expect ann.put("{race}/entry", plan("Fogg")).status() == 204

    var has_olga = true, has_ann = true, is_deleted = false, today = 0, latest = 0, week_ends = 10
    for event in events + [:clock_set_to(10), :clock_set_to(20), :week_passes] {
      match event {
        :olga_leaves => if has_olga {
          leave("olga")
          _ = sign_up("olga")  // Someone else takes her name.
          has_olga = false
        }
        :ann_leaves => if has_ann {
          leave("ann")
          has_ann = false
        }
        :olga_deletes => if has_olga and not is_deleted {
          is_deleted = not has_ann or today >= week_ends
          expect log_in("olga").delete(race).status() == if is_deleted { 204 } else { 409 }
        }
        :clock_set_to(number) | :outage_until(number) => {
          if event is :outage_until(_) { kill() }
          set_clock_to_day(number)
          if event is :outage_until(_) { start([]) }
          today = number
        }
        :week_passes => {
          today += 7
          set_clock_to_day(today)
        }
      }

      if has_ann and latest == 0 { week_ends = max(3, today) + 7 }
      latest = max(latest, today)
      wait(10s)
      status = log_in("bo").get(race).status()
      if not is_deleted and (has_olga or (has_ann and latest < week_ends)) {
        expect status == 200
      } else if is_deleted or today >= week_ends {
        expect status == 404
        for name in "races setups entries journeys postcards discarded".words() {
          expect stored_rows(name).is_empty()
        }
      }
    }
  })
}

test "nothing is left of a race once its organizer and its week are gone" (events: Events)
    with scenarios {
  check_lifetime(events)
}

test "a race still goes if its organizer leaves while the clock is set back" with scenarios {
  check_lifetime([:clock_set_to(1), :clock_set_to(11), :clock_set_to(9), :olga_leaves])
}

test "a race that ran only after an outage has its week, whenever its organizer leaves"
    with scenarios {
  check_lifetime(each([:olga_leaves, :outage_until(11)], [:outage_until(11), :olga_leaves]))
}

type Player = ann | bo | cy
type Happening = leaves(Player) | clock_set_to(Day) | crash
type Happenings = List<Happening> where it.size <= 4

test "once a race is over, nothing changes its standings but the loss of a leaver's names" (
  earlier: Happenings,
  later: Happenings,
) with scenarios {
  check_results_stand(earlier + [:clock_set_to(4)] + later)
}

test "results stand if a player leaves while the clock is set back" with scenarios {
  check_results_stand([:clock_set_to(4), :clock_set_to(1), :leaves(each(Player.all))])
}

// Ann and Bo end in a dead heat, so it shows if their lines change places.
fn check_results_stand(happenings: [Happening]) {
  with_server(() => {
    race = organize(sign_up("olga"), stormy_dash)
    for player in Player.all {
      entry = plan(player.name, if player is :cy { `{"action":"pay_more"}` } else { "" })
      expect sign_up(player.name).put("{race}/entry", entry).status() == 204
    }

    var gone = List<Player>(), results: Text? = none
    for happening in happenings {
      match happening {
        :leaves(player) => if not gone.has(player) {
          leave(player.name)
          gone.push(player)
          results = results.map(body => without_names(body, player.name, player.name))
        }
        :clock_set_to(number) => {
          set_clock_to_day(number)
          wait(10s)
        }
        :crash => {
          kill()
          start([])
        }
      }

      shown = log_in("olga").get("{race}/standings")
      if results is some(body) {
        expect shown.body == body
      } else if shown.text_at("phase") == "over" {
        expect shown.int_at("travelers.size") == 3 - gone.size
        results = shown.body
      }
    }

    expect results is not none
  })
}

test "a player who leaves just as the race ends is in all of its results or in none"
    with scenarios {
  lead = 100ms * each(-2..6)
  with_server(() => {
    olga = sign_up("olga")
    race = organize(olga)
    for name in ["ann", "bo"] {
      expect sign_up(name).put("{race}/entry", plan(name)).status() == 204
    }

    ends = moment("2027-03-04T10:01:00Z")
    move_clock(ends - 1m - Clock.now())
    ann = log_in("ann")
    wait(ends - lead - Clock.now())

    set_disk_fault(:slow(100ms))
    (left, seen) = tasks.all(
      () => ann.delete("/me").status(),
      () => List.filled_by(40, _ => {
        wait(50ms)
        olga.get("{race}/standings")
      }),
    )

    results = seen.last() else panic("she looked")
    expect left == 204 and results.text_at("phase") == "over" and not results.contains(`"ann"`)
    for shown in seen.filter(reply => reply.text_at("phase") == "over") {
      expect without_names(shown.body, "ann", "ann") == results.body
    }
  })
}

test "a race goes if its organizer leaves just as its week ends" with scenarios {
  with_server(() => {
    (olga, ann) = (sign_up("olga"), sign_up("ann"))
    race = organize(olga)
    expect ann.put("{race}/entry", plan("Fogg")).status() == 204
    wait(day)
    kill()
    wait(day * 10)
    simulate(only: [], () => {
      start([])  // The race's close and the end of its week are both due now.
      expect olga.call("DELETE", "/me", `{"password":"olga password"}`).status() == 204
    })

    wait(1m)
    expect ann.get(race).status() == 404 and stored_rows("postcards").is_empty()
  })
}

test "an organizer who was a race's only player takes it with them" with scenarios {
  with_server(() => {
    olga = sign_up("olga")
    race = organize(olga)
    expect olga.put("{race}/entry", plan("Fogg")).status() == 204
      and olga.delete("/me").status() == 204
    wait(5m)
    expect sign_up("ann").get(race).status() == 404
  })
}

test "an old session needs the password to delete the account" with scenarios {
  with_server(() => {
    ann = sign_up("ann")
    wait(day)
    expect ann.delete("/me").status() == 403
    expect ann.call("DELETE", "/me", `{"password":"ann password"}`).status() == 204
  })
}

test "whatever fails during a race, no postcard is lost or sent twice" with scenarios {
  set_time_limit(5m)
  with_server(() => {
    (olga, ann) = (sign_up("olga"), sign_up("ann"))
    quick = stormy_dash.replace(`"days":3`, `"days":3,"speed":86400`)
    steady = organize(olga, quick.replace("T10:00:00Z", "T09:00:05Z"))
    shaken = organize(olga, quick.replace("T10:00:00Z", "T09:00:12Z"))
    for race in [steady, shaken] { expect ann.put("{race}/entry", plan("Fogg")).status() == 204 }

    wait(10s)
    simulate(() => wait(5s))
    wait(5m)
    cards = ann.get("{shaken}/postcards")
    expect cards.contains("Made it to Rome") and cards.body == ann.get("{steady}/postcards").body
  })
}

test "when a race is entered and deleted at once, just one of the two succeeds" with scenarios {
  with_server(() => {
    (olga, ann) = (sign_up("olga"), sign_up("ann"))
    race = organize(olga)
    statuses = simulate(only: [], () => tasks.map_index(2, i => {
      if i == 0 {
        ann.put("{race}/entry", plan("Fogg")).status()
      } else {
        olga.delete(race).status()
      }
    }))

    expect statuses == [204, 409] or statuses == [404, 204]
  })
}

test "before the start, nobody else can tell what Ann's plan is" with scenarios {
  set_time_limit(5m)
  two_worlds.run(with_server, worlds => {
    (olga, ann, bo) = (sign_up("olga"), sign_up("ann"), sign_up("bo"))
    race = organize(olga)
    _ = bo.put("{race}/entry", plan("Fix"))
    _ = worlds.secretly_either(
      owner: ann,
      outsiders: [olga, bo, anonymous()],
      () => ann.put("{race}/entry", plan("Fogg")),
      () => ann.put(
        "{race}/entry",
        plan("Fogg", `{"action":"pay_more"}`).replace("Local", "Arrow"),
      ),
    )
  })
}

// Both plans begin with the Packet, which is late. In one world Ann then misses the Local and
// replans, at minute 231. In the other she's waiting for the Arrow, which leaves at minute 300.
test "during the race, nobody else can tell what Ann means to do next" with scenarios {
  set_time_limit(5m)
  two_worlds.run(with_server, worlds => {
    (olga, ann, bo) = (sign_up("olga"), sign_up("ann"), sign_up("bo"))
    race = organize(olga, stormy_dash)
    _ = bo.put("{race}/entry", plan("Fix"))
    _ = worlds.secretly_either(
      owner: ann,
      outsiders: [olga, bo, anonymous()],
      () => ann.put("{race}/entry", plan("Fogg", `{"action":"wait"}`)),
      () => ann.put(
        "{race}/entry",
        plan("Fogg", `{"action":"pay_more"}`).replace("Local", "Arrow"),
      ),
    )

    wait(1h)
    for _ in 0..8 {
      wait(30m)
      expect bo.get("{race}/standings").int_at("travelers.size") == 2
    }

    outsiders = [olga, bo, anonymous()]
    expect outsiders.map(outsider => outsider.delete(race).status()) == [409, 403, 401]
    expect outsiders.map(outsider => outsider.delete("{race}/entry").status()) == [404, 409, 401]
  })
}

test "nobody can tell two seeds apart until a delay that differs is announced" with scenarios {
  set_time_limit(5m)
  two_worlds.run(with_server, worlds => {
    (olga, ann) = (sign_up("olga"), sign_up("ann"))

    // Not even Olga can read the seed, so her own entry is how she tells the worlds apart.
    created = worlds.secretly_either(
      owner: olga,
      outsiders: [ann],
      () => organize_and_enter(olga, twin_dashes[0], ""),
      () => organize_and_enter(olga, twin_dashes[1], `{"action":"wait"}`),
    )

    race = "/races/{created.text_at("id")}"
    expect ann.put("{race}/entry", plan("Fogg", `{"action":"pay_more"}`)).status() == 204
    for _ in 0..9 {
      wait(30m)
      for part in ["", "/departures?date=2027-03-01", "/postcards", "/standings"] {
        expect ann.get(race + part).status() == 200
      }
    }

    expect ann.get("{race}/postcards").contains("made new plans. Next is the Arrow")
    expect ann.delete(race).status() == 403 and ann.delete("{race}/entry").status() == 409
  })
}

fn organize_and_enter(organizer: TestClient, race: Str, if_missed: Str) -> Reply {
  created = organizer.post("/races", race)
  _ = organizer.put("/races/{created.text_at("id")}/entry", plan("Fix", if_missed))
  created
}

// A member with an entry in one race that's running, and in one that's still open. The races use
// every optional field, so that the generated requests do too.
fn set_up_customer(name: Str) -> Customer {
  member = sign_up(name)
  for lead in [2s, day] {
    race = stormy_dash
      .replace("2027-03-01T10:00:00Z", "{Clock.now() + lead}")
      .replace(`"days":3`, `"days":14,"speed":1`)
      .replace(`"percent":100`, `"percent":100,"max_minutes":120,"max_notice_minutes":120`)
    next_week = plan("{name}'s traveler").replace("03-01", "03-08")
    path = organize(member, race)
    expect member.put("{path}/entry", next_week).status() == 204
    expect member.get("{path}/departures?date=2027-03-08&city=Dover").status() == 200
    wishes = `{"begin_with":[{"service":"Packet","date":"2027-03-08"}],"budget":150,"spare_minutes":0,"avoid":["Arrow"],"limit":3}`
    expect member.post("{path}/suggestions", wishes).int_at("suggestions.size") == 1
  }

  wait(2m)
  Customer { people: [member] }
}

test "each route keeps players apart" with scenarios {
  set_time_limit(5m)
  access_test.run(with_server, set_up_customer, [
    // Races and their standings are for every member to see, and any member may plan for one
    // or enter it.
    :shared_reply("GET /races"),
    :shared_input("GET /races/:id", "id"),
    :shared("GET /races/:id/departures"),
    :shared_input("GET /races/:id/standings", "id"),
    :shared("POST /races/:id/suggestions"),
    :shared_input("PUT /races/:id/entry", "id"),
  ])
}

test "no sequence of requests breaks a rule" (seed: request_search.Seed) with scenarios {
  request_search.run(with_server, seed, set_up_customer)
}
