// What the scenes in this folder share. A scene runs the real server on a simulated network, disk
// and clock, and begins on Monday 2027-03-01, just after 09:00 UTC.
import json
import server/scenarios { Reply, TestClient, anonymous, as_user, day, move_clock, wait }
import ../main
import ../samples { Late, dash, just_wait, moment, plan, round_legs, skip_stop, with_late }
import ../setup { NewRace }

pub const hasty_wins = `{"rank":1,"traveler":"Hasty","agent":"ann","status":"finished","location":"L","stops_visited":1,"skipped":["T"],"spent":20,"race_minutes":960,"total_minutes":2400}`

pub const patient_is_second = `{"rank":2,"traveler":"Patient","agent":"bo","status":"finished","location":"L","stops_visited":2,"skipped":[],"spent":30,"race_minutes":17040,"total_minutes":17040}`

pub const patient_gives_up = `{"traveler":"Patient","agent":"bo","status":"gave_up","location":"P","stops_visited":0,"skipped":[],"spent":10}`

// Days after the dash starts. Its traveler finishes before day 1, and it closes on day 3.
pub type Day = Int where 0 <= it <= 20

pub fn with_server(scenario: fn()) { scenarios.run(main.main, scenario) }

pub fn sign_up(name: Str) -> TestClient {
  as_user(name).with_login(anonymous().post("/join", "name={name}&password={name}+password", :form))
}

// Logs in afresh, since a session doesn't last as long as a race can.
pub fn log_in(name: Str) -> TestClient {
  as_user(name)
    .with_login(anonymous().post("/login", "name={name}&password={name}+password", :form))
}

pub fn leave(name: Str) { expect log_in(name).delete("/me").status() == 204 }

pub fn post_race(organizer: TestClient, race: NewRace) -> Reply {
  organizer.post("/races", json.encode(race))
}

// Returns the race's path.
pub fn organize(organizer: TestClient, race: NewRace = dash) -> Text {
  "/races/{post_race(organizer, race).text_at("id")}"
}

// Runs a day trip with one traveler to its end, and returns the standings and the postcards.
pub fn run_day_trip(trip: NewRace, late: Late, entry: Str) -> (Reply, Reply) {
  var replies: (Reply, Reply)? = none
  with_server(() => {
    (race, ann) = (organize(sign_up("olga"), with_late(trip, late)), sign_up("ann"))
    expect ann.put("{race}/entry", entry).status() == 204
    wait(day * 8)
    replies = (ann.get("{race}/standings"), ann.get("{race}/postcards"))
  })

  replies else panic("the scene ran to its end")
}

// Ann and Bo have entered Olga's round trip. Ann's traveler may skip a stop, and Bo's will wait.
pub data Rivals { race: Text, olga: TestClient, ann: TestClient, bo: TestClient }

pub fn Rivals.new(trip: NewRace) -> Rivals {
  (olga, ann, bo) = (sign_up("olga"), sign_up("ann"), sign_up("bo"))
  race = organize(olga, trip)
  expect ann.put("{race}/entry", plan(round_legs, skip_stop, "Hasty")).status() == 204
  expect bo.put("{race}/entry", plan(round_legs, just_wait, "Patient")).status() == 204
  Rivals { race, olga, ann, bo }
}

// Waits until this long after the round trip opens.
pub fn wait_until(since_opening: Duration) {
  wait(moment("2027-03-08T00:00:00Z") + since_opening - Clock.now())
}

pub fn set_clock_to_day(number: Int) {
  move_clock(moment("2027-03-01T10:00:00Z") + day * number - Clock.now())
}
