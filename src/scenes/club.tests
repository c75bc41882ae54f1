// What the scenes in this folder share. A scene runs the real server on a simulated network, disk
// and clock, and begins on Monday 2027-03-01, just after 09:00 UTC.
import json
import server/scenarios { Reply, TestClient, anonymous, as_user, day, move_clock, wait }
import ../main
import ../samples { Late, dash, just_wait, plan, round_legs, skip_stop, with_late }
import ../setup { NewRace }

// Olga has set up a race, whose path is `race`.
pub data Club { race: Text, starts_at: Moment, olga: TestClient, ann: TestClient, bo: TestClient }

// Days after the dash starts. Its traveler finishes before day 1, and it closes on day 3.
pub type Day = Int where 0 <= it <= 20

// How the travelers of `rivals` can end, as lines of the standings.
pub const hasty_wins = `{"rank":1,"traveler":"Hasty","agent":"ann","status":"finished","location":"L","stops_visited":1,"skipped":["T"],"spent":20,"race_minutes":960,"total_minutes":2400}`

pub const patient_is_second = `{"rank":2,"traveler":"Patient","agent":"bo","status":"finished","location":"L","stops_visited":2,"skipped":[],"spent":30,"race_minutes":17040,"total_minutes":17040}`

pub const patient_gives_up = `{"traveler":"Patient","agent":"bo","status":"gave_up","location":"P","stops_visited":0,"skipped":[],"spent":10}`

pub fn with_server(scenario: fn()) { scenarios.run(main.main, scenario) }

// Does nothing if that moment has passed.
pub fn wait_until(target: Moment) { wait(max(target - Clock.now(), 0s)) }

// Sets the machine's clock, forward or back, with no time passing.
pub fn set_clock(target: Moment) { move_clock(target - Clock.now()) }

pub fn sign_up(name: Str) -> TestClient {
  as_user(name).with_login(anonymous().post("/join", "name={name}&password={name}+password", :form))
}

// Logs in afresh, since a session doesn't last as long as a race can.
pub fn log_in(name: Str) -> TestClient {
  as_user(name)
    .with_login(anonymous().post("/login", "name={name}&password={name}+password", :form))
}

// Deletes the member's account.
pub fn leave(member: TestClient) {
  password = json.object().put("password", "{member.name} password").finish()
  expect member.call("DELETE", "/me", password).status() == 204
}

pub fn post_race(organizer: TestClient, race: NewRace) -> Reply {
  organizer.post("/races", json.encode(race))
}

// Returns the race's path.
pub fn organize(organizer: TestClient, race: NewRace = dash) -> Text {
  "/races/{post_race(organizer, race).text_at("id")}"
}

pub fn enter(player: TestClient, race: Str, entry: Str) {
  expect player.put("{race}/entry", entry).status() == 204
}

// Nobody has entered yet.
pub fn Club.new(trip: NewRace) -> Club {
  (olga, ann, bo) = (sign_up("olga"), sign_up("ann"), sign_up("bo"))
  Club { race: organize(olga, trip), starts_at: trip.starts_at, olga, ann, bo }
}

// Ann and Bo have entered this round trip. Ann's traveler may skip a stop, and Bo's will wait.
pub fn rivals(trip: NewRace) -> Club {
  club = Club(trip)
  enter(club.ann, club.race, plan(round_legs, skip_stop, "Hasty"))
  enter(club.bo, club.race, plan(round_legs, just_wait, "Patient"))
  club
}

// Runs a day trip with one traveler to its end, and returns the standings and the postcards.
pub fn run_day_trip(trip: NewRace, late: Late, entry: Str) -> (Reply, Reply) {
  var replies: (Reply, Reply)? = none
  with_server(() => {
    Club { race, ann, .. } = Club(with_late(trip, late))
    enter(ann, race, entry)
    wait(day * 8)
    replies = (ann.get("{race}/standings"), ann.get("{race}/postcards"))
  })

  replies else panic("the scene ran to its end")
}
