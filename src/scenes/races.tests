// Setting up a race, and looking at it and its departure board.
import json
import server/scenarios { Reply, anonymous, day, kill, start, wait }
import ../course { Minutes, Money }
import ../race_time { Speed }
import ../samples { dash, dash_json, moment, stormy_dash }
import ../setup { Days, NewRace }
import ./club { Club, organize, set_clock, sign_up, wait_until, with_server }

with scenarios

// The dash, with the JSON at a path such as "cities.0.zone" replaced. It needn't be a valid race.
fn dash_with(path: Str, value: Str) -> Text {
  var race = json.decode<json.Tree>(dash_json)
  race.edit_at(path.split('.').list(), field => { field = json.decode<json.Tree>(value) })
    else panic("the dash has that field")
  race.json()
}

fn names_in(page: Reply) -> List<Text> {
  List.filled_by(page.int_at("items.size"), i => page.text_at("items.{i}.name"))
}

test "a member can set up a race, which others can see after a restart" {
  with_server(() => {
    expect anonymous().post("/races", dash_json).status() == 401
    (id, ann) = (sign_up("olga").post("/races", dash_json).text_at("id"), sign_up("ann"))
    kill()
    start([])
    expect ann.get("/races").text_at("items.0.name") == "Channel Dash"
    shown = ann.get("/races/{id}")
    expect shown.text_at("phase") == "open" and shown.int_at("services.size") == 4
    expect shown.json_at("route") == `["Dover","Paris","Rome"]`
    expect ann.get("/races/unknown").status() == 404
  })
}

test "a race is saved with the numbers that were sent, and closes by them" (
  days: Days,
  speed: Speed,
  purse: Money,
  penalty: Minutes,
) {
  with_server(() => {
    olga = sign_up("olga")
    race = organize(olga, NewRace { ..dash, days, speed, purse, skip_penalty_minutes: penalty })
    (shown, starts_at) = (olga.get(race), dash.starts_at)
    expect shown.int_at("purse") == purse and shown.int_at("skip_penalty_minutes") == penalty
    expect shown.int_at("speed") == speed
    expect moment(shown.text_at("closes_at")) == starts_at + day * days

    // The closing minute is part of the race. A session doesn't last as long as a race can.
    set_clock(starts_at + (day * days + 1m) / speed - 10s)
    ann = sign_up("ann")
    wait(5s)
    expect ann.get(race).text_at("phase") != "over"
    wait(10s)
    expect ann.get(race).text_at("phase") == "over"
  })
}

test "a race that makes no sense is refused, with the field at fault" {
  with_server(() => {
    olga = sign_up("olga")
    for (path, wrong, field) in [
      ("starts_at", `"2027-03-01T08:00:00Z"`, "starts_at"),
      ("starts_at", `"9999-12-31T10:00:00Z"`, "starts_at"),
      ("cities.0.zone", `"Europe/Atlantis"`, "cities[0].zone"),
      ("route.2", `"Paris"`, "route[2]"),
      ("route.0", `"Deal"`, "route[0]"),
      ("services.0.arrives", `"10:30"`, "services[0].arrives"),
      ("services.0.arrives", `"12:30:20"`, "services[0].arrives"),
      ("services.0.fare", "-20", "services[0].fare"),
      ("skip_penalty_minutes", "null", "skip_penalty_minutes"),
      ("skip_penalty_minutes", "-1", "skip_penalty_minutes"),
    ] {
      reply = olga.post("/races", dash_with(path, wrong))
      expect reply.status() == 400 and reply.text_at("field") == field
    }
  })
}

test "races are listed newest first, a page at a time" {
  with_server(() => {
    olga = sign_up("olga")
    for name in ["One", "Two", "Three"] { _ = organize(olga, NewRace { ..dash, name }) }
    first = olga.get("/races?limit=2")
    expect names_in(first) == ["Three", "Two"]
    second = olga.get("/races?limit=2&cursor={first.text_at("next")}")
    expect names_in(second) == ["One"] and not second.contains(`"next"`)

    expect olga.get("/races?limit=200").status() == 200
    for limit in [0, 201] {
      refused = olga.get("/races?limit={limit}")
      expect refused.status() == 400 and refused.text_at("field") == "limit"
    }
  })
}

test "a race says whether its organizer chose the seed, and otherwise gets a random one" {
  with_server(() => {
    olga = sign_up("olga")
    (chosen, random) = (organize(olga, dash), organize(olga, NewRace { ..dash, seed: none }))
    for has_closed in [false, true] {
      if has_closed { wait_until(dash.starts_at + day * 3 + 2m) }
      for (race, was_chosen) in [(chosen, true), (random, false)] {
        shown = olga.get(race)
        expect shown.json_at("organizer_chose_seed") == "{was_chosen}"
        expect shown.contains(`"seed"`) == has_closed
      }
    }

    expect olga.get(chosen).text_at("seed") == "fogg"
    seed = olga.get(random).text_at("seed")
    expect seed.size == 32 and seed.bytes.all(digit => digit is '0'..='9' | 'a'..='f')
  })
}

test "the seed is published only once the race has closed" {
  with_server(() => {
    Club { race, ann, .. } = Club(dash)
    wait(day * 3)
    expect ann.get(race).text_at("phase") == "running" and not ann.get(race).contains("fogg")
    wait(2h)
    expect ann.get(race).text_at("phase") == "over" and ann.get(race).text_at("seed") == "fogg"
  })
}

test "the board lists a day's departures in local time" {
  with_server(() => {
    Club { race, ann, .. } = Club(dash)
    monday = ann.get("{race}/departures?date=2027-03-01")
    expect monday.int_at("departures.size") == 4
    expect monday.text_at("departures.0.departs") == "2027-03-01T10:00:00+00:00"
    expect monday.text_at("departures.0.arrives") == "2027-03-01T12:30:00+01:00"
    expect monday.int_at("departures.0.minutes") == 90
    expect ann.get("{race}/departures?date=2027-03-02&city=Calais").int_at("departures.size") == 1
    expect ann.get("{race}/departures?date=2027-03-02&city=Atlantis").status() == 400
  })
}

test "the board shows a delay only once it's announced" {
  with_server(() => {
    olga = sign_up("olga")
    (calm, stormy) = (organize(olga), organize(olga, stormy_dash))
    (monday, tuesday) = ("departures?date=2027-03-01", "departures?date=2027-03-02")
    wait(59m)
    expect olga.get("{stormy}/{monday}").body == olga.get("{calm}/{monday}").body
    wait(12h)
    expect olga.get("{stormy}/{monday}").int_at("departures.0.delay_minutes") > 0
    expect olga.get("{stormy}/{tuesday}").body == olga.get("{calm}/{tuesday}").body
  })
}
