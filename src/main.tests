// These tests run the real server on a simulated network, disk and clock.
import json
import server/scenarios { anonymous, day, kill, start, wait }
import ./scenes { dash, organize, plan, sign_up, stormy_dash }

fn with_server(scenario: fn()) { scenarios.run(main, scenario) }

test "a member can set up a race, which others can see after a restart" with scenarios {
  with_server(() => {
    expect anonymous().post("/races", dash).status() == 401
    (race, ann) = (organize(sign_up("olga")), sign_up("ann"))
    kill()
    start([])
    expect ann.get("/races").text_at("items.0.name") == "Channel Dash"
    shown = ann.get(race)
    expect shown.text_at("phase") == "open" and shown.int_at("services.size") == 4
    expect shown.json_at("route") == `["Dover","Paris","Rome"]`
    expect ann.get("/races/unknown").status() == 404
  })
}

test "a race that makes no sense is refused, with the field at fault" with scenarios {
  with_server(() => {
    olga = sign_up("olga")
    for (right, wrong, field) in [
      ("2027-03-01T10", "2027-03-01T08", "starts_at"),
      ("2027-03-01T10", "9999-12-31T10", "starts_at"),
      ("Europe/London", "Europe/Atlantis", "cities[0].zone"),
      (`"Paris","Rome"]`, `"Paris","Paris"]`, "route[2]"),
      (`["Dover"`, `["Deal"`, "route[0]"),
      (`"12:30"`, `"10:30"`, "services[0].arrives"),
      (`"12:30"`, `"12:30:20"`, "services[0].arrives"),
      (`"fare":20`, `"fare":-20`, "services[0].fare"),
    ] {
      reply = olga.post("/races", dash.replace(right, wrong))
      expect reply.status() == 400 and reply.text_at("field") == field
    }
  })
}

test "the seed is published only once the race is over" with scenarios {
  with_server(() => {
    (race, ann) = (organize(sign_up("olga")), sign_up("ann"))
    wait(day * 3)
    expect ann.get(race).text_at("phase") == "running" and not ann.get(race).contains("fogg")
    wait(2h)
    expect ann.get(race).text_at("phase") == "over" and ann.get(race).text_at("seed") == "fogg"
  })
}

test "the board lists a day's departures in local time" with scenarios {
  with_server(() => {
    (race, ann) = (organize(sign_up("olga")), sign_up("ann"))
    monday = ann.get("{race}/departures?date=2027-03-01")
    expect monday.int_at("departures.size") == 4
    expect monday.text_at("departures.0.departs") == "2027-03-01T10:00:00+00:00"
    expect monday.text_at("departures.0.arrives") == "2027-03-01T12:30:00+01:00"
    expect monday.int_at("departures.0.minutes") == 90
    expect ann.get("{race}/departures?date=2027-03-02&city=Calais").int_at("departures.size") == 1
    expect ann.get("{race}/departures?date=2027-03-02&city=Atlantis").status() == 400
  })
}

test "the board shows a delay only once it's announced" with scenarios {
  with_server(() => {
    olga = sign_up("olga")
    (calm, stormy) = (organize(olga), organize(olga, stormy_dash))
    (monday, tuesday) = ("departures?date=2027-03-01", "departures?date=2027-03-02")
    wait(59m)
    expect olga.get("{stormy}/{monday}").body == olga.get("{calm}/{monday}").body
    wait(12h)
    expect olga.get("{stormy}/{monday}").int_at("departures.0.delay_minutes") > 0
    expect olga.get("{stormy}/{tuesday}").body == olga.get("{calm}/{tuesday}").body
  })
}

test "a player can change or withdraw an entry until the race starts" with scenarios {
  with_server(() => {
    (race, ann, bo) = (organize(sign_up("olga")), sign_up("ann"), sign_up("bo"))
    entry = "{race}/entry"
    final_plan = plan("Aouda", `{"action":"pay_more","max_extra":5}`)
    expect ann.put(entry, plan("Fogg")).status() == 204
      and ann.put(entry, final_plan).status() == 204
    expect bo.get(entry).status() == 404
    expect bo.put(entry, plan("Fix")).status() == 204 and bo.delete(entry).status() == 204
    expect bo.get(race).int_at("entries") == 1

    wait(1h)
    for reply in [ann.put(entry, plan("Fogg")), ann.delete(entry), bo.put(entry, plan("Fix"))] {
      expect reply.status() == 409 and reply.text_at("error") == "race_started"
    }

    expect ann.get(entry).body == final_plan
  })
}

test "a plan that can't work is refused" with scenarios {
  with_server(() => {
    (race, ann) = (organize(sign_up("olga")), sign_up("ann"))
    expect ann.put("{race}/entry", plan("Fogg").replace("Local", "Sleeper")).text_at("field")
      == "itinerary[1]"
    expect ann.put("{race}/entry", plan("Fogg", `{"action":"wait","max_extra":5}`)).status() == 400
    expect ann.put("{race}/entry", plan("Fogg", `{"action":"fly"}`)).status() == 400
    expect ann.put("/races/unknown/entry", plan("Fogg")).status() == 404
    expect ann.get("{race}/entry").status() == 404
  })
}

test "a traveler sends postcards as the race goes on" with scenarios {
  with_server(() => {
    (race, ann) = (organize(sign_up("olga")), sign_up("ann"))
    _ = ann.put("{race}/entry", plan("Fogg"))
    expect ann.get("{race}/postcards").int_at("items.size") == 0
    wait(149m)
    expect ann.get("{race}/postcards").int_at("items.size") == 1
    wait(2m)
    cards = ann.get("{race}/postcards")
    expect cards.text_at("items.1.message") == "Greetings from Calais! Next is the Local to Paris."
    expect cards.text_at("items.1.sent_at") == "2027-03-01T12:30:00+01:00"
    expect cards.int_at("items.1.race_minute") == 90
    expect cards.int_at("items.1.spent") == 20 and cards.int_at("items.1.left") == 180
    expect cards.text_at("items.1.next_departure.departs") == "2027-03-01T13:00:00+01:00"

    wait(day)
    cursor = ann.get("{race}/postcards?limit=3").text_at("next")
    last = ann.get("{race}/postcards?cursor={cursor}")
    expect last.text_at("items.0.location") == "Rome" and last.int_at("items.0.spent") == 95
    expect last.int_at("items.0.race_minute") == 22 * 60
    expect sign_up("bo").get("{race}/postcards").status() == 404
  })
}

// Runs the stormy race while `meanwhile` lets time pass, and returns a traveler's postcards.
fn stormy_postcards(speed: Int, meanwhile: fn()) -> Text {
  var cards = ""
  with_server(() => {
    race =
      organize(sign_up("olga"), stormy_dash.replace(`"days":3`, "\"days\":3,\"speed\":{speed}"))
    ann = sign_up("ann")
    _ = ann.put("{race}/entry", plan("Fogg", `{"action":"pay_more"}`))
    meanwhile()
    cards = ann.get("{race}/postcards").body
  })

  cards
}

test "a race goes the same way at any speed, and through an outage" with scenarios {
  steady = stormy_postcards(1, () => wait(day * 2))
  expect steady.contains("Missed the Local to Paris") and steady.contains("Made it to Rome")
  expect stormy_postcards(86_400, () => wait(61m)) == steady
  expect steady == stormy_postcards(1, () => {
    wait(2h)
    kill()
    wait(day * 5)
    start([])
    wait(1m)
  })
}

test "three travelers miss the same connection, and each follows their own instructions"
    with scenarios {
  with_server(() => {
    mail = `{"name":"Mail","kind":"train","from":"Calais","to":"Rome","departs":"17:00","arrives":"05:00","arrival_day":1,"days":["mon"],"fare":150}`
    race = organize(sign_up("olga"), stormy_dash.replace(`"fare":60}`, `"fare":60},` + mail))
    players = [("ann", "wait"), ("bo", "pay_more"), ("cy", "skip_stop")].map(((name, action)) => {
      player = sign_up(name)
      _ = player.put("{race}/entry", plan(action, json.object().put("action", action).finish()))
      player
    })

    expect players[0].get("{race}/standings").body == `{"phase":"open","travelers":[]}`
    wait(14h)
    midway = players[0].get("{race}/standings")
    expect midway.text_at("travelers.0.aboard") == "Sleeper" and not midway.contains("rank")
    expect midway.text_at("travelers.1.status") == "waiting"
      and midway.text_at("travelers.1.location") == "Calais"

    wait(day * 3)
    results = players[0].get("{race}/standings")
    for i, (agent, spent, penalty) in [("bo", 150, 0), ("cy", 170, 600), ("ann", 95, 0)] {
      row = "travelers.{i}"
      expect results.int_at("{row}.rank") == i + 1 and results.text_at("{row}.agent") == agent
      expect results.int_at("{row}.spent") == spent
      expect results.int_at("{row}.total_minutes") == results.int_at("{row}.race_minutes") + penalty
    }

    expect results.json_at("travelers.1.skipped") == `["Paris"]`
    expect players[2].get("{race}/postcards").contains("Paris will have to wait")
  })
}

test "an organizer can delete a race that's empty, or a week past its close" with scenarios {
  with_server(() => {
    (olga, ann) = (sign_up("olga"), sign_up("ann"))
    (empty, entered) = (organize(olga), organize(olga))
    _ = ann.put("{entered}/entry", plan("Fogg"))
    expect ann.delete(empty).status() == 403 and olga.delete(empty).status() == 204
    wait(day * 10)
    expect olga.delete(entered).status() == 409
    wait(1h)
    expect olga.delete(entered).status() == 204
    wait(1m)
    for part in ["", "/entry", "/postcards", "/standings"] {
      expect ann.get(entered + part).status() == 404
    }
  })
}

test "a race outlasts its organizer's account, and a player who leaves takes only their traveler"
    with scenarios {
  with_server(() => {
    (olga, ann, bo) = (sign_up("olga"), sign_up("ann"), sign_up("bo"))
    (empty, race) = (organize(olga), organize(olga))
    for player in [ann, bo] { _ = player.put("{race}/entry", plan("Fogg")) }
    wait(3h)
    expect olga.call("DELETE", "/me", `{"password":"olga password"}`).status() == 204
    expect bo.call("DELETE", "/me", `{"password":"bo password"}`).status() == 204
    wait(day)
    expect ann.get(empty).status() == 404 and ann.get(race).int_at("entries") == 1
    results = ann.get("{race}/standings")
    expect results.int_at("travelers.size") == 1 and results.int_at("travelers.0.rank") == 1
    expect ann.get("{race}/postcards").int_at("items.size") == 4
  })
}

test "an old session needs the password to delete the account" with scenarios {
  with_server(() => {
    ann = sign_up("ann")
    wait(day)
    expect ann.delete("/me").status() == 403
    expect ann.call("DELETE", "/me", `{"password":"ann password"}`).status() == 204
  })
}
