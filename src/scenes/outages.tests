// A race goes the same way whatever happens to the server or its clock.
import server/scenarios { becomes_true, day, kill, move_clock, set_disk_fault, start, wait }
import ../samples { dash, dash_legs, moment, pay_more, plan, stormy_dash }
import ../setup { NewRace }
import ./club { Club, enter, organize, sign_up, with_server }

with scenarios

// Runs the stormy race while `meanwhile` lets time pass, and returns a traveler's postcards.
fn stormy_postcards(speed: Int, meanwhile: fn()) -> Text {
  var cards = ""
  with_server(() => {
    Club { race, ann, .. } = Club(NewRace { ..stormy_dash, speed })
    enter(ann, race, plan(dash_legs, pay_more))
    meanwhile()
    cards = ann.get("{race}/postcards").body
  })

  cards
}

test "a race goes the same way at any speed, and through an outage" {
  steady = stormy_postcards(1, () => wait(day * 2))
  expect steady.contains("Missed the Local to Paris") and steady.contains("Made it to Rome")
  expect stormy_postcards(86_400, () => wait(61m)) == steady
  expect steady == stormy_postcards(1, () => {
    wait(2h)
    kill()
    wait(day * 5)
    start([])
    wait(1m)
  })
}

test "a race goes the same way if the machine's clock is set back" {
  expect stormy_postcards(1, () => wait(day * 2)) == stormy_postcards(1, () => {
    wait(3h)
    move_clock(-2h)
    wait(day * 2)
  })
}

test "whatever fails during a race, no postcard is lost or sent twice" {
  set_time_limit(5m)
  with_server(() => {
    (olga, ann) = (sign_up("olga"), sign_up("ann"))
    quick = NewRace { ..stormy_dash, speed: 86_400 }
    steady = organize(olga, NewRace { ..quick, starts_at: moment("2027-03-01T09:00:05Z") })
    shaken = organize(olga, NewRace { ..quick, starts_at: moment("2027-03-01T09:00:12Z") })
    for race in [steady, shaken] { enter(ann, race, plan(dash_legs)) }

    wait(10s)
    simulate(() => wait(5s))
    wait(5m)
    cards = ann.get("{shaken}/postcards")
    expect cards.contains("Made it to Rome") and cards.body == ann.get("{steady}/postcards").body
  })
}

test "a race that closed during an outage isn't called over until its results are in" {
  with_server(() => {
    Club { race, ann, .. } = Club(dash)
    enter(ann, race, plan(dash_legs))
    wait(each(1m, 2h))  // The server goes down before the start, or during the race.
    kill()
    wait(day * 5)
    set_disk_fault(:slow(100ms))  // so that it takes a while to catch up
    start([])

    (page, field) =
      each(("/races", "items.0.phase"), (race, "phase"), ("{race}/standings", "phase"))
    expect becomes_true(1m, () => ann.get(page).text_at(field) == "over")
    expect ann.get("{race}/standings").contains(`"rank":1`)
  })
}

test "the race's clock stops at the close while the results come in" {
  with_server(() => {
    Club { race, ann, .. } = Club(dash)
    enter(ann, race, plan(dash_legs))
    kill()
    wait(day * 5)
    set_disk_fault(:slow(100ms))
    start([])
    shown = ann.get("{race}/standings")
    expect shown.text_at("phase") == "running"
    expect shown.text_at("race_clock") == ann.get(race).text_at("closes_at")
  })
}
