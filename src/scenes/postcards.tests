// What a traveler's postcards say. They're worded when they're read, so a change to these words
// would rewrite those already sent.
import server/scenarios { day, wait }
import ../samples { dash, dash_legs, day_legs, day_trip, plan, skip_stop, train, without_service }
import ../setup { NewRace }
import ./club { Club, enter, run_day_trip, with_server }

with scenarios

test "a traveler sends postcards as the race goes on" {
  with_server(() => {
    Club { race, ann, bo, .. } = Club(dash)
    enter(ann, race, plan(dash_legs))
    expect ann.get("{race}/postcards").int_at("items.size") == 0
    wait(149m)
    expect ann.get("{race}/postcards").int_at("items.size") == 1
    wait(2m)
    cards = ann.get("{race}/postcards")
    expect cards.text_at("items.1.message")
      == "Greetings from Calais! Next is the Local to Paris, on Monday 1 March at 13:00."
    expect cards.text_at("items.1.sent_at") == "2027-03-01T12:30:00+01:00"
    expect cards.int_at("items.1.race_minute") == 90
    expect cards.int_at("items.1.spent") == 20 and cards.int_at("items.1.left") == 180
    expect cards.text_at("items.1.next_departure.departs") == "2027-03-01T13:00:00+01:00"

    wait(day)
    cursor = ann.get("{race}/postcards?limit=3").text_at("next")
    last = ann.get("{race}/postcards?cursor={cursor}")
    expect last.text_at("items.0.location") == "Rome" and last.int_at("items.0.spent") == 95
    expect last.int_at("items.0.race_minute") == 22 * 60
    expect bo.get("{race}/postcards").status() == 404
  })
}

test "a postcard says where the traveler sets out, and when they fear for a connection" {
  (_, cards) = run_day_trip(day_trip, :first_20_at_0830, plan(day_legs))
  expect cards.text_at("items.0.message")
    == "Bags packed in A! Next is the First to B, on Monday 8 March at 08:00."
  expect cards.int_at("items.1.race_minute") == 560
  expect not cards.json_at("items.1").contains("next_departure")
  expect cards.text_at("items.1.message") == "Late into B, and I fear for my connection."
}

test "a traveler who runs out of time says how far they got" {
  (_, cards) = run_day_trip(day_trip, :last_601_at_1201, plan(day_legs))
  last = "items.{cards.int_at("items.size") - 1}"
  expect cards.int_at("{last}.race_minute") == 1_440
  expect cards.int_at("{last}.spent") == 30 and cards.int_at("{last}.left") == 470
  expect cards.text_at("{last}.message") == "The race has closed, and I only got as far as C."
}

test "a postcard says that a missed run was missed" {
  (race, sequel) = each(
    (day_trip, "so I've made new plans. Next is the Later to C, on Monday 8 March at 10:00."),
    (without_service(day_trip, "Later"), "and I can't see a way to finish. I'm staying in B."),
  )
  (_, cards) = run_day_trip(race, :first_20_at_0830, plan(day_legs))
  expect cards.text_at("items.2.message") == "Missed the Second to C, {sequel}"
}

test "a traveler who drops a last side trip says why as they finish" {
  var race = without_service(NewRace { ..day_trip, route: ["A", "D", "C"] }, "Evening")
  race.services.push(train("Back", "D", "C", "18:00", "20:00"))
  entry = plan("{day_legs} Back/8", skip_stop)
  (_, cards) = run_day_trip(race, :last_601_at_1011, entry)
  expect cards.text_at("items.3.sent_at") == "2027-03-08T12:00:00+00:00"
  expect cards.text_at("items.3.message")
    == "The Last to D was put off too late, but I've made it to C, and the finish! D will have to wait for another trip."
}
