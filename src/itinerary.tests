import ./samples {
  dash, dash_legs, day_legs, day_trip, itinerary, time_of_day, with_city, with_service,
}
import ./setup { NewRace }

// Books these legs, and returns any complaint.
fn complaint_about(legs: Str, race: NewRace = dash) -> Text {
  _ = book(race.set_up("fresh"), json.decode<Itinerary>(itinerary(legs))) catch error.Error(e) {
    return e.public_message()
  }

  ""
}

fn with_transfer(race: NewRace, city: Str, minutes: Int) -> NewRace {
  with_city(race, city, it => { it.transfer_minutes = minutes })
}

test "an itinerary may use every minute of a transfer and every coin, but no more" {
  expect complaint_about(dash_legs, NewRace { ..dash, purse: 95 }) == ""
  expect complaint_about(dash_legs, NewRace { ..dash, purse: 94 })
    == "itinerary[2]: costs more than would be left in the purse"
  expect complaint_about(dash_legs, with_transfer(dash, "Calais", 31))
    == "itinerary[1]: doesn't leave the full transfer time"
}

test "an itinerary has to be made of runs that exist" {
  expect complaint_about("Balloon/1") == "itinerary[0].service: isn't in the timetable"
  expect complaint_about(each("Packet/3", "Packet/8")).starts_with("itinerary[0].date")
}

test "an itinerary has to go from the start to the finish" {
  expect complaint_about("Packet/1 Sleeper/1").starts_with("itinerary[1]: doesn't leave from")
  expect complaint_about("Packet/1 Local/1") == "itinerary: doesn't visit every stop in order"
  expect complaint_about("{dash_legs} Sleeper/2") == "itinerary[3]: comes after the finish"
  back_to_calais = NewRace { ..dash, route: ["Dover", "Paris", "Calais", "Rome"] }
  expect complaint_about(dash_legs, back_to_calais)
    == "itinerary: doesn't visit every stop in order"
}

test "an itinerary has to end before the race closes" {
  slow = with_service(dash, "Sleeper", sleeper => { sleeper.arrival_day = 4 })
  expect complaint_about(dash_legs, slow) == "itinerary[2]: arrives after the race has closed"
}

test "a long transfer takes its full time" {
  expect complaint_about(day_legs, with_transfer(day_trip, "C", 120)) == ""
  expect complaint_about(day_legs, with_transfer(day_trip, "C", 121))
    == "itinerary[2]: doesn't leave the full transfer time"
}

test "all of a large purse can be spent" {
  var dear = copy day_trip
  for edit service in dear.services { service.fare = 600 }
  expect complaint_about(day_legs, NewRace { ..dear, purse: 1_800 }) == ""
  expect complaint_about(day_legs, NewRace { ..dear, purse: 1_799 })
    == "itinerary[2]: costs more than would be left in the purse"
}

test "a race lasts to the last minute of its days" {
  (arrives, expected) =
    each(("00:00", ""), ("00:01", "itinerary[2]: arrives after the race has closed"))
  overnight = with_service(day_trip, "Last", last => {
    last.arrives = time_of_day(arrives)
    last.arrival_day = 1
  })

  expect complaint_about(day_legs, overnight) == expected
}
