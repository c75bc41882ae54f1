import ./day_trips { day_trip }
import ./samples { dash }
import ./setup { NewRace }

// Books legs such as "Packet/1", which leaves on March 1, and returns any complaint.
fn complaint_about(legs: Str, race: Str = dash) -> Text {
  itinerary = legs.words().map(word => {
    (service, day) = word.cut('/')
    Leg { service, date: Date.parse("2027-03-0{day else ""}") else panic("that's a date") }
  })

  _ = book(json.decode<NewRace>(race).set_up("fresh"), itinerary) catch error.Error(e) {
    return e.public_message()
  }

  ""
}

const direct = "Packet/1 Local/1 Sleeper/1"

test "an itinerary may use every minute of a transfer and every coin, but no more" {
  expect complaint_about(direct, dash.replace(`"purse":200`, `"purse":95`)) == ""
  expect complaint_about(direct, dash.replace(`"purse":200`, `"purse":94`))
    == "itinerary[2]: costs more than would be left in the purse"
  expect complaint_about(direct, dash.replace(`"transfer_minutes":30`, `"transfer_minutes":31`))
    == "itinerary[1]: doesn't leave the full transfer time"
}

test "an itinerary has to be made of runs that exist" {
  expect complaint_about("Balloon/1") == "itinerary[0].service: isn't in the timetable"
  expect complaint_about(each("Packet/3", "Packet/8")).starts_with("itinerary[0].date")
}

test "an itinerary has to go from the start to the finish" {
  expect complaint_about("Packet/1 Sleeper/1").starts_with("itinerary[1]: doesn't leave from")
  expect complaint_about("Packet/1 Local/1") == "itinerary: doesn't visit every stop in order"
  expect complaint_about("{direct} Sleeper/2") == "itinerary[3]: comes after the finish"
  expect complaint_about(direct, dash.replace(`"Paris","Rome"]`, `"Paris","Calais","Rome"]`))
    == "itinerary: doesn't visit every stop in order"
}

test "an itinerary has to end before the race closes" {
  expect complaint_about(direct, dash.replace(`"arrival_day":1`, `"arrival_day":4`))
    == "itinerary[2]: arrives after the race has closed"
}

const by_day = "First/8 Second/8 Last/8"

test "a long transfer takes its full time" {
  at_c = `"C","zone":"UTC","transfer_minutes":`
  expect complaint_about(by_day, day_trip.replace("{at_c}10", "{at_c}120")) == ""
  expect complaint_about(by_day, day_trip.replace("{at_c}10", "{at_c}121"))
    == "itinerary[2]: doesn't leave the full transfer time"
}

test "all of a large purse can be spent" {
  dear = day_trip.replace(`"fare":10`, `"fare":600`)
  expect complaint_about(by_day, dear.replace(`"purse":500`, `"purse":1800`)) == ""
  expect complaint_about(by_day, dear.replace(`"purse":500`, `"purse":1799`))
    == "itinerary[2]: costs more than would be left in the purse"
}

test "a race lasts to the last minute of its days" {
  expect complaint_about(by_day, day_trip.replace(`"14:00"`, `"00:00","arrival_day":1`)) == ""
  expect complaint_about(by_day, day_trip.replace(`"14:00"`, `"00:01","arrival_day":1`))
    == "itinerary[2]: arrives after the race has closed"
}
