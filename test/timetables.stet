// The races and entries that the scripts in this folder send. This file isn't a script.
import json { Json }
import time { Date, TimeOfDay }

pub data City is Json { name: Text, zone: Text = "UTC", transfer_minutes: Int = 0 }
pub data Leg is Json { service: Text, date: Date }
data Instruction is Json { action: Text = "skip_stop", max_late_minutes: Int = 0 }

pub data Service is Json {
  name: Text,
  kind: Text = "train",
  from: Text,
  to: Text,
  departs: TimeOfDay,
  arrives: TimeOfDay,
  arrival_day: Int,
  days: List<Text> = ["mon", "tue", "wed", "thu", "fri", "sat", "sun"],
  fare: Int = 1,
}

const shuttles = 28

pub fn service(number: Int) -> Service {
  (to, arrival_day) = if number < shuttles {
    (1 - number % 2, 0)
  } else if number == shuttles {
    (2, 90)
  } else {
    (3 + number % 197, 50)
  }

  departs = TimeOfDay.from_ms_since_midnight(number * 600_000)
  Service {
    name: "service {number}",
    from: "city {number % 2}",
    to: "city {to}",
    departs,
    arrives: departs.plus(10m),
    arrival_day,
  }
}

// The largest race that the limits allow, with a timetable that's hard to replan in. A tight
// shuttle between two cities covers all but the last stop, the finish is 90 days off, and every
// other service is a long ride to nowhere.
pub fn largest_race(starts_at: Moment, percent_late: Int) -> Text {
  json.object()
    .put("name", "The largest race")
    .put("starts_at", "{starts_at}")
    .put("days", 100)
    .put("speed", 86_400)
    .put("purse", 1_000_000_000)
    .put("route", List.filled_by(30, i => "city {if i <= shuttles { i % 2 } else { 2 }}"))
    .put("seed", "largest")
    .object("delays", json.object().put("percent", percent_late).put("max_minutes", 9))
    .put("cities", List.filled_by(200, i => City { name: "city {i}" }))
    .put("services", List.filled_by(1_000, i => service(i)))
    .finish()
}

// An entry for that race, with as many instructions as it may have. Its last leg is to "city 2".
pub fn largest_entry(starts_at: Moment) -> Text {
  date = time.date(starts_at + 24h)
  json.object()
    .put("traveler", "Fogg")
    .put("itinerary", List.filled_by(shuttles + 1, i => Leg { service: "service {i}", date }))
    .put("if_missed", List.filled(5, Instruction {}))
    .finish()
}

// A shuttle between cities 1 and 2 calls at a hub, city 0, which is so reached with any number of
// stops behind. From there, ten ever cheaper services reach the finish late in the race, and all
// the rest go to cities whose transfers never end.
fn hub_service(number: Int) -> Service {
  usual = Service { ..service(number), from: "city 0", arrival_day: 0 }
  if number < 57 {
    calls = [1, 0, 2, 0, 1]
    Service { ..usual, from: "city {calls[number % 4]}", to: "city {calls[number % 4 + 1]}" }
  } else if number < 67 {
    Service { ..usual, to: "city 3", arrival_day: 99, fare: 100 - number }
  } else {
    Service { ..usual, to: "city {4 + number % 196}", arrival_day: 1 }
  }
}

// As large as `largest_race`, and as hard as can be for the planning desk.
pub fn hub_race() -> Text {
  json.object()
    .put("name", "The hardest race to plan")
    .put("starts_at", "2999-01-01T00:00:00Z")
    .put("days", 100)
    .put("purse", 1_000_000_000)
    .put("route", List.filled_by(30, i => "city {if i < 29 { 1 + i % 2 } else { 3 }}"))
    .put("cities", List.filled_by(200, i => City {
      name: "city {i}",
      transfer_minutes: if i < 4 { 0 } else { 1_000_000 },
    }))
    .put("services", List.filled_by(1_000, i => hub_service(i)))
    .finish()
}
