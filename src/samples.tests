// The races, plans and travelers that the tests share. To vary a race, copy it with other fields,
// or use the functions here, which fail the test if they're given a name that the race lacks.
import json
import time { TimeOfDay }
import ./delays { Odds }
import ./journey { Journey, Postcard, set_out }
import ./setup { NewRace }
import ./timetable { City, Service, Weekday }

// From Dover by Calais and Paris to Rome. The Local leaves Calais just as the Packet's passengers
// have had their time to transfer. This race is written as an organizer would send it, so that the
// tests notice if a field is renamed or stops being optional.
pub const dash_json = """
  \{"name":"Channel Dash","starts_at":"2027-03-01T10:00:00Z","days":3,"purse":200,
  "route":["Dover","Paris","Rome"],"skip_penalty_minutes":600,"seed":"fogg","delays":\{"percent":0},
  "cities":[
    \{"name":"Dover","zone":"Europe/London","transfer_minutes":10},
    \{"name":"Calais","zone":"Europe/Paris","transfer_minutes":30},
    \{"name":"Paris","zone":"Europe/Paris","transfer_minutes":45},
    \{"name":"Rome","zone":"Europe/Rome","transfer_minutes":20}],
  "services":[
    \{"name":"Packet","kind":"ferry","from":"Dover","to":"Calais",
      "departs":"10:00","arrives":"12:30","days":["mon","tue"],"fare":20},
    \{"name":"Local","kind":"train","from":"Calais","to":"Paris",
      "departs":"13:00","arrives":"17:00","days":["mon","tue"],"fare":15},
    \{"name":"Arrow","kind":"train","from":"Calais","to":"Paris",
      "departs":"16:00","arrives":"18:00","days":["mon"],"fare":70},
    \{"name":"Sleeper","kind":"train","from":"Paris","to":"Rome",
      "departs":"21:00","arrives":"09:00","arrival_day":1,"days":["mon","tue"],"fare":60}]}
  """

pub const dash = json.try_decode<NewRace>(dash_json) else panic("that's a race")

// These cost 95 coins.
pub const dash_legs = "Packet/1 Local/1 Sleeper/1"
pub const next_weeks_dash_legs = "Packet/8 Local/8 Sleeper/8"

// The same race, with every run late by up to two hours.
pub const stormy_dash = NewRace { ..dash, delays: Odds { percent: 100 } }

// Two stormy races that differ only in their seeds. In both the Packet is 36 minutes late, which
// is announced at minute 80. Nothing else is announced in either before minute 218.
pub const twin_dashes = [
  NewRace { ..stormy_dash, seed: "seed 409" },
  NewRace { ..stormy_dash, seed: "seed 418" },
]

// A one-day race that's small enough to follow by hand. It goes from A by way of C to D.
pub const day_trip = NewRace {
  name: "Monday",
  starts_at: moment("2027-03-08T00:00:00Z"),
  days: 1,
  purse: 500,
  route: ["A", "C", "D"],
  skip_penalty_minutes: 1_440,
  seed: "SEED",
  delays: Odds { max_minutes: 601 },
  cities: cities_in_utc("A B C D"),
  services: [
    train("First", "A", "B", "08:00", "09:00"),
    train("Second", "B", "C", "09:10", "10:00"),
    train("Later", "B", "C", "10:00", "11:00"),
    train("Shortcut", "B", "D", "10:00", "13:00"),
    train("Last", "C", "D", "12:00", "14:00"),
    train("Evening", "C", "D", "18:00", "20:00"),
  ],
}

pub const day_legs = "First/8 Second/8 Last/8"

// Each seed makes just one run of the day trip late: by how many minutes, and when that's
// announced.
pub table Late     | seed: Str {
  first_20_at_0830 | "555111"
  last_600_at_1010 | "5750089"
  last_601_at_1010 | "5661277"
  last_601_at_1011 | "1027493"
  last_601_at_1201 | "2678596"
}

pub fn with_late(race: NewRace, late: Late) -> NewRace { NewRace { ..race, seed: late.seed } }

// The same route with a purse of 100, and a choice between saving time and saving money.
pub const desk_trip = NewRace {
  ..day_trip,
  purse: 100,
  services: [
    train("First", "A", "B", "08:00", "09:00"),
    train("Second", "B", "C", "09:10", "10:00", fare: 30),
    train("Later", "B", "C", "10:00", "11:00"),
    train("Direct", "A", "C", "00:00", "10:00", fare: 40),
    train("Shortcut", "B", "D", "09:30", "10:00", fare: 5),
    train("Flyer", "C", "D", "10:30", "12:00", fare: 50),
    train("Last", "C", "D", "12:00", "14:00", fare: 20),
    train("Evening", "C", "D", "18:00", "00:00", fare: 5, arrival_day: 1),
  ],
}

// From A to C. First is 40 minutes late, which is announced at 08:42, and Later is 48 minutes late,
// which is announced at 10:14.
pub const short_trip = NewRace {
  name: "Monday",
  starts_at: day_trip.starts_at,
  days: 1,
  purse: 100,
  route: ["A", "C"],
  seed: "54",
  delays: Odds { percent: 50, max_minutes: 60, max_notice_minutes: 60 },
  cities: cities_in_utc("A B C"),
  services: [
    train("First", "A", "B", "08:00", "09:00"),
    train("Second", "B", "C", "09:20", "10:00", fare: 30),
    train("Later", "B", "C", "11:00", "12:00"),
  ],
}

pub const short_legs = "First/8 Second/8"

// From L to T and back, by way of P. Its seed makes Monday's Out arrive 20 minutes late, and
// nothing else late.
pub const round_trip = NewRace {
  name: "There and back",
  starts_at: day_trip.starts_at,
  days: 15,
  purse: 500,
  route: ["L", "T", "L"],
  seed: "7542",
  delays: Odds { percent: 2, max_minutes: 20, max_notice_minutes: 0 },
  cities: cities_in_utc("L P T"),
  services: [
    train("Out", "L", "P", "08:00", "09:00", days: Weekday.all),
    train("Far", "P", "T", "09:10", "09:10", arrival_day: 5, days: Weekday.all),
    train("Back", "T", "L", "20:00", "20:00", arrival_day: 5, days: Weekday.all),
    train("Home", "P", "L", "15:00", "16:00", days: Weekday.all),
  ],
}

pub const round_legs = "Out/8 Far/8 Back/13"

// This leaves no time for T after a missed connection.
pub const tight_round_trip = NewRace { ..round_trip, days: 11 }

pub const lenient_round_trip = NewRace { ..round_trip, skip_penalty_minutes: 1_440 }

// A race around a ring of 200 cities that takes this many legs, of a minute and a coin each. Its
// services are named by their turn, from 0.
pub fn ring(legs: Int) -> NewRace {
  NewRace {
    ..day_trip,
    purse: 1_000,
    cities: List.filled_by(200, i => City { name: "{i}", zone: "UTC", transfer_minutes: 0 }),
    route: [0, 150, 300, 450, legs].map(i => "{i % 200}"),
    services: List.filled_by(legs, i => hop("{i}", "{i % 200}", "{(i + 1) % 200}", i, i + 1, 1)),
  }
}

pub fn ring_legs(legs: Int) -> Text { List.filled_by(legs, i => "{i}/8").join(" ") }

pub fn moment(text: Str) -> Moment { time.parse(text) else panic("that's a time") }

pub fn time_of_day(text: Str) -> TimeOfDay {
  TimeOfDay.parse(text) else panic("that's a time of day")
}

fn cities_in_utc(names: Str) -> List<City> {
  names.words().map(name => City { name, zone: "UTC", transfer_minutes: 10 })
}

pub fn train(
  name: Str,
  from: Str,
  to: Str,
  departs: Str,
  arrives: Str,
  fare: Int = 10,
  arrival_day: Int = 0,
  days: [Weekday] = [:mon],
) -> Service {
  Service {
    name,
    kind: :train,
    from,
    to,
    departs: time_of_day(departs),
    arrives: time_of_day(arrives),
    arrival_day,
    days,
    fare,
  }
}

// A daily train for a timetable that's computed. Both times are in minutes after midnight on the
// day that it leaves.
pub fn hop(name: Str, from: Str, to: Str, departs: Int, arrives: Int, fare: Int) -> Service {
  Service {
    ..train(name, from, to, "00:00", "00:00", fare, arrival_day: arrives / 1440, days: Weekday.all),
    departs: TimeOfDay.from_ms_since_midnight(departs * 60_000),
    arrives: TimeOfDay.from_ms_since_midnight(arrives % 1440 * 60_000),
  }
}

fn service_index(race: NewRace, name: Str) -> Size {
  race.services.find_where(service => service.name == name) else panic("the race has that service")
}

pub fn without_service(take race: NewRace, name: Str) -> NewRace {
  _ = race.services.remove(service_index(race, name))
  race
}

pub fn with_service(take race: NewRace, name: Str, change: fn(edit Service)) -> NewRace {
  index = service_index(race, name)
  change(edit race.services[index])
  race
}

pub fn with_city(take race: NewRace, name: Str, change: fn(edit City)) -> NewRace {
  index = race.cities.find_where(city => city.name == name) else panic("the race has that city")
  change(edit race.cities[index])
  race
}

// The same race, with this city moved from UTC to Tokyo. Nothing may leave from it, and whatever
// arrives there does so at the same moment as before.
pub fn with_finish_in_tokyo(race: NewRace, name: Str) -> NewRace {
  var moved = with_city(race, name, city => { city.zone = "Asia/Tokyo" })
  for edit service in moved.services {
    if service.to == name { service.arrives = service.arrives.plus(9h) }
  }

  moved
}

// The JSON for legs such as "Packet/1 Local/2", which leave on March 1 and March 2 of 2027.
pub fn itinerary(legs: Str) -> Text {
  objects = legs.words().map(leg => {
    (service, day) = leg.cut('/')
    number = day?.to_int() else panic("a leg has its day")
    json.object().put("service", service).put("date", "2027-03-{number.zero_pad(2)}").finish()
  })

  "[{objects.join(",")}]"
}

// The JSON for an entry. `if_missed` has its instructions, with commas between them.
pub fn plan(legs: Str, if_missed: Str = "", traveler: Str = "Fogg") -> Text {
  "\{\"traveler\":{json.quote(traveler)},\"itinerary\":{itinerary(legs)},\"if_missed\":[{if_missed}]}"
}

pub const just_wait = `{"action":"wait"}`
pub const pay_more = `{"action":"pay_more"}`
pub const skip_stop = `{"action":"skip_stop"}`

// A traveler at the start of the dash with its usual legs, and their first postcard.
pub fn sample_journey() -> (Journey, Postcard) {
  set_out("Fogg", [0, 1, 3], [], dash.set_up("fresh"), dash.clock(), dash.starts_at)
}

// The same traveler, once they've reached Rome.
pub fn finished_journey() -> Journey {
  setup = dash.set_up("fresh")
  var journey = sample_journey().0
  while journey.progress().status is not :finished(_) {
    _ = journey.wake(setup, dash.clock(), dash.starts_at + 24h)
  }

  journey
}
