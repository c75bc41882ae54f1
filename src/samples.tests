// The races, plans and travelers that the tests share.
import json
import ./journey { Journey, Postcard, set_out }
import ./setup { NewRace }

// From Dover by Calais and Paris to Rome. The Local leaves Calais just as the Packet's passengers
// have had their time to transfer.
pub const dash = """
  \{"name":"Channel Dash","starts_at":"2027-03-01T10:00:00Z","days":3,"purse":200,
  "route":["Dover","Paris","Rome"],"skip_penalty_minutes":600,"seed":"fogg","delays":\{"percent":0},
  "cities":[
    \{"name":"Dover","zone":"Europe/London","transfer_minutes":10},
    \{"name":"Calais","zone":"Europe/Paris","transfer_minutes":30},
    \{"name":"Paris","zone":"Europe/Paris","transfer_minutes":45},
    \{"name":"Rome","zone":"Europe/Rome","transfer_minutes":20}],
  "services":[
    \{"name":"Packet","kind":"ferry","from":"Dover","to":"Calais",
      "departs":"10:00","arrives":"12:30","days":["mon","tue"],"fare":20},
    \{"name":"Local","kind":"train","from":"Calais","to":"Paris",
      "departs":"13:00","arrives":"17:00","days":["mon","tue"],"fare":15},
    \{"name":"Arrow","kind":"train","from":"Calais","to":"Paris",
      "departs":"16:00","arrives":"18:00","days":["mon"],"fare":70},
    \{"name":"Sleeper","kind":"train","from":"Paris","to":"Rome",
      "departs":"21:00","arrives":"09:00","arrival_day":1,"days":["mon","tue"],"fare":60}]}
  """

// The same race, with every run late by up to two hours.
pub const stormy_dash = dash.replace(`"percent":0`, `"percent":100`)

// Two stormy races that differ only in their seeds. In both the Packet is 36 minutes late, which
// is announced at minute 80. Nothing else is announced in either before minute 218.
pub const twin_dashes = [
  stormy_dash.replace("fogg", "seed 409"),
  stormy_dash.replace("fogg", "seed 418"),
]

// An entry, which by default takes Monday's Packet, Local and Sleeper, for 95 coins.
pub fn plan(
  traveler: Str,
  if_missed: Str = "",
  services: Str = "Packet Local Sleeper",
  date: Str = "2027-03-01",
) -> Text {
  legs = services.words()
    .map(service => json.object().put("service", service).put("date", date).finish())
  "\{\"traveler\":{json.quote(traveler)},\"itinerary\":[{legs.join(",")}],\"if_missed\":[{if_missed}]}"
}

// A traveler at the start of the dash with that entry, and their first postcard.
pub fn sample_journey() -> (Journey, Postcard) {
  race = json.decode<NewRace>(dash)
  set_out("Fogg", [0, 1, 3], [], race.set_up("fresh"), race.clock(), race.starts_at)
}

// The same traveler, once they've reached Rome.
pub fn finished_journey() -> Journey {
  race = json.decode<NewRace>(dash)
  setup = race.set_up("fresh")
  var journey = sample_journey().0
  while journey.progress().status is not :finished(_) {
    _ = journey.wake(setup, race.clock(), race.starts_at + 24h)
  }

  journey
}
