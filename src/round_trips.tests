// A race from L to T and back, by way of P, which opens on Monday 2027-03-08 at 00:00. Its seed
// makes Monday's Out arrive 20 minutes late, and nothing else late.
import json

pub const round_trip = """
  \{"name":"There and back","starts_at":"2027-03-08T00:00:00Z","days":15,"purse":500,
  "route":["L","T","L"],
  "seed":"7542","delays":\{"percent":2,"max_minutes":20,"max_notice_minutes":0},
  "cities":[
    \{"name":"L","zone":"UTC","transfer_minutes":10},
    \{"name":"P","zone":"UTC","transfer_minutes":10},
    \{"name":"T","zone":"UTC","transfer_minutes":10}],
  "services":[
    {daily("Out", "L", "P", "08:00", "09:00")},
    {daily("Far", "P", "T", "09:10", "09:10", arrival_day: 5)},
    {daily("Back", "T", "L", "20:00", "20:00", arrival_day: 5)},
    {daily("Home", "P", "L", "15:00", "16:00")}]}
  """

// This leaves no time for T after a missed connection.
pub const tight_round_trip = round_trip.replace(`"days":15`, `"days":11`)

pub const lenient_round_trip = round_trip.replace(`"purse"`, `"skip_penalty_minutes":1440,"purse"`)

fn daily(name: Str, from: Str, to: Str, departs: Str, arrives: Str, arrival_day: Int = 0) -> Text {
  """
    \{"name":"{name}","kind":"train","from":"{from}","to":"{to}",
    "departs":"{departs}","arrives":"{arrives}","arrival_day":{arrival_day},
    "days":["mon","tue","wed","thu","fri","sat","sun"],"fare":10}
    """
}

pub fn round_plan(traveler: Str, action: Str) -> Text {
  """
    \{"traveler":{json.quote(traveler)},"if_missed":[\{"action":"{action}"}],"itinerary":[
      \{"service":"Out","date":"2027-03-08"},
      \{"service":"Far","date":"2027-03-08"},
      \{"service":"Back","date":"2027-03-13"}]}
    """
}
