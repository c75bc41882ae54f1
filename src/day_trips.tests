// A one-day race that's small enough to follow by hand. It opens on Monday 2027-03-08 at 00:00, and
// goes from A by way of C to D.
import ./samples { plan }

pub const day_trip = """
  \{"name":"Monday","starts_at":"2027-03-08T00:00:00Z","days":1,"purse":500,"route":["A","C","D"],
  "skip_penalty_minutes":1440,"seed":"SEED","delays":\{"max_minutes":601},
  "cities":[
    \{"name":"A","zone":"UTC","transfer_minutes":10},
    \{"name":"B","zone":"UTC","transfer_minutes":10},
    \{"name":"C","zone":"UTC","transfer_minutes":10},
    \{"name":"D","zone":"UTC","transfer_minutes":10}],
  "services":[
    {train("First", "A", "B", "08:00", "09:00")},
    {train("Second", "B", "C", "09:10", "10:00")},
    {train("Later", "B", "C", "10:00", "11:00")},
    {train("Shortcut", "B", "D", "10:00", "13:00")},
    {train("Last", "C", "D", "12:00", "14:00")},
    {train("Evening", "C", "D", "18:00", "20:00")}]}
  """

pub const without_later = day_trip.replace("{train("Later", "B", "C", "10:00", "11:00")},", "")

pub const without_evening =
  day_trip.replace(",\n  {train("Evening", "C", "D", "18:00", "20:00")}", "")

// The same route with a purse of 100, and a choice between saving time and saving money.
pub const desk_trip = """
  {day_trip.cut_text(`"services"`).0.replace(`"purse":500`, `"purse":100`)}"services":[
    {train("First", "A", "B", "08:00", "09:00")},
    {train("Second", "B", "C", "09:10", "10:00", fare: 30)},
    {train("Later", "B", "C", "10:00", "11:00")},
    {train("Direct", "A", "C", "00:00", "10:00", fare: 40)},
    {train("Shortcut", "B", "D", "09:30", "10:00", fare: 5)},
    {train("Flyer", "C", "D", "10:30", "12:00", fare: 50)},
    {train("Last", "C", "D", "12:00", "14:00", fare: 20)},
    {train("Evening", "C", "D", "18:00", "00:00", fare: 5).replace("}", `,"arrival_day":1}`)}]}
  """

// From A to C. First is 40 minutes late, which is announced at 08:42, and Later is 48 minutes late,
// which is announced at 10:14.
pub const short_trip = """
  \{"name":"Monday","starts_at":"2027-03-08T00:00:00Z","days":1,"purse":100,"route":["A","C"],
  "seed":"54","delays":\{"percent":50,"max_minutes":60,"max_notice_minutes":60},
  "cities":[
    \{"name":"A","zone":"UTC","transfer_minutes":10},
    \{"name":"B","zone":"UTC","transfer_minutes":10},
    \{"name":"C","zone":"UTC","transfer_minutes":10}],
  "services":[
    {train("First", "A", "B", "08:00", "09:00")},
    {train("Second", "B", "C", "09:20", "10:00", fare: 30)},
    {train("Later", "B", "C", "11:00", "12:00")}]}
  """

fn train(name: Str, from: Str, to: Str, departs: Str, arrives: Str, fare: Int = 10) -> Text {
  """
    \{"name":"{name}","kind":"train","from":"{from}","to":"{to}",
    "departs":"{departs}","arrives":"{arrives}","days":["mon"],"fare":{fare}}
    """
}

// Each seed makes just one run late: by how many minutes, and when that's announced.
pub table Late     | seed: Str {
  first_20_at_0830 | "555111"
  last_600_at_1010 | "5750089"
  last_601_at_1010 | "5661277"
  last_601_at_1011 | "1027493"
  last_601_at_1201 | "2678596"
}

pub fn with_late(race: Str, late: Late) -> Text { race.replace("SEED", late.seed) }

pub fn day_plan(if_missed: Str = "", services: Str = "First Second Last") -> Text {
  plan("Fogg", if_missed, services, date: "2027-03-08")
}
