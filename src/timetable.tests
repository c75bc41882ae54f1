import error
import ./samples { moment, time_of_day }

fn at(text: Str) -> Minute { minute_of(moment("{text}:00Z")) }

// One daily ferry, from Here to There.
fn crossing(from: Str, departs: Str, to: Str, arrives: Str, arrival_day: Int = 0) -> Timetable {
  Timetable {
    cities: [
      City { name: "Here", zone: from, transfer_minutes: 0 },
      City { name: "There", zone: to, transfer_minutes: 0 },
    ],
    services: [
      Service {
        name: "Ferry",
        kind: :ferry,
        from: "Here",
        to: "There",
        departs: time_of_day(departs),
        arrives: time_of_day(arrives),
        arrival_day,
        days: copy Weekday.all[..],
        fare: 1,
      },
    ],
  }
}

// How long each run takes, of those that leave in `days` days from midnight UTC on `date`.
fn Timetable.lengths(self, date: Str, days: Int = 1) -> List<Int> {
  opens = at("{date}T00:00")
  @runs(opens, opens + days * 1440).map(run => run.arrives - run.departs)
}

fn Timetable.bad_field(self) -> Text {
  _ = @lengths("2027-03-01") catch e { return error.field_of(e) }
  ""
}

test "a crossing takes as long in either direction" {
  expect crossing("Europe/London", "10:00", "Europe/Paris", "11:40").lengths("2027-03-01") == [40]
  expect crossing("Europe/Paris", "10:00", "Europe/London", "09:40").lengths("2027-03-01") == [40]
  expect crossing("Asia/Kolkata", "10:00", "Asia/Kathmandu", "10:55").lengths("2027-03-01") == [40]
}

test "the date line neither gives nor takes a day" {
  eastward = crossing("Pacific/Apia", "08:00", "Pacific/Pago_Pago", "15:00", -1)
  westward = crossing("Pacific/Pago_Pago", "08:00", "Pacific/Apia", "15:00", 1)
  expect eastward.lengths("2027-03-01") == [420] and westward.lengths("2027-03-01") == [420]
}

test "a night on which the clocks change counts the minutes that really pass" {
  sleeper = crossing("Europe/Paris", "22:00", "Europe/Rome", "08:00", 1)
  expect sleeper.lengths("2027-03-26", 3) == [600, 540, 600]
  expect sleeper.lengths("2027-10-29", 3) == [600, 660, 600]
}

test "a departure that the clocks skip doesn't run, and one that they repeat runs once" {
  early = crossing("Europe/Paris", "02:30", "Europe/Paris", "04:00")
  expect early.lengths("2027-03-28").is_empty()
  expect early.lengths("2027-10-31") == [150]
}

test "an arrival that the clocks skip or repeat is the first reading after the departure" {
  expect crossing("Europe/Paris", "01:30", "Europe/Paris", "02:30").lengths("2027-03-28")[0] == 60
  expect crossing("UTC", "00:10", "Europe/Paris", "02:30").lengths("2027-10-31") == [20]
  expect crossing("UTC", "00:45", "Europe/Paris", "02:30").lengths("2027-10-31") == [45]
}

test "operating days go by the local date of departure" {
  var mondays = crossing("Asia/Tokyo", "06:00", "Asia/Seoul", "09:00")
  mondays.services[0].days = [:mon]
  runs = mondays.runs(at("2027-03-01T00:00"), at("2027-03-15T00:00"))
  expect runs.map(run => run.departs) == [at("2027-03-07T21:00"), at("2027-03-14T21:00")]
  expect "{Date.from_day_number(runs[0].day)}" == "2027-03-08"
}

test "a run may leave as the race opens, but not as it closes" {
  expect crossing("UTC", "00:00", "UTC", "01:00").lengths("2027-03-01", 2) == [60, 60]
}

test "a trip keeps its times, whichever two zones it's written in" (
  from: u16,
  to: u16,
  start: u16,
  length: u16,
) {
  names = tzdata.names()
  (origin, destination) = (names[Int(from) % names.size], names[Int(to) % names.size])

  // No zone changes its clocks in these three months, so each local time has one meaning.
  departs = at("2027-05-15T00:00") + start
  arrives = departs + 1 + length
  leaves = (tzdata.load(origin) else panic("it's listed")).to_local(moment_of(departs))
  lands = (tzdata.load(destination) else panic("it's listed")).to_local(moment_of(arrives))

  days = time.days_between(leaves.date, lands.date)
  written = crossing(origin, "{leaves.time}", destination, "{lands.time}", days)
  expect written.runs(departs, departs + 1).map(run => (run.departs, run.arrives))
    == [(departs, arrives)]
}

test "a timetable that contradicts itself is refused" {
  expect crossing("Europe/London", "10:00", "Europe/Paris", "11:00").bad_field()
    == "services[0].arrives"

  var ferry = crossing("UTC", "10:00", "UTC", "11:00")
  ferry.services[0].to = each("Here", "Atlantis")
  expect ferry.bad_field() == "services[0].to"
  ferry.services.push(ferry.services[0])
  expect ferry.bad_field() == "services[1].name"
  ferry.cities[1].name = "Here"
  expect ferry.bad_field() == "cities[1].name"
}
