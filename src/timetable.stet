// The organizer's timetable, in local times, and how it's laid out as dated runs.
import json { Json }
import time { Date, TimeOfDay }
import tzdata
import zone { LocalTime, Zone }
import ./course { CityId, Minutes, Money, Name, Run }
import ./race_time { Minute, local_text, minute_of, moment_of }
import ./refusals { invalid }

pub type ZoneName = Text where tzdata.load(it) is not none, "must be a zone such as Europe/Paris"
pub type ClockTime = TimeOfDay where it.second == 0 and it.ms == 0, "must be a whole minute"
pub type Weekday = mon | tue | wed | thu | fri | sat | sun
pub type Vehicle = train | ferry

// The local date of arrival, in days after the local date of departure. Crossing the date line
// eastward can make it negative.
pub type ArrivalDay = Int where -2 <= it <= 100

pub data City is Json { name: Name, zone: ZoneName, transfer_minutes: Minutes }

pub data Service is Json {
  name: Name,
  kind: Vehicle,
  from: Name,
  to: Name,
  departs: ClockTime,
  arrives: ClockTime,
  arrival_day: ArrivalDay = 0,
  days: Weekdays,
  fare: Money,
}

pub type Weekdays = List<Weekday> where 1 <= it.size <= 7
pub type Cities = List<City> where it.size <= 200
pub type Services = List<Service> where it.size <= 1_000

pub data Timetable { cities: Cities, services: Services }

// `field` says where in the request the name was, in case there's no such city.
pub fn Timetable.city_named(self, name: Str, field: Str) -> CityId {
  @cities.find_where(city => city.name == name) else fail invalid(field, "isn't one of the cities")
}

pub fn Timetable.service_named(self, name: Str, field: Str) -> Size {
  @services.find_where(service => service.name == name)
    else fail invalid(field, "isn't in the timetable")
}

pub fn City.local_time(self, minute: Minute) -> Text { local_text(minute, @time_zone()) }

pub fn City.time_zone(self) -> Zone { tzdata.load(@zone) else panic("a ZoneName names a zone") }

// The run goes between its service's two cities, for its service's fare.
pub spec fn Timetable.lists(self, run: Run) -> Bool {
  @services.get(run.service) is some(service)
    and @cities.get(run.from)?.name == service.from
    and @cities.get(run.to)?.name == service.to
    and run.fare == service.fare
}

// Returns every run that's meant to leave from `opens` until just before `closes`, in order of
// departure. It fails if the timetable contradicts itself.
pub fn Timetable.runs(self, opens: Minute, closes: Minute) -> List<Run> {
  claim if succeeds {
    every run in result { @lists(run) }
  }

  check_unique(@cities.map(city => city.name), "cities")
  check_unique(@services.map(service => service.name), "services")
  zones = @cities.map(city => city.time_zone())

  // A local date is within a day of the date in UTC.
  dates = time.date(moment_of(opens) - 24h).through(time.date(moment_of(closes) + 24h))

  var runs = List<Run>()
  for index, service in @services {
    field = "services[{index}]"
    from = @city_named(service.from, "{field}.from")
    to = @city_named(service.to, "{field}.to")
    if from == to { fail invalid("{field}.to", "must be another city") }

    for date in dates {
      departs = service.departure_on(date, zones[from]) else continue
      if not (opens <= departs < closes) { continue }
      arrives = service.arrival_after(departs, date, zones[to])
        else fail invalid("{field}.arrives", "isn't after its departure at {moment_of(departs)}")
      day = date.day_number()
      runs.push(Run { service: index, day, from, to, departs, arrives, fare: service.fare })
    }
  }

  runs.sort_by_int(run => run.departs)
  runs
}

fn check_unique(names: [Name], field: Str) {
  for index, name in names {
    if names[..index].has(name) { fail invalid("{field}[{index}].name", "is used twice") }
  }
}

// Returns none if the service doesn't run on this local date.
fn Service.departure_on(self, date: Date, origin: Zone) -> Minute? {
  if not @days.has(Weekday.all[date.weekday() - 1]) { return none }
  match origin.to_moment(LocalTime { date, time: @departs }) {
    :unique(moment) | :ambiguous(moment, _) => minute_of(moment)
    :skipped(_, _) => none
  }
}

// Returns none if the run that leaves on `date` wouldn't arrive after it left.
fn Service.arrival_after(self, departs: Minute, date: Date, destination: Zone) -> Minute? {
  arrival_date = date.plus_days(@arrival_day) else panic("races end long before the year 9999")
  moment = match destination.to_moment(LocalTime { date: arrival_date, time: @arrives }) {
    :unique(only) | :skipped(_, only) => only
    :ambiguous(first, second) => if minute_of(first) > departs { first } else { second }
  }

  if minute_of(moment) > departs { minute_of(moment) } else { none }
}
