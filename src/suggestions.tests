// Compares the desk with a slow model that follows README.md's words, on small random races.
import random
import time { Date }
import ./course { RunId }
import ./desk { least_purse }
import ./itinerary { book }
import ./samples { desk_trip, hop, ring }
import ./setup { NewRace }
import ./traveler { Traveler }
import ./worlds { Trip, every_trip }

// Its runs crowd into the race's last 40 minutes, so that ties and tight changes are common.
fn random_race(edit rng: random.Rng) -> NewRace {
  var race = copy desk_trip
  names = race.cities.map(city => city.name)
  race.purse = rng.below(30)
  race.route = ["A D", "A C D", "A B A", "A C A C"][rng.below(4)].words().map(name => copy name)
  for edit city in race.cities { city.transfer_minutes = rng.below(4) }
  race.services = List.filled_by(40, i => {
    (from, departs) = (rng.below(4), 1400 + rng.below(40))
    to = (from + rng.between(1, 3)) % 4
    hop("{i}", names[from], names[to], departs, departs + rng.between(1, 6), rng.below(9))
  })

  race
}

fn with_percent_late(take race: NewRace, percent: Int) -> Setup {
  race.delays.percent = percent
  race.set_up("unused")
}

fn every_itinerary(setup: Setup, purse: Int) -> List<Trip> {
  (course, schedule) = (setup.course, setup.schedule)
  runs = List.filled_by(schedule.run_count(), id => schedule.scheduled(id))
  every_trip(course, runs, Trip { city: course.origin, ready: course.opens }, course.stops, purse)
}

fn written(setup: Setup, runs: [RunId]) -> List<Leg> {
  runs.map(id => {
    run = setup.schedule.scheduled(id)
    Leg { service: setup.timetable.services[run.service].name, date: Date.from_day_number(run.day) }
  })
}

fn meets(setup: Setup, wishes: Wishes, trip: Trip) -> Bool {
  legs = written(setup, trip.legs)
  if legs.first_items(wishes.begin_with.size) != wishes.begin_with { return false }
  if wishes.budget is some(budget) and trip.fare > budget { return false }
  runs = trip.legs.map(id => setup.schedule.scheduled(id))
  for i in wishes.begin_with.size..legs.size {
    if wishes.avoid.has(legs[i].service) { return false }
    needed = setup.timetable.cities[runs[i].from].transfer_minutes + wishes.spare_minutes
    if i > 0 and runs[i].departs - runs[i - 1].arrives < needed { return false }
  }

  true
}

fn check_journey(calm: Setup, runs: [RunId], suggestion: Quote) {
  var traveler = Traveler(calm.course, runs, [])
  while traveler.due is some(now) { _ = traveler.step(calm.course, calm.schedule.board_at(now)) }
  expect traveler.status == :finished(calm.course.opens + suggestion.race_minutes)
  expect traveler.position.spent == suggestion.fare
}

// Returns how many suggestions there were.
fn compare_with_model(seed: Int) -> Int {
  var rng = random.new(seed)
  race = random_race(edit rng)
  (calm, stormy) = (with_percent_late(race, 0), with_percent_late(race, 100))
  at_any_price = every_itinerary(calm, 1_000)
  expect least_purse(stormy) == at_any_price.map(trip => trip.fare).min()

  affordable = at_any_price.filter(trip => trip.fare <= race.purse)
  begun = written(calm, rng.choice(affordable)?.legs else [])
  wishes = Wishes {
    begin_with: begun.first_items(rng.below(3)),
    budget: if rng.chance(0.5) { rng.below(35) } else { none },
    spare_minutes: rng.below(4),
    avoid: List.filled_by(rng.below(8), _ => "{rng.below(40)}"),
    limit: rng.between(1, 5),
  }

  var expected = List<Trip>()
  candidates = affordable.filter(trip => meets(calm, wishes, trip))
  for trip in candidates.sorted_by(trip => (trip.arrives, trip.fare, trip.legs.size)) {
    if expected.all(sooner => trip.fare < sooner.fare) { expected.push(trip) }
  }

  suggestions = suggest(stormy.without_delays(), wishes)
  expect suggestions == suggest(calm, wishes)
  expect suggestions.map(it => (calm.course.opens + it.race_minutes, it.fare, it.legs.size))
    == expected.first_items(wishes.limit).map(it => (it.arrives, it.fare, it.legs.size))
  for suggestion in suggestions {
    runs = book(stormy, suggestion.itinerary)
    expect candidates.any(trip => trip.legs == runs)
    check_journey(calm, runs, suggestion)
  }

  suggestions.size
}

test "the suggestions are the best of every itinerary, and each goes as it says" (seed: Int) {
  _ = compare_with_model(seed)
}

test "the model is compared where there's no suggestion, one and several" {
  counts = List.filled_by(1000, seed => compare_with_model(seed))
  for size in 0..=3 { expect counts.count(count => count == size) >= 5 }
}

test "a suggestion with over 500 legs is left out, counting those that it begins with" {
  legs = each(500, 501)
  var race = ring(legs)

  // A slower way, which saves a leg and two coins.
  race.services.push(
    hop("Slow", race.services[legs - 2].from, race.services[legs - 1].to, 600, 700, 0)
  )
  setup = race.set_up("unused").without_delays()
  begin_with = written(setup, List.filled_by(each(0, 498), id => id))
  sizes: List<Int> = if legs == 500 { [500, 499] } else { [500] }
  expect suggest(setup, Wishes { begin_with }).map(it => it.itinerary.size) == sizes
  expect suggest(setup, Wishes { begin_with, limit: 1 }).is_empty() == (legs == 501)
}

test "the least purse ignores the limit on legs, and may be far more than any purse" {
  var race = ring(501)
  for edit service in race.services { service.fare = 1_000_000_000 }
  expect least_purse(race.set_up("unused")) == 501_000_000_000
}

test "there are five suggestions, unless another limit is given" {
  services = List.filled_by(12, i => hop("{i}", "A", "D", 0, 60 + i, 50 - i))
  setup = NewRace { ..desk_trip, route: ["A", "D"], services }.set_up("unused")

  expect suggest(setup, json.decode<Wishes>(`{}`)).size == 5
  expect suggest(setup, Wishes { limit: 10 }).size == 10
}
