// The routes for setting up a race and looking at it.
import codec
import error
import format
import json { Json }
import server/http { Created, Reply, Request, Response, SignedIn }
import server/verbs { Verbs }
import ./access
import ./course { Minutes, Money }
import ./delays { Odds }
import ./desk
import ./paging { Page, Wanted }
import ./race_time { Present, moment_of, present }
import ./refusals { invalid }
import ./searches
import ./setup { NewRace, Setup }
import ./state { database, Phase, Race }
import ./timetable { Cities, Services }

pub fn add_routes(edit router: http.Router<Text>) {
  router.with(http.Options { max_body: 2_000_000 }, group => group.write("POST /races", create))
  router.read("GET /races", list)
  router.with(http.Options { slow: :finish }, group => group.read("GET /races/:id", show))
  router.write("DELETE /races/:id", delete)
}

data Summary is Json { id: Text, name: Text, phase: Phase, starts_at: Moment, speed: Int }

fn summary(id: Str, race: Race, phase: Phase) -> Summary {
  Summary { id, name: race.name, phase, starts_at: race.clock.starts_at, speed: race.clock.speed }
}

// Whether the race can be finished, by the timetable.
data Prospects is Json { least_purse: Int?, can_finish: Bool }

fn Prospects.new(setup: Setup) -> Prospects {
  least_purse = desk.least_purse(setup)
  Prospects { least_purse, can_finish: least_purse is some(least) and least <= setup.course.purse }
}

data Receipt is Json { summary: format.Flat<Summary>, prospects: format.Flat<Prospects> }

fn create(caller: SignedIn<Text>, request: Request, new: NewRace) -> Response {
  fresh_seed = codec.hex(Random.bytes(16))
  setup = request.compute(() => Frozen.of(new.set_up(fresh_seed)))
  prospects = searches.in_turn(request, setup, () => Prospects(setup))
  database.write(request, caller, (state, tx) => {
    if new.starts_at <= tx.now { fail invalid("starts_at", "must be in the future") }

    id = tx.new_id()
    race = Race {
      organizer: tx.user_id,
      name: new.name,
      clock: new.clock(),
      closes: setup.course.closes,
    }

    state.races.insert(id, race)
    state.setups.insert(id, setup)
    created = summary(id, race, state.phase(id, race, tx.now))
    Created(Receipt { summary: format.Flat(created), prospects: format.Flat(prospects) }).respond()
  })
}

fn list(_: SignedIn<Text>, request: Request, wanted: Wanted) -> Page<Summary> {
  now = Clock.now()
  database.read(request, state => {
    newest_first = state.races.all().reversed()
    page = newest_first.page(wanted.cursor, wanted.limit, (id, race) => {
      summary(id, race, state.phase(id, race, now))
    })

    Page { items: page.items, next: page.next }
  })
}

data Details is Json {
  summary: format.Flat<Summary>,
  closes_at: Moment,  // on the race's clock
  entries: Int,
  purse: Money,
  prospects: format.Flat<Prospects>,
  route: List<Text>,
  skip_penalty_minutes: Minutes,
  delays: Odds,
  organizer_chose_seed: Bool,
  seed: Text?,
  cities: Cities,
  services: Services,
}

fn show(_: SignedIn<Text>, request: Request, id: Str) -> Details {
  now = present()
  (race, phase, setup, entries) = database.read(request, state => {
    (race, setup) = state.race(id)
    (race, state.phase(id, race, now.moment), setup, state.entries.count_under(id))
  })

  searches.in_turn(request, setup, () => details(id, race, phase, setup, entries, now))
}

fn details(id: Str, race: Race, phase: Phase, setup: Setup, entries: Int, now: Present) -> Details {
  (course, cities) = (setup.course, setup.timetable.cities)
  Details {
    summary: format.Flat(summary(id, race, phase)),
    closes_at: moment_of(course.closes),
    entries,
    purse: course.purse,
    prospects: format.Flat(Prospects(setup)),
    route: ([course.origin] + course.stops).map(city => cities[city].name),
    skip_penalty_minutes: course.skip_penalty,
    delays: setup.odds,
    organizer_chose_seed: setup.organizer_chose_seed,
    seed: race.seed(setup, now),
    cities,
    services: setup.timetable.services,
  }
}

pub proof fn details_keep_secrets(
  id: Text,
  race: Race,
  phase: Phase,
  one: Setup,
  other: Setup,
  entries: Int,
  now: Present,
) {
  require one.looks_like(other, race.clock.minute_at(now.moment))

  claim if details(id, race, phase, one, entries, now) returns first
      and details(id, race, phase, other, entries, now) returns second {
    identical(first, second)
  }
}

fn delete(caller: SignedIn<Text>, request: Request, id: Str) -> Response {
  database.write(request, caller, (state, tx) => {
    access.check_organizer(tx, error.found(state.races.get(id)))
    if state.is_in_use(id, tx.now) {
      fail error.conflict(
        "a race with entries is kept until a week after it closes and its results are in",
        code: "race_in_use",
      )
    }

    state.remove_race(id, tx.now)
    http.empty(204)
  })
}
