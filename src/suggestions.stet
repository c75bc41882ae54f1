// The route that suggests itineraries, going by the timetable alone.
import json { Json }
import server/http { Request, SignedIn }
import server/verbs { Verbs }
import ./course { Minutes, Money, Name }
import ./desk { Choice, trade_offs }
import ./itinerary { Leg, book_beginning, max_legs, names_runs }
import ./planner { Terms }
import ./quotes { Quote, quote }
import ./searches
import ./setup { Setup }
import ./state { database }

pub fn add_routes(edit router: http.Router<Text>) {
  router.with(
    http.Options { max_body: 2_000_000, slow: :finish },
    group => group.read("POST /races/:id/suggestions", ask),
  )
}

type FirstLegs = List<Leg> where it.size <= max_legs
type ServiceNames = List<Name> where it.size <= 1_000
type Limit = Int where 1 <= it <= 10

pub data Wishes is Json {
  begin_with: FirstLegs = [],
  budget: Money? = none,
  spare_minutes: Minutes = 0,
  avoid: ServiceNames = [],
  limit: Limit = 5,
}

data Suggestions is Json { suggestions: List<Quote> }

fn ask(_: SignedIn<Text>, request: Request, id: Str, wishes: Wishes) -> Suggestions {
  setup = database.read(request, state => state.race(id).1)
  Suggestions {
    suggestions: searches.in_turn(request, setup, () => suggest(setup.without_delays(), wishes)),
  }
}

// The terms say just what was wished for.
spec fn Wishes.come_to(self, setup: Setup, terms: Terms) -> Bool {
  purse = setup.course.purse
  terms.budget == (if @budget is some(budget) and budget <= purse { budget } else { purse })
    and terms.goal is :soonest
    and terms.spare_minutes == @spare_minutes
    and every at, service in setup.timetable.services {
      terms.avoided.has(at) == @avoid.has(service.name)
    }
}

spec fn are_quotes_for(setup: Setup, quotes: [Quote], choices: [Choice]) -> Bool {
  quotes.size == choices.size
    and every at, choice in choices { quotes[at].is_for(setup, choice.runs) }
}

fn suggest(setup: Setup, wishes: Wishes) -> List<Quote> {
  proved require setup.schedule.has_no_delays()

  claim before trade_offs(_, beginning, terms, limit) {
    names_runs(setup, wishes.begin_with, beginning.runs)
      and wishes.come_to(setup, terms)
      and limit == wishes.limit
  }

  // The reply has just the choices that are short enough to enter.
  claim if succeeds {
    any trade_offs returned choices {
      are_quotes_for(setup, result, choices.filter(choice => choice.runs.size <= 500))
    }
  }

  beginning = book_beginning(setup, wishes.begin_with, "begin_with")
  trade_offs(setup, beginning, wishes.terms(setup), wishes.limit)
    .filter(choice => choice.runs.size <= max_legs)
    .map(choice => quote(setup, choice.runs))
}

fn Wishes.terms(self, setup: Setup) -> Terms {
  claim if succeeds { @come_to(setup, result) }

  for index, name in @avoid { _ = setup.timetable.service_named(name, "avoid[{index}]") }

  var avoided = Set<Int>()
  for at, service in setup.timetable.services {
    if @avoid.has(service.name) { avoided.add(at) }
  }

  purse = setup.course.purse
  Terms { budget: min(@budget else purse, purse), spare_minutes: @spare_minutes, avoided }
}

pub proof fn suggestions_keep_secrets(one: Setup, other: Setup, wishes: Wishes) {
  require one.has_timetable_of(other)

  claim if suggest(one.without_delays(), wishes) returns first
      and suggest(other.without_delays(), wishes) returns second {
    first == second
  }
}
