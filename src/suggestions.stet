// The route that suggests itineraries, going by the timetable alone.
import json { Json }
import server/http { Request, SignedIn }
import server/verbs { Verbs }
import ./course { Minutes, Money, Name }
import ./desk { trade_offs }
import ./itinerary { Leg, book_beginning }
import ./planner { Terms }
import ./quotes { Quote, quote }
import ./searches
import ./setup { Setup }
import ./state { database }

pub fn add_routes(edit router: http.Router<Text>) {
  router.with(
    http.Options { max_body: 2_000_000, slow: :finish },
    group => group.read("POST /races/:id/suggestions", ask),
  )
}

const max_legs = 500  // as in an entry's Itinerary

type FirstLegs = List<Leg> where it.size <= max_legs
type ServiceNames = List<Name> where it.size <= 1_000
type Limit = Int where 1 <= it <= 10

pub data Wishes is Json {
  begin_with: FirstLegs = [],
  budget: Money? = none,
  spare_minutes: Minutes = 0,
  avoid: ServiceNames = [],
  limit: Limit = 5,
}

data Suggestions is Json { suggestions: List<Quote> }

fn ask(_: SignedIn<Text>, request: Request, id: Str, wishes: Wishes) -> Suggestions {
  setup = database.read(request, state => state.race(id).1)
  Suggestions { suggestions: searches.in_turn(request, setup, () => suggest(setup, wishes)) }
}

fn suggest(setup: Setup, wishes: Wishes) -> List<Quote> {
  beginning = book_beginning(setup, wishes.begin_with, "begin_with")
  trade_offs(setup, beginning, wishes.terms(setup), wishes.limit)
    .filter(choice => choice.runs.size <= max_legs)
    .map(choice => quote(setup, choice.runs))
}

fn Wishes.terms(self, setup: Setup) -> Terms {
  var avoided = Set<Int>()
  for index, name in @avoid {
    avoided.add(setup.timetable.service_named(name, "avoid[{index}]"))
  }

  purse = setup.course.purse
  Terms { budget: min(@budget else purse, purse), spare_minutes: @spare_minutes, avoided }
}
