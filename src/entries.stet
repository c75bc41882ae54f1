// The routes for a player's entry in a race.
import error
import json { Json }
import server/http { Request, Response, SignedIn }
import server/private_rows { Private }
import server/verbs { Verbs }
import ./access
import ./backup { Instructions }
import ./course { Name }
import ./itinerary { Itinerary, book }
import ./quotes { Quote, quote }
import ./state { database, Entry, State }

pub fn add_routes(edit router: http.Router<Text>) {
  router.with(
    http.Options { max_body: 1_000_000 },
    // allow(mass-assignment): every field of an Instruction is the player's to set.
    group => group.write("PUT /races/:id/entry", submit),
  )
  router.read("GET /races/:id/entry", show)
  router.read("GET /races/:id/entry/preview", preview)
  router.write("DELETE /races/:id/entry", withdraw)
}

data Plan is Json { traveler: Name, itinerary: Itinerary, if_missed: Instructions = [] }

fn check_open(state: State, id: Str, now: Moment) {
  if not error.found(state.races.get(id)).takes_entries(now) {
    fail error.conflict("the race has started", code: "race_started")
  }
}

fn submit(caller: SignedIn<Text>, request: Request, id: Str, plan: Plan) -> Response {
  // A setup never changes, so the itinerary can be checked without holding up other writers.
  runs = database.read(request, state => book(state.race(id).1, plan.itinerary))
  database.write(request, caller, (state, tx) => {
    check_open(state, id, tx.now)
    entry = Entry {
      traveler: plan.traveler,
      itinerary: plan.itinerary,
      runs,
      instructions: plan.if_missed,
    }

    state.entries.put((id, tx.user_id), Private(tx.user_id, entry))
    http.empty(204)
  })
}

fn own_entry(state: State, caller: SignedIn<Text>, id: Str) -> Entry {
  stored = error.found(state.entries.get((id, caller.id)))
  error.found(access.viewer_for(caller).read(stored))
}

fn show(caller: SignedIn<Text>, request: Request, id: Str) -> Plan {
  database.read(request, state => {
    entry = own_entry(state, caller, id)
    Plan { traveler: entry.traveler, itinerary: entry.itinerary, if_missed: entry.instructions }
  })
}

fn preview(caller: SignedIn<Text>, request: Request, id: Str) -> Quote {
  database.read(request, state => {
    entry = own_entry(state, caller, id)
    quote(state.race(id).1.without_delays(), entry.runs)
  })
}

fn withdraw(caller: SignedIn<Text>, request: Request, id: Str) -> Response {
  database.write(request, caller, (state, tx) => {
    if not state.entries.has((id, tx.user_id)) { fail error.not_found() }
    check_open(state, id, tx.now)
    state.remove_entry((id, tx.user_id), tx.now)
    http.empty(204)
  })
}
