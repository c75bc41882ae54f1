// The route by which a player reads what their traveler has sent back.
import error
import json { Json }
import server/http { Request, SignedIn }
import server/verbs { Verbs }
import ./access
import ./backup { Action }
import ./course { RunId }
import ./delays { Board }
import ./departures { Departure, describe }
import ./journey { Postcard }
import ./paging { Page, Wanted }
import ./race_time { moment_of }
import ./setup { Setup }
import ./state { database }
import ./traveler { Recovery }

pub fn add_routes(edit router: http.Router<Text>) { router.read("GET /races/:id/postcards", list) }

data Card is Json {
  sent_at: Text,
  race_minute: Int,
  location: Text,
  message: Text,
  instruction: Action?,
  spent: Int,
  left: Int,
  next_departure: Departure?,
}

fn list(caller: SignedIn<Text>, request: Request, id: Str, wanted: Wanted) -> Page<Card> {
  database.read(request, state => {
    if not state.entries.has((id, caller.id)) { fail error.not_found() }

    (_, setup) = state.race(id)
    viewer = access.viewer_for(caller)
    rows = state.postcards.all().under((id, caller.id))
    page =
      rows.page(wanted.cursor, wanted.limit, (_, stored) => write(setup, try viewer.read(stored)))
    Page { items: page.items, next: page.next }
  })
}

fn write(setup: Setup, postcard: Postcard) -> Card {
  board = postcard.board(setup)
  city = setup.timetable.cities[postcard.city]
  Card {
    sent_at: city.local_time(postcard.sent_at),
    race_minute: postcard.sent_at - setup.course.opens,
    location: city.name,
    message: message(setup, board, postcard),
    instruction: if postcard.news is :replanned(_, action) | :dropped(_, :replanned(action)) {
      action
    } else {
      none
    },
    spent: postcard.spent,
    left: setup.course.purse - postcard.spent,
    next_departure: postcard.next_departure.map(id => describe(setup, board, id)),
  }
}

fn message(setup: Setup, board: Board, postcard: Postcard) -> Text {
  cities = setup.timetable.cities
  here = cities[postcard.city].name
  var text = match postcard.news {
    :set_out => "Bags packed in {here}!"
    :arrived if postcard.next_departure is none => "Late into {here}, and I fear for my connection."
    :arrived => "Greetings from {here}!"
    :replanned(missed, action) =>
      "Missed the {phrase(setup, board, missed)}, {sequel(:replanned(action), here)}"
    :finished => "Made it to {here}, and the finish!"
    :gave_up(missed) => "Missed the {phrase(setup, board, missed)}, {sequel(:gave_up, here)}"
    :dropped(run, recovery) =>
      "The {phrase(setup, board, run)} was put off too late, {sequel(recovery, here)}"
    :out_of_time => "The race has closed, and I only got as far as {here}."
  }

  if postcard.skipped is some(city) {
    text.add(" {cities[city].name} will have to wait for another trip.")
  }

  if postcard.next_departure is some(id) {
    leaves = moment_of(board.expected(id).departs)
    text.add(" Next is the {phrase(setup, board, id)}, ")
    text.add(cities[postcard.city].time_zone().format("on %A %-d %B at %R.", leaves))
  }

  text
}

fn sequel(recovery: Recovery, here: Str) -> Text {
  match recovery {
    :replanned(_) => "so I've made new plans."
    :finished => "but I've made it to {here}, and the finish!"
    :gave_up => "and I can't see a way to finish. I'm staying in {here}."
  }
}

fn phrase(setup: Setup, board: Board, id: RunId) -> Text {
  service = setup.timetable.services[board.scheduled(id).service]
  "{service.name} to {service.to}"
}

pub proof fn postcard_keeps_secrets(one: Setup, other: Setup, postcard: Postcard) {
  require one.looks_like(other, postcard.sent_at)

  claim if write(one, postcard) returns first and write(other, postcard) returns second {
    first == second
  }
}
