// Where everyone in a race is, and who's winning.
import json { Json }
import server/http { Request, SignedIn }
import server/verbs { Verbs }
import ./access { Viewer }
import ./course { RunId }
import ./departures { Departure, describe, on_day }
import ./journey { Journey }
import ./race_time { Present, moment_of, present }
import ./setup { Setup }
import ./state { database, Phase, Race, has_line, names_on_line }
import ./traveler { Status }

pub fn add_routes(edit router: http.Router<Text>) { router.read("GET /races/:id/standings", show) }

// Only a finisher has a rank and a time. `total_minutes` includes the penalties for skipped stops.
// `leg` is the run that the traveler is aboard, or for their own player, is waiting for. A player
// who left once the race was over has no `traveler` or `agent`.
data Standing is Json {
  rank: Int? = none,
  traveler: Text? = none,
  agent: Text? = none,
  status: Text,
  location: Text,
  aboard: Text? = none,
  leg: Departure? = none,
  stops_visited: Int,
  skipped: List<Text>,
  spent: Int,
  race_minutes: Int? = none,
  total_minutes: Int? = none,
}

// `race_clock` is there while the race is running. It stops at the closing minute.
data Standings is Json { phase: Phase, race_clock: Moment?, travelers: List<Standing> }

fn show(caller: SignedIn<Text>, request: Request, id: Str) -> Standings {
  (now, members) = (present(), database.members())
  database.read(request, state => {
    (race, setup) = state.race(id)
    viewer = access.viewer_for(caller)
    phase = state.phase(id, race, now.moment)
    var travelers = List<Standing>()
    for row in state.journeys.all().under(id) {
      agent = members.get(row.key().1)?.name
      if not has_line(phase, agent) { continue }
      travelers.push(standing(race, setup, now, viewer, row.key().1, row.value(), agent))
    }

    rank(edit travelers)
    race_clock = if phase is :running {
      moment_of(min(race.clock.minute_at(now.moment), race.closes))
    } else {
      none
    }

    Standings { phase, race_clock, travelers }
  })
}

table status_name(status: Status) -> Str {
  :waiting     => "waiting"
  :aboard(_)   => "aboard"
  :finished(_) => "finished"
  :gave_up     => "gave_up"
  :out_of_time => "out_of_time"
}

fn standing(
  race: Race,
  setup: Setup,
  now: Present,
  viewer: Viewer,
  player: Str,
  journey: Journey,
  agent: Text?,
) -> Standing {
  claim match journey.progress().status {
    :aboard(id) => result.leg == describe(setup, race.board(setup, now), id)
    :waiting => if viewer.is_player(player)
        and any id: RunId { journey.awaits(race.board(setup, now), id) } {
      every id: RunId {
        if journey.awaits(race.board(setup, now), id) {
          result.leg == describe(setup, race.board(setup, now), id)
        }
      }
    } else {
      result.leg is none
    }
    :finished(_) | :gave_up | :out_of_time => result.leg is none
  }

  (traveler, board) = (journey.progress(), race.board(setup, now))
  (course, cities) = (setup.course, setup.timetable.cities)
  names = names_on_line(traveler.name, agent)
  var shown = Standing {
    traveler: names?.traveler,
    agent: names?.agent,
    status: status_name(traveler.status),
    location: cities[traveler.city].name,
    stops_visited: traveler.stops_visited,
    skipped: traveler.skipped.map(city => cities[city].name),
    spent: traveler.spent,
  }

  if traveler.status is :aboard(id) {
    run = setup.schedule.scheduled(id)
    shown.aboard = setup.timetable.services[run.service].name
    shown.leg = describe(setup, board, id)
  } else if viewer.next_departure(player, journey, board) is some(id) {
    shown.leg = describe(setup, board, id)
  }

  if traveler.status is :finished(minute) {
    shown.race_minutes = minute - course.opens
    shown.total_minutes = minute - course.opens + traveler.skipped.size * course.skip_penalty
  }

  shown
}

// Finishers come first, by time and then by thrift. The rest follow by how many stops they've
// visited.
fn Standing.order(self) -> (Bool, Int, Int) {
  if @total_minutes is some(minutes) {
    (false, minutes, @spent)
  } else {
    (true, -@stops_visited, @spent)
  }
}

fn rank(edit travelers: List<Standing>) {
  travelers.sort_by(traveler => traveler.order())
  orders = travelers.map(traveler => traveler.order())
  for edit traveler in travelers {
    if traveler.total_minutes is not none {
      traveler.rank = 1 + orders.count(other => other < traveler.order())
    }
  }
}

pub proof fn standing_keeps_secrets(
  race: Race,
  one: Setup,
  other: Setup,
  now: Present,
  viewer: Viewer,
  player: Text,
  journey: Journey,
  agent: Text?,
) {
  require one.looks_like(other, race.clock.minute_at(now.moment))

  claim if standing(race, one, now, viewer, player, journey, agent) returns first
      and standing(race, other, now, viewer, player, journey, agent) returns second {
    first == second
  }
}

// To anyone but their player, two travelers who have done the same so far look the same.
pub proof fn standing_hides_plan(
  race: Race,
  setup: Setup,
  now: Present,
  viewer: Viewer,
  player: Text,
  one: Journey,
  other: Journey,
  agent: Text?,
) {
  require not viewer.is_player(player), one.progress() == other.progress()

  claim if standing(race, setup, now, viewer, player, one, agent) returns first
      and standing(race, setup, now, viewer, player, other, agent) returns second {
    first == second
  }
}

// Once a traveler's race has ended, their line is the same for everyone and at any time. If their
// player leaves, it loses its names and nothing else.
pub proof fn result_outlasts_its_player(
  race: Race,
  setup: Setup,
  now: Present,
  later: Present,
  viewer: Viewer,
  other: Viewer,
  player: Text,
  journey: Journey,
  kept: Journey,
  agent: Text?,
) {
  require journey.progress().status is :finished(_) | :gave_up | :out_of_time
  require kept == journey or kept == journey.anonymous()

  claim if standing(race, setup, now, viewer, player, journey, agent) returns first
      and standing(race, setup, later, other, player, journey, agent) returns second {
    second == first
  }

  claim if standing(race, setup, now, viewer, player, journey, agent) returns first
      and standing(race, setup, later, other, player, kept, none) returns second {
    second == Standing { ..first, traveler: none, agent: none }
  }
}

// Whoever looks up a leg's date on the departure board at that moment finds that very line.
pub proof fn leg_is_on_the_board(
  race: Race,
  setup: Setup,
  now: Present,
  viewer: Viewer,
  player: Text,
  journey: Journey,
  agent: Text?,
) {
  claim if standing(race, setup, now, viewer, player, journey, agent) returns line
      and line.leg is some(leg)
      and on_day(race, setup, now, leg.date.day_number(), none) returns listed {
    listed.departures.has(leg)
  }
}
