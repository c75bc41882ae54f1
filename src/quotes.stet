// What a plan comes to, if nothing is late.
import format
import json { Json }
import ./course { RunId }
import ./departures { Departure, describe }
import ./itinerary { Itinerary, Leg, names_runs, ready_for }
import ./setup { Setup }
import ./trips { fares }

// `left` is the purse after paying for this leg. `spare_minutes` is the wait before it beyond the
// transfer time, which the first leg doesn't have.
pub data QuotedLeg is Json { departure: format.Flat<Departure>, left: Int, spare_minutes: Int? }

pub data Quote is Json { itinerary: Itinerary, race_minutes: Int, fare: Int, legs: List<QuotedLeg> }

pub spec fn Quote.is_for(self, setup: Setup, runs: [RunId]) -> Bool {
  Setup { course, schedule, .. } = setup
  names_runs(setup, @itinerary, runs)
    and runs.last() is some(last)
    and @race_minutes == schedule.planned_arrival(last) - course.opens
    and @fare == fares(schedule, runs)
    and @legs.size == runs.size
    and every at, leg in @legs { leg.is_for(setup, runs[..at], runs[at]) }
}

spec fn QuotedLeg.is_for(self, setup: Setup, earlier: [RunId], id: Int) -> Bool {
  Setup { course, schedule, .. } = setup
  @departure.value.delay_minutes == 0
    and @left == course.purse - fares(schedule, earlier) - schedule.fare(id)
    and if earlier.size == 0 {
      @spare_minutes is none
    } else {
      @spare_minutes is some(spare)
        and spare == schedule.planned_departure(id) - ready_for(setup, earlier)
    }
}

pub fn quote(setup: Setup, runs: [RunId]) -> Quote {
  proved require setup.schedule.has_no_delays()

  claim result.is_for(setup, runs)

  (course, board) = (setup.course, setup.schedule.on_time_board())
  var itinerary = List<Leg>(), legs = List<QuotedLeg>(), fare = 0
  for index, id in runs {
    invariant names_runs(setup, itinerary, runs[..index])
      and fare == fares(setup.schedule, runs[..index])
    invariant legs.size == index
      and every at, leg in legs { leg.is_for(setup, runs[..at], runs[at]) }

    (run, departure) = (board.scheduled(id), describe(setup, board, id))
    fare += run.fare
    spare_minutes = if index == 0 {
      none
    } else {
      run.departs - course.ready_after(board.scheduled(runs[index - 1]))
    }

    itinerary.push(Leg { service: departure.service, date: departure.date })
    legs.push(QuotedLeg {
      departure: format.Flat(departure),
      left: course.purse - fare,
      spare_minutes,
    })
  }

  last = runs.last() else panic("a plan has at least one leg")
  Quote { itinerary, race_minutes: board.scheduled(last).arrives - course.opens, fare, legs }
}

pub proof fn quote_keeps_secrets(one: Setup, other: Setup, runs: List<RunId>) {
  require one.has_timetable_of(other)

  claim if quote(one.without_delays(), runs) returns first
      and quote(other.without_delays(), runs) returns second {
    first == second
  }
}
