// What a plan comes to, if nothing is late.
import format
import json { Json }
import ./course { RunId }
import ./departures { Departure, describe }
import ./itinerary { Itinerary, Leg }
import ./setup { Setup }

// `left` is the purse after paying for this leg. `spare_minutes` is the wait before it beyond the
// transfer time, which the first leg doesn't have.
pub data QuotedLeg is Json { departure: format.Flat<Departure>, left: Int, spare_minutes: Int? }

pub data Quote is Json { itinerary: Itinerary, race_minutes: Int, fare: Int, legs: List<QuotedLeg> }

pub fn quote(setup: Setup, runs: [RunId]) -> Quote {
  on_time = setup.schedule.on_time()
  (course, board) = (setup.course, on_time.board())
  var itinerary = List<Leg>(), legs = List<QuotedLeg>(), fare = 0
  for index, id in runs {
    (run, departure) = (board.scheduled(id), describe(setup, board, id))
    fare += run.fare
    spare_minutes = if index == 0 {
      none
    } else {
      run.departs - course.ready_after(board.scheduled(runs[index - 1]))
    }

    itinerary.push(Leg { service: departure.service, date: departure.date })
    legs.push(QuotedLeg {
      departure: format.Flat(departure),
      left: course.purse - fare,
      spare_minutes,
    })
  }

  last = runs.last() else panic("a plan has at least one leg")
  Quote { itinerary, race_minutes: board.scheduled(last).arrives - course.opens, fare, legs }
}
