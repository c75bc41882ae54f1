// What the tests of the stored data share.
import json
import server/members
import ./itinerary { Leg }
import ./samples { dash }
import ./setup { NewRace }

pub type Stage = open | started | closed

// One race, the dash, under the id "race". Its week hasn't started.
pub fn one_race(stage: Stage, organizer: Str = "olga") -> State {
  var state = State {}
  add_race(edit state, organizer, "race")
  _ = state.races.update("race", race => {
    race.has_started = stage is not :open
    race.has_closed = stage is :closed
  })

  state
}

fn add_race(edit state: State, organizer: Str, id: Str, new: NewRace = dash) {
  made = new.set_up("fresh")
  state.races.put(id, Race {
    organizer,
    name: new.name,
    clock: new.clock(),
    closes: made.course.closes,
  })

  state.setups.put(id, Frozen.of(made))
}

fn enter(edit state: State, player: Str, race: Str = "race", traveler: Str = "Fogg") {
  leg = json.decode<Leg>(`{"service":"Packet","date":"2027-03-01"}`)
  state.entries.put((race, player), Private(player, Entry {
    traveler,
    itinerary: [leg],
    runs: [0],
    instructions: [],
  }))
}

// Returns the new member's id. Any other id is that of someone who has left.
pub fn add_member(edit tx: Tx, name: Str) -> Text {
  members.add_account(edit tx, name, members.no_password(), database).id
}
