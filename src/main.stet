// A travel race over invented timetables. NOTES.md lists the rules that must always hold.

import cores
import settings
import system
import server/auth
import server/config
import server/http
import server/members
import server/private_rows
import server/saved_state
import server/slots
import ./access
import ./accounts
import ./delays
import ./departures
import ./entries
import ./journey
import ./older_data
import ./postcards
import ./races
import ./running
import ./standings
import ./state { database, RaceRoom }
import ./suggestions

// An entry or a postcard is read only for its player, or to send an entry's traveler off.
claim never uses private_rows.read_as except [access.viewer_for, access.entry_for_start]

// Delays are read only as of now, or as of a step that has come due. The seed is read only as of
// now.
claim never uses delays.Schedule.board_at except [
  state.Race.board,
  journey.Postcard.board,
  journey.set_out,
  journey.Journey.wake,
]

claim never uses delays.SealedSeed.open_at except [state.Race.seed]

fn add_routes(edit router: http.Router<Text>) {
  accounts.add_routes(edit router)
  races.add_routes(edit router)
  departures.add_routes(edit router)
  suggestions.add_routes(edit router)
  entries.add_routes(edit router)
  postcards.add_routes(edit router)
  standings.add_routes(edit router)
  running.add_jobs(edit router)
  router.health("/healthz", () => true)
}

fn sign_in(request: http.SignInRequest) -> auth.SignIn<Text> {
  members.identify_caller(request, database.members())
}

fn race_room() -> RaceRoom {
  // `settings` would take an empty value as not set.
  if Env.get("RACE_ROOM") == "" { fail settings.invalid("RACE_ROOM", "it's empty") }
  RaceRoom { size: settings.int("RACE_ROOM", 1, 1_000_000_000) else 2_000_000 }
}

// HOSTS lists the names that the server answers to, and DATA is the folder for its data.
fn main() {
  system.private_file_modes()  // so that this machine's other users can't read what it saves
  host = settings.host("HOST") else "127.0.0.1"
  port = settings.port("PORT") else 8080
  room = race_room()

  http_config = http.Config {
    max_body: 65_536,
    logged_params: ["id"],  // The log shows each write's :id, so it mustn't be a secret.
  }

  // Check the settings first, since opening the data may upgrade it, and that can't be undone.
  http_config.validate(host)
  with saved_state.Store = database.open(),
      slots.Slots = slots.SlotTable.new(),
      settings.Given = settings.give(room) {
    older_data.close_overdue_races()

    // Up to four cores serve requests. They share what's provided above, and each has its own
    // copy of anything that's created inside this call.
    cores.each(config.core_count(port), _ => {
      http.serve(
        host,
        port,
        http_config,
        sign_in,
        http.coded_errors,
        add_routes,
        store: database.upkeep(),
      )
    })
  }
}
