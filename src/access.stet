// Who may see what. Any member may see a race, but an entry, its postcards and the run that its
// traveler is waiting for are only for their player.
import error
import server/http
import server/private_rows { Private, Reader }
import server/saved_state { Tx }
import ./course { RunId }
import ./delays { Board }
import ./journey { Journey }
import ./state { Entry, Race }

// Who is asking. The field is private, so that a handler can't read a row by itself.
pub check Viewer { reader: Reader }

pub spec fn Viewer.is_player(self, player: Str) -> Bool { @reader.owner == player }

pub fn viewer_for(caller: http.SignedIn<Text>) -> Viewer {
  claim result.reader.owner == caller.id

  Viewer { reader: private_rows.read_as(caller.id) }
}

// Returns none if the row is someone else's.
pub fn Viewer.read<T: Copy>(self, stored: Private<T>) -> T? {
  claim if result is not none { stored.owner == @reader.owner }

  stored.read(@reader)
}

// Returns none if `player`, whose journey it is, is someone else.
pub fn Viewer.next_departure(self, player: Str, journey: Journey, board: Board) -> RunId? {
  if player == @reader.owner { journey.next_departure(board) } else { none }
}

// For the job that starts a race, which is all that package.stet lets call this.
pub fn entry_for_start(stored: Private<Entry>) -> Entry {
  stored.read(private_rows.read_as(stored.owner)) else panic("a row's owner can read it")
}

pub fn check_organizer(tx: Tx, race: Race) {
  if race.organizer != tx.user_id {
    fail error.forbidden("only the race's organizer may do that")
  }
}
