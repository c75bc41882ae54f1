// Who may see what. Any member may see a race, but an entry is only for its player.
import server/http
import server/private_rows { Private, Reader }

// Who is asking. The field is private, so that a handler can't read a row by itself.
pub check Viewer { reader: Reader }

pub fn viewer_for(caller: http.SignedIn<Text>) -> Viewer {
  claim result.reader.owner == caller.id

  Viewer { reader: private_rows.read_as(caller.id) }
}

// Returns none if the row is someone else's.
pub fn Viewer.read<T: Copy>(self, stored: Private<T>) -> T? {
  claim if result is not none { stored.owner == @reader.owner }

  stored.read(@reader)
}
