// A traveler replans their way through the largest race, with every run late. The built server is
// killed along the way, and has to keep their postcards.
import exec
import json { Json }
import web
import ./driver { Departure, enter, join, organize, poll, start, stop }
import ./timetables { largest_entry, largest_race }

data Postcard is Json { message: Text, instruction: Text?, next_departure: Departure? }
data Postcards is Json { items: List<Postcard> }

fn postcards(player: web.Client, id: Str) -> List<Postcard> {
  player.get_json<Postcards>("/races/{id}/postcards?limit=200").items
}

fn main() {
  var server = start()
  ann = join("ann")
  starts_at = Clock.now() + 10s
  id = organize(ann, largest_race(starts_at, percent_late: 100))
  enter(ann, id, largest_entry(starts_at))

  earlier = poll(
    "a new plan",
    () => postcards(ann, id),
    cards => { cards.any(card => card.instruction is not none) },
  )

  _ = exec.stop(server, :kill, 0s)
  server = start()
  later = poll(
    "the last leg",
    () => postcards(ann, id),
    cards => { cards.any(card => card.next_departure?.to == "city 2") },
  )

  if later[..earlier.size] != earlier { panic("a postcard was lost or changed") }
  stop(server)
}
