// On the built server, the standings come promptly with 200 travelers in the largest race, and show
// a leg for just those who are aboard.
import ./driver { enter, join, organize, poll, promptly, standings, start, stop }
import ./timetables { largest_entry, largest_race }

fn main() {
  server = start()
  ann = join("ann")
  players = List.filled_by(200, i => join("player{i}"))
  starts_at = Clock.now() + 15s
  id = organize(ann, largest_race(starts_at, percent_late: 0))
  for player in players { enter(player, id, largest_entry(starts_at)) }

  // The last leg takes 90 days, so they're all aboard it at once.
  _ = poll(
    "everyone to board the last leg",
    () => promptly(() => standings(ann, id)),
    lines => {
      if lines.any(line => (line.aboard is none) != (line.leg is none)) {
        panic("a leg is missing, or gives away a plan")
      }

      lines.count(line => line.leg?.to == "city 2") == 200
    },
  )

  stop(server)
}
