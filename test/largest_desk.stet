// On the built server, the planning desk answers promptly for the race that's hardest to plan.
import json { Json }
import tasks
import ./driver { join, promptly, start, stop }
import ./timetables { hub_race }

data Prospects is Json { id: Text, least_purse: Int }
data Quote is Json { fare: Int }
data Suggestions is Json { suggestions: List<Quote> }

fn main() {
  server = start()
  api = join("ann")
  created = promptly(() => api.post_json<Prospects>("/races", hub_race()))
  if created.least_purse != 91 { panic("the least purse is wrong") }

  race = created.id
  reply = promptly(() => api.post_json<Suggestions>("/races/{race}/suggestions", `{"limit":10}`))
  if reply.suggestions.map(quote => quote.fare) != List.filled_by(10, i => 100 - i) {
    panic("the suggestions are wrong")
  }

  // That's more searches than there's room for, so some have to wait.
  shown = tasks.map_index(4, _ => promptly(() => api.get_json<Prospects>("/races/{race}")))
  if shown.any(prospects => prospects != created) { panic("the least purse has changed") }
  stop(server)
}
