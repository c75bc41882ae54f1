# Around the World by Timetable

This is an HTTP service for a club that plays travel races over invented trains and ferries. An organizer sets up a race, with a timetable, a list of cities to visit and a purse. Each player, as a travel agent, enters a traveler with an itinerary and instructions for missed connections. The race then runs by itself on the clock. Everyone meets the same delays, stranded travelers replan by their instructions and send postcards home, and the quickest to finish wins.

## Run a race
Build the server and start it. It serves http://127.0.0.1:8080, and keeps its data in data/.

    stet build
    tmp/main

Then paste this into another terminal. It needs curl and GNU date, and takes 15 seconds. To run it again, join under another name.

```sh
url=${URL:-http://127.0.0.1:8080}

# 1. Join. The reply has a token, which goes with every other request.
token=$(curl -sS "$url/join" --json '{"name": "ann", "password": "a long password"}' |
  sed -E 's/.*"token":"([^"]*)".*/\1/')
auth="Authorization: Bearer $token"

# 2. Set up a race that starts in ten seconds, runs a day each second, and has no delays.
daily='["mon", "tue", "wed", "thu", "fri", "sat", "sun"]'
id=$(curl -sS "$url/races" -H "$auth" --json '{
  "name": "Dash to Rome", "starts_at": "'"$(date -u -d '+10 seconds' +%FT%TZ)"'",
  "days": 3, "speed": 86400, "purse": 200, "route": ["London", "Rome"], "delays": {"percent": 0},
  "cities": [
    {"name": "London", "zone": "Europe/London", "transfer_minutes": 30},
    {"name": "Paris", "zone": "Europe/Paris", "transfer_minutes": 45},
    {"name": "Rome", "zone": "Europe/Rome", "transfer_minutes": 20}],
  "services": [
    {"name": "Packet", "kind": "ferry", "from": "London", "to": "Paris", "fare": 40,
     "departs": "09:00", "arrives": "17:00", "days": '"$daily"'},
    {"name": "Sleeper", "kind": "train", "from": "Paris", "to": "Rome", "fare": 60,
     "departs": "21:00", "arrives": "09:00", "arrival_day": 1, "days": '"$daily"'}]
}' | sed -E 's/.*"id":"([^"]*)".*/\1/')

# 3. Ask the planning desk for the quickest itinerary.
itinerary=$(curl -sS "$url/races/$id/suggestions" -H "$auth" --json '{"limit": 1}' |
  sed -E 's/.*"itinerary":(\[[^]]*\]).*/\1/')
echo "$itinerary"

# 4. Enter it, with an instruction for a missed connection.
curl -sS -X PUT "$url/races/$id/entry" -H "$auth" --json '{
  "traveler": "Fogg", "itinerary": '"$itinerary"', "if_missed": [{"action": "pay_more"}]}'

# 5. Let the race run, and then read the postcards and the standings.
sleep 15
curl -sS "$url/races/$id/postcards" -H "$auth"; echo
curl -sS "$url/races/$id/standings" -H "$auth"; echo
```

It prints the itinerary, the postcards and the standings. They're shortened here, and your dates and minutes will differ.

    [{"service":"Packet","date":"2027-01-09"},{"service":"Sleeper","date":"2027-01-09"}]

    {"items":[
      {"location":"London","message":"Bags packed in London! Next is the Packet to Paris, …",…},
      {"location":"Paris","message":"Greetings from Paris! Next is the Sleeper to Rome, …",…},
      {"location":"Rome","message":"Made it to Rome, and the finish!","spent":100,"left":100,…}]}

    {"phase":"over","travelers":[{"rank":1,"traveler":"Fogg","agent":"ann","status":"finished",
      "location":"Rome","stops_visited":1,"skipped":[],"spent":100,"race_minutes":2623,"total_minutes":2623}]}

For a race with delays, run `examples/play.sh`, which sends three travelers around the world in 20 seconds.

## What the replies mean
### Phases
A race's `phase` is one of these three, in this order.

| Phase | Meaning |
|-|-|
| `open` | The race has yet to start. Players can enter, and change or withdraw their entries. The standings are empty |
| `running` | Entries are shut, and the travelers are under way. The race closes when its `days` are up, even if everyone finished long before |
| `over` | The race has closed, and every traveler has a result. The standings are final |

A server that's busy, or catching up after an outage, moves the travelers of every race late. That changes no result, but a race that has closed is still `running` until they've caught up.

### Standings
The standings have the race's `phase`, and a line for each of its `travelers`. While the race is running they also have `race_clock`, the time in the race, which stops at the close. A field that doesn't apply is left out.

| Field of a line | Meaning |
|-|-|
| `rank` | A finisher's place, by `total_minutes` and then by least spent. A dead heat shares its rank. The others have none, and follow by the most stops visited and then by least spent |
| `traveler`, `agent` | The names of the traveler and of their player |
| `status` | `waiting`, `aboard`, `finished`, `gave_up` or `out_of_time` |
| `location` | The city that they're in, or while they're aboard, the one that they left |
| `aboard` | The name of the service that they're on |
| `leg` | The run that they're aboard or waiting for, as the departure board shows it at that moment |
| `stops_visited`, `skipped` | How many stops they've reached, counting the finish, and the names of those that they've skipped |
| `spent` | The fares that they've paid so far |
| `race_minutes`, `total_minutes` | A finisher's time since the race started, without and with the penalties for skipped stops |

Every member sees the `leg` that a traveler is aboard. The one that they're waiting for is part of their latest plan, so only their own player sees it, and not while the board has it leaving before their transfer ends.

### Postcards
A traveler sends a postcard as they set out, whenever they arrive or replan, and when their race ends. Only their own player can read them, oldest first.

| Field | Meaning |
|-|-|
| `sent_at`, `race_minute` | When it was sent, in local time and in minutes since the race started |
| `location` | The city that it was sent from |
| `message` | The news, in the traveler's words |
| `instruction` | The action that they followed, if they've just made a new plan |
| `spent`, `left` | The fares that they've paid so far, and what's left of the purse |
| `next_departure` | The run that they mean to take next, as the board showed it then. It's left out if they expect to miss it, or their race has ended |

### Departures
A run is one service on one day. On the departure board, as a `leg` and as a `next_departure`, it has its `service`, `kind`, `from`, `to` and `fare`, and the local `date` on which it's meant to leave. `departs` and `arrives` are local times, and `minutes` is the time between them. They include any delay that has been announced, and `delay_minutes` says how late it's to arrive.

### Pages and refusals
Races and postcards come in pages of 50 `items`, or of any `limit` from 1 to 200. If a page has a `next`, pass that as `cursor` to get the following one.

A refusal has an `error` code, a `message` and any `field` that's at fault.

## The requests
Bodies are JSON. Anyone may join, and every route here but `/join` and `/login` needs a member's token.

| Route | What it does |
|-|-|
| `POST /join`, `POST /login` | Takes a `name` and a `password` of at least 8 characters, and returns a `token` |
| `POST /logout` | Ends the token that it's sent with |
| `DELETE /me` | Deletes your account. From ten minutes after logging in, it needs `{"password": "…"}` as its body, or it gets 403 |
| `POST /races` | Sets up a race, and says whether it can be finished |
| `GET /races`, `GET /races/:id` | Lists the races, newest first, or shows one in full |
| `DELETE /races/:id` | Deletes a race of your own |
| `GET /races/:id/departures?date=2027-03-01&city=Paris` | Shows the departure board for a local date. `city` is optional |
| `POST /races/:id/suggestions` | Asks the planning desk for itineraries. It saves nothing |
| `PUT`, `GET`, `DELETE /races/:id/entry` | Saves, shows or withdraws your entry, which you can change until the start |
| `GET /races/:id/entry/preview` | Shows what your itinerary comes to, as you entered it |
| `GET /races/:id/postcards` | Lists your traveler's postcards |
| `GET /races/:id/standings` | Shows where everyone is, and how the finishers rank |

A member may have 20 races and 1,000 entries, with one entry in each race, and a race takes 200 entries.

A race can't be edited. One that others have entered can't be deleted until a week after its close, or after its last result if that came later. If its organizer has deleted their account, it then goes by itself. Their other races go with the account.

A player who deletes their account takes their traveler out of every race that isn't `over`. In one that is, their line stays in its place, without `traveler` and `agent`.

### A race
`POST /races` takes these fields. [examples/world.json](examples/world.json) is a whole race, once you put a time in `starts_at`. A number in brackets is the default.

| Field | Meaning |
|-|-|
| `name`, `starts_at`, `days` | Its name, its start in RFC 3339, and how long it lasts, up to 100 days |
| `purse` | What each traveler may spend, in whole coins |
| `route` | 2 to 30 cities: the start, the stops in order, and the finish |
| `cities` | Up to 200, each with a `name`, an IANA `zone` and its `transfer_minutes` |
| `services` | Up to 1,000, each with a `name`, a `kind` (`train` or `ferry`), `from`, `to`, the local times at which it `departs` and `arrives`, the `days` on which it leaves (`mon` to `sun`) and a `fare`. `arrival_day` is how many local dates later it arrives: 0 by default, and perhaps -1 across the date line |
| `delays` | Optional. The `percent` of runs that are late (20), by at most `max_minutes` (120), announced at most `max_notice_minutes` before they leave (120) |
| `seed` | Optional, and otherwise random. It's published once the race closes. Any seed may be chosen, but one that's guessed or reused gives the delays away |
| `skip_penalty_minutes` | Optional. What each skipped stop adds to a traveler's time. If it's left out, that's the race's whole length: `days` times 1,440 |
| `speed` | Optional. How many race minutes pass in a real one (1), up to 86400 |

A race is listed by its `id`, `name`, `phase`, `starts_at` and `speed`. `GET /races/:id` adds its rules and timetable, the number of its `entries`, and `closes_at`, which is on the race's clock. An organizer may play, and one who chose the seed could work out the delays, so it also has `organizer_chose_seed`.

The replies to `POST /races` and `GET /races/:id` have `least_purse`, the smallest purse that could finish by the timetable, which is absent if none could. `can_finish` says whether the race's own purse could. Both ignore the limit of 500 legs, and a race that can't be finished is still accepted.

### An entry
    {"traveler": "Fogg",
     "itinerary": [{"service": "Channel Mole", "date": "2027-03-01"}, …],
     "if_missed": [{"action": "wait", "max_late_minutes": 360},
                   {"action": "pay_more", "max_extra": 200, "max_late_minutes": 720},
                   {"action": "skip_stop"}]}

Each of up to 500 legs gives its local date of departure. The itinerary has to finish the race if nothing is late.

After a missed connection, the traveler follows the first of up to five instructions that works. Each looks for the earliest arrival at the finish:
- `wait` spends no more than the broken plan's unused fares.
- `pay_more` may spend `max_extra` more than those, or without it, all that's left.
- `skip_stop` is like `pay_more`, and also leaves out the next stop if that's sooner even with the penalty added, or if no route on that budget keeps it.

An instruction doesn't work if it finds no route, or if the one that it chose arrives over `max_late_minutes` after the timetable's time for the broken plan's last run. A penalty doesn't count as lateness. If none works, the traveler tries `wait`, then `pay_more` with all that's left, even past a `max_extra`, and then gives up.

A waiting traveler looks at their next run when their transfer ends, or as the race starts, and again at its timetabled departure. If it's announced to arrive after the close, they drop it unpaid, and replan from that minute as after a missed connection. They wait for any other late run.

### The planning desk
    {"begin_with": [{"service": "Channel Mole", "date": "2027-03-01"}],
     "budget": 800, "spare_minutes": 30, "avoid": ["Pepper Packet"], "limit": 3}

Every field of a request for suggestions is optional, so `{}` will do.

| Field | Meaning |
|-|-|
| `begin_with` | Up to 500 legs with which each suggestion begins. They're checked as an entry's are, but needn't reach the finish. If they do, they're the only candidate |
| `budget` | The most that the whole itinerary may cost, up to 1,000,000,000. If it's absent or over the purse, the purse applies |
| `spare_minutes` | What each change onto an added leg must leave beyond the transfer time (0), up to 1,000,000. The race's first boarding needs none, and nor does the finish |
| `avoid` | Up to 1,000 names of services that no added leg may use |
| `limit` | The most suggestions to give (5), from 1 to 10 |

The reply is `{"suggestions": […]}`, which is empty if nothing fits. The first is the earliest arrival that meets the request, and each later one is the earliest that's strictly cheaper than the one before. Ties go to the cheapest, and then to the fewest legs. Any of these with over 500 legs is then left out, since it couldn't be entered. It still counts toward `limit`, and nothing takes its place.

Each suggestion, and a preview, has:
- `itinerary`, ready to go into an entry.
- `race_minutes`, counted as in the standings, and the total `fare`.
- `legs`, each with the fields of a departure on the board, and `left`, the purse after paying for it. All but the first have `spare_minutes`, the wait before it beyond the transfer time.

Both go by the timetable alone, so they're the same before, during and after the race, and `delay_minutes` is always 0.

## Running a server
The settings `HOST`, `PORT` and `DATA` say where the server listens and where it keeps its data.

The service is for a club whose members trust each other. Anyone who can reach it may join, and a member's quotas count races and entries, whatever their size. The largest race takes about 10 MB of memory, or about 65 MB with 200 of the longest entries and their postcards. A server that ran one peaked at about 120 MB, and the planning desk's searches can take up to 250 MB more.

The setting `RACE_ROOM` is the most that the sizes of all stored races may add up to, where a race's size is its number of services times its `days`. It's a whole number from 1 to 1,000,000,000, or the server doesn't start. The default of 2,000,000, or 20 of the largest races, is meant for 512 MB. A race that wouldn't fit gets 409, and a removed race frees its room. Data that's already over the limit still opens.

Entries and postcards aren't counted, so they can still fill a server. A full server refuses whatever adds data, and stops its travelers until it's given more memory.

On the largest race, standings with 200 legs take about 7 ms. Ten suggestions take from 0.1 s to about 1.2 s, depending on its timetable, and `least_purse` takes up to 0.15 s. These searches run apart from the travelers, with room for two of the largest at once. Others wait their turn, so a call can take over 5 s if about ten of the hardest are ahead of it. An overloaded desk answers 429, or 503 after a wait of 20 s.

## What's proved, and what's only tested
NOTES.md lists the rules that must always hold. `stet prove` proves the claims in the code, and `stet test --scripts` runs the tests.

**These are proved,** for any call that returns:
- **A race** is set up with the transfer times, purse, stops, start, length, skip penalty and fares that its organizer sent.
- **An accepted itinerary** joins up, leaves each transfer time, fits the purse and visits the stops in order before the close, if nothing is late.
- **A traveler** who sets out with one boards only where they are, with the full transfer time since they really arrived. They pay only for what they board, and never more than the purse. They finish only at the finish, with every stop visited or skipped.
- **A stranded traveler** follows the first instruction that works, by the earliest route that it can afford on the delays announced so far. They skip a stop only if they're told to, and it beats keeping the stop, penalty and all. They give up only if the money that's left can't finish the race and no instruction works.
- **Each suggestion** meets its request, and has the time and the fare that the timetable gives it. No itinerary that meets the request is sooner and no dearer, or cheaper and no later. No purse under `least_purse` could finish by the timetable.
- **The functions that describe** a race, its departure board, a postcard and a line of the standings give away no unannounced delay or unpublished seed. Suggestions and previews don't depend on the delays or the seed at all. To anyone but its player, a line doesn't depend on what the traveler means to do next.
- **A `leg`** is always a line of the departure board, and while a traveler is aboard it's the run that they boarded.
- **A race is `over`** only once it has closed and nobody is still traveling.
- **No route or job** changes a race's timetable or delays, saves a plan after the start, or lets a member move a traveler, remove another's race, or change another's entry except by deleting its race.

**These are checked at every save,** and tested: the quotas, that a new race fits in `RACE_ROOM`, that a race is kept until its players have had their week, that no postcard is rewritten, and that a race that's `over` keeps its travelers as they were, but for a leaver's name and plan.

**The rest is only tested.** That includes:
- Turning local times into runs, so that no time zone or change of the clocks adds or removes a minute.
- That a seed always gives the same delays, and that they appear on the board once they're announced.
- How the proved parts are joined up: that a race is saved as it was set up, that each entry gets a traveler with its plan, that every step is taken, and that each reply is built for the right caller. So it's only tested that the whole server keeps plans and delays secret, and that a traveler never acts on an unannounced delay.
- That a race goes the same way at any speed, and through outages, crashes, disk faults and a clock that's set back.
- What postcards say, and the places, times and ranks in the standings, including that they stay the same once a race is `over`.
- That good requests are accepted, that an entry can't be withdrawn after the start, and that a suggestion can be entered and then goes as it says.
- That a race whose organizer has left goes when its week ends.
- That the largest race is answered within 5 s, and that a 512 MB server works with the default room filled.

The proofs trust the store to keep its rows, and don't rule out a panic. Nothing stops a member from working out the delays from a seed that they chose, guessed or saw in an earlier race, so leave `seed` out to get one that nobody knows.

To work on the code, start with AGENTS.md.
