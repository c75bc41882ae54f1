# Around the World by Timetable

An HTTP service for a real-time travel race over invented trains and ferries. An organizer supplies a timetable, and players enter an itinerary with instructions for missed connections. Everyone meets the same seeded delays, and travelers send postcards as they go.

    stet build
    tmp/main            # serves http://127.0.0.1:8080, and keeps its data in data/
    examples/play.sh    # in another terminal: races three travelers around the world in 20 seconds

The settings `HOST`, `PORT` and `DATA` change those places.

## The API
Bodies are JSON. Sign up, and then send the token that comes back with each request:

    curl 127.0.0.1:8080/join --json '{"name": "ann", "password": "a long password"}'
    curl 127.0.0.1:8080/races -H 'Authorization: Bearer TOKEN'

| Route | What it does |
|-|-|
| `POST /join`, `/login`, `/logout`, `DELETE /me` | Accounts |
| `POST /races` | Sets up a race. Any member may |
| `GET /races`, `/races/:id` | Lists races, or shows one with its timetable |
| `DELETE /races/:id` | Deletes a race of your own |
| `GET /races/:id/departures?date=2027-03-01&city=Paris` | A local date's departures, with the delays announced so far. `city` is optional |
| `PUT`, `GET`, `DELETE /races/:id/entry` | Your entry, which you can change until the start |
| `GET /races/:id/postcards` | Your traveler's postcards, each with their location, spending and next departure |
| `GET /races/:id/standings` | Where everyone is, and how the finishers rank |

Races and postcards come in pages: pass a reply's `next` as `cursor`, with a `limit` of up to 200. A refusal has an `error`, a `message` and any `field` that's at fault.

### A race
[examples/world.json](examples/world.json) is a whole one, once you put a time in `starts_at`.

| Field | Meaning |
|-|-|
| `name`, `starts_at`, `days` | Its name, its start in RFC 3339, and how long it lasts, up to 100 days |
| `purse` | What each traveler may spend, in whole coins |
| `route` | 2 to 30 cities: the start, the stops in order, and the finish |
| `cities` | Up to 200, each with a `name`, an IANA `zone` and its `transfer_minutes` |
| `services` | Up to 1,000, each with a `name`, a `kind` (`train` or `ferry`), `from`, `to`, the local times at which it `departs` and `arrives`, the `days` on which it leaves (`mon` to `sun`) and a `fare`. `arrival_day` is how many local dates later it arrives: 0 by default, and perhaps -1 across the date line |
| `delays` | Optional. The `percent` of runs that are late (20), by at most `max_minutes` (120), announced at most `max_notice_minutes` before they leave (120) |
| `seed` | Optional, and otherwise random. It's published once the race closes |
| `skip_penalty_minutes` | Optional. What each skipped stop adds to a traveler's time (1440) |
| `speed` | Optional. How many race minutes pass in a real one (1), up to 86400 |

### An entry
    {"traveler": "Fogg",
     "itinerary": [{"service": "Channel Mole", "date": "2027-03-01"}, …],
     "if_missed": [{"action": "wait", "max_late_minutes": 360},
                   {"action": "pay_more", "max_extra": 200, "max_late_minutes": 720},
                   {"action": "skip_stop"}]}

Each of up to 500 legs gives its local date of departure. The itinerary has to finish the race if nothing is late.

After a missed connection, the traveler follows the first of up to five instructions that works. Each looks for the earliest arrival at the finish:
- `wait` spends no more than the broken plan's unused fares.
- `pay_more` may spend `max_extra` more than those, or without it, all that's left.
- `skip_stop` is like `pay_more`, and also leaves out the next stop if that gets there sooner.

An instruction doesn't work if it finds no route, or finishes over `max_late_minutes` after the broken plan was meant to. If none works, the traveler tries `wait`, then `pay_more` with all that's left, and then gives up.

## How sure it is
NOTES.md lists the rules that must always hold.

**Proved**
- A traveler is ready exactly one transfer time after their run really arrived, and never boards a run that really left before that. If their next run leaves once they're ready, and before the race closes, they board it.
- A traveler pays a run's fare on boarding it, and nothing at any other time.
- The board for any minute shows the delays announced by then, and no others. That travelers and routes ask for the right minute is only tested.
- An instruction's budget is within its limit and what's left. That the new route keeps to the budget is only tested.
- At speed 1 the race's clock is the real one, and at any speed the real time given for a race minute is when the clock reaches it.
- A saved entry or postcard is read only for its player, or to send the traveler off.

**Checked at run time**
- At every boarding: the run leaves from where the traveler is, and its fare fits the purse.
- At every save: nobody changes another's entry, no plan is saved after the start, and a race's timetable, delays and postcards are never rewritten.

**Only tested**
- Replanning finds the earliest affordable arrival. It's compared with a list of every possible trip, on random timetables.
- Time zones neither add nor remove a minute, including across the date line and when clocks change.
- A race goes the same way at any speed, and through outages, crashes and disk faults.
- The checks on itineraries, the order of instructions, the drawing of delays and the standings.
