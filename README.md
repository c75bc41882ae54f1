# Around the World by Timetable

An HTTP service for a real-time travel race over invented trains and ferries. An organizer supplies a timetable, and players enter an itinerary with instructions for missed connections. Everyone meets the same seeded delays, and travelers send postcards as they go.

    stet build
    tmp/main            # serves http://127.0.0.1:8080, and keeps its data in data/
    examples/play.sh    # in another terminal: races three travelers around the world in 20 seconds

The settings `HOST`, `PORT` and `DATA` change those places.

The service is for a club whose members trust each other. Anyone who can reach it may join, and a member's quotas count races and entries, whatever their size. The largest race takes about 10 MB of memory, or about 65 MB with 200 of the longest entries and their postcards. A server that ran one peaked at about 120 MB, and the planning desk's searches can take up to 250 MB more.

The setting `RACE_ROOM` is the most that the sizes of all stored races may add up to, where a race's size is its number of services times its `days`. It's a whole number from 1 to 1,000,000,000, or the server doesn't start. The default of 2,000,000, or 20 of the largest races, is meant for 512 MB. A race that wouldn't fit gets 409, and a removed race frees its room. Data that's already over the limit still opens.

Entries and postcards aren't counted, so they can still fill a server. A full server refuses whatever adds data, and stops its travelers until it's given more memory.

## The API
Bodies are JSON. Sign up, and then send the token that comes back with each request:

    curl 127.0.0.1:8080/join --json '{"name": "ann", "password": "a long password"}'
    curl 127.0.0.1:8080/races -H 'Authorization: Bearer TOKEN'

| Route | What it does |
|-|-|
| `POST /join`, `/login`, `/logout`, `DELETE /me` | Accounts |
| `POST /races` | Sets up a race, and says whether it can be finished. Any member may |
| `GET /races`, `/races/:id` | Lists races, or shows one with its timetable and whether it can be finished |
| `DELETE /races/:id` | Deletes a race of your own. One that others have entered is kept for a week from its close, or from its last result if that came later. If its organizer has left, it then goes by itself |
| `GET /races/:id/departures?date=2027-03-01&city=Paris` | A local date's departures, with the delays announced so far. `city` is optional |
| `POST /races/:id/suggestions` | Suggests itineraries to any member. It saves nothing |
| `PUT`, `GET`, `DELETE /races/:id/entry` | Your entry, which you can change until the start |
| `GET /races/:id/entry/preview` | What your itinerary comes to, as you entered it |
| `GET /races/:id/postcards` | Your traveler's postcards, each with their location, spending and next departure |
| `GET /races/:id/standings` | Where everyone is, their current leg, and how the finishers rank. Once its `phase` is `over` they're final, and a player who then leaves keeps their line, without `traveler` and `agent` |

Races and postcards come in pages: pass a reply's `next` as `cursor`, with a `limit` of up to 200. A refusal has an `error`, a `message` and any `field` that's at fault.

### A race
[examples/world.json](examples/world.json) is a whole one, once you put a time in `starts_at`.

| Field | Meaning |
|-|-|
| `name`, `starts_at`, `days` | Its name, its start in RFC 3339, and how long it lasts, up to 100 days |
| `purse` | What each traveler may spend, in whole coins |
| `route` | 2 to 30 cities: the start, the stops in order, and the finish |
| `cities` | Up to 200, each with a `name`, an IANA `zone` and its `transfer_minutes` |
| `services` | Up to 1,000, each with a `name`, a `kind` (`train` or `ferry`), `from`, `to`, the local times at which it `departs` and `arrives`, the `days` on which it leaves (`mon` to `sun`) and a `fare`. `arrival_day` is how many local dates later it arrives: 0 by default, and perhaps -1 across the date line |
| `delays` | Optional. The `percent` of runs that are late (20), by at most `max_minutes` (120), announced at most `max_notice_minutes` before they leave (120) |
| `seed` | Optional, and otherwise random. It's published once the race closes. Any seed may be chosen, but one that's guessed or reused gives the delays away |
| `skip_penalty_minutes` | Optional. What each skipped stop adds to a traveler's time. If it's left out, that's the race's whole length: `days` times 1,440 |
| `speed` | Optional. How many race minutes pass in a real one (1), up to 86400. A busy server's travelers may lag behind `race_clock`, in every race and not just the fast ones |

The replies to `POST /races` and `GET /races/:id` have `least_purse`, the smallest purse that could finish by the timetable, which is absent if none could. `can_finish` says whether the race's own purse could. Both ignore the limit of 500 legs, and a race that can't be finished is still accepted.

### An entry
    {"traveler": "Fogg",
     "itinerary": [{"service": "Channel Mole", "date": "2027-03-01"}, …],
     "if_missed": [{"action": "wait", "max_late_minutes": 360},
                   {"action": "pay_more", "max_extra": 200, "max_late_minutes": 720},
                   {"action": "skip_stop"}]}

Each of up to 500 legs gives its local date of departure. The itinerary has to finish the race if nothing is late.

After a missed connection, the traveler follows the first of up to five instructions that works. Each looks for the earliest arrival at the finish:
- `wait` spends no more than the broken plan's unused fares.
- `pay_more` may spend `max_extra` more than those, or without it, all that's left.
- `skip_stop` is like `pay_more`, and also leaves out the next stop if that's sooner even with the penalty added, or if no route on that budget keeps it.

An instruction doesn't work if it finds no route, or if the one that it chose arrives over `max_late_minutes` after the timetable's time for the broken plan's last run. A penalty doesn't count as lateness. If none works, the traveler tries `wait`, then `pay_more` with all that's left, and then gives up.

A waiting traveler looks at their next run when their transfer ends, or as the race starts, and again at its timetabled departure. If it's announced to arrive after the close, they drop it unpaid, and replan from that minute as after a missed connection. They wait for any other late run.

### A traveler's leg
A line of the standings has a `leg`: the run that the traveler is aboard or is waiting for, just as the departure board shows it at that moment. After a replan it goes by the new plan.
- Every member sees the run that a traveler is aboard. The one that they're waiting for is part of their plan, so only their own player sees it.
- A waiting traveler has none while the board has their run leaving before their transfer ends.
- A traveler who has finished, given up or run out of time has none.

On the largest race, standings with 200 legs take about 7 ms.

### The planning desk
    {"begin_with": [{"service": "Channel Mole", "date": "2027-03-01"}],
     "budget": 800, "spare_minutes": 30, "avoid": ["Pepper Packet"], "limit": 3}

Every field of a request for suggestions is optional, so `{}` will do.

| Field | Meaning |
|-|-|
| `begin_with` | Up to 500 legs with which each suggestion begins. They're checked as an entry's are, but needn't reach the finish. If they do, they're the only candidate |
| `budget` | The most that the whole itinerary may cost, up to 1,000,000,000. If it's absent or over the purse, the purse applies |
| `spare_minutes` | What each change onto an added leg must leave beyond the transfer time (0), up to 1,000,000. The race's first boarding needs none, and nor does the finish |
| `avoid` | Up to 1,000 names of services that no added leg may use |
| `limit` | The most suggestions to give (5), from 1 to 10 |

The reply is `{"suggestions": […]}`, which is empty if nothing fits. The first is the earliest arrival that meets the request, and each later one is the earliest that's strictly cheaper than the one before. Ties go to the cheapest, and then to the fewest legs. Any of these with over 500 legs is then left out, since it couldn't be entered. It still counts toward `limit`, and nothing takes its place.

Each suggestion, and a preview, has:
- `itinerary`, ready to go into an entry.
- `race_minutes`, counted as in the standings, and the total `fare`.
- `legs`, each with the fields of a departure on the board, and `left`, the purse after paying for it. All but the first have `spare_minutes`, the wait before it beyond the transfer time.

Both go by the timetable alone, so they're the same before, during and after the race, and `delay_minutes` is always 0.

On the largest race, ten suggestions take from 0.1 s to about 1.2 s, depending on its timetable, and `least_purse` takes up to 0.15 s. These searches run apart from the travelers, with room for two of the largest at once. Others wait their turn, so a call can take over 5 s if about ten of the hardest are ahead of it. An overloaded desk answers 429, or 503 after a wait of 20 s.

## How sure it is
NOTES.md lists the rules that must always hold.

**Proved**

*A race's setup,* if it's accepted
- Its transfer times, purse, stops, start, length and skip penalty are exactly those that its organizer sent. A penalty that was left out is the race's whole length.
- Its size, for `RACE_ROOM`, is its number of services times its `days`.
- Each run has its service's cities and fare.

*Itineraries and replanning* (src/trips.stet says what a trip is)
- An accepted itinerary joins up, leaves each transfer time, fits the purse, and visits the stops in order before the race closes, if nothing is late.
- So does a replanned route, going by the delays announced so far, and within its instruction's budget. No route through the same stops and within that budget arrives sooner.
- The search for that route finds one whenever there is one. Of those that arrive together it takes the cheapest, and then the one with the fewest legs.
- A stranded traveler follows the first instruction that works. They give up only if none does, and the money that's left can't finish the race.
- They skip a stop only if told to, and only if that's sooner, even with the penalty, than every way of keeping it on the same budget.

*The planning desk,* when it answers (src/desk.stet says what meets a request)
- Each suggestion begins with the legs that were sent, keeps to the budget, the purse, the spare minutes and the services to avoid, and finishes the race by the timetable.
- The first is the soonest, and each later one is the soonest that's cheaper. None is missing, except those past `limit` or with over 500 legs.
- No itinerary that meets the request is sooner than one of them and no dearer, or cheaper and no later.
- In a suggestion or a preview, `race_minutes`, the total `fare`, `left` and `spare_minutes` are what its `itinerary` comes to by the timetable, and `delay_minutes` is 0.
- `least_purse` could finish by the timetable, and no smaller purse could. It's absent only if no purse under 2^63 could.

*Travelers,* for one who set out with an accepted itinerary
- They board only the next run of their plan, where they are, at the minute that it really leaves, and with the full transfer time since they really arrived.
- They do board it if they're in time for it, and it's expected to arrive by the close.
- They pay a run's fare on boarding it, nothing at any other time, and never more than the purse.
- They never board a run that's announced to arrive after the close. They check for that when their transfer ends or the race starts, and again at its timetabled departure. They drop it at the first check that shows it, unless it has left or the race has closed. They drop no other.
- They replan when they drop a run, or when their transfer ends and they've missed one, and at no other time. They go by that minute's board, and never board a run that left before it.
- They finish only at the finish, with every stop visited or skipped. That's at the minute that they really arrived, or at which they skipped a last side trip.
- Each of their steps, such as boarding or arriving, is set for the real time at which the race's clock reaches its minute. At speed 1 that clock is the real one.

*Results*
- A race is `over` only once it has started and closed, and none of its travelers is still waiting or aboard. Neither its start nor its close is ever undone.
- Once a traveler's race has ended, their line in the standings is the same for everyone and at any time, apart from its rank and place. A line that's kept for a player who has left loses only `traveler` and `agent`. That ranks and places stay once the race is `over` is only tested.

*A `leg` in the standings*
- While a traveler is aboard, it's the run that they boarded, whoever is looking.
- While they wait, their own player sees the next run of their plan, unless the board has it leaving before their transfer ends.
- There's no `leg` in any other case.
- It's one of the lines that the departure board has for its date at that moment.

*Secrets*
- The board that a traveler goes by has all the delays announced so far, and no others. None is announced while entries are open.
- The service never looks up delays for a minute that the race's clock hasn't reached, and shows the seed only after the close.
- A race's details and its departure board give away nothing of an unpublished seed or an unannounced delay. Nor does the way that a postcard or a line of the standings describes a traveler.
- Suggestions and previews are the same whatever the seed and the delays are, announced or not.
- A saved entry or postcard is read only for its player, or to send the traveler off. To anyone but their player, a traveler's line in the standings doesn't depend on their remaining legs, their instructions or the time of their next step.

*Saved data,* for every route and job
- Only a race's organizer adds or removes it, and its timetable and delays never change. It's removed automatically only if its organizer is no longer a member.
- Nobody changes another's entry, except by deleting its race. No plan is saved after the start, and no member moves a traveler, though one who leaves takes their name and plan away. That a player can't withdraw after the start is only tested.

**Where the proofs stop**
- They're about calls that return. They don't rule out a panic, apart from the one at boarding below, or say how long a call takes.
- They take the store's word for its rows. It's only tested that a race is saved with the setup that was made for it, and that its speed, its delays and its runs' days and times go by what the organizer sent.
- They say what a step does and when it's due. That every step is then taken and sends its postcard, so that a race does end, is only tested. A busy server takes steps late, with the same result.
- They cover the stages of a race one by one. It's only tested that every entry gets a traveler, who sets out with that entry's itinerary and instructions, keeps to that race's timetable and clock, and sends postcards to the right player.
- They say what a traveler does, and mostly not how it's reported. Even that announced delays appear on the departure board is only tested.
- The proofs on replies cover the functions that build them, and not who is passed in as the caller, refusals or how long a reply takes.
- That a traveler's choices don't depend on an unannounced delay rests on their seeing only the board, and is tested.
- Nothing stops a member from working out the delays from a seed that they chose, guessed or saw in an earlier race. Leave `seed` out to get one that nobody knows.

**Checked at run time**
- At every step, at a race's close and at the end of its week: that its time has come.
- At every boarding, in case of damaged data: the run leaves from where the traveler is, and its fare fits the purse. It's proved that a traveler with an accepted itinerary passes this.
- At every save: the rules on saved data above, the quotas, that a new race fits in `RACE_ROOM`, that a race isn't deleted while its players need it, that its week doesn't start before its close or its results, that no postcard is rewritten, and that a race that's `over` keeps its travelers as they were, but for a leaver's name and plan.

**Only tested**
- Time zones neither add nor remove a minute, including across the date line and when clocks change.
- A race that fits in `RACE_ROOM` isn't refused for want of room. With the default room filled, a 512 MB server restarts, moves its travelers and lets members log in.
- Known seeds give known delays, and runs are late as often as the odds say.
- A race goes the same way at any speed, and through outages, crashes, disk faults and a clock that's set back.
- A race that outlasts its organizer's account does go when its week ends, and leaves nothing behind.
- The standings of a race that's `over` stay the same through crashes and a clock that's set back. A player who left before then has no line. Of one who left later, only the line is kept.
- Once a race has started, an entry or a traveler goes only with its player's account or with the race.
- On the whole server, other members can't tell two plans apart, before or during the race, until the travelers act differently. Nor can a player tell two seeds apart until a delay that differs is announced.
- A good itinerary is accepted, and gets the runs that it names.
- A suggestion is accepted as an itinerary. If nothing is late, its traveler finishes in just its `race_minutes`, having spent just its `fare`.
- The desk answers a good request and refuses a bad one, and its answers don't depend on anyone else's plan. `can_finish` is right, and so is the rest of each leg.
- On the largest race, suggestions and `least_purse` come within 5 s. That travelers keep moving meanwhile was measured by hand.
- The standings know which traveler is the caller's, and come within 5 s with 200 travelers in the largest race.
- What postcards say, and the places, stops, spending, times and ranks in the standings.
- The names, local times, minutes, delay and fare in a line of the board, and so in a `leg`.
