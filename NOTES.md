# Notes

## Open questions
None.

## Rules that must always hold
1. My traveler boards only where they are, and only after arriving with the full transfer time to spare. After dropping a run, they never board one that left before that minute.
2. My traveler never spends more than the purse, and pays only for what they ride.
3. After a missed connection or a dropped run, my traveler takes the earliest arrival that my instructions can afford, counting the penalty for a skip. They never skip a stop when, by the delays announced, keeping it on the same budget gives as good a total time.
4. Nobody, traveler or player, learns of a delay or acts on it before it's announced. The planning desk tells nothing at all of the delays or the seed.
5. Everyone meets the same delays, and the result is the same even if the server was down for a while.
6. Crossing a time zone never adds or removes a minute of race time.
7. Nobody else can change my plan or learn of it, not even the organizer, and not through the planning desk. Nobody can change a plan once the race has started.
8. A race isn't called `over` until its results are in. From then on its standings never change while it's stored, except that a player who leaves loses their names.
9. A race that others have entered is kept for a week of real time after its results are in. If it has outlasted its organizer's account, it then goes by itself, with its entries and postcards. One whose organizer is still a member never does.
10. A race's transfer times, purse, stops and length are exactly those that its organizer sent.
11. Every suggestion meets my request, and is accepted as an itinerary while entries are open. If nothing is late, my traveler finishes in just its `race_minutes`, having spent just its `fare`.
12. No itinerary that meets my request is sooner than a suggestion and no dearer, or cheaper and no later.
13. A `leg` in the standings never disagrees with the departure board. While my traveler is aboard, it's the run that they boarded.
14. No race is accepted that would take the stored races past `RACE_ROOM`, even when several are sent at once.

## Other rules
README.md gives the rest.

### Timetables and delays
- A service goes from one city to one other, and its runs are never full or canceled.
- A departure at a time that the clocks skip doesn't run that day, and one that they repeat runs the first time. A skipped arrival time moves forward with the clocks, and a repeated one is the first after the departure.
- A timetable is refused if any run of the race wouldn't arrive after it leaves. Names are matched exactly.
- Entries close at `starts_at`, which is in the future and before the year 3000. Race time counts from the first whole minute.
- A run has at most one delay. One that's announced after it has left makes only its arrival late. None is announced before the race starts.
- A seed gives the same delays for the same race in every release. Once it's published, it also gives away those of runs that were still under way at the close.
- A race with no services has a size of 0, so it fits unless the stored races are already over `RACE_ROOM`.

### Traveling
- Every change takes the city's transfer time, but the first boarding needs none. Fares are paid on boarding.
- A stop counts on arrival, and only in its turn. Arriving in the closing minute counts as finishing, whatever the penalties.
- A connection is missed when the traveler has finished the transfer and it has already left, even if it's also to arrive after the close. Nobody replans before their transfer ends, or in the closing minute.
- A new plan goes by way of the stops that are left, and may use other services even for `wait`. Of routes that arrive together, it takes the cheapest, and then the one with the fewest legs.
- `max_late_minutes` counts from the timetable even for a plan that was made around a known delay to its last run.
- The finish can't be skipped, each missed or dropped run allows one skip, and a skip is final. If the stop after a skipped one is the city that the traveler is in, it counts at once. So a traveler who skips a last side trip finishes at the minute that they decide to.
- Giving up is final, even if a later delay opens a route.
- A postcard's `next_departure` and a waiting traveler's `leg` still show a run that they've yet to drop. The `leg` comes back if the run that they were to miss is announced late enough to catch.

### The planning desk
- Legs in `begin_with` that cost more than the purse are refused, as an entry's are. If they only cost more than the `budget`, there are no suggestions.
- A leg's `left` counts down from the race's purse, whatever the `budget`.

### The end of a race
- A clock that's set back doesn't reopen a race's entries, or make one that's `over` run again.
- A race's results are in at the real time at which the server works out its last traveler's result, or takes out the last one under way because their player has left. Once begun, its week runs on while the server is down.
- A player who leaves has their names, entries, plans and postcards deleted. A line that's kept for them isn't an entry, doesn't keep the race from being deleted, and goes with the race.

### Data from older builds
- A race whose results an older build worked out counts its week from its close.
- A traveler who was already past both looks at a hopeless run when the server was upgraded drops it at their next step, if that's before the close.
