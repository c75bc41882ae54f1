# Notes

## Open questions
None.

## Rules that must always hold
1. My traveler boards only where they are, and only after arriving with the full transfer time to spare. After dropping a run, they never board one that left before that minute.
2. My traveler never spends more than the purse, and pays only for what they ride.
3. After a missed connection or a dropped run, my traveler takes the earliest arrival that my instructions can afford, counting the penalty for a skip. They never skip a stop when, by the delays announced, keeping it on the same budget gives as good a total time.
4. Nobody, traveler or player, learns of a delay or acts on it before it's announced. The planning desk tells nothing at all of the delays or the seed.
5. Everyone meets the same delays, and the result is the same even if the server was down for a while.
6. Crossing a time zone never adds or removes a minute of race time.
7. Nobody else can change my plan or learn of it, not even the organizer, and not through the planning desk. Nobody can change a plan once the race has started.
8. A race isn't called `over` until its results are in. From then on its standings never change while it's stored, except that a player who leaves loses their names.
9. A race that others have entered is kept for a week of real time after its results are in. If it has outlasted its organizer's account, it then goes by itself, with its entries and postcards. One whose organizer is still a member never does.
10. A race's transfer times, purse, stops and length are exactly those that its organizer sent.
11. Every suggestion meets my request, and is accepted as an itinerary while entries are open. If nothing is late, my traveler finishes in just its `race_minutes`, having spent just its `fare`.
12. No itinerary that meets my request is sooner than a suggestion and no dearer, or cheaper and no later.
13. A `leg` in the standings never disagrees with the departure board. While my traveler is aboard, it's the run that they boarded.
14. No race is accepted that would take the stored races past `RACE_ROOM`, even when several are sent at once.

## Other rules
- A service goes from one city to one other. Every change takes the city's transfer time, but the first boarding needs none.
- Fares are paid on boarding, so a missed run costs nothing. Runs are never full or canceled.
- A stop counts on arrival, and only in its turn. The finish can't be skipped, each missed or dropped run allows one skip, and a skip is final. If the stop after a skipped one is the city that the traveler is in, it counts at once.
- A traveler who skips a last side trip is already in the finish city, and finishes at the minute that they decide to skip.
- A seed gives the same delays for the same race in every release. Once it's published, it also gives away those of runs that were still under way at the close.
- A run has at most one delay. One that's announced after it has left makes only its arrival late. None is announced before the race starts.
- A connection is missed when the traveler has finished the transfer and it has already left, even if it's also to arrive after the close. Nobody replans before their transfer ends, or in the closing minute.
- A traveler who was already past both looks at a hopeless run when the server was upgraded drops it at their next step, if that's before the close.
- Replanning aims for the earliest arrival at the finish, by way of the stops that are left.
- Waiting means spending nothing extra. The traveler takes the earliest arrival that the unused fares pay for, which may be on other services.
- `max_late_minutes` counts from the timetable, which a player can read beforehand. That holds even for a plan that was made around a known delay to its last run.
- If no instruction works, the traveler waits if that can finish. Otherwise they pay what the purse allows, even past a `max_extra`, since giving up earns no rank. They never skip a stop unbidden.
- Giving up is final, even if a later delay opens a route.
- Of routes that arrive together, replanning takes the cheapest, and then the one with the fewest legs.
- A departure at a time that the clocks skip doesn't run that day, and one that they repeat runs the first time. A skipped arrival time moves forward with the clocks, and a repeated one is the first after the departure.
- A timetable is refused if any run of the race wouldn't arrive after it leaves. Names are matched exactly.
- Entries close at `starts_at`, which is in the future and before the year 3000. Race time counts from the first whole minute. Arriving in the closing minute counts as finishing, whatever the penalties.
- Travelers in every race can lag behind `race_clock` while the server is busy, or catching up after an outage. A race that has closed is `running`, with its clock stopped, until they've all caught up. Only then is it `over`, and it stays so even if the machine's clock is set back.
- Finishers rank by time with penalties, and then by least spent. A dead heat shares its rank, and other travelers have none.
- Of another player's traveler, the standings show only what has happened: where they are, the run that they're aboard, what they've spent, and any stop that they've decided to skip.
- A traveler who's aboard is listed at the city that they left. A postcard has no next departure if the traveler expects to miss it, or their race is over. It still lists a run that they've yet to drop.
- A waiting traveler's `leg` goes by the same rule, on the board as it is now. So it also comes back if the run that they were to miss is announced late enough to catch.
- Legs in `begin_with` that cost more than the purse are refused, as an entry's are. If they only cost more than the `budget`, there are no suggestions.
- A leg's `left` counts down from the race's purse, whatever the `budget`.
- A race's week counts from its close or, if that's later, from the real time at which the server worked out its last traveler's result. If the last traveler under way is taken out because their player leaves, the results are in at that moment. Once begun, the week runs on while the server is down. A race whose results an older build worked out counts from its close.
- A race can't be edited. One that others have entered can't be deleted until its week ends, and until then it outlasts its organizer's account. Any other goes with the account.
- A player who leaves takes their traveler out of every race that isn't `over`. In one that is, their line stays in its place, ranked or not, without `traveler` and `agent`. Their names, entry, plan and postcards are deleted either way. The line isn't an entry, doesn't keep the race from being deleted, and goes with the race.
- Any seed may be chosen, though a guessed or reused one gives the delays away.
- An organizer may play. One who chose the seed could work out the delays, so a race says whether its organizer did.
- Anyone may join. A member may have 20 races and 1,000 entries, whatever their size, with one entry in each race. A race takes 200 entries.
- A race with no services has a size of 0, so it fits unless the stored races are already over `RACE_ROOM`.
