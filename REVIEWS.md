# Reviews

## 2027-01-08, at 1b02220
**No bug found.**

### What I tried, on the built server
- **Time zones.** 360 random timetables over clock changes, the date line and years up to 2999. All of their 137,000 runs, and every refusal, matched a separate model in Python.
- **Whole races.** 210 random ones with 1,124 travelers, and the server killed twice in each batch of 70. Postcards, transfers, fares, skips and ranks agreed with the board and the rules. With nothing late, each suggestion ended as it said. No waiting `leg` reached another player.
- **Odd input.** Empty timetables, the edges of the limits, misspelled fields, and names with emoji, quotes or control characters.
- **Other callers.** A stranger, a member who isn't the organizer, a name that's taken again after its owner left, and a repeated request. At the same moment: entering and leaving, entering and deleting the race, 60 entries at the start, and 30 races against the quota.
- **The data folder.** A second server on it, and a data file cut short. Both refuse to start, and say why.
- **The largest race,** with 200 travelers. Standings came within 25 ms. With 60 of the hardest searches at once, the desk answered 47 and gave the rest 503, and small races didn't wait.

I didn't try the removal of a race after its week, or an upgrade from an older build's data.

### For the owner to decide
Each of these follows NOTES.md, but could hurt a user.
1. **Ranks can change after a race is `over`.** Bob won and Cy came second. Bob then deleted his account, and the standings showed Cy at rank 1, with no sign of Bob. README.md's "Ranks can change until its `phase` is `over`" reads as if they're final from then on. Should a finished race keep its ranks?
2. **Any player who guesses a chosen seed can read the delays while entries are open.** Ann's race had the seed `"54"`. Bob set up a copy of its timetable with that seed, at top speed and starting sooner. Its board showed just the delays that Ann's race later had. A seed that's reused from a closed race needs no guessing. NOTES.md warns only that the organizer could do this. A random seed is safe. Should README.md warn of it, or short seeds be refused?
3. **Only its own player sees a waiting traveler's `leg`.** The ticket asks for one on each line, so for the rest of the club a waiting traveler is still just "waiting". This is the open question in NOTES.md.
4. **At top speed, the largest races can run minutes behind.** Each race here lasts 100 s, with 200 travelers. An ordinary timetable ended on time. The first timetable of test/largest_race.stet, with every run late and five `skip_stop` instructions each, ended after 151 s. On one like its hub timetable, 192 travelers were still under way after 394 s. Meanwhile the standings show old positions and legs beside the current `race_clock`, and don't say so. A small race beside them still ended within seconds, and writes waited under 1 s.

## 2027-01-08, at aad1238
**No bug found,** though point 5 comes close. This review looked where the one above didn't.

### What I tried, on the built server
- **Upgrades** from the data of 959adc8, b73febf and 14fd39a, each killed with 30 races open, running or over. Old postcards and results stayed the same, and travelers aboard had their `leg`. Of 270 journeys, 258 matched a fresh race. In the other 12, the old build had already skipped a stop by its old rule.
- **A race's removal after its week,** in a scratch copy whose week is 20 s. A race went if its organizer had left, even under an older build or with their name taken again, and stayed if not. An organizer left with 20 full races and over 200,000 postcards, and the server was killed at once. Those races went, and another kept its postcards.
- **A server that's nearly full,** with races running, searches at once and a restart. Nothing was lost, but see point 5.
- **200 players at once** reading a race, asking the desk, entering, previewing and reading the board. I used examples/world.json and two of the largest races, one with 200 zones and Japanese names of 80 characters. Every call succeeded, the last of the suggestions after 17 s.
- **Queries and dates.** Another player's cursor, a damaged one, cities such as `A+B` and `a&b=c`, the years 1 and 9999 on the board, and starts on a leap second and in the last millisecond of 2999.

I didn't try a full disk, or restoring a backup.

### For the owner to decide
Points 1 to 4 are still open. These too follow README.md and NOTES.md, but could hurt a user.

5. **Restarting a nearly full server can stop every race, and keep members from logging in.** With `STET_MEMORY=512M`, I set up 38 races of 200 cities, 1,000 daily services and 100 days, and then entered examples/world.json, which lasts 20 s. Nothing was refused. After a clean restart with the same limit, its traveler stayed on one train for all 400 s that I watched. `POST /login` gave 507 and `/healthz` gave 200, and only the log said why the race had stopped. With 36 races the traveler stopped too, but logins worked. With 30, or with 39 and no restart, the race ended as usual. A higher limit let it catch up, with the same result. README.md says only that a full server "refuses whatever adds data". Should new races be refused sooner, to leave room for those under way?
6. **With the default penalty, missing a train can win a round trip.** The route was London, Tokyo, London, by way of Paris, and two players entered the same itinerary. Both missed the connection in Paris. The one with `skip_stop` took the next train home, and ranked first with 3,271 minutes. The one who went on to Tokyo came second, with 17,611. Should those who visit every stop rank first, or README.md tell organizers to set `skip_penalty_minutes` by their longest detour?
7. **A race's week runs on while the server is down.** In the scratch copy, the organizer left, and the server was down from the middle of the race until after its week. The race was removed as the server started, so its player never saw a result. Should the week count from when the race is `over`?
8. **A slow race can hold up others for longer than point 4 found.** I ran a timetable like the hub of test/largest_race.stet at top speed, with half of its runs up to 1,000,000 minutes late, and five `skip_stop` instructions for each traveler. Beside it, examples/world.json ended 44 s late with 20 such travelers, and 62 s late with 200. Writes waited up to 1.3 s. Beside an ordinary largest race with 200 travelers, it ended on time.
