# Reviews

## 2027-01-08, at 1b02220
**No bug found.**

### What I tried, on the built server
- **Time zones.** 360 random timetables over clock changes, the date line and years up to 2999. All of their 137,000 runs, and every refusal, matched a separate model in Python.
- **Whole races.** 210 random ones with 1,124 travelers, and the server killed twice in each batch of 70. Postcards, transfers, fares, skips and ranks agreed with the board and the rules. With nothing late, each suggestion ended as it said. No waiting `leg` reached another player.
- **Odd input.** Empty timetables, the edges of the limits, misspelled fields, and names with emoji, quotes or control characters.
- **Other callers.** A stranger, a member who isn't the organizer, a name that's taken again after its owner left, and a repeated request. At the same moment: entering and leaving, entering and deleting the race, 60 entries at the start, and 30 races against the quota.
- **The data folder.** A second server on it, and a data file cut short. Both refuse to start, and say why.
- **The largest race,** with 200 travelers. Standings came within 25 ms. With 60 of the hardest searches at once, the desk answered 47 and gave the rest 503, and small races didn't wait.

I didn't try the removal of a race after its week, or an upgrade from an older build's data.

### For the owner to decide
Each of these follows NOTES.md, but could hurt a user.
1. **Ranks can change after a race is `over`.** Bob won and Cy came second. Bob then deleted his account, and the standings showed Cy at rank 1, with no sign of Bob. README.md's "Ranks can change until its `phase` is `over`" reads as if they're final from then on. Should a finished race keep its ranks?
2. **Any player who guesses a chosen seed can read the delays while entries are open.** Ann's race had the seed `"54"`. Bob set up a copy of its timetable with that seed, at top speed and starting sooner. Its board showed just the delays that Ann's race later had. A seed that's reused from a closed race needs no guessing. NOTES.md warns only that the organizer could do this. A random seed is safe. Should README.md warn of it, or short seeds be refused?
3. **Only its own player sees a waiting traveler's `leg`.** The ticket asks for one on each line, so for the rest of the club a waiting traveler is still just "waiting". This is the open question in NOTES.md.
4. **At top speed, the largest races can run minutes behind.** Each race here lasts 100 s, with 200 travelers. An ordinary timetable ended on time. The first timetable of test/largest_race.stet, with every run late and five `skip_stop` instructions each, ended after 151 s. On one like its hub timetable, 192 travelers were still under way after 394 s. Meanwhile the standings show old positions and legs beside the current `race_clock`, and don't say so. A small race beside them still ended within seconds, and writes waited under 1 s.
