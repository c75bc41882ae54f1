# Notes

## Open questions
SPEC.md leaves these open. Each has the answer that the program gives today.

- **The earliest arrival where?** At the finish, by way of the stops that are left. Aiming only at the next stop could spend the money that the rest of the trip needs.
- **Does "waiting" mean the same train, later?** It means spending nothing extra. The traveler takes the earliest arrival that the unused fares pay for, which may be on other services.
- **What does skipping a stop cost?** A time penalty, which the organizer sets.
- **When is a connection missed?** When the traveler has finished the transfer and it has already left. Nobody replans ahead of that, since the connection may turn out to be late too.
- **May an organizer play?** Yes. One who chose the seed could work out the delays, so a race says whether its organizer did.

## Rules that must always hold
1. My traveler boards only where they are, and only after arriving with the full transfer time to spare.
2. My traveler never spends more than the purse, and pays only for what they ride.
3. After a missed connection, my traveler takes the earliest arrival that my instructions can afford.
4. Nobody, traveler or player, learns of a delay before it's announced.
5. Everyone meets the same delays, and the result is the same even if the server was down for a while.
6. Crossing a time zone never adds or removes a minute of race time.
7. Nobody else can read or change my plan, and nobody can change one once the race has started.
