# Notes

## Open questions
- **Should weak junctions outlast a session?** The spec only says that they shape the next trip, and names no file to write. They're forgotten when the program ends.
- **Are U-turns legal?** The spec accepts any route that obeys one-way streets and banned turns, so a U-turn at a junction is legal unless the street file bans it.
- **What about a town with a trap of its own,** such as a one-way street that leads nowhere? A legal route could then never finish, so the street file is refused, and the message names the place.

## Rules that must always hold
1. If my route is connected and obeys the one-way streets and banned turns, it's accepted, however long it is.
2. I'm never let up a one-way street the wrong way, round a banned turn or through a van.
3. A van never cuts me off from my destination, wherever I am and wherever I drive next.
4. The route that's shown as the shortest is legal, and no legal route is shorter.
5. My extra distance adds up, and I'm not blamed for the part that a van caused.
6. The map stays hidden while I recite.
7. The junctions that I get wrong come up again in the next trip.
