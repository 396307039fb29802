# Notes

## Rules that must always hold
1. If my route is connected and obeys the one-way streets and banned turns, it's accepted, however long it is. A plain `left` or `right` is never refused for a sign while a legal turning on that side would do.
2. However I word a turn, I'm never let up a one-way street the wrong way, round a banned turn or through a van.
3. A van never cuts me off from my destination, wherever I am and wherever I drive next.
4. The route that's shown as the shortest is legal, and no legal route is shorter.
5. My extra distance adds up, and every metre of it is reported, whether or not it's a slip. I'm not blamed for the part that a van caused.
6. The map stays hidden while I recite.
7. The review shows all of my route and all of the shortest.
8. The street that `s` has chosen never shows a two-way road as one-way.
9. If I have weak junctions, the next trip takes me through one, as long as the shortest route that's shown for some trip does. A faultless trip with no van always counts towards the ones that it was set for.
10. If I never slip, I'm set every trip in town once before any comes round again.
11. With a logbook, quitting and starting again changes nothing: my weak junctions, my progress and the trips that I have left to learn are what they'd be if I had never stopped.
12. Once I've seen a trip's review with no "Not saved", that trip is in my logbook exactly once, however the program ends.
13. A file that's refused is never changed.

## Other rules
These are the ones that neither SPEC.md nor README.md gives.

### Calls
- A U-turn at a junction is legal unless it's banned.
- A call that can't be understood, such as a misspelt street, stays to be corrected.
- A call takes the first turning that fits and is legal. Turnings that a sign forbids aren't counted for `2nd`, but one with a van is.
- A direction fits any road within 60 degrees of it, so a fork can be called either `ahead` or `left`. If no legal turning into the named street fits like that, here or further along her street, then `left` and `right` fit any on that side, however gentle or sharp. Dead ahead and dead back are on neither side. Hints and directions use the nearest word.
- A refusal names the first sign at a turning within 60 degrees, or if there's no such turning, at one on that side.
- Where a street forks, the car follows its straightest legal branch, for `stop` and for finding a turning as well as for `ahead`. She has to call the other branch as a turning.
- A trip ends as soon as the car gets to the destination, even on the way to a later turning.
- However many roads a call drives, its reply takes no more than a few times as long as setting a trip in that town.

### Vans and distances
- A quarter of the trips that have a van planned have a second too. A van blocks the road that she's about to take, in both directions, until the trip ends. It's never on her first road, and it waits for a later road if it could strand a car anywhere in town that's bound for the same place.
- A road that she has driven, or that has a van, uses up one of a call's five tries like any other, and two vans that are due share the five.
- A road's length is the straight line between its junctions, rounded down to a whole metre.
- The shortest route is the one for a town with no vans. If several are equally short, the same one is always shown. A van's share of the extra distance is how much it lengthened the best way on from where she met it.

### Slips
- A refusal counts against the junction where she's refused. A call that goes out of her way counts against the junction where what it has added first passes 20 m, and each call is judged alone.
- A hint, giving up, naming a street that isn't ahead, or `stop` when the destination isn't, counts against the next turn on the best way. A U-turn is such a turn, and counts where the best way turns round. If no turn is left, it counts where she stands.
- A weak junction that's on no trip's shown route stays marked until she passes it cleanly or clears it, and never holds back the others.
- After `x`, no junction is chosen, so a second `x` clears nothing.

### The next trip
- Trips between the same two junctions, in the same direction, are the same trip, whichever landmarks name them.
- A large town's shortlist has the eight landmarks nearest to the weakest junction, and the last trip's two. The first time that those miss every weak junction, the whole town is searched. From then on, junctions that are on no trip are passed over, and a trip through the weakest of the rest is always among the choices.
- If the shortlist has no new trip that she doesn't know, or none through a weak junction, one from elsewhere in town joins it. Finding that there's none can take as long as searching the whole town, once in a run, unless that has been done already.
- Once she has no other trip to learn, a large town can repeat a trip when one that wasn't among the choices would do.

### The logbook
- A trip that's cut short before its review leaves no trace, even if the car had arrived. Chance isn't saved, so vans, and the choice among equally good trips, differ from run to run.
- "Not saved:" stays on every screen until a save works. The save is tried once more as the program ends, and if that fails too, it says so on standard error.
- If an older copy of the logbook is put back while the program runs, the next save makes it whole again. Once the file has been replaced or deleted, other copies of the program are kept out only during a save. A save fails, and changes nothing, if the file holds anything that this run didn't read or write.
- What a crash leaves of an unfinished save isn't damage, and the next save removes it.
- Town names have to match exactly, apart from spacing. A street file is never the same town as an invented one.
- A past trip keeps its names and distances, and counts as one of today's trips if the junctions at both its ends have landmarks, whatever those are called.

### Maps
- Where a street's name doesn't fit, its last word is left out, unless that would make it another street's name.
- Where junctions or roads share a cell, a route or a chosen street wins it, even from another street's one-way arrow. Only a letter, its own name or a mark stands on it. An unchosen one-way road keeps its arrow where it shares cells with an unchosen two-way one.
- A two-way road of a chosen street loses both arrows if they'd share a cell, or either would be off the map or under another symbol. A road that a route drives both ways is drawn by the same rule.
- On the study map, a `!` at a `⊘` goes beside it, on the right if it can, and hides no other symbol. If there are symbols all round, it's left out until she zooms in.

### Street files and exit codes
- A street file needs landmarks at two junctions at least, and a street at every junction. Two junctions can be joined only once, and coordinates are whole metres within 10,000 km of the origin.
- A town with a trap, such as a one-way street that leads nowhere, is refused, and the message names the place.
- The exit code is 2 for a bad option or street file, 1 if there's no terminal, and 130 after Ctrl-C. After `q` it's 0, even if a save has failed.
