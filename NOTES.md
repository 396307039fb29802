# Notes

## Rules that must always hold
1. If my route is connected and obeys the one-way streets and banned turns, it's accepted, however long it is.
2. However I word a turn, I'm never let up a one-way street the wrong way, round a banned turn or through a van.
3. A van never cuts me off from my destination, wherever I am and wherever I drive next.
4. The route that's shown as the shortest is legal, and no legal route is shorter.
5. My extra distance adds up, and I'm not blamed for the part that a van caused.
6. The map stays hidden while I recite.
7. If I have weak junctions, the next trip takes me through one, as long as the shortest route that's shown for some trip does.
8. A faultless trip with no van always counts towards the weak junctions that it was set for.
9. Every metre of my extra distance is reported, whether or not it's a slip.
10. With a logbook, quitting and starting again changes nothing: my weak junctions and progress are what they'd be if I had never stopped.
11. Once I've seen a trip's review with no "Not saved", that trip is in my logbook exactly once, however the program ends.
12. A file that's refused is never changed.
13. If I never slip, I'm set every trip in town once before any comes round again, even if I quit and go on from my logbook.
14. The review shows all of my route and all of the shortest, and the street that `s` has chosen never shows a two-way road as one-way.
15. A plain `left` or `right` is never refused for a sign while a legal turning on that side would do.

## Other rules
- A U-turn at a junction is legal unless it's banned.
- A call that's refused leaves the car where it was. One that can't be understood, such as a misspelt street, stays to be corrected and doesn't count.
- A direction fits any road within 60 degrees of it, so a fork can be called either `ahead` or `left`. If no turning into the named street both fits like that and is allowed by the signs, here or further along her street, then `left` and `right` fit any on that side that the signs allow, however gentle or sharp, and `2nd` counts those. A refusal names the first sign at a turning within 60 degrees, or if there's no such turning, at one on that side. Dead ahead and dead back are on neither side. Hints and directions use the nearest word.
- Where a street forks, the car follows its straightest legal branch, for `stop` and for finding a turning as well as for `ahead`. She has to call the other branch as a turning.
- A call takes the first turning that fits and is legal. Turnings that a sign forbids aren't counted for `2nd`, but one with a van is.
- A trip ends as soon as the car gets to the destination, even on the way to a later turning.
- After each call the learner is told which junction she has reached, as street signs would tell her. She isn't told of extra distance until the end.
- A van is planned for half of all trips, and a second for a quarter of those. It blocks the road that she's about to take, in both directions, until the trip ends. It's never on her first road or one that she has driven, and it waits for a later road if it could strand her, or a car anywhere else in town that's bound for the same place. A road that she has driven, or that has a van, uses up one of a call's five tries like any other, and two vans that are due share the five.
- However many roads a call drives, its reply takes no more than a few times as long as setting a trip in that town.
- A road's length is the straight line between its junctions, rounded down to a whole metre.
- The shortest route is the one for a town with no vans. If several are equally short, the same one is always shown. A van's share of the extra distance is how much it lengthened the best way on from where she met it.
- A junction becomes weak if she's refused there, or if it's where what a call has added to her own extra distance first passes 20 m. Each call is judged alone. Setting off without a compass point doesn't count. A hint, giving up, naming a street that isn't ahead, or `stop` when the destination isn't, counts against the next turn on the best way. A U-turn is such a turn, and counts where the best way turns round. If no turn is left, it counts where she stands.
- A trip with a slip at a junction takes two clean passes to mend, and a junction gets one pass a trip at most. She passes each junction that she drives on from. If she arrives with no slip and meets no van, she also passes each one that the shown shortest route drives on from, whether she went through it or not.
- A weak junction that's on no trip's shown route stays marked until she passes it cleanly or clears it, and never holds back the others.
- A trip is saved before its review shows, and a cleared mark at once. A trip that's cut short before its review leaves no trace, even if the car had arrived. Chance isn't saved, so vans, and the choice among equally good trips, differ from run to run.
- "Not saved:" stays on every screen until a save works. The save is tried once more as the program ends, and if that fails too, it says so on standard error. The exit code doesn't change.
- A read-only logbook is refused, since it can't be locked or saved.
- If the logbook is deleted or an older copy is put back while the program runs, the next save makes it whole again. Other copies are then kept out only during a save. A save fails, and changes nothing, if the file holds anything that this run didn't read or write.
- A street file with no `town:` line can't have a logbook. That's refused before the logbook is opened or made.
- Town names have to match exactly, apart from spacing. A street file is never the same town as an invented one.
- A junction is known by its name in the street file. One that has gone is neither shown nor practised, and has its mark again if it comes back. A past trip keeps its names and distances, and counts as one of today's trips if the junctions at both its ends have landmarks, whatever those are called.
- Any change to a logbook by hand counts as damage. What a crash leaves of an unfinished save doesn't, and the next save removes it.
- After `x`, no junction is chosen, so a second `x` clears nothing.
- While there's a trip that she doesn't know, other than the one that she has just driven, the next trip is one that she doesn't know, however short it is and however many landmarks there are. The one exception is rule 7, when only trips that she knows go through a weak junction.
- A trip isn't set twice running, unless it's the only one through a weak junction, or she has others to learn and it's the only one through a weak junction that she doesn't know. Trips between the same two junctions, in the same direction, are the same trip, whichever landmarks name them.
- In a town with more than eight landmarks, the next trip is chosen among the eight nearest to the weakest junction, and the last trip's two. The first time that those miss every weak junction, the whole town is searched, which takes about 4 s for 1,000 landmarks among 10,000 junctions. From then on, junctions that are on no trip are passed over, and a trip through the weakest of the rest is always among the choices. So once she has no other trip to learn, a trip can still be repeated when one that wasn't among them would do.
- If those choices have no new trip that she doesn't know, or none through a weak junction, one from elsewhere in town joins them. Finding one through a weak junction is usually quick. Finding that there's none can take the same 4 s, once in a run, unless the whole town has already been searched.
- Street names that differ only in case, accents, punctuation, invisible characters or a usual abbreviation are the same street.
- Where a street's name doesn't fit on the map, its last word is left out, unless that would make it another street's name.
- Where junctions or roads share a cell, a route or a chosen street wins it, in its own colour and in heavy lines, even from another street's one-way arrow. Only a letter, its own name or a mark stands on it.
- A two-way road of a chosen street has arrows both ways, or none if they'd share a cell, or either would be off the map or under another symbol. So has a road that a route drives both ways.
- On a route, a banned turn or a junction's ways out, heavy arrows show the way that the car goes, on two-way roads too.
- An unchosen one-way road keeps its arrow where it shares cells with an unchosen two-way one.
- On the study map, a weak junction's `!` never hides a `⊘`. It goes beside it, on the right if it can, and hides no other symbol. If there are symbols all round, it's left out until she zooms in.
- A street file needs landmarks at two junctions at least, and a street at every junction. Two junctions can be joined only once, and coordinates are whole metres within 10,000 km of the origin.
- A town with a trap, such as a one-way street that leads nowhere, is refused, and the message names the place.
- The exit code is 2 for a bad option, street file or logbook, 1 if there's no terminal, and 130 after Ctrl-C.
