# Reviews

## 2027-01-07, at 1314303
Two bugs, both pauses in a large town. I saw no panic, no wrong route or distance, and no saved trip lost from a logbook that was left alone.

### What I tried
All of it was on the built program, through a terminal.
- 3,360 trips in 32 random towns, with one-way streets, bans, vans, wrong turns, shared landmarks, and kills and restarts between trips. Refusals, distances, known trips and the next trip agreed with a model of my own.
- 400 trips by hints alone, on streets that fork and loop, with names such as On, Stop and Back Lane. Random keys, pastes and resizes down to 1 by 1.
- Logbooks that were linked, cut short, replaced, deleted, opened twice, or 48,000 trips long. Street files with odd text, given twice over, or piped in.
- Towns of up to 100,000 junctions and 1,000 landmarks.

### Bugs
Both use a square grid of junctions 100 m apart, with a two-way street along each row and column, and its south-west corner `o` at `0 0`.

**1. One call freezes the screen for up to half a minute.**
- Input: a grid of 100 by 100. Airport Road is a dead end that runs west from `o` through 2,000 junctions, 20 m apart. The Station is at `o`, and the Airport at the far end. Drive a dozen trips by `west Airport Road` or `east Airport Road`, and then `stop`.
- Right answer: a reply within a second. NOTES.md says that "a call down 2,000 roads with no way round can pause the screen for up to a second".
- What it did: on five trips of twelve, `stop` took 2, 5, 7, 17 and 22 s. With a grid of 316 by 316 and only 300 roads in the dead end, it took up to 34 s. With a grid of 2 by 2 and 2,000 roads, it took at most 0.5 s.

**2. With 1,000 landmarks, setting a trip can take 30 times as long as it did.**
- Input: a grid of 316 by 316, with 998 landmarks at random junctions. Add junctions `A: -100 0`, `m: -100 -10` and `B: -100 -20`, `street Loop: o A m B o`, and landmarks at A and B. Her logbook, which I generated, has B to A and A to B with a slip at m on each, and then both faultless. Start the program and press Enter.
- Right answer: a trip in about 2 s. TICKET.md says that with 1,000 landmarks "setting a trip takes about as long as it does now", and the program from before the ticket (eff4596) takes 1.7 s.
- What it did: it froze for 54 s, and then set the same trip, B to A. With a grid of 100 by 100 it took 3.7 s, against 0.13 s before. The following trip was quick. NOTES.md names this pause, but the ticket makes no exception for it.

### For the owner to decide
NOTES.md names each of these, and I saw each happen.
1. **Known trips can crowd out the rest** (the open question). On one street with landmarks A, B, C and D in a row, she gave up five times at A, and then drove faultlessly. After the three trips from A, she was set seven more from A, all known, while nine unknown trips waited. In the random towns, about one trip in 30 was a known one that came before an unknown one.
2. **A slip in a dead end also freezes a large town.** With her only weak junction on no trip, and 1,000 landmarks, Enter took 3 s among 10,000 junctions and 58 s among 100,000. Nothing on the screen says why. The mark is in her logbook, so it's there again each evening until she clears it.
3. **A legal left fork can be refused as "No entry".** Take `a: 0 0`, `b: 200 0`, `c: 600 0`, `d: 600 150`, `street High Street: a b c` and `one-way Mill Lane: b d c`. From a to d, after `east High Street`, `left Mill Lane` gets "No entry: Mill Lane is one-way against you." and a slip. Mill Lane forks legally to her left where she stands, and is the shortest way, but the call is matched to its far end. `ahead Mill Lane` works. This follows an earlier ticket's words, "legal or not".
4. **Two streets whose names differ only in accents become one, with no warning.** With Hàng Đậu and Hàng Dầu in a file, the map and the replies call both Hàng Đậu, and either name is accepted for either street.
5. **A logbook that's replaced while in use is no longer locked.** That happens even if the new file has the same bytes, as a sync tool might leave it, and even after the next save. A second copy then opens it. If that one saves and stays open, the first says "Not saved:", and its later trips are lost when she quits.
6. **A logbook that's deleted while in use comes back only at the next save.** If she quits first, it stays gone, and nothing warns her.
7. **A trip stays known when its route changes.** After I reversed both of Saltmarket's one-way streets, she still knew the trips whose routes had become illegal.

Also, a comment at the end of a line isn't part of the street file's format, but one with a colon can be taken in silence. `landmark Zoo: h # was: g` makes a landmark called "Zoo: h # was", at g.
