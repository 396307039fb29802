# Reviews

## 2027-01-07, at 1314303
Two bugs, both pauses in a large town. I saw no panic, no wrong route or distance, and no saved trip lost from a logbook that was left alone.

### What I tried
All of it was on the built program, through a terminal.
- 3,360 trips in 32 random towns, with one-way streets, bans, vans, wrong turns, shared landmarks, and kills and restarts between trips. Refusals, distances, known trips and the next trip agreed with a model of my own.
- 400 trips by hints alone, on streets that fork and loop, with names such as On, Stop and Back Lane. Random keys, pastes and resizes down to 1 by 1.
- Logbooks that were linked, cut short, replaced, deleted, opened twice, or 48,000 trips long. Street files with odd text, given twice over, or piped in.
- Towns of up to 100,000 junctions and 1,000 landmarks.

### Bugs
Both use a square grid of junctions 100 m apart, with a two-way street along each row and column, and its south-west corner `o` at `0 0`.

**1. One call freezes the screen for up to half a minute.**
- Input: a grid of 100 by 100. Airport Road is a dead end that runs west from `o` through 2,000 junctions, 20 m apart. The Station is at `o`, and the Airport at the far end. Drive a dozen trips by `west Airport Road` or `east Airport Road`, and then `stop`.
- Right answer: a reply within a second. NOTES.md says that "a call down 2,000 roads with no way round can pause the screen for up to a second".
- What it did: on five trips of twelve, `stop` took 2, 5, 7, 17 and 22 s. With a grid of 316 by 316 and only 300 roads in the dead end, it took up to 34 s. With a grid of 2 by 2 and 2,000 roads, it took at most 0.5 s.

**2. With 1,000 landmarks, setting a trip can take 30 times as long as it did.**
- Input: a grid of 316 by 316, with 998 landmarks at random junctions. Add junctions `A: -100 0`, `m: -100 -10` and `B: -100 -20`, `street Loop: o A m B o`, and landmarks at A and B. Her logbook, which I generated, has B to A and A to B with a slip at m on each, and then both faultless. Start the program and press Enter.
- Right answer: a trip in about 2 s. TICKET.md says that with 1,000 landmarks "setting a trip takes about as long as it does now", and the program from before the ticket (eff4596) takes 1.7 s.
- What it did: it froze for 54 s, and then set the same trip, B to A. With a grid of 100 by 100 it took 3.7 s, against 0.13 s before. The following trip was quick. NOTES.md names this pause, but the ticket makes no exception for it.

### For the owner to decide
NOTES.md names each of these, and I saw each happen.
1. **Known trips can crowd out the rest** (the open question). On one street with landmarks A, B, C and D in a row, she gave up five times at A, and then drove faultlessly. After the three trips from A, she was set seven more from A, all known, while nine unknown trips waited. In the random towns, about one trip in 30 was a known one that came before an unknown one.
2. **A slip in a dead end also freezes a large town.** With her only weak junction on no trip, and 1,000 landmarks, Enter took 3 s among 10,000 junctions and 58 s among 100,000. Nothing on the screen says why. The mark is in her logbook, so it's there again each evening until she clears it.
3. **A legal left fork can be refused as "No entry".** Take `a: 0 0`, `b: 200 0`, `c: 600 0`, `d: 600 150`, `street High Street: a b c` and `one-way Mill Lane: b d c`. From a to d, after `east High Street`, `left Mill Lane` gets "No entry: Mill Lane is one-way against you." and a slip. Mill Lane forks legally to her left where she stands, and is the shortest way, but the call is matched to its far end. `ahead Mill Lane` works. This follows an earlier ticket's words, "legal or not".
4. **Two streets whose names differ only in accents become one, with no warning.** With Hàng Đậu and Hàng Dầu in a file, the map and the replies call both Hàng Đậu, and either name is accepted for either street.
5. **A logbook that's replaced while in use is no longer locked.** That happens even if the new file has the same bytes, as a sync tool might leave it, and even after the next save. A second copy then opens it. If that one saves and stays open, the first says "Not saved:", and its later trips are lost when she quits.
6. **A logbook that's deleted while in use comes back only at the next save.** If she quits first, it stays gone, and nothing warns her.
7. **A trip stays known when its route changes.** After I reversed both of Saltmarket's one-way streets, she still knew the trips whose routes had become illegal.

Also, a comment at the end of a line isn't part of the street file's format, but one with a colon can be taken in silence. `landmark Zoo: h # was: g` makes a landmark called "Zoo: h # was", at g.

## 2027-01-07, at 9b4d01a
Five bugs, of which only the first is serious: the review can leave a route undrawn. I saw no panic, and no trip lost without "Not saved".

### What I tried
All of it was on the built program, through a terminal, and where the review above hadn't looked.
- The maps, cell by cell and with their colours: every street's name and one-way arrows in 500 invented towns, which were all there, and grids and ring roads of several sizes.
- Routes that pass a junction twice or need a U-turn, shortened street names, arrow keys in a call, and scrolling on each screen.
- Saves that fail at a file size limit and then recover, also with a hang-up or a signal in between. Logbooks that are pipes, devices, folders or dangling links, and the extreme town numbers.
- Street files in other encodings or with escape codes in their names, and one with 20,000 streets, 9,801 bans and 5,000 landmarks.

### Bugs
Bugs 1 and 2 use an 80 by 24 terminal, and a grid of junctions `x,y` that are 100 m apart, with `0,0` in the south-west. Each column is a two-way `Avenue x`, and each row a two-way `Street y`.

**1. In a town of 66 junctions, the review doesn't draw her route or the shortest.**
- Input: 6 columns and 11 rows, with the Station at `2,0` and the Ferry at `2,10`. From the Station, meeting no van, call `north Avenue 2` and `stop`, and press Enter.
- Right answer: a line from A to B on each card. SPEC.md says that "her route is then drawn beside the shortest", and README.md that the program fits 80 by 24.
- What it did: neither card has any of its route. All nine rows between A and B are the plain `•──•──•──•──•──•`, with no heavy or coloured cell.
- By `east Street 0`, `left Avenue 3` and `left Street 10`, her card has just the two 100 m ends of her 1,200 m, and the shortest is again blank. A trip across 9 rows has gaps. So does a larger terminal: corner to corner in a grid of 27 by 27, at 120 by 40, all that runs north is missing. The review has no zoom.
- The study map does it too, until she zooms in. With 17 rows, `s` on Avenue 1 colours its name and none of the street.

**2. `s` draws a two-way street with arrows that all point one way.**
- Input: 6 columns and 9 rows. Press `s` twice, for Avenue 1.
- Right answer: arrows both ways, as it draws in an invented town, or none. The legend says that an arrow means one-way.
- What it did: each of the eight roads is a single `▼`, as if it were one-way heading south, above the caption "Avenue 1 is two-way."

Bugs 3 and 4 use this town.

    junction a: 0 0
    junction b: 200 0
    junction c: 400 0
    junction d: 200 200
    street High Street: a b c
    street Mill Lane: b d
    no-turn: a b d
    landmark Station: a
    landmark Zoo: c
    landmark Ferry: d

**3. The next trip isn't always the one whose junctions need the most clean passes.**
- Input: on trip 1, Station to Ferry, call `east High Street` and press Esc. Start afresh until trip 2 is from the Ferry, and on that press `?`, call `south Mill Lane` and press Esc. Now b needs four passes and d two, and she knows no trip.
- Right answer: the other trip from the Ferry, by d and b, whose junctions need six passes. That's step 4 of README.md's "The next trip", and README.md also lists it as proved.
- What it did: it set Station to Ferry, nine times out of nine. That goes a, b, c, b, d, and its junctions need only four. It passes b twice, but NOTES.md says that "a junction gets one pass a trip at most".

**4. When the next turn is a U-turn further on, the wrong junction becomes weak.**
- Input: take out the Zoo, and add a point `p: 100 0` to High Street, with `street High Street: a p b c` and `no-turn: p b d`. From the Station, call `east High Street`, and then press Esc. A hint or `stop` before the Esc ends the same way.
- Right answer: a slip at c, where the best way turns round. NOTES.md says that these count "against the next turn on the best way".
- What it did: it marked p, where no street joins and the best way goes straight on, and said "Practise a point on High Street."

**5. The start of a street's name can be refused if its first word is "On" or "Turn".**
- Input: a town with On Lok Lane, Turn Moss Road and Lime Grove. Type `l on lok`, `l turn moss` or `l on l`.
- Right answer: the first two mean On Lok Lane and Turn Moss Road. README.md says that the first few letters of a street will do.
- What it did: both get "The town has no such street.", and `l on l` reads as "left Lime Grove". The whole names work, and so do `l o` and `l tur`.

### For the owner to decide
1. **A ban or a weak mark hides a landmark's `◆`.** Its name stays, but nothing marks which junction it belongs to until she presses `l`. In 292 of 500 invented towns a `⊘` hides one from the start, as it does the Zoo in town 8.
2. **After Page Up in a long recital, new replies stay out of sight.** Her calls and hints still count, and only the scroll bar shows that there's more below.
3. **A long caption is cut off, and can't be scrolled.** `s` then doesn't name all the streets that one meets. That happened in 2 of the 500 invented towns, 343 and 378.
4. **A U-turn far along a street is told as one `ahead` for each road before it.** On a ring road of 10,000 roads, where a van turned her back, the review also took up to 5 s to show. With 2,000 it took 0.3 s.
