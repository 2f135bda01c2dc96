# Reviews

## 2027-01-07, after "Walk along a bed"
Keys are for a new game at 80 by 24, once the help is closed.

### Bugs
One, and it's small.

1. **A sketch can leave out a partly bare marker's name and height.**
   - Input: on cliff 2, `]]]]]llllllll,,s`, and then `+` three times. The cursor is on blue clay, at 2.89 mi and 216 ft up.
   - Right answer: the sketch labels the blue clay and gives the height of its middle. NOTES.md says of a partly bare bed that "a sketch gives the height of its middle, even if that's under grass", and the notebook's ticket settled that such a bed keeps its middle.
   - What it did: there's no label for the blue clay at any of those four zooms, though the line under the picture names it and, at the closest, the sketch draws it right at its pointer. With five presses of `l` in place of eight, the label is there at first, and goes when she zooms in.

### For the owner to decide
- **A landing can be on rock that isn't drawn.** One bare inch counts as in sight. On cliff 20, `]]]]]]` says "lava", but at that zoom and each closer one the cursor's cell shows sandstone or grass, and a sketch there has no lava in its labels. The ticket keeps this for the jump to the meadow, which lands on under 4 inches of marker on 346 of the first 6,000 cliffs. `>` does it too, in about 1 press in 150. Should a landing need enough rock to see?
- **The jump to the meadow can take half a second, each time.** On cliff 2931, once she's past the last fault, 30 presses of `]` held the game for 15 s. So holding that key down freezes it for a while. The worst of 6,000 cliffs took 0.7 s a press.
- **`>` and `<` tell shell beds apart, which nothing else does before a dig.** On cliff 2, `]]]]],` and then `<` a few times follows a look-alike west, and never onto the other one. NOTES.md has this rule, and it follows from the ticket. It spares her recognizing that bed by its neighbors, but I found no way to locate the seam by it.
- **"Can't be followed further" may be said of a bed that plainly goes on.** `>` says it at the very start of cliff 2, with the seam in view for about a dozen more cells. Only whole strides count, as the ticket asks, and the advice doesn't suggest zooming in.

### What I tried
- The built program on a terminal, in color and in letters: the ticket's cases 1 to 4 and 8, a lost game through its replay and review to the next cliff, the help and the notebook over a marked-out pit, following while aiming or pegged, windows of 40 by 12 and smaller, cliff 4,294,967,295, bad cliff numbers, and no terminal.
- Cliffs 0 to 5,999. Each was made in about 0.1 s or less, and has a marker to jump to by the meadow and a chain for the review.
- On 300 of those, every marker and shell bed was followed east from end to end at the starting zoom. All 99,776 presses agreed with a separate search of every inch of each line.
- 36,000 random keys or short runs of keys, in games from 24 cliffs, with resizes and waits. Nothing panicked, and following never changed the bed, the notebook or the digs.

## 2027-01-07, a second look
This one went where the first didn't: the replay, the review, refused digs, the edges of the cliff, and terminals. Keys are for a new game at 80 by 24, once the help is closed. The code is the same, so all that's above still stands.

### Bugs
Three, and all are small.

1. **East of the meadow, a refused dig tells her to press the wrong key.**
   - Input: on cliff 2, `]]]]]LLLd`, which is 2.97 mi east, just past the meadow's far fence. Every cliff has 250 to 950 ft of such ground.
   - Right answer: advice that leads back to the meadow. It's to the west, and `[` jumps to it.
   - What it did: it said "You may dig only in the meadow, past the last fault. ] jumps toward it." She's past the last fault already. `]` does nothing there, however often it's pressed, and the same advice stays up.
2. **`,` says that there's nothing to land on, with a marker drawn right below the cursor.**
   - Input: on cliff 6, `]]]]]]JJJJJJJJd`, Enter, and then `-,`. That digs at sea level, and half of the pit is below the sea.
   - Right answer: the picture and the advice agree. NOTES.md says that `,` goes to the next marker in sight, and README.md calls it proved that the search finds one "whenever there is one". So either it lands on the copper slate, or rock below the sea isn't in sight.
   - What it did: it said "There's nothing below to land on." The picture has the copper slate in the next row down, and a sketch there labels it "copper slate ↓2 ft".
3. **A jump to a fault can lower the cursor when it wouldn't have been in the air.**
   - Input: on cliff 2, `Kkkkk+k`, which is 130 ft up, and then `]`.
   - Right answer: 130 ft up at the fault, where there's bare blue clay. NOTES.md says that the jump "keeps the cursor's height, unless that would leave it in the air".
   - What it did: it landed on marl, 124 ft up. If keeping clear of the top is wanted, it's the note that's wrong.

### For the owner to decide
- **A wide sketch can draw one bed and name another beside it.** On cliff 36, after `-]]]s`, a row is drawn as shell bed and labeled "pink salt ↓80 ft". Both beds are in that row, and the shell bed gets no label until she zooms in. README.md allows a bed that shares a pixel to go undrawn, but she could take this one for the marker.
- **The seam can leave the replay's picture while the faults move it.** On cliff 186, once the first fault has slipped, it shows in only 30 of the 80 columns. On about 7% of cliffs, a quarter of it or more is out of view at the end of some stage. Should the replay's view fit the seam?
- **The replay can show sea under solid rock,** where the bottom of the pile of beds is lifted into view. Cliff 9389 has pools of it from the third fault on. About 1 cliff in 100 lifts the pile that far.
- **In 256 colors, the review draws a look-alike in the very color of sandstone,** once the grass is stripped. So it's hard to see which bed fooled her. Siltstone and mudstone share a color there too. The line under the picture still names each.

### What I tried
- The built program on a terminal: replays that ran by themselves, were stepped through and were run again, the 5 seconds before one in a first and a second game, and the help and the notebook over both. I looked at the frames in full color and in 256 colors.
- Windows from 40 by 12 to 400 by 120. A key took under 40 ms in the largest, and 5 ms at 80 by 24 with 500 ties in the notebook. The help and the review's page scroll to their ends in the smallest.
- Starting with `TERM` as linux, vt100, screen, dumb or unset. Shift and the arrows, pasted text, and keys that aren't ASCII. SIGTERM, SIGHUP and SIGINT in the replay each put the terminal back, and closing the terminal ended the program.
- Cliffs 6,000 to 25,999. Each has four or five faults, with a true marker, and not just a rare common rock, bare on both sides of every one. Each has a marker by the meadow and a chain for the review, whose ties are within 4 inches of the lines that are drawn for them.
