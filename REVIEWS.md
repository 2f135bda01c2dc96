# Reviews

## 2027-01-07, after "Walk along a bed"
Keys are for a new game at 80 by 24, once the help is closed.

### Bugs
One, and it's small.

1. **A sketch can leave out a partly bare marker's name and height.**
   - Input: on cliff 2, `]]]]]llllllll,,s`, and then `+` three times. The cursor is on blue clay, at 2.89 mi and 216 ft up.
   - Right answer: the sketch labels the blue clay and gives the height of its middle. NOTES.md says of a partly bare bed that "a sketch gives the height of its middle, even if that's under grass", and the notebook's ticket settled that such a bed keeps its middle.
   - What it did: there's no label for the blue clay at any of those four zooms, though the line under the picture names it and, at the closest, the sketch draws it right at its pointer. With five presses of `l` in place of eight, the label is there at first, and goes when she zooms in.

### For the owner to decide
- **A landing can be on rock that isn't drawn.** One bare inch counts as in sight. On cliff 20, `]]]]]]` says "lava", but at that zoom and each closer one the cursor's cell shows sandstone or grass, and a sketch there has no lava in its labels. The ticket keeps this for the jump to the meadow, which lands on under 4 inches of marker on 346 of the first 6,000 cliffs. `>` does it too, in about 1 press in 150. Should a landing need enough rock to see?
- **The jump to the meadow can take half a second, each time.** On cliff 2931, once she's past the last fault, 30 presses of `]` held the game for 15 s. So holding that key down freezes it for a while. The worst of 6,000 cliffs took 0.7 s a press.
- **`>` and `<` tell shell beds apart, which nothing else does before a dig.** On cliff 2, `]]]]],` and then `<` a few times follows a look-alike west, and never onto the other one. NOTES.md has this rule, and it follows from the ticket. It spares her recognizing that bed by its neighbors, but I found no way to locate the seam by it.
- **"Can't be followed further" may be said of a bed that plainly goes on.** `>` says it at the very start of cliff 2, with the seam in view for about a dozen more cells. Only whole strides count, as the ticket asks, and the advice doesn't suggest zooming in.

### What I tried
- The built program on a terminal, in color and in letters: the ticket's cases 1 to 4 and 8, a lost game through its replay and review to the next cliff, the help and the notebook over a marked-out pit, following while aiming or pegged, windows of 40 by 12 and smaller, cliff 4,294,967,295, bad cliff numbers, and no terminal.
- Cliffs 0 to 5,999. Each was made in about 0.1 s or less, and has a marker to jump to by the meadow and a chain for the review.
- On 300 of those, every marker and shell bed was followed east from end to end at the starting zoom. All 99,776 presses agreed with a separate search of every inch of each line.
- 36,000 random keys or short runs of keys, in games from 24 cliffs, with resizes and waits. Nothing panicked, and following never changed the bed, the notebook or the digs.
