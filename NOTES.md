# Notes

## Open questions
- Should a bed that's partly under grass give its whole thickness, and a sketch the height of its middle? It does now, so a corner of a marker is as good as the whole bed. On cliff 2, at 2.89 mi and 217 ft up, blue clay whose middle is under grass reads "3 ft thick". The alternative is "partly hidden" and no figure, which makes the game harder. Neither gives the seam away.

## Rules that must always hold
1. Everything I see, at any zoom, in a pit or in the replay, comes from one history of the cliff.
2. Every fault that moves the seam has a bed that I can't mistake for any other, bare from its base to its top on both sides of it.
3. A dig wins if it strikes the original seam, and never for a layer that only looks like it.
4. I get three digs. One that's refused costs nothing, and there are none once the game is over.
5. The seam really is lost: past the first fault, I can't see it until I dig it up.
6. Every cliff can be solved from what's in sight, and the seam is there to be dug.
7. What a dig's report tells me is true of that pit: it names the beds that are there and no others, in the order in which they lie.

## Other rules
- She digs only in the fenced meadow beyond the last fault.
- A win ends the digging. The replay follows the first dig that strikes the seam, or the third that misses.
- A pit is 12 ft wide and 8 ft tall, around the cursor. Any part of the seam inside it wins.
- The middle of a pit has to be on grass. Bare rock, the sky and an earlier pit are refused.
- A miss names each bed that has any part in the pit, once, from the uppermost to the lowest. Two separate beds of the same rock are both named, and so is a sliver that's too thin to be drawn.
- If any part of a look-alike is in the pit, a miss says only that. No miss says which way the seam is until the review.
- Words under the picture that are too long for the window go on to more rows, which are taken from the picture.
- A narrow window leaves out the game's title, the first of the key hints and, last of all, the scale. The cliff's number and the digs left always show.
- A dig that's made while the tape is pegged ends that measurement, and writes it on the cliff.
- A cliff has four or five faults, and each of them moves the seam. Between them, the seam may be below the sea or worn off the top.
- The seam has two look-alikes, with the same rock, fossils and thickness. Any shell bed that's bare east of the first fault is one of them.
- The replay starts 5 seconds after the last dig, or sooner at `r`. Space pauses it, the arrows step through it, and Enter skips it.
- A bed that's partly bare gives its whole thickness, and a sketch gives the height of its middle, even if that's under grass. A bed that's wholly under grass gives nothing away.
- A figure on the picture is whole or left out. A tape's reading goes east of its end, or else west, and where readings crowd each other, the latest is kept.
- If a sketch's label doesn't fit, its name is shortened or left out, and its figure is kept whole.
- A jump to a fault or the meadow keeps the cursor's height, unless that would leave it in the air. A jump to the outcrop lands on the seam.
- The wide views stretch heights, so folds and faults look steeper than they are. Only the closest is true to shape.
- A cliff's number is from 0 to 4,294,967,295. `n` goes to the next number. Nothing is saved.
- Below 40 by 12, the window asks for more room, and the game waits.
