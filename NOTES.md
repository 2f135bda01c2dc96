# Notes

## Open questions
None.

## Rules that must always hold
1. Everything I see, at any zoom, in a pit or in the replay, comes from one history of the cliff.
2. Every fault that moves the seam has a bed that I can't mistake for any other, bare from its base to its top on both sides of it.
3. A dig wins if it strikes the original seam, and never for a layer that only looks like it.
4. I get three digs. One that's refused costs nothing, and there are none once the game is over.
5. The seam really is lost: past the first fault, I can't see it until I dig it up.
6. Every cliff can be solved from what's in sight, and the seam is there to be dug.
7. What a dig's report tells me is true of that pit: it names the beds that are there and no others, in the order in which they lie.
8. Every height in my notebook is true of the cliff, to the nearest foot.
9. Until the game is over, my notebook holds only what my own ties establish, and no landing, tie or page tells me about a bed that's out of sight.
10. Following a bed never leaves me on a different one.
11. Following a bed only moves the cursor. My measurements, my ties and my digs stay as they were.
12. A sketch labels each marker and shell bed that's in sight on its line, unless another has its row, and never one that's out of sight.
13. Until erosion starts, the seam never leaves the replay's picture.
14. When a refused dig names a key, that key takes me toward the meadow.

## Other rules
- She digs only in the fenced meadow beyond the last fault. A dig that's refused west of it names `]`. One that's refused east of it says that the meadow is to the west, and names `[`.
- A win ends the digging. The replay follows the first dig that strikes the seam, or the third that misses.
- A pit is 12 ft wide and 8 ft tall, around the cursor. Any part of the seam inside it wins.
- The middle of a pit has to be on grass. Bare rock, the sky and an earlier pit are refused.
- A miss names each bed that has any part in the pit, once, from the uppermost to the lowest. Two separate beds of the same rock are both named, and so is a sliver that's too thin to be drawn.
- If any part of a look-alike is in the pit, a miss says only that. No miss says which way the seam is until the review.
- Words under the picture that are too long for the window go on to more rows, which are taken from the picture.
- A narrow window leaves out the game's title, the first of the key hints and, last of all, the scale. The cliff's number and the digs left always show.
- A dig that's made while the tape is pegged ends that measurement, and writes it on the cliff. It's a tie if it would be one with the pit dug, but the advice gives the dig's report.
- A cliff has four or five faults, and each of them moves the seam. Between them, the seam may be below the sea or worn off the top.
- The seam has two look-alikes, with the same rock, fossils and thickness. Any shell bed that's bare east of the first fault is one of them.
- The replay starts 5 seconds after the last dig, or sooner at `r`. Space pauses it, the arrows step through it, and Enter skips it.
- The replay's view holds still. It takes in from 60 ft below the sea to 440 ft above it, and more on a cliff whose seam needs it. If the seam and a look-alike share a pixel there, the seam is drawn.
- A bed that's partly bare gives its whole thickness, and a sketch gives the height of its middle, even if that's under grass or below the sea. Ties use that middle too. A bed that's wholly under grass gives nothing away.
- A figure on the picture is whole or left out. A tape's reading goes east of its end, or else west, and where readings crowd each other, the latest is kept.
- A marker's or shell bed's label goes in the row below the sketch's heading where it's bare that's nearest its middle. An inch in sight is enough. A bed that a fault repeats is labeled twice.
- If two beds need one row of a sketch, it goes to the one that's drawn there on the sketch's line, or else elsewhere in the strip. Failing that, it goes to the one whose middle is nearer the row, and then to the lower. The other isn't moved to another row.
- If a sketch's label doesn't fit, its name is shortened or left out, and its figure is kept whole.
- A jump to a fault keeps the cursor's height, or lowers it as far as it takes to stop 10 ft or more under the top of the cliff. A jump to the outcrop lands on the seam.
- A jump to the meadow lands on a bare marker above or below it: the lowest on the upright line that's nearest the meadow's middle and has one, and the western of two such lines. Pits and stripping the grass don't move that place.
- The first jump from the last fault or beyond it may take a moment, while that marker is found. Every other jump on that cliff is as quick as any key.
- `.` and `,` go straight up and down to the next marker or shell bed in sight, even if it's off the screen. They land on its middle, or the nearest point to that which is in sight and lies that way. A bed that a fault repeats is met twice, and one that grass parts is met once.
- The cursor stops at sea level, though a pit can bare rock below it. So when `,` finds nothing, it says that there's nothing to land on between here and the sea.
- `>` and `<` follow the marker or shell bed that's in sight under the cursor. They go east or west by the fewest whole strides that reach a line where that bed is in sight, and land as near its middle as shows. A stride is what Shift and an arrow take, but it's never cut short at the end of the cliff.
- Following passes over a bed that's under grass, as it does one that's worn away or below the sea (rules 5 and 9). So the seam can't be followed past the first fault until a pit or the review bares it.
- If a fault shows the followed bed twice on a line, she gets the landing that's nearer the cursor's height, and the lower of two that are as near.
- If the bed can't be followed further, the cursor stays, and the advice says so without saying why. If no marker or shell bed is in sight under the cursor, it says to land on one first.
- A shell bed is followed as itself, and never onto one that looks like it. That shows her that two shell beds in sight are the same, but doesn't make either a known bed.
- A measurement is a tie if its ends are in sight on two different known beds, on one upright line, with no fault between them. Known beds are the markers, and the seam west of the first fault, or anywhere once the game is over. A tie records their true spacing, middle to middle.
- Whether a measurement is a tie is settled when it's finished. `u` undoes a tie with its measurement.
- If both ends were on markers or shell beds and it's no tie, the advice gives the first reason of these: it isn't upright, a fault is between them, a shell bed isn't known, they're the same bed. So a measurement never says whether two shell beds are the same.
- What the advice says of a tie, a landing or following a bed stays until she moves, measures, digs or changes the grass.
- The notebook's column has the seam and each marker that her ties connect to it, uppermost first. Sums are exact, and rounded only when shown. A new cliff starts it empty.
- Markers that are tied only to each other stand apart in groups, with the spacing between neighbors. The groups are in the order of their uppermost markers' names, since she doesn't know which group is higher.
- The notebook's page takes the whole window, and scrolls if it's too long. The game and the replay wait while it's open, and the 5 seconds before the replay start again when it's closed.
- While the cursor or the tape's peg is on a marker that's in her column and in sight, the advice gives its height from the seam. The game never marks the spot.
- In the review, the page also lists a chain of ties from the seam to a marker that's bare above or below the meadow. She could have made each before digging. The cliff shows them as numbered double lines.
- The seam's sign is whole or left out. A tape passes behind it, and it goes below the seam if the cursor or a figure is in its way.
- Grass is green in 256 colors too.
- The wide views stretch heights, so folds and faults look steeper than they are. Only the closest is true to shape.
- A cliff's number is from 0 to 4,294,967,295. `n` goes to the next number. Nothing is saved.
- Below 40 by 12, the window asks for more room, and the game waits.
