# Notes

## Open questions
None.

## Rules that must always hold
1. Everything I see, at any zoom, in a pit or in the replay, comes from one history of the cliff.
2. Every fault that moves the seam has a bed that I can't mistake for any other, bare from its base to its top on both sides of it.
3. A dig wins if it strikes the original seam, and never for a layer that only looks like it.
4. I get three digs. One that's refused costs nothing, and there are none once the game is over.
5. The seam really is lost: past the first fault, I can't see it until I dig it up.
6. Every cliff can be solved from what's in sight, and the seam is there to be dug.
7. What a dig's report tells me is true of that pit: it names the beds that are there and no others, in the order in which they lie.
8. Every height in my notebook is true of the cliff, to the nearest foot.
9. Until the game is over, my notebook holds only what my own ties establish, and no landing, tie or page tells me about a bed that's out of sight.
10. Following a bed never leaves me on a different one.
11. Following a bed only moves the cursor. My measurements, my ties and my digs stay as they were.
12. A sketch labels each marker and shell bed that's in sight on its line, unless another has its row, and never one that's out of sight.
13. Until erosion starts, the seam never leaves the replay's picture.
14. When a refused dig names a key, that key takes me toward the meadow.

## Other rules
- **Cliffs.** A cliff has four or five faults, and each moves the seam, which may be below the sea or worn off between them. The look-alikes have the seam's rock, fossils and thickness.
- **Numbers.** They run from 0 to 4,294,967,295, and `n` goes to the next, or from the last to 0. Nothing is saved, and each cliff starts with an empty notebook.
- **Pits.** A pit is 12 ft wide and 8 ft tall, around the cursor, which has to be on grass between the meadow's fences. A dig that's refused west of them names `]`, and one east of them names `[`. Any part of the seam inside it wins, and ends the digging. Marking one out zooms in far enough to show its edges, and digging it zooms all the way in.
- **A miss** names each bed with any part in the pit once, from the uppermost down, even a sliver or a second bed of the same rock. If a look-alike is among them, it says only that. It never says which way the seam is until the review.
- **Jumps.** One to the outcrop lands on the seam, and one to a fault keeps the cursor's height, but stays 10 ft or more under the top of the cliff. One to the meadow lands on the lowest bare marker of the line nearest its middle that has one, or the western of two, whatever has been dug or stripped. Only a cliff's first jump from the last fault or beyond may take a moment.
- **Landing** goes to the bed's middle, or the nearest point to it that's in sight and lies that way, even off the screen. A bed that a fault repeats is met twice, and one that grass parts is met once. When `,` finds nothing, it speaks only of what's between here and the sea.
- **Following** lands as near the bed's middle as shows. If a fault repeats the bed, it takes the landing nearer the cursor's height, or else the lower. A stride is never cut short, and if none will do, the cursor stays and the advice says so, but not why. Off a vivid bed, the advice says to land on one first. Following a shell bed doesn't make it one that can be tied.
- **Ties** run from middle to middle, and both ends have to be in sight. Once the game is over, the seam can be tied anywhere. A tie is settled when its measurement is finished, and undone with it. A dig finishes a pegged measurement, with the pit dug, but the advice gives the dig's report. If two vivid ends make no tie, the advice gives the first reason of these: it isn't upright, a fault is between them, a shell bed isn't known, they're the same bed.
- **Notices.** What the advice says of a tie, a landing or following stays until she moves, uses the tape or a pit, starts the review or changes the grass. A refused dig's reason outlasts the tape's keys, and comes back when a notice that covered it ends.
- **The notebook's column** has the seam and the markers that are tied to it, uppermost first, with exact sums that are rounded only when shown. Markers that are tied only to each other stand apart in groups, with their spacing, in the order of their uppermost markers' names. A marker in her column gives its height under the tape's peg, as it does under the cursor.
- **The review's chain** leads from the seam to a marker that's bare above or below the meadow, by ties that she could have made before digging. The notebook lists them, and the cliff shows them as numbered double lines.
- **A partly bare bed** gives its whole thickness and its true middle, even if that's under grass or below the sea.
- **A sketch's label** goes in the row where its bed is bare, if only by an inch, that's nearest its middle, and is never moved to another. A bed that a fault repeats is labeled twice. A row goes to the bed that's drawn on the sketch's line, then to one that's drawn elsewhere in the strip, then to the one whose middle is nearer, and then to the lower. From close enough to read the grain, spare rows name common beds.
- **The replay** starts by itself 5 seconds after the last dig. Its view holds still, from 60 ft below the sea to 440 ft above it, or further if the seam needs it. If the seam and a look-alike share a pixel there, the seam is drawn.
- **Figures and the seam's sign** are whole or left out. A tape's reading goes east of its end, or else west, and the latest is kept where they crowd. A tape passes behind the sign, which goes below the seam if the cursor or a figure is in its way.
- **The picture** stretches heights in the wide views, and only the closest is true to shape. Its grass is green in 256 colors too.
- **A narrow window** wraps the words under the picture, in rows that are taken from the picture. It leaves out the game's title, the first of the key hints and, last of all, the scale. The cliff's number and the digs left always show.
- **The game waits** below 40 by 12, where it asks for more room, and while the notebook's page fills the window. Closing that page starts the 5 seconds before the replay again.
