# Follow the Lost Seam

A geology game for the terminal. A thin gold seam of ammonites vanishes at a fault in three miles of generated cliff. Follow it through the folds and faults by the beds above and below it, and say where it lies under the meadow at the far end. You have three digs, and other shell beds look just like it. Then the cliff's history is replayed, and you can walk it again with the grass stripped off.

    stet build
    tmp/main               # a random cliff
    tmp/main --cliff 2     # the same cliff every time

It's best in a window of 80 by 24 or more, with 256 colors or more. With fewer, or with NO_COLOR set, the beds are drawn as letters.

| Keys | What they do |
|-|-|
| arrows or `hjkl` | Move the cursor. With Shift, take long strides. |
| `+` `-` | Zoom in to read the grain, and out to see the folds. |
| `[` `]` | Jump to the seam's outcrop, each fault and the meadow. |
| `m`, `u` | Peg the tape, and then write its reading on the cliff. `u` undoes that. |
| `s`, `x` | Sketch the beds here, and carry them beside the view. `x` puts the sketch away. |
| `d`, Enter | Mark out a pit in the meadow, and dig it. Esc calls it off. |
| `r`, `g`, `n` | Once it's over: replay, show or strip the grass, and go to the next cliff. |
| `?`, `q` | Help, and quit. |

Beds keep their order and spacing wherever they've been moved. So if the coal is 40 ft above the seam in the west, it's 40 ft above it everywhere. The beds that show by the meadow are seldom those that you saw at the start, and it takes a chain of measurements to get from one to the other.

## What's proved
- Any bed that's in sight at a point, on the bare cliff, in a pit or with the grass stripped, is the one that the cliff's history carried there. No tilt, fold or fault loses rock or makes any.
- The game is won exactly when a pit holds rock that settled as the seam. How a bed looks doesn't come into it.
- The beds that a dig finds are exactly those with any part in its pit, each once, from the last to settle to the first.
- There are three digs at most, and none after a win. Until then a dig is accepted exactly when it's on grass in the meadow, and one that's refused changes nothing.
- East of the first fault, the seam isn't in sight anywhere until the game is won, or is over and the grass is stripped.

These are about what's at each point. Turning that into cells and words on the screen is only tested.

## What's checked on every cliff
The game can only start on a cliff that has passed these checks. That much is proved, and the checks themselves are tested.
- Each fault has a bed, of a rock that occurs nowhere else in the cliff, that's bare on both sides of it.
- The seam is bare at the start, and under grass all along the meadow, where it's looked for every 10 ft.
- A chain of beds that can be measured leads from the seam to the meadow.

## What's only tested
- The generator finds a cliff for a seed, and a simulated geologist who measures only bare rock wins it with her first dig.
- A miss names the beds that the dig found, in full, and the order in which they settled is the order in which they lie in the pit.
- Each stage of the replay starts where the one before ended, and the last is the cliff that was played.
- The keys, the tape, the sketch and the drawing, in windows of any size.
