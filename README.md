# Follow the Lost Seam

This is a geology game for the terminal. A thin gold seam of ammonites runs along three miles of generated cliff, and vanishes at a fault. Your job is to work out where it lies under the meadow at the far end, and you have three digs to find it. Afterward the cliff's history is replayed, and then you can review the cliff with its grass stripped off.

    stet build
    tmp/main               # a random cliff
    tmp/main --cliff 2     # the same cliff every time

It's best in a window of 80 by 24 or more, with 256 colors or more. With fewer, or with NO_COLOR set, the beds are drawn as letters.

## How to play
The cliff is made of layers, called *beds*. Most are drab, but two kinds are vivid. A *marker*, such as coal or pink salt, occurs only once in a cliff. A *shell bed* is either the seam or one of its two look-alikes, and only the seam wins.

Folds and faults move the beds, but keep their order and spacing. So if the coal is 40 ft above the seam in the west, it's 40 ft above it everywhere. The markers that show by the meadow are seldom those that you saw at the start, so it takes a chain of measurements to get there.

Measure straight up or down between two markers, or between a marker and the seam west of the first fault, with no fault in between. That's a *tie*, and your notebook adds your ties up. When you're on a marker that they connect to the seam, the words under the picture give its height. Laying off that distance in the meadow is up to you. The review shows a chain that would have worked.

| Keys | What they do |
|-|-|
| arrows or `hjkl` | Move the cursor. With Shift, take long strides. |
| `+` `-`, or `=` `_` | Zoom in to read the grain, and out to see the folds. |
| `[` `]` | Jump west or east to the seam's outcrop, each fault and a bare marker by the meadow. |
| `.` `,` | Land on the next marker or shell bed that's in sight straight above, or below as far as the sea. |
| `>` `<` | Follow the marker or shell bed under the cursor a long stride east, or west, through folds and faults. Where it's out of sight, carry on by whole strides to where it shows. |
| `m`, `u` | Peg the tape, and then write its reading on the cliff. `u` undoes that. |
| `b` | Open the notebook, or close it. The arrows scroll it, and so do `j` and `k`. |
| `s`, `x` | Sketch the beds here, and carry them beside the view. `x` puts the sketch away. |
| `d`, Enter | Mark out a pit in the meadow, and dig it. Esc calls it off. |
| `r`, `g`, `n` | Once it's over, `r` starts the replay. In the review, `g` shows or strips the grass, and `n` goes to the next cliff. |
| Space, arrows, Enter | In the replay, pause it, step through it, and skip to the review. |
| `?`, `q` | Show the help, and quit. |

A sketch labels each marker and shell bed that's in sight on its upright line, below its heading, with the height of the bed's middle. But a row holds only one label. If two beds need the same row, one that's drawn there comes first, and the other goes without until you zoom in.

The cursor stops at sea level, so `,` passes over a bed that a pit has bared below the sea.

## Winning cliff 2
Run `tmp/main --cliff 2` in a window of 80 by 24, and type these keys.

| Keys | What you're doing | What the screen says |
|-|-|-|
| Enter | Close the help. You start on the seam. | 0.34 mi east, 54 ft up: shell bed (zoom in to read its grain) |
| `m.m` | Measure up to the marker above it. | Tied. Pink salt is 45 ft above the seam. |
| `]],.m..m` | Jump east, and tie two more markers to each other. | Tied. Ironstone is 39 ft above blue clay. |
| `]],m,,m` | Jump again, and tie the blue clay to the salt. | Tied. Pink salt is 72 ft below blue clay. Pink salt is 45 ft above the seam. |
| `]]]` | Jump to the marker above the meadow. | Ironstone is 156 ft above the seam. |
| `m+JJJJJJJjjjj` | Peg the tape, zoom in, and go that far down. | Tape: ↓156 ft, and 0 ft along. m writes it on the cliff. |
| `d`, Enter | Dig. | Ammonites! Dig 1 struck the lost seam. |

## What's proved
`stet prove` proves these rules for every cliff that's played. Any bare rock counts as *in sight*, even a sliver that's too thin to be drawn.

- Any bed that's in sight, on the cliff, in a pit, in the review or in the replay, is the one that the cliff's history carried there.
- A cliff is played only if it passes checks, which ensure that it's fair. Each fault has a bed, of a rock that occurs nowhere else in the cliff, that's bare on both sides of it. A chain of such beds can be measured from the seam to the meadow, and the seam lies under the grass all along the meadow.
- East of the first fault, the seam is never in sight until the game is over.
- You win exactly when a pit holds part of the seam itself. There are three digs at most, and a refused one costs nothing.
- A tie has its beds' true spacing, and adding ties up gives each bed's true height from the seam. The sums rest on a check, made as the game runs, that each tie in the notebook is true.
- The search behind `.` and `,` finds another marker or shell bed whenever one is in sight that way, at sea level or higher.
- Following a bed never leaves you on another, and changes nothing but the cursor and the advice.
- A sketch chooses a label only for a bed that's bare in that row. Each marker and shell bed in sight on its line, below the heading, gets one, unless it's bare in a row that has another's.
- Until the game is over, beds of the same rock, grain and thickness get the same color, letter and description, so those can't give the seam away.

The proofs stop at the rules behind the keys and the picture. They don't rule out a panic, as from a number that overflows.

## What's only tested
`stet test --scripts` tries the rest, on a small cliff that's built by hand and on numbered ones, many of them drawn at random.

- Each key uses the right rule, and the right picture and words reach the screen, at any zoom and in any window. That includes rounded heights, the notebook's page, a dig's report, and which row a sketch's label gets.
- The generator finds a cliff for a number. A simulated geologist wins it with her first dig, and so does making the review's ties.
- The jumps stop in the right places. Landing goes to the next bed, following lands whenever it can, and both go as near the bed's middle as shows.
- Until the game is over, nothing on the screen depends on a bed that's out of sight.
- The replay keeps the seam in its picture until erosion starts, and its captions are true.
- The keys are quick. They're timed on one cliff, where only the first jump to the meadow is slow.

NOTES.md has the finer rules, and AGENTS.md has a map of the code.
