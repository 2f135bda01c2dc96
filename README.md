# Follow the Lost Seam

A geology game for the terminal. A thin gold seam of ammonites vanishes at a fault in three miles of generated cliff. Follow it through the folds and faults by the beds above and below it, and say where it lies under the meadow at the far end. You have three digs, and other shell beds look just like it. Then the cliff's history is replayed, and you can walk it again with the grass stripped off.

    stet build
    tmp/main               # a random cliff
    tmp/main --cliff 2     # the same cliff every time

It's best in a window of 80 by 24 or more, with 256 colors or more. With fewer, or with NO_COLOR set, the beds are drawn as letters.

| Keys | What they do |
|-|-|
| arrows or `hjkl` | Move the cursor. With Shift, take long strides. |
| `+` `-` | Zoom in to read the grain, and out to see the folds. |
| `[` `]` | Jump to the seam's outcrop, each fault and a bare marker by the meadow. |
| `.` `,` | Land on the next marker or shell bed that's in sight straight above, or below as far as the sea. |
| `>` `<` | Follow the marker or shell bed under the cursor a long stride east, or west, through folds and faults. Where it's out of sight, carry on by whole strides to where it shows. |
| `m`, `u` | Peg the tape, and then write its reading on the cliff. `u` undoes that. |
| `b` | Open the notebook, or close it. The arrows scroll it. |
| `s`, `x` | Sketch the beds here, and carry them beside the view. `x` puts the sketch away. |
| `d`, Enter | Mark out a pit in the meadow, and dig it. Esc calls it off. |
| `r`, `g`, `n` | Once it's over: replay, show or strip the grass, and go to the next cliff. |
| `?`, `q` | Help, and quit. |

Beds keep their order and spacing wherever they've been moved. So if the coal is 40 ft above the seam in the west, it's 40 ft above it everywhere. The beds that show by the meadow are seldom those that you saw at the start, and it takes a chain of measurements to get from one to the other.

A sketch labels each marker and shell bed that's in sight on its upright line, below its heading, with the height of the bed's middle. But a row holds only one label. If two beds need the same row, one that's drawn there comes first, and the other goes without until you zoom in.

The notebook keeps that chain. Markers are the vivid beds that occur only once. Measure straight up or down between two of them, or between one and the seam west of the first fault, with no fault in between, and that's a *tie*. Try `m . m` at the start. The notebook adds your ties up, and when you're on a marker that they connect to the seam, the words under the picture give its height. Laying off that distance in the meadow is up to you. The review shows a chain that would have worked.

## What's proved
The proofs cover the rules behind the keys. That each key uses the right rule is only tested. So is rounding a height and putting it into words. The proofs don't rule out a panic, as from a number that overflows.

All bare rock counts as *in sight*, even a sliver that's too thin to be drawn.

**What's in sight**
- Any bed that's in sight at a point, on the bare cliff, in a pit or with the grass stripped, is the one that the cliff's history carried there. No tilt, fold or fault loses rock or makes any.
- Rock above the sea is either bare or under grass. It's bare within 75 ft of a fault or a landslip's scar, except in the turf on top, by the grassy ledges past the first fault, and by the broad slope past the last. No proof says where the other patches of grass are.
- A pit bares all of its rock, and changes nothing outside it. Stripping the grass bares all of the rock above the sea.
- West of the first fault, the seam is bare wherever it's between the sea and the turf, so long as it's under 16 ft thick. East of that fault, it's never in sight until you win, or strip the grass in the review.

**Digging**
- The game is won exactly when a pit holds rock that settled as the seam. How a bed looks doesn't come into it.
- There are three digs at most, and none after a win. Until then a dig is accepted exactly when it's on grass in the meadow, and one that's refused changes nothing.
- Until the game is over, a dig that's aimed at the seam in the meadow, above the sea, is accepted and wins.
- The beds that a dig finds are exactly those with any part in its pit, each once, from the last to settle to the first.
- No fault crosses a pit, and rock in it that settled straight above other rock is still higher by just as much. That a report's order is the one that you see in the pit is only tested.

**The notebook**
- A finished measurement is a tie exactly when its ends are in sight on two different known beds, on one upright line, with no fault between them. Known beds are the markers, and the seam west of the first fault, or anywhere once the game is over.
- A tie has its beds' true spacing, middle to middle. If the ends are on markers or shell beds and it's no tie, the reason is a true one.
- Adding up ties reaches exactly the beds that they connect, and each height in your column is that bed's true height from the seam, to the inch. That the page lists all of those beds is only tested.
- A height that's given for the cursor or the tape's peg is that of the bed in sight there.
- The search behind `.` and `,` finds a marker or shell bed that's in sight straight above or below, whenever there is one at sea level or higher. It passes over any that a pit has bared below the sea. What it finds is another bed, or the same one across a fault. That it's the next one, and that the cursor lands on its middle, is only tested.

**Following a bed**
- `>` and `<` never take the cursor to another bed, even a look-alike, or to a part of this one that's out of sight. The cursor moves by whole strides, or else stays put with a notice.
- They change nothing but the cursor and the advice. Your measurements, the tape's peg, your ties and your digs stay as they were.

That they land whenever they can, at the first such stride and nearest the bed's middle, is only tested. So are a stride's length and direction.

**Every cliff that's played**

The game can only start on a cliff that has passed some checks, and they're proved to ensure all of this. That any cliff passes them is only tested.
- Each fault has a bed, of a rock that occurs nowhere else in the cliff, that's bare at 5, 20 and 40 ft from it on both sides. On each side, at one of those distances or more, it's bare at every foot from the bed below to the bed above. The faults are over 80 ft apart.
- There's a fault, and each one moved the rock of the meadow, seam and all, by at least the seam's thickness.
- The seam is bare at the start. It's under grass, above the sea, at every inch along the meadow.
- A chain of measurements leads from the seam to a bed that's bare above or below the meadow. Each is on an upright line that no fault crosses. Its beds are the seam or of a rock that occurs only once, and are bare there at every foot from the bed below to the bed above. That the notebook takes them as ties, and that adding them up finds the seam, is only tested.

**The replay**
- Each frame is the cliff's own history, cut short. Any bed that it shows at a point was carried there by the movements so far, and until the grass comes, all of the rock shows.
- Each stage starts with the rock where the one before left it, and the last frame is the cliff that was played, without its pits. The heights partway through settling and erosion aren't proved.

**The screen**
- A pixel stands for something that's in sight within it, and takes no color from a bed that isn't.
- A sketch's label is for a bed that's bare in its row. Each marker and shell bed that's in sight on its line, below the heading, gets a label, or else is bare in a row that has another's. Which row it gets, and which of two beds comes first, are only tested.
- Until the game is over, two beds of the same rock and grain, such as the seam and a look-alike, get the same color, mark and letter. Two places that look the same get the same words in the line about the cursor.
- Those words call a bed by its own rock, and in the review they say "the seam itself" of no other shell bed. A dig's report begins with "Ammonites!" exactly when the game is won.

These stop at single pixels and phrases. That the right ones reach the right cells is only tested. No proof says that a bed in sight gets drawn, and one that's only partly bare may not be.

## What's checked as it runs
- The replay and the review can't begin, and the review's chain isn't there, until the game is over.
- Every tie in the notebook is true of the cliff that's being played. The proof of the column's heights rests on this.
- Each tie of the review's chain could have been made before any dig.

## What's only tested
These are tried on cliffs with numbers that are drawn at random:
- The generator finds a cliff, with four or five faults, a solid face, a seam that's 2 ft thick and two look-alikes. A simulated geologist who measures only bare rock wins it with her first dig.
- At every zoom, in color and in letters, the picture, the sketch and the replay agree with what's in sight. No marker or shell bed that's bare right through is left out of the picture, unless it shares a pixel with another, a fault or a sign.
- No reading or height on the picture is cut off or partly covered.
- The readings that a sketch gives are right, and so is the line under the picture.
- A sketch labels each marker and shell bed in the bare row that's nearest its middle, unless another has that row. A bed that's drawn there never loses it to one that isn't.
- Until the game is over, the whole screen stays the same if the beds that are out of sight are given other rocks and thicknesses.
- A miss names the beds that the dig found, in full, and in the order in which they lie in the pit.
- A dig that's refused outside the meadow names a key that leads toward it.
- The jumps land on the seam, on each fault and in the meadow, once each. In the meadow, that's on the lowest bare marker of the nearest line that has one.
- `.` and `,` meet each marker and shell bed that's in sight above the sea once, as near its middle as shows. When they find nothing, the advice denies no bed that's in sight.
- `>` and `<` land where a plain search of each line does, and an inch of the bed is enough to land on. Until the game is over, they do the same if other beds that are out of sight are changed.
- After any ties, digs and undoing, the page lists just the beds that the ties connect, with their true heights to the nearest foot.
- Until the game is over, landings, ties and the page stay the same if the beds that are out of sight are changed.
- The review has a chain, and making its ties in a new game wins with the first dig.
- A narrow window has the same words under the picture as a wide one.
- From when the seam settles until erosion starts, all of it is within the replay's picture. That picture holds still, and takes in today's cliff from the sea to its top.
- The replay's captions give each tilt, wavelength and throw as it's measured in the rock, and the review says which way each miss was from the seam, and how far.

The other keys, the tape, the signs, the help and windows of any size are tested on a small cliff that's built by hand, or on a few numbered ones. So is the color of the grass in 256 colors. The keys are timed on one cliff, where the first jump to the meadow is slow.
