# Notes

## Open questions
- **Where may she dig?** The spec doesn't say. A dig beside the place where the seam is last seen would win without crossing a fault, so digs are allowed only in a fenced meadow beyond the last fault.
- **Does a win end the digging?** We assume so. The replay follows the first dig that strikes the seam, or the third that misses.

## Rules that must always hold
1. Everything I see, at any zoom, in a pit or in the replay, comes from one history of the cliff.
2. Every fault that moves the seam has a bed that I can't mistake for any other, bare on both sides of it.
3. A dig wins if it strikes the original seam, and never for a layer that only looks like it.
4. I get three digs. One that's refused costs nothing, and there are none once the game is over.
5. The seam really is lost: past the first fault, I can't see it until I dig it up.
6. Every cliff can be solved from what's in sight, and the seam is there to be dug.
