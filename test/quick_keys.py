#!/usr/bin/env python3
"""Times keys in the built program, on a cliff whose marker by the meadow takes long to find."""
import time

from terminal import Terminal


def seconds_for(terminal, keys):
    """The keys may change nothing on the screen, so the notebook shows when they're done."""
    start = time.monotonic()
    terminal.press(keys + "b", "b close")
    seconds = time.monotonic() - start
    terminal.press("b", "s sketch")
    return seconds


def expect_quick(terminal, keys):
    """Allows half a second. A build for testing can take that long just to draw the frames, so it
    also allows three times as long as an idle key takes. A busy machine gets three tries."""
    for _ in range(3):
        seconds = seconds_for(terminal, keys)
        if seconds < 0.5 or seconds < 3 * seconds_for(terminal, "u" * len(keys)):
            return

    raise AssertionError(f"{keys} took {seconds:.1f} s")


with Terminal(cliff=2931, columns=80, rows=24) as terminal:
    by_the_meadow = "2.82 mi east, 0 ft up: copper slate"
    terminal.press("", "Press Enter")
    terminal.press("\r]]]]]]", by_the_meadow)
    for keys in ["]" * 30, "[]" * 15]:
        expect_quick(terminal, keys)
        terminal.press("", by_the_meadow)

    # The cliff's one wait is over, so no key may be slow at the meadow, the last fault or the seam.
    for stop in [6, 5, 0]:
        for keys in ["lh", "LH", "kj", "+-", "][", "[]", ".,", "><", "mu", "sx", "d"]:
            terminal.press("]" + "[" * 7 + "]" * stop + "b", "b close")
            terminal.press("b", "s sketch")
            expect_quick(terminal, (keys * 30)[:30])

    terminal.quit()
