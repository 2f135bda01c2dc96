#!/usr/bin/env python3
"""Plays a whole game in the built program, $PROGRAM, on a terminal as large as a screen can hold."""
from terminal import Terminal

with Terminal(cliff=2, columns=400, rows=120) as terminal:
    press = terminal.press
    press("", "Press Enter")
    press("\r--", "15,867 ft across")

    # The closest view has the shortest stride, so the last of these tries the most lines.
    press("+++>>++" + ">" * 12, "This bed can't be followed further east.")
    press("[-m.m", "Tied. Pink salt is 45 ft above the seam.")
    press("]],m.mm..mb", "not yet tied to the seam")
    press("b]],m,,m]]]", "Ironstone is 156 ft above the seam.")
    press("J" * 19, "54 ft up: meadow grass")
    press("d\r", "Dig 1 missed")

    # The seam is 88 ft up, and each row is 2 ft.
    press("-" + "k" * 17 + "d\r", "Dig 2 struck the lost seam")
    press("", "Settling")
    press(" " + "l" * 7, "Breaking")
    press("\r", "Dig 1 was 35 ft too low")
    press("b", "Tie 2, at 0.76 mi east")
    press("bn", "cliff 3")
    terminal.quit()
