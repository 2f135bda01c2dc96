#!/usr/bin/env python3
"""Plays a whole game in the built program, $PROGRAM, on a terminal as large as a screen can hold."""
import fcntl
import os
import pty
import re
import select
import struct
import subprocess
import termios
import time

COLUMNS, ROWS = 400, 120
screen = [[" "] * COLUMNS for _ in range(ROWS)]
row = column = 0
output = b""  # What has been read, but not played yet.

keyboard, terminal = pty.openpty()
fcntl.ioctl(terminal, termios.TIOCSWINSZ, struct.pack("4H", ROWS, COLUMNS, 0, 0))
program = subprocess.Popen(
    [os.environ["PROGRAM"], "--cliff", "2"],
    stdin=terminal,
    stdout=terminal,
    env={"TERM": "xterm-256color", "COLORTERM": "truecolor", "LANG": "C.UTF-8"},
)
os.close(terminal)


def play(output):
    """Plays the output on a bare-bones terminal, since the program sends only the cells that change."""
    global row, column
    for numbers, command, char in re.findall(r"\x1b\[([0-9;?<>]*)([@-~])|(.)", output):
        if command == "H":
            row, column = (int(n or 1) - 1 for n in (numbers + ";").split(";")[:2])
        elif command == "K":
            screen[row][column:] = " " * (COLUMNS - column)
        elif char and char >= " " and column < COLUMNS:
            screen[row][column] = char
            column += 1


def press(keys, text):
    """Types the keys, and waits until the screen shows the text."""
    global output
    os.write(keyboard, keys.encode())
    deadline = time.monotonic() + 60
    while not any(text in "".join(line) for line in screen):
        assert select.select([keyboard], [], [], max(deadline - time.monotonic(), 0))[0], text
        assert time.monotonic() < deadline, text
        output += os.read(keyboard, 1 << 16)

        # The last escape sequence may be cut short, so it waits for the next read.
        whole, escape, rest = output.rpartition(b"\x1b")
        play(whole.decode())
        output = escape + rest


try:
    press("", "Press Enter")
    press("\r--", "15,867 ft across")

    # The closest view has the shortest stride, so the last of these tries the most lines.
    press("+++>>++" + ">" * 12, "This bed can't be followed further east.")
    press("[-m.m", "Tied. Pink salt is 45 ft above the seam.")
    press("]],m.mm..mb", "not yet tied to the seam")
    press("b]],m,,m]]]", "Ironstone is 156 ft above the seam.")
    press("J" * 19, "54 ft up: meadow grass")
    press("d\r", "Dig 1 missed")

    # The seam is 88 ft up, and each row is 2 ft.
    press("-" + "k" * 17 + "d\r", "Dig 2 struck the lost seam")
    press("", "Settling")
    press(" " + "l" * 7, "Breaking")
    press("\r", "Dig 1 was 35 ft too low")
    press("b", "Tie 2, at 0.76 mi east")
    press("bn", "cliff 3")

    os.write(keyboard, b"q")
    try:
        while os.read(keyboard, 1 << 16):
            pass
    except OSError:
        pass  # On Linux, this is how a read says that the program has closed the terminal.

    assert program.wait(30) == 0
finally:
    program.kill()
