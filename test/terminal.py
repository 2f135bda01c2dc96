"""Runs the built program, $PROGRAM, on a terminal of its own, for the scripts beside this file."""
import fcntl
import os
import pty
import re
import select
import struct
import subprocess
import termios
import time


class Terminal:
    """Use this in a `with`, which ends the program however the script ends."""

    def __init__(self, cliff, columns, rows):
        self.screen = [[" "] * columns for _ in range(rows)]
        self.row = self.column = 0
        self.output = b""  # What has been read, but not played yet.

        self.keyboard, terminal = pty.openpty()
        fcntl.ioctl(terminal, termios.TIOCSWINSZ, struct.pack("4H", rows, columns, 0, 0))
        self.program = subprocess.Popen(
            [os.environ["PROGRAM"], "--cliff", str(cliff)],
            stdin=terminal,
            stdout=terminal,
            env={"TERM": "xterm-256color", "COLORTERM": "truecolor", "LANG": "C.UTF-8"},
        )
        os.close(terminal)

    def __enter__(self):
        return self

    def __exit__(self, *_):
        self.program.kill()
        self.program.wait()
        os.close(self.keyboard)

    def play(self, output):
        """Plays the output on a bare-bones terminal, since the program sends only the cells that change."""
        columns = len(self.screen[0])
        for numbers, command, char in re.findall(r"\x1b\[([0-9;?<>]*)([@-~])|(.)", output):
            if command == "H":
                self.row, self.column = (int(n or 1) - 1 for n in (numbers + ";").split(";")[:2])
            elif command == "K":
                self.screen[self.row][self.column :] = " " * (columns - self.column)
            elif char and char >= " " and self.column < columns:
                self.screen[self.row][self.column] = char
                self.column += 1

    def press(self, keys, text):
        """Types the keys, and waits until the screen shows the text."""
        os.write(self.keyboard, keys.encode())
        deadline = time.monotonic() + 60
        while not any(text in "".join(line) for line in self.screen):
            assert select.select([self.keyboard], [], [], max(deadline - time.monotonic(), 0))[0], text
            assert time.monotonic() < deadline, text
            self.output += os.read(self.keyboard, 1 << 16)

            # The last escape sequence may be cut short, so it waits for the next read.
            whole, escape, rest = self.output.rpartition(b"\x1b")
            self.play(whole.decode())
            self.output = escape + rest

    def quit(self):
        os.write(self.keyboard, b"q")
        try:
            while os.read(self.keyboard, 1 << 16):
                pass
        except OSError:
            pass  # On Linux, this is how a read says that the program has closed the terminal.

        assert self.program.wait(30) == 0
