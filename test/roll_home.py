#!/usr/bin/env python3
"""Rolls home from the start of each stage of a tour, in the built program, $PROGRAM."""
import fcntl
import os
import pty
import re
import select
import struct
import subprocess
import termios
import time

keyboard, terminal = pty.openpty()
fcntl.ioctl(terminal, termios.TIOCSWINSZ, struct.pack("4H", 24, 80, 0, 0))
program = subprocess.Popen([os.environ["PROGRAM"], "--seed", "1"], stdin=terminal, stdout=terminal)
os.close(terminal)


def wait_for(text, seconds):
    deadline, output = time.monotonic() + seconds, b""
    # A space may be drawn by moving the cursor.
    while text not in re.sub(rb"\x1b\[\d+;\d+H", b" ", output):
        assert time.monotonic() < deadline, f"it didn't show {text}"
        if select.select([keyboard], [], [], 1)[0]:
            output = output[-100:] + os.read(keyboard, 65536)


try:
    wait_for(b"choose a stage", 10)
    os.write(keyboard, b"\x1b[A")
    for distance in [b"47.9 km", b"47.9 km", b"44.9 km"]:
        # Space pauses the race, and Ctrl-L draws every cell.
        os.write(keyboard, b"\r qh\x0c")
        wait_for(b"You rolled home from " + distance + b".", 20)
        os.write(keyboard, b"\r\x0c")
        wait_for(b"climber", 10)
    os.write(keyboard, b"q")
    try:
        while os.read(keyboard, 65536):
            pass
    except OSError:
        pass  # This is how a read says that the program has closed the terminal.
    assert program.wait(10) == 0
finally:
    program.kill()
