#!/usr/bin/env python3
"""Rides the longest stage and then the tour in the built program, $PROGRAM, on a large terminal.

Takes six minutes.
"""
import fcntl
import os
import pty
import select
import struct
import subprocess
import termios
import time

keyboard, terminal = pty.openpty()
fcntl.ioctl(terminal, termios.TIOCSWINSZ, struct.pack("4H", 70, 250, 0, 0))
program = subprocess.Popen([os.environ["PROGRAM"], "--seed", "1"], stdin=terminal, stdout=terminal)
os.close(terminal)


def wait_for(text, seconds):
    deadline, output = time.monotonic() + seconds, b""
    while text not in output:
        assert time.monotonic() < deadline, f"it didn't show {text}"
        if select.select([keyboard], [], [], 1)[0]:
            output = output[-100:] + os.read(keyboard, 65536)


try:
    wait_for(b"choose a stage", 10)
    os.write(keyboard, b"\r++")
    wait_for(b"Where your strength went", 130)
    os.write(keyboard, b"\r\x1b[A")
    for headline in [b"before stage 2", b"before stage 3", b"the tour"]:
        os.write(keyboard, b"\r++")
        wait_for(b"Where your strength went", 130)
        os.write(keyboard, b"\r\x0c")  # Ctrl-L draws every cell, and not just those that changed.
        wait_for(headline, 10)
    os.write(keyboard, b"q")
    try:
        while os.read(keyboard, 65536):
            pass
    except OSError:
        pass  # This is how a read says that the program has closed the terminal.
    assert program.wait(10) == 0
finally:
    program.kill()
