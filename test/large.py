#!/usr/bin/env python3
"""Picks from 100 gears that all mesh and share a hole, with the sheet redirected to a file."""
import fcntl
import os
import pty
import re
import signal
import struct
import subprocess
import termios
from fractions import Fraction

signal.alarm(120)

with open("bin.csv", "w") as file:
    file.write("kind,teeth,size,hole,count\n")
    file.writelines(f"gear,{teeth},20DP,hex,1\n" for teeth in range(10, 110))

keyboard, terminal = pty.openpty()
fcntl.ioctl(terminal, termios.TIOCSWINSZ, struct.pack("4H", 24, 80, 0, 0))
with open("sheet.txt", "w") as output:
    program = subprocess.Popen(
        [os.environ["PROGRAM"], "bin.csv"],
        stdin=terminal,
        stdout=output,
        start_new_session=True,
        preexec_fn=lambda: fcntl.ioctl(0, termios.TIOCSCTTY, 0),
    )
os.close(terminal)

screen = b""
while b"slower" not in screen:
    screen += os.read(keyboard, 4096)

# These are primes, so very few arrangements hit the target. Open two stages, and print.
target = Fraction(97 * 101 * 103, 19 * 29 * 31)
os.write(keyboard, f"{target}\r\r\rp".encode())
try:
    while os.read(keyboard, 4096):
        pass
except OSError:
    pass  # On Linux, this is how a read says that the program has closed the terminal.

assert program.wait() == 0
with open("sheet.txt") as file:
    sheet = file.read()
assert sheet.startswith("Ratio      1009091:17081 (59.077:1), exactly the target\n"), sheet

teeth = [int(count) for count in re.findall(r"(\d+)T ", sheet)]
assert sorted(teeth[0::2]) == [19, 29, 31] and sorted(teeth[1::2]) == [97, 101, 103], sheet
