#!/usr/bin/env python3
"""Picks from 100 gears that all mesh and share a hole, with the sheet redirected to a file."""
import fcntl
import os
import pty
import re
import signal
import struct
import subprocess
import termios
from fractions import Fraction


def pick(count, steps):
    """Each step is a text to wait for and the keys to type then. Returns the printed sheet."""
    signal.alarm(120)
    with open("bin.csv", "w") as file:
        file.write("kind,teeth,size,hole,count\n")
        file.writelines(f"gear,{teeth},20DP,1/2 hex,{count}\n" for teeth in range(10, 110))

    keyboard, terminal = pty.openpty()
    fcntl.ioctl(terminal, termios.TIOCSWINSZ, struct.pack("4H", 24, 80, 0, 0))
    with open("sheet.txt", "w") as output:
        program = subprocess.Popen(
            [os.environ["PROGRAM"], "bin.csv"],
            stdin=terminal,
            stdout=output,
            start_new_session=True,
            preexec_fn=lambda: fcntl.ioctl(0, termios.TIOCSCTTY, 0),
        )
    os.close(terminal)

    for awaited, typed in steps:
        screen = b""
        while awaited.encode() not in screen:
            screen += os.read(keyboard, 4096)
        os.write(keyboard, typed.encode())

    try:
        while os.read(keyboard, 4096):
            pass
    except OSError:
        pass  # On Linux, this is how a read says that the program has closed the terminal.

    assert program.wait() == 0
    with open("sheet.txt") as file:
        return file.read()


def teeth_on(sheet):
    return [int(count) for count in re.findall(r"(\d+)T ", sheet)]


# These are primes, so very few arrangements hit the target. Open two stages, and print.
target = Fraction(97 * 101 * 103, 19 * 29 * 31)
sheet = pick(1, [("slower", f"{target}\r\r\rp")])
assert sheet.startswith("Ratio      1009091:17081 (59.077:1), exactly the target\n"), sheet

teeth = teeth_on(sheet)
assert sorted(teeth[0::2]) == [19, 29, 31] and sorted(teeth[1::2]) == [97, 101, 103], sheet

# Turns same, and Tight parts none.
up, down, right, left = "\x1b[A", "\x1b[B", "\x1b[C", "\x1b[D"
sheet = pick(2, [("slower", f"60\rf{down}{down}{right}{down}{right}\r"), ("9,990 first", "p")])
assert sheet.startswith("Ratio      60:1, exactly the target\n"), sheet
assert teeth_on(sheet) == [10, 75, 10, 80] and "Tight" not in sheet, sheet

# Both holes, Turns opposite and Tight parts none, which takes a search of all three stages.
sheet = pick(2, [("slower", f"60\rf{right}{down}{right}{down}{left}{down}{right}\rp")])
assert sheet.startswith("Ratio      60:1, exactly the target\n"), sheet
assert len(teeth_on(sheet)) == 6 and "Tight" not in sheet, sheet

# Seven of each gear leave one for each of four gearboxes.
sheet = pick(7, [("slower", f"1000\rf{up}{left}\rp")])
built, fetched = sheet.split("\n\nParts for 4 gearboxes\n")
teeth = teeth_on(built.partition("Tight")[0])
assert len(set(teeth)) == 6, sheet
assert fetched == "".join(f"4 x {count}T 20DP gear (1/2 hex)\n" for count in teeth), sheet
