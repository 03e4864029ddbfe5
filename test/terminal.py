"""Runs the built program on a terminal of its own, with the sheet redirected to a file."""
import fcntl
import math
import os
import pty
import re
import resource
import signal
import struct
import subprocess
import termios

down, right = "\x1b[B", "\x1b[C"


def parts(size, count, teeth=range(10, 110), hole="1/2 hex"):
    kind = "sprocket" if size.startswith("#") else "gear"
    return [f"{kind},{each},{size},{hole},{count}\n" for each in teeth]


def pick(inventory, steps, cpu_seconds=120):
    """Each step is a text to wait for and the keys to type then. Returns the printed sheet."""
    signal.alarm(120)
    with open("bin.csv", "w") as file:
        file.write("kind,teeth,size,hole,count\n")
        file.writelines(inventory)

    limit = math.ceil(cpu_seconds)

    def prepare():
        fcntl.ioctl(0, termios.TIOCSCTTY, 0)
        resource.setrlimit(resource.RLIMIT_CPU, (limit, limit))

    keyboard, terminal = pty.openpty()
    fcntl.ioctl(terminal, termios.TIOCSWINSZ, struct.pack("4H", 24, 80, 0, 0))
    with open("sheet.txt", "w") as output:
        program = subprocess.Popen(
            [os.environ["PROGRAM"], "bin.csv"],
            stdin=terminal,
            stdout=output,
            start_new_session=True,
            preexec_fn=prepare,
        )
    os.close(terminal)

    for awaited, typed in steps:
        screen = b""
        while awaited.encode() not in screen:
            screen += os.read(keyboard, 4096)
        os.write(keyboard, typed.encode())

    try:
        while os.read(keyboard, 4096):
            pass
    except OSError:
        pass  # On Linux, this is how a read says that the program has closed the terminal.

    assert program.wait() != -signal.SIGKILL, f"it was still busy after {limit} seconds"
    assert program.returncode == 0
    with open("sheet.txt") as file:
        return file.read()


def plain_seconds(teeth):
    """The CPU time that this machine and this build take for these gears, with no needs."""
    before = os.times().children_user
    pick(parts("20DP", 2, teeth), [("slower", "61.37\rq")])
    return os.times().children_user - before


def needs(motor=0, output=0, turns=0, tight=0, stages=0, gearboxes=0):
    """The keys that move each need on by this many choices, and apply them."""
    moves = [motor, output, turns, tight, stages, gearboxes]
    return "f" + down.join(right * count for count in moves) + "\r"


def teeth_on(sheet):
    return [int(count) for count in re.findall(r"(\d+)T ", sheet)]
