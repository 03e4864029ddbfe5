"""Runs the built program on a terminal of its own, with the sheet redirected to a file."""
import fcntl
import os
import pty
import re
import signal
import struct
import subprocess
import termios

up, down, right, left = "\x1b[A", "\x1b[B", "\x1b[C", "\x1b[D"


def parts(size, count, teeth=range(10, 110), hole="1/2 hex"):
    kind = "sprocket" if size.startswith("#") else "gear"
    return [f"{kind},{each},{size},{hole},{count}\n" for each in teeth]


def pick(inventory, steps):
    """Each step is a text to wait for and the keys to type then. Returns the printed sheet."""
    signal.alarm(120)
    with open("bin.csv", "w") as file:
        file.write("kind,teeth,size,hole,count\n")
        file.writelines(inventory)

    keyboard, terminal = pty.openpty()
    fcntl.ioctl(terminal, termios.TIOCSWINSZ, struct.pack("4H", 24, 80, 0, 0))
    with open("sheet.txt", "w") as output:
        program = subprocess.Popen(
            [os.environ["PROGRAM"], "bin.csv"],
            stdin=terminal,
            stdout=output,
            start_new_session=True,
            preexec_fn=lambda: fcntl.ioctl(0, termios.TIOCSCTTY, 0),
        )
    os.close(terminal)

    for awaited, typed in steps:
        screen = b""
        while awaited.encode() not in screen:
            screen += os.read(keyboard, 4096)
        os.write(keyboard, typed.encode())

    try:
        while os.read(keyboard, 4096):
            pass
    except OSError:
        pass  # On Linux, this is how a read says that the program has closed the terminal.

    assert program.wait() == 0
    with open("sheet.txt") as file:
        return file.read()


def teeth_on(sheet):
    return [int(count) for count in re.findall(r"(\d+)T ", sheet)]
