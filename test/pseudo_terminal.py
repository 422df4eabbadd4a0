"""Runs the built program, $PROGRAM, on a terminal of 80 by 24, for the scripts beside this file."""
import fcntl
import os
import pty
import re
import select
import signal
import struct
import subprocess
import termios
import time


def squeezed(output):
    """Drops escape sequences, and spaces too, since those may be drawn as moves of the cursor."""
    return re.sub(rb"\x1b\[[0-9;?]*[a-zA-Z]| ", b"", output)


def pasted(text):
    """What a terminal sends for a paste."""
    return b"\x1b[200~" + text.encode() + b"\x1b[201~"


class Game:
    def __init__(self, *arguments):
        self.keyboard, terminal = pty.openpty()
        fcntl.ioctl(terminal, termios.TIOCSWINSZ, struct.pack("4H", 24, 80, 0, 0))
        self.program = subprocess.Popen([os.environ["PROGRAM"], *arguments], stdin=terminal, stdout=terminal)
        os.close(terminal)

    def __enter__(self):
        return self

    def __exit__(self, *_):
        self.program.kill()

    def press(self, keys, expected):
        """Types the keys, and then Ctrl-L so that the whole screen is drawn, and waits for the text."""
        started, output = time.monotonic(), b""
        if keys:
            os.write(self.keyboard, keys + b"\x0c")
        while squeezed(expected) not in squeezed(output):
            assert select.select([self.keyboard], [], [], 60)[0], f"no {expected} in {squeezed(output)[-3000:].decode(errors='replace')}"
            output += os.read(self.keyboard, 65536)
        print(f"{expected.decode()}: {time.monotonic() - started:.2f} s")

    def close_terminal(self):
        """Does what closing its window would, and waits for the program to end."""
        os.close(self.keyboard)
        self.program.send_signal(signal.SIGHUP)
        self.program.wait(60)

    def quit(self):
        os.write(self.keyboard, b"\x11")
        try:
            while os.read(self.keyboard, 65536):
                pass
        except OSError:
            pass  # On Linux, this is how a read says that the program has closed the terminal.
        assert self.program.wait() == 0
