#!/usr/bin/env python3
"""Wins a round by hints in the built program, $PROGRAM, with a list as large as a full dictionary."""
import fcntl
import json
import os
import pty
import random
import re
import select
import struct
import subprocess
import termios
import time

# The letters come about as often as they do in English.
LETTERS = "eeeeeeeeeeeettttttttaaaaaaaaoooooooiiiiiiinnnnnnnssssssrrrrrrhhhhlllldddcccuuummffppggwybvkxjqz"
rng = random.Random(1)
with open("words.txt", "w") as file:
    for _ in range(400_000):
        print("".join(rng.choices(LETTERS, k=rng.randint(3, 13))), file=file)
    print("drawer\nreward", file=file)

keyboard, terminal = pty.openpty()
fcntl.ioctl(terminal, termios.TIOCSWINSZ, struct.pack("4H", 24, 80, 0, 0))
arguments = ["--words", "words.txt", "--word", "drawer", "--data", "data", "--seed", "1"]
program = subprocess.Popen([os.environ["PROGRAM"], *arguments], stdin=terminal, stdout=terminal)
os.close(terminal)


def squeezed(output):
    """Drops escape sequences, and spaces too, since those may be drawn as moves of the cursor."""
    return re.sub(rb"\x1b\[[0-9;?]*[a-zA-Z]| ", b"", output)


def press(keys, expected):
    """Types the keys, and then Ctrl-L so that the whole screen is drawn, and waits for the text."""
    started, output = time.monotonic(), b""
    if keys:
        os.write(keyboard, keys + b"\x0c")
    while squeezed(expected) not in squeezed(output):
        assert select.select([keyboard], [], [], 60)[0], f"no {expected} in {squeezed(output)[-3000:].decode(errors='replace')}"
        output += os.read(keyboard, 65536)
    print(f"{expected.decode()}: {time.monotonic() - started:.2f} s")


try:
    press(b"", b"Fitting words")
    press(b"\x07", b"win in 2 words")
    press(b"\r", b"crew needs")
    press(b"\x07\r", b"Breakthrough!")
    press(b"\r", b"in your collection")
    press(b"\x0e", b"No leftover rock")
    press(b"e", b"That fits")
    press(b"\r", b"crew needs")
    os.write(keyboard, b"\x11")
    try:
        while os.read(keyboard, 65536):
            pass
    except OSError:
        pass  # On Linux, this is how a read says that the program has closed the terminal.
    assert program.wait() == 0
finally:
    program.kill()

with open("data/collection.json") as file:
    [find] = json.load(file)["finds"]
letters = find["sentence"].replace(" ", "")
assert letters == letters[::-1] and "drawer" in find["sentence"].split(), find
