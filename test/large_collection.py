#!/usr/bin/env python3
"""Sorts 100,000 finds in the built program, $PROGRAM, beats the best one's record and retouches it."""
import itertools
import json
import os

from pseudo_terminal import Game

SENTENCES = [
    ("A man, a plan, a canal—Panama", "Panama"),
    ("Eva, can I see bees in a cave", "cave"),
    ("Never odd or even. Step on no pets. Never odd or even", "pets"),
    ("Step on no pets", "step"),
    ("cider redic", "cider"),
]
# No two finds are the same, since each has an ending of its own.
endings = ("".join(marks) for marks in itertools.product(".,;:!?", repeat=7))
finds = [
    {"sentence": sentence + ending, "word": word}
    for (sentence, word), ending in zip(itertools.cycle(SENTENCES), itertools.islice(endings, 99_999))
]
finds.insert(50_000, {"sentence": "Murder for a jar of red rum", "word": "jar"})
os.mkdir("data")
with open("data/collection.json", "w") as file:
    json.dump({"finds": finds}, file)

with Game("--word", "Panama", "--data", "data") as game:
    game.press(b"", b"Record: 19")
    game.press(b"e", b"That fits")
    game.press(b"\x0f", b"newest first")
    game.press(b"\t", b"21 silver Murder for a jar of red rum")
    game.press(b"\r", b"Give up this tunnel?")
    game.press(b"y", b"Required word: jar Record: 21")
    game.press(b"Never odd or even. Murder for a jar of red rum? Never odd or even.\r", b"scores 35")
    game.press(b"\r", b"35 gold New record")
    game.press(b"\x0f\t\x1b[B\x12", "Retouch ► Murder for a jar of red rum".encode())
    game.press(b"!\r", b"21 silver Murder for a jar of red rum!")
    game.quit()

with open("data/collection.json") as file:
    saved = json.load(file)["finds"]
finds[50_000]["sentence"] += "!"
assert saved[:-1] == finds and sorted(saved[-1]) == ["sentence", "word"], saved[-1]
