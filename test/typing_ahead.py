#!/usr/bin/env python3
"""Wins in the built program, $PROGRAM, types ahead for half a minute's work, and closes the terminal."""
import json
import os
import random
import string
import time

from pseudo_terminal import Game

rng = random.Random(1)
with open("words.txt", "w") as file:
    for _ in range(400_000):
        print("".join(rng.choices(string.ascii_lowercase, k=rng.randint(3, 10))), file=file)

with Game("--words", "words.txt", "--word", "spot", "--data", "data", "--seed", "1") as game:
    game.press(b"", b"Fitting words")
    game.press(b"spot\rtops\r", b"Breakthrough!")
    os.write(game.keyboard, b"\x14" + b"\x0e" * 12)
    time.sleep(1.5)
    game.close_terminal()

with open("data/collection.json") as file:
    assert json.load(file)["finds"] == [{"sentence": "spot tops", "word": "spot"}]
