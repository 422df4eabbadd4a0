#!/usr/bin/env python3
"""Wins a round by hints in the built program, $PROGRAM, with a list as large as a full dictionary."""
import json
import random

from pseudo_terminal import Game

# The letters come about as often as they do in English.
LETTERS = "eeeeeeeeeeeettttttttaaaaaaaaoooooooiiiiiiinnnnnnnssssssrrrrrrhhhhlllldddcccuuummffppggwybvkxjqz"
rng = random.Random(1)
with open("words.txt", "w") as file:
    for _ in range(400_000):
        print("".join(rng.choices(LETTERS, k=rng.randint(3, 13))), file=file)
    print("drawer\nreward", file=file)

with Game("--words", "words.txt", "--word", "drawer", "--data", "data", "--seed", "1") as game:
    game.press(b"", b"Fitting words")
    game.press(b"\x07", b"win in 2 words")
    game.press(b"\r", b"crew needs")
    game.press(b"\x07\r", b"Breakthrough!")
    game.press(b"\r", b"in your collection")
    game.press(b"\x0e", b"No leftover rock")
    game.press(b"e", b"That fits")
    game.press(b"\r", b"crew needs")
    game.quit()

with open("data/collection.json") as file:
    [find] = json.load(file)["finds"]
letters = find["sentence"].replace(" ", "")
assert letters == letters[::-1] and "drawer" in find["sentence"].split(), find
