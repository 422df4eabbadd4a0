#!/usr/bin/env python3
"""Digs 100,000 characters at once in the built program, $PROGRAM, and judges what that takes."""
import contextlib
import itertools
import json
import pathlib
import random
import resource

from pseudo_terminal import Game, pasted


@contextlib.contextmanager
def cheap_game(*arguments):
    """This goes by resident memory and processor time, which a busy machine doesn't add to."""
    before = resource.getrusage(resource.RUSAGE_CHILDREN)
    with Game(*arguments, "--data", "data") as game:
        game.press(b"", b"Fitting words")
        yield game
        game.quit()
    after = resource.getrusage(resource.RUSAGE_CHILDREN)
    megabytes = after.ru_maxrss // 1024
    seconds = after.ru_utime + after.ru_stime - before.ru_utime - before.ru_stime
    assert megabytes < 300 and seconds < 5, f"it took {megabytes} MB and {seconds:.1f} s"


def last_find():
    with open("data/collection.json") as file:
        return json.load(file)["finds"][-1]["sentence"]


listed = (pathlib.Path(__file__).parent / "../src/words.txt").read_text().lower().split()
mirrored = sorted(set(listed) & {word[::-1] for word in listed})
rng = random.Random(1)
# The list can match most of these all the way through, and the short words in many ways.
vocabularies = [mirrored, rng.sample(mirrored, 2), [word for word in mirrored if len(word) < 3], ["a"], listed]

# The smaller size comes first, so that a cost that grows too fast is stopped before it's huge.
for size, words, gap in itertools.product([25_000, 100_000], vocabularies, [" ", "-", ""]):
    half = gap.join(rng.choices(words, k=size // 2))[: size // 2].strip()
    turn = rng.choice([b"", b"\t"])
    with cheap_game("--word", "noon") as game:
        game.press(turn + pasted(f"{half} noon {half[::-1]}") + b"\r", b"Breakthrough!")
        game.press(b"\x14", b"It's in your collection.")
    assert last_find() == f"{half} noon {half[::-1]}"

    # This is no palindrome, though it looks like one until its middle.
    with cheap_game("--word", "noon") as game:
        game.press(turn + pasted(f"{half} stop {half[::-1]}") + b"\r", b"Leftover rock:")
        game.press(b"\x07", b" win ")

sentence = "step " * 10_000 + "noon" + " pets" * 10_000
with cheap_game("--word", "noon") as game:
    game.press(pasted(sentence) + b"\r", b"Breakthrough! It scores 3.")
    game.press(b"\x14", b"It's in your collection.")
assert last_find() == sentence
