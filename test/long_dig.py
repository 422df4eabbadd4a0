#!/usr/bin/env python3
"""Digs 100,000 characters at once in the built program, $PROGRAM, and judges what that takes."""
import contextlib
import json
import resource

from pseudo_terminal import Game, pasted


@contextlib.contextmanager
def cheap_game(*arguments):
    """This goes by resident memory and processor time, which a busy machine doesn't add to."""
    before = resource.getrusage(resource.RUSAGE_CHILDREN)
    with Game(*arguments, "--data", "data") as game:
        game.press(b"", b"Fitting words")
        yield game
        game.quit()
    after = resource.getrusage(resource.RUSAGE_CHILDREN)
    megabytes = after.ru_maxrss // 1024
    seconds = after.ru_utime + after.ru_stime - before.ru_utime - before.ru_stime
    assert megabytes < 300 and seconds < 5, f"it took {megabytes} MB and {seconds:.1f} s"


def last_find():
    with open("data/collection.json") as file:
        return json.load(file)["finds"][-1]["sentence"]


sentence = "step " * 10_000 + "noon" + " pets" * 10_000
with cheap_game("--word", "noon") as game:
    game.press(pasted(sentence) + b"\r", b"Breakthrough! It scores 3.")
    game.press(b"\x14", b"Collected: 1")
assert last_find() == sentence
