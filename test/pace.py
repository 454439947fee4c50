#!/usr/bin/env python3
"""Checks that the built program, $PROGRAM, takes about as long with any thread as with none.

It compares processor time, so a slow or busy machine makes little difference.
"""
import os
import random
import shutil
import sys

from charts import DENSEST, block
from program import OUT, region_options, run

# Splitting takes about as long as all the rest of a run, and the remainder is for noise.
MOST_TIMES_AS_LONG = 4

# The full run takes over a minute, so it's left to slow/pace.sh.
IS_FULL = sys.argv[1:] == ["--full"]


def seconds(*options):
    before = os.times().children_user
    run(DENSEST, *options)
    shutil.rmtree(OUT)
    return os.times().children_user - before


def check(name, squares, counts):
    """Tries the longest thread, on fabric of each count."""
    region = region_options(squares)
    whole = seconds(*region)
    for count in counts:
        split = seconds(*region, "--count", count, "--thread", 10_000)
        print(f"{name}, {count}-count: {split:.2f} s, against {whole:.2f} unsplit", flush=True)
        assert split <= MOST_TIMES_AS_LONG * whole, "a long thread slows the run"


def maze(rng, size):
    squares, trail = {(0, 0)}, [(0, 0)]
    while trail:
        x, y = trail[-1]
        steps = [(x + 2, y), (x - 2, y), (x, y + 2), (x, y - 2)]
        steps = [to for to in steps if 0 <= min(to) and max(to) < size and to not in squares]
        if steps:
            to_x, to_y = rng.choice(steps)
            squares |= {((x + to_x) // 2, (y + to_y) // 2), (to_x, to_y)}
            trail.append((to_x, to_y))
        else:
            trail.pop()
    return squares


def corridors(rng):
    """Returns a long hall, and corridors of any width that each open off it or an earlier one."""
    length, top = rng.randint(3000, 8000), 2
    squares, door = block(0, 0, length, 1), rng.randrange(length)
    while len(squares) < 25_000:
        width, height = rng.randint(500, 3000), rng.randint(1, 10)
        left = max(door - rng.choice([0, rng.randrange(width)]), 0)
        squares |= block(door, top - 1, 1, 1) | block(left, top, width, height)
        door, top = left + rng.randrange(width), top + height + 1
    return squares


fork = block(0, 0, 40_000, 1) | block(20_000, 1, 1, 1) | block(20_000, 2, 15_000, 10)
check("a fork", fork, [100])
check("a maze", maze(random.Random(1), 699 if IS_FULL else 249), [14])

# A thread has room for some 2,000 stitches to each count, so these take from 2 to 60 threads.
rng = random.Random(1)
for case in range(12 if IS_FULL else 3):
    check(f"corridors {case}", corridors(rng), [1, rng.randint(2, 10), rng.randint(11, 30)])
