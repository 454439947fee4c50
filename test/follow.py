#!/usr/bin/env python3
"""Follows the built program's diagrams, for many charts and shapes.

This file has the cases. checks.py tries each one, by comparing what pictures.py reads with what
model.py works out.
"""
import random

from charts import DENSEST, LATTICE, block
from checks import check_chart, check_shape
from model import Thread, length, stitch


def random_motif(rng):
    width, height, density = rng.randint(1, 6), rng.randint(1, 6), rng.random()
    choices = [[".", "-"], ["|", "/\\X"]]

    def mark(x, y):
        is_drawn = x % 2 == y % 2 == 0 or rng.random() < density
        return rng.choice(choices[y % 2][x % 2]) if is_drawn else " "

    motif = ["".join(mark(x, y) for x in range(2 * width + 1)) for y in range(2 * height + 1)]
    return motif if "".join(motif).strip(". ") else random_motif(rng)


def random_thread(rng):
    """Most of these are short enough to split a small pattern, and some take only one stitch."""
    uncut = Thread(rng.choice([1, 5, 14, rng.randint(1, 100)]), rng.choice([0, 15, 100]), None)
    shortest = length([stitch((0, 0), (1, 1))], uncut)
    cm = shortest + rng.choice([0, 1, 2, 3, 5, 10, 20, 50])
    return uncut if rng.random() < 0.1 else uncut._replace(cm=cm)


rng = random.Random(1)
for case in range(150):
    width, height, density = rng.randint(1, 14), rng.randint(1, 14), rng.uniform(0.3, 1.2)
    squares = {(x, y) for x in range(width) for y in range(height) if rng.random() < density}
    print("case", case, flush=True)
    check_chart(random_motif(rng), squares or {(0, 0)}, rng.randint(0, 6))

for kind in ["rectangle", "oval", "diamond", "heart"]:
    sizes = [(1, 1), (2, 2), (1, 9), (12, 1), (12, 2), (15, 5), (48, 42)]
    sizes += [(rng.randint(1, 20), rng.randint(1, 20)) for _ in range(8)]
    for width, height in sizes:
        print(kind, width, height, flush=True)
        check_shape(random_motif(rng), kind, width, height, rng.choice([None, None, 2, 5]))

# Over a thousand journeys start side by side. The next run has to clear all their diagrams.
check_shape([". .", "|", ". .", "", ". ."], "rectangle", 40, 50, None)

# This is one part, with every stitch that there is room for.
check_chart(DENSEST, block(0, 0, 100, 100), 1)

# These dropped stitches are too many for one path.
check_shape(DENSEST, "rectangle", 100, 100, 1_000_000)

# Five-digit numbers on diagonals that nothing crosses, each half a square from an upright's number.
check_shape([".-.", "|/", ". ."], "rectangle", 70, 70, None)

# This is a long border, whose rows have numbers of up to five digits.
check_shape([".-.", "|", ". ."], "rectangle", 1, 10_010, None)

for case in range(150):
    width, height, density = rng.randint(1, 14), rng.randint(1, 14), rng.uniform(0.5, 1.5)
    squares = {(x, y) for x in range(width) for y in range(height) if rng.random() < density}
    print("case with a thread", case, flush=True)
    check_chart(random_motif(rng), squares or {(0, 0)}, rng.randint(0, 6), random_thread(rng))

# This is the README's heart.
check_shape(LATTICE, "heart", 48, 42, 4, Thread(14, 15, 50))

# Over a thousand pieces have one stitch each, so eight meet at a hole, and most start at one.
check_shape(DENSEST, "oval", 19, 19, None, Thread(1, 15, 23))

# The denser charts have a few small gaps, whose outlines the motif may join or leave apart.
for case in range(150):
    width, height, density = rng.randint(1, 14), rng.randint(1, 14), rng.choice([0.2, 0.6, 0.95])
    squares = {(x, y) for x in range(width) for y in range(height) if rng.random() < density}
    least, thread = rng.choice([1, 3, 6, 1000]), random_thread(rng) if case % 2 else None
    print("case with an outline", case, flush=True)
    check_chart(random_motif(rng), squares or {(0, 0)}, least, thread, is_outlined=True)

for kind in ["rectangle", "oval", "diamond", "heart"]:
    for width, height in [(1, 1), (12, 2), (15, 5), (20, 18)]:
        print(kind, width, height, "with an outline", flush=True)
        check_shape(random_motif(rng), kind, width, height, 5, is_outlined=True)

# A post rises from a gap's top right corner, above the hole where the gap's outline has to start.
post = [". . . . . .", "", ". . . . . .", "      |", *[". . . . . .", ""] * 3, ". . . . . ."]
ring = block(0, 0, 5, 5) - {(2, 2)}
for thread in [None, Thread(5, 0, 3)]:
    check_chart(post, ring, 1, thread, is_outlined=True)

# Each zigzag is a long side branch of the outline, and a thread has room for three.
zigzag = [". . .", " \\ / ", ". . .", "     ", ". . ."]
check_shape(zigzag, "rectangle", 80, 60, None, Thread(32, 15, 80), is_outlined=True)

# These long pieces cross so many others that they use up the map's list of colors.
trellis = [". . .", " X   ", ". . .", "   X ", ". . ."]
check_shape(trellis, "rectangle", 100, 100, None, Thread(14, 15, 50), is_outlined=True)
