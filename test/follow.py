#!/usr/bin/env python3
"""Follows the built program's diagrams, for many charts and shapes.

This file has the cases. checks.py tries each one, by comparing what pictures.py reads with what
model.py works out.
"""
import random

from charts import DENSEST, LATTICE, block
from checks import check_chart, check_shape
from model import Thread, length, stitch


def random_motif(rng):
    width, height, density = rng.randint(1, 6), rng.randint(1, 6), rng.random()
    choices = [[".", "-"], ["|", "/\\X"]]

    def mark(x, y):
        is_drawn = x % 2 == y % 2 == 0 or rng.random() < density
        return rng.choice(choices[y % 2][x % 2]) if is_drawn else " "

    motif = ["".join(mark(x, y) for x in range(2 * width + 1)) for y in range(2 * height + 1)]
    return motif if "".join(motif).strip(". ") else random_motif(rng)


def random_thread(rng):
    """Most of these are short enough to split a small pattern, and some take only one stitch."""
    uncut = Thread(rng.choice([1, 5, 14, rng.randint(1, 100)]), rng.choice([0, 15, 100]), None)
    shortest = length([stitch((0, 0), (1, 1))], uncut)
    cm = shortest + rng.choice([0, 1, 2, 3, 5, 10, 20, 50])
    return uncut if rng.random() < 0.1 else uncut._replace(cm=cm)


def begin(name):
    """Announces a case, and returns its own random numbers, which no other case can change."""
    print(name, flush=True)
    return random.Random(name)


def random_charts(name, density, least, thread=lambda rng, number: None, is_outlined=False):
    """Tries 150 regions of up to 14x14. The functions draw each case's own settings."""
    for number in range(150):
        rng = begin(f"{name} {number}")
        width, height, filled = rng.randint(1, 14), rng.randint(1, 14), density(rng)
        squares = {square for square in sorted(block(0, 0, width, height)) if rng.random() < filled}
        motif = random_motif(rng)
        check_chart(motif, squares or {(0, 0)}, least(rng), thread(rng, number), is_outlined)


def shapes(name, sizes, least, is_outlined=False):
    """Tries each kind of shape in each size. A size of None is drawn, up to 20x20."""
    for kind in ["rectangle", "oval", "diamond", "heart"]:
        for number, size in enumerate(sizes):
            rng = begin(f"{kind} {name} {size or number}")
            width, height = size or (rng.randint(1, 20), rng.randint(1, 20))
            check_shape(random_motif(rng), kind, width, height, least(rng), None, is_outlined)


def whole_parts():
    random_charts(
        "chart",
        density=lambda rng: rng.uniform(0.3, 1.2),
        least=lambda rng: rng.randint(0, 6),
    )

    sizes = [(1, 1), (2, 2), (1, 9), (12, 1), (12, 2), (15, 5), (48, 42)] + [None] * 8
    shapes("shape", sizes, least=lambda rng: rng.choice([None, None, 2, 5]))


def large_patterns():
    begin("over a thousand journeys that start side by side")
    check_shape([". .", "|", ". .", "", ". ."], "rectangle", 40, 50, None)

    # This run also has to clear all the diagrams of the one above.
    begin("one part, with every stitch that there is room for")
    check_chart(DENSEST, block(0, 0, 100, 100), 1)

    begin("too many dropped stitches for one path")
    check_shape(DENSEST, "rectangle", 100, 100, 1_000_000)

    begin("five digits on diagonals that nothing crosses, half a square from an upright's number")
    check_shape([".-.", "|/", ". ."], "rectangle", 70, 70, None)

    begin("a long border, whose rows have numbers of up to five digits")
    check_shape([".-.", "|", ". ."], "rectangle", 1, 10_010, None)


def threads():
    random_charts(
        "chart with a thread",
        density=lambda rng: rng.uniform(0.5, 1.5),
        least=lambda rng: rng.randint(0, 6),
        thread=lambda rng, number: random_thread(rng),
    )

    begin("the README's heart")
    check_shape(LATTICE, "heart", 48, 42, 4, Thread(14, 15, 50))

    begin("over a thousand pieces of one stitch, so eight meet at a hole, and most start at one")
    check_shape(DENSEST, "oval", 19, 19, None, Thread(1, 15, 23))


def outlines():
    # The denser charts have a few small gaps, whose outlines the motif may join or leave apart.
    random_charts(
        "chart with an outline",
        density=lambda rng: rng.choice([0.2, 0.6, 0.95]),
        least=lambda rng: rng.choice([1, 3, 6, 1000]),
        thread=lambda rng, number: random_thread(rng) if number % 2 else None,
        is_outlined=True,
    )

    sizes = [(1, 1), (12, 2), (15, 5), (20, 18)]
    shapes("with an outline", sizes, least=lambda rng: 5, is_outlined=True)

    begin("a post that rises from a gap's corner, above the hole where its outline has to start")
    post = [". . . . . .", "", ". . . . . .", "      |", *[". . . . . .", ""] * 3, ". . . . . ."]
    for thread in [None, Thread(5, 0, 3)]:
        check_chart(post, block(0, 0, 5, 5) - {(2, 2)}, 1, thread, is_outlined=True)

    begin("zigzags that are long side branches of the outline, where a thread has room for three")
    zigzags = [". . .", " \\ / ", ". . .", "     ", ". . ."]
    check_shape(zigzags, "rectangle", 80, 60, None, Thread(32, 15, 80), is_outlined=True)

    begin("long pieces that cross so many others that they use up the map's list of colors")
    trellis = [". . .", " X   ", ". . .", "   X ", ". . ."]
    check_shape(trellis, "rectangle", 100, 100, None, Thread(14, 15, 50), is_outlined=True)


whole_parts()
large_patterns()
threads()
outlines()
