"""Works out what a plan has to hold, knowing only what README.md and NOTES.md say.

A hole or a square is a pair of numbers, and a stitch is the set of its two holes.
"""
import math
from collections import namedtuple
from decimal import Decimal
from fractions import Fraction

# What --count, --spare and --thread say. `cm` is None without --thread.
Thread = namedtuple("Thread", "count spare cm")


def stitch(a, b):
    return frozenset([a, b])


def expected_pattern(motif, squares, across, down):
    """Stamps the motif all over the fabric, and keeps what fits in one of the squares."""
    width, height = len(motif[0]) // 2, len(motif) // 2
    ways = {"-": [(1, 0)], "|": [(0, 1)], "\\": [(1, 1)], "/": [(1, -1)], "X": [(1, 1), (1, -1)]}
    repeat = [
        ((x - dx) // 2, (y - dy) // 2, (x + dx) // 2, (y + dy) // 2)
        for y, line in enumerate(motif)
        for x, mark in enumerate(line)
        for dx, dy in ways.get(mark, [])
    ]
    stamped = {
        stitch((left + ax, top + ay), (left + bx, top + by))
        for left in range((across - width) // 2 % width - width, across + 1, width)
        for top in range((down - height) // 2 % height - height, down + 1, height)
        for ax, ay, bx, by in repeat
    }

    def around(x, y):
        return {(x, y), (x - 1, y), (x, y - 1), (x - 1, y - 1)}

    return {s for s in stamped if squares & set.intersection(*(around(*hole) for hole in s))}


def expected_edge(squares):
    """Goes around each square, and keeps the sides that have no filled square beyond them."""
    return {
        stitch(a, b)
        for x, y in squares
        for beyond, a, b in [
            ((x, y - 1), (x, y), (x + 1, y)),
            ((x + 1, y), (x + 1, y), (x + 1, y + 1)),
            ((x, y + 1), (x + 1, y + 1), (x, y + 1)),
            ((x - 1, y), (x, y + 1), (x, y)),
        ]
        if beyond not in squares
    }


def is_in_shape(kind, u, v):
    """`u` and `v` run from -1 to 1. Returns None for a point that's too close to a heart's edge."""
    if kind == "heart":
        # Each half is swept out by its lobe, as that shrinks and slides down to the tip.
        sizes = (step / 500 for step in range(501))
        gap = min(math.dist((abs(u), v), (0.48 * t, 1 - 1.48 * t)) - 0.52 * t for t in sizes)
        return None if abs(gap) < 0.002 else gap < 0
    return {"rectangle": True, "oval": u * u + v * v <= 1, "diamond": abs(u) + abs(v) <= 1}[kind]


def holes_of(stitches):
    return {hole for s in stitches for hole in s}


def top_hole(stitches):
    return min(holes_of(stitches), key=lambda hole: hole[::-1])


def length(stitches, thread):
    """Works to 28 digits, which is plenty to tell any of these lengths from a whole number."""
    diagonals = sum(ax != bx and ay != by for (ax, ay), (bx, by) in stitches)
    squares = len(stitches) - diagonals + diagonals * Decimal(2).sqrt()
    return math.ceil(2 * squares * Decimal("2.54") / thread.count) + thread.spare


def fits(stitches, thread):
    return thread is None or thread.cm is None or length(stitches, thread) <= thread.cm


def called_for(part, thread):
    return math.ceil(Fraction(length(part, thread._replace(spare=0)), thread.cm - thread.spare))


def connected_parts(pattern):
    at = {}
    for s in pattern:
        for hole in s:
            at.setdefault(hole, []).append(s)
    parts = []
    while at:
        part, holes = set(), [next(iter(at))]
        while holes:
            for s in at.pop(holes.pop(), []):
                part.add(s)
                holes.extend(s)
        parts.append(frozenset(part))
    return parts
