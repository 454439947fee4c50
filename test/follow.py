#!/usr/bin/env python3
"""Sews each diagram by its numbers, as a stitcher would, and checks both sides of the fabric.

This knows only what README.md says, and reads only what the built program, $PROGRAM, prints and
draws. It works the pattern out for itself from the charts.
"""
import math
import os
import random
import re
import subprocess
import xml.etree.ElementTree as ElementTree
from collections import Counter
from pathlib import Path

SVG = "{http://www.w3.org/2000/svg}"


def stitch(a, b):
    return frozenset([a, b])


def numbers(text):
    return [int(number) for number in re.findall(r"-?\d+", text)]


def expected_pattern(motif, squares):
    """Stamps the motif all over the fabric, and keeps what fits in one of the squares."""
    width, height = len(motif[0]) // 2, len(motif) // 2
    across, down = max(x for x, _ in squares) + 1, max(y for _, y in squares) + 1
    ways = {"-": [(1, 0)], "|": [(0, 1)], "\\": [(1, 1)], "/": [(1, -1)], "X": [(1, 1), (1, -1)]}
    repeat = [
        ((x - dx) // 2, (y - dy) // 2, (x + dx) // 2, (y + dy) // 2)
        for y, line in enumerate(motif)
        for x, mark in enumerate(line)
        for dx, dy in ways.get(mark, [])
    ]
    stamped = {
        stitch((left + ax, top + ay), (left + bx, top + by))
        for left in range((across - width) // 2 % width - width, across + 1, width)
        for top in range((down - height) // 2 % height - height, down + 1, height)
        for ax, ay, bx, by in repeat
    }

    def around(x, y):
        return {(x, y), (x - 1, y), (x, y - 1), (x - 1, y - 1)}

    return {s for s in stamped if squares & set.intersection(*(around(*hole) for hole in s))}


def connected_parts(pattern):
    at = {}
    for s in pattern:
        for hole in s:
            at.setdefault(hole, []).append(s)
    parts = []
    while at:
        part, holes = set(), [next(iter(at))]
        while holes:
            for s in at.pop(holes.pop(), []):
                part.add(s)
                holes.extend(s)
        parts.append(frozenset(part))
    return parts


def read_arrows(path):
    """Returns each arrow's tail and tip in numbered order, as holes read off the rulers."""
    arrows = {}
    for panel in ElementTree.parse(path).getroot().findall(SVG + "g[@transform]"):
        ticks = panel.findall(f"{SVG}g/{SVG}text[@text-anchor]")
        columns = {int(t.get("x")): int(t.text) for t in ticks if t.get("text-anchor") == "middle"}
        rows = {int(t.get("y")) - 4: int(t.text) for t in ticks if t.get("text-anchor") == "end"}
        for line, head, tag in panel.findall(f".//{SVG}g[@class='front']"):
            ax, ay, bx, by = numbers(line.get("d"))
            degrees = round(math.degrees(math.atan2(by - ay, bx - ax)))
            assert numbers(head.get("transform")) == [bx, by, degrees], "an arrow points wrongly"
            text = tag.find(SVG + "text")
            x, y = int(text.get("x")), int(text.get("y")) - 4
            assert math.isclose(
                math.dist((ax, ay), (x, y)) + math.dist((x, y), (bx, by)),
                math.dist((ax, ay), (bx, by)),
            ), "a number is off its stitch"
            assert int(text.text) not in arrows, "a number is used twice"
            arrows[int(text.text)] = (columns[ax], rows[ay]), (columns[bx], rows[by])
    return [arrows[number] for number in range(1, len(arrows) + 1)]


def read_pattern(path):
    drawn = numbers(ElementTree.parse(path).find(f"{SVG}path[@class='stitches']").get("d"))
    holes = [((x - 44) / 16, (y - 44) / 16) for x, y in zip(drawn[::2], drawn[1::2])]
    return Counter(map(stitch, holes[::2], holes[1::2]))


def check(motif, squares, least):
    left, top = min(x for x, _ in squares), min(y for _, y in squares)
    right, bottom = max(x for x, _ in squares), max(y for _, y in squares)
    region = ["".join(".#"[(x, y) in squares] for x in range(right + 1)) for y in range(bottom + 1)]
    Path("motif").write_text("\n".join(motif))
    Path("region").write_text("\n".join(region))
    command = [os.environ["PROGRAM"], "motif", "-r", "region", "-m", str(least), "-o", "out"]
    lines = subprocess.check_output(command, text=True).splitlines()
    parts = connected_parts(expected_pattern(motif, {(x - left, y - top) for x, y in squares}))
    kept = [part for part in parts if len(part) >= least]

    sewn = []
    journeys = [line for line in lines if line.startswith("Journey")]
    for number, line in enumerate(journeys, 1):
        arrows = read_arrows(f"out/journey-{number:03}.svg")
        front = Counter(stitch(tail, tip) for tail, tip in arrows)
        back = Counter(stitch(a[1], b[0]) for a, b in zip(arrows, arrows[1:] + arrows[:1]))
        assert front == back and set(front.values()) == {1}, f"{line}: the sides differ"
        x, y = arrows[0][0]
        assert re.fullmatch(rf"Journey {number}: {len(front):,} stitch(es)?, from hole \({x},{y}\)", line)
        sewn.append(frozenset(front))
    assert Counter(sewn) == Counter(kept), "the journeys aren't the large parts"
    assert read_pattern("out/pattern.svg") == Counter(s for part in kept for s in part)
    assert len(os.listdir("out")) == len(kept) + 2
    ElementTree.parse("out/map.svg")

    listed = []
    part_of = {s: part for part in parts for s in part}
    for line in lines[1 + len(journeys):]:
        size, ax, ay, bx, by = map(int, re.findall(r"\d+", line))
        listed.append(part_of[stitch((ax, ay), (bx, by))])
        assert line.startswith("Dropped: ") and size == len(listed[-1])
    assert Counter(listed) == Counter(part for part in parts if len(part) < least)


def random_motif(rng):
    width, height, density = rng.randint(1, 6), rng.randint(1, 6), rng.random()
    choices = [[".", "-"], ["|", "/\\X"]]

    def mark(x, y):
        is_drawn = x % 2 == y % 2 == 0 or rng.random() < density
        return rng.choice(choices[y % 2][x % 2]) if is_drawn else " "

    motif = ["".join(mark(x, y) for x in range(2 * width + 1)) for y in range(2 * height + 1)]
    return motif if "".join(motif).strip(". ") else random_motif(rng)


rng = random.Random(1)
for case in range(150):
    width, height, density = rng.randint(1, 14), rng.randint(1, 14), rng.uniform(0.3, 1.2)
    squares = {(x, y) for x in range(width) for y in range(height) if rng.random() < density}
    print("case", case, flush=True)
    check(random_motif(rng), squares or {(0, 0)}, rng.randint(0, 6))

# This is one part, with every stitch that there is room for.
check([".-.", "|X", ". ."], {(x, y) for x in range(100) for y in range(100)}, 1)
