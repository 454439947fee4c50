#!/usr/bin/env python3
"""Sews each diagram by its numbers, as a stitcher would, and checks both sides of the fabric.

This knows only what README.md says, and reads only what the built program, $PROGRAM, prints and
draws. It works the pattern out for itself from the charts.
"""
import math
import os
import random
import re
import xml.etree.ElementTree as ElementTree
from collections import Counter, namedtuple
from decimal import Decimal
from fractions import Fraction

from charts import DENSEST, LATTICE, block
from program import OUT, region_options, run

SVG = "{http://www.w3.org/2000/svg}"
WIDEST_DIGIT = 6.4  # This is a ruler's digit in DejaVu Sans, the widest of the usual fonts.
EARLIER = "earlier pieces of this part"

# What --count, --spare and --thread say. `cm` is None without --thread.
Thread = namedtuple("Thread", "count spare cm")


def stitch(a, b):
    return frozenset([a, b])


def numbers(text):
    return [int(number) for number in re.findall(r"-?\d+", text)]


def expected_pattern(motif, squares, across, down):
    """Stamps the motif all over the fabric, and keeps what fits in one of the squares."""
    width, height = len(motif[0]) // 2, len(motif) // 2
    ways = {"-": [(1, 0)], "|": [(0, 1)], "\\": [(1, 1)], "/": [(1, -1)], "X": [(1, 1), (1, -1)]}
    repeat = [
        ((x - dx) // 2, (y - dy) // 2, (x + dx) // 2, (y + dy) // 2)
        for y, line in enumerate(motif)
        for x, mark in enumerate(line)
        for dx, dy in ways.get(mark, [])
    ]
    stamped = {
        stitch((left + ax, top + ay), (left + bx, top + by))
        for left in range((across - width) // 2 % width - width, across + 1, width)
        for top in range((down - height) // 2 % height - height, down + 1, height)
        for ax, ay, bx, by in repeat
    }

    def around(x, y):
        return {(x, y), (x - 1, y), (x, y - 1), (x - 1, y - 1)}

    return {s for s in stamped if squares & set.intersection(*(around(*hole) for hole in s))}


def expected_edge(squares):
    """Goes around each square, and keeps the sides that have no filled square beyond them."""
    return {
        stitch(a, b)
        for x, y in squares
        for beyond, a, b in [
            ((x, y - 1), (x, y), (x + 1, y)),
            ((x + 1, y), (x + 1, y), (x + 1, y + 1)),
            ((x, y + 1), (x + 1, y + 1), (x, y + 1)),
            ((x - 1, y), (x, y + 1), (x, y)),
        ]
        if beyond not in squares
    }


def is_in_shape(kind, u, v):
    """`u` and `v` run from -1 to 1. Returns None for a point that's too close to a heart's edge."""
    if kind == "heart":
        # Each half is swept out by its lobe, as that shrinks and slides down to the tip.
        sizes = (step / 500 for step in range(501))
        gap = min(math.dist((abs(u), v), (0.48 * t, 1 - 1.48 * t)) - 0.52 * t for t in sizes)
        return None if abs(gap) < 0.002 else gap < 0
    return {"rectangle": True, "oval": u * u + v * v <= 1, "diamond": abs(u) + abs(v) <= 1}[kind]


def holes_of(stitches):
    return {hole for s in stitches for hole in s}


def top_hole(stitches):
    return min(holes_of(stitches), key=lambda hole: hole[::-1])


def length(stitches, thread):
    """Works to 28 digits, which is plenty to tell any of these lengths from a whole number."""
    diagonals = sum(ax != bx and ay != by for (ax, ay), (bx, by) in stitches)
    squares = len(stitches) - diagonals + diagonals * Decimal(2).sqrt()
    return math.ceil(2 * squares * Decimal("2.54") / thread.count) + thread.spare


def fits(stitches, thread):
    return thread is None or thread.cm is None or length(stitches, thread) <= thread.cm


def called_for(part, thread):
    return math.ceil(Fraction(length(part, thread._replace(spare=0)), thread.cm - thread.spare))


def connected_parts(pattern):
    at = {}
    for s in pattern:
        for hole in s:
            at.setdefault(hole, []).append(s)
    parts = []
    while at:
        part, holes = set(), [next(iter(at))]
        while holes:
            for s in at.pop(holes.pop(), []):
                part.add(s)
                holes.extend(s)
        parts.append(frozenset(part))
    return parts


class Fabric:
    """The holes that are drawn in a group, named by its rulers, or from (0,0) if it has none."""

    def __init__(self, group):
        dots = group.find(SVG + "path[@stroke-dasharray]")
        self.scale = numbers(dots.get("stroke-dasharray"))[1]
        rows = numbers(dots.get("d"))
        self.xs, self.ys = range(rows[0], rows[2], self.scale), rows[1::3]
        assert self.ys == list(range(self.ys[0], self.ys[-1] + 1, self.scale))
        ticks = group.findall(f"{SVG}g[@font-size]/{SVG}text")
        above = [t for t in ticks if t.get("text-anchor") == "middle"]
        beside = [t for t in ticks if t.get("text-anchor") == "end"]
        for t in beside:
            assert int(t.get("x")) >= WIDEST_DIGIT * len(t.text), "a row's number is cut off"
        (left,) = {int(t.text) - self.xs.index(int(t.get("x"))) for t in above} or {0}
        (top,) = {int(t.text) - self.ys.index(int(t.get("y")) - 4) for t in beside} or {0}
        self.columns = {x: left + i for i, x in enumerate(self.xs)}
        self.rows = {y: top + i for i, y in enumerate(self.ys)}

    def hole(self, x, y):
        return self.columns[int(x)], self.rows[int(y)]

    def lines(self, path):
        assert re.fullmatch(r"(M\d+ \d+L\d+ \d+)*", path.get("d"))
        drawn = numbers(path.get("d"))
        holes = list(map(self.hole, drawn[::2], drawn[1::2]))
        return list(zip(holes[::2], holes[1::2]))

    def stitches(self, path):
        return Counter(stitch(*line) for line in self.lines(path))


def box(rect, dx=0, dy=0):
    x, y = int(rect.get("x", 0)) + dx, int(rect.get("y", 0)) + dy
    return x, y, x + int(rect.get("width")), y + int(rect.get("height"))


def overlap(a, b):
    return a[0] < b[2] and b[0] < a[2] and a[1] < b[3] and b[1] < a[3]


def check_layout(page, groups):
    """Each group's cloth is all on the page, and none lies on another."""
    _, _, width, height = numbers(page.get("viewBox"))
    cloths = [box(g.find(SVG + "rect[@rx]"), *numbers(g.get("transform", "0 0"))) for g in groups]
    for i, cloth in enumerate(cloths):
        assert min(cloth) >= 0 and cloth[2] <= width and cloth[3] <= height, "the page is too small"
        assert not any(overlap(cloth, other) for other in cloths[:i]), "the panels overlap"


def check_tags_apart(group):
    """No number's tag lies on another's."""
    nearby = {}
    for rect in group.findall(f".//{SVG}g[@stroke='none']/{SVG}rect"):
        plate = box(rect)
        for cell in {(x // 64, y // 64) for x in plate[::2] for y in plate[1::2]}:
            others = nearby.setdefault(cell, [])
            assert not any(overlap(plate, other) for other in others), "one number hides another"
            others.append(plate)


def read_tag(tag):
    """Returns a tag's number, and the point that it marks."""
    text = tag.find(SVG + "text")
    return int(text.text), (int(text.get("x")), int(text.get("y")) - 4)


def read_key(page):
    """Returns what each color stands for."""
    key = page.find(SVG + "g[@font-size]")
    return {mark.get("stroke"): words.text for mark, words in zip(key[::2], key[1::2])}


def read_panel(panel, key, earlier):
    """Returns the arrows by their numbers, the dashes, what's already sewn, and the ring's hole."""
    fabric, arrows = Fabric(panel), {}
    check_tags_apart(panel)
    for arrow in panel.findall(f".//{SVG}g[@class='front']"):
        line, head, tag = arrow
        ax, ay, bx, by = numbers(line.get("d"))
        degrees = round(math.degrees(math.atan2(by - ay, bx - ax)))
        assert numbers(head.get("transform")) == [bx, by, degrees], "an arrow points wrongly"
        number, at = read_tag(tag)
        assert math.isclose(
            math.dist((ax, ay), at) + math.dist(at, (bx, by)), math.dist((ax, ay), (bx, by))
        ), "a number is off its stitch"
        assert at not in [(ax, ay), (bx, by)], "a number is on a hole"
        assert number not in arrows, "a number is used twice"
        arrows[number] = *fabric.lines(line)[0], key[arrow.get("stroke")]

    dashed = panel.findall(f"{SVG}g[@stroke-dasharray]/{SVG}g")
    assert dashed == panel.findall(f".//{SVG}g[@class='back']"), "only the back is dashed"
    dashes = [(*fabric.lines(dash[0])[0], key[dash.get("stroke")]) for dash in dashed]
    *faint, sewn = panel.findall(SVG + "path[@class='stitches']")
    assert key[sewn.get("stroke")] == "already sewn"
    (ring,) = panel.findall(SVG + "circle")
    start = fabric.hole(ring.get("cx"), ring.get("cy"))

    assert [key[path.get("stroke")] for path in faint] == ([EARLIER] if earlier else [])
    for path in faint:
        in_view = {(x, y) for x in fabric.columns.values() for y in fabric.rows.values()}
        shown = fabric.stitches(path)
        assert shown == Counter(s for s in earlier if s <= in_view), "this isn't the earlier work"
        assert start in holes_of(shown), "the work that the piece starts on isn't shown"
    return arrows, dashes, fabric.stitches(sewn), start


def check_legs(way_out, way_home):
    """Side branches are finished on the way out, and the way home retraces the main line."""
    main, branch = [], []
    for a, b, leg in way_out:
        if leg == "main line":
            assert not branch, "the main line goes on before a side branch is finished"
            main.append((b, a, "filling the gaps"))
        else:
            assert leg == "side branch, there and back"
            if branch and branch[-1] == (b, a):
                branch.pop()
            else:
                branch.append((a, b))
    assert not branch and way_home == main[::-1]


def sew(path, title, earlier):
    """Follows a diagram's numbers. Returns the stitches that they sew, and the hole they start at."""
    page = ElementTree.parse(path).getroot()
    panels, key = page.findall(SVG + "g[@transform]"), read_key(page)
    assert page.findtext(SVG + "title") == page.findtext(SVG + "text") == title
    assert [panel.findtext(SVG + "text") for panel in panels] == ["The way out", "The way home"]
    check_layout(page, panels)
    assert int(page.get("width")) >= 26 + 12 * len(title), "the heading may be cut off"

    arrows, dashes, rings, shown = [], [], set(), []
    for panel in panels:
        numbered, dashed, sewn, ring = read_panel(panel, key, earlier)
        assert sewn == Counter(stitch(a, b) for a, b, _ in arrows), "this isn't what's already sewn"
        arrows += [numbered[len(arrows) + 1 + i] for i in range(len(numbered))]
        dashes += dashed
        rings.add(ring)
        shown.append(len(numbered) + len(dashed))

    crossings = [(a[1], b[0]) for a, b in zip(arrows, arrows[1:] + arrows[:1])]
    front = Counter(stitch(tail, tip) for tail, tip, _ in arrows)
    back = Counter(stitch(*crossing) for crossing in crossings)
    assert front == back and set(front.values()) == {1}, "the sides differ"
    assert [(a, b) for a, b, _ in dashes] == crossings, "the dashes aren't the thread on the back"
    assert rings == {arrows[0][0]}, "the ring isn't at the start"
    passes = [one for pair in zip(arrows, dashes) for one in pair]
    check_legs(passes[: shown[0]], passes[shown[0] :])
    return frozenset(front), arrows[0][0]


def read_shading(group):
    """Returns the squares that are shaded."""
    fabric, path = Fabric(group), group.find(SVG + "path[@fill-opacity]").get("d")
    run = rf"M(\d+) (\d+)v{fabric.scale}H(\d+)v-{fabric.scale}z"
    assert re.fullmatch(f"({run})*", path)
    ends = [(fabric.hole(x, y), fabric.hole(end, y)) for x, y, end in re.findall(run, path)]
    return {(x, y) for (left, y), (right, _) in ends for x in range(left, right)}


def check_pattern(squares, kept):
    page = ElementTree.parse(OUT / "pattern.svg").getroot()
    check_layout(page, [page])
    assert read_shading(page) == squares
    (path,) = page.findall(f".//{SVG}path[@class='stitches']")
    assert Fabric(page).stitches(path) == Counter(s for part in kept for s in part)


def check_map(title, squares, journeys, dropped):
    """`journeys` has the stitches and the first hole of each diagram, in order."""
    page = ElementTree.parse(OUT / "map.svg").getroot()
    (group,) = page.findall(SVG + "g[@transform]")
    fabric = Fabric(group)
    assert page.findtext(SVG + "title") == page.findtext(SVG + "text") == title
    check_layout(page, [group])
    check_tags_apart(group)
    assert read_shading(group) == squares
    dotted = group.findall(f"{SVG}g[@stroke-dasharray]/{SVG}path")
    assert sum(map(fabric.stitches, dotted), Counter()) == Counter(s for p in dropped for s in p)
    dotted_colors = {path.get("stroke") for path in dotted}
    assert len(dotted_colors) <= 1

    paths = group.findall(SVG + "path[@class='stitches']")
    tags = group.findall(SVG + "g[@stroke='none']")
    assert len(paths) == len(tags) == len(journeys)
    assert list(group)[len(group) - len(tags) :] == tags, "something is drawn over the numbers"
    tags.sort(key=read_tag)
    stacks, met = {}, set()
    for index, ((part, start), path, tag) in enumerate(zip(journeys, paths, tags)):
        number, at = read_tag(tag)
        assert number == index + 1
        stacks.setdefault(start, []).append(at)
        assert fabric.stitches(path) == Counter(part), "the map and a diagram differ"
        assert tag[0].get("fill") == path.get("stroke") not in dotted_colors
        _, top, _, bottom = box(tag[0])
        assert 21 < top and bottom <= fabric.ys[-1] + 44, "a number is on the ruler or off the page"
        middles = {((ax + bx) / 2, (ay + by) / 2) for (ax, ay), (bx, by) in part}
        colored = {(point, path.get("stroke")) for point in holes_of(part) | middles}
        assert met.isdisjoint(colored), "journeys of one color share a hole or cross"
        met |= colored
    for (column, row), stack in stacks.items():
        x, y = fabric.xs[column], fabric.ys[row]

        # A stack is centered on its hole, but four numbers on the top row hang lower.
        first = y - 14 if (row, len(stack)) == (0, 4) else y - 7 * (len(stack) - 1)
        expected = [(x, first + 14 * i) for i in range(len(stack))]
        assert stack == expected, "a number isn't at its start"
    colors = [path.get("stroke") for path in paths]
    assert all(a != b for a, b in zip(colors, colors[1:]))


def counted(count, one, many):
    return f"{count:,} {one if count == 1 else many}"


def stitches(count):
    return counted(count, "stitch", "stitches")


def plan_options(thread, is_outlined):
    options = ["--outline"] if is_outlined else []
    if thread:
        options += ["--count", thread.count]
        options += ["--spare", thread.spare] if thread.spare != 15 else []
        options += ["--thread", thread.cm] if thread.cm else []
    return options


def sew_part(part, edge, lines, journeys, thread):
    """Sews the next journeys until the part is done, and adds them to `journeys`."""
    pieces, done = [], set()
    while done != part:
        number = len(journeys) + len(pieces) + 1
        sewn, start = sew(OUT / f"journey-{number:03}.svg", lines[number - 1], done)
        assert sewn <= part and done.isdisjoint(sewn), f"journey {number} isn't the part's next"
        assert fits(sewn, thread), f"journey {number} needs more thread than is cut"
        assert not done or start in holes_of(done), f"journey {number} starts on bare fabric"
        pieces.append((sewn, start))
        done |= sewn

    assert (len(pieces) == 1) == fits(part, thread)
    assert len(pieces) == 1 or len(pieces) <= 2 * called_for(part, thread), "threads are wasted"
    if len(pieces) > 1 or part & edge:
        assert pieces[0][1] == top_hole(part & edge or part)
    at = {}
    for place, (sewn, (x, y)) in enumerate(pieces, 1):
        line = f"Journey {len(journeys) + 1}: {stitches(len(sewn))}, from hole ({x},{y})"
        line += f", {length(sewn, thread):,} cm" if thread else ""
        line += f", piece {place:,} of {len(pieces):,}" if len(pieces) > 1 else ""
        assert lines[len(journeys)] == line
        journeys.append((sewn, (x, y)))
        for neighbor in {other for hole in holes_of(sewn) for other in at.get(hole, [])}:
            assert not fits(sewn | neighbor, thread), f"{line}: this could share a thread"
        for hole in holes_of(sewn):
            at.setdefault(hole, []).append(sewn)


def check_output(lines, pattern, squares, least, thread, is_outlined):
    edge = expected_edge(squares) if is_outlined else set()
    parts = connected_parts(pattern | edge)
    parts.sort(key=lambda part: (bool(part & edge), top_hole(part & edge or part)[::-1]))
    kept = [part for part in parts if len(part) >= least or part & edge]
    dropped = [part for part in parts if len(part) < least and not part & edge]
    total = lines.pop(1) if thread else None
    journeys = []
    for part in kept:
        sew_part(part, edge, lines[1:], journeys, thread)

    assert len(lines) == 1 + len(journeys) + len(dropped)
    assert lines[0] == "{} in {}, {} dropped".format(
        stitches(sum(map(len, kept))),
        counted(len(journeys), "journey", "journeys"),
        counted(len(dropped), "part", "parts"),
    )

    if thread:
        assert total == f"Thread: {sum(length(sewn, thread) for sewn, _ in journeys):,} cm"

    names = [f"journey-{index + 1:03}.svg" for index in range(len(journeys))]
    assert set(os.listdir(OUT)) == {"map.svg", "pattern.svg", *names}
    for part, line in zip(dropped, lines[1 + len(journeys) :]):
        ax, ay, bx, by = map(int, re.findall(r"\d+", line)[-4:])
        assert stitch((ax, ay), (bx, by)) in part, f"{line}: this isn't the next small part"
        assert line == f"Dropped: {stitches(len(part))} at ({ax},{ay})-({bx},{by})"

    check_pattern(squares, kept)
    check_map(lines[0], squares, journeys, dropped)


def check_chart(motif, squares, least, thread=None, is_outlined=False):
    left, top = min(x for x, _ in squares), min(y for _, y in squares)
    right, bottom = max(x for x, _ in squares), max(y for _, y in squares)
    lines = run(motif, *region_options(squares), "-m", least, *plan_options(thread, is_outlined))
    trimmed = {(x - left, y - top) for x, y in squares}
    pattern = expected_pattern(motif, trimmed, right - left + 1, bottom - top + 1)
    check_output(lines, pattern, trimmed, least, thread, is_outlined)


def check_shape(motif, kind, width, height, least, thread=None, is_outlined=False):
    """Leaves out --min-stitches if `least` is None."""
    options = [] if least is None else ["--min-stitches", least]
    options += plan_options(thread, is_outlined)
    lines = run(motif, "--shape", f"{kind}:{width}x{height}", *options)
    squares = read_shading(ElementTree.parse(OUT / "pattern.svg").getroot())
    everywhere = block(0, 0, width, height)
    assert squares and squares <= everywhere
    for x, y in everywhere:
        center = Fraction(2 * x + 1, width) - 1, Fraction(2 * y + 1, height) - 1
        assert is_in_shape(kind, *center) in [None, (x, y) in squares], f"square {x},{y} is wrong"
    pattern = expected_pattern(motif, squares, width, height)
    check_output(lines, pattern, squares, least or 0, thread, is_outlined)


def random_motif(rng):
    width, height, density = rng.randint(1, 6), rng.randint(1, 6), rng.random()
    choices = [[".", "-"], ["|", "/\\X"]]

    def mark(x, y):
        is_drawn = x % 2 == y % 2 == 0 or rng.random() < density
        return rng.choice(choices[y % 2][x % 2]) if is_drawn else " "

    motif = ["".join(mark(x, y) for x in range(2 * width + 1)) for y in range(2 * height + 1)]
    return motif if "".join(motif).strip(". ") else random_motif(rng)


def random_thread(rng):
    """Most of these are short enough to split a small pattern, and some take only one stitch."""
    uncut = Thread(rng.choice([1, 5, 14, rng.randint(1, 100)]), rng.choice([0, 15, 100]), None)
    shortest = length([stitch((0, 0), (1, 1))], uncut)
    cm = shortest + rng.choice([0, 1, 2, 3, 5, 10, 20, 50])
    return uncut if rng.random() < 0.1 else uncut._replace(cm=cm)


rng = random.Random(1)
for case in range(150):
    width, height, density = rng.randint(1, 14), rng.randint(1, 14), rng.uniform(0.3, 1.2)
    squares = {(x, y) for x in range(width) for y in range(height) if rng.random() < density}
    print("case", case, flush=True)
    check_chart(random_motif(rng), squares or {(0, 0)}, rng.randint(0, 6))

for kind in ["rectangle", "oval", "diamond", "heart"]:
    sizes = [(1, 1), (2, 2), (1, 9), (12, 1), (12, 2), (15, 5), (48, 42)]
    sizes += [(rng.randint(1, 20), rng.randint(1, 20)) for _ in range(8)]
    for width, height in sizes:
        print(kind, width, height, flush=True)
        check_shape(random_motif(rng), kind, width, height, rng.choice([None, None, 2, 5]))

# Over a thousand journeys start side by side. The next run has to clear all their diagrams.
check_shape([". .", "|", ". .", "", ". ."], "rectangle", 40, 50, None)

# This is one part, with every stitch that there is room for.
check_chart(DENSEST, block(0, 0, 100, 100), 1)

# These dropped stitches are too many for one path.
check_shape(DENSEST, "rectangle", 100, 100, 1_000_000)

# Five-digit numbers on diagonals that nothing crosses, each half a square from an upright's number.
check_shape([".-.", "|/", ". ."], "rectangle", 70, 70, None)

# This is a long border, whose rows have numbers of up to five digits.
check_shape([".-.", "|", ". ."], "rectangle", 1, 10_010, None)

for case in range(150):
    width, height, density = rng.randint(1, 14), rng.randint(1, 14), rng.uniform(0.5, 1.5)
    squares = {(x, y) for x in range(width) for y in range(height) if rng.random() < density}
    print("case with a thread", case, flush=True)
    check_chart(random_motif(rng), squares or {(0, 0)}, rng.randint(0, 6), random_thread(rng))

# This is the README's heart.
check_shape(LATTICE, "heart", 48, 42, 4, Thread(14, 15, 50))

# Over a thousand pieces have one stitch each, so eight meet at a hole, and most start at one.
check_shape(DENSEST, "oval", 19, 19, None, Thread(1, 15, 23))

# The denser charts have a few small gaps, whose outlines the motif may join or leave apart.
for case in range(150):
    width, height, density = rng.randint(1, 14), rng.randint(1, 14), rng.choice([0.2, 0.6, 0.95])
    squares = {(x, y) for x in range(width) for y in range(height) if rng.random() < density}
    least, thread = rng.choice([1, 3, 6, 1000]), random_thread(rng) if case % 2 else None
    print("case with an outline", case, flush=True)
    check_chart(random_motif(rng), squares or {(0, 0)}, least, thread, is_outlined=True)

for kind in ["rectangle", "oval", "diamond", "heart"]:
    for width, height in [(1, 1), (12, 2), (15, 5), (20, 18)]:
        print(kind, width, height, "with an outline", flush=True)
        check_shape(random_motif(rng), kind, width, height, 5, is_outlined=True)

# A post rises from a gap's top right corner, above the hole where the gap's outline has to start.
post = [". . . . . .", "", ". . . . . .", "      |", *[". . . . . .", ""] * 3, ". . . . . ."]
ring = block(0, 0, 5, 5) - {(2, 2)}
for thread in [None, Thread(5, 0, 3)]:
    check_chart(post, ring, 1, thread, is_outlined=True)

# Each zigzag is a long side branch of the outline, and a thread has room for three.
zigzag = [". . .", " \\ / ", ". . .", "     ", ". . ."]
check_shape(zigzag, "rectangle", 80, 60, None, Thread(32, 15, 80), is_outlined=True)

# These long pieces cross so many others that they use up the map's list of colors.
trellis = [". . .", " X   ", ". . .", "   X ", ". . ."]
check_shape(trellis, "rectangle", 100, 100, None, Thread(14, 15, 50), is_outlined=True)
