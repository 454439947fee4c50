"""Runs the program once, and holds all that it prints and draws to the model.

Each diagram is sewn by its numbers, as a stitcher would, and both sides of the fabric are checked.
"""
import os
import re
from collections import Counter
from fractions import Fraction

from charts import block
from model import (
    called_for, connected_parts, expected_edge, expected_pattern, fits, holes_of, is_in_shape,
    length, stitch, top_hole,
)
from pictures import (
    SVG, Fabric, box, check_layout, check_tags_apart, read_key, read_page, read_panel, read_shading,
    read_tag,
)
from program import OUT, region_options, run


def check_legs(way_out, way_home):
    """Side branches are finished on the way out, and the way home retraces the main line."""
    main, branch = [], []
    for a, b, leg in way_out:
        if leg == "main line":
            assert not branch, "the main line goes on before a side branch is finished"
            main.append((b, a, "filling the gaps"))
        else:
            assert leg == "side branch, there and back"
            if branch and branch[-1] == (b, a):
                branch.pop()
            else:
                branch.append((a, b))
    assert not branch and way_home == main[::-1]


def sew(name, title, earlier):
    """Follows a diagram's numbers. Returns the stitches that they sew, and the hole they start at."""
    page = read_page(name)
    panels, key = page.findall(SVG + "g[@transform]"), read_key(page)
    assert page.findtext(SVG + "title") == page.findtext(SVG + "text") == title
    assert [panel.findtext(SVG + "text") for panel in panels] == ["The way out", "The way home"]
    check_layout(page, panels)
    assert int(page.get("width")) >= 26 + 12 * len(title), "the heading may be cut off"

    arrows, dashes, rings, shown = [], [], set(), []
    for panel in panels:
        numbered, dashed, sewn, ring = read_panel(panel, key, earlier)
        assert sewn == Counter(stitch(a, b) for a, b, _ in arrows), "this isn't what's already sewn"
        arrows += [numbered[len(arrows) + 1 + i] for i in range(len(numbered))]
        dashes += dashed
        rings.add(ring)
        shown.append(len(numbered) + len(dashed))

    crossings = [(a[1], b[0]) for a, b in zip(arrows, arrows[1:] + arrows[:1])]
    front = Counter(stitch(tail, tip) for tail, tip, _ in arrows)
    back = Counter(stitch(*crossing) for crossing in crossings)
    assert front == back and set(front.values()) == {1}, "the sides differ"
    assert [(a, b) for a, b, _ in dashes] == crossings, "the dashes aren't the thread on the back"
    assert rings == {arrows[0][0]}, "the ring isn't at the start"
    passes = [one for pair in zip(arrows, dashes) for one in pair]
    check_legs(passes[: shown[0]], passes[shown[0] :])
    return frozenset(front), arrows[0][0]


def check_pattern(squares, kept):
    page = read_page("pattern.svg")
    check_layout(page, [page])
    assert read_shading(page) == squares
    (path,) = page.findall(f".//{SVG}path[@class='stitches']")
    assert Fabric(page).stitches(path) == Counter(s for part in kept for s in part)


def check_dots(dotted, fabric, dropped):
    """The dotted paths are just the dropped parts, in one color."""
    assert sum(map(fabric.stitches, dotted), Counter()) == Counter(s for p in dropped for s in p)
    assert len({path.get("stroke") for path in dotted}) <= 1


def check_stacks(tags, fabric, starts):
    """Each journey's number is at its start, below the earlier ones that start there."""
    stacks = {}
    for index, (tag, start) in enumerate(zip(tags, starts)):
        number, at = read_tag(tag)
        assert number == index + 1
        stacks.setdefault(start, []).append(at)
        _, top, _, bottom = box(tag[0])
        assert 21 < top and bottom <= fabric.ys[-1] + 44, "a number is on the ruler or off the page"

    for (column, row), stack in stacks.items():
        x, y = fabric.xs[column], fabric.ys[row]

        # A stack is centered on its hole, but four numbers on the top row hang lower.
        first = y - 14 if (row, len(stack)) == (0, 4) else y - 7 * (len(stack) - 1)
        expected = [(x, first + 14 * i) for i in range(len(stack))]
        assert stack == expected, "a number isn't at its start"


def check_colors(paths, tags, dotted, parts):
    """A journey and its number have one color, which nothing that it could be taken for has."""
    colors = [path.get("stroke") for path in paths]
    assert [tag[0].get("fill") for tag in tags] == colors, "a number isn't in its journey's color"
    assert set(colors).isdisjoint(path.get("stroke") for path in dotted), "a journey looks dropped"
    assert all(a != b for a, b in zip(colors, colors[1:])), "two journeys in a row have one color"
    met = set()
    for part, color in zip(parts, colors):
        middles = {((ax + bx) / 2, (ay + by) / 2) for (ax, ay), (bx, by) in part}
        colored = {(point, color) for point in holes_of(part) | middles}
        assert met.isdisjoint(colored), "journeys of one color share a hole or cross"
        met |= colored


def check_map(title, squares, journeys, dropped):
    """`journeys` has the stitches and the first hole of each diagram, in order."""
    page = read_page("map.svg")
    (group,) = page.findall(SVG + "g[@transform]")
    fabric = Fabric(group)
    assert page.findtext(SVG + "title") == page.findtext(SVG + "text") == title
    check_layout(page, [group])
    check_tags_apart(group)
    assert read_shading(group) == squares

    dotted = group.findall(f"{SVG}g[@stroke-dasharray]/{SVG}path")
    paths = group.findall(SVG + "path[@class='stitches']")
    tags = group.findall(SVG + "g[@stroke='none']")
    assert len(paths) == len(tags) == len(journeys)
    assert list(group)[len(group) - len(tags) :] == tags, "something is drawn over the numbers"
    for path, (part, _) in zip(paths, journeys):
        assert fabric.stitches(path) == Counter(part), "the map and a diagram differ"

    tags.sort(key=read_tag)
    check_dots(dotted, fabric, dropped)
    check_stacks(tags, fabric, [start for _, start in journeys])
    check_colors(paths, tags, dotted, [part for part, _ in journeys])


def counted(count, one, many):
    return f"{count:,} {one if count == 1 else many}"


def stitches(count):
    return counted(count, "stitch", "stitches")


def plan_options(thread, is_outlined):
    options = ["--outline"] if is_outlined else []
    if thread:
        options += ["--count", thread.count]
        options += ["--spare", thread.spare] if thread.spare != 15 else []
        options += ["--thread", thread.cm] if thread.cm else []
    return options


def sew_part(part, edge, lines, journeys, thread):
    """Sews the next journeys until the part is done, and adds them to `journeys`."""
    pieces, done = [], set()
    while done != part:
        number = len(journeys) + len(pieces) + 1
        sewn, start = sew(f"journey-{number:03}.svg", lines[number - 1], done)
        assert sewn <= part and done.isdisjoint(sewn), f"journey {number} isn't the part's next"
        assert fits(sewn, thread), f"journey {number} needs more thread than is cut"
        assert not done or start in holes_of(done), f"journey {number} starts on bare fabric"
        pieces.append((sewn, start))
        done |= sewn

    assert (len(pieces) == 1) == fits(part, thread)
    assert len(pieces) == 1 or len(pieces) <= 2 * called_for(part, thread), "threads are wasted"
    if len(pieces) > 1 or part & edge:
        assert pieces[0][1] == top_hole(part & edge or part)
    at = {}
    for place, (sewn, (x, y)) in enumerate(pieces, 1):
        line = f"Journey {len(journeys) + 1}: {stitches(len(sewn))}, from hole ({x},{y})"
        line += f", {length(sewn, thread):,} cm" if thread else ""
        line += f", piece {place:,} of {len(pieces):,}" if len(pieces) > 1 else ""
        assert lines[len(journeys)] == line
        journeys.append((sewn, (x, y)))
        for neighbor in {other for hole in holes_of(sewn) for other in at.get(hole, [])}:
            assert not fits(sewn | neighbor, thread), f"{line}: this could share a thread"
        for hole in holes_of(sewn):
            at.setdefault(hole, []).append(sewn)


def check_output(lines, pattern, squares, least, thread, is_outlined):
    edge = expected_edge(squares) if is_outlined else set()
    parts = connected_parts(pattern | edge)
    parts.sort(key=lambda part: (bool(part & edge), top_hole(part & edge or part)[::-1]))
    kept = [part for part in parts if len(part) >= least or part & edge]
    dropped = [part for part in parts if len(part) < least and not part & edge]
    total = lines.pop(1) if thread else None
    journeys = []
    for part in kept:
        sew_part(part, edge, lines[1:], journeys, thread)

    assert len(lines) == 1 + len(journeys) + len(dropped)
    assert lines[0] == "{} in {}, {} dropped".format(
        stitches(sum(map(len, kept))),
        counted(len(journeys), "journey", "journeys"),
        counted(len(dropped), "part", "parts"),
    )

    if thread:
        assert total == f"Thread: {sum(length(sewn, thread) for sewn, _ in journeys):,} cm"

    names = [f"journey-{index + 1:03}.svg" for index in range(len(journeys))]
    assert set(os.listdir(OUT)) == {"map.svg", "pattern.svg", *names}
    for part, line in zip(dropped, lines[1 + len(journeys) :]):
        ax, ay, bx, by = map(int, re.findall(r"\d+", line)[-4:])
        assert stitch((ax, ay), (bx, by)) in part, f"{line}: this isn't the next small part"
        assert line == f"Dropped: {stitches(len(part))} at ({ax},{ay})-({bx},{by})"

    check_pattern(squares, kept)
    check_map(lines[0], squares, journeys, dropped)


def check_chart(motif, squares, least, thread=None, is_outlined=False):
    left, top = min(x for x, _ in squares), min(y for _, y in squares)
    right, bottom = max(x for x, _ in squares), max(y for _, y in squares)
    lines = run(motif, *region_options(squares), "-m", least, *plan_options(thread, is_outlined))
    trimmed = {(x - left, y - top) for x, y in squares}
    pattern = expected_pattern(motif, trimmed, right - left + 1, bottom - top + 1)
    check_output(lines, pattern, trimmed, least, thread, is_outlined)


def check_shape(motif, kind, width, height, least, thread=None, is_outlined=False):
    """Leaves out --min-stitches if `least` is None."""
    options = [] if least is None else ["--min-stitches", least]
    options += plan_options(thread, is_outlined)
    lines = run(motif, "--shape", f"{kind}:{width}x{height}", *options)
    squares = read_shading(read_page("pattern.svg"))
    everywhere = block(0, 0, width, height)
    assert squares and squares <= everywhere
    for x, y in everywhere:
        center = Fraction(2 * x + 1, width) - 1, Fraction(2 * y + 1, height) - 1
        assert is_in_shape(kind, *center) in [None, (x, y) in squares], f"square {x},{y} is wrong"
    pattern = expected_pattern(motif, squares, width, height)
    check_output(lines, pattern, squares, least or 0, thread, is_outlined)
