#!/usr/bin/env python3
"""Checks that whatever is meant to be dotted or dashed can be, in the largest pictures.

Chromium draws a path solid if it would have over a million dashes. This counts them in every path
that the built program, $PROGRAM, draws with a dash pattern of its own or of a group around it.
"""
import math
import re
import xml.etree.ElementTree as ElementTree

from charts import DENSEST, SLOPE
from program import OUT, run

MOST_DASHES = 1_000_000
LINE = re.compile(r"M(\d+) (\d+)([LHh])(\d+) ?(\d*)")


def length(path):
    assert not LINE.sub("", path), "this path has more than straight lines"
    return sum(
        int(to_x) if way == "h" else math.hypot(int(to_x) - int(x), int(to_y or y) - int(y))
        for x, y, way, to_x, to_y in LINE.findall(path)
    )


def dash_counts(element, pattern=None):
    pattern = element.get("stroke-dasharray", pattern)
    if pattern and not element.tag.endswith("}g"):
        dash, gap = map(int, pattern.split())
        yield length(element.get("d")) / (dash + gap)
    for child in element:
        yield from dash_counts(child, pattern)


def check(motif, size, least):
    print(motif, size, least, flush=True)
    run(motif, "-s", f"rectangle:{size}", "-m", least)
    most = {p.name: max(dash_counts(ElementTree.parse(p).getroot())) for p in OUT.iterdir()}
    assert max(most.values()) <= MOST_DASHES, f"a path has too many dashes: {most}"


# These have the most holes that a region can, and half a million small parts.
check(SLOPE, "500000x1", 2)
check(SLOPE, "1x500000", 2)

# This is one part of two million stitches, and the next has a diagram.
check(DENSEST, "1000x500", 10_000_000)
check(DENSEST, "100x100", 1)
