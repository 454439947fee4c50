"""Reads the program's SVG back as holes, stitches and arrows, and checks that it's legible."""
import math
import re
import xml.etree.ElementTree as ElementTree
from collections import Counter

from model import holes_of, stitch
from program import OUT

SVG = "{http://www.w3.org/2000/svg}"
WIDEST_DIGIT = 6.4  # This is a ruler's digit in DejaVu Sans, the widest of the usual fonts.
EARLIER = "earlier pieces of this part"


def read_page(name):
    return ElementTree.parse(OUT / name).getroot()


def numbers(text):
    return [int(number) for number in re.findall(r"-?\d+", text)]


class Fabric:
    """The holes that are drawn in a group, named by its rulers, or from (0,0) if it has none."""

    def __init__(self, group):
        dots = group.find(SVG + "path[@stroke-dasharray]")
        self.scale = numbers(dots.get("stroke-dasharray"))[1]
        rows = numbers(dots.get("d"))
        self.xs, self.ys = range(rows[0], rows[2], self.scale), rows[1::3]
        assert self.ys == list(range(self.ys[0], self.ys[-1] + 1, self.scale))
        ticks = group.findall(f"{SVG}g[@font-size]/{SVG}text")
        above = [t for t in ticks if t.get("text-anchor") == "middle"]
        beside = [t for t in ticks if t.get("text-anchor") == "end"]
        for t in beside:
            assert int(t.get("x")) >= WIDEST_DIGIT * len(t.text), "a row's number is cut off"
        (left,) = {int(t.text) - self.xs.index(int(t.get("x"))) for t in above} or {0}
        (top,) = {int(t.text) - self.ys.index(int(t.get("y")) - 4) for t in beside} or {0}
        self.columns = {x: left + i for i, x in enumerate(self.xs)}
        self.rows = {y: top + i for i, y in enumerate(self.ys)}

    def hole(self, x, y):
        return self.columns[int(x)], self.rows[int(y)]

    def lines(self, path):
        assert re.fullmatch(r"(M\d+ \d+L\d+ \d+)*", path.get("d"))
        drawn = numbers(path.get("d"))
        holes = list(map(self.hole, drawn[::2], drawn[1::2]))
        return list(zip(holes[::2], holes[1::2]))

    def stitches(self, path):
        return Counter(stitch(*line) for line in self.lines(path))


def box(rect, dx=0, dy=0):
    x, y = int(rect.get("x", 0)) + dx, int(rect.get("y", 0)) + dy
    return x, y, x + int(rect.get("width")), y + int(rect.get("height"))


def overlap(a, b):
    return a[0] < b[2] and b[0] < a[2] and a[1] < b[3] and b[1] < a[3]


def check_layout(page, groups):
    """Each group's cloth is all on the page, and none lies on another."""
    _, _, width, height = numbers(page.get("viewBox"))
    cloths = [box(g.find(SVG + "rect[@rx]"), *numbers(g.get("transform", "0 0"))) for g in groups]
    for i, cloth in enumerate(cloths):
        assert min(cloth) >= 0 and cloth[2] <= width and cloth[3] <= height, "the page is too small"
        assert not any(overlap(cloth, other) for other in cloths[:i]), "the panels overlap"


def check_tags_apart(group):
    """No number's tag lies on another's."""
    nearby = {}
    for rect in group.findall(f".//{SVG}g[@stroke='none']/{SVG}rect"):
        plate = box(rect)
        for cell in {(x // 64, y // 64) for x in plate[::2] for y in plate[1::2]}:
            others = nearby.setdefault(cell, [])
            assert not any(overlap(plate, other) for other in others), "one number hides another"
            others.append(plate)


def read_tag(tag):
    """Returns a tag's number, and the point that it marks."""
    text = tag.find(SVG + "text")
    return int(text.text), (int(text.get("x")), int(text.get("y")) - 4)


def read_key(page):
    """Returns what each color stands for."""
    key = page.find(SVG + "g[@font-size]")
    return {mark.get("stroke"): words.text for mark, words in zip(key[::2], key[1::2])}


def read_panel(panel, key, earlier):
    """Returns the arrows by their numbers, the dashes, what's already sewn, and the ring's hole."""
    fabric, arrows = Fabric(panel), {}
    check_tags_apart(panel)
    for arrow in panel.findall(f".//{SVG}g[@class='front']"):
        line, head, tag = arrow
        ax, ay, bx, by = numbers(line.get("d"))
        degrees = round(math.degrees(math.atan2(by - ay, bx - ax)))
        assert numbers(head.get("transform")) == [bx, by, degrees], "an arrow points wrongly"
        number, at = read_tag(tag)
        assert math.isclose(
            math.dist((ax, ay), at) + math.dist(at, (bx, by)), math.dist((ax, ay), (bx, by))
        ), "a number is off its stitch"
        assert at not in [(ax, ay), (bx, by)], "a number is on a hole"
        assert number not in arrows, "a number is used twice"
        arrows[number] = *fabric.lines(line)[0], key[arrow.get("stroke")]

    dashed = panel.findall(f"{SVG}g[@stroke-dasharray]/{SVG}g")
    assert dashed == panel.findall(f".//{SVG}g[@class='back']"), "only the back is dashed"
    dashes = [(*fabric.lines(dash[0])[0], key[dash.get("stroke")]) for dash in dashed]
    *faint, sewn = panel.findall(SVG + "path[@class='stitches']")
    assert key[sewn.get("stroke")] == "already sewn"
    (ring,) = panel.findall(SVG + "circle")
    start = fabric.hole(ring.get("cx"), ring.get("cy"))

    assert [key[path.get("stroke")] for path in faint] == ([EARLIER] if earlier else [])
    for path in faint:
        in_view = {(x, y) for x in fabric.columns.values() for y in fabric.rows.values()}
        shown = fabric.stitches(path)
        assert shown == Counter(s for s in earlier if s <= in_view), "this isn't the earlier work"
        assert start in holes_of(shown), "the work that the piece starts on isn't shown"
    return arrows, dashes, fabric.stitches(sewn), start


def read_shading(group):
    """Returns the squares that are shaded."""
    fabric, path = Fabric(group), group.find(SVG + "path[@fill-opacity]").get("d")
    run = rf"M(\d+) (\d+)v{fabric.scale}H(\d+)v-{fabric.scale}z"
    assert re.fullmatch(f"({run})*", path)
    ends = [(fabric.hole(x, y), fabric.hole(end, y)) for x, y, end in re.findall(run, path)]
    return {(x, y) for (left, y), (right, _) in ends for x in range(left, right)}
