"""The charts that scripts share. A motif is a list of lines, and a region is a set of squares."""
from pathlib import Path

DENSEST = [".-.", "|X|", ".-."]
SLOPE = [". .", " \\", ". ."]
LATTICE = (Path(__file__).parent.parent / "examples/lattice.motif").read_text().splitlines()


def block(left, top, width, height):
    return {(x, y) for x in range(left, left + width) for y in range(top, top + height)}
