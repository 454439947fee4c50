"""Writes charts in the working folder, and runs the built program, $PROGRAM, on them."""
import os
import subprocess
from pathlib import Path

# The folder for the pictures. Each run replaces the last one's.
OUT = Path("out")


def region_options(squares):
    """Writes a chart of the squares, and returns the options that name it."""
    width, height = (max(square[axis] for square in squares) + 1 for axis in [0, 1])
    rows = ("".join(".#"[(x, y) in squares] for x in range(width)) for y in range(height))
    Path("region").write_text("\n".join(rows))
    return ["-r", "region"]


def run(motif, *options):
    """`motif` has the lines of a chart. Returns the lines that the program prints."""
    Path("motif").write_text("\n".join(motif))
    command = [os.environ["PROGRAM"], "motif", *map(str, options), "-o", OUT]
    return subprocess.check_output(command, text=True).splitlines()
