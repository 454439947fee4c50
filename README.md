# Reversible Blackwork Journeys

Repeats a small line motif across a shape, and plans needle routes that look the same on both sides.
Each connected part is one *journey*, with its own thread. The needle sews every other stitch on the
way out, finishes side branches as it passes them, and fills the gaps coming home.

## Running it

    stet build -o tmp/blackwork
    tmp/blackwork examples/lattice.motif --shape heart:48x42 --min-stitches 4 --out tmp/heart
    tmp/blackwork examples/stars.motif --region examples/acorn.region --out tmp/acorn
    tmp/blackwork examples/vine.motif --shape rectangle:16x6 --out tmp/border

`--shape` takes `rectangle`, `oval`, `diamond` or `heart`, with a size in squares of fabric. Parts
with fewer stitches than `--min-stitches` are dropped. The first example prints:

    991 stitches in 1 journey, 2 parts dropped
    Journey 1: 991 stitches, from hole (26,3)
    Dropped: 1 stitch at (2,16)-(2,17)
    Dropped: 1 stitch at (46,16)-(46,17)

Holes are (column,row), from (0,0) at the top left. These pictures go in the `--out` folder, in
place of any from an earlier run:

| File | What it shows |
|-|-|
| pattern.svg | The finished work |
| map.svg | Each journey in color, with its number where it starts. Dropped parts are dotted |
| journey-001.svg, … | One journey, with a panel for the way out and one for the way home |

To sew a journey, come up at the tail of each numbered arrow in turn, and go down at its tip. After
the last, cross the back to the hole where you began. A diagram grows with its part, so zoom in on a
large one.

The exit code is 2 for a mistake in the command or a chart, and 1 if the output can't be written. A
million stitches take about 6 seconds and 1.4 GB of memory.

## Drawing your own

A **motif** is one repeat. Draw its holes as `.` (or `o` or `+`) on every other line and column, and
its stitches between them as `-`, `|`, `/`, `\` or `X`. Its last column of holes is the first column
of the next repeat, and likewise for rows. This one is 4 squares by 2:

    . . . . .
     \  |  /
    . .-.-. .
        |
    . . . . .

A **region** has a `#` for each square to fill, and `.` or a space for the others. One repeat is
centered on the region, and a stitch is kept if it crosses a filled square or runs along its side.

## How far it can be trusted

**Proved,** of every plan that's made:
- Given the motif and the region as they were read, the pattern has just those stitches of the
  repeated motif that fit in the region.
- Each of those is either covered exactly once on the front and once on the back, or is in exactly
  one dropped part. No thread lies anywhere else.
- Each journey is one unbroken thread that changes sides at every hole, never skips a hole, and ends
  where it began.
- Stitches that share a hole are never split between journeys or dropped parts. Every dropped part
  is below the chosen count, and no journey is.

**Checked on every run:** that the order chosen for a part's stitches can be followed, and has each
of them once. If it didn't, the program would stop before it saved anything.

**Only tested:** that this check always passes; reading charts and making shapes; which passes count
as side branches; the printed list, the pictures, and the handling of the folder. test/follow.py
sews 150 random patterns from their saved diagrams, and compares both sides with a model of its own.
