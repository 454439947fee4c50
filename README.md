# Reversible Blackwork Journeys

Blackwork is a kind of embroidery that fills a shape with a small, repeating motif of short lines,
which run between the holes of an evenly woven fabric. It's *reversible* when the back looks just
like the front, as a cuff or a bookmark needs. To get that, you sew every other stitch on the way
out along a line, and fill the gaps on the way home. A branching pattern makes this a puzzle, since
each side branch has to be finished as you pass it.

This program solves that puzzle. You give it a motif and a shape to fill. It repeats and trims the
motif, finds the *parts* whose stitches are joined, and plans a *journey* for each: a route out and
home with one thread. It prints a list of the journeys, and draws a numbered diagram of each.

## Your first pattern

A motif is a text file that draws one repeat. The dots are holes, and each mark between two of them
is a stitch. This is examples/lattice.motif:

    . . . . . . .
     \    |    /
    . .-. . .-. .
      |\ / \ /|
    . . . . . . .
       /     \
    .-. . . . .-.
       \     /
    . . . . . . .
      |/ \ / \|
    . .-. . .-. .
     /    |    \
    . . . . . . .

From this folder, build the program, and fill a heart of 48 squares by 42 with that motif. Trimming
can leave scraps at the edge, so this drops any part with fewer than 4 stitches.

    stet build -o tmp/blackwork
    tmp/blackwork examples/lattice.motif --shape heart:48x42 --min-stitches 4 --out tmp/heart

The program prints:

    991 stitches in 1 journey, 2 parts dropped
    Journey 1: 991 stitches, from hole (26,3)
    Dropped: 1 stitch at (2,16)-(2,17)
    Dropped: 1 stitch at (46,16)-(46,17)

Holes are (column,row), from (0,0) at the top left. A dropped part is listed by one of its stitches,
and the map shows the rest. These pictures go in the `--out` folder, in place of an earlier run's.

| File | What it shows |
|-|-|
| pattern.svg | The finished work |
| map.svg | Each journey in color, with its number where it starts. Dropped parts are dotted |
| journey-001.svg, … | One journey, with a panel for the way out and one for the way home |

On the map, any two journeys that share a hole or cross in a square have different colors.

To sew a journey, come up at the tail of each numbered arrow in turn, and go down at its tip. After
the last, cross the back to the hole where you began. A diagram grows with its part, so zoom in on a
large one.

## Drawing your own

Draw a **motif** with its holes as `.` (or `o` or `+`) on every other line and column, and its
stitches between them as `-`, `|`, `/`, `\` or `X` (or `x`). A stitch joins two neighboring holes,
so a longer line is several. The last column of holes is the first column of the next repeat, and
likewise for rows. This motif is 4 squares by 2:

    . . . . .
     \  |  /
    . .-.-. .
        |
    . . . . .

The **region** is the fabric that you fill. `--shape` takes `rectangle`, `oval`, `diamond` or
`heart`, with a size in squares. For any other region, give `--region` a chart that has a `#` for
each square to fill, and `.` or a space for the others. Here is one of each:

    tmp/blackwork examples/vine.motif --shape rectangle:16x6 --out tmp/border
    tmp/blackwork examples/stars.motif --region examples/acorn.region --out tmp/acorn

One repeat is centered on the region, and a stitch is kept if it crosses a filled square or runs
along its side.

## Sewing an outline

The pictures shade that acorn, but on cloth it's only stars. `--outline` sews a line around a
shape or a region chart:

    tmp/blackwork examples/stars.motif --region examples/acorn.region --outline --out tmp/acorn

That prints 23 journeys of stars, and then:

    Journey 24: 274 stitches, from hole (13,0)

The outline has a straight stitch along each side of a filled square that has no filled square
beyond it, so it follows every step of the edge, and goes around each island and each gap. Outlines
come after the other journeys, in the reading order of their top holes, and each starts at that
hole. `--min-stitches` never drops one, and you get one even where none of the motif fits.

**Whatever touches an outline is sewn with it,** since stitches that are joined share a thread. So
journey 24 also has the stars that reach the acorn's edge, and a motif that's all joined up makes
one part with its outline, whose own stitches may then not be the last that you sew. Nothing in such
a part is dropped, and where the motif runs along the edge, that stitch is sewn and counted once.

## Planning for your thread

On 14-count fabric, the first example's heart takes 4.45 m of thread, which is too much to sew with
at once. This plans it for threads of 50 cm:

    tmp/blackwork examples/lattice.motif --shape heart:48x42 --min-stitches 4 \
      --count 14 --thread 50 --out tmp/heart

This prints:

    991 stitches in 13 journeys, 2 parts dropped
    Thread: 643 cm
    Journey 1: 61 stitches, from hole (9,0), 43 cm, piece 1 of 13
    Journey 2: 78 stitches, from hole (11,4), 50 cm, piece 2 of 13
    Journey 3: 78 stitches, from hole (15,6), 50 cm, piece 3 of 13
    Journey 4: 77 stitches, from hole (12,12), 50 cm, piece 4 of 13
    Journey 5: 78 stitches, from hole (19,14), 50 cm, piece 5 of 13
    Journey 6: 77 stitches, from hole (24,11), 50 cm, piece 6 of 13
    Journey 7: 77 stitches, from hole (10,21), 50 cm, piece 7 of 13
    Journey 8: 78 stitches, from hole (24,17), 50 cm, piece 8 of 13
    Journey 9: 78 stitches, from hole (32,7), 50 cm, piece 9 of 13
    Journey 10: 78 stitches, from hole (34,15), 50 cm, piece 10 of 13
    Journey 11: 77 stitches, from hole (18,30), 50 cm, piece 11 of 13
    Journey 12: 77 stitches, from hole (21,30), 50 cm, piece 12 of 13
    Journey 13: 77 stitches, from hole (40,9), 50 cm, piece 13 of 13
    Dropped: 1 stitch at (2,16)-(2,17)
    Dropped: 1 stitch at (46,16)-(46,17)

Any part that's too long, even an outline, is split into *pieces*. Each is a whole journey, out and
home. `--min-stitches` judges the whole part, so no piece is dropped. Sew a part's pieces in order:
the first starts at its top hole, or its outline's, and each of the others at a hole that you've
already sewn. A piece's diagram shows the earlier pieces around it as faint lilac lines. On the map,
the numbers of pieces that start at one hole are stacked there.

| Option | What it is | Whole numbers |
|-|-|-|
| `--count N` | Squares to the inch. By itself, it only adds the lengths | 1 to 100 |
| `--thread CM` | The longest thread that you'll cut | 1 to 10,000 |
| `--spare CM` | What each thread needs for its ends, the needle and the fabric's thickness, 15 by default | 0 to 100 |

`--thread` and `--spare` need `--count`. A thread that's too short for one diagonal stitch is
refused, and the message gives the shortest that would do.

A journey's length is its stitches on both sides, plus the spare, rounded up to a whole centimeter.

**Lengths ignore the fabric's thickness, so the spare has to cover it.** Each stitch takes the
thread through the cloth twice. On top of what you allow for the ends and the needle, a journey
needs:

    2 × its stitches × the thickness

That grows with the count and with the thread, since both put more stitches in a journey. So it
matters on fine fabric, and not only on thick. With `--count 32 --thread 100`, the heart has a
journey of 432 stitches. If the cloth is 0.3 mm thick, its 864 passes take 26 cm, and with the usual
spare of 15, the thread runs out. A spare of 40 serves:

    tmp/blackwork examples/lattice.motif --shape heart:48x42 --min-stitches 4 \
      --count 32 --thread 100 --spare 40 --out tmp/heart

Now no journey has over 310 stitches. They take 19 cm for the thickness, which leaves 21 for the
ends and the needle.

A part's length *calls for* a number of threads: the length of its stitches on both sides, divided
by the thread less the spare, rounded up. No part takes more than twice that, and most take little
more than once. Stripes inside the outline of rectangle:200x200, with `--count 32 --thread 200`,
call for 35 threads and take 37.

## Large patterns

Without `--thread`, a part is one thread however long it is. Its diagram is one file, and a browser
may not open a huge one. Chromium opened a diagram of 110,000 stitches, but not one of 500,000.

A region's width times its height may be 500,000 squares at most, so 1000x500 is allowed and
1001x500 isn't. For a shape that's the size given, and for a chart it's the smallest rectangle
around the filled squares. A larger one is refused with exit code 2, before the folder is touched.

The densest motif has all four sides and both diagonals of every square. At the limit, it took:

| Shape | Stitches | Time | Memory | Pictures |
|-|-|-|-|-|
| rectangle:1000x500 | 2,001,500 | 9 seconds | 2.9 GB | 1.0 GB |
| rectangle:1x500000 | 2,500,001 | 11 seconds | 3.9 GB | 1.4 GB |

A sparse motif can take longer, since each journey is a file: 250,000 of them took 15 to 50 seconds.
With `--count 14 --thread 50`, the densest motif takes about as long as above, in under 0.7 GB, and
the lattice on rectangle:1000x500 takes 2 seconds for its 5,018 journeys. `--outline` adds nothing
to the densest motif, which has those stitches already. The thread's length makes little difference
to the time that splitting takes.

**Long, thin pieces have large diagrams, and can fill your disk.** A piece's diagram shows all the
earlier work in the rectangle around it, and a long diagonal band has a very large rectangle. Slopes
(a motif of one `\`) with `--shape rectangle:1000x500 --outline --count 32 --thread 100` save 3.0 GB
in 16 seconds, for 1,465 journeys. Without `--outline`, the bands aren't joined, and they save
0.4 GB. Other bands can take more: a trellis of crossing diagonals, in the same outline with
`--thread 200`, saved 4.8 GB.

## Your own files, and runs that fail

A run only removes a picture that's byte for byte as some run saved it under that name, which it
tells by a checksum on the picture's last line. You can copy or move the whole folder. If anything
else there is named like a picture, such as an edited, renamed or empty file, a link or a folder,
the run names each one, changes nothing and exits with 2. Move them, or choose another folder. Files
with other names are left alone.

Pictures from an older version, which have no checksum, are refused too, and so is one that a power
cut damaged. Delete those by hand. After a kill or a full disk, just run the command again.

The exit code is 2 for a mistake in the command or a chart, or a file in the way, and 1 if the
output can't be written.

## How far it can be trusted

`stet prove` checks the proofs, which cover every input. `stet test --scripts` runs the tests, which
try only some.

### What's proved

**The pattern is the one that you asked for.**
- A motif has just the stitches that its chart draws, and a region just the squares that its chart
  marks, less the margins. A chart is accepted just if it's drawn as above and has a stitch or a
  square. A motif also has to be at least one square each way, and a region within the size limit.
- No region that's made from a shape is over that limit either.
- A rectangle, an oval or a diamond has just the squares whose centers are in it. Every shape, even
  a heart, is the same on the left and the right.
- The region is filled with just those stitches of the repeated motif that fit in it.
- The outline has just those sides of filled squares that have no filled square beyond them. It
  never sticks out of the region, cuts a corner or has a loose end.

**The work is reversible, and nothing goes missing.**
- Every pattern gets a plan. Planning always ends, and never panics.
- Each stitch of the pattern and its outline is either covered exactly once on the front and once on
  the back, or is in exactly one dropped part. No thread lies anywhere else.
- A part is dropped just if it has fewer stitches than `--min-stitches`, and has no outline.
- Each part and each journey is connected, and stitches that share a hole are always in one part.
- Each journey is one unbroken thread that changes sides at every hole, never skips a hole, and ends
  where it began.

**Your thread is long enough, and you can sew the journeys in order.**
- A journey's length covers its stitches on both sides and the spare. A centimeter less wouldn't.
- A thread of 1 to 10,000 cm is accepted just if one diagonal stitch and the spare fit it.
- A part has just one journey, unless it's too long for `--thread`. No journey is too long for it.
- A part with an outline starts at that outline's top hole, and any other split part at its own, the
  leftmost if there are several. Each later piece starts at a hole that an earlier one has sewn.
- The parts with an outline come last, in the reading order of the holes that they start at.

**The arrows and the colors match the plan.**
- A journey's arrows are numbered from 1, at its start. Following them covers each of its stitches
  once on each side, and nothing else. The dashes are the thread that this leaves on the back, and
  what's "already sewn" on the way home is what the way out's arrows sewed.
- Journeys that share a hole or cross in a square get different places in the map's list of colors.

**A run is careful with your folder.**
- It removes a file only after the checksum test has passed for that name.
- It never writes over a file, since saving fails if the name is taken.
- If it's refused for a file in its way, it has removed nothing and saved nothing.

The proofs begin at a chart's text or a shape's name and size, and end at lengths, and at lists of
arrows, dashes, stitches and colors. Only planning and numbering the arrows are proved never to
panic. For the other steps, what's proved is that any answer is right. The proofs take the fabric to
be flat, and assume that memory doesn't run out and that Stet's library does what it says. No rule
rests on a check at run time: each route is still checked, but that's proved to pass.

### What's only tested

- **The input.** The tests cover the command line, a heart's shape, and the wording and position of
  a chart's mistakes. They check that a shape within the limit is accepted, and that a refusal is
  quick and leaves the folder alone.
- **The routes.** They cover which route is chosen, which passes count as side branches, where the
  way home begins, and that an outline changes nothing about the parts that don't touch it.
- **The number of threads.** They check that no part takes more than twice the threads that it calls
  for, that no two pieces that share a hole would fit one thread, that a straight line takes the
  fewest, and that pieces are full and compact.
- **The output.** They cover the code that passes each step's answer to the next, the printed list
  with its numbers and order, and all that's drawn. That includes the map's colors, and that their
  list has none twice.
- **The folder.** They check that the checksum test tells your files from a run's, and which files
  are in the way. They try two runs at once, an edit during a run, a kill, a failing disk and a
  power cut.

Four scripts try the built program. test/follow.py sews each diagram by its numbers, for 450 random
region charts, 76 shapes and nine large patterns, and compares all that's printed and drawn with a
model of its own. test/run.sh tries real files and the largest inputs. test/dashes.py checks that no
dotted path has over a million dots, past which Chromium would draw it solid. test/pace.py checks
that branching regions take at most four times as long with a long thread as with none. To try more
of those, and a 699x699 maze, run slow/pace.sh by hand.
