# Reviews

## 2027-01-07, after `--outline`

**No bug found.**

Tried, on the built program:
- 1,187 new random charts of up to 45x45, with islands and gaps, most with `--outline`,
  `--thread` or both. All matched the model in test/follow.py. 763 straight lines each took the
  fewest threads.
- 492 random motifs with `--outline` and threads of up to 10,000 cm, on some 40,000 squares, and
  about 30 runs at up to the size limit. None panicked, and the slowest took 31 seconds.
- Options in other orders and spellings, and numbers at and past their limits. Charts with a
  byte-order mark, CRLF, tabs or UTF-16, and charts that were cut short, doubled, piped or linked.
- Six runs at once in one folder, a kill, a failed write, a full standard output, a folder behind a
  link, and pictures that were cut short, copied or replaced by a link.
- Two maps and a piece's diagram, by eye in Chromium. A power cut and a disk that ignores case
  weren't tried.

### For the owner to decide

README.md or NOTES.md allows each of these. The first two come from the open question in NOTES.md.

1. **The outline isn't sewn last where the motif touches it,** as in all three README examples.
   `examples/lattice.motif --shape heart:48x42 -m 4 --outline --count 14 --thread 50` gives 15
   journeys. The outline's 190 stitches are spread over 13 of them, starting with journey 1, and
   nothing in a diagram tells them from the motif's. Should the outline have threads of its own?
2. **`--outline` brings back the scraps that `--min-stitches` dropped.** A scrap that's left by
   trimming ends on the edge, so it's joined to the outline. `examples/stars.motif --region
   examples/acorn.region -m 4` drops four scraps of 2 or 3 stitches. With `--outline` it drops none,
   and they're all sewn. Should scraps be dropped before the outline is added?
3. **Stripes inside an outline take many half-empty threads.** With the motif of one `|` (three
   lines: `. .`, `|`, `. .`), `--shape rectangle:40x30 --outline --count 14 --thread 50` gives 20
   journeys, 8 of them under 30 stitches, where a thread holds 96 and the total length would fit
   14. With `rectangle:200x200 --count 32 --thread 200` it's 127 threads for the length of 36. Is
   that too many ends to hide?
4. **Diagonal stripes inside an outline can fill gigabytes.** With the motif of one `\`, `--shape
   rectangle:1000x500 --count 32 --thread 100` saves 0.35 GB in 2 seconds. With `--outline` it saves
   3.0 GB in 20 seconds, which is twice the largest size that README.md gives. Each long, thin
   piece's diagram shows all the earlier work in the rectangle around it. Is a warning enough?

## 2027-01-07, a second look, where the first didn't go

**No bug found.**

Tried, on the built program:
- 495 random plans without `--outline`, against a build from before that option, and the 249
  without `--count` against one from before threads. All that's printed and drawn was the same,
  byte for byte, and each build replaced the others' pictures.
- 1,224 runs over an older plan, each with one call to the disk made to fail, or killed at that
  call. None mixed two plans or lost a file of mine, and running again mended each. With errors like
  those of a disk that has no hard links or can't sync a folder, it still saves. If the folder can't
  be locked, it exits with 1.
- Pictures that were hard-linked, zeroed as by a power cut, or given CRLF. Names that aren't UTF-8,
  one plan's folder inside another's, and the list sent into the folder.
- The outline of every heart, oval and diamond up to 40x40. Each was one journey.
- The three example motifs in 270 plans with threads of 45 to 60 cm. No piece had under 10 stitches.
- Mazes, spirals, combs and forks at up to the size limit, 300 random motifs on long borders, a
  motif of 1000x500 squares, and a plan of 500,750 journeys. None panicked. See 3 for the slowest.
- In Chromium, three maps and two patterns at the size limit. All opened, the slowest in 53 seconds.
  A real power cut and a disk that ignores case still weren't tried.

### For the owner to decide

The four questions above are still open. These are new.

1. **Pieces that cross can have one color on the map.** With the motif of one `X` (three lines:
   `. .`, ` X`, `. .`), `--shape rectangle:24x16 --count 14 --thread 50` gives two interwoven parts
   of six pieces each. Journeys 1 and 7 are both blue in the top left corner, 4 and 10 both purple
   in the bottom left, and so on, so each pair looks like one patch. The diagrams are right. README.md
   says that "pieces that touch have different colors", but the ticket asked that only of pieces
   that share a hole, and these don't. Should crossing count too?
2. **On fine fabric, the cloth's thickness can take more than the whole spare.**
   `examples/lattice.motif --shape heart:48x42 -m 4 --count 32 --thread 100` gives journey 3 as 432
   stitches and 100 cm. That's 864 passes through the cloth. If it's 0.3 mm thick, they take 26 cm,
   and the spare is 15, so the thread runs out on the way home. This is arithmetic, and wasn't sewn.
   Lengths ignore thickness as you asked, but README.md warns only of thick fabric, and the loss
   grows with the count and the thread's length. Should it say so, or should lengths allow for it?
3. **Splitting a branching region for a very long thread can take over a minute.** Take the motif
   `.-.`, `|X`, `. .`, and the region that this prints:

       python3 -c "print('#'*40000, ' '*20000+'#', *[' '*20000+'#'*15000]*10, sep='\n')"

   With `--count 100 --thread 10000` it takes 85 seconds, against 5 with `--thread 200` or with no
   thread. A 699x699 maze took 63 seconds with `--count 14 --thread 10000`, and 7 with `--count 32
   --thread 200`. No run with a thread of up to 10 m was slowed like that, and nobody cuts 100 m, so
   I don't count it as a bug. Is it worth mending, or lowering the limit on `--thread`?
