# Reviews

## 2027-01-07, after `--outline`

**No bug found.**

Tried, on the built program:
- 1,187 new random charts of up to 45x45, with islands and gaps, most with `--outline`,
  `--thread` or both. All matched the model in test/follow.py. 763 straight lines each took the
  fewest threads.
- 492 random motifs with `--outline` and threads of up to 10,000 cm, on some 40,000 squares, and
  about 30 runs at up to the size limit. None panicked, and the slowest took 31 seconds.
- Options in other orders and spellings, and numbers at and past their limits. Charts with a
  byte-order mark, CRLF, tabs or UTF-16, and charts that were cut short, doubled, piped or linked.
- Six runs at once in one folder, a kill, a failed write, a full standard output, a folder behind a
  link, and pictures that were cut short, copied or replaced by a link.
- Two maps and a piece's diagram, by eye in Chromium. A power cut and a disk that ignores case
  weren't tried.

### For the owner to decide

README.md or NOTES.md allows each of these. The first two come from the open question in NOTES.md.

1. **The outline isn't sewn last where the motif touches it,** as in all three README examples.
   `examples/lattice.motif --shape heart:48x42 -m 4 --outline --count 14 --thread 50` gives 15
   journeys. The outline's 190 stitches are spread over 13 of them, starting with journey 1, and
   nothing in a diagram tells them from the motif's. Should the outline have threads of its own?
2. **`--outline` brings back the scraps that `--min-stitches` dropped.** A scrap that's left by
   trimming ends on the edge, so it's joined to the outline. `examples/stars.motif --region
   examples/acorn.region -m 4` drops four scraps of 2 or 3 stitches. With `--outline` it drops none,
   and they're all sewn. Should scraps be dropped before the outline is added?
3. **Stripes inside an outline take many half-empty threads.** With the motif of one `|` (three
   lines: `. .`, `|`, `. .`), `--shape rectangle:40x30 --outline --count 14 --thread 50` gives 20
   journeys, 8 of them under 30 stitches, where a thread holds 96 and the total length would fit
   14. With `rectangle:200x200 --count 32 --thread 200` it's 127 threads for the length of 36. Is
   that too many ends to hide?
4. **Diagonal stripes inside an outline can fill gigabytes.** With the motif of one `\`, `--shape
   rectangle:1000x500 --count 32 --thread 100` saves 0.35 GB in 2 seconds. With `--outline` it saves
   3.0 GB in 20 seconds, which is twice the largest size that README.md gives. Each long, thin
   piece's diagram shows all the earlier work in the rectangle around it. Is a warning enough?
