# Notes

## Open questions
- **Is a part always one thread, however long?** The spec gives each part a thread and doesn't
  mention a thread's length, so a part is never split. A large one takes more thread than anyone
  would cut at once.
- **Do two diagonals that cross in a square touch?** Here they don't. The needle can only change
  lines at a hole, so a lone cross is two parts.

## Rules that must always hold
1. The back looks like the front: every stitch is sewn exactly once on each side, and no thread
   lies anywhere else.
2. The needle changes sides at every hole, never jumps, and comes home to where it started.
3. Stitches that are joined share one thread, and stitches that aren't never do.
4. No stitch goes missing. Each is in one journey or in one listed dropped part, and a part is
   dropped only if it has fewer stitches than I chose.
5. The pattern is my motif, repeated over all of my region, and nothing sticks out of it.
6. If I follow a diagram's numbers, I sew the pattern in the picture.
