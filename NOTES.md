# Notes

## Open questions
- **Is a part always one thread, however long?** The spec gives each part a thread and doesn't
  mention a thread's length, so a part is never split. A large one takes more thread than anyone
  would cut at once.
- **Do two diagonals that cross in a square touch?** Here they don't. The needle can only change
  lines at a hole, so a lone cross is two parts.

## Rules that must always hold
1. The back looks like the front: every stitch is sewn exactly once on each side, and no thread
   lies anywhere else.
2. The needle changes sides at every hole, never jumps, and comes home to where it started.
3. Stitches that are joined share one thread, and stitches that aren't never do.
4. No stitch goes missing. Each is in one journey or in one listed dropped part, and a part is
   dropped only if it has fewer stitches than I chose.
5. The pattern is my motif, repeated over all of my region, and nothing sticks out of it.
6. If I follow a diagram's numbers, I sew the pattern in the picture.

## Other rules
- A stitch joins two neighboring holes, straight or diagonally. A longer line is several stitches.
- Without `--min-stitches`, nothing is dropped. A plan with no journeys left still succeeds.
- A region chart's empty margins are cut off, so its holes are counted from its filled squares.
- A square is in a shape if its center is. A repeat that can't be centered exactly is half a square
  up or to the left.
- Journeys and dropped parts are listed in the reading order of their first holes.
- A route goes as straight as it can, and at a fork it takes the shorter ways first. It isn't
  promised to have the fewest side branches. The same input always gives the same route.
- Only files named exactly as the program names its pictures are removed from the folder. A run is
  refused if one of them is its own motif or region. Runs that share a folder take turns.
- A run that's cut short may leave some of its pictures unwritten, and is mended by running it again.
  A power cut soon after a run may lose or damage its pictures too. Neither mixes two runs' pictures.
- The map's squares get wider from 1,000 journeys on, so that no number hides another.
- A region has no size limit but memory. If that runs out, the exit code is 102.
