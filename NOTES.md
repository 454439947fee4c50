# Notes

## Open questions
None.

## Rules that must always hold
1. The back looks like the front: every stitch is sewn exactly once on each side, and no thread
   lies anywhere else.
2. The needle changes sides at every hole, never jumps, and comes home to where it started.
3. Stitches that are joined share one thread, unless their part is too long for the thread that I
   cut. Stitches that aren't joined never do.
4. No stitch goes missing. Each is in one journey or in one listed dropped part, and a part is
   dropped only if the whole of it has fewer stitches than I chose. A piece is never dropped.
5. The pattern is my motif, repeated over all of my region, with its outline if I ask for one, and
   nothing sticks out of it.
6. If I follow a diagram's numbers, I sew the pattern in the picture.
7. No run ever removes or changes a file that I made or edited.
8. A refused run leaves my folder just as it was.
9. A folder never holds pictures from two different plans.
10. No journey needs more thread than I said I'd cut, or more than its line says.
11. Splitting never changes the finished work: the same stitches are sewn, once on each side.
12. If I sew a part's pieces in order, each after the first starts on work that I've already done.
13. With `--outline`, the whole edge of my region gets sewn, whatever `--min-stitches` says.
14. No part takes more than twice the threads that its length calls for: the length of its stitches
    on both sides, divided by the thread less the spare, rounded up.
15. On the map, journeys that share a hole or cross never have the same color.

## Other rules
- A stitch joins two neighboring holes, straight or diagonally. A longer line is several stitches.
- Diagonals that only cross don't join, so a lone cross is two parts.
- Without `--min-stitches`, nothing is dropped. A plan with no journeys left still succeeds.
- A region chart's empty margins are cut off, so its holes are counted from its filled squares.
- A square is in a shape if its center is. A repeat that can't be centered exactly is half a square
  up or to the left.
- Parts are listed in the reading order of their top holes, the leftmost if there are several, and a
  part's pieces are numbered together. Its first piece starts at that hole. A part that isn't split
  may start at another.
- An outline and all that touches it are one part, so its own stitches needn't be sewn last.
- Parts with an outline come after the others, and are ordered and started by the outline's top
  hole, whether they're split or not. That holds even if a motif that's joined to a gap's outline
  reaches higher. If a part has several outlines, the first one counts.
- A stitch that's in both the motif and the outline is sewn and counted once.
- Outlines that meet at a corner are joined, so they're one part.
- `--min-stitches` drops nothing that's joined to an outline. `--thread` splits an outline as it
  does any part.
- Counts, lengths and pieces' numbers have commas, as in "piece 1,199 of 4,900". A journey's own
  number has none, as in "Journey 1200".
- No two pieces that share a hole would fit one thread together, and a straight line takes the
  fewest threads possible. Other parts may take more than the fewest. The same input always gives
  the same split.
- A split prefers full, compact patches. It leaves a thread partly unused sooner than cut off a
  twig or leave a scrap for the end, but a small piece is still possible.
- On the map, the numbers of journeys that start at one hole are stacked there, lowest on top. No
  piece is teal, which is too like the blue and the green, and a teal journey never crosses those.
- A piece's diagram takes in up to one more square on each side, to show the earlier work that it
  joins. It never shows later pieces or other parts.
- A route prefers to go straight, and to take the shorter ways first at a fork. Neither is promised,
  nor are the fewest side branches: in a part with loops, a side branch can be longer than the rest
  of the main line. The same input always gives the same route.
- A file is named like a picture only if a run could have given it just that name, so journey-1.svg
  isn't. Map.svg is only on a disk that ignores case. One that can't be read is refused too.
- Runs that share a folder take turns. If I edit a picture or take its name while a run is saving,
  the run stops with 1 and keeps my file. Only an edit in the instant between its last look at an
  old picture and that picture's removal goes unseen.
- The old pictures are removed first, so a run that's cut short may leave only some pictures, or
  none. A kill may also leave a hidden, half-written file, which stays until that picture is saved
  again.
- Squares and margins widen for long numbers, so that none hides another or runs off the page.
- If memory runs out, the exit code is 102, unless the system kills the run first.
