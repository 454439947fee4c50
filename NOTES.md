# Notes

## Open questions
None.

## Rules that must always hold
1. The back looks like the front: every stitch is sewn exactly once on each side, and no thread
   lies anywhere else. Splitting a part never changes that, or which stitches are sewn.
2. The needle changes sides at every hole, never jumps, and comes home to where it started.
3. Stitches that are joined share one thread, unless their part is too long for the thread that I
   cut. Stitches that aren't joined never do.
4. The pattern is my motif, repeated over all of my region, with the region's whole edge if I ask
   for an outline, and nothing sticks out of it.
5. No stitch goes missing. Each is in one journey or in one listed dropped part. A part is dropped
   only if the whole of it has fewer stitches than I chose, and never if it has an outline.
6. If I follow a diagram's numbers, I sew the pattern in the picture.
7. No journey needs more thread than I said I'd cut, or more than its line says.
8. If I sew a part's pieces in order, each after the first starts on work that I've already done.
9. No part takes more than twice the threads that its length calls for: the length of its stitches
   on both sides, divided by the thread less the spare, rounded up.
10. On the map, journeys that share a hole or cross never have the same color.
11. No run ever removes or changes a file that I made or edited.
12. A refused run leaves my folder just as it was.
13. A folder never holds pictures from two different plans.

## Other rules

### The pattern
- Diagonals that only cross don't join, so a lone cross is two parts. Outlines that meet at a corner
  do, so they're one.
- A region chart's holes are counted from its filled squares, and not from its empty margins.
- A heart, like the other shapes, has the squares whose centers are in it.
- A repeat that can't be centered exactly is half a square up or to the left.

### The plan
- Without `--min-stitches`, nothing is dropped. A plan with no journeys left still succeeds.
- Parts without an outline are listed in the reading order of their top holes, though one that isn't
  split may start at another hole. A part's pieces are numbered together.
- A part with several outlines is ordered and started by the first. A motif that's joined to an
  outline has no say in that, even if it reaches higher.
- A split prefers full, compact pieces. It leaves a thread partly unused sooner than cut off a twig
  or leave a scrap for the end, but neither the fewest threads nor a least size is promised.
- A route prefers to go straight, and to take the shorter ways first at a fork. Neither is promised,
  nor are the fewest side branches: in a part with loops, a side branch can be longer than the rest
  of the main line.
- The same input always gives the same split and the same routes.

### The list and the pictures
- Counts, lengths and pieces' numbers have commas, as in "piece 1,199 of 4,900". A journey's own
  number has none, as in "Journey 1200".
- In a stack of numbers on the map, the lowest is on top.
- On the map, no piece is teal, which is too like the blue and the green, and a teal journey never
  crosses those.
- A piece's diagram takes in up to one more square on each side, to show the earlier work that it
  joins. It never shows later pieces or other parts.
- Squares and margins widen for long numbers, so that none hides another or runs off the page.

### The run
- A file is named like a picture only if a run could have given it just that name, so journey-1.svg
  isn't. Map.svg is only on a disk that ignores case. One that can't be read is refused too.
- Runs that share a folder take turns. If I edit a picture or take its name while a run is saving,
  the run stops with 1 and keeps my file. Only an edit in the instant between its last look at an
  old picture and that picture's removal goes unseen.
- The old pictures are removed first, so a run that's cut short may leave only some pictures, or
  none. A kill may also leave a hidden, half-written file, which stays until that picture is saved
  again.
- If memory runs out, the exit code is 102, unless the system kills the run first.
