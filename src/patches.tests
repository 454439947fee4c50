import ./parts
import ./samples { Sample, Spool, drawn, holding, scattered }

// Lists the patches' stitches, in the order in which the part reaches them.
fn patches_of(part: [Stitch], thread: Thread) -> List<List<Stitch>> {
  proposed = propose(part, thread)
  part.group_by(stitch => proposed[stitch].number).values()
}

test "a patch stops short of a fork, if the twig there doesn't fit" {
  part = parts.find(
    drawn(
      ".-.-.-.-.-.-.-.-.-.-.\n            |\n. . . . . . . . . . .\n            |\n. . . . . . . . . . ."
    )
  )[0]
  far_end = patches_of(part, holding(6)).last() else panic("there's a patch")
  expect far_end.size == 6 and far_end.count(stitch => stitch.slant == :down) == 2
  expect patches_of(part, holding(5)).last()?.size == 4
}

test "each patch is connected and fits, and cutting it leaves the rest connected" (
  samples: List<Sample>,
  spool: Spool,
) {
  for part in parts.find(scattered(samples)) {
    proposed = propose(part, spool.thread())
    for patch in Set.of(proposed.values()) {
      stitches = part.filter(stitch => proposed[stitch].number == patch.number)
      expect Tally.of(stitches) == patch.tally and spool.thread().fits(stitches)
      expect parts.find(Set.of(stitches)).size == 1
      expect parts.find(Set.of(part.filter(s => proposed[s].number < patch.number))).size <= 1
    }
  }
}
