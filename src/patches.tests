import random
import ./parts
import ./samples { Sample, Spool, comb, drawn, holding, scattered }

// Lists the patches from the part's first stitch to its far end, by the positions of their seeds.
fn in_order(part: [Stitch], thread: Thread) -> List<Patch> {
  propose(part, thread).sorted_by(patch => part.find(patch.grown[0]) else panic("it's the part's"))
}

test "a patch stops short of a fork, if the twig there doesn't fit" {
  part = parts.find(
    drawn(
      ".-.-.-.-.-.-.-.-.-.-.\n            |\n. . . . . . . . . . .\n            |\n. . . . . . . . . . ."
    )
  )[0]
  far_end = in_order(part, holding(6)).last()?.stitches() else panic("there's a patch")
  expect far_end.size == 6 and far_end.count(stitch => stitch.slant == :down) == 2
  expect in_order(part, holding(5)).last()?.stitches().size == 4
}

fn check_patches(part: [Stitch], thread: Thread) {
  var rest = List<Stitch>()
  for patch in in_order(part, thread) {
    stitches = patch.stitches()
    expect Tally.of(stitches) == patch.tally and thread.fits(stitches)
    expect parts.find(Set.of(stitches)).size == 1
    expect parts.find(Set.of(rest)).size <= 1
    rest += stitches
  }

  expect rest.size == part.size and Set.of(rest) == Set.of(part)
}

test "each stitch is located in the patch that has it" (seed: u64) {
  var rng = random.new(seed)
  for part in parts.find(comb(edit rng)) {
    proposed = propose(part, holding(2 + rng.below(59)))
    positions = locate(proposed)
    for position, patch in proposed {
      expect patch.stitches().all(stitch => positions[stitch] == position)
    }
  }
}

test "each patch is connected and fits, and cutting it leaves the rest connected" (
  samples: List<Sample>,
  spool: Spool,
) {
  for part in parts.find(scattered(samples)) { check_patches(part, spool.thread()) }
}

test "a comb's patches are connected and fit, though many wait and are taken in" (seed: u64) {
  var rng = random.new(seed)
  for part in parts.find(comb(edit rng)) { check_patches(part, holding(30 + rng.below(31))) }
}

// The bound on threads has slack that could hide a few scraps. This has next to none.
test "all patches but one are over half a thread, less half a diagonal" (seed: u64) {
  var rng = random.new(seed)
  thread = holding(2 + rng.below(59))
  for part in parts.find(comb(edit rng)) {
    scraps = propose(part, thread).count(patch => {
      thread.add(patch.tally, patch.tally) is some(twice)
        and thread.add(twice, Tally { diagonal: 1 }) is not none
    })

    expect scraps <= 1
  }
}
