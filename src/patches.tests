import random
import ./parts
import ./samples { Sample, Spool, comb, drawn, holding, scattered }

// Lists the patches' stitches, in the order in which the part reaches them.
fn patches_of(part: [Stitch], thread: Thread) -> List<List<Stitch>> {
  proposed = propose(part, thread)
  part.group_by(stitch => proposed[stitch].number).values()
}

test "a patch stops short of a fork, if the twig there doesn't fit" {
  part = parts.find(
    drawn(
      ".-.-.-.-.-.-.-.-.-.-.\n            |\n. . . . . . . . . . .\n            |\n. . . . . . . . . . ."
    )
  )[0]
  far_end = patches_of(part, holding(6)).last() else panic("there's a patch")
  expect far_end.size == 6 and far_end.count(stitch => stitch.slant == :down) == 2
  expect patches_of(part, holding(5)).last()?.size == 4
}

fn check_patches(part: [Stitch], thread: Thread) {
  proposed = propose(part, thread)
  for patch in Set.of(proposed.values()) {
    stitches = part.filter(stitch => proposed[stitch].number == patch.number)
    expect Tally.of(stitches) == patch.tally and thread.fits(stitches)
    expect parts.find(Set.of(stitches)).size == 1
    expect parts.find(Set.of(part.filter(s => proposed[s].number < patch.number))).size <= 1
  }
}

test "each patch is connected and fits, and cutting it leaves the rest connected" (
  samples: List<Sample>,
  spool: Spool,
) {
  for part in parts.find(scattered(samples)) { check_patches(part, spool.thread()) }
}

test "so is each of a comb's, where many wait and are taken in" (seed: u64) {
  var rng = random.new(seed)
  for part in parts.find(comb(edit rng)) { check_patches(part, holding(30 + rng.below(31))) }
}

// The bound on threads has slack that could hide a few scraps. This has next to none.
test "all patches but one are over half a thread, less half a diagonal" (seed: u64) {
  var rng = random.new(seed)
  thread = holding(2 + rng.below(59))
  for part in parts.find(comb(edit rng)) {
    scraps = Set.of(propose(part, thread).values()).count(patch => {
      thread.add(patch.tally, patch.tally) is some(twice)
        and thread.add(twice, Tally { diagonal: 1 }) is not none
    })

    expect scraps <= 1
  }
}
