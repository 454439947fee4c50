// Proposes compact patches to split a long part into. pieces.stet makes the journeys from them.
//
// A part is listed outward from its top hole, so each stitch but the first hangs on an earlier one.
// Patches are cut from the far end, and a stitch only goes with all that would be left hanging on
// nothing. So the rest stays in one piece, and no twig is cut off to need a thread of its own.
import ./grid { Hole, Stitch }
import ./thread { Tally, Thread }

// Each patch is connected, fits the thread and has a number of its own.
pub data Patch { number: Int, tally: Tally }

// The stitches that are in no patch yet, each with its position in the part.
type Uncut = Map<Stitch, Int>

spec fn are_in_range(uncut: Uncut) -> Bool {
  every s: Stitch { not uncut.has(s) or s.is_in_range() }
}

// Returns the earliest stitch that would be left at the hole.
fn earliest(uncut: Uncut, gone: Set<Stitch>, hole: Hole) -> Stitch? {
  proved require grid.is_in_range(hole.x, hole.y)
  claim if result is some(stitch) { uncut.has(stitch) }
  claim never panics

  var found: Stitch? = none, lowest = Int.max_value()
  for stitch in hole.stitches() {
    if uncut.get(stitch) is some(position) and position < lowest and not gone.has(stitch) {
      found = stitch
      lowest = position
    }
  }

  found
}

// Returns the stitch at this hole that would be left hanging on nothing, if there is one.
fn stranded(uncut: Uncut, gone: Set<Stitch>, hole: Hole) -> Stitch? {
  proved require are_in_range(uncut) and grid.is_in_range(hole.x, hole.y)
  claim if result is some(stitch) { uncut.has(stitch) }
  claim never panics

  stitch = try earliest(uncut, gone, hole)
  is_held = uncut[stitch] == 0 or earliest(uncut, gone, stitch.other_end(hole)) != stitch
  if is_held { none } else { stitch }
}

// Returns the stitch and all that has to go with it, and what a patch would then add up to. Returns
// none if that wouldn't fit the thread, or would be more than `most` stitches.
fn bundle(
  uncut: Uncut,
  stitch: Stitch,
  thread: Thread,
  used: Tally,
  most: Size,
) -> (List<Stitch>, Tally)? {
  proved require are_in_range(uncut) and uncut.has(stitch)
  claim if result is some((stitches, _)) {
    stitches.has(stitch) and every s in stitches { uncut.has(s) }
  }

  claim never panics
  claim terminates

  var stitches: List<Stitch> = [stitch], gone = Set.of([stitch]), tally = used, done = 0
  while done < stitches.size {
    invariant stitches.size > 0 and stitches[0] == stitch and every s in stitches { uncut.has(s) }
    decreases max(most - tally.straight - tally.diagonal, 0)

    next = stitches[done]
    tally = try thread.add(tally, Tally.of([next]))
    done += 1
    if tally.straight + tally.diagonal > most { return none }
    for hole in [next.first, next.last()] {
      loose = stranded(uncut, gone, hole) else continue
      gone.add(loose)
      stitches.push(loose)
    }
  }

  (stitches, tally)
}

fn transfer(stitches: [Stitch], edit uncut: Uncut, edit patch: List<Stitch>) {
  claim (old patch).is_prefix_of(patch)
    and patch.size + uncut.size == old patch.size + old uncut.size
  claim every s: Stitch { uncut.has(s) == ((old uncut).has(s) and not stitches.has(s)) }
  claim every s: Stitch {
    (uncut.has(s) or patch.has(s)) == ((old uncut).has(s) or (old patch).has(s))
  }

  for stitch in stitches {
    if uncut.swap_remove(stitch) is not none { patch.push(stitch) }
  }
}

// Removes a patch from `uncut`, spreading out from the seed, which nothing hangs on.
fn cut_patch(edit uncut: Uncut, seed: Stitch, thread: Thread) -> List<Stitch> {
  proved require are_in_range(uncut) and uncut.has(seed)
  claim not uncut.has(seed)
  claim every s: Stitch { (uncut.has(s) or result.has(s)) == (old uncut).has(s) }
  claim never panics
  claim terminates

  // A quarter is always left, so that the last thread doesn't get a scrap. If there was no need,
  // pieces.stet joins the patches up again.
  most = uncut.size * 3 / 4
  var patch: List<Stitch> = [seed], used = Tally.of([seed]), tried = Set<Stitch>(), done = 0
  uncut.swap_remove(seed)
  while done < patch.size {
    invariant not uncut.has(seed)
    invariant every s: Stitch { (uncut.has(s) or patch.has(s)) == (old uncut).has(s) }
    invariant patch.size + uncut.size == old uncut.size
    decreases patch.size + uncut.size - done

    prove patch.has(patch[done])
    for next in patch[done].neighbors() {
      invariant not uncut.has(seed)
      invariant every s: Stitch { (uncut.has(s) or patch.has(s)) == (old uncut).has(s) }
      invariant patch.size + uncut.size == old uncut.size

      if not uncut.has(next) or not tried.add(next) { continue }
      (stitches, tally) = bundle(uncut, next, thread, used, most) else continue
      transfer(stitches, edit uncut, edit patch)
      used = tally
    }

    done += 1
  }

  patch
}

// Returns the patch that each of the part's stitches is in.
pub fn propose(part: [Stitch], thread: Thread) -> Map<Stitch, Patch> {
  proved require every s in part { s.is_in_range() }
  claim every s: Stitch { result.has(s) == part.has(s) }
  claim never panics
  claim terminates

  var uncut = Uncut(), patches = Map<Stitch, Patch>()
  for position, stitch in part {
    invariant every s: Stitch { uncut.has(s) == part[..position].has(s) }

    uncut[stitch] = position
  }

  for position, seed in reverse part {
    invariant every s: Stitch { (uncut.has(s) or patches.has(s)) == part.has(s) }
    invariant every i in position..part.size { not uncut.has(part[i]) }

    if not uncut.has(seed) { continue }
    stitches = cut_patch(edit uncut, seed, thread)
    patch = Patch { number: position, tally: Tally.of(stitches) }
    spec before = patches
    for done, stitch in stitches {
      invariant every s: Stitch { patches.has(s) == (before.has(s) or stitches[..done].has(s)) }

      patches[stitch] = patch
    }
  }

  patches
}
