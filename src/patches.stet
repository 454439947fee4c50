// Proposes compact patches to split a long part into. pieces.stet makes the journeys from them.
//
// A part is listed outward from its top hole, so each stitch but the first hangs on an earlier one.
// Patches are cut from the far end, and a stitch only goes with all that would be left hanging on
// nothing. So the rest stays in one piece, and no twig is cut off to need a thread of its own.
//
// A patch that's stopped short, as at a fork, waits at a hole for a later one to take it in. Save
// for the last, a patch is only finished if it's over half a thread, or won't fit with a stitch
// that is. No patch has two such stitches, so on average they're over half full. That's why a part
// never takes more than twice the threads that its length calls for.
import ./grid { Hole, Stitch }
import ./thread { Tally, Thread }

// Each patch is connected, fits the thread and has a number of its own.
pub data Patch { number: Int, tally: Tally }

// The stitches that are in no patch yet, each with its position in the part.
type Uncut = Map<Stitch, Int>

// The patches that could still be filled. Each is at one of its holes that has an uncut stitch.
type Waiting = Map<Hole, Patch>

spec fn are_in_range(uncut: Uncut) -> Bool {
  every s: Stitch { not uncut.has(s) or s.is_in_range() }
}

// Returns the earliest stitch that would be left at the hole.
fn earliest(uncut: Uncut, gone: Set<Stitch>, hole: Hole) -> Stitch? {
  proved require grid.is_in_range(hole.x, hole.y)
  claim if result is some(stitch) { uncut.has(stitch) }
  claim never panics

  var found: Stitch? = none, lowest = Int.max_value()
  for stitch in hole.stitches() {
    if uncut.get(stitch) is some(position) and position < lowest and not gone.has(stitch) {
      found = stitch
      lowest = position
    }
  }

  found
}

fn is_bare(uncut: Uncut, gone: Set<Stitch>, hole: Hole) -> Bool {
  proved require grid.is_in_range(hole.x, hole.y)

  earliest(uncut, gone, hole) is none
}

// Returns the stitch at this hole that would be left hanging on nothing, if there is one.
fn stranded(uncut: Uncut, gone: Set<Stitch>, hole: Hole) -> Stitch? {
  proved require are_in_range(uncut) and grid.is_in_range(hole.x, hole.y)
  claim if result is some(stitch) { uncut.has(stitch) }
  claim never panics

  stitch = try earliest(uncut, gone, hole)
  is_held = uncut[stitch] == 0 or earliest(uncut, gone, stitch.other_end(hole)) != stitch
  if is_held { none } else { stitch }
}

// A longer side branch isn't taken along, and gets a patch from its own tip. Without this limit,
// each stitch beside a patch could cost a search of a whole thread's length.
const longest_twig = 32

// Returns the stitch and all that has to go with it, and what a patch would then add up to. Returns
// none if that's more than a twig, or wouldn't fit the thread or `most` stitches, or would cut off
// a patch that's waiting.
fn bundle(
  uncut: Uncut,
  waiting: Waiting,
  stitch: Stitch,
  thread: Thread,
  used: Tally,
  most: Int,
) -> (List<Stitch>, Tally)? {
  proved require are_in_range(uncut) and uncut.has(stitch)
  claim if result is some((stitches, _)) {
    stitches.has(stitch) and every s in stitches { uncut.has(s) }
  }

  claim never panics
  claim terminates

  var stitches: List<Stitch> = [stitch], gone = Set.of([stitch]), tally = used, done = 0
  while done < stitches.size {
    invariant stitches.size > 0 and stitches[0] == stitch and every s in stitches { uncut.has(s) }
    decreases max(most - tally.size(), 0)

    next = stitches[done]
    tally = try thread.add(tally, Tally.of([next]))
    done += 1
    if tally.size() > most or done > longest_twig { return none }
    for hole in [next.first, next.last()] {
      if waiting.has(hole) and is_bare(uncut, gone, hole) { return none }
      loose = stranded(uncut, gone, hole) else continue
      gone.add(loose)
      stitches.push(loose)
    }
  }

  (stitches, tally)
}

fn transfer(stitches: [Stitch], edit uncut: Uncut, edit patch: List<Stitch>) {
  claim (old patch).is_prefix_of(patch)
    and patch.size + uncut.size == old patch.size + old uncut.size
  claim every s: Stitch { uncut.has(s) == ((old uncut).has(s) and not stitches.has(s)) }
  claim every s: Stitch {
    (uncut.has(s) or patch.has(s)) == ((old uncut).has(s) or (old patch).has(s))
  }

  for stitch in stitches {
    if uncut.swap_remove(stitch) is not none { patch.push(stitch) }
  }
}

// A patch that's being made, with the numbers of the waiting ones that it has taken in.
data Draft { tally: Tally, taken_in: List<Int> = [] }

// Returns false if there's no room.
fn Draft.take_in(edit self, other: Patch, thread: Thread) -> Bool {
  @tally = thread.add(@tally, other.tally) else return false
  @taken_in.push(other.number)
  true
}

// Removes a patch from `uncut`, spreading out from the seed, which no stitch hangs on.
fn cut_patch(
  edit uncut: Uncut,
  edit waiting: Waiting,
  seed: Stitch,
  thread: Thread,
) -> (List<Stitch>, Draft) {
  proved require are_in_range(uncut) and uncut.has(seed)
  claim not uncut.has(seed)
  claim every s: Stitch { (uncut.has(s) or result.0.has(s)) == (old uncut).has(s) }
  claim never panics
  claim terminates

  // A quarter is always left, so that the last thread doesn't get a scrap. If there was no need,
  // pieces.stet joins the patches up again.
  var most = uncut.size * 3 / 4
  var patch: List<Stitch> = [seed], draft = Draft { tally: Tally.of([seed]) }
  uncut.swap_remove(seed)

  // A patch that waits at the seed's far end has no later chance.
  for hole in [seed.first, seed.last()] {
    if not is_bare(uncut, Set(), hole) { continue }
    other = waiting.swap_remove(hole) else continue
    if draft.take_in(other, thread) { most += other.tally.size() }
  }

  var tried = Set<Stitch>(), done = 0
  while done < patch.size {
    invariant not uncut.has(seed)
    invariant every s: Stitch { (uncut.has(s) or patch.has(s)) == (old uncut).has(s) }
    invariant patch.size + uncut.size == old uncut.size
    decreases patch.size + uncut.size - done

    prove patch.has(patch[done])
    for next in patch[done].neighbors() {
      invariant not uncut.has(seed)
      invariant every s: Stitch { (uncut.has(s) or patch.has(s)) == (old uncut).has(s) }
      invariant patch.size + uncut.size == old uncut.size

      if not uncut.has(next) or not tried.add(next) { continue }
      (stitches, tally) = bundle(uncut, waiting, next, thread, draft.tally, most) else continue
      transfer(stitches, edit uncut, edit patch)
      draft.tally = tally
    }

    done += 1
  }

  (patch, draft)
}

// Returns the hole where a patch that was just cut should wait, or none if it's full enough.
fn place_to_wait(
  uncut: Uncut,
  waiting: Waiting,
  stitches: [Stitch],
  tally: Tally,
  thread: Thread,
) -> Hole? {
  proved require every s in stitches { s.is_in_range() }
  claim never panics

  // Topping up a patch that's nearly full would only give it a tail, and near the end it would make
  // a scrap of the rest. The bound on threads needs both of these shares to be at least a half.
  is_near_end = waiting.is_empty() and uncut.size <= tally.size()
  full_enough = if is_near_end { 0.5 } else { 0.875 }
  if thread.share(tally) > full_enough { return none }
  for stitch in stitches {
    for hole in [stitch.first, stitch.last()] {
      if not is_bare(uncut, Set(), hole) { return hole }
    }
  }

  none
}

// Only one patch waits at a hole. If two don't fit one thread, the fuller is finished.
fn wait(edit waiting: Waiting, hole: Hole, number: Int, edit draft: Draft, thread: Thread) {
  if waiting.get(hole) is some(other) and not draft.take_in(other, thread) {
    if thread.share(draft.tally) > thread.share(other.tally) { return }
  }

  waiting[hole] = Patch { number, tally: draft.tally }
}

// `joins` has the number of each patch that was taken in, in order, with the one that took it.
// Returns the patch that each ended up in.
fn last_takers(joins: [(Int, Patch)]) -> Map<Int, Patch> {
  var takers = Map<Int, Patch>()
  for (number, taker) in reverse joins { takers[number] = takers.get(taker.number) else taker }
  takers
}

// Returns the patch that each of the part's stitches is in.
pub fn propose(part: [Stitch], thread: Thread) -> Map<Stitch, Patch> {
  proved require every s in part { s.is_in_range() }
  claim every s: Stitch { result.has(s) == part.has(s) }
  claim never panics
  claim terminates

  var uncut = Uncut(), patches = Map<Stitch, Patch>()
  for position, stitch in part {
    invariant every s: Stitch { uncut.has(s) == part[..position].has(s) }

    uncut[stitch] = position
  }

  var waiting = Waiting(), joins = List<(Int, Patch)>()
  for position, seed in reverse part {
    invariant every s: Stitch { (uncut.has(s) or patches.has(s)) == part.has(s) }
    invariant every i in position..part.size { not uncut.has(part[i]) }

    if not uncut.has(seed) { continue }
    var (stitches, draft) = cut_patch(edit uncut, edit waiting, seed, thread)
    if place_to_wait(uncut, waiting, stitches, draft.tally, thread) is some(hole) {
      wait(edit waiting, hole, position, edit draft, thread)
    }

    patch = Patch { number: position, tally: draft.tally }
    for number in draft.taken_in { joins.push((number, patch)) }
    spec before = patches
    for done, stitch in stitches {
      invariant every s: Stitch { patches.has(s) == (before.has(s) or stitches[..done].has(s)) }

      patches[stitch] = patch
    }
  }

  takers = last_takers(joins)
  for _, edit patch in patches { patch = takers.get(patch.number) else continue }
  patches
}
