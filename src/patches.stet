// Proposes compact patches to split a long part into. pieces.stet makes the journeys from them.
//
// A part is listed outward from one hole, so each stitch but the first hangs on an earlier one.
// Patches are cut from the far end, and a stitch only goes with all that would be left hanging on
// nothing. So the rest stays connected, and no twig is cut off to need a thread of its own.
//
// A patch that's stopped short, as at a fork, waits at a hole for a later one to take it in. There
// are just four ways for a patch to be finished:
// 1. It's full enough, which is over half a thread (`put_down`).
// 2. It won't fit with another that needs the same hole to wait at, and it's the fuller of the two.
//    So it's over half a thread too (`wait`).
// 3. It won't fit with the last stitch at the hole where it waits (`start_at`). So either it's over
//    half a thread, or that stitch is, and the two come to more than a whole one.
// 4. It touches nothing that's uncut, so it's the last (`put_down`).
//
// No patch has two stitches that are each over half a thread. So save for the last, the patches are
// over half full on average. That's why a part never takes more than twice the threads that its
// length calls for.
import ./grid { Hole, Stitch }
import ./thread { Tally, Thread }

// A patch that's over this share of a thread doesn't wait. Topping it up would only give it a tail.
const full_share = 0.875

// Near the end of a part, topping a patch up would make a scrap of the rest.
const full_share_near_end = 0.5

// The bound on threads needs this.
expect min(full_share, full_share_near_end) >= 0.5

// A patch grows over no more than this much of what's uncut, so that the last thread doesn't get a
// scrap. If there was no need, pieces.stet joins the patches up again.
const most_percent_of_uncut = 75

// A longer side branch isn't taken along, and gets a patch from its own tip. Without this limit,
// each stitch beside a patch could cost a search of a whole thread's length.
const longest_twig = 32

// A patch is connected, and fits the thread.
pub data Patch {
  grown: List<Stitch>,          // its seed, and then the stitches that it has spread to
  taken_in: List<Stitch> = [],  // the stitches of the waiting patches that it has taken in
  tally: Tally,                 // both of those together
}

pub spec fn Patch.has(self, stitch: Stitch) -> Bool { @grown.has(stitch) or @taken_in.has(stitch) }

fn Patch.stitches(self) -> List<Stitch> { @grown + @taken_in }

fn Patch.has_room_for(self, more: Tally, thread: Thread) -> Bool {
  thread.add(@tally, more) is not none
}

fn Patch.take_in(edit self, take other: Patch, thread: Thread) {
  proved require @has_room_for(other.tally, thread)
  claim @grown == old @grown
  claim every s: Stitch { @has(s) == ((old self).has(s) or (old other).has(s)) }

  @tally = thread.add(@tally, other.tally) else panic("there's room")

  // A long patch may be taken in again and again, so it's the shorter list that's copied.
  if other.taken_in.size > @taken_in.size { swap(edit @taken_in, edit other.taken_in) }
  @taken_in.extend(other.taken_in)
  @taken_in.extend(other.grown)
}

// The stitches that are in no patch yet, each with its position in the part.
type Uncut = Map<Stitch, Int>

// The patches that could still be filled. Each is at one of its holes that has an uncut stitch.
type Waiting = Map<Hole, Patch>

spec fn are_in_range(uncut: Uncut) -> Bool {
  every s: Stitch { not uncut.has(s) or s.is_in_range() }
}

fn is_bare(uncut: Uncut, hole: Hole) -> Bool {
  proved require grid.is_in_range(hole.x, hole.y)

  not hole.stitches().any(stitch => uncut.has(stitch))
}

// Returns the earliest stitch that would be left at the hole.
fn earliest(uncut: Uncut, gone: Set<Stitch>, hole: Hole) -> Stitch? {
  proved require grid.is_in_range(hole.x, hole.y)
  claim if result is some(stitch) { uncut.has(stitch) }
  claim never panics

  var found: Stitch? = none, lowest = Int.max_value()
  for stitch in hole.stitches() {
    if uncut.get(stitch) is some(position) and position < lowest and not gone.has(stitch) {
      found = stitch
      lowest = position
    }
  }

  found
}

// Returns the stitch at this hole that would be left hanging on nothing, if there is one.
fn stranded(uncut: Uncut, gone: Set<Stitch>, hole: Hole) -> Stitch? {
  proved require are_in_range(uncut) and grid.is_in_range(hole.x, hole.y)
  claim if result is some(stitch) { uncut.has(stitch) }
  claim never panics

  stitch = try earliest(uncut, gone, hole)
  is_held = uncut[stitch] == 0 or earliest(uncut, gone, stitch.other_end(hole)) != stitch
  if is_held { none } else { stitch }
}

// Returns the stitch and all that has to go with it. Returns none if that's more than a twig, or
// wouldn't fit, or would cut off a patch that's waiting.
fn bundle(
  uncut: Uncut,
  waiting: Waiting,
  stitch: Stitch,
  fits: fn([Stitch]) -> Bool,
) -> List<Stitch>? {
  proved require are_in_range(uncut) and uncut.has(stitch)
  claim if result is some(stitches) {
    fits(stitches) and stitches.has(stitch) and every s in stitches { uncut.has(s) }
  }

  claim never panics
  claim terminates

  var stitches: List<Stitch> = [stitch], gone = Set.of([stitch]), done = 0
  while stitches.size <= longest_twig and fits(stitches) {
    invariant stitches.size > 0 and stitches[0] == stitch and every s in stitches { uncut.has(s) }
    decreases longest_twig - done

    next = stitches.get(done) else return stitches
    done += 1
    for hole in [next.first, next.last()] {
      if waiting.has(hole) and earliest(uncut, gone, hole) is none { return none }
      loose = stranded(uncut, gone, hole) else continue
      gone.add(loose)
      stitches.push(loose)
    }
  }

  none
}

// Moves the stitches from `uncut` to the patch.
fn Patch.add(edit self, stitches: [Stitch], edit uncut: Uncut, thread: Thread) {
  proved require @has_room_for(Tally.of(stitches), thread)
  claim (old @grown).is_prefix_of(@grown)
    and @grown.size + uncut.size == old @grown.size + old uncut.size
  claim every s: Stitch { uncut.has(s) == ((old uncut).has(s) and not stitches.has(s)) }
  claim every s: Stitch {
    (uncut.has(s) or @has(s)) == ((old uncut).has(s) or (old self).has(s))
  }

  @tally = thread.add(@tally, Tally.of(stitches)) else panic("there's room")
  for stitch in stitches {
    if uncut.swap_remove(stitch) is not none { @grown.push(stitch) }
  }
}

// Spreads the patch out from its seed, over as much of `uncut` as it may take.
fn Patch.grow(edit self, edit uncut: Uncut, waiting: Waiting, thread: Thread) {
  proved require are_in_range(uncut) and every s in @grown { s.is_in_range() }
  claim every s in @grown { s.is_in_range() }
  claim every s: Stitch { (old uncut).has(s) or not uncut.has(s) }
  claim every s: Stitch {
    (uncut.has(s) or @has(s)) == ((old uncut).has(s) or (old self).has(s))
  }

  claim never panics
  claim terminates

  most = (@grown.size + uncut.size) * most_percent_of_uncut / 100
  var tried = Set<Stitch>(), done = 0
  while done < @grown.size {
    invariant every s in @grown { s.is_in_range() }
    invariant every s: Stitch { (old uncut).has(s) or not uncut.has(s) }
    invariant every s: Stitch {
      (uncut.has(s) or @has(s)) == ((old uncut).has(s) or (old self).has(s))
    }

    invariant @grown.size + uncut.size == old @grown.size + old uncut.size
    decreases @grown.size + uncut.size - done

    for next in @grown[done].neighbors() {
      invariant every s in @grown { s.is_in_range() }
      invariant every s: Stitch { (old uncut).has(s) or not uncut.has(s) }
      invariant every s: Stitch {
        (uncut.has(s) or @has(s)) == ((old uncut).has(s) or (old self).has(s))
      }

      invariant @grown.size + uncut.size == old @grown.size + old uncut.size

      if not uncut.has(next) or not tried.add(next) { continue }
      stitches = bundle(uncut, waiting, next, more => {
        @grown.size + more.size <= most and @has_room_for(Tally.of(more), thread)
      }) else continue

      @add(stitches, edit uncut, thread)
    }

    done += 1
  }
}

// Returns a hole where the patch touches what's uncut, or none if nothing is left.
fn Patch.place_to_wait(self, uncut: Uncut) -> Hole? {
  proved require every s in @grown { s.is_in_range() }
  claim never panics

  for stitch in @grown {
    for hole in [stitch.first, stitch.last()] {
      if not is_bare(uncut, hole) { return hole }
    }
  }

  none
}

// The patches that have been cut so far.
data Pile { waiting: Waiting = Map(), finished: List<Patch> = [] }

spec fn Pile.has(self, stitch: Stitch) -> Bool {
  (any patch in @finished { patch.has(stitch) })
    or any hole: Hole { @waiting.has(hole) and @waiting[hole].has(stitch) }
}

// Returns a new patch for a seed that was just taken from `uncut`. If the seed was the last stitch
// at a hole, a patch that waits there has no later chance, so it's taken in or else finished.
fn Pile.start_at(edit self, seed: Stitch, uncut: Uncut, thread: Thread) -> Patch {
  proved require seed.is_in_range()
  claim result.grown == [seed]
  claim every s: Stitch {
    (@has(s) or result.has(s)) == ((old self).has(s) or s == seed)
  }

  claim never panics

  var patch = Patch { grown: [seed], tally: Tally.of([seed]) }
  for hole in [seed.first, seed.last()] {
    if not is_bare(uncut, hole) { continue }
    other = @waiting.swap_remove(hole) else continue
    if patch.has_room_for(other.tally, thread) {
      patch.take_in(other, thread)
    } else {
      @finished.push(other)
    }
  }

  patch
}

// Only one patch waits at a hole. If two don't fit one thread, the fuller is finished.
fn Pile.wait(edit self, take patch: Patch, hole: Hole, thread: Thread) {
  claim every s: Stitch { @has(s) == ((old self).has(s) or (old patch).has(s)) }
  claim never panics

  if @waiting.swap_remove(hole) is some(other) {
    if patch.has_room_for(other.tally, thread) {
      patch.take_in(other, thread)
    } else if thread.share(patch.tally) > thread.share(other.tally) {
      @finished.push(replace(edit patch, other))
    } else {
      @finished.push(other)
    }
  }

  @waiting[hole] = patch
}

// Finishes a patch that has stopped growing, or has it wait if it could be fuller.
fn Pile.put_down(edit self, take patch: Patch, uncut: Uncut, thread: Thread) {
  proved require every s in patch.grown { s.is_in_range() }
  claim every s: Stitch { @has(s) == ((old self).has(s) or (old patch).has(s)) }
  claim never panics

  is_near_end = @waiting.is_empty() and uncut.size <= patch.tally.size()
  is_full = thread.share(patch.tally) > if is_near_end { full_share_near_end } else { full_share }
  if not is_full and patch.place_to_wait(uncut) is some(hole) {
    @wait(patch, hole, thread)
  } else {
    @finished.push(patch)
  }
}

pub fn propose(part: [Stitch], thread: Thread) -> List<Patch> {
  proved require every s in part { s.is_in_range() }
  claim every s: Stitch {
    part.has(s) == any patch in result { patch.has(s) }
  }

  claim never panics
  claim terminates

  var uncut = Uncut()
  for position, stitch in part {
    invariant every s: Stitch { uncut.has(s) == part[..position].has(s) }

    uncut[stitch] = position
  }

  // Each seed is the latest stitch that's uncut, so no other hangs on it.
  var pile = Pile {}
  for position, seed in reverse part {
    invariant every s: Stitch { (uncut.has(s) or pile.has(s)) == part.has(s) }
    invariant every i in position..part.size { not uncut.has(part[i]) }

    if uncut.swap_remove(seed) is none { continue }
    var patch = pile.start_at(seed, uncut, thread)
    patch.grow(edit uncut, pile.waiting, thread)
    pile.put_down(patch, uncut, thread)
  }

  // Every hole is bare by now, so none is still waiting. The claim doesn't have to rest on that.
  pile.finished + pile.waiting.values()
}

// Returns the position in the list of the patch that each stitch is in.
pub fn locate(patches: [Patch]) -> Map<Stitch, Int> {
  claim every s: Stitch {
    result.has(s) == any patch in patches { patch.has(s) }
  }

  claim every s: Stitch { not result.has(s) or 0 <= result[s] < patches.size }
  claim never panics

  var positions = Map<Stitch, Int>()
  for position, patch in patches {
    spec before = positions
    stitches = patch.stitches()
    for done, stitch in stitches {
      invariant every s: Stitch {
        positions.has(s) == (before.has(s) or stitches[..done].has(s))
      }

      positions[stitch] = position
    }
  }

  positions
}
