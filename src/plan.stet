// Gives each part of a pattern a journey of its own, or several if it's too long for the thread, or
// drops it for being too small.
import ./grid { Hole, Stitch }
import ./needle { Pass, Side }
import ./parts { Part }
import ./pieces
import ./route
import ./thread { Thread }

// All that's sewn with one thread.
pub type Journey { pub readonly part: Part, pub readonly passes: List<Pass> }
  claim every s: Stitch, side: Side { needle.layers(@passes, s, side) == Int(@part.has(s)) }
  claim needle.is_one_thread(@passes) and needle.has_no_jump(@passes)
  claim needle.comes_home(@passes) and needle.comes_in_pairs(@passes)
  claim needle.goes_out_and_back(@passes)

// The journey starts at `from`, which is one of the part's holes, or else wherever suits it best.
pub fn Journey.new(take part: Part, from: Hole? = none) -> Journey {
  proved require parts.is_connected(part) and every s in part { s.is_in_range() }
  proved require if from is some(hole) { parts.has_end(part, hole) }
  claim result.part == old part
  claim if from is some(hole) { result.start() == hole }
  claim never panics
  claim terminates

  passes = needle.sew(part, route.choose(part, from))
  Journey { part, passes }
}

pub fn Journey.start(self) -> Hole { @passes[0].from }

// The way out and the way home both follow the main line. A side branch is sewn both ways, during
// the way out.
pub type Leg = out | branch | home

// Returns the leg that each pass belongs to.
pub fn Journey.legs(self) -> List<Leg> {
  claim result.size == @passes.size and result[result.size - 1] == :home
  claim never panics

  last_outward = @passes.find_last_where(pass => not pass.fills_gap)
    else panic("a journey goes out before it comes home")

  // Read backward, a side branch starts with a filled gap, and lasts until each gap that it filled
  // has been matched with the pass that left it.
  var legs = List.filled(@passes.size, Leg.home), unmatched = 0
  for index in reverse 0..=last_outward {
    legs[index] = if @passes[index].fills_gap or unmatched > 0 { :branch } else { :out }
    if legs[index] == :branch {
      unmatched += if @passes[index].fills_gap { 1 } else { -1 }
    }
  }

  legs
}

// A part that's to be sewn. It has one journey, or one for each of its pieces.
pub data Kept { part: Part, has_outline: Bool, journeys: List<Journey> }

pub data Plan { kept: List<Kept>, dropped: List<Part> }

// A journey in its place in the plan. It's piece `piece` of `pieces`, and both numbers count
// from 1.
pub data Entry { number: Int, piece: Int, pieces: Int, journey: read Journey }

// Lists the journeys in the order to sew them.
pub fn Plan.entries(self) -> List<Entry> {
  var entries = List<Entry>()
  for kept in @kept {
    pieces = kept.journeys.size
    for index, journey in kept.journeys {
      entries.push(Entry { number: entries.size + 1, piece: index + 1, pieces, journey })
    }
  }

  entries
}

// How many times the journeys cover the stitch on this side.
spec fn layers(journeys: [Journey], stitch: Stitch, side: Side) -> Int {
  journeys.sum(journey => needle.layers(journey.passes, stitch, side))
}

spec fn has_outline(part: [Stitch], outline: Set<Stitch>) -> Bool {
  any s in part { outline.has(s) }
}

// Between them, the journeys cover each of the part's stitches once on each side, and nothing else.
spec fn Kept.is_covered(self) -> Bool {
  every s: Stitch, side: Side { layers(@journeys, s, side) == Int(@part.has(s)) }
}

// Each journey is connected, and lists no stitch twice, so its size and its length are true.
spec fn Kept.has_sound_journeys(self) -> Bool {
  (every journey in @journeys { parts.is_connected(journey.part) }) and every journey in @journeys {
    every s: Stitch { journey.part.count_of(s) <= 1 }
  }
}

// No journey needs more thread than the stitcher has.
spec fn Kept.fits(self, thread: Thread?) -> Bool {
  if thread is some(longest) {
    every journey in @journeys { longest.is_enough(journey.part) }
  }
}

spec fn Kept.is_too_long_for(self, thread: Thread?) -> Bool {
  thread is some(longest) and not longest.is_enough(@part)
}

spec fn Kept.is_whole(self) -> Bool { @journeys.size == 1 and @journeys[0].part == @part }

// A part with an outline starts at that outline's top hole, whatever is joined to it. Any other
// starts at its own top hole if it's split, and may start anywhere if it isn't.
spec fn Kept.starts_at_top(self, thread: Thread?, outline: Set<Stitch>) -> Bool {
  @journeys.size > 0
    and if has_outline(@part, outline) {
      parts.is_top_of(@journeys[0].start(), @part.filter(s => outline.has(s)))
    } else if @is_too_long_for(thread) {
      parts.is_top_of(@journeys[0].start(), @part)
    } else {
      true
    }
}

// Each journey after the first starts at a hole that an earlier one has sewn.
spec fn start_on_earlier_work(journeys: [Journey]) -> Bool {
  every j in 1..journeys.size {
    any i in 0..j { parts.has_end(journeys[i].part, journeys[j].start()) }
  }
}

// The journeys are a right way to sew the part with this thread, or with any length if it's none.
spec fn Kept.suits(self, thread: Thread?, outline: Set<Stitch>) -> Bool {
  @is_covered()
    and @has_sound_journeys()
    and @fits(thread)
    and (@is_whole() or @is_too_long_for(thread))
    and @starts_at_top(thread, outline)
    and start_on_earlier_work(@journeys)
}

// Gives each of the part's pieces a journey. The first starts at `first`.
fn journeys_in_pieces(part: Part, thread: Thread, first: Hole) -> List<Journey> {
  proved require parts.is_connected(part) and every s in part { s.is_in_range() }
  proved require parts.has_end(part, first)
  claim every s: Stitch, side: Side { layers(result, s, side) == Int(part.has(s)) }
  claim every journey in result {
    parts.is_connected(journey.part)
      and thread.is_enough(journey.part)
      and every s: Stitch { journey.part.count_of(s) <= 1 }
  }

  claim result.size > 0 and result[0].start() == first and start_on_earlier_work(result)
  claim never panics
  claim terminates

  split = pieces.split(part, thread, first)
  var journeys = List<Journey>()
  for done, piece in split {
    invariant journeys.size == done and every i, journey in journeys {
      journey.part == split[i].stitches and journey.start() == split[i].start
    }

    invariant every s: Stitch, side: Side {
      layers(journeys, s, side) == split[..done].sum(earlier => earlier.stitches.count_of(s))
    }

    prove every s: Stitch { piece.stitches.count_of(s) == Int(piece.stitches.has(s)) }
    journeys.push(Journey(piece.stitches, piece.start))
  }

  journeys
}

// Returns the top hole of the part's outline, or none if it has no outline.
fn top_of_outline(part: Part, outline: Set<Stitch>) -> Hole? {
  claim (result is not none) == has_outline(part, outline)
  claim if result is some(top) {
    parts.has_end(part, top) and parts.is_top_of(top, part.filter(s => outline.has(s)))
  }

  claim never panics

  edge = part.filter(s => outline.has(s))
  if edge.is_empty() { none } else { parts.top_of(edge) }
}

// Chooses whether the part is split, and where it starts.
fn keep(part: Part, thread: Thread?, outline: Set<Stitch>) -> Kept {
  proved require parts.is_connected(part) and every s in part { s.is_in_range() }
  proved require every s: Stitch { part.count_of(s) <= 1 }
  claim result.part == part and result.suits(thread, outline)
  claim result.has_outline == has_outline(part, outline)
  claim never panics
  claim terminates

  outline_top = top_of_outline(part, outline)
  journeys: List<Journey> = if thread is some(longest) and not longest.fits(part) {
    journeys_in_pieces(part, longest, outline_top else parts.top_of(part))
  } else {
    [Journey(part, outline_top)]
  }

  Kept { part, has_outline: outline_top is not none, journeys }
}

// Sorts the parts with an outline after the others, in the reading order of their outlines' top
// holes, which is where they start. The others all tie, so they stay in the pattern's order.
fn Kept.rank(self) -> (Bool, Int, Int) {
  proved require @journeys.size > 0

  start = @journeys[0].start()
  if @has_outline { (true, start.y, start.x) } else { (false, 0, 0) }
}

// Finds the parts of the pattern and the outline together. Each is listed outward from whichever of
// its stitches comes first in the set, and a split works back toward that stitch. So the outline's
// go first, in their reading order, and a part with an outline is listed from where it starts.
inline fn find_parts(pattern: Set<Stitch>, outline: Set<Stitch>) -> List<Part> {
  if outline.is_empty() { parts.find(pattern) } else { parts.find(outline.union(pattern)) }
}

// Keeps the parts that have at least `min_stitches` or some of the outline, and splits those that
// don't fit the thread. Joined stitches share a thread, so what touches an outline is in its part.
pub fn make(
  pattern: Set<Stitch>,
  min_stitches: Int,
  thread: Thread? = none,
  outline: Set<Stitch> = Set(),
) -> Plan {
  proved require every s in pattern { s.is_in_range() }
  proved require every s in outline { s.is_in_range() }

  // Every pattern gets a plan.
  claim never panics
  claim terminates

  // Each side of the fabric gets one layer of thread on each stitch of the pattern or the outline,
  // unless that stitch is listed as dropped, and none anywhere else.
  claim every s: Stitch, side: Side {
    result.kept.sum(kept => layers(kept.journeys, s, side))
        + result.dropped.sum(part => part.count_of(s))
      == Int(pattern.has(s) or outline.has(s))
  }

  // The whole outline is sewn, and not twice where the pattern runs along it.
  claim every s: Stitch, side: Side {
    if outline.has(s) { result.kept.sum(kept => layers(kept.journeys, s, side)) == 1 }
  }

  claim every kept in result.kept { kept.suits(thread, outline) }
  claim every kept in result.kept {
    kept.part.size >= min_stitches or has_outline(kept.part, outline)
  }

  claim every part in result.dropped { part.size < min_stitches and not has_outline(part, outline) }

  // The parts with an outline come last.
  claim every j in 0..result.kept.size {
    every i in 0..j {
      if has_outline(result.kept[i].part, outline) { has_outline(result.kept[j].part, outline) }
    }
  }

  // They're in the reading order of the holes that they start at.
  claim every j in 0..result.kept.size {
    every i in 0..j {
      if has_outline(result.kept[i].part, outline) {
        not result.kept[j].journeys[0].start().is_before(result.kept[i].journeys[0].start())
      }
    }
  }

  // No stitch is listed twice, so a part's size is its true count of stitches.
  claim every kept in result.kept {
    every s: Stitch { kept.part.count_of(s) <= 1 }
  }

  // Stitches that aren't joined are never in one part, whether it's kept or dropped.
  claim every kept in result.kept { parts.is_connected(kept.part) }
  claim every part in result.dropped { parts.is_connected(part) }

  // Stitches that are joined aren't split between two parts, or partly dropped.
  claim every j in 0..result.kept.size {
    every i in 0..j { parts.are_apart(result.kept[i].part, result.kept[j].part) }
  }

  claim every kept in result.kept {
    every part in result.dropped { parts.are_apart(kept.part, part) }
  }

  // Nor is a large part dropped in small pieces.
  claim every j in 0..result.dropped.size {
    every i in 0..j { parts.are_apart(result.dropped[i], result.dropped[j]) }
  }

  found = find_parts(pattern, outline)
  var kept = List<Kept>(), dropped = List<Part>()
  for done, part in found {
    invariant every s: Stitch, side: Side {
      kept.sum(large => layers(large.journeys, s, side)) + dropped.sum(small => small.count_of(s))
        == found[..done].sum(earlier => earlier.count_of(s))
    }

    invariant every large in kept {
      large.suits(thread, outline) and large.has_outline == has_outline(large.part, outline)
    }

    invariant every s: Stitch {
      if outline.has(s) { dropped.sum(small => small.count_of(s)) == 0 }
    }

    invariant every large in kept {
      every i in done..found.size { parts.are_apart(large.part, found[i]) }
    }

    invariant every small in dropped {
      every i in done..found.size { parts.are_apart(found[i], small) }
    }

    prove every s: Stitch { part.count_of(s) == Int(part.has(s)) }
    if part.size >= min_stitches or part.any(s => outline.has(s)) {
      kept.push(keep(part, thread, outline))
    } else {
      dropped.push(part)
    }
  }

  spec unsorted = kept
  kept.sort_by(large => large.rank())
  proof permutation_all_pairs(kept, unsorted, (a, b) => parts.are_apart(a.part, b.part))
  Plan { kept, dropped }
}
