// Gives each part of a pattern a journey of its own, or drops it for being too small.
import ./grid { Hole, Stitch }
import ./needle { Pass, Side }
import ./parts { Part }
import ./route

// All that's sewn with one thread.
pub type Journey { pub readonly part: Part, pub readonly passes: List<Pass> }
  claim every s: Stitch, side: Side { needle.layers(@passes, s, side) == Int(@part.has(s)) }
  claim needle.is_one_thread(@passes) and needle.has_no_jump(@passes)
  claim needle.comes_home(@passes) and needle.comes_in_pairs(@passes)
  claim needle.goes_out_and_back(@passes)

// The journey starts at `from`, which is an end of the first stitch, or else wherever suits it
// best.
pub fn Journey.new(take part: Part, from: Hole? = none) -> Journey {
  proved require parts.is_connected(part) and every s in part { s.is_in_range() }
  proved require if from is some(hole) { part[0].touches(hole.x, hole.y) }
  claim result.part == old part
  claim if from is some(hole) { result.start() == hole }
  claim never panics
  claim terminates

  passes = needle.sew(part, route.choose(part, from))
  Journey { part, passes }
}

pub fn Journey.start(self) -> Hole { @passes[0].from }

// The way out and the way home both follow the main line. A side branch is sewn both ways, during
// the way out.
pub type Leg = out | branch | home

// Returns the leg that each pass belongs to.
pub fn Journey.legs(self) -> List<Leg> {
  claim result.size == @passes.size and result[result.size - 1] == :home
  claim never panics

  last_outward = @passes.find_last_where(pass => not pass.fills_gap)
    else panic("a journey goes out before it comes home")

  // Read backward, a side branch starts with a filled gap, and lasts until each gap that it filled
  // has been matched with the pass that left it.
  var legs = List.filled(@passes.size, Leg.home), unmatched = 0
  for index in reverse 0..=last_outward {
    legs[index] = if @passes[index].fills_gap or unmatched > 0 { :branch } else { :out }
    if legs[index] == :branch {
      unmatched += if @passes[index].fills_gap { 1 } else { -1 }
    }
  }

  legs
}

pub data Plan { journeys: List<Journey>, dropped: List<Part> }

// Keeps the parts that have at least `min_stitches`.
pub fn make(pattern: Set<Stitch>, min_stitches: Int) -> Plan {
  proved require every s in pattern { s.is_in_range() }

  // Every pattern gets a plan.
  claim never panics
  claim terminates

  // Each side of the fabric gets one layer of thread on each of the pattern's stitches, unless that
  // stitch is listed as dropped, and none anywhere else.
  claim every s: Stitch, side: Side {
    result.journeys.sum(journey => needle.layers(journey.passes, s, side))
        + result.dropped.sum(part => part.count_of(s))
      == Int(pattern.has(s))
  }

  claim every journey in result.journeys { journey.part.size >= min_stitches }
  claim every part in result.dropped { part.size < min_stitches }

  // No stitch is listed twice, so a part's size is its true count of stitches.
  claim every journey in result.journeys {
    every s: Stitch { journey.part.count_of(s) <= 1 }
  }

  // Separate pieces never share a thread, and aren't listed as one dropped part.
  claim every journey in result.journeys { parts.is_connected(journey.part) }
  claim every part in result.dropped { parts.is_connected(part) }

  // Stitches that are joined aren't split between two threads, or partly dropped.
  claim every j in 0..result.journeys.size {
    every i in 0..j {
      parts.are_apart(result.journeys[i].part, result.journeys[j].part)
    }
  }

  claim every journey in result.journeys {
    every part in result.dropped { parts.are_apart(journey.part, part) }
  }

  // Nor is a large part dropped in small pieces.
  claim every j in 0..result.dropped.size {
    every i in 0..j { parts.are_apart(result.dropped[i], result.dropped[j]) }
  }

  var journeys = List<Journey>(), dropped = List<Part>()
  found = parts.find(pattern)
  for done, part in found {
    invariant every s: Stitch, side: Side {
      journeys.sum(journey => needle.layers(journey.passes, s, side))
          + dropped.sum(small => small.count_of(s))
        == found[..done].sum(earlier => earlier.count_of(s))
    }

    invariant every journey in journeys {
      every i in done..found.size { parts.are_apart(journey.part, found[i]) }
    }

    invariant every small in dropped {
      every i in done..found.size { parts.are_apart(found[i], small) }
    }

    prove every s: Stitch { part.count_of(s) == Int(part.has(s)) }
    prove every s in part { pattern.has(s) }
    if part.size >= min_stitches { journeys.push(Journey(part)) } else { dropped.push(part) }
  }

  Plan { journeys, dropped }
}
