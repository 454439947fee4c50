// Splits a pattern into its connected parts.
import ./grid { Hole, Stitch }

// Stitches that are joined by shared holes.
pub type Part = List<Stitch>

pub spec fn are_apart(one: [Stitch], other: [Stitch]) -> Bool {
  every a in one {
    every b in other { not a.meets(b) }
  }
}

// Each stitch after the first shares a hole with an earlier one, so all are joined to the first.
pub spec fn is_connected(part: [Stitch]) -> Bool {
  part.size > 0 and every i in 1..part.size {
    any j in 0..i { part[j].meets(part[i]) }
  }
}

// What's true of the first stitch, and passes from any stitch to those it meets, is true of all.
pub proof fn spreads_to_all(part: [Stitch], holds: fn(Stitch) -> Bool) {
  require is_connected(part) and holds(part[0])
  require every a in part {
    every b in part {
      if holds(a) and a.meets(b) { holds(b) }
    }
  }

  claim every s in part { holds(s) }

  if part.size > 1 { spreads_to_all(part[..part.size - 1], holds) }
}

// However a connected part's stitches are shared out between two heaps, the heaps touch.
//
// No other proof uses this. It's here to check `is_connected`, which is worded for the prover, by
// the order of a list. This shows that the claims that use it mean what a stitcher would.
pub proof fn cannot_be_split(part: [Stitch], one: [Stitch], other: [Stitch]) {
  require is_connected(part) and are_apart(one, other)
  require every s in part { one.has(s) or other.has(s) }

  claim (every s in part { one.has(s) }) or (every s in part { other.has(s) })

  prove every i in 0..part.size { one.has(part[i]) == one.has(part[0]) }
}

// Moves the stitches that end at the hole from `left` to `part`.
fn gather(edit part: Part, edit left: Set<Stitch>, hole: Hole) {
  proved require grid.is_in_range(hole.x, hole.y)
  claim never panics
  claim part.size + left.size == old part.size + old left.size
  claim (old part).is_prefix_of(part)
  claim every i in (old part).size..part.size { part[i].touches(hole.x, hole.y) }
  claim every s: Stitch {
    left.has(s) == ((old left).has(s) and not s.touches(hole.x, hole.y))
  }

  claim every s: Stitch {
    part.count_of(s) + Int(left.has(s)) == (old part).count_of(s) + Int((old left).has(s))
  }

  for stitch in hole.stitches() {
    if left.swap_remove(stitch) { part.push(stitch) }
  }
}

// Removes the seed from `left`, with all that's joined to it.
fn take_part(edit left: Set<Stitch>, seed: Stitch) -> Part {
  proved require left.has(seed) and every s in left { s.is_in_range() }
  claim never panics
  claim terminates
  claim not left.has(seed)
  claim is_connected(result)
  claim every s: Stitch {
    result.count_of(s) + Int(left.has(s)) == Int((old left).has(s))
  }

  claim every a in result {
    every b in left { not a.meets(b) }
  }

  var part = Part(), done = 0
  gather(edit part, edit left, seed.first)
  while done < part.size {
    invariant is_connected(part)
    invariant every i in 0..done {
      every b in left { not part[i].meets(b) }
    }

    decreases part.size + left.size - done

    stitch = part[done]
    gather(edit part, edit left, stitch.first)
    gather(edit part, edit left, stitch.last())
    done += 1
  }

  part
}

// Returns the parts in the order in which the pattern first reaches them.
pub fn find(pattern: Set<Stitch>) -> List<Part> {
  proved require every s in pattern { s.is_in_range() }
  claim never panics
  claim terminates

  // Each of the pattern's stitches is in just one part, and no other stitch is in any.
  claim every s: Stitch { result.sum(part => part.count_of(s)) == Int(pattern.has(s)) }

  // Stitches that aren't joined are never put together.
  claim every part in result { is_connected(part) }

  // Stitches that share a hole are never split up.
  claim every j in 0..result.size {
    every i in 0..j { are_apart(result[i], result[j]) }
  }

  var left = copy pattern, found = List<Part>()
  for stitch in pattern {
    invariant every s: Stitch {
      found.sum(part => part.count_of(s)) + Int(left.has(s)) == Int(pattern.has(s))
    }

    invariant every s in left { _rest.has(s) }
    invariant every part in found { is_connected(part) }
    invariant every part in found {
      every a in part {
        every b in left { not a.meets(b) }
      }
    }

    invariant every j in 0..found.size {
      every i in 0..j { are_apart(found[i], found[j]) }
    }

    if left.has(stitch) { found.push(take_part(edit left, stitch)) }
  }

  found
}

pub spec fn has_end(stitches: [Stitch], hole: Hole) -> Bool {
  any s in stitches { s.touches(hole.x, hole.y) }
}

// The hole is the part's top one, and the leftmost if there are several.
pub spec fn is_top_of(hole: Hole, part: [Stitch]) -> Bool {
  has_end(part, hole) and every s in part {
    hole.y < s.first.y or (hole.y == s.first.y and hole.x <= s.first.x)
  }
}

pub fn top_of(stitches: [Stitch]) -> Hole {
  proved require stitches.size > 0
  claim is_top_of(result, stitches)
  claim never panics

  (stitches.min_by(s => (s.first.y, s.first.x)) else panic("there's a stitch")).first
}
