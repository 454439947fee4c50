// The stitches to sew: a motif that's repeated over a region and trimmed to fit, and its outline.
import ./grid { Hole, Slant, Stitch }
import ./motif { Motif }
import ./region { Region }

// One repeat is in the middle of the region, so that opposite edges are trimmed alike. If it can't
// be centered exactly, it's half a square up or to the left.
spec fn belongs(stitch: Stitch, motif: Motif, region: Region) -> Bool {
  x = stitch.first.x - (region.width - motif.width).floor_div(2)
  y = stitch.first.y - (region.height - motif.height).floor_div(2)
  region.has_room_for(stitch) and motif.shows(x, y, stitch.slant)
}

// Returns the pattern's stitches, with their first holes in reading order.
pub fn fill(motif: Motif, region: Region) -> Set<Stitch> {
  claim every stitch: Stitch { result.has(stitch) == belongs(stitch, motif, region) }
  claim every stitch in result { stitch.is_in_range() }

  left = (region.width - motif.width).floor_div(2)
  top = (region.height - motif.height).floor_div(2)
  var stitches = Set<Stitch>()
  for y in 0..region.height + 1 {
    invariant every s: Stitch {
      stitches.has(s) == (s.first.y < y and belongs(s, motif, region))
    }

    for x in 0..region.width + 1 {
      invariant every s: Stitch {
        stitches.has(s) == (is_done(s, x, y, 0) and belongs(s, motif, region))
      }

      for done, slant in Slant.all {
        invariant every s: Stitch {
          stitches.has(s) == (is_done(s, x, y, done) and belongs(s, motif, region))
        }

        stitch = Stitch { first: Hole { x, y }, slant }
        in_motif = Stitch { first: stitch.first.moved(-left, -top), slant }
        if region.holds(stitch) and motif.repeats(in_motif) { stitches.add(stitch) }
      }
    }
  }

  stitches
}

// Returns the stitches around each of the region's islands and gaps, with their first holes in
// reading order.
pub fn outline(region: Region) -> Set<Stitch> {
  claim every stitch: Stitch { result.has(stitch) == region.has_open_side(stitch) }
  claim every stitch in result { stitch.is_in_range() }

  // It never sticks out or cuts a corner.
  claim every stitch in result { region.has_room_for(stitch) and not stitch.is_diagonal() }

  // It has no loose end: no hole has just one of its stitches.
  claim every hole: Hole { hole.stitches().count(stitch => result.has(stitch)) != 1 }

  var stitches = Set<Stitch>()
  for y in 0..region.height + 1 {
    invariant every s: Stitch {
      stitches.has(s) == (s.first.y < y and region.has_open_side(s))
    }

    for x in 0..region.width + 1 {
      invariant every s: Stitch {
        stitches.has(s) == (is_done(s, x, y, 0) and region.has_open_side(s))
      }

      for slant in Slant.all {
        stitch = Stitch { first: Hole { x, y }, slant }
        if region.is_edge(stitch) { stitches.add(stitch) }
      }
    }
  }

  stitches
}

// Whether a loop has tried the stitch, once it has tried this many slants at the hole (x,y).
spec fn is_done(stitch: Stitch, x: Int, y: Int, slants: Int) -> Bool {
  stitch.first.y < y
    or (stitch.first.y == y and stitch.first.x < x)
    or (stitch.first.y == y and stitch.first.x == x and Int(stitch.slant) < slants)
}
