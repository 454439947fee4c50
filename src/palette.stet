// Chooses each journey's color on the map. A color is a number from 0, and there's no last one.
import ./grid { Hole, Stitch }
import ./plan { Entry }

// The first colors, in order.
table Named | code: Str {
  blue      | "#1d5bb8"
  orange    | "#c2530a"
  green     | "#17784a"
  purple    | "#8a3aa8"
  red       | "#b3203f"
  teal      | "#0b7285"
  olive     | "#7a5c00"
  black     | "#1c1a17"
  pink      | "#e0409a"
  lime      | "#64a000"
  sky       | "#2a9fe0"
  gold      | "#c99700"
  violet    | "#7b6cf0"
  navy      | "#14246e"
  brown     | "#5e2f1c"
}

// Journeys take turns with the colors before black. The rest are for where many meet or cross.
const usual_colors = Int(Named.black)

// Long pieces that are woven together can take hundreds of colors. Past the named ones, the three
// channels have different primes for their periods, so no code comes round again for six million
// colors. They stay dark enough for a white number.
fn code_of(color: Int) -> Text {
  if Named.all.get(color) is some(named) { return named.code }
  rgb = (color * 69 % 181) * 0x10000 + (color * 41 % 151) * 0x100 + color * 151 % 223
  "#{rgb.hex(6)}"
}

// Teal is too like the blue and the green to be told apart where it touches them, whichever came
// first. A piece lies right against the other pieces of its part, so it's never teal at all.
fn is_confusing(color: Int, nearby: Set<Int>, is_piece: Bool) -> Bool {
  match Named.all.get(color) {
    some(:teal) => is_piece or nearby.has(Int(Named.blue)) or nearby.has(Int(Named.green))
    some(:blue | :green) => nearby.has(Int(Named.teal))
    else => false
  }
}

// Returns the next of the usual colors that's free, or else the first other one.
fn next_color(previous: Int, is_free: fn(Int) -> Bool) -> Int {
  claim is_free(result)

  for step in 1..=usual_colors {
    color = (previous + step) % usual_colors
    if color != previous and is_free(color) { return color }
  }

  var color = usual_colors
  while color == previous or not is_free(color) { color += 1 }
  color
}

spec fn touch(one: [Stitch], other: [Stitch]) -> Bool {
  any a in one {
    any b in other { a.meets(b) or a.crosses(b) }
  }
}

// A place where journeys can touch. A square is named by its top left hole.
type Spot = hole(Hole) | square(Hole)

spec fn Spot.is_on(self, s: Stitch) -> Bool {
  match self {
    :hole(hole) => s.touches(hole.x, hole.y)
    :square(hole) =>
      s.is_diagonal() and hole.y == s.first.y and hole.x == s.first.x + min(s.slant.dx, 0)
  }
}

// Returns the spots on the stitches. Any stitch that touches them is on one of those too.
fn spots_of(stitches: [Stitch]) -> List<Spot> {
  claim every s in stitches {
    every spot: Spot {
      if spot.is_on(s) { result.has(spot) }
    }
  }

  claim every a in stitches {
    every b: Stitch {
      if b.meets(a) or b.crosses(a) {
        any spot in result { spot.is_on(b) }
      }
    }
  }

  var spots = List<Spot>()
  for stitch in stitches {
    spots.push(:hole(stitch.first))
    spots.push(:hole(stitch.last()))
    if stitch.is_diagonal() {
      spots.push(:square(stitch.first.moved(min(stitch.slant.dx, 0), 0)))
    }
  }

  spots
}

// The colors of the journeys so far that are on each spot.
type Used = Map<Spot, List<Int>>

spec fn has_color(used: Used, spot: Spot, color: Int) -> Bool {
  used.has(spot) and used[spot].has(color)
}

fn colors_at(used: Used, spots: [Spot]) -> Set<Int> {
  claim every spot in spots {
    every color: Int {
      if has_color(used, spot, color) { result.has(color) }
    }
  }

  var colors = Set<Int>()
  for spot in spots { colors.extend(used.get(spot) else continue) }
  colors
}

fn record(edit used: Used, spots: [Spot], color: Int) {
  claim every spot: Spot, other: Int {
    has_color(used, spot, other)
      == (has_color(old used, spot, other) or (other == color and spots.has(spot)))
  }

  for spot in spots { used.get_or_insert(spot, []).push_unique(color) }
}

// Gives each journey a color that's unlike the last one's, and that of any journey that it touches.
fn choose(entries: [Entry]) -> List<Int> {
  claim result.size == entries.size
  claim every j in 0..entries.size {
    every i in 0..j {
      if touch(entries[i].journey.part, entries[j].journey.part) { result[i] != result[j] }
    }
  }

  var colors = List<Int>(), used = Used(), color = -1
  for done, entry in entries {
    invariant colors.size == done
    invariant every i in 0..done {
      every s in entries[i].journey.part {
        every spot: Spot {
          if spot.is_on(s) { has_color(used, spot, colors[i]) }
        }
      }
    }

    invariant every j in 0..done {
      every i in 0..j {
        if touch(entries[i].journey.part, entries[j].journey.part) { colors[i] != colors[j] }
      }
    }

    spots = spots_of(entry.journey.part)
    nearby = colors_at(used, spots)
    color = next_color(color, other => {
      not nearby.has(other) and not is_confusing(other, nearby, entry.pieces > 1)
    })

    record(edit used, spots, color)
    colors.push(color)
  }

  colors
}

// Returns each journey's color, written as #rrggbb.
pub fn codes_for(entries: [Entry]) -> List<Text> { choose(entries).map(code_of) }
