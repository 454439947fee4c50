// Pictures of the whole region.
import markup
import ./grid { Hole, Stitch }
import ./plan { Entry, Plan }
import ./region { Region }
import ./summary
import ./svg { Swatch }

fn swatch_for(region: Region, scale: Int) -> Swatch {
  Swatch(Hole { x: 0, y: 0 }, Hole { x: region.width, y: region.height }, scale)
}

// Shades the region's squares, with a rectangle for each run of them in a row.
fn shading(swatch: Swatch, region: Region) -> Html {
  var path = ""
  for y in 0..region.height {
    for x in 0..region.width {
      square = Hole { x, y }
      if not region.has(square) { continue }
      if not region.has(square.moved(-1, 0)) {
        path.add("M{swatch.x(square)} {swatch.y(square)}v{swatch.scale}")
      }

      next = square.moved(1, 0)
      if not region.has(next) { path.add("H{swatch.x(next)}v-{swatch.scale}z") }
    }
  }

  "<path d='{path}' fill='#b8964a' fill-opacity='0.16'/>\n"
}

// Draws the finished work.
pub fn pattern(region: Region, plan: Plan) -> Text {
  swatch = swatch_for(region, 16)
  stitches = plan.kept.flat_map(kept => kept.part)
  body = [swatch.fabric(), shading(swatch, region), swatch.lines(stitches, "#1c1a17", 2)]
  svg.document("Blackwork pattern", swatch.width(), swatch.height(), body)
}

// Journeys take turns with the first few of these. The rest are for where many meet or cross.
const thread_colors: List<Text> = [
  "#1d5bb8", "#c2530a", "#17784a", "#8a3aa8", "#b3203f", "#0b7285", "#7a5c00",
  "#1c1a17", "#e0409a", "#64a000", "#2a9fe0", "#c99700", "#7b6cf0", "#14246e", "#5e2f1c",
]

const usual_colors = 7

// Teal is too like the blue and the green to be told apart where it touches them.
const blue = 0
const green = 2
const teal = 5

fn clashes(shade: Int, nearby: Set<Int>) -> Bool {
  nearby.has(shade)
    or (shade == teal and (nearby.has(blue) or nearby.has(green)))
    or (nearby.has(teal) and (shade == blue or shade == green))
}

// Long pieces that are woven together can take hundreds of shades. Past the list, the three
// channels have different primes for their periods, so no color comes round again for six million
// shades. They stay dark enough for a white number.
fn thread_color(shade: Int) -> Text {
  rgb = (shade * 69 % 181) * 0x10000 + (shade * 41 % 151) * 0x100 + shade * 151 % 223
  thread_colors.get(shade) else "#{rgb.hex(6)}"
}

// Returns the next of the usual colors that's free, or else the first other one.
fn next_shade(previous: Int, is_free: fn(Int) -> Bool) -> Int {
  claim is_free(result)

  for step in 1..=usual_colors {
    shade = (previous + step) % usual_colors
    if shade != previous and is_free(shade) { return shade }
  }

  var shade = usual_colors
  while shade == previous or not is_free(shade) { shade += 1 }
  shade
}

spec fn touch(one: [Stitch], other: [Stitch]) -> Bool {
  any a in one {
    any b in other { a.meets(b) or a.crosses(b) }
  }
}

// A place where journeys can touch. A square is named by its top left hole.
type Spot = hole(Hole) | square(Hole)

spec fn Spot.is_on(self, s: Stitch) -> Bool {
  match self {
    :hole(hole) => s.touches(hole.x, hole.y)
    :square(hole) =>
      s.is_diagonal() and hole.y == s.first.y and hole.x == s.first.x + min(s.slant.dx, 0)
  }
}

// Returns the spots on the stitches. Any stitch that touches them is on one of those too.
fn spots_of(stitches: [Stitch]) -> List<Spot> {
  claim every s in stitches {
    every spot: Spot {
      if spot.is_on(s) { result.has(spot) }
    }
  }

  claim every a in stitches {
    every b: Stitch {
      if b.meets(a) or b.crosses(a) {
        any spot in result { spot.is_on(b) }
      }
    }
  }

  var spots = List<Spot>()
  for stitch in stitches {
    spots.push(:hole(stitch.first))
    spots.push(:hole(stitch.last()))
    if stitch.is_diagonal() {
      spots.push(:square(stitch.first.moved(min(stitch.slant.dx, 0), 0)))
    }
  }

  spots
}

// The shades that have been drawn at each spot.
type Drawn = Map<Spot, List<Int>>

spec fn has_shade(drawn: Drawn, spot: Spot, shade: Int) -> Bool {
  drawn.has(spot) and drawn[spot].has(shade)
}

fn shades_at(drawn: Drawn, spots: [Spot]) -> Set<Int> {
  claim every spot in spots {
    every shade: Int {
      if has_shade(drawn, spot, shade) { result.has(shade) }
    }
  }

  var shades = Set<Int>()
  for spot in spots { shades.extend(drawn.get(spot) else continue) }
  shades
}

fn draw(edit drawn: Drawn, spots: [Spot], shade: Int) {
  claim every spot: Spot, other: Int {
    has_shade(drawn, spot, other)
      == (has_shade(old drawn, spot, other) or (other == shade and spots.has(spot)))
  }

  for spot in spots { drawn.get_or_insert(spot, []).push_unique(shade) }
}

// Gives each journey a shade that's unlike the last one's, and that of any journey that it touches.
fn shades_for(entries: [Entry]) -> List<Int> {
  claim result.size == entries.size
  claim every j in 0..entries.size {
    every i in 0..j {
      if touch(entries[i].journey.part, entries[j].journey.part) { result[i] != result[j] }
    }
  }

  var shades = List<Int>(), drawn = Drawn(), shade = -1
  for done, entry in entries {
    invariant shades.size == done
    invariant every i in 0..done {
      every s in entries[i].journey.part {
        every spot: Spot {
          if spot.is_on(s) { has_shade(drawn, spot, shades[i]) }
        }
      }
    }

    invariant every j in 0..done {
      every i in 0..j {
        if touch(entries[i].journey.part, entries[j].journey.part) { shades[i] != shades[j] }
      }
    }

    spots = spots_of(entry.journey.part)
    nearby = shades_at(drawn, spots)
    shade = next_shade(shade, other => {
      not clashes(other, nearby) and (other != teal or entry.pieces == 1)
    })

    draw(edit drawn, spots, shade)
    shades.push(shade)
  }

  shades
}

fn colors_for(entries: [Entry]) -> List<Text> { shades_for(entries).map(thread_color) }

// Shows where each journey goes and starts, and what was dropped.
pub fn map(region: Region, plan: Plan) -> Text {
  entries = plan.entries()
  colors = colors_for(entries)
  var starts = Map<Hole, List<Int>>()
  for entry in entries {
    starts.get_or_insert(entry.journey.start(), []).push(entry.number)
  }

  // Journeys may start at neighboring holes, so a square has to be as wide as the longest number,
  // and taller than the tallest stack of them.
  tallest = starts.map((_, numbers) => numbers.size).max() else 1
  swatch = swatch_for(region, max(12 + tallest * svg.tag_height, svg.tag_width(entries.size)))
  var pieces: List<Html> = [swatch.fabric(), shading(swatch, region), swatch.rulers()]
  pieces.push(swatch.dotted_lines(plan.dropped.flat_map(part => part), "#77705f", 2))
  for index, entry in entries {
    pieces.push(swatch.lines(entry.journey.part, colors[index], 2))
  }

  // These come last, so that no stitch is drawn over a number.
  for start, numbers in starts {
    for place, number in numbers {
      y = swatch.top_of_stack(start, numbers.size) + place * svg.tag_height
      pieces.push(svg.tag(swatch.x(start), y, number, colors[number - 1]))
    }
  }

  top = 66
  title = summary.totals(plan)
  stacked = if tallest > 1 { " Stacked numbers share a hole." } else { "" }
  svg.document(title, max(swatch.width(), svg.text_width), top + swatch.height(), [
    svg.heading(32, 20, title),
    svg.caption("Each journey starts at its number.{stacked} Dropped parts are dotted."),
    svg.placed(0, top, pieces),
  ])
}
