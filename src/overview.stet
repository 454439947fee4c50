// Pictures of the whole region.
import markup
import ./grid { Hole, Stitch }
import ./plan { Entry, Plan }
import ./region { Region }
import ./summary
import ./svg { Swatch }

fn swatch_for(region: Region, scale: Int) -> Swatch {
  Swatch(Hole { x: 0, y: 0 }, Hole { x: region.width, y: region.height }, scale)
}

// Shades the region's squares, with a rectangle for each run of them in a row.
fn shading(swatch: Swatch, region: Region) -> Html {
  var path = ""
  for y in 0..region.height {
    for x in 0..region.width {
      square = Hole { x, y }
      if not region.has(square) { continue }
      if not region.has(square.moved(-1, 0)) {
        path.add("M{swatch.x(square)} {swatch.y(square)}v{swatch.scale}")
      }

      next = square.moved(1, 0)
      if not region.has(next) { path.add("H{swatch.x(next)}v-{swatch.scale}z") }
    }
  }

  "<path d='{path}' fill='#b8964a' fill-opacity='0.16'/>\n"
}

// Draws the finished work.
pub fn pattern(region: Region, plan: Plan) -> Text {
  swatch = swatch_for(region, 16)
  stitches = plan.kept.flat_map(kept => kept.part)
  body = [swatch.fabric(), shading(swatch, region), swatch.lines(stitches, "#1c1a17", 2)]
  svg.document("Blackwork pattern", swatch.width(), swatch.height(), body)
}

// Journeys take turns with the first few of these. The rest are for where many pieces meet.
const thread_colors: List<Text> = [
  "#1d5bb8", "#c2530a", "#17784a", "#8a3aa8", "#b3203f", "#0b7285", "#7a5c00",
  "#1c1a17", "#e0409a", "#64a000", "#2a9fe0", "#c99700", "#7b6cf0", "#14246e", "#5e2f1c",
]

const usual_colors = 7

// This one is too like the blue and the green to be told apart where it touches them.
const teal = 5

// Even one stitch to a thread doesn't use up the list, but nothing proves that no split could.
fn thread_color(shade: Int) -> Text { thread_colors.get(shade) else "hsl({shade * 137},70%,35%)" }

// Returns the next of the usual colors that's free, or else the first other one.
fn next_shade(previous: Int, is_free: fn(Int) -> Bool) -> Int {
  for step in 1..=usual_colors {
    shade = (previous + step) % usual_colors
    if shade != previous and is_free(shade) { return shade }
  }

  var shade = usual_colors
  while shade == previous or not is_free(shade) { shade += 1 }
  shade
}

spec fn touch(one: [Stitch], other: [Stitch]) -> Bool {
  any a in one {
    any b in other { a.meets(b) or a.crosses(b) }
  }
}

// Gives each journey a shade that differs from the last one's, and from that of any that it
// touches.
fn shades_for(entries: [Entry]) -> List<Int> {
  claim result.size == entries.size
  claim every j in 0..entries.size {
    every i in 0..j {
      if touch(entries[i].journey.part, entries[j].journey.part) { result[i] != result[j] }
    }
  }

  var shades = List<Int>(), taken = Set<(Hole, Int)>(), shade = -1
  for entry in entries {
    // Only pieces can share a hole.
    stitches = if entry.pieces > 1 { entry.journey.part[..] } else { [] }
    holes = stitches.flat_map(stitch => [stitch.first, stitch.last()])
    shade = next_shade(shade, other => {
      not holes.any(hole => other == teal or taken.has((hole, other)))
    })

    for hole in holes { taken.add((hole, shade)) }
    shades.push(shade)
  }

  shades
}

fn colors_for(entries: [Entry]) -> List<Text> { shades_for(entries).map(thread_color) }

// Shows where each journey goes and starts, and what was dropped.
pub fn map(region: Region, plan: Plan) -> Text {
  entries = plan.entries()
  colors = colors_for(entries)
  var starts = Map<Hole, List<Int>>()
  for entry in entries {
    starts.get_or_insert(entry.journey.start(), []).push(entry.number)
  }

  // Journeys may start at neighboring holes, so a square has to be as wide as the longest number,
  // and taller than the tallest stack of them.
  tallest = starts.map((_, numbers) => numbers.size).max() else 1
  swatch = swatch_for(region, max(12 + tallest * svg.tag_height, svg.tag_width(entries.size)))
  var pieces: List<Html> = [swatch.fabric(), shading(swatch, region), swatch.rulers()]
  pieces.push(swatch.dotted_lines(plan.dropped.flat_map(part => part), "#77705f", 2))
  for index, entry in entries {
    pieces.push(swatch.lines(entry.journey.part, colors[index], 2))
  }

  // These come last, so that no stitch is drawn over a number.
  for start, numbers in starts {
    for place, number in numbers {
      y = swatch.top_of_stack(start, numbers.size) + place * svg.tag_height
      pieces.push(svg.tag(swatch.x(start), y, number, colors[number - 1]))
    }
  }

  top = 66
  title = summary.totals(plan)
  stacked = if tallest > 1 { " Stacked numbers share a hole." } else { "" }
  svg.document(title, max(swatch.width(), svg.text_width), top + swatch.height(), [
    svg.heading(32, 20, title),
    svg.caption("Each journey starts at its number.{stacked} Dropped parts are dotted."),
    svg.placed(0, top, pieces),
  ])
}
