// Pictures of the whole region.
import markup
import ./grid { Hole }
import ./palette
import ./plan { Plan }
import ./region { Region }
import ./summary
import ./svg { Swatch }

fn swatch_for(region: Region, scale: Int) -> Swatch {
  Swatch(Hole { x: 0, y: 0 }, Hole { x: region.width, y: region.height }, scale)
}

// Shades the region's squares, with a rectangle for each run of them in a row.
fn shading(swatch: Swatch, region: Region) -> Html {
  var path = ""
  for y in 0..region.height {
    for x in 0..region.width {
      square = Hole { x, y }
      if not region.has(square) { continue }
      if not region.has(square.moved(-1, 0)) {
        path.add("M{swatch.x(square)} {swatch.y(square)}v{swatch.scale}")
      }

      next = square.moved(1, 0)
      if not region.has(next) { path.add("H{swatch.x(next)}v-{swatch.scale}z") }
    }
  }

  "<path d='{path}' fill='#b8964a' fill-opacity='0.16'/>\n"
}

// Draws the finished work.
pub fn pattern(region: Region, plan: Plan) -> Text {
  swatch = swatch_for(region, 16)
  stitches = plan.kept.flat_map(kept => kept.part)
  body = [swatch.fabric(), shading(swatch, region), swatch.lines(stitches, "#1c1a17", 2)]
  svg.document("Blackwork pattern", swatch.width(), swatch.height(), body)
}

// Shows where each journey goes and starts, and what was dropped.
pub fn map(region: Region, plan: Plan) -> Text {
  entries = plan.entries()
  colors = palette.codes_for(entries)
  var starts = Map<Hole, List<Int>>()
  for entry in entries {
    starts.get_or_insert(entry.journey.start(), []).push(entry.number)
  }

  // Journeys may start at neighboring holes, so a square has to be as wide as the longest number,
  // and taller than the tallest stack of them.
  tallest = starts.map((_, numbers) => numbers.size).max() else 1
  swatch = swatch_for(region, max(12 + tallest * svg.tag_height, svg.tag_width(entries.size)))
  var elements: List<Html> = [swatch.fabric(), shading(swatch, region), swatch.rulers()]
  elements.push(swatch.dotted_lines(plan.dropped.flat_map(part => part), "#77705f", 2))
  for index, entry in entries {
    elements.push(swatch.lines(entry.journey.part, colors[index], 2))
  }

  // These come last, so that no stitch is drawn over a number.
  for start, numbers in starts {
    for place, number in numbers {
      y = swatch.top_of_stack(start, numbers.size) + place * svg.tag_height
      elements.push(svg.tag(swatch.x(start), y, number, colors[number - 1]))
    }
  }

  top = 66
  title = summary.totals(plan)
  stacked = if tallest > 1 { " Stacked numbers share a hole." } else { "" }
  svg.document(title, max(swatch.width(), svg.text_width), top + swatch.height(), [
    svg.heading(32, 20, title),
    svg.caption("Each journey starts at its number.{stacked} Dropped parts are dotted."),
    svg.placed(0, top, elements),
  ])
}
