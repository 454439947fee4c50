import ./samples { Sample, Spool, drawn, repeated, scattered }
import ./thread { Gauge, Thread }

test "each run of squares is shaded" {
  area = region.parse("##.#\n.#")
  expect shading(swatch_for(area, 10), area)
    .text()
    .contains("'M44 44v10H64v-10zM74 44v10H84v-10zM54 54v10H64v-10z'")
}

test "a dropped part is on the map, but not in the pattern" {
  area = region.parse("####")
  planned = plan.make(drawn(".-. .-.-.\n\n. . . . ."), 2)
  expect pattern(area, planned).contains("'M76 44L92 44M92 44L108 44'")
  expect not pattern(area, planned).contains("M44 44L")

  picture = map(area, planned)
  expect picture.contains("stroke-dasharray='1 5'><path class='stitches' d='M44 44L70 44'")
  expect picture.contains("<text x='96' y='48' font-size='10' text-anchor='middle' fill='white'>1<")
}

test "the map's squares grow, so that a number of four digits doesn't hide its neighbor" {
  posts = repeated(". .\n|\n. .\n\n. .", 999, 2)
  area = region.Shape { outline: :rectangle, width: 999, height: 2 }.region()
  picture = map(area, plan.make(posts, 1))
  expect picture.contains("<rect x='31967' y='37' width='26'")  // This is number 999.
  expect picture.contains("<rect x='31996' y='37' width='32'")
}

test "row 10,000 has its whole number on the map" {
  area = region.Shape { outline: :rectangle, width: 1, height: 10_000 }.region()
  picture = map(area, plan.make(Set(), 1))
  tag = picture.cut_text("text-anchor='end'>10000<").0.cut_last('<').1 else panic("there's no tag")

  // The number ends here, and its five digits take 28 to 32 pixels, depending on the font.
  expect tag.split('\'').get(1)?.to_int() is some(end) and end >= 32
}

// Chromium draws a path solid if it would have over a million dots.
test "a map's 360,600 dropped stitches are few enough to a path to be dotted" {
  area = region.Shape { outline: :rectangle, width: 300, height: 300 }.region()
  picture = map(area, plan.make(repeated(".-.\n|X|\n.-.", 300, 300), 1_000_000))
  dropped = picture.cut_text("stroke-dasharray='1 5'>").1 else panic("nothing is dotted")
  counts = dropped.cut_text("</g>").0.split_text("<path").map(path => path.count("M"))
  expect counts.sum() == 360_600

  // A diagonal is 37 pixels long, and has a dot every 6.
  for count in counts { expect count * 37 / 6 <= 1_000_000 }
}

fn check_colors(planned: Plan) {
  entries = planned.entries()
  var seen = Map<(Int, Int, Text), Int>()
  for index, color in colors_for(entries) {
    expect thread_colors.has(color) and (entries[index].pieces == 1 or color != "#0b7285")
    for stitch in entries[index].journey.part {
      // These are the stitch's ends and its middle, in half squares.
      for step in 0..=2 {
        x = 2 * stitch.first.x + step * stitch.slant.dx
        y = 2 * stitch.first.y + step * stitch.slant.dy
        expect seen.get_or_insert((x, y, color), index) == index
      }
    }
  }

  for (x, y, color), _ in seen {
    if color == "#0b7285" {
      expect not seen.has((x, y, "#1d5bb8")) and not seen.has((x, y, "#17784a"))
    }
  }
}

test "journeys that share a hole or cross have different colors" (
  samples: List<Sample>,
  spool: Spool,
) {
  check_colors(plan.make(scattered(samples), 1, spool.thread()))
  check_colors(plan.make(scattered(samples), 1))
}

test "so do those of woven patterns, split or not" (spool: Spool?) {
  chart = each(". .\n X\n. .", ". . .\n X\n. . .\n   X\n. . .")
  check_colors(plan.make(repeated(chart, 12, 9), 1, spool.map(one => one.thread())))
}

test "so do eight that meet at every hole" {
  one_stitch = Thread(Gauge { count: 1, spare: 0 }, 8)
  check_colors(plan.make(repeated(".-.\n|X|\n.-.", 12, 12), 1, one_stitch))
}

// A color that's always written as #rrggbb can't be the same as another under two names.
test "no two shades are one color, and none is that of the dropped parts" {
  colors = List.filled_by(100_000, thread_color) + ["#77705f"]
  expect Set.of(colors).size == colors.size
  expect colors.all(color => color.size == 7 and color[1..].parse_digits(16) is not none)
  expect colors.all(color => color == color.lower_ascii())
}

test "journeys that don't touch take the usual colors in turn" {
  colors = colors_for(plan.make(repeated(". .\n|\n. .", 8, 1), 1).entries())
  expect colors == thread_colors[..7] + thread_colors[..2]
}

test "the numbers of journeys that start at one hole are stacked, below the ruler" {
  fan = drawn(". .-.\n /|\\\n. . .")
  picture = map(region.parse("##"), plan.make(fan, 1, Thread(Gauge { count: 1, spare: 0 }, 8)))
  for place, y in [34, 48, 62, 76] {
    expect picture.contains(
      "<text x='112' y='{y}' font-size='10' text-anchor='middle' fill='white'>{place + 1}<"
    )
  }
}
