import ./charts
import ./samples { drawn, repeated }
import ./thread { Gauge, Thread }

test "each run of squares is shaded" {
  area = region.parse("##.#\n.#")
  expect shading(swatch_for(area, 10), area)
    .text()
    .contains("'M44 44v10H64v-10zM74 44v10H84v-10zM54 54v10H64v-10z'")
}

test "a dropped part is on the map, but not in the pattern" {
  area = region.parse("####")
  planned = plan.make(drawn(".-. .-.-.\n\n. . . . ."), 2)
  expect pattern(area, planned).contains("'M76 44L92 44M92 44L108 44'")
  expect not pattern(area, planned).contains("M44 44L")

  picture = map(area, planned)
  expect picture.contains("stroke-dasharray='1 5'><path class='stitches' d='M44 44L70 44'")
  expect picture.contains("<text x='96' y='48' font-size='10' text-anchor='middle' fill='white'>1<")
}

test "the map's squares grow, so that a number of four digits doesn't hide its neighbor" {
  posts = repeated(". .\n|\n. .\n\n. .", 999, 2)
  area = region.Shape { kind: :rectangle, width: 999, height: 2 }.region()
  picture = map(area, plan.make(posts, 1))
  expect picture.contains("<rect x='31967' y='37' width='26'")  // This is number 999.
  expect picture.contains("<rect x='31996' y='37' width='32'")
}

test "row 10,000 has its whole number on the map" {
  area = region.Shape { kind: :rectangle, width: 1, height: 10_000 }.region()
  picture = map(area, plan.make(Set(), 1))
  tag = picture.cut_text("text-anchor='end'>10000<").0.cut_last('<').1 else panic("there's no tag")

  // The number ends here, and its five digits take 28 to 32 pixels, depending on the font.
  expect tag.split('\'').get(1)?.to_int() is some(end) and end >= 32
}

// Chromium draws a path solid if it would have over a million dots.
test "a map's 360,600 dropped stitches are few enough to a path to be dotted" {
  area = region.Shape { kind: :rectangle, width: 300, height: 300 }.region()
  picture = map(area, plan.make(repeated(charts.densest, 300, 300), 1_000_000))
  dropped = picture.cut_text("stroke-dasharray='1 5'>").1 else panic("nothing is dotted")
  counts = dropped.cut_text("</g>").0.split_text("<path").map(path => path.count("M"))
  expect counts.sum() == 360_600

  // A diagonal is 37 pixels long, and has a dot every 6.
  for count in counts { expect count * 37 / 6 <= 1_000_000 }
}

test "the numbers of journeys that start at one hole are stacked, below the ruler" {
  fan = drawn(". .-.\n /|\\\n. . .")
  picture = map(region.parse("##"), plan.make(fan, 1, Thread(Gauge { count: 1, spare: 0 }, 8)))
  for place, y in [34, 48, 62, 76] {
    expect picture.contains(
      "<text x='112' y='{y}' font-size='10' text-anchor='middle' fill='white'>{place + 1}<"
    )
  }
}
