import ./samples { drawn }

test "each run of squares is shaded" {
  area = region.parse("##.#\n.#")
  expect shading(swatch_for(area, 10), area)
    .text()
    .contains("'M44 44v10H64v-10zM74 44v10H84v-10zM54 54v10H64v-10z'")
}

test "a dropped part is on the map, but not in the pattern" {
  area = region.parse("####")
  planned = plan.make(drawn(".-. .-.-.\n\n. . . . ."), 2)
  expect pattern(area, planned).contains("'M76 44L92 44M92 44L108 44'")
  expect not pattern(area, planned).contains("M44 44L")

  picture = map(area, planned)
  expect picture.contains("stroke-dasharray='1 5'><path class='stitches' d='M44 44L70 44'")
  expect picture.contains("<text x='96' y='48' font-size='10' text-anchor='middle' fill='white'>1<")
}
