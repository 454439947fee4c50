import ./charts
import ./samples { drawn, repeated, subsets }
import ./summary

// Lists what a panel of a diagram shows on one side: each line, with its number if it has one.
fn lines_in(panel: Str, side: Str) -> List<Text> {
  panel.lines().filter(line => line.starts_with("<g class='{side}'")).map(line => {
    path = line.split_text("d='").list()[1].cut('\'').0
    if line.cut_text("'white'>").1 is some(rest) { "{rest.cut('<').0}: {path}" } else { "{path}" }
  })
}

test "the front is numbered in order, with the side branch in the first panel" {
  journey = Journey(drawn(charts.spur).keys())
  entry = plan.Entry { number: 1, piece: 1, pieces: 1, journey }
  picture = draw(summary.journey_line(entry, none), journey)
  (way_out, some(way_home)) = picture.cut_text("The way home") else panic("there's one panel")
  expect picture.contains("<title>Journey 1: 5 stitches, from hole (0,1)</title>")
  expect lines_in(way_out, "front") == ["1: M44 92L92 92", "2: M140 92L140 44", "3: M140 92L188 92"]
  expect lines_in(way_out, "back") == ["M92 92L140 92", "M140 44L140 92", "M188 92L236 92"]
  expect lines_in(way_home, "front") == ["4: M236 92L188 92", "5: M140 92L92 92"]
  expect lines_in(way_home, "back") == ["M188 92L140 92", "M92 92L44 92"]
}

fn check_tags_apart(panel: Str) {
  tags = panel.split_text("<g stroke='none'><rect").list()[1..].map(tag => {
    values = tag.split('\'').filter_map(value => value.to_int())
    (values[0], values[1], values[2], values[3])
  })

  for i, (x, y, width, height) in tags {
    for (other_x, other_y, other_width, _) in tags[..i] {
      expect x >= other_x + other_width or other_x >= x + width or (y - other_y).abs() >= height
    }
  }
}

test "no number hides another, even where every stitch is there" {
  size = each(1, 4, 9)
  picture = draw("Journey 1", Journey(repeated(charts.densest, size, size).keys()))
  for panel in picture.split_text("The way home") { check_tags_apart(panel) }
}

// A tag can only reach those on its own square or the next, so two squares show every case.
test "no number hides another, whatever the stitches and however long the numbers" {
  number = 10.pow(each(0..10))
  (width, height) = each((2, 1), (1, 2))
  for part in subsets(repeated(charts.densest, width, height).keys()) {
    swatch = Swatch.around(part.keys(), scale_for(part, number))
    labels = part.map(stitch => {
      label(swatch, Arrow { number, tail: stitch.first, tip: stitch.last(), leg: :out }, part)
    })

    check_tags_apart(Html.join(labels).text())
  }
}
