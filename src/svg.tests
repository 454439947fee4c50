test "stitches are placed from the swatch's own corner" {
  swatch = Swatch(Hole { x: 5, y: 2 }, Hole { x: 7, y: 3 }, 10)
  expect swatch.width() == 108 and swatch.height() == 98
  expect swatch.lines([Stitch { first: Hole { x: 6, y: 2 }, slant: :down_left }], "red", 2)
    .text()
    .contains("'M54 44L44 54'")
}

// A ruler's digit is at most this wide. DejaVu Sans is the widest of the usual fonts.
const widest_digit = 6.4

// Returns where each of the rulers' numbers with this anchor is fixed, and how wide it is.
fn ruler_numbers(swatch: Swatch, anchor: Str) -> List<(F64, F64)> {
  swatch.rulers()
    .text()
    .split_text("<text x='")
    .list()[1..]
    .filter(tag => tag.contains("text-anchor='{anchor}'"))
    .map(tag => {
      x = tag.cut('\'').0.to_float() else panic("a number has a position")
      digits = tag.cut_text("</text>").0.cut_last('>').1 else panic("a number has digits")
      (x, F64(digits.size) * widest_digit)
    })
}

test "a ruler's numbers are on the page and off the cloth, however long they are" {
  // The numbers gain a digit partway along each ruler.
  corner = Hole { x: 10.pow(each(1..10)) - 5, y: 10.pow(each(1..10)) - 5 }
  stitches = [corner, corner.moved(9, 9)].map(first => Stitch { first, slant: :down_right })
  swatch = Swatch.around(stitches, each(26, 48))
  cloth = swatch.fabric().text().split('"').get(1)?.to_float() else panic("the cloth has an edge")

  rows = ruler_numbers(swatch, "end")
  columns = ruler_numbers(swatch, "middle")
  expect rows.size >= 3 and columns.size >= 3
  for (end, width) in rows { expect width <= end < cloth }
  for (middle, width) in columns {
    expect width / 2.0 <= middle <= F64(swatch.width()) - width / 2.0
  }
}

test "each row of holes is drawn once, even if there are too many holes for one path" {
  (right, bottom) = each((500_000, 1), (1, 500_000))
  swatch = Swatch(Hole { x: 0, y: 0 }, Hole { x: right, y: bottom }, 16)
  fabric = swatch.fabric().text()
  rows = fabric.split_text("M{swatch.left_margin} ").list()[1..].map(row => row.cut('H').0.to_int())
  expect fabric.count("<path") == 2 and rows.size == bottom + 1
  for y, row in rows { expect row == 44 + 16 * y }
}
