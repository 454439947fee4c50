// A motif, and the chart that it's drawn in:
//
//     . .-.
//      /|
//     .-. .
//
// Holes are on every other line and column, and stitches go between them.
import ./chart { Mistake, Row }
import ./grid { Hole, Slant, Stitch }

type Period = Int where it >= 1

// One repeat, which is `width` by `height` squares. Its last column of holes is the first column of
// the next repeat, and likewise for rows.
pub type Motif { pub readonly width: Period, pub readonly height: Period, stitches: Set<Stitch> }

// Whether the stitch is there when the motif is repeated in every direction from the hole (0,0).
pub fn Motif.repeats(self, stitch: Stitch) -> Bool {
  claim result == @shows(stitch.first.x, stitch.first.y, stitch.slant)

  @stitches.has(@in_first_repeat(stitch))
}

pub spec fn Motif.shows(self, x: Int, y: Int, slant: Slant) -> Bool {
  @stitches.has(Stitch { first: Hole { x: x.floor_mod(@width), y: y.floor_mod(@height) }, slant })
}

fn Motif.in_first_repeat(self, stitch: Stitch) -> Stitch {
  first = Hole { x: stitch.first.x.floor_mod(@width), y: stitch.first.y.floor_mod(@height) }
  Stitch { first, slant: stitch.slant }
}

// The mark at this column of a row. The spaces at a line's end may be left out.
spec fn mark_at(row: Row, column: Int) -> Char { row.marks.get(column) else ' ' }

spec fn is_mark_for(mark: Char, slant: Slant) -> Bool {
  match slant {
    :across => mark == '-'
    :down => mark == '|'
    :down_right => mark is '\\' | 'X' | 'x'
    :down_left => mark is '/' | 'X' | 'x'
  }
}

// A stitch is drawn halfway between its holes, which are on every other line and column.
spec fn line_of(stitch: Stitch) -> Int { 2 * stitch.first.y + stitch.slant.dy }
spec fn column_of(stitch: Stitch) -> Int { 2 * stitch.first.x + stitch.slant.dx }

spec fn is_drawn(rows: [Row], stitch: Stitch) -> Bool {
  rows.get(line_of(stitch)) is some(row)
    and is_mark_for(mark_at(row, column_of(stitch)), stitch.slant)
}

// Each hole is marked, and between the holes there are only spaces and stitches that fit there.
spec fn is_well_drawn(row: Row, index: Int, columns: Int) -> Bool {
  row.marks.size <= columns
    and every column in 0..columns { belongs_at(mark_at(row, column), index, column) }
}

spec fn belongs_at(mark: Char, line: Int, column: Int) -> Bool {
  if line % 2 == 0 and column % 2 == 0 { return mark is '.' | 'o' | '+' }
  mark == ' ' or any slant in Slant.all {
    is_mark_for(mark, slant) and slant.dy == line % 2 and slant.dx.abs() == column % 2
  }
}

// The chart is a rectangle of at least two holes by two, and has a stitch.
spec fn is_chart(rows: [Row]) -> Bool {
  rows.size >= 3
    and rows.size % 2 == 1
    and rows[0].marks.size >= 3
    and rows[0].marks.size % 2 == 1
    and (every index, row in rows { is_well_drawn(row, index, rows[0].marks.size) })
    and any stitch: Stitch { is_drawn(rows, stitch) }
}

// Moving one stitch by a whole number of repeats puts it on the other.
spec fn Motif.are_in_step(self, one: Stitch, other: Stitch) -> Bool {
  one.slant == other.slant
    and one.first.x.floor_mod(@width) == other.first.x.floor_mod(@width)
    and one.first.y.floor_mod(@height) == other.first.y.floor_mod(@height)
}

// What a position in the chart stands for.
table Place  | expected: Str {
  hole       | "expected a hole, drawn as . or o or +"
  row_gap    | "expected - or a space between two holes"
  column_gap | "expected | or a space below a hole"
  square     | "expected / or \\ or X or a space inside a square"
}

table place_at(is_hole_row: Bool, is_hole_column: Bool) -> Place {
  true  | true  => :hole
  true  | false => :row_gap
  false | true  => :column_gap
  false | false => :square
}

// Returns the stitches that a mark draws, or none if it doesn't belong in this place. `corner` is
// the nearest hole that's neither below the mark nor to its right.
fn stitches_for(mark: Char, place: Place, corner: Hole) -> List<Stitch>? {
  falling = Stitch { first: corner, slant: :down_right }
  rising = Stitch { first: corner.moved(1, 0), slant: :down_left }
  match (place, mark) {
    (:hole, '.' | 'o' | '+') | (:row_gap | :column_gap | :square, ' ') => []
    (:row_gap, '-') => [Stitch { first: corner, slant: :across }]
    (:column_gap, '|') => [Stitch { first: corner, slant: :down }]
    (:square, '\\') => [falling]
    (:square, '/') => [rising]
    (:square, 'X' | 'x') => [falling, rising]
    else => none
  }
}

// `index` is the row's position in the chart, and `columns` is the length of a row of holes.
fn read_row(row: Row, index: Int, columns: Int) -> List<Stitch> {
  proved require index >= 0 and columns >= 0
  claim succeeds == is_well_drawn(row, index, columns)
  claim if succeeds {
    every s: Stitch {
      result.has(s) == (line_of(s) == index and is_mark_for(mark_at(row, column_of(s)), s.slant))
    }
  }

  var stitches = List<Stitch>()
  for column in 0..columns {
    invariant every s: Stitch {
      stitches.has(s)
        == (line_of(s) == index
          and column_of(s) < column
          and is_mark_for(mark_at(row, column_of(s)), s.slant))
    }

    place = place_at(index % 2 == 0, column % 2 == 0)
    mark = row.marks.get(column) else ' '  // The spaces at a line's end may be left out.
    corner = Hole { x: column / 2, y: index / 2 }
    stitches += stitches_for(mark, place, corner) else fail row.mistake(column, place.expected)
  }

  if row.marks.size > columns {
    fail row.mistake(columns, "this line is wider than the first")
  }

  stitches
}

pub fn parse(text: Str) -> Motif {
  spec lines = chart.rows(text)
  claim succeeds == is_chart(lines)
  claim if succeeds {
    lines.size == 2 * result.height + 1 and lines[0].marks.size == 2 * result.width + 1
  }

  // The repeated motif has the stitches that are drawn, their repeats, and no others.
  claim if succeeds {
    every s: Stitch {
      result.shows(s.first.x, s.first.y, s.slant)
        == any d: Stitch { is_drawn(lines, d) and result.are_in_step(d, s) }
    }
  }

  rows = chart.rows(text)
  top = rows.first() else fail Mistake.overall("the motif is empty")

  // If the first line ends in a stitch, this takes in the missing hole, so that it's reported.
  columns = top.marks.size / 2 * 2 + 1
  var drawn = List<Stitch>()
  for index, row in rows {
    invariant every s: Stitch { drawn.has(s) == (line_of(s) < index and is_drawn(rows, s)) }

    drawn += read_row(row, index, columns)
  }

  prove belongs_at(mark_at(top, columns - 1), 0, columns - 1)

  if rows.size % 2 == 0 {
    fail Mistake.overall("the motif has to end with a line of holes")
  }

  if columns < 3 or rows.size < 3 {
    fail Mistake.overall("the motif needs at least two rows and two columns of holes")
  }

  if drawn.is_empty() { fail Mistake.overall("the motif has no stitches") }

  prove drawn.has(drawn[0])
  var motif = Motif { width: columns / 2, height: rows.size / 2, stitches: Set() }
  for done, stitch in drawn {
    invariant every s: Stitch {
      motif.shows(s.first.x, s.first.y, s.slant)
        == any d in drawn[..done] { motif.are_in_step(d, s) }
    }

    motif.stitches.add(motif.in_first_repeat(stitch))
  }

  motif
}
