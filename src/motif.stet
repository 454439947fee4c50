// A motif, and the chart that it's drawn in:
//
//     . .-.
//      /|
//     .-. .
//
// Holes are on every other line and column, and stitches go between them.
import ./chart { Mistake, Row }
import ./grid { Hole, Slant, Stitch }

type Period = Int where it >= 1

// One repeat, which is `width` by `height` squares. Its last column of holes is the first column of
// the next repeat, and likewise for rows.
pub type Motif { pub readonly width: Period, pub readonly height: Period, stitches: Set<Stitch> }

// Whether the stitch is there when the motif is repeated in every direction from the hole (0,0).
pub fn Motif.repeats(self, stitch: Stitch) -> Bool {
  claim result == @shows(stitch.first.x, stitch.first.y, stitch.slant)

  @stitches.has(@in_first_repeat(stitch))
}

pub spec fn Motif.shows(self, x: Int, y: Int, slant: Slant) -> Bool {
  @stitches.has(Stitch { first: Hole { x: x.floor_mod(@width), y: y.floor_mod(@height) }, slant })
}

fn Motif.in_first_repeat(self, stitch: Stitch) -> Stitch {
  first = Hole { x: stitch.first.x.floor_mod(@width), y: stitch.first.y.floor_mod(@height) }
  Stitch { first, slant: stitch.slant }
}

// What a position in the chart stands for.
table Place  | expected: Str {
  hole       | "expected a hole, drawn as . or o or +"
  row_gap    | "expected - or a space between two holes"
  column_gap | "expected | or a space below a hole"
  square     | "expected / or \\ or X or a space inside a square"
}

table place_at(is_hole_row: Bool, is_hole_column: Bool) -> Place {
  true  | true  => :hole
  true  | false => :row_gap
  false | true  => :column_gap
  false | false => :square
}

// Returns the stitches that a mark draws, or none if it doesn't belong in this place. `corner` is
// the nearest hole that's neither below the mark nor to its right.
fn stitches_for(mark: Char, place: Place, corner: Hole) -> List<Stitch>? {
  falling = Stitch { first: corner, slant: :down_right }
  rising = Stitch { first: corner.moved(1, 0), slant: :down_left }
  match (place, mark) {
    (:hole, '.' | 'o' | '+') | (:row_gap | :column_gap | :square, ' ') => []
    (:row_gap, '-') => [Stitch { first: corner, slant: :across }]
    (:column_gap, '|') => [Stitch { first: corner, slant: :down }]
    (:square, '\\') => [falling]
    (:square, '/') => [rising]
    (:square, 'X' | 'x') => [falling, rising]
    else => none
  }
}

// `index` is the row's position in the chart, and `columns` is the length of a row of holes.
fn read_row(row: Row, index: Int, columns: Int) -> List<Stitch> {
  var stitches = List<Stitch>()
  for column in 0..columns {
    place = place_at(index % 2 == 0, column % 2 == 0)
    mark = row.marks.get(column) else ' '  // The spaces at a line's end may be left out.
    corner = Hole { x: column / 2, y: index / 2 }
    stitches += stitches_for(mark, place, corner) else fail row.mistake(column, place.expected)
  }

  if row.marks.size > columns {
    fail row.mistake(columns, "this line is wider than the first")
  }

  stitches
}

pub fn parse(text: Str) -> Motif {
  rows = chart.rows(text)
  top = rows.first() else fail Mistake.overall("the motif is empty")

  // If the first line ends in a stitch, this takes in the missing hole, so that it's reported.
  columns = top.marks.size / 2 * 2 + 1
  var drawn = List<Stitch>()
  for index, row in rows { drawn += read_row(row, index, columns) }

  if rows.size % 2 == 0 {
    fail Mistake.overall("the motif has to end with a line of holes")
  }

  if columns < 3 or rows.size < 3 {
    fail Mistake.overall("the motif needs at least two rows and two columns of holes")
  }

  if drawn.is_empty() { fail Mistake.overall("the motif has no stitches") }

  var motif = Motif { width: columns / 2, height: rows.size / 2, stitches: Set() }
  for stitch in drawn { motif.stitches.add(motif.in_first_repeat(stitch)) }
  motif
}
