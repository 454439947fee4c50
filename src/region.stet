// The squares of fabric to fill. A square is named by the hole at its top left.
import ./chart { Mistake, Row }
import ./grid { Hole, Stitch }

// The most that a region's width times its height may be.
const max_squares = 500_000

type Extent = Int where it >= 1

pub type Region { pub readonly width: Extent, pub readonly height: Extent, filled: List<Bool> }
  claim @filled.size == @width * @height
  claim @width * @height <= max_squares

pub fn Region.has(self, square: Hole) -> Bool {
  claim result == @is_filled(square.x, square.y)

  0 <= square.x < @width and 0 <= square.y < @height and @filled[square.y * @width + square.x]
}

// Whether the stitch crosses one of the region's squares, or runs along a side of one.
pub fn Region.holds(self, stitch: Stitch) -> Bool {
  claim result == @has_room_for(stitch)

  match stitch.slant {
    :across => @has(stitch.first) or @has(stitch.first.moved(0, -1))
    :down => @has(stitch.first) or @has(stitch.first.moved(-1, 0))
    :down_right => @has(stitch.first)
    :down_left => @has(stitch.first.moved(-1, 0))
  }
}

spec fn Region.is_filled(self, x: Int, y: Int) -> Bool {
  0 <= x < @width and 0 <= y < @height and (@filled.get(y * @width + x) else false)
}

// Both of the stitch's ends are corners of one of the region's squares.
pub spec fn Region.has_room_for(self, stitch: Stitch) -> Bool {
  x = stitch.first.x
  y = stitch.first.y
  @spans(x, y, stitch)
    or @spans(x - 1, y, stitch)
    or @spans(x, y - 1, stitch)
    or @spans(x - 1, y - 1, stitch)
}

// The square at (x,y) is filled, and the stitch ends at one of its corners.
spec fn Region.spans(self, x: Int, y: Int, stitch: Stitch) -> Bool {
  @is_filled(x, y)
    and x <= stitch.first.x + stitch.slant.dx <= x + 1
    and y <= stitch.first.y + stitch.slant.dy <= y + 1
}

spec fn is_marked(rows: [Row], x: Int, y: Int) -> Bool {
  rows.get(y) is some(row) and row.marks.get(x) == '#'
}

spec fn is_chart(rows: [Row]) -> Bool {
  every row in rows {
    every mark in row.marks { mark == '#' or mark == '.' or mark == ' ' }
  }
}

// Returns the positions of the chart's # marks.
fn marked_squares(rows: [Row]) -> List<Hole> {
  claim succeeds == is_chart(rows)
  claim if succeeds {
    every square: Hole { result.has(square) == is_marked(rows, square.x, square.y) }
  }

  var squares = List<Hole>()
  for y, row in rows {
    for x, mark in row.marks {
      invariant every s: Hole {
        squares.has(s) == ((s.y < y or (s.y == y and s.x < x)) and is_marked(rows, s.x, s.y))
      }

      match mark {
        '#' => squares.push(Hole { x, y })
        '.' | ' ' => {}
        else => fail row.mistake(x, "expected # for a square to fill, or else . or a space")
      }
    }
  }

  squares
}

// Returns the top left and the bottom right of the smallest rectangle that holds the squares.
fn corners(squares: [Hole]) -> (Hole, Hole) {
  require squares.size > 0
  claim every s in squares {
    result.0.x <= s.x <= result.1.x and result.0.y <= s.y <= result.1.y
  }

  claim squares.any(s => s.x == result.0.x) and squares.any(s => s.x == result.1.x)
  claim squares.any(s => s.y == result.0.y) and squares.any(s => s.y == result.1.y)

  var from = squares[0], to = squares[0]
  for square in squares {
    from = Hole { x: min(from.x, square.x), y: min(from.y, square.y) }
    to = Hole { x: max(to.x, square.x), y: max(to.y, square.y) }
  }

  (from, to)
}

fn Region.fill(edit self, square: Hole) {
  require 0 <= square.x < @width and 0 <= square.y < @height
  claim @width == old @width and @height == old @height
  claim every x: Int, y: Int {
    @is_filled(x, y) == ((old self).is_filled(x, y) or (x == square.x and y == square.y))
  }

  @filled[square.y * @width + square.x] = true
}

// The region's squares are just the chart's # marks, counted from this corner of the chart.
spec fn Region.matches(self, rows: [Row], corner: Hole) -> Bool {
  every x: Int, y: Int {
    is_marked(rows, x, y) == @is_filled(x - corner.x, y - corner.y)
  }
}

// There's a filled square along each of its four edges.
spec fn Region.has_no_margin(self) -> Bool {
  (any x in 0..@width { @is_filled(x, 0) })
    and (any x in 0..@width { @is_filled(x, @height - 1) })
    and (any y in 0..@height { @is_filled(0, y) })
    and (any y in 0..@height { @is_filled(@width - 1, y) })
}

// Reads a chart that has a # for each square to fill. Empty margins are cut off.
pub fn parse(text: Str) -> Region {
  spec rows = chart.rows(text)
  claim succeeds == (is_chart(rows) and any square: Hole { is_marked(rows, square.x, square.y) })
  claim if succeeds {
    any corner: Hole { result.matches(rows, corner) }
  }

  claim if succeeds { result.has_no_margin() }

  squares = marked_squares(chart.rows(text))
  if squares.is_empty() { fail Mistake.overall("the region has no # to fill") }

  (from, to) = corners(squares)
  width = to.x - from.x + 1
  height = to.y - from.y + 1
  var region = Region { width, height, filled: List.filled(width * height, false) }
  for square in squares {
    region.fill(Hole { x: square.x - from.x, y: square.y - from.y })
  }

  prove every s in squares { region.is_filled(s.x - from.x, s.y - from.y) }
  prove every x: Int, y: Int {
    squares.has(Hole { x, y }) == region.is_filled(x - from.x, y - from.y)
  }

  prove region.matches(rows, from)
  region
}

pub type Outline = rectangle | oval | diamond | heart

// An outline stretched to a size in squares, written as in heart:40x36.
pub data Shape { outline: Outline, width: Extent, height: Extent }

pub Shape is Shown {
  fn text(self) -> Text { "{@outline.name}:{@width}x{@height}" }
}

pub Shape is FromText {
  misfit = "must be rectangle, oval, diamond or heart with a size, as in oval:40x30"

  fn read(text: Str) -> Shape? {
    (name, some(size)) = text.cut(':') else return none
    (across, some(down)) = size.cut('x') else return none
    width = try Extent.of(try across.to_int())
    height = try Extent.of(try down.to_int())
    _ = try Size.of(try width.checked_mul(height))  // No list could hold more squares.
    Shape { outline: try Outline.from_name(name), width, height }
  }
}

// Whether the center of the square at (x,y) is in the outline or on it. This is none for a heart,
// which has no definition but `is_in_heart`.
spec fn Shape.encloses(self, x: Int, y: Int) -> Bool? {
  w: Int = @width
  h: Int = @height
  dx = 2 * x + 1 - w
  dy = 2 * y + 1 - h
  match @outline {
    :rectangle => true
    :oval => (dx * h) * (dx * h) + (dy * w) * (dy * w) <= (w * h) * (w * h)
    :diamond => dx.abs() * h + dy.abs() * w <= w * h
    :heart => none
  }
}

// A square belongs to a shape if its center does.
fn Shape.has(self, x: Int, y: Int) -> Bool {
  claim if @encloses(x, y) is some(is_inside) { result == is_inside }

  // These are distances from the shape's center, in half squares.
  sideways = (2 * x + 1 - @width).abs()
  downward = 2 * y + 1 - @height

  // Stretching a shape into a square keeps its sums in whole numbers. Centers often lie just on a
  // diamond's edge, where rounding would leave it ragged.
  radius = i128(@width * @height)
  across = i128(sideways * @height)
  down = i128(downward.abs() * @width)
  match @outline {
    :rectangle => true
    :oval => across * across + down * down <= radius * radius
    :diamond => across + down <= radius
    :heart => is_in_heart(F64(sideways) / F64(@width), F64(downward) / F64(@height))
  }
}

// Each half of a heart is a round lobe, with a straight side that runs from it down to the tip. `u`
// runs from 0 at the middle to 1 at a side, and `v` from -1 at the top to 1 at the tip.
fn is_in_heart(u: F64, v: F64) -> Bool {
  in_lobe = (u - 0.48).powi(2) + (v + 0.48).powi(2) <= 0.52 * 0.52
  between_lobes = u <= 0.48 and -0.48 <= v <= 0.0
  in_wedge = v >= -0.163 and u <= (1.0 - v) * 0.767  // This side is a tangent of the lobe.
  in_lobe or between_lobes or in_wedge
}

pub fn Shape.region(self) -> Region {
  claim result.width == @width and result.height == @height
  claim every y in 0..@height {
    every x in 0..@width {
      if @encloses(x, y) is some(is_inside) { result.is_filled(x, y) == is_inside }
    }
  }

  // No shape is lopsided, not even a heart.
  claim every y in 0..@height {
    every x in 0..@width {
      result.is_filled(x, y) == result.is_filled(@width - 1 - x, y)
    }
  }

  filled = List.filled_by(@width * @height, index => @has(index % @width, index / @width))
  Region { width: @width, height: @height, filled }
}
