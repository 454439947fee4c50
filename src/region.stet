// The squares of fabric to fill. A square is named by the hole at its top left.
import ./chart { Mistake, Row }
import ./grid { Hole, Stitch }

// The most that a region's width times its height may be.
const max_squares = 500_000
const limit_text: Text = "{max_squares.with_commas()} squares"

type Extent = Int where it >= 1

fn is_within_limit(width: Extent, height: Extent) -> Bool {
  claim result == (width * height <= max_squares)

  width <= max_squares / height  // Their product could overflow.
}

pub type Region { pub readonly width: Extent, pub readonly height: Extent, filled: List<Bool> }
  claim @filled.size == @width * @height
  claim @width * @height <= max_squares

pub fn Region.has(self, square: Hole) -> Bool {
  claim result == @is_filled(square.x, square.y)

  0 <= square.x < @width and 0 <= square.y < @height and @filled[square.y * @width + square.x]
}

// Whether the stitch crosses one of the region's squares, or runs along a side of one.
pub fn Region.holds(self, stitch: Stitch) -> Bool {
  claim result == @has_room_for(stitch)

  match stitch.slant {
    :across => @has(stitch.first) or @has(stitch.first.moved(0, -1))
    :down => @has(stitch.first) or @has(stitch.first.moved(-1, 0))
    :down_right => @has(stitch.first)
    :down_left => @has(stitch.first.moved(-1, 0))
  }
}

// Whether the stitch runs between a filled square and one that isn't.
pub fn Region.is_edge(self, stitch: Stitch) -> Bool {
  claim result == @has_open_side(stitch)

  match stitch.slant {
    :across => @has(stitch.first) != @has(stitch.first.moved(0, -1))
    :down => @has(stitch.first) != @has(stitch.first.moved(-1, 0))
    :down_right | :down_left => false
  }
}

spec fn Region.is_filled(self, x: Int, y: Int) -> Bool {
  0 <= x < @width and 0 <= y < @height and (@filled.get(y * @width + x) else false)
}

// Both of the stitch's ends are corners of one of the region's squares.
pub spec fn Region.has_room_for(self, stitch: Stitch) -> Bool {
  x = stitch.first.x
  y = stitch.first.y
  @spans(x, y, stitch)
    or @spans(x - 1, y, stitch)
    or @spans(x, y - 1, stitch)
    or @spans(x - 1, y - 1, stitch)
}

// The square at (x,y) is filled, and the stitch ends at one of its corners.
spec fn Region.spans(self, x: Int, y: Int, stitch: Stitch) -> Bool {
  @is_filled(x, y)
    and x <= stitch.first.x + stitch.slant.dx <= x + 1
    and y <= stitch.first.y + stitch.slant.dy <= y + 1
}

// The stitch is a side of a filled square that has no filled square beyond it.
pub spec fn Region.has_open_side(self, stitch: Stitch) -> Bool {
  x = stitch.first.x
  y = stitch.first.y
  is_top = stitch.slant == :across and @is_filled(x, y) and not @is_filled(x, y - 1)
  is_bottom = stitch.slant == :across and @is_filled(x, y - 1) and not @is_filled(x, y)
  is_left = stitch.slant == :down and @is_filled(x, y) and not @is_filled(x - 1, y)
  is_right = stitch.slant == :down and @is_filled(x - 1, y) and not @is_filled(x, y)
  is_top or is_bottom or is_left or is_right
}

spec fn is_marked(rows: [Row], x: Int, y: Int) -> Bool {
  rows.get(y) is some(row) and row.marks.get(x) == '#'
}

spec fn is_chart(rows: [Row]) -> Bool {
  every row in rows {
    every mark in row.marks { mark == '#' or mark == '.' or mark == ' ' }
  }
}

// A rectangle of a chart, from its top left square to its bottom right one.
data Bounds { left: Size, top: Size, right: Size, bottom: Size }

// This is the smallest rectangle around the chart's # marks.
spec fn Bounds.are_around(self, rows: [Row]) -> Bool {
  (every x: Int, y: Int {
    if is_marked(rows, x, y) { @left <= x <= @right and @top <= y <= @bottom }
  }) and @are_touched(rows)
}

// There's a # mark in line with each of the four edges.
spec fn Bounds.are_touched(self, rows: [Row]) -> Bool {
  (any y: Int { is_marked(rows, @left, y) })
    and (any y: Int { is_marked(rows, @right, y) })
    and (any x: Int { is_marked(rows, x, @top) })
    and (any x: Int { is_marked(rows, x, @bottom) })
}

spec fn Bounds.area(self) -> Int { (@right - @left + 1) * (@bottom - @top + 1) }

// Checks the chart's marks, and returns none if it has no #. This keeps nothing for each square,
// since the region may yet be refused for its size.
fn marked_bounds(rows: [Row]) -> Bounds? {
  claim succeeds == is_chart(rows)
  claim if succeeds {
    match result {
      some(bounds) => bounds.are_around(rows)
      none => every x: Int, y: Int { not is_marked(rows, x, y) }
    }
  }

  var found: Bounds? = none
  for y, row in rows {
    for x, mark in row.marks {
      invariant if found is some(b) { b.are_touched(rows) and b.top <= b.bottom <= y }
      invariant every i: Int, j: Int {
        if (j < y or (j == y and i < x)) and is_marked(rows, i, j) {
          found is some(b) and b.left <= i <= b.right and b.top <= j <= b.bottom
        }
      }

      match mark {
        '#' => {
          so_far = found else Bounds { left: x, top: y, right: x, bottom: y }
          found = Bounds {
            ..so_far,
            left: min(so_far.left, x),
            right: max(so_far.right, x),
            bottom: y,
          }
        }
        '.' | ' ' => {}
        else => fail row.mistake(x, "expected # for a square to fill, or else . or a space")
      }
    }
  }

  found
}

// The region's squares are just the chart's # marks, counted from this corner of the chart.
spec fn Region.matches(self, rows: [Row], corner: Hole) -> Bool {
  every x: Int, y: Int {
    is_marked(rows, x, y) == @is_filled(x - corner.x, y - corner.y)
  }
}

// There's a filled square along each of its four edges.
spec fn Region.has_no_margin(self) -> Bool {
  (any x in 0..@width { @is_filled(x, 0) })
    and (any x in 0..@width { @is_filled(x, @height - 1) })
    and (any y in 0..@height { @is_filled(0, y) })
    and (any y in 0..@height { @is_filled(@width - 1, y) })
}

// Reads a chart that has a # for each square to fill. Empty margins are cut off.
pub fn parse(text: Str) -> Region {
  spec rows = chart.rows(text)
  claim succeeds
    == (is_chart(rows) and any b: Bounds { b.are_around(rows) and b.area() <= max_squares })
  claim if succeeds {
    any corner: Hole { result.matches(rows, corner) }
  }

  claim if succeeds { result.has_no_margin() }

  drawn = chart.rows(text)
  bounds = marked_bounds(drawn) else fail Mistake.overall("the region has no # to fill")
  width = bounds.right - bounds.left + 1
  height = bounds.bottom - bounds.top + 1
  if not is_within_limit(width, height) {
    fail Mistake.overall("the region is {width}x{height}, but may have at most {limit_text}")
  }

  filled = List.filled_by(width * height, index => {
    drawn[bounds.top + index / width].marks.get(bounds.left + index % width) == '#'
  })

  region = Region { width, height, filled }
  prove region.matches(rows, Hole { x: bounds.left, y: bounds.top })
  region
}

pub type ShapeKind = rectangle | oval | diamond | heart

// A kind of shape, stretched to a size in squares, written as in heart:40x36.
pub data Shape { kind: ShapeKind, width: Extent, height: Extent }
  where is_within_limit(width, height)

pub Shape is Shown {
  fn text(self) -> Text { "{@kind.name}:{@width}x{@height}" }
}

pub Shape is FromText {
  misfit = "must be rectangle, oval, diamond or heart with a size, as in oval:40x30, of at most {limit_text}"

  fn read(text: Str) -> Shape? {
    (name, some(size)) = text.cut(':') else return none
    (across, some(down)) = size.cut('x') else return none
    width = try Extent.of(try across.to_int())
    height = try Extent.of(try down.to_int())
    if not is_within_limit(width, height) { return none }
    Shape { kind: try ShapeKind.from_name(name), width, height }
  }
}

// Whether the center of the square at (x,y) is in the shape or on its edge. This is none for a
// heart, which has no definition but `is_in_heart`.
spec fn Shape.encloses(self, x: Int, y: Int) -> Bool? {
  w: Int = @width
  h: Int = @height
  dx = 2 * x + 1 - w
  dy = 2 * y + 1 - h
  match @kind {
    :rectangle => true
    :oval => (dx * h) * (dx * h) + (dy * w) * (dy * w) <= (w * h) * (w * h)
    :diamond => dx.abs() * h + dy.abs() * w <= w * h
    :heart => none
  }
}

// A square belongs to a shape if its center does.
fn Shape.has(self, x: Int, y: Int) -> Bool {
  claim if @encloses(x, y) is some(is_inside) { result == is_inside }

  // These are distances from the shape's center, in half squares.
  sideways = (2 * x + 1 - @width).abs()
  downward = 2 * y + 1 - @height

  // Stretching a shape into a square keeps its sums in whole numbers. Centers often lie just on a
  // diamond's edge, where rounding would leave it ragged.
  radius = i128(@width * @height)
  across = i128(sideways * @height)
  down = i128(downward.abs() * @width)
  match @kind {
    :rectangle => true
    :oval => across * across + down * down <= radius * radius
    :diamond => across + down <= radius
    :heart => is_in_heart(F64(sideways) / F64(@width), F64(downward) / F64(@height))
  }
}

// Each half of a heart is a round lobe, with a straight side that runs from it down to the tip. `u`
// runs from 0 at the middle to 1 at a side, and `v` from -1 at the top to 1 at the tip.
fn is_in_heart(u: F64, v: F64) -> Bool {
  in_lobe = (u - 0.48).powi(2) + (v + 0.48).powi(2) <= 0.52 * 0.52
  between_lobes = u <= 0.48 and -0.48 <= v <= 0.0
  in_wedge = v >= -0.163 and u <= (1.0 - v) * 0.767  // This side is a tangent of the lobe.
  in_lobe or between_lobes or in_wedge
}

pub fn Shape.region(self) -> Region {
  claim result.width == @width and result.height == @height
  claim every y in 0..@height {
    every x in 0..@width {
      if @encloses(x, y) is some(is_inside) { result.is_filled(x, y) == is_inside }
    }
  }

  // No shape is lopsided, not even a heart.
  claim every y in 0..@height {
    every x in 0..@width {
      result.is_filled(x, y) == result.is_filled(@width - 1 - x, y)
    }
  }

  filled = List.filled_by(@width * @height, index => @has(index % @width, index / @width))
  Region { width: @width, height: @height, filled }
}
