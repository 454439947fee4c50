// The fabric: a grid of holes, with x to the right and y down.

pub data Hole { x: Int, y: Int }

pub Hole is Shown {
  fn text(self) -> Text { "({@x},{@y})" }
}

// Reading order: from top to bottom, and then from left to right.
pub fn Hole.is_before(self, other: Hole) -> Bool {
  @y < other.y or (@y == other.y and @x < other.x)
}

pub fn Hole.moved(self, dx: Int, dy: Int) -> Hole { Hole { x: @x + dx, y: @y + dy } }

pub spec fn Hole.is_next_to(self, other: Hole) -> Bool {
  max((other.x - @x).abs(), (other.y - @y).abs()) == 1
}

// Sums and differences of such coordinates can't overflow. No region is nearly this large.
pub spec fn is_in_range(x: Int, y: Int) -> Bool { x.abs() <= 1 << 60 and y.abs() <= 1 << 60 }

// The way that a stitch runs from its first hole.
pub table Slant | dx: Int | dy: Int {
  across        | 1       | 0
  down_right    | 1       | 1
  down          | 0       | 1
  down_left     | -1      | 1
}

// A line between two neighboring holes. It's named by the one that's first in reading order, so
// there's only one way to write each stitch.
pub data Stitch { first: Hole, slant: Slant }

pub fn Stitch.last(self) -> Hole { @first.moved(@slant.dx, @slant.dy) }

// `hole` is one of the stitch's ends.
pub fn Stitch.other_end(self, hole: Hole) -> Hole {
  if @first == hole { @last() } else { @first }
}

pub fn Stitch.is_diagonal(self) -> Bool { @slant is :down_right | :down_left }

pub Stitch is Shown {
  fn text(self) -> Text { "{@first}-{@last()}" }
}

// Returns the stitch from one hole to another, or none if they aren't neighbors.
pub fn Stitch.between(one: Hole, other: Hole) -> Stitch? {
  claim every stitch: Stitch { stitch.joins(one, other) == (result == stitch) }

  (first, last) = if one.is_before(other) { (one, other) } else { (other, one) }
  slant: Slant = match (last.x - first.x, last.y - first.y) {
    (1, 0) => :across
    (1, 1) => :down_right
    (0, 1) => :down
    (-1, 1) => :down_left
    else => return none
  }

  Stitch { first, slant }
}

// These are the stitch's two ends, in either order.
pub spec fn Stitch.joins(self, one: Hole, other: Hole) -> Bool {
  one != other and @touches(one.x, one.y) and @touches(other.x, other.y)
}

pub spec fn Stitch.touches(self, x: Int, y: Int) -> Bool {
  (@first.x == x and @first.y == y) or (@first.x + @slant.dx == x and @first.y + @slant.dy == y)
}

// The two stitches share a hole. Diagonals that only cross don't meet.
pub spec fn Stitch.meets(self, other: Stitch) -> Bool {
  other.touches(@first.x, @first.y) or other.touches(@first.x + @slant.dx, @first.y + @slant.dy)
}

// The other stitch is the second diagonal of this one's square.
pub spec fn Stitch.crosses(self, other: Stitch) -> Bool {
  @slant.dx != 0
    and @slant.dy != 0
    and other.touches(@first.x + @slant.dx, @first.y)
    and other.touches(@first.x, @first.y + @slant.dy)
}

pub spec fn Stitch.is_in_range(self) -> Bool {
  is_in_range(@first.x, @first.y) and is_in_range(@first.x + @slant.dx, @first.y + @slant.dy)
}

// Returns all the stitches that could end at this hole, clockwise from the right.
pub fn Hole.stitches(self) -> [Stitch; 8] {
  claim every stitch: Stitch { result.has(stitch) == stitch.touches(@x, @y) }

  [
    Stitch { first: self, slant: :across },
    Stitch { first: self, slant: :down_right },
    Stitch { first: self, slant: :down },
    Stitch { first: self, slant: :down_left },
    Stitch { first: @moved(-1, 0), slant: :across },
    Stitch { first: @moved(-1, -1), slant: :down_right },
    Stitch { first: @moved(0, -1), slant: :down },
    Stitch { first: @moved(1, -1), slant: :down_left },
  ]
}

// Returns all the stitches that could share a hole with this one, which is among them.
pub fn Stitch.neighbors(self) -> List<Stitch> {
  claim every other in result { @meets(other) }

  @first.stitches()[..] + @last().stitches()[..]
}

// Returns the top left and bottom right corners of the smallest rectangle that holds the stitches.
pub fn corners(stitches: [Stitch]) -> (Hole, Hole) {
  require stitches.size > 0

  var from = stitches[0].first, to = stitches[0].first
  for stitch in stitches {
    for hole in [stitch.first, stitch.last()] {
      from = Hole { x: min(from.x, hole.x), y: min(from.y, hole.y) }
      to = Hole { x: max(to.x, hole.x), y: max(to.y, hole.y) }
    }
  }

  (from, to)
}

expect "{Stitch { first: Hole { x: 1, y: 0 }, slant: :down_left }}" == "(1,0)-(0,1)"

test "a stitch's first hole comes before its last" {
  stitch = Stitch { first: Hole { x: 3, y: 3 }, slant: each(Slant.all) }
  expect stitch.first.is_before(stitch.last()) and not stitch.last().is_before(stitch.first)
}

test "eight different stitches end at a hole" {
  hole = Hole { x: 3, y: 3 }
  expect Set.of(hole.stitches()).size == 8
  expect hole.stitches().all(stitch => stitch.first == hole or stitch.last() == hole)
}
