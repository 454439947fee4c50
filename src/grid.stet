// The fabric: a grid of holes, with x to the right and y down.

pub data Hole { x: Int, y: Int }

pub Hole is Shown {
  fn text(self) -> Text { "({@x},{@y})" }
}

// Reading order: from top to bottom, and then from left to right.
pub fn Hole.is_before(self, other: Hole) -> Bool {
  @y < other.y or (@y == other.y and @x < other.x)
}

pub fn Hole.moved(self, dx: Int, dy: Int) -> Hole { Hole { x: @x + dx, y: @y + dy } }

// The way that a stitch runs from its first hole.
pub table Slant | dx: Int | dy: Int {
  across        | 1       | 0
  down_right    | 1       | 1
  down          | 0       | 1
  down_left     | -1      | 1
}

// A line between two neighboring holes. It's named by the one that's first in reading order, so
// there's only one way to write each stitch.
pub data Stitch { first: Hole, slant: Slant }

pub fn Stitch.last(self) -> Hole { @first.moved(@slant.dx, @slant.dy) }

pub Stitch is Shown {
  fn text(self) -> Text { "{@first}-{@last()}" }
}

expect "{Stitch { first: Hole { x: 1, y: 0 }, slant: :down_left }}" == "(1,0)-(0,1)"

test "a stitch's first hole comes before its last" {
  stitch = Stitch { first: Hole { x: 3, y: 3 }, slant: each(Slant.all) }
  expect stitch.first.is_before(stitch.last()) and not stitch.last().is_before(stitch.first)
}
