// The stitches that a part's earlier pieces have sewn, filed so that those near a piece are quick
// to find.
import ./grid { Hole, Stitch }

const cell_size = 8

pub type Progress { cells: Map<(Int, Int), List<Stitch>> }

pub fn Progress.new() -> Progress { Progress { cells: Map() } }

fn cell(coordinate: Int) -> Int { coordinate.floor_div(cell_size) }

pub fn Progress.add(edit self, stitches: [Stitch]) {
  for stitch in stitches {
    @cells.get_or_insert((cell(stitch.first.x), cell(stitch.first.y)), []).push(stitch)
  }
}

// Returns what's been sewn in the rectangle around these stitches, or within a square of it.
pub fn Progress.near(self, stitches: [Stitch]) -> List<Stitch> {
  if @cells.is_empty() { return [] }
  (top_left, bottom_right) = grid.corners(stitches)
  from = top_left.moved(-1, -1)
  to = bottom_right.moved(1, 1)
  var found = List<Stitch>()
  for row in cell(from.y)..=cell(to.y) {
    for column in cell(from.x)..=cell(to.x) {
      filed = @cells.get((column, row)) else continue
      found += filed.filter(s => is_within(s.first, from, to) and is_within(s.last(), from, to))
    }
  }

  found
}

fn is_within(hole: Hole, from: Hole, to: Hole) -> Bool {
  from.x <= hole.x <= to.x and from.y <= hole.y <= to.y
}
