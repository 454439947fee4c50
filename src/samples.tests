// Patterns for tests.
import random
import ./grid { Hole, Slant, Stitch }
import ./motif
import ./pattern
import ./region { Shape }
import ./thread { Gauge, Thread }

// A stitch in a corner of the fabric that's so small that generated ones often meet.
pub type Coordinate = Int where 0 <= it <= 4
pub data Sample { x: Coordinate, y: Coordinate, slant: Slant }

pub fn scattered(samples: [Sample]) -> Set<Stitch> {
  Set.of(samples.map(s => Stitch { first: Hole { x: s.x, y: s.y }, slant: s.slant }))
}

pub fn holes_of(stitches: [Stitch]) -> Set<Hole> {
  Set.of(stitches.map(stitch => stitch.first) + stitches.map(stitch => stitch.last()))
}

// A thread that's so short that generated parts are often split. It takes from 1 to 11 stitches.
pub type Shortness = Int where 1 <= it <= 5
pub data Spool { count: Shortness, extra: Shortness }

pub fn Spool.thread(self) -> Thread { Thread(Gauge { count: 7 + @count, spare: 0 }, @extra) }

// Returns a thread with room for just this many straight stitches, from 2 to 60.
pub fn holding(stitches: Int) -> Thread { Thread(Gauge { count: 5, spare: 0 }, stitches + 1) }

// Adds a straight line, which runs in one of the eight ways from the hole. Returns its other holes.
fn draw_line(edit stitches: Set<Stitch>, from: Hole, way: Int, size: Int) -> List<Hole> {
  var hole = from, holes = List<Hole>()
  for _ in 0..size {
    stitch = hole.stitches()[way]
    stitches.add(stitch)
    hole = stitch.other_end(hole)
    holes.push(hole)
  }

  holes
}

// Returns a comb with uneven teeth, and a few strays that run in any direction from any of its
// holes. So it has long side branches, and may have loops.
pub fn comb(edit rng: random.Rng) -> Set<Stitch> {
  var stitches = Set<Stitch>()
  spine = draw_line(edit stitches, Hole { x: 0, y: 0 }, rng.below(8), 1 + rng.below(60))
  var holes = copy spine
  way = rng.below(8)
  longest = 1 + rng.below(100)
  for hole in spine {
    holes += draw_line(edit stitches, hole, way, rng.below(longest + 1))
  }

  for _ in 0..rng.below(5) {
    holes += draw_line(edit stitches, holes[rng.below(holes.size)], rng.below(8), longest)
  }

  stitches
}

pub fn repeated(chart: Str, width: Int, height: Int) -> Set<Stitch> {
  pattern.fill(motif.parse(chart), Shape { kind: :rectangle, width, height }.region())
}

// Returns the stitches of a chart, which mustn't have any along its bottom or right edge.
pub fn drawn(chart: Str) -> Set<Stitch> {
  repeat = motif.parse(chart)
  repeated(chart, repeat.width, repeat.height).filter(stitch => {
    not (stitch.slant == :across and stitch.first.y == repeat.height)
      and not (stitch.slant == :down and stitch.first.x == repeat.width)
  })
}

// Returns every way to choose one or more of the stitches.
pub fn subsets(stitches: [Stitch]) -> List<Set<Stitch>> {
  var found = List<Set<Stitch>>()
  for chosen in 1..(1 << stitches.size) {
    var subset = Set<Stitch>()
    for bit, stitch in stitches {
      if ((chosen >> bit) & 1) == 1 { subset.add(stitch) }
    }

    found.push(subset)
  }

  found
}
