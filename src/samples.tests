// Patterns for tests.
import ./grid { Hole, Slant, Stitch }
import ./motif
import ./pattern
import ./region { Shape }
import ./thread { Gauge, Thread }

// A stitch in a patch of fabric that's so small that generated ones often meet.
pub type Coordinate = Int where 0 <= it <= 4
pub data Sample { x: Coordinate, y: Coordinate, slant: Slant }

pub fn scattered(samples: [Sample]) -> Set<Stitch> {
  Set.of(samples.map(s => Stitch { first: Hole { x: s.x, y: s.y }, slant: s.slant }))
}

// A thread that's so short that generated parts are often split. It takes from 1 to 11 stitches.
pub type Shortness = Int where 1 <= it <= 5
pub data Spool { count: Shortness, extra: Shortness }

pub fn Spool.thread(self) -> Thread { Thread(Gauge { count: 7 + @count, spare: 0 }, @extra) }

// Returns a thread with room for just this many straight stitches, from 2 to 60.
pub fn holding(stitches: Int) -> Thread { Thread(Gauge { count: 5, spare: 0 }, stitches + 1) }

pub fn repeated(chart: Str, width: Int, height: Int) -> Set<Stitch> {
  pattern.fill(motif.parse(chart), Shape { outline: :rectangle, width, height }.region())
}

// Returns the stitches of a chart, which mustn't have any along its bottom or right edge.
pub fn drawn(chart: Str) -> Set<Stitch> {
  repeat = motif.parse(chart)
  repeated(chart, repeat.width, repeat.height).filter(stitch => {
    not (stitch.slant == :across and stitch.first.y == repeat.height)
      and not (stitch.slant == :down and stitch.first.x == repeat.width)
  })
}

// Returns every way to choose one or more of the stitches.
pub fn subsets(stitches: [Stitch]) -> List<Set<Stitch>> {
  var found = List<Set<Stitch>>()
  for chosen in 1..(1 << stitches.size) {
    var subset = Set<Stitch>()
    for bit, stitch in stitches {
      if ((chosen >> bit) & 1) == 1 { subset.add(stitch) }
    }

    found.push(subset)
  }

  found
}
