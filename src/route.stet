// Chooses the order in which to begin a part's stitches.
//
// The part is first unfolded into a tree, by cutting its loops open. The longest line through that
// tree becomes the main line, and all else hangs from it as side branches. The choices here only
// make a route more or less pleasant to sew. The needle checks that it's complete.
import ./grid { Hole, Stitch }
import ./needle { Move }

// A node of the tree. A hole has a stop for each time that the unfolding arrives at it.
data Stop { hole: Hole, neighbors: List<Int> }

// Returns the unused stitch at this hole that turns the least, with the hole that it leads to.
fn straightest(unused: Set<Stitch>, hole: Hole, came_from: Hole) -> (Stitch, Hole)? {
  heading = F64(hole.y - came_from.y).atan2(F64(hole.x - came_from.x))
  hole.stitches()
    .filter(stitch => unused.has(stitch))
    .map(stitch => (stitch, if stitch.first == hole { stitch.last() } else { stitch.first }))
    .min_by(((_, next)) => -(F64(next.y - hole.y).atan2(F64(next.x - hole.x)) - heading).cos())
}

// Follows stitches for as long as it can, and then backs up to a hole that has more.
fn unfold(part: [Stitch]) -> List<Stop> {
  var unused = Set.of(part), trail: List<Int> = [0]
  var stops: List<Stop> = [Stop { hole: part[0].first, neighbors: [] }]
  while trail.last() is some(here) {
    hole = stops[here].hole
    came_from = if trail.size > 1 { stops[trail[trail.size - 2]].hole } else { hole.moved(-1, 0) }
    some((stitch, next)) = straightest(unused, hole, came_from) else {
      _ = trail.pop()
      continue
    }

    unused.swap_remove(stitch)
    stops[here].neighbors.push(stops.size)
    trail.push(stops.size)
    stops.push(Stop { hole: next, neighbors: [here] })
  }

  stops
}

// A stop, and the one before it on the way from the root. The root is its own parent.
data Link { stop: Int, parent: Int }

fn children(stops: [Stop], link: Link) -> List<Link> {
  stops[link.stop].neighbors
    .filter(stop => stop != link.parent)
    .map(stop => Link { stop, parent: link.stop })
}

// Lists all the stops, from the root to the one that's farthest from it.
fn spread(stops: [Stop], root: Int) -> List<Link> {
  var links: List<Link> = [Link { stop: root, parent: root }], done = 0
  while done < links.size {
    links += children(stops, links[done])
    done += 1
  }

  links
}

fn farthest(stops: [Stop], root: Int) -> Int { spread(stops, root)[stops.size - 1].stop }

// Returns the end of the tree's longest line that comes first in reading order.
fn best_start(stops: [Stop]) -> Int {
  one_end = farthest(stops, 0)
  other_end = farthest(stops, one_end)
  if stops[one_end].hole.is_before(stops[other_end].hole) { one_end } else { other_end }
}

// Returns, for each stop, how many stitches the longest line beyond it has.
fn reaches(stops: [Stop], root: Int) -> List<Int> {
  var reach = List.filled(stops.size, 0)
  for link in reverse spread(stops, root)[1..] {
    reach[link.parent] = max(reach[link.parent], reach[link.stop] + 1)
  }

  reach
}

// Returns a move for each stitch of a connected part. At a fork, the shorter ways are taken first,
// so they're the side branches, and the longest carries the line on.
pub fn choose(part: [Stitch]) -> List<Move> {
  require part.size > 0

  stops = unfold(part)
  start = best_start(stops)
  reach = reaches(stops, start)
  var moves = List<Move>(), waiting: List<Link> = [Link { stop: start, parent: start }]
  while waiting.pop() is some(link) {
    if link.stop != start {
      moves.push(Move { from: stops[link.parent].hole, to: stops[link.stop].hole })
    }

    waiting += children(stops, link).sorted_by(child => -reach[child.stop])
  }

  moves
}
