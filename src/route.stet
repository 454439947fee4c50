// Chooses the order in which to begin a part's stitches.
//
// The part is first unfolded into a tree, by cutting its loops open. The longest line through that
// tree becomes the main line, or the longest from the start if that's given, and all else hangs
// from it as side branches. The choices here only make a route more or less pleasant to sew. The
// proof that it's complete doesn't depend on them.
part route_proofs

import ./grid { Hole, Stitch }
import ./needle { Move }
import ./parts

// A node of the tree. A hole has a stop for each time that the unfolding arrives at it.
data Stop { hole: Hole, neighbors: List<Int> }

// Returns the unused stitch at this hole that turns the least, with the hole that it leads to.
fn straightest(unused: Set<Stitch>, hole: Hole, came_from: Hole) -> (Stitch, Hole)? {
  proved require grid.is_in_range(hole.x, hole.y)
  proved require grid.is_in_range(came_from.x, came_from.y) or came_from.is_next_to(hole)
  claim never panics
  claim if result is some((stitch, next)) {
    unused.has(stitch) and stitch.joins(hole, next)
  } else {
    every s in unused { not s.touches(hole.x, hole.y) }
  }

  heading = F64(hole.y - came_from.y).atan2(F64(hole.x - came_from.x))
  hole.stitches()
    .filter(stitch => unused.has(stitch))
    .map(stitch => (stitch, stitch.other_end(hole)))
    .min_by(((_, next)) => -(F64(next.y - hole.y).atan2(F64(next.x - hole.x)) - heading).cos())
}

// Adds a stop at the hole, and links it to the stop `here`.
fn add_stop(edit stops: List<Stop>, here: Int, hole: Hole) {
  proved require is_tree(stops) and 0 <= here < stops.size and stops[here].hole.is_next_to(hole)
  claim stops.size == old stops.size + 1 and stops[old stops.size].hole == hole
  claim every i in 0..old stops.size { stops[i].hole == (old stops)[i].hole }
  claim is_tree(stops)
  claim every s: Stitch {
    links_along(stops, s) == links_along(old stops, s) + Int(s.joins((old stops)[here].hole, hole))
  }

  spec before = stops
  prove every i in 1..stops.size { stops[i].neighbors.count_of(origin(stops, i)) == 1 }
  stops[here].neighbors.push(stops.size)
  stops.push(Stop { hole, neighbors: [here] })
  prove every i in 0..before.size { origin(stops, i) == origin(before, i) }
  prove origin(stops, before.size) == here
}

// Follows stitches for as long as it can, and then backs up to a hole that has more.
fn unfold(part: [Stitch], from: Hole) -> List<Stop> {
  proved require parts.is_connected(part) and every s in part { s.is_in_range() }
  proved require parts.has_end(part, from)
  claim is_tree(result) and result[0].hole == from
  claim every s: Stitch { links_along(result, s) == Int(part.has(s)) }
  claim never panics
  claim terminates

  var unused = Set.of(part), trail: List<Int> = [0]
  var stops: List<Stop> = [Stop { hole: from, neighbors: [] }]

  // A hole that has been reached stays on the trail for as long as it has an unused stitch.
  spec var reached = SpecSet<Hole>().with_key(from)
  while trail.last() is some(here) {
    invariant is_tree(stops)
    invariant every stop in trail { 0 <= stop < stops.size }
    invariant every stop in stops { grid.is_in_range(stop.hole.x, stop.hole.y) }

    invariant every s: Stitch {
      links_along(stops, s) + Int(unused.has(s)) == Int(part.has(s))
    }

    invariant reached.has(from) and stops[0].hole == from
    invariant every s in part {
      unused.has(s) or (reached.has(s.first) and reached.has(s.last()))
    }

    invariant every s in unused { part.has(s) }
    invariant every h: Hole, s: Stitch {
      if reached.has(h) and unused.has(s) and s.touches(h.x, h.y) {
        any stop in trail { stops[stop].hole == h }
      }
    }

    decreases 2 * unused.size + trail.size

    hole = stops[here].hole
    came_from = if trail.size > 1 { stops[trail[trail.size - 2]].hole } else { hole.moved(-1, 0) }
    some((stitch, next)) = straightest(unused, hole, came_from) else {
      _ = trail.pop()
      continue
    }

    unused.swap_remove(stitch)
    trail.push(stops.size)
    add_stop(edit stops, here, next)
    spec reached = reached.with_key(hole).with_key(next)
  }

  // The trail is empty, so no unused stitch meets a used one. In a connected part, none is left.
  prove every s in unused { not reached.has(s.first) and not reached.has(s.last()) }
  proof parts.spreads_to_all(part, s => unused.has(s) == unused.has(part[0]))
  stops
}

// A stop, and the one before it on the way from the root. The root is its own parent.
data Link { stop: Int, parent: Int }

fn children(stops: [Stop], link: Link) -> List<Link> {
  claim are_children(stops, link, result)
  claim every child in result { stops[link.stop].neighbors.has(child.stop) }

  stops[link.stop].neighbors
    .filter(stop => stop != link.parent)
    .map(stop => Link { stop, parent: link.stop })
}

// Lists all the stops, from the root to the one that's farthest from it.
fn spread(stops: [Stop], root: Int) -> List<Link> {
  proved require is_tree(stops) and 0 <= root < stops.size
  claim result.size == stops.size
  claim every link in result {
    0 <= link.stop < stops.size and 0 <= link.parent < stops.size
  }

  claim never panics
  claim terminates

  proof hangs_from_any_stop(stops, root)
  spec var seen = range_list(0, stops.size).map(_ => false)
  var links: List<Link> = [Link { stop: root, parent: root }], done = 0
  while done < links.size {
    invariant 0 <= done <= links.size
    invariant is_walk(stops, root, seen, links[done..])
    invariant done == seen.count_of(true)
    invariant every link in links[..done] {
      0 <= link.stop < stops.size and 0 <= link.parent < stops.size
    }

    decreases stops.size - done

    link = links[done]
    spec before = links[done..]
    prove before.count_of(link) > 0
    prove is_due(stops, root, seen, link)
    next = children(stops, link)
    links += next
    done += 1
    proof walk_goes_on(stops, root, seen, before, link, next, links[done..])
    spec seen = seen.with_item_at(link.stop, true)
  }

  proof walk_sees_all(stops, root, seen)

  links
}

fn farthest(stops: [Stop], root: Int) -> Int {
  proved require is_tree(stops) and 0 <= root < stops.size
  claim 0 <= result < stops.size

  spread(stops, root)[stops.size - 1].stop
}

// Returns the end of the tree's longest line that comes first in reading order.
fn best_start(stops: [Stop]) -> Int {
  proved require is_tree(stops)
  claim 0 <= result < stops.size

  one_end = farthest(stops, 0)
  other_end = farthest(stops, one_end)
  if stops[one_end].hole.is_before(stops[other_end].hole) { one_end } else { other_end }
}

// Returns, for each stop, how many stitches the longest line beyond it has.
fn reaches(stops: [Stop], root: Int) -> List<Int> {
  proved require is_tree(stops) and 0 <= root < stops.size
  claim result.size == stops.size
  claim every reach in result { 0 <= reach < stops.size }
  claim never panics

  var reach = List.filled(stops.size, 0)
  for at, link in reverse spread(stops, root)[1..] {
    invariant reach.size == stops.size and every r in reach { 0 <= r < stops.size - at }

    reach[link.parent] = max(reach[link.parent], reach[link.stop] + 1)
  }

  reach
}

// Returns the links that lead on from this one, starting with the one that reaches farthest.
fn longest_first(stops: [Stop], link: Link, reach: [Int]) -> List<Link> {
  proved require is_tree(stops) and 0 <= link.stop < stops.size
  proved require reach.size == stops.size and every length in reach { length >= 0 }
  claim are_children(stops, link, result)
  claim never panics

  children(stops, link).sorted_by(child => -reach[child.stop])
}

// Returns a move for each stitch of a connected part. At a fork, the shorter ways are taken first,
// so they're the side branches, and the longest carries the line on. The route starts at `from`, if
// that's given.
pub fn choose(part: [Stitch], from: Hole? = none) -> List<Move> {
  require part.size > 0
  proved require parts.is_connected(part) and every s in part { s.is_in_range() }
  proved require if from is some(hole) { parts.has_end(part, hole) }
  claim needle.is_route_for(part, result)
  claim if from is some(hole) { result[0].from == hole }
  claim never panics
  claim terminates

  stops = unfold(part, from else part[0].first)
  start = if from is none { best_start(stops) } else { 0 }
  reach = reaches(stops, start)
  var moves = List<Move>(), waiting: List<Link> = [Link { stop: start, parent: start }]

  // The proof marks each stop that's been seen, and follows the trail that the needle will leave.
  // `forks` says where on that trail each waiting link will branch off.
  proof hangs_from_any_stop(stops, start)
  spec var seen = range_list(0, stops.size).map(_ => false)
  spec var forks = range_list(0, 1)
  spec var trail = [stops[start].hole][..]
  while waiting.pop() is some(link) {
    invariant is_walk(stops, start, seen, waiting)
    invariant trail == if moves.size == 0 { [stops[start].hole] } else { needle.trail_after(moves) }
    invariant seen[start] or (moves.size == 0 and waiting == [Link { stop: start, parent: start }])
    invariant are_on_trail(stops, waiting, forks, trail)
    invariant needle.can_follow(moves)
    invariant moves.size == 0 or moves[0].from == stops[start].hole
    invariant every move in moves { move.from.is_next_to(move.to) }
    invariant every s: Stitch {
      needle.times_begun(moves, s) == seen_along(stops, start, seen, s)
    }

    decreases seen.count_of(false)

    spec before = waiting + [link]
    prove before.count_of(link) > 0
    prove is_due(stops, start, seen, link)
    prove 0 <= link.stop < stops.size and 0 <= link.parent < stops.size
    if link.stop != start {
      move = Move { from: stops[link.parent].hole, to: stops[link.stop].hole }
      proof one_more_move(moves, move, trail, forks[waiting.size])
      prove move.from.is_next_to(move.to)
      moves.push(move)
      spec trail = needle.trail_after(moves)
    }

    spec forks = forks[..waiting.size]
    prove are_on_trail(stops, waiting, forks, trail)
    prove trail.size > 0 and trail[trail.size - 1] == stops[link.stop].hole
    next = longest_first(stops, link, reach)
    prove every child in next { next.count_of(child) > 0 and child.parent == link.stop }
    waiting += next
    spec forks = forks + next.map(_ => trail.size - 1)
    proof walk_goes_on(stops, start, seen, before, link, next, waiting)
    prove every s: Stitch {
      needle.times_begun(moves, s)
        == seen_along(stops, start, seen.with_item_at(link.stop, true), s)
    } by {
      one_more_seen(stops, start, seen, link.stop, s)
    }

    spec seen = seen.with_item_at(link.stop, true)
  }

  // Each of the tree's links has had one move, and the tree has one link for each stitch.
  proof walk_sees_all(stops, start, seen)
  prove every s: Stitch {
    seen_along(stops, start, seen, s) == hung_along(stops, start, s)
  }

  prove every s: Stitch { hung_along(stops, start, s) == links_along(stops, s) } by {
    any_root_has_the_same_links(stops, start, s)
  }

  prove needle.times_begun(moves, part[0]) == 1

  moves
}
