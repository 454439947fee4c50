// What the proofs in route.stet say about its tree, and about a walk through it from any root.
part of route

// The stop from which the unfolding arrived at this one. The first stop is its own origin.
spec fn origin(stops: [Stop], stop: Int) -> Int {
  if 0 < stop < stops.size { stops[stop].neighbors.get(0) else 0 } else { 0 }
}

// Each stop is linked to an earlier one, its origin. Both ends list each link once, and there are
// no other links.
spec fn is_tree(stops: [Stop]) -> Bool {
  stops.size > 0
    and (every stop in 1..stops.size {
      0 <= origin(stops, stop) < stop
        and stops[origin(stops, stop)].hole.is_next_to(stops[stop].hole)
    })
    and every stop in 0..stops.size {
      every other: Int {
        stops[stop].neighbors.count_of(other) == Int(
          0 <= other < stops.size
            and other != stop
            and (origin(stops, stop) == other or origin(stops, other) == stop)
        )
      }
    }
}

// The stitch runs between the holes of these two stops.
spec fn runs_between(stitch: Stitch, stops: [Stop], one: Int, other: Int) -> Bool {
  0 <= one < stops.size
    and 0 <= other < stops.size
    and stitch.joins(stops[one].hole, stops[other].hole)
}

// How many of the tree's links lie along the stitch.
spec fn links_along(stops: [Stop], stitch: Stitch) -> Int {
  range_list(0, stops.size).count(stop => runs_between(stitch, stops, origin(stops, stop), stop))
}

// The stop before this one on the way from the root. Moving the root along a link turns just that
// link around.
spec fn parent_of(stops: [Stop], root: Int, stop: Int) -> Int {
  decreases max(root, 0)

  above = origin(stops, root)
  if stop == root { return root }
  if not 0 <= above < root { return origin(stops, stop) }
  if stop == above { root } else { parent_of(stops, above, stop) }
}

// Seen from this root, each link joins a stop to its parent, and no two stops are each other's.
spec fn hangs_from(stops: [Stop], root: Int) -> Bool {
  0 <= root < stops.size
    and (every stop in 0..stops.size {
      parent = parent_of(stops, root, stop)
      0 <= parent < stops.size
        and (stop == root or (parent != stop and parent_of(stops, root, parent) != stop))
    })
    and every stop in 0..stops.size {
      every other in 0..stops.size {
        (origin(stops, stop) == other or origin(stops, other) == stop or stop == other)
          == (parent_of(stops, root, stop) == other
            or parent_of(stops, root, other) == stop
            or stop == other)
      }
    }
}

proof fn hangs_from_any_stop(stops: [Stop], root: Int) {
  require is_tree(stops) and 0 <= root < stops.size
  claim hangs_from(stops, root)
  decreases root

  if root > 0 { hangs_from_any_stop(stops, origin(stops, root)) }
}

// Only the links between the root and the first stop are turned around.
proof fn later_stops_keep_their_origins(stops: [Stop], root: Int, stop: Int) {
  require is_tree(stops) and 0 <= root < stop < stops.size
  claim parent_of(stops, root, stop) == origin(stops, stop)
  decreases root

  if root > 0 {
    later_stops_keep_their_origins(stops, origin(stops, root), stop)
  }
}

// Like `links_along`, but with each link counted at the end that's farther from this root.
spec fn hung_along(stops: [Stop], root: Int, stitch: Stitch) -> Int {
  range_list(0, stops.size)
    .count(stop => runs_between(stitch, stops, parent_of(stops, root, stop), stop))
}

proof fn any_root_has_the_same_links(stops: [Stop], root: Int, stitch: Stitch) {
  require is_tree(stops) and 0 <= root < stops.size
  claim hung_along(stops, root, stitch) == links_along(stops, stitch)
  decreases root

  if root > 0 {
    above = origin(stops, root)
    any_root_has_the_same_links(stops, above, stitch)
    later_stops_keep_their_origins(stops, above, root)
    all = range_list(0, stops.size)
    count_differs_at(
      all,
      root,
      stop => runs_between(stitch, stops, parent_of(stops, above, stop), stop),
      stop => stop != root and runs_between(stitch, stops, parent_of(stops, above, stop), stop),
    )
    count_differs_at(
      all,
      above,
      stop => runs_between(stitch, stops, parent_of(stops, root, stop), stop),
      stop => stop != root and runs_between(stitch, stops, parent_of(stops, above, stop), stop),
    )
  }
}

// A walk from the root hasn't yet taken this link, but has seen the stop that it leaves from.
spec fn is_due(stops: [Stop], root: Int, seen: [Bool], link: Link) -> Bool {
  0 <= link.stop < stops.size
    and link.parent == parent_of(stops, root, link.stop)
    and seen.get(link.stop) == false
    and (link.stop == root or seen.get(link.parent) == true)
}

// A walk has seen no stop before its parent, and `waiting` has each link that's due, once.
spec fn is_walk(stops: [Stop], root: Int, seen: [Bool], waiting: [Link]) -> Bool {
  seen.size == stops.size
    and (every stop in 0..seen.size {
      not seen[stop] or seen.get(parent_of(stops, root, stop)) == true
    })
    and every link: Link {
      waiting.count_of(link) == Int(is_due(stops, root, seen, link))
    }
}

// `next` has each link that leads on from this one, once.
spec fn are_children(stops: [Stop], link: Link, next: [Link]) -> Bool {
  0 <= link.stop < stops.size and every child: Link {
    next.count_of(child)
      == if child.parent == link.stop and child.stop != link.parent {
        stops[link.stop].neighbors.count_of(child.stop)
      } else {
        0
      }
  }
}

// A walk may take any link that's due, if it then waits for that link's children.
proof fn walk_goes_on(
  stops: [Stop],
  root: Int,
  seen: [Bool],
  before: [Link],
  link: Link,
  next: [Link],
  after: [Link],
) {
  require is_tree(stops) and hangs_from(stops, root) and is_walk(stops, root, seen, before)
  require is_due(stops, root, seen, link) and are_children(stops, link, next)
  require every l: Link {
    after.count_of(l) + Int(l == link) == before.count_of(l) + next.count_of(l)
  }

  claim is_walk(stops, root, seen.with_item_at(link.stop, true), after)
}

// When nothing is left waiting, the walk has seen the whole tree.
proof fn walk_sees_all(stops: [Stop], root: Int, seen: [Bool]) {
  require is_tree(stops) and hangs_from(stops, root) and is_walk(stops, root, seen, [])
  require stops.size <= 1 << 56
  claim every stop in 0..stops.size { seen[stop] }

  prove every stop in 0..stops.size {
    not is_due(stops, root, seen, Link { stop, parent: parent_of(stops, root, stop) })
  }

  prove every stop in 0..stops.size { seen[stop] == seen[origin(stops, stop)] }
  prove every stop in 0..stops.size { seen[stop] == seen[0] }
}

// How many of the links that lead to the stops that are marked as seen lie along the stitch.
spec fn seen_along(stops: [Stop], root: Int, seen: [Bool], stitch: Stitch) -> Int {
  range_list(0, stops.size).count(
    stop => (seen.get(stop) else false)
      and runs_between(stitch, stops, parent_of(stops, root, stop), stop)
  )
}

proof fn one_more_seen(stops: [Stop], root: Int, seen: [Bool], stop: Int, stitch: Stitch) {
  require seen.size == stops.size and 0 <= stop < stops.size and not seen[stop]
  claim seen_along(stops, root, seen.with_item_at(stop, true), stitch)
    == seen_along(stops, root, seen, stitch)
      + Int(runs_between(stitch, stops, parent_of(stops, root, stop), stop))
}

// The trail has the hole that each waiting link leaves from, at the position that `forks` gives. A
// link that waits longer is nearer the start, so backing up for one never loses another's hole.
spec fn are_on_trail(stops: [Stop], waiting: [Link], forks: [Int], trail: [Hole]) -> Bool {
  forks.size == waiting.size
    and (every i in 0..forks.size {
      0 <= forks[i] < trail.size
        and 0 <= waiting[i].parent < stops.size
        and trail[forks[i]] == stops[waiting[i].parent].hole
    })
    and every j in 0..forks.size {
      every i in 0..j { forks[i] <= forks[j] }
    }
}

// A move may leave from any hole on the trail, and the trail is kept up to that hole.
proof fn one_more_move(moves: [Move], move: Move, trail: [Hole], fork: Int) {
  require needle.can_follow(moves) and 0 <= fork < trail.size and trail[fork] == move.from
  require trail == if moves.size == 0 { [move.from] } else { needle.trail_after(moves) }

  spec after = needle.trail_after(moves + [move])
  claim needle.can_follow(moves + [move])
  claim after.size > fork + 1 and after[after.size - 1] == move.to
  claim every i in 0..=fork { after[i] == trail[i] }
}
