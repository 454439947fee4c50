// Splits a part into pieces that each fit a thread, and puts them in the order to sew them.
//
// A piece takes every neighboring patch that it has room for. Whatever it leaves ends up, whole, in
// a later piece, so no two neighbors would fit one thread. Only that rule and the pieces' shapes
// depend on the patches being good. What's claimed here would hold for any.
import ./grid { Hole, Stitch }
import ./parts { Part }
import ./patches { Patch }
import ./thread { Tally, Thread }

pub data Piece { start: Hole, stitches: Part }

// The stitches that are in no piece yet, each with the position of its patch in a list.
type Left = Map<Stitch, Int>

spec fn are_located_in(left: Left, proposed: [Patch]) -> Bool {
  every s: Stitch { not left.has(s) or 0 <= left[s] < proposed.size }
}

// Removes a piece from `left`, spreading out from the seed.
fn take_piece(edit left: Left, proposed: [Patch], seed: Stitch, thread: Thread) -> Part {
  proved require left.has(seed) and every s: Stitch { not left.has(s) or s.is_in_range() }
  proved require are_located_in(left, proposed)
  claim are_located_in(left, proposed)
  claim parts.is_connected(result) and result[0] == seed
  claim thread.is_enough(result)
  claim every s: Stitch {
    result.count_of(s) + Int(left.has(s)) == Int((old left).has(s))
  }

  claim left.size < old left.size
  claim never panics
  claim terminates

  // `booked` counts all of the chosen patches, and `used` as much of them as has been reached.
  var chosen = Set.of([left[seed]]), booked = proposed[left[seed]].tally
  var piece: Part = [seed], used = Tally.of([seed]), done = 0
  left.swap_remove(seed)
  while done < piece.size {
    invariant parts.is_connected(piece) and piece[0] == seed
    invariant used.counts(piece) and thread.gauge.covers(thread.cm, used.straight, used.diagonal)
    invariant every s: Stitch {
      piece.count_of(s) + Int(left.has(s)) == Int((old left).has(s))
    }

    invariant piece.size + left.size == old left.size and are_located_in(left, proposed)
    decreases piece.size + left.size - done

    edge = piece[done]
    prove piece.count_of(edge) > 0
    for stitch in edge.neighbors() {
      invariant parts.is_connected(piece) and piece[0] == seed
      invariant used.counts(piece) and thread.gauge.covers(thread.cm, used.straight, used.diagonal)
      invariant every s: Stitch {
        piece.count_of(s) + Int(left.has(s)) == Int((old left).has(s))
      }

      invariant piece.size + left.size == old left.size and are_located_in(left, proposed)
      invariant done < piece.size and piece[done] == edge

      position = left.get(stitch) else continue
      if not chosen.has(position) {
        booked = thread.add(booked, proposed[position].tally) else continue
        chosen.add(position)
      }

      used = thread.add(used, Tally.of([stitch])) else continue
      prove edge.meets(stitch)
      left.swap_remove(stitch)
      piece.push(stitch)
    }

    done += 1
  }

  piece
}

// The piece is some of the part, and can be sewn from its start with this thread.
pub spec fn Piece.suits(self, part: [Stitch], thread: Thread) -> Bool {
  parts.is_connected(@stitches)
    and (every s in @stitches { part.has(s) })
    and (every s: Stitch { @stitches.count_of(s) <= 1 })
    and @stitches[0].touches(@start.x, @start.y)
    and thread.is_enough(@stitches)
}

fn ends(stitches: [Stitch]) -> List<Hole> {
  proved require every s in stitches { s.is_in_range() }
  claim every hole in result {
    parts.has_end(stitches, hole) and grid.is_in_range(hole.x, hole.y)
  }

  claim every s in stitches { result.has(s.first) and result.has(s.last()) }
  claim never panics

  var holes = List<Hole>()
  for stitch in stitches {
    holes.push(stitch.first)
    holes.push(stitch.last())
  }

  holes
}

// One of the pieces has a stitch that ends at the hole.
spec fn have_sewn(pieces: [Piece], hole: Hole) -> Bool {
  any piece in pieces { parts.has_end(piece.stitches, hole) }
}

// The first piece starts at `first`, which is one of the part's holes.
pub fn split(part: [Stitch], thread: Thread, first: Hole) -> List<Piece> {
  proved require parts.is_connected(part) and every s in part { s.is_in_range() }
  proved require parts.has_end(part, first)
  claim never panics
  claim terminates

  // Each of the part's stitches is in just one piece, and no other stitch is in any.
  claim every s: Stitch {
    result.sum(piece => piece.stitches.count_of(s)) == Int(part.has(s))
  }

  claim every piece in result { piece.suits(part, thread) }
  claim result.size > 0 and result[0].start == first
  claim every j in 1..result.size { have_sewn(result[..j], result[j].start) }

  proposed = patches.propose(part, thread)
  var left = patches.locate(proposed), pieces = List<Piece>()

  // Each piece starts at the first hole to have been sewn that still has a stitch to do.
  var holes: List<Hole> = [first], done = 0
  while done < holes.size {
    invariant every s: Stitch {
      pieces.sum(piece => piece.stitches.count_of(s)) + Int(left.has(s)) == Int(part.has(s))
    }

    invariant every piece in pieces { piece.suits(part, thread) }
    invariant holes.size > 0 and holes[0] == first and 0 <= done <= holes.size
    invariant every hole in holes { grid.is_in_range(hole.x, hole.y) }
    invariant if pieces.size == 0 {
      holes.size == 1 and done == 0 and every s in part { left.has(s) }
    } else {
      pieces[0].start == first and every hole in holes { have_sewn(pieces, hole) }
    }

    // All that's sewn has its ends listed, and nothing is left at the holes that are done.
    invariant every s in part { left.has(s) or (holes.has(s.first) and holes.has(s.last())) }
    invariant every i in 0..done {
      every s: Stitch { not (left.has(s) and s.touches(holes[i].x, holes[i].y)) }
    }

    decreases (left.size, holes.size - done)

    start = holes[done]
    some(seed) = start.stitches().first_where(stitch => left.has(stitch)) else {
      done += 1
      continue
    }

    stitches = take_piece(edit left, proposed, seed, thread)
    prove every s in stitches { stitches.count_of(s) > 0 and part.has(s) }
    holes += ends(stitches)
    pieces.push(Piece { start, stitches })
  }

  // No stitch that's left meets one that's sewn. In a connected part, none is left.
  prove every s in part {
    if left.has(s) { not holes.has(s.first) and not holes.has(s.last()) }
  }

  proof parts.spreads_to_all(part, s => left.has(s) == left.has(part[0]))
  pieces
}
