// Splits a part into pieces that each fit a thread, and puts them in the order to sew them.
//
// A piece takes every neighboring patch that it has room for. Whatever it leaves ends up, whole, in
// a later piece, so no two neighbors would fit one thread. Only that rule and the pieces' shapes
// depend on the patches being good. What's claimed here would hold for any.
import ./grid { Hole, Stitch }
import ./parts { Part }
import ./patches { Patch }
import ./thread { Tally, Thread }

pub data Piece { start: Hole, stitches: Part }

// Removes a piece from `left`, spreading out from the seed.
fn take_piece(edit left: Map<Stitch, Patch>, seed: Stitch, thread: Thread) -> Part {
  proved require left.has(seed) and every s: Stitch { not left.has(s) or s.is_in_range() }
  claim parts.is_connected(result) and result[0] == seed
  claim thread.is_enough(result)
  claim every s: Stitch {
    result.count_of(s) + Int(left.has(s)) == Int((old left).has(s))
  }

  claim left.size < old left.size
  claim never panics
  claim terminates

  // `booked` counts all of the chosen patches, and `used` as much of them as has been reached.
  var chosen = Set.of([left[seed].number]), booked = left[seed].tally
  var piece: Part = [seed], used = Tally.of([seed]), done = 0
  left.swap_remove(seed)
  while done < piece.size {
    edge = piece[done]
    for hole in [edge.first, edge.last()] {
      for stitch in hole.stitches() {
        Patch { number, tally } = left.get(stitch) else continue
        if not chosen.has(number) {
          booked = thread.add(booked, tally) else continue
          chosen.add(number)
        }

        used = thread.add(used, Tally.of([stitch])) else continue
        left.swap_remove(stitch)
        piece.push(stitch)
      }
    }

    done += 1
  }

  piece
}

// The hole is the part's top one, and the leftmost if there are several.
pub spec fn is_top_of(hole: Hole, part: [Stitch]) -> Bool {
  (any s in part { s.touches(hole.x, hole.y) }) and every s in part {
    hole.y < s.first.y or (hole.y == s.first.y and hole.x <= s.first.x)
  }
}

// One of the pieces has a stitch that ends at the hole.
spec fn have_sewn(pieces: [Piece], hole: Hole) -> Bool {
  any piece in pieces {
    any s in piece.stitches { s.touches(hole.x, hole.y) }
  }
}

pub fn split(part: [Stitch], thread: Thread) -> List<Piece> {
  proved require parts.is_connected(part) and every s in part { s.is_in_range() }
  claim never panics
  claim terminates

  // Each of the part's stitches is in just one piece, and no other stitch is in any.
  claim every s: Stitch {
    result.sum(piece => piece.stitches.count_of(s)) == Int(part.has(s))
  }

  claim every piece in result {
    parts.is_connected(piece.stitches)
      and piece.stitches[0].touches(piece.start.x, piece.start.y)
      and thread.is_enough(piece.stitches)
  }

  claim result.size > 0 and is_top_of(result[0].start, part)
  claim every j in 1..result.size { have_sewn(result[..j], result[j].start) }

  top = part.min_by(stitch => (stitch.first.y, stitch.first.x)) else panic("a part has a stitch")
  var left = patches.propose(part, thread), pieces = List<Piece>()

  // Each piece starts at the first hole to have been sewn that still has a stitch to do.
  var holes: List<Hole> = [top.first], done = 0
  while done < holes.size {
    start = holes[done]
    some(seed) = start.stitches().first_where(stitch => left.has(stitch)) else {
      done += 1
      continue
    }

    stitches = take_piece(edit left, seed, thread)
    for stitch in stitches { holes.extend([stitch.first, stitch.last()]) }
    pieces.push(Piece { start, stitches })
  }

  pieces
}
