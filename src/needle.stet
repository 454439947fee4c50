// Sews a part in double running stitch.
//
// Each time that the needle goes out along a stitch, it leaves a gap on the other side of the
// fabric. It only ever turns back to fill the latest gap. Whatever it sewed in between was sewn
// both ways, which takes an even number of passes, so it always gets there on the right side.
import ./grid { Hole, Stitch }

pub type Side = front | back

pub data Move { from: Hole, to: Hole }

// Thread laid from one hole to the next, on one side of the fabric.
pub data Pass { from: Hole, to: Hole, side: Side, fills_gap: Bool }

// How many of the passes cover the stitch on this side.
pub spec fn layers(passes: [Pass], stitch: Stitch, side: Side) -> Int {
  passes.count(pass => pass.side == side and stitch.joins(pass.from, pass.to))
}

// Each pass starts where the one before it ended, and on the other side.
pub spec fn is_one_thread(passes: [Pass]) -> Bool {
  every i in 1..passes.size {
    passes[i].from == passes[i - 1].to and passes[i].side != passes[i - 1].side
  }
}

// The thread begins on the front, and ends on the back at the hole where it began.
pub spec fn comes_home(passes: [Pass]) -> Bool {
  passes.size > 0
    and passes[0].side == :front
    and passes[passes.size - 1].side == :back
    and passes[passes.size - 1].to == passes[0].from
}

// The first pass and every second one after it are on the front, and as many are on the back.
pub spec fn comes_in_pairs(passes: [Pass]) -> Bool {
  passes.size % 2 == 0 and every i, pass in passes { (pass.side == :front) == (i % 2 == 0) }
}

// The first pass begins a stitch, and the last one finishes one.
pub spec fn goes_out_and_back(passes: [Pass]) -> Bool {
  passes.size > 0 and not passes[0].fills_gap and passes[passes.size - 1].fills_gap
}

// No pass skips a hole or stays where it is.
pub spec fn has_no_jump(passes: [Pass]) -> Bool {
  every pass in passes {
    max((pass.to.x - pass.from.x).abs(), (pass.to.y - pass.from.y).abs()) == 1
  }
}

// The holes between the start and the needle, with the start first, once it has made these moves.
// Before a move, the needle backs up only as far as it has to.
pub spec fn trail_after(route: [Move]) -> [Hole] {
  move = route.last() else return []
  trail = trail_after(route[..route.size - 1])
  trail[..trail.find_last_where(hole => hole == move.from) else 0] + [move.from, move.to]
}

// Each move leaves from a hole that's on the way home from the one before it.
pub spec fn can_follow(route: [Move]) -> Bool {
  every i in 1..route.size { trail_after(route[..i]).has(route[i].from) }
}

pub spec fn times_begun(route: [Move], stitch: Stitch) -> Int {
  route.count(move => stitch.joins(move.from, move.to))
}

// The route can be followed, and has one move for each of the part's stitches and no others.
pub spec fn is_route_for(part: [Stitch], route: [Move]) -> Bool {
  route.size > 0
    and can_follow(route)
    and (every move in route { move.from.is_next_to(move.to) })
    and (every s: Stitch { times_begun(route, s) == Int(part.has(s)) })
}

// `gaps` has the passes that are still owed, with the next one last.
type Needle { start: Hole, at: Hole, passes: List<Pass>, gaps: List<Pass> }
  claim is_one_thread(@passes) and has_no_jump(@passes) and has_no_jump(@gaps)
  claim @passes.size % 2 == @gaps.size % 2
  claim every i, pass in @passes { (pass.side == :front) == (i % 2 == 0) }
  claim every i, gap in @gaps { (gap.side == :back) == (i % 2 == 0) }
  claim every i, gap in @gaps {
    gap.to == if i == 0 { @start } else { @gaps[i - 1].from }
  }
  claim @at == if @gaps.size == 0 { @start } else { @gaps[@gaps.size - 1].from }
  claim @at == if @passes.size == 0 { @start } else { @passes[@passes.size - 1].to }
  claim @passes.size == 0 or (@passes[0].from == @start and not @passes[0].fills_gap)
  claim @gaps.size <= @passes.size and every gap in @gaps { gap.fills_gap }
  claim @passes.size == 0 or @gaps.size > 0 or @passes[@passes.size - 1].fills_gap

spec fn Needle.sewn_or_owed(self, stitch: Stitch, side: Side) -> Int {
  layers(@passes, stitch, side) + layers(@gaps, stitch, side)
}

// Its gaps lead back along the start of this trail.
spec fn Needle.is_on(self, trail: [Hole]) -> Bool {
  @gaps.size < trail.size
    and trail[0] == @start
    and every i, gap in @gaps { gap.from == trail[i + 1] }
}

// On each side, each of the part's stitches is sewn, owed or not yet begun.
spec fn Needle.accounts_for(self, part: [Stitch], unsewn: Set<Stitch>) -> Bool {
  every s: Stitch, side: Side {
    @sewn_or_owed(s, side) + Int(unsewn.has(s)) == Int(part.has(s))
  }
}

// Sews on to a neighboring hole, and returns the stitch that this begins.
fn Needle.go_out(edit self, to: Hole) -> Stitch {
  claim @passes.size > 0
  claim result.joins(old @at, to)
  claim @start == old @start and @gaps.size == old @gaps.size + 1 and @at == to
  claim (old @gaps).is_prefix_of(@gaps)
  claim every s: Stitch, side: Side {
    @sewn_or_owed(s, side) == (old self).sewn_or_owed(s, side) + Int(s == result)
  }

  stitch = Stitch.between(@at, to) else panic("the route skips a hole")
  (side, other_side): (Side, Side) = if @passes.size % 2 == 0 {
    (:front, :back)
  } else {
    (:back, :front)
  }

  @passes.push(Pass { from: @at, to, side, fills_gap: false })
  @gaps.push(Pass { from: to, to: @at, side: other_side, fills_gap: true })
  @at = to
  stitch
}

fn Needle.fill_gap(edit self) {
  claim @start == old @start and @gaps == (old @gaps)[..old @gaps.size - 1]
  claim @passes.size > 0
  claim every s: Stitch, side: Side { @sewn_or_owed(s, side) == (old self).sewn_or_owed(s, side) }

  gap = @gaps.pop() else panic("the route leaves from a hole that isn't on the way home")
  @passes.push(gap)
  @at = gap.to
}

// `route` has a move for each of the part's stitches, in the order that they're begun. Before each
// move, the needle fills gaps until it's at the right hole, and after the last it goes home. A
// caller has to prove that its route is right, so the panics here are only a second line of
// defense.
pub fn sew(part: [Stitch], route: [Move]) -> List<Pass> {
  proved require is_route_for(part, route)
  claim never panics
  claim terminates
  claim every s: Stitch, side: Side { layers(result, s, side) == Int(part.has(s)) }
  claim is_one_thread(result) and has_no_jump(result) and comes_home(result)
  claim comes_in_pairs(result) and goes_out_and_back(result)
  claim result[0].from == route[0].from

  start = (route.first() else panic("the route is empty")).from
  var needle = Needle { start, at: start, passes: [], gaps: [] }, unsewn = Set.of(part)
  for done, move in route {
    spec trail = if done == 0 { [start] } else { trail_after(route[..done]) }

    invariant needle.accounts_for(part, unsewn)
    invariant needle.is_on(trail) and needle.gaps.size == trail.size - 1
    invariant every s: Stitch {
      times_begun(route[..done], s) + Int(unsewn.has(s)) == Int(part.has(s))
    }

    // The needle backs up to the last place where its trail has this move's hole.
    spec fork = trail.find_last_where(hole => hole == move.from) else 0
    prove trail.has(move.from)
    while needle.at != move.from {
      invariant needle.accounts_for(part, unsewn)
      invariant needle.is_on(trail) and needle.gaps.size >= fork
      decreases needle.gaps.size

      needle.fill_gap()
    }

    prove needle.gaps.size == fork
    prove trail_after(route[..done + 1]) == trail[..fork] + [move.from, move.to]
    prove every s: Stitch { times_begun(route[..done + 1], s) <= times_begun(route, s) }
    if not unsewn.swap_remove(needle.go_out(move.to)) { panic("the route has a stitch too many") }
  }

  prove route[..route.size] == route
  prove every s: Stitch { not unsewn.has(s) }
  prove if unsewn.size > 0 { unsewn.has(unsewn.keys()[0]) }
  if not unsewn.is_empty() { panic("the route leaves out a stitch") }
  while not needle.gaps.is_empty() {
    invariant needle.accounts_for(part, unsewn)
    decreases needle.gaps.size

    needle.fill_gap()
  }

  take needle.passes
}
