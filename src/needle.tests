import sim
import tasks
import ./samples { drawn }

// A line along the top, with a spur below its middle.
fn tee() -> List<Stitch> { drawn(".-.-.\n  |\n. . .").keys() }

fn move(x: Int, y: Int, to_x: Int, to_y: Int) -> Move {
  Move { from: Hole { x, y }, to: Hole { x: to_x, y: to_y } }
}

test "a side branch is finished on the way out, and the line's gaps are filled coming home" {
  passes = sew(tee(), [move(0, 0, 1, 0), move(1, 0, 1, 1), move(1, 0, 2, 0)])
  expect passes.map(pass => "{pass.side.name} to {pass.to}") == [
    "front to (1,0)",
    "back to (1,1)",
    "front to (1,0)",
    "back to (2,0)",
    "front to (1,0)",
    "back to (0,0)",
  ]
  expect passes.map(pass => pass.fills_gap) == [false, false, true, false, true, true]
}

test "a loop with an odd number of stitches is sewn on both sides" {
  triangle = drawn(".-.\n|/\n. .").keys()
  passes = sew(triangle, [move(0, 0, 1, 0), move(1, 0, 0, 1), move(0, 1, 0, 0)])
  expect passes.filter(pass => pass.side == :front).map(pass => "{pass.from}{pass.to}")
    == ["(0,0)(1,0)", "(0,1)(0,0)", "(0,1)(1,0)"]
}

test "a wrong route is never sewn" {
  routes: List<List<Move>> = [
    [],
    [move(0, 0, 2, 0)],
    [move(0, 0, 1, 0), move(1, 0, 2, 0)],
    [move(0, 0, 1, 0), move(1, 1, 1, 0), move(1, 0, 2, 0)],
    [move(0, 0, 1, 0), move(1, 0, 1, 1), move(1, 0, 2, 0), move(2, 0, 1, 0)],
    [move(0, 0, 1, 0), move(1, 0, 1, 1), move(1, 0, 2, 0), move(2, 0, 3, 0)],
  ]

  sim.allow_panics(1)
  route = routes[each(0..routes.size)]
  expect tasks.isolated(() => sew(tee(), route)) fails tasks.StopReport { .. }
}
