import ./charts
import ./parts
import ./samples { Sample, drawn, repeated, scattered, subsets }

// Lists the holes that the needle goes through, each as its column and row.
fn holes_visited(chart: Str) -> Text {
  part = drawn(chart).keys()
  passes = needle.sew(part, choose(part))
  ([passes[0].from] + passes.map(pass => pass.to)).map(hole => "{hole.x}{hole.y}").join(" ")
}

test "a single stitch is sewn there and back" { expect holes_visited(charts.rise) == "10 01 10" }

test "the route starts at an end of the longest line, and takes in a branch on the way out" {
  expect holes_visited(charts.spur) == "01 11 21 20 21 31 41 31 21 11 01"
}

test "a loop is sewn all the way round, and then back" {
  expect holes_visited(".-. .\n| |\n.-. .\n\n. . .") == "00 10 11 01 00 01 11 10 00"
}

test "a figure of eight needs no side branch" {
  expect holes_visited(". . . .\n|\\ /|\n. . . .\n|/ \\|\n. . . .")
    == "00 11 22 21 20 11 02 01 00 01 02 11 20 21 22 11 00"
}

// Follows the route with a needle of its own, which starts on the front and flips at each hole.
fn check_sews(part: [Stitch], from: Hole? = none) {
  passes = needle.sew(part, choose(part, from))
  expect from is none or passes[0].from == from
  var front = Set<Stitch>(), back = Set<Stitch>(), at = passes[0].from
  for index, pass in passes {
    stitch = at.stitches().first_where(s => Set.of([s.first, s.last()]) == Set.of([at, pass.to]))
      else panic("the needle jumped")
    edit side = if index % 2 == 0 { front } else { back }
    expect side.add(stitch)
    at = pass.to
  }

  expect at == passes[0].from and front == Set.of(part) and back == Set.of(part)
}

test "any part can be sewn" (samples: List<Sample>) {
  for part in parts.find(scattered(samples)) { check_sews(part) }
}

test "any part can be sewn from either end of its first stitch" (samples: List<Sample>) {
  for part in parts.find(scattered(samples)) {
    check_sews(part, part[0].first)
    check_sews(part, part[0].last())
  }
}

test "every part that fits in two squares can be sewn" {
  for stitches in subsets(repeated(charts.densest, 2, 1).keys()) {
    for part in parts.find(stitches) { check_sews(part) }
  }
}

test "a dense part and a very long one can be sewn" {
  check_sews(repeated(charts.densest, 25, 25).keys())
  check_sews(repeated(charts.roof, 20_000, 1).keys())
}
