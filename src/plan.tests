import ./samples { Sample, drawn, holding, scattered }

test "a part of exactly the chosen size is kept" {
  plan = make(drawn(".-. .-.-.\n\n.-.-.-. .\n\n. . . . ."), 2)
  expect plan.entries().map(entry => entry.journey.part.size) == [2, 3]
  expect plan.dropped.map(part => part.size) == [1]
}

test "everything may be dropped, and there may be nothing to drop" {
  plan = make(drawn(". .\n X\n. ."), 2)
  expect plan.kept.is_empty() and plan.dropped.size == 2
  expect make(Set(), 1).kept.is_empty() and make(Set(), 1).dropped.is_empty()
}

test "a journey goes out, along a side branch, and home" {
  journey = Journey(drawn(". . . . .\n    |\n.-.-.-.-.\n\n. . . . .").keys())
  expect journey.start() == Hole { x: 0, y: 1 }
  expect journey.legs().map(leg => leg.name).join(" ")
    == "out out branch branch out out home home home home"
}

test "the way home retraces the way out, and side branches are done by then" (
  samples: List<Sample>,
) {
  for journey in make(scattered(samples), 1).kept.flat_map(kept => kept.journeys) {
    var out = List<(Hole, Hole)>(), home = List<(Hole, Hole)>()
    for index, leg in journey.legs() {
      pass = journey.passes[index]
      expect leg == :home or home.is_empty()
      if leg == :out { out.push((pass.from, pass.to)) }
      if leg == :home { home.push((pass.to, pass.from)) }
    }

    expect not out.is_empty() and out == home.reversed()
  }
}

test "only a part that's too long is split, and its small pieces aren't dropped" {
  pattern = drawn(".-.-.-.-. .-.-.\n\n. .-.-.-. . . .\n\n. . . . . . . .")
  plan = make(pattern, 3, holding(3))
  expect plan.entries().map(e => (e.number, e.piece, e.pieces, e.journey.part.size))
    == [(1, 1, 2, 1), (2, 2, 2, 3), (3, 1, 1, 3)]
  expect plan.dropped.map(part => part.size) == [2]
  expect plan.kept[1].journeys[0].passes == make(pattern, 3).kept[1].journeys[0].passes
}

test "a journey can start at any of its part's holes" (samples: List<Sample>) {
  for part in parts.find(scattered(samples)) {
    for hole in part.flat_map(stitch => [stitch.first, stitch.last()]) {
      journey = Journey(part, hole)
      expect journey.start() == hole and journey.passes.size == 2 * part.size
    }
  }
}
