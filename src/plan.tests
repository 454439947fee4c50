import ./charts
import ./pattern as patterns
import ./region
import ./samples { Sample, Spool, drawn, holding, holes_of, scattered }

test "a part of exactly the chosen size is kept" {
  plan = make(drawn(charts.three_lines), 2)
  expect plan.entries().map(entry => entry.journey.part.size) == [2, 3]
  expect plan.dropped.map(part => part.size) == [1]
}

test "everything may be dropped, and there may be nothing to drop" {
  plan = make(drawn(charts.crosses), 2)
  expect plan.kept.is_empty() and plan.dropped.size == 2
  expect make(Set(), 1).kept.is_empty() and make(Set(), 1).dropped.is_empty()
}

test "a journey goes out, along a side branch, and home" {
  journey = Journey(drawn(charts.spur).keys())
  expect journey.start() == Hole { x: 0, y: 1 }
  expect journey.legs().map(leg => leg.name).join(" ")
    == "out out branch branch out out home home home home"
}

test "the way home retraces the way out, and side branches are done by then" (
  samples: List<Sample>,
) {
  for journey in make(scattered(samples), 1).kept.flat_map(kept => kept.journeys) {
    var out = List<(Hole, Hole)>(), home = List<(Hole, Hole)>()
    for index, leg in journey.legs() {
      pass = journey.passes[index]
      expect leg == :home or home.is_empty()
      if leg == :out { out.push((pass.from, pass.to)) }
      if leg == :home { home.push((pass.to, pass.from)) }
    }

    expect not out.is_empty() and out == home.reversed()
  }
}

test "only a part that's too long is split, and its small pieces aren't dropped" {
  pattern = drawn(".-.-.-.-. .-.-.\n\n. .-.-.-. . . .\n\n. . . . . . . .")
  plan = make(pattern, 3, holding(3))
  expect plan.entries().map(e => (e.number, e.piece, e.pieces, e.journey.part.size))
    == [(1, 1, 2, 1), (2, 2, 2, 3), (3, 1, 1, 3)]
  expect plan.dropped.map(part => part.size) == [2]
  expect plan.kept[1].journeys[0].passes == make(pattern, 3).kept[1].journeys[0].passes
}

test "a journey can start at any of its part's holes" (samples: List<Sample>) {
  for part in parts.find(scattered(samples)) {
    for hole in holes_of(part) {
      journey = Journey(part, hole)
      expect journey.start() == hole and journey.passes.size == 2 * part.size
    }
  }
}

const three_islands = "###..#\n###\n....#"

fn outline_of(chart: Str) -> Set<Stitch> { patterns.outline(region.parse(chart)) }

fn Plan.sizes_and_starts(self) -> List<Text> {
  @entries().map(entry => "{entry.journey.part.size} from {entry.journey.start()}")
}

test "outlines come last, in the order of their top holes, and none is dropped" {
  inner = drawn(". . . .\n\n. .-. .\n\n. . . .")
  outline = outline_of(three_islands)
  outlines: List<Text> = ["10 from (0,0)", "4 from (5,0)", "4 from (4,2)"]
  expect make(inner, 1, outline: outline).sizes_and_starts() == ["1 from (1,1)"] + outlines
  expect make(each(inner, Set()), 100, outline: outline).sizes_and_starts() == outlines
}

test "the order of outlines doesn't depend on the order of their stitches" {
  backward = Set.of(outline_of(three_islands).keys().reversed())
  expect make(Set(), 1, outline: backward).sizes_and_starts()
    == ["10 from (0,0)", "4 from (5,0)", "4 from (4,2)"]
}

test "outlines that meet at a corner share a thread" {
  expect make(Set(), 1, outline: outline_of(".#\n#.")).sizes_and_starts() == ["8 from (1,0)"]
}

test "a stitch that touches an outline is sewn with it, and one along it is sewn once" {
  plan = make(drawn(".-. .\n  |\n. . .\n\n. . ."), each(1, 100), outline: outline_of("##\n##"))
  expect plan.sizes_and_starts() == ["9 from (0,0)"] and plan.dropped.is_empty()
}

test "a gap's outline is ordered and started by its own top hole, and not by what's joined to it" {
  outline = outline_of("#######\n#######\n##.####\n####.##\n#######\n#######")
  stalk = scattered([Sample { x: 4, y: 1, slant: :down }, Sample { x: 4, y: 2, slant: :down }])
  expect make(stalk, 1, outline: outline).sizes_and_starts()
    == ["26 from (0,0)", "4 from (2,2)", "6 from (4,3)"]

  split = make(stalk, 1, holding(4), outline).kept[2].journeys
  expect split.size == 2 and split[0].start() == Hole { x: 4, y: 3 }
}

// This is a chart of up to 6 squares by 6.
type Rows = [[Bool; 6]; 6]

test "an outline is all sewn, and the parts that don't touch it are planned as they were" (
  samples: List<Sample>,
  gaps: Rows,
  spool: Spool?,
) {
  rows = gaps.map(row => row.map(is_gap => if is_gap { "." } else { "#" }).join(""))
  outline = outline_of("{rows.join("\n")}#")
  least = each(1, 3, 1000)
  thread = spool.map(one => one.thread())
  plan = make(scattered(samples), least, thread, outline)
  sewn = plan.entries().flat_map(entry => entry.journey.part)
  expect outline.all(stitch => sewn.count(other => other == stitch) == 1)

  plain = make(scattered(samples), least, thread)
  holes = holes_of(outline.keys())
  untouched = plain.kept.filter(kept => is_clear_of(kept.part, holes))
  expect plan.kept[..untouched.size] == untouched
  expect plan.kept[untouched.size..].all(kept => not is_clear_of(kept.part, holes))
  expect plan.dropped == plain.dropped.filter(part => is_clear_of(part, holes))
}

fn is_clear_of(part: Part, holes: Set<Hole>) -> Bool { not holes_of(part).has_any(holes) }
