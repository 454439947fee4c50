import random
import ./charts
import ./motif
import ./pattern
import ./region { Shape, ShapeKind }
import ./samples { Sample, Spool, comb, holding, holes_of, repeated, scattered, subsets }
import ./thread { Gauge }

// How many threads the length of the part's stitches calls for.
fn called_for(part: [Stitch], thread: Thread) -> Int {
  Gauge { ..thread.gauge, spare: 0 }.length(part).ceil_div(thread.cm - thread.gauge.spare)
}

// Checks the rules that every split has to keep, by lengths and not by `Thread.add`.
fn check_split(part: [Stitch], thread: Thread, from: Hole? = none) {
  first = from else parts.top_of(part)
  pieces = split(part, thread, first)
  sewn = pieces.flat_map(piece => piece.stitches)
  expect sewn.size == part.size and Set.of(sewn) == Set.of(part)
  expect pieces.size <= 2 * called_for(part, thread)
  expect pieces[0].start == first
  expect from is not none or not holes_of(part).any(hole => hole.is_before(first))

  holes = pieces.map(piece => holes_of(piece.stitches))
  for j, piece in pieces {
    expect thread.gauge.length(piece.stitches) <= thread.cm
    expect parts.find(Set.of(piece.stitches)).size == 1 and holes[j].has(piece.start)
    expect j == 0 or holes[..j].any(earlier => earlier.has(piece.start))
    for i in 0..j {
      if holes[i].has_any(holes[j]) {
        expect thread.gauge.length(pieces[i].stitches + piece.stitches) > thread.cm
      }
    }
  }
}

test "any part's pieces fit, start on earlier work, couldn't share a thread and are few" (
  samples: List<Sample>,
  spool: Spool,
) {
  for part in parts.find(scattered(samples)) { check_split(part, spool.thread()) }
}

test "a split from any of the part's holes keeps the rules" (samples: List<Sample>, spool: Spool) {
  for part in parts.find(scattered(samples)) {
    for hole in holes_of(part) { check_split(part, spool.thread(), hole) }
  }
}

test "splits of dense, open and branching patterns keep the rules" {
  chart = each(charts.lattice, charts.vine, charts.densest, ".-. .\n|\n. .-.")
  for part in parts.find(repeated(chart, 17, 12)) {
    for room in [2, 3, 7, 20, 60] { check_split(part, holding(room)) }
  }
}

// With room for under three stitches, a diagonal is over half a thread, and may be left by itself.
test "splits of every pattern in two squares keep the rules, with the shortest threads" {
  thread = Thread(Gauge { count: each(8, 11, 13, 15, 18), spare: 0 }, 1)
  for stitches in subsets(repeated(charts.densest, 2, 1).keys()) {
    for part in parts.find(stitches) { check_split(part, thread) }
  }
}

// These tests draw from a seed, since generated numbers lean toward small ones, and only a large
// part can waste many threads. On 5-count fabric, a centimeter has room for about one stitch.
fn any_thread(edit rng: random.Rng) -> Thread {
  room = 2 + rng.below(if rng.below(3) == 0 { 20 } else { 400 })
  Thread(Gauge { count: 5, spare: 15 }, 15 + room)
}

test "a split of any comb keeps the rules" (seed: u64) {
  var rng = random.new(seed)
  for part in parts.find(comb(edit rng)) { check_split(part, any_thread(edit rng)) }
}

const bands: List<Text> = [charts.rows, charts.stripes, charts.slope, charts.rise, charts.zigzags]

test "a split of bands inside any shape's outline keeps the rules" (seed: u64, kind: ShapeKind) {
  var rng = random.new(seed)
  area = Shape { kind, width: 1 + rng.below(80), height: 1 + rng.below(80) }.region()
  filled = pattern.fill(motif.parse(bands[rng.below(bands.size)]), area)
  for part in parts.find(pattern.outline(area).union(filled)) {
    check_split(part, any_thread(edit rng))
  }
}

test "a straight line takes the fewest threads" {
  (chart, across, down) = each((charts.rows, 1, 0), (charts.stripes, 0, 1), (charts.rise, 1, 1))
  for size in 1..=40 {
    found = parts.find(repeated(chart, max(size * across, 1), max(size * down, 1)))
    line = found.first_where(part => part.size == size) else panic("there's a line that long")
    for room in 2..=12 {
      most = List.filled_by(size, i => i + 1).count(n => holding(room).fits(line[..n]))
      expect split(line, holding(room), parts.top_of(line)).size == size.ceil_div(most)
    }
  }
}

test "one stitch too many isn't left as a scrap" {
  line = parts.find(repeated(charts.rows, 41, 1))[0]
  expect split(line, holding(40), parts.top_of(line)).map(piece => piece.stitches.size) == [11, 30]
}

test "the heart's pieces are few, full and compact" {
  area = Shape { kind: :heart, width: 48, height: 42 }.region()
  heart = parts.find(pattern.fill(motif.parse(charts.lattice), area))[0]
  thread = Thread(Gauge { count: 14, spare: 15 }, 50)
  check_split(heart, thread)

  pieces = split(heart, thread, parts.top_of(heart))
  expect heart.size == 991 and pieces.size <= 15
  for piece in pieces {
    holes = holes_of(piece.stitches)
    expect piece.stitches.size >= 20
    expect holes.all(a => holes.all(b => a.x - b.x <= 22 and a.y - b.y <= 22))
  }
}
