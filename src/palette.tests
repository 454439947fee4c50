import ./charts
import ./plan { Plan }
import ./samples { Sample, Spool, repeated, scattered }
import ./thread { Gauge, Thread }

fn check_colors(planned: Plan) {
  entries = planned.entries()
  var seen = Map<(Int, Int, Text), Int>()
  for index, color in codes_for(entries) {
    expect Named.all.any(named => named.code == color)
      and (entries[index].pieces == 1 or color != "#0b7285")
    for stitch in entries[index].journey.part {
      // These are the stitch's ends and its middle, in half squares.
      for step in 0..=2 {
        x = 2 * stitch.first.x + step * stitch.slant.dx
        y = 2 * stitch.first.y + step * stitch.slant.dy
        expect seen.get_or_insert((x, y, color), index) == index
      }
    }
  }

  for (x, y, color), _ in seen {
    if color == "#0b7285" {
      expect not seen.has((x, y, "#1d5bb8")) and not seen.has((x, y, "#17784a"))
    }
  }
}

test "journeys that share a hole or cross have different colors" (
  samples: List<Sample>,
  spool: Spool,
) {
  check_colors(plan.make(scattered(samples), 1, spool.thread()))
  check_colors(plan.make(scattered(samples), 1))
}

test "journeys that are woven together have different colors, split or not" (spool: Spool?) {
  chart = each(charts.crosses, charts.trellis)
  check_colors(plan.make(repeated(chart, 12, 9), 1, spool.map(one => one.thread())))
}

test "eight journeys that meet at a hole have different colors" {
  one_stitch = Thread(Gauge { count: 1, spare: 0 }, 8)
  check_colors(plan.make(repeated(charts.densest, 12, 12), 1, one_stitch))
}

// A color that's always written as #rrggbb can't be the same as another under two names.
test "no two colors have one code, and none is that of the dropped parts" {
  colors = List.filled_by(100_000, code_of) + ["#77705f"]
  expect Set.of(colors).size == colors.size
  expect colors.all(color => color.size == 7 and color[1..].parse_digits(16) is not none)
  expect colors.all(color => color == color.lower_ascii())
}

test "journeys that don't touch take the usual colors in turn" {
  colors = codes_for(plan.make(repeated(charts.stripes, 8, 1), 1).entries())
  named: List<Text> = Named.all.map(color => "{color.code}")
  expect colors == named[..7] + named[..2]
}
