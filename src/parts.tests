import ./charts
import ./samples { Sample, drawn, scattered }

fn sizes(chart: Str) -> List<Int> { find(drawn(chart)).map(part => part.size) }

test "lines that share a hole are one part" {
  expect sizes(". . .\n \\ /\n. . .\n / \\\n. . .") == [4]
  expect sizes(charts.three_lines) == [1, 2, 3]
}

test "diagonals that only cross are two parts" { expect sizes(charts.crosses) == [1, 1] }

test "an empty pattern has no parts" { expect find(Set()).is_empty() }

// Gives each stitch a label, and spreads the lowest through shared holes until nothing changes.
fn model_labels(stitches: [Stitch]) -> List<Int> {
  var labels = List.filled_by(stitches.size, index => index), has_changed = true
  while has_changed {
    has_changed = false
    for i, a in stitches {
      for j, b in stitches {
        shares_hole = [a.first, a.last()].any(hole => hole == b.first or hole == b.last())
        if shares_hole and labels[i] < labels[j] {
          labels[j] = labels[i]
          has_changed = true
        }
      }
    }
  }

  labels
}

test "the parts match a slow model's" (samples: List<Sample>) {
  stitches = scattered(samples).keys()
  var expected = Map<Int, Set<Stitch>>()
  for index, label in model_labels(stitches) {
    expected.get_or_insert(label, Set()).add(stitches[index])
  }

  expect find(scattered(samples)).map(part => Set.of(part)) == expected.values()
}
