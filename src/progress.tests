import ./charts
import ./samples { repeated }

test "all that's within a square of a stitch is found, wherever the cells' edges fall" {
  sewn = repeated(charts.densest, 18, 18).keys()
  var progress = Progress()
  progress.add(sewn)
  for stitch in sewn {
    ends = [stitch.first, stitch.last()]
    expected = sewn.filter(other => {
      [other.first, other.last()].all(hole => {
        ends.any(end => (end.x - hole.x).abs() <= 1)
          and ends.any(end => (end.y - hole.y).abs() <= 1)
      })
    })

    found = progress.near([stitch])
    expect found.size == expected.size and Set.of(found) == Set.of(expected)
  }
}
