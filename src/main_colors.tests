// The colors on the map.
import server/scenarios { CommandResult, run_command, write_file }
import ./charts
import ./main { saved, with_tool }

// Returns each journey's color on the map.
fn map_colors() -> List<Text> {
  paths = saved("out/map.svg").lines().filter(line => line.contains("class='stitches' d='M"))
  paths.filter_map(path => path.cut_text("' stroke='").1?.cut('\'').0)
}

test "whole journeys that cross have different colors on the map" with scenarios {
  with_tool(() => {
    write_file("trellis", charts.trellis)
    expect run_command("trellis --shape rectangle:6x4 --out out") == CommandResult {
      stdout: """
        24 stitches in 9 journeys, 0 parts dropped
        Journey 1: 4 stitches, from hole (1,0)
        Journey 2: 2 stitches, from hole (2,0)
        Journey 3: 3 stitches, from hole (3,0)
        Journey 4: 4 stitches, from hole (4,0)
        Journey 5: 1 stitch, from hole (5,0)
        Journey 6: 4 stitches, from hole (6,0)
        Journey 7: 3 stitches, from hole (0,1)
        Journey 8: 2 stitches, from hole (6,2)
        Journey 9: 1 stitch, from hole (0,3)

        """,
    }

    colors = map_colors()
    expect colors.size == 9 and colors[0] != colors[7]
  })
}

test "the pieces of two parts that are woven together have different colors" with scenarios {
  with_tool(() => {
    write_file("crosses", charts.crosses)
    expect run_command("crosses --shape rectangle:24x16 --count 14 --thread 50 -o out").exit_code
      == 0
    colors = map_colors()
    expect colors.size == 12 and colors[0] != colors[6] and colors[3] != colors[9]
  })
}
