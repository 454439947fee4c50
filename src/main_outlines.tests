// What --outline sews, and when.
import server/scenarios { CommandResult, run_command, write_file }
import ./charts
import ./main { saved, with_tool }

test "with --outline, the edge is the last journey, and is in every picture" with scenarios {
  with_tool(() => {
    write_file("plus", charts.plus)
    expect run_command("plus --shape rectangle:4x4 --outline --out out") == CommandResult {
      stdout: """
        20 stitches in 2 journeys, 0 parts dropped
        Journey 1: 4 stitches, from hole (1,2)
        Journey 2: 16 stitches, from hole (0,0)

        """,
    }

    expect saved("out/pattern.svg").contains("M44 44L60 44M44 44L44 60")
    expect saved("out/map.svg").contains("d='M44 44L70 44M44 44L44 70")
    expect saved("out/journey-002.svg").contains(">Journey 2: 16 stitches, from hole (0,0)</text>")

    expect run_command("plus --shape rectangle:4x4 --out out") == CommandResult {
      stdout: """
        4 stitches in 1 journey, 0 parts dropped
        Journey 1: 4 stitches, from hole (1,2)

        """,
    }

    expect not saved("out/pattern.svg").contains("M44 44L")
  })
}

test "an outline has a length, which is in the total" with scenarios {
  with_tool(() => {
    write_file("plus", charts.plus)
    expect run_command("plus --shape rectangle:12x4 --count 14 --outline --out out")
      == CommandResult {
        stdout: """
          44 stitches in 4 journeys, 0 parts dropped
          Thread: 78 cm
          Journey 1: 4 stitches, from hole (1,2), 17 cm
          Journey 2: 4 stitches, from hole (5,2), 17 cm
          Journey 3: 4 stitches, from hole (9,2), 17 cm
          Journey 4: 32 stitches, from hole (0,0), 27 cm

          """,
      }
  })
}

test "--min-stitches never drops an outline" with scenarios {
  with_tool(() => {
    write_file("plus", charts.plus)
    expect run_command("plus --shape rectangle:4x4 --min-stitches 100 --outline --out out")
      == CommandResult {
        stdout: """
          16 stitches in 1 journey, 1 part dropped
          Journey 1: 16 stitches, from hole (0,0)
          Dropped: 4 stitches at (2,1)-(2,2)

          """,
      }
  })
}

// A motif of 8 squares by 8, with these lines of its chart in place of the empty ones.
fn large_motif(at: Int, drawn: [Str]) -> Text {
  lines = List.filled_by(
    17,
    y => drawn.get(y - at) else if y % 2 == 0 { ". . . . . . . . ." } else { "" },
  )
  lines.join("\n")
}

test "an outline follows a diamond's steps" with scenarios {
  with_tool(() => {
    write_file("sparse", large_motif(7, ["        |", ". . . .-.-. . . .", "        |"]))
    expect run_command("sparse --shape diamond:8x8 --outline --out out") == CommandResult {
      stdout: """
        36 stitches in 2 journeys, 0 parts dropped
        Journey 1: 4 stitches, from hole (3,4)
        Journey 2: 32 stitches, from hole (3,0)

        """,
    }
  })
}

test "a gap in the region has an outline of its own" with scenarios {
  with_tool(() => {
    write_file("plus", charts.plus)
    write_file(
      "frame",
      ["############\n", "####....####\n", "############\n"].map(row => row.repeat(4)).join(""),
    )
    expect run_command("plus --region frame --outline --out out") == CommandResult {
      stdout: """
        96 stitches in 10 journeys, 0 parts dropped
        Journey 1: 4 stitches, from hole (1,2)
        Journey 2: 4 stitches, from hole (5,2)
        Journey 3: 4 stitches, from hole (9,2)
        Journey 4: 4 stitches, from hole (1,6)
        Journey 5: 4 stitches, from hole (9,6)
        Journey 6: 4 stitches, from hole (1,10)
        Journey 7: 4 stitches, from hole (5,10)
        Journey 8: 4 stitches, from hole (9,10)
        Journey 9: 48 stitches, from hole (0,0)
        Journey 10: 16 stitches, from hole (4,4)

        """,
    }
  })
}

test "each island has an outline, even if none of the motif fits" with scenarios {
  with_tool(() => {
    write_file("speck", large_motif(1, [" \\"]))
    write_file("islands", "...##\n#..#.\n")
    expect run_command("speck --region islands --outline --out out") == CommandResult {
      stdout: """
        12 stitches in 2 journeys, 0 parts dropped
        Journey 1: 8 stitches, from hole (3,0)
        Journey 2: 4 stitches, from hole (0,1)

        """,
    }
  })
}

test "an outline that's too long for the thread is split" with scenarios {
  with_tool(() => {
    write_file("plus", charts.plus)
    expect run_command("plus -s rectangle:4x4 --outline --count 5 --thread 28 -o out")
      == CommandResult {
        stdout: """
          20 stitches in 3 journeys, 0 parts dropped
          Thread: 68 cm
          Journey 1: 4 stitches, from hole (1,2), 20 cm
          Journey 2: 4 stitches, from hole (0,0), 20 cm, piece 1 of 2
          Journey 3: 12 stitches, from hole (0,1), 28 cm, piece 2 of 2

          """,
      }
  })
}

test "a motif that touches the outline shares its thread, and no stitch is sewn twice"
    with scenarios {
  with_tool(() => {
    write_file("grid", ".-.\n|\n. .\n")
    (name, count) = each(("slope", 8), ("grid", 7))
    expect run_command("{name} -s rectangle:2x1 -m 100 --outline -o out") == CommandResult {
      stdout: """
        {count} stitches in 1 journey, 0 parts dropped
        Journey 1: {count} stitches, from hole (0,0)

        """,
    }
  })
}

test "stripes and their outline are one journey, if they just fit the thread" with scenarios {
  with_tool(() => {
    write_file("stripes", charts.stripes)
    expect run_command("stripes --shape rectangle:12x5 --outline --count 14 --thread 48 --out out")
      == CommandResult {
        stdout: """
          89 stitches in 1 journey, 0 parts dropped
          Thread: 48 cm
          Journey 1: 89 stitches, from hole (0,0), 48 cm

          """,
      }
  })
}

test "bands inside an outline take few more threads than their length calls for" with scenarios {
  (chart, options, most) = each(
    // It calls for 9.
    (charts.zigzags, "--shape rectangle:80x60 --thread 80", 10),
    (charts.stripes, "--shape rectangle:200x200 --thread 200", 38),  // It calls for 35.
  )

  with_tool(() => {
    write_file("bands", chart)
    outcome = run_command("bands {options} --outline --count 32 --out out")
    expect outcome.exit_code == 0 and outcome.stdout.count("Journey") <= most
  })
}

test "zigzags inside an outline are split into these ten pieces" with scenarios {
  with_tool(() => {
    write_file("zigzags", charts.zigzags)
    options = "--shape rectangle:80x60 --outline --count 32 --thread 80"
    expect run_command("zigzags {options} --out out") == CommandResult {
      stdout: """
        2,680 stitches in 10 journeys, 0 parts dropped
        Thread: 739 cm
        Journey 1: 235 stitches, from hole (0,0), 63 cm, piece 1 of 10
        Journey 2: 218 stitches, from hole (0,4), 64 cm, piece 2 of 10
        Journey 3: 298 stitches, from hole (79,0), 80 cm, piece 3 of 10
        Journey 4: 260 stitches, from hole (0,10), 73 cm, piece 4 of 10
        Journey 5: 307 stitches, from hole (80,30), 80 cm, piece 5 of 10
        Journey 6: 280 stitches, from hole (58,20), 78 cm, piece 6 of 10
        Journey 7: 283 stitches, from hole (47,29), 79 cm, piece 7 of 10
        Journey 8: 284 stitches, from hole (72,38), 79 cm, piece 8 of 10
        Journey 9: 252 stitches, from hole (64,46), 72 cm, piece 9 of 10
        Journey 10: 263 stitches, from hole (55,53), 71 cm, piece 10 of 10

        """,
    }
  })
}

test "outlines that meet at a corner are one journey, from the higher one's top" with scenarios {
  with_tool(() => {
    write_file("checks", ".#\n#.\n")
    expect run_command("slope -r checks --outline -o out") == CommandResult {
      stdout: """
        10 stitches in 1 journey, 0 parts dropped
        Journey 1: 10 stitches, from hole (1,0)

        """,
    }
  })
}

test "a gap's outline starts at its own top hole, though a post rises above it" with scenarios {
  with_tool(() => {
    holes = ". . . . . .\n"
    write_file("post", "{holes}\n{holes}      |\n{holes}\n{holes}\n{holes}\n{holes}")
    write_file("ring", "#####\n#####\n##.##\n#####\n#####\n")
    expect run_command("post --region ring --outline --out out") == CommandResult {
      stdout: """
        25 stitches in 2 journeys, 0 parts dropped
        Journey 1: 20 stitches, from hole (0,0)
        Journey 2: 5 stitches, from hole (2,2)

        """,
    }
  })
}

test "a scrap that touches the outline is kept" with scenarios {
  with_tool(() => {
    write_file("speck", ". . .\n \\\n. . .\n\n. . .\n")
    command = "speck --shape rectangle:2x2 --min-stitches 4 --out out"
    expect run_command("{command} --outline") == CommandResult {
      stdout: "9 stitches in 1 journey, 0 parts dropped\nJourney 1: 9 stitches, from hole (0,0)\n",
    }

    expect run_command(command) == CommandResult {
      stdout: "0 stitches in 0 journeys, 1 part dropped\nDropped: 1 stitch at (0,0)-(1,1)\n",
    }
  })
}
