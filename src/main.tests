// These tests run the real main on a simulated machine.
import file_details
import io
import server/scenarios {
  CommandResult, check_concurrent, main_host, read_file, run_command, write_file,
}
import sim
import ./charts

fn with_tool(scene: fn()) {
  files: List<(Str, [u8])> = [
    ("slope", charts.slope),
    ("corner", "##\n.#\n"),
    ("broken", ".-.\n -\n. .\n"),
  ]

  scenarios.run(main, autostart: false, files: files, scene)
}

fn saved(path: Str) -> Text { read_file(path) else panic("{path} wasn't saved") }

fn refusal(message: Str) -> CommandResult {
  CommandResult { exit_code: 2, stderr: "blackwork: {message}\n" }
}

fn in_the_way(paths: [Text]) -> CommandResult {
  advice = "this isn't a picture as a run saved it, so move it or choose another folder"
  CommandResult {
    exit_code: 2,
    stderr: paths.map(path => "blackwork: {path}: {advice}\n").join(""),
  }
}

test "the pattern is drawn for a shape or a chart" with scenarios {
  with_tool(() => {
    expect run_command("slope --shape rectangle:2x1 --out new/out").exit_code == 0
    expect saved("new/out/pattern.svg").contains("'M44 44L60 60M60 44L76 60'")
    expect run_command("slope --region corner --out out").exit_code == 0
    expect saved("out/pattern.svg").contains("'M44 44L60 60M60 60L76 76M60 44L76 60'")
  })
}

test "each journey is listed, and small parts are dropped and listed" with scenarios {
  with_tool(() => {
    expect run_command("slope -r corner -o out") == CommandResult {
      stdout: """
        3 stitches in 2 journeys, 0 parts dropped
        Journey 1: 2 stitches, from hole (0,0)
        Journey 2: 1 stitch, from hole (1,0)

        """,
    }

    expect run_command("slope -r corner --min-stitches 2 -o out") == CommandResult {
      stdout: """
        2 stitches in 1 journey, 1 part dropped
        Journey 1: 2 stitches, from hole (0,0)
        Dropped: 1 stitch at (1,0)-(2,1)

        """,
    }

    expect saved("out/pattern.svg").contains("'M44 44L60 60M60 60L76 76'")
  })
}

test "a chart may have a byte-order mark, CRLF, a blank line and other marks" with scenarios {
  with_tool(() => {
    write_file("cross", "\u{feff}\r\no +\r\n x\r\n+ o\r\n")
    expect run_command("cross --shape oval:1x1 --out out") == CommandResult {
      stdout: """
        2 stitches in 2 journeys, 0 parts dropped
        Journey 1: 1 stitch, from hole (0,0)
        Journey 2: 1 stitch, from hole (1,0)

        """,
    }
  })
}

test "a pattern with nothing left in it is still drawn" with scenarios {
  with_tool(() => {
    expect run_command("slope -s oval:1x1 -m 2 -o out") == CommandResult {
      stdout: "0 stitches in 0 journeys, 1 part dropped\nDropped: 1 stitch at (0,0)-(1,1)\n",
    }

    expect saved("out/pattern.svg").contains("d=''")
  })
}

test "bad input is explained, and nothing is saved" with scenarios {
  with_tool(() => {
    expect run_command("nothing -s oval:4x4 -o out") == refusal("nothing: no such file or folder")
    expect run_command("broken -s oval:4x4 -o out")
      == refusal("broken: line 2, column 2: expected / or \\ or X or a space inside a square")
    expect run_command("slope -r slope -o out")
      == refusal("slope: line 2, column 2: expected # for a square to fill, or else . or a space")
    expect read_file("out/pattern.svg") is none
  })
}

test "a mistake's line number counts the blank lines above the chart" with scenarios {
  with_tool(() => {
    write_file("broken", "\n.-.\n -\n. .\n")
    expect run_command("broken --shape oval:4x4 --out out")
      == refusal("broken: line 3, column 2: expected / or \\ or X or a space inside a square")
  })
}

test "a wrong command line is explained" with scenarios {
  (arguments, message) = each(
    ("slope -o out", "give either --shape or --region"),
    ("slope -s oval:4x4 -r corner -o out", "give either --shape or --region"),
    ("slope -s oval:4x4 -m -1 -o out", "can't be negative"),
    ("slope -s oval:0x4 -o out", "as in oval:40x30"),
    ("slope -s oval:4x4 --outline=yes -o out", "--outline"),
    ("slope -s oval:4x4 --count 0 -o out", "from 1 to 100"),
    ("slope -s oval:4x4 --count 101 -o out", "from 1 to 100"),
    ("slope -s oval:4x4 --count 14.5 -o out", "--count"),
    ("slope -s oval:4x4 --count 14 --spare -1 -o out", "from 0 to 100"),
    ("slope -s oval:4x4 --count 14 --spare 101 -o out", "from 0 to 100"),
    ("slope -s oval:4x4 --spare 15 -o out", "--spare needs --count"),
    ("slope -s oval:4x4 --thread 50 -o out", "--thread needs --count"),
    ("slope -s oval:4x4 --count 14 --thread 0 -o out", "from 1 to 10,000"),
    ("slope -s oval:4x4 --count 14 --thread 10001 -o out", "from 1 to 10,000"),
  )

  with_tool(() => {
    outcome = run_command(arguments)
    expect outcome.exit_code == 2 and outcome.stdout == "" and outcome.stderr.contains(message)
  })
}

test "with --count, each journey has a length, and they're added up" with scenarios {
  with_tool(() => {
    write_file("vine", charts.vine)
    expect run_command("vine --shape rectangle:16x6 --count 14 --out out") == CommandResult {
      stdout: """
        48 stitches in 1 journey, 0 parts dropped
        Thread: 38 cm
        Journey 1: 48 stitches, from hole (2,0), 38 cm

        """,
    }

    expect saved("out/journey-001.svg").contains(">Journey 1: 48 stitches, from hole (2,0), 38 cm<")
    expect run_command("slope -s rectangle:150x150 -m 149 --count 1 --spare 0 -o out").stdout
        .lines()[1..4]
      == [
        "Thread: 3,220 cm",
        "Journey 1: 150 stitches, from hole (0,0), 1,078 cm",
        "Journey 2: 149 stitches, from hole (1,0), 1,071 cm",
      ]

    expect run_command("slope -s oval:1x1 -m 2 --count 100 --spare 100 -o out").stdout.lines()[1]
      == "Thread: 0 cm"
  })
}

test "a thread that's too short for a diagonal is refused, whatever the motif" with scenarios {
  with_tool(() => {
    write_file("line", charts.line)
    expect run_command("line --shape rectangle:4x2 --count 6 --thread 16 --out out")
      == refusal("--thread is too short for one diagonal stitch, which takes 17 cm")
    expect not main_host().run_function(() => io.exists("out"))
    expect run_command(
      "line -s rectangle:4x2 --count 6 --thread {each(17, 10_000)} -o out"
    ).exit_code == 0
  })
}

test "a line is split into threads that it fills exactly" with scenarios {
  with_tool(() => {
    write_file("line", charts.line)
    expect run_command("line -s rectangle:700x2 --count 14 --thread 127 --spare 0 -o out")
      == CommandResult {
        stdout: """
          700 stitches in 2 journeys, 0 parts dropped
          Thread: 254 cm
          Journey 1: 350 stitches, from hole (0,1), 127 cm, piece 1 of 2
          Journey 2: 350 stitches, from hole (350,1), 127 cm, piece 2 of 2

          """,
      }
  })
}

test "the longest thread is still allowed" with scenarios {
  with_tool(() => {
    write_file("line", charts.line)
    expect run_command("line --shape rectangle:3930x2 --count 1 --thread 10000 --out out")
      == CommandResult {
        stdout: """
          3,930 stitches in 2 journeys, 0 parts dropped
          Thread: 19,996 cm
          Journey 1: 1,965 stitches, from hole (0,1), 9,998 cm, piece 1 of 2
          Journey 2: 1,965 stitches, from hole (1965,1), 9,998 cm, piece 2 of 2

          """,
      }
  })
}

test "--help says that the spare has to cover the fabric's thickness" with scenarios {
  with_tool(() => {
    help = run_command("--help").stdout.lines()
    expect help.any(line => line.contains("--spare CM") and line.contains("thickness"))
  })
}

test "lengths leave the thickness to the spare, even on fine fabric" with scenarios {
  with_tool(() => {
    write_file("line", charts.line)
    expect run_command("line --shape rectangle:818x2 --count 32 --thread 100 --spare 35 --out out")
      == CommandResult {
        stdout: """
          818 stitches in 2 journeys, 0 parts dropped
          Thread: 200 cm
          Journey 1: 409 stitches, from hole (0,1), 100 cm, piece 1 of 2
          Journey 2: 409 stitches, from hole (409,1), 100 cm, piece 2 of 2

          """,
      }
  })
}

test "the README's spare covers the heart's ends, and cloth that's 0.3 mm thick" with scenarios {
  with_tool(() => {
    write_file("lattice", charts.lattice)
    outcome = run_command("lattice -s heart:48x42 -m 4 --count 32 --thread 100 --spare 40 -o out")
    journeys = outcome.stdout.lines().filter(line => line.starts_with("Journey"))
    sizes = journeys.filter_map(line => line.words().get(2)?.to_int())
    expect sizes.sum() == 991 and sizes.all(size => 15 + 2 * F64(size) * 0.03 <= 40)
  })
}

test "the README's heart is split into the pieces that it shows" with scenarios {
  with_tool(() => {
    write_file("lattice", charts.lattice)
    expect run_command("lattice -s heart:48x42 -m 4 --count 14 --thread 50 -o out")
      == CommandResult {
        stdout: """
          991 stitches in 13 journeys, 2 parts dropped
          Thread: 643 cm
          Journey 1: 61 stitches, from hole (9,0), 43 cm, piece 1 of 13
          Journey 2: 78 stitches, from hole (11,4), 50 cm, piece 2 of 13
          Journey 3: 78 stitches, from hole (15,6), 50 cm, piece 3 of 13
          Journey 4: 77 stitches, from hole (12,12), 50 cm, piece 4 of 13
          Journey 5: 78 stitches, from hole (19,14), 50 cm, piece 5 of 13
          Journey 6: 77 stitches, from hole (24,11), 50 cm, piece 6 of 13
          Journey 7: 77 stitches, from hole (10,21), 50 cm, piece 7 of 13
          Journey 8: 78 stitches, from hole (24,17), 50 cm, piece 8 of 13
          Journey 9: 78 stitches, from hole (32,7), 50 cm, piece 9 of 13
          Journey 10: 78 stitches, from hole (34,15), 50 cm, piece 10 of 13
          Journey 11: 77 stitches, from hole (18,30), 50 cm, piece 11 of 13
          Journey 12: 77 stitches, from hole (21,30), 50 cm, piece 12 of 13
          Journey 13: 77 stitches, from hole (40,9), 50 cm, piece 13 of 13
          Dropped: 1 stitch at (2,16)-(2,17)
          Dropped: 1 stitch at (46,16)-(46,17)

          """,
      }
  })
}

test "--min-stitches judges whole parts" with scenarios {
  with_tool(() => {
    expect run_command("slope -s rectangle:4x4 -m 4 --count 5 --thread 18 -o out")
      == CommandResult {
        stdout: """
          4 stitches in 2 journeys, 6 parts dropped
          Thread: 36 cm
          Journey 1: 2 stitches, from hole (0,0), 18 cm, piece 1 of 2
          Journey 2: 2 stitches, from hole (2,2), 18 cm, piece 2 of 2
          Dropped: 3 stitches at (1,0)-(2,1)
          Dropped: 2 stitches at (2,0)-(3,1)
          Dropped: 1 stitch at (3,0)-(4,1)
          Dropped: 3 stitches at (0,1)-(1,2)
          Dropped: 2 stitches at (0,2)-(1,3)
          Dropped: 1 stitch at (0,3)-(1,4)

          """,
      }
  })
}

test "a part's pieces are numbered together, and each shows the work that it joins" with scenarios {
  with_tool(() => {
    write_file("post", ". . .\n  |\n. . .\n")
    write_file("step", "####\n####\n##..\n##..\n")
    expect run_command("post -r step --count 5 --thread 13 --spare 10 -o out") == CommandResult {
      stdout: """
        10 stitches in 5 journeys, 0 parts dropped
        Thread: 65 cm
        Journey 1: 2 stitches, from hole (0,0), 13 cm, piece 1 of 2
        Journey 2: 2 stitches, from hole (0,2), 13 cm, piece 2 of 2
        Journey 3: 2 stitches, from hole (2,0), 13 cm, piece 1 of 2
        Journey 4: 2 stitches, from hole (2,2), 13 cm, piece 2 of 2
        Journey 5: 2 stitches, from hole (4,0), 13 cm

        """,
    }

    // Both panels show the stitch that leads to the start, and none of the part next door.
    fourth = saved("out/journey-004.svg")
    expect fourth.contains(">Journey 4: 2 stitches, from hole (2,2), 13 cm, piece 2 of 2</text>")
    expect fourth.count("d='M44 44L44 92' stroke='#cdb9e0'") == 2
    expect fourth.contains(">earlier pieces of this part<")
    expect not saved("out/journey-00{each(1, 3, 5)}.svg").contains("#cdb9e0")
  })
}

test "a part that just fits keeps its route, and one that's split starts at its top"
    with scenarios {
  with_tool(() => {
    write_file("roof", charts.roof)
    expect run_command("roof -s rectangle:2x1 --count 5 --thread 18 -o whole") == CommandResult {
      stdout: """
        2 stitches in 1 journey, 0 parts dropped
        Thread: 18 cm
        Journey 1: 2 stitches, from hole (0,1), 18 cm

        """,
    }

    expect run_command("roof -s rectangle:2x1 --count 5 --thread 17 -o split") == CommandResult {
      stdout: """
        2 stitches in 2 journeys, 0 parts dropped
        Thread: 34 cm
        Journey 1: 1 stitch, from hole (1,0), 17 cm, piece 1 of 2
        Journey 2: 1 stitch, from hole (1,0), 17 cm, piece 2 of 2

        """,
    }

    expect saved("split/pattern.svg") == saved("whole/pattern.svg")
  })
}

// Returns each journey's color on the map.
fn map_colors() -> List<Text> {
  paths = saved("out/map.svg").lines().filter(line => line.contains("class='stitches' d='M"))
  paths.filter_map(path => path.cut_text("' stroke='").1?.cut('\'').0)
}

test "whole journeys that cross have different colors on the map" with scenarios {
  with_tool(() => {
    write_file("trellis", charts.trellis)
    expect run_command("trellis --shape rectangle:6x4 --out out") == CommandResult {
      stdout: """
        24 stitches in 9 journeys, 0 parts dropped
        Journey 1: 4 stitches, from hole (1,0)
        Journey 2: 2 stitches, from hole (2,0)
        Journey 3: 3 stitches, from hole (3,0)
        Journey 4: 4 stitches, from hole (4,0)
        Journey 5: 1 stitch, from hole (5,0)
        Journey 6: 4 stitches, from hole (6,0)
        Journey 7: 3 stitches, from hole (0,1)
        Journey 8: 2 stitches, from hole (6,2)
        Journey 9: 1 stitch, from hole (0,3)

        """,
    }

    colors = map_colors()
    expect colors.size == 9 and colors[0] != colors[7]
  })
}

test "the pieces of two parts that are woven together have different colors" with scenarios {
  with_tool(() => {
    write_file("crosses", charts.crosses)
    expect run_command("crosses --shape rectangle:24x16 --count 14 --thread 50 -o out").exit_code
      == 0
    colors = map_colors()
    expect colors.size == 12 and colors[0] != colors[6] and colors[3] != colors[9]
  })
}

test "with --outline, the edge is the last journey, and is in every picture" with scenarios {
  with_tool(() => {
    write_file("plus", charts.plus)
    expect run_command("plus --shape rectangle:4x4 --outline --out out") == CommandResult {
      stdout: """
        20 stitches in 2 journeys, 0 parts dropped
        Journey 1: 4 stitches, from hole (1,2)
        Journey 2: 16 stitches, from hole (0,0)

        """,
    }

    expect saved("out/pattern.svg").contains("M44 44L60 44M44 44L44 60")
    expect saved("out/map.svg").contains("d='M44 44L70 44M44 44L44 70")
    expect saved("out/journey-002.svg").contains(">Journey 2: 16 stitches, from hole (0,0)</text>")

    expect run_command("plus --shape rectangle:4x4 --out out") == CommandResult {
      stdout: """
        4 stitches in 1 journey, 0 parts dropped
        Journey 1: 4 stitches, from hole (1,2)

        """,
    }

    expect not saved("out/pattern.svg").contains("M44 44L")
  })
}

test "an outline has a length, which is in the total" with scenarios {
  with_tool(() => {
    write_file("plus", charts.plus)
    expect run_command("plus --shape rectangle:12x4 --count 14 --outline --out out")
      == CommandResult {
        stdout: """
          44 stitches in 4 journeys, 0 parts dropped
          Thread: 78 cm
          Journey 1: 4 stitches, from hole (1,2), 17 cm
          Journey 2: 4 stitches, from hole (5,2), 17 cm
          Journey 3: 4 stitches, from hole (9,2), 17 cm
          Journey 4: 32 stitches, from hole (0,0), 27 cm

          """,
      }
  })
}

test "--min-stitches never drops an outline" with scenarios {
  with_tool(() => {
    write_file("plus", charts.plus)
    expect run_command("plus --shape rectangle:4x4 --min-stitches 100 --outline --out out")
      == CommandResult {
        stdout: """
          16 stitches in 1 journey, 1 part dropped
          Journey 1: 16 stitches, from hole (0,0)
          Dropped: 4 stitches at (2,1)-(2,2)

          """,
      }
  })
}

// A motif of 8 squares by 8, with these lines of its chart in place of the empty ones.
fn large_motif(at: Int, drawn: [Str]) -> Text {
  lines = List.filled_by(
    17,
    y => drawn.get(y - at) else if y % 2 == 0 { ". . . . . . . . ." } else { "" },
  )
  lines.join("\n")
}

test "an outline follows a diamond's steps" with scenarios {
  with_tool(() => {
    write_file("sparse", large_motif(7, ["        |", ". . . .-.-. . . .", "        |"]))
    expect run_command("sparse --shape diamond:8x8 --outline --out out") == CommandResult {
      stdout: """
        36 stitches in 2 journeys, 0 parts dropped
        Journey 1: 4 stitches, from hole (3,4)
        Journey 2: 32 stitches, from hole (3,0)

        """,
    }
  })
}

test "a gap in the region has an outline of its own" with scenarios {
  with_tool(() => {
    write_file("plus", charts.plus)
    write_file(
      "frame",
      ["############\n", "####....####\n", "############\n"].map(row => row.repeat(4)).join(""),
    )
    expect run_command("plus --region frame --outline --out out") == CommandResult {
      stdout: """
        96 stitches in 10 journeys, 0 parts dropped
        Journey 1: 4 stitches, from hole (1,2)
        Journey 2: 4 stitches, from hole (5,2)
        Journey 3: 4 stitches, from hole (9,2)
        Journey 4: 4 stitches, from hole (1,6)
        Journey 5: 4 stitches, from hole (9,6)
        Journey 6: 4 stitches, from hole (1,10)
        Journey 7: 4 stitches, from hole (5,10)
        Journey 8: 4 stitches, from hole (9,10)
        Journey 9: 48 stitches, from hole (0,0)
        Journey 10: 16 stitches, from hole (4,4)

        """,
    }
  })
}

test "each island has an outline, even if none of the motif fits" with scenarios {
  with_tool(() => {
    write_file("speck", large_motif(1, [" \\"]))
    write_file("islands", "...##\n#..#.\n")
    expect run_command("speck --region islands --outline --out out") == CommandResult {
      stdout: """
        12 stitches in 2 journeys, 0 parts dropped
        Journey 1: 8 stitches, from hole (3,0)
        Journey 2: 4 stitches, from hole (0,1)

        """,
    }
  })
}

test "an outline that's too long for the thread is split" with scenarios {
  with_tool(() => {
    write_file("plus", charts.plus)
    expect run_command("plus -s rectangle:4x4 --outline --count 5 --thread 28 -o out")
      == CommandResult {
        stdout: """
          20 stitches in 3 journeys, 0 parts dropped
          Thread: 68 cm
          Journey 1: 4 stitches, from hole (1,2), 20 cm
          Journey 2: 4 stitches, from hole (0,0), 20 cm, piece 1 of 2
          Journey 3: 12 stitches, from hole (0,1), 28 cm, piece 2 of 2

          """,
      }
  })
}

test "a motif that touches the outline shares its thread, and no stitch is sewn twice"
    with scenarios {
  with_tool(() => {
    write_file("grid", ".-.\n|\n. .\n")
    (name, count) = each(("slope", 8), ("grid", 7))
    expect run_command("{name} -s rectangle:2x1 -m 100 --outline -o out") == CommandResult {
      stdout: """
        {count} stitches in 1 journey, 0 parts dropped
        Journey 1: {count} stitches, from hole (0,0)

        """,
    }
  })
}

test "stripes and their outline are one journey, if they just fit the thread" with scenarios {
  with_tool(() => {
    write_file("stripes", charts.stripes)
    expect run_command("stripes --shape rectangle:12x5 --outline --count 14 --thread 48 --out out")
      == CommandResult {
        stdout: """
          89 stitches in 1 journey, 0 parts dropped
          Thread: 48 cm
          Journey 1: 89 stitches, from hole (0,0), 48 cm

          """,
      }
  })
}

test "bands inside an outline take few more threads than their length calls for" with scenarios {
  (chart, options, most) = each(
    // It calls for 9.
    (charts.zigzags, "--shape rectangle:80x60 --thread 80", 10),
    (charts.stripes, "--shape rectangle:200x200 --thread 200", 38),  // It calls for 35.
  )

  with_tool(() => {
    write_file("bands", chart)
    outcome = run_command("bands {options} --outline --count 32 --out out")
    expect outcome.exit_code == 0 and outcome.stdout.count("Journey") <= most
  })
}

test "zigzags inside an outline are split into these ten pieces" with scenarios {
  with_tool(() => {
    write_file("zigzags", charts.zigzags)
    options = "--shape rectangle:80x60 --outline --count 32 --thread 80"
    expect run_command("zigzags {options} --out out") == CommandResult {
      stdout: """
        2,680 stitches in 10 journeys, 0 parts dropped
        Thread: 739 cm
        Journey 1: 235 stitches, from hole (0,0), 63 cm, piece 1 of 10
        Journey 2: 218 stitches, from hole (0,4), 64 cm, piece 2 of 10
        Journey 3: 298 stitches, from hole (79,0), 80 cm, piece 3 of 10
        Journey 4: 260 stitches, from hole (0,10), 73 cm, piece 4 of 10
        Journey 5: 307 stitches, from hole (80,30), 80 cm, piece 5 of 10
        Journey 6: 280 stitches, from hole (58,20), 78 cm, piece 6 of 10
        Journey 7: 283 stitches, from hole (47,29), 79 cm, piece 7 of 10
        Journey 8: 284 stitches, from hole (72,38), 79 cm, piece 8 of 10
        Journey 9: 252 stitches, from hole (64,46), 72 cm, piece 9 of 10
        Journey 10: 263 stitches, from hole (55,53), 71 cm, piece 10 of 10

        """,
    }
  })
}

test "outlines that meet at a corner are one journey, from the higher one's top" with scenarios {
  with_tool(() => {
    write_file("checks", ".#\n#.\n")
    expect run_command("slope -r checks --outline -o out") == CommandResult {
      stdout: """
        10 stitches in 1 journey, 0 parts dropped
        Journey 1: 10 stitches, from hole (1,0)

        """,
    }
  })
}

test "a gap's outline starts at its own top hole, though a post rises above it" with scenarios {
  with_tool(() => {
    holes = ". . . . . .\n"
    write_file("post", "{holes}\n{holes}      |\n{holes}\n{holes}\n{holes}\n{holes}")
    write_file("ring", "#####\n#####\n##.##\n#####\n#####\n")
    expect run_command("post --region ring --outline --out out") == CommandResult {
      stdout: """
        25 stitches in 2 journeys, 0 parts dropped
        Journey 1: 20 stitches, from hole (0,0)
        Journey 2: 5 stitches, from hole (2,2)

        """,
    }
  })
}

test "a scrap that touches the outline is kept" with scenarios {
  with_tool(() => {
    write_file("speck", ". . .\n \\\n. . .\n\n. . .\n")
    command = "speck --shape rectangle:2x2 --min-stitches 4 --out out"
    expect run_command("{command} --outline") == CommandResult {
      stdout: "9 stitches in 1 journey, 0 parts dropped\nJourney 1: 9 stitches, from hole (0,0)\n",
    }

    expect run_command(command) == CommandResult {
      stdout: "0 stitches in 0 journeys, 1 part dropped\nDropped: 1 stitch at (0,0)-(1,1)\n",
    }
  })
}

// A chart with a margin, and a square in two opposite corners of a rectangle of this size.
fn corners_chart(width: Int, height: Int) -> Text {
  "....\n..#{"\n".repeat(height - 1)}{" ".repeat(width + 1)}#...\n....\n"
}

test "a region of more than 500,000 squares is refused, and no folder is made" with scenarios {
  with_tool(() => {
    write_file("corners", corners_chart(1001, 500))
    area = each("--region corners", "--shape heart:4800x4200", "-s oval:99999999999999999999x2")
    outcome = run_command("slope {area} --out out")
    expect outcome.exit_code == 2 and outcome.stdout == "" and outcome.stderr.contains("500,000")
    expect not main_host().run_function(() => io.exists("out"))
  })
}

test "a chart of 500,000 squares is accepted, and its margins don't count" with scenarios {
  with_tool(() => {
    write_file("corners", corners_chart(1000, 500))
    expect run_command("slope --region corners --out out") == CommandResult {
      stdout: """
        2 stitches in 2 journeys, 0 parts dropped
        Journey 1: 1 stitch, from hole (0,0)
        Journey 2: 1 stitch, from hole (999,499)

        """,
    }
  })
}

test "pictures that can't be saved end the run with 1" with scenarios {
  with_tool(() => {
    write_file("taken", "mine\n")
    outcome = run_command("slope --shape oval:4x4 --out taken")
    expect outcome.exit_code == 1 and outcome.stdout == "" and outcome.stderr.contains("taken")
    expect saved("taken") == "mine\n"
  })
}

test "an earlier run's diagrams are removed, and other files are left alone" with scenarios {
  with_tool(() => {
    expect run_command("slope -r corner -o out").exit_code == 0
    expect saved("out/journey-002.svg").contains("Journey 2: 1 stitch, from hole (1,0)")
    write_file("out/journey-002 copy.svg", "mine")

    expect run_command("slope -r corner -m 2 -o out").exit_code == 0
    expect saved("out/journey-001.svg").contains("Journey 1: 2 stitches, from hole (0,0)")
    expect saved("out/map.svg").contains("1 part dropped")
    expect read_file("out/journey-002.svg") is none
    expect saved("out/journey-002 copy.svg") == "mine"
  })
}

test "my own files and an edited diagram are named, and the run is refused" with scenarios {
  with_tool(() => {
    write_file("mine/pattern.svg", saved("slope"))
    write_file("mine/journey-2024.svg", saved("corner"))
    expect run_command("slope --shape rectangle:2x1 --out mine")
      == in_the_way(["mine/journey-2024.svg", "mine/pattern.svg"])
    expect saved("mine/pattern.svg") == saved("slope") and read_file("mine/map.svg") is none
    expect saved("mine/journey-2024.svg") == saved("corner")

    expect run_command("mine/pattern.svg --region mine/journey-2024.svg --out out").exit_code == 0
    command = "slope --region mine/journey-2024.svg --min-stitches 2 --out out"
    expect run_command(command).exit_code == 0
    noted = "<svg xmlns='http://www.w3.org/2000/svg'><text>Sew this one in red</text></svg>\n"
    write_file("out/journey-001.svg", noted)
    expect run_command(command) == in_the_way(["out/journey-001.svg"])
    expect saved("out/journey-001.svg") == noted
  })
}

test "a chart is never replaced by a picture" with scenarios {
  with_tool(() => {
    write_file("pattern.svg", saved("slope"))
    write_file("map.svg", "#")
    expect run_command(each("pattern.svg -r corner -o .", "slope -r map.svg -o ."))
      == in_the_way(["map.svg", "pattern.svg"])
    expect saved("pattern.svg") == saved("slope") and saved("map.svg") == "#"
  })
}

test "two runs at once don't mix their pictures" with scenarios {
  with_tool(() => check_concurrent("slope -r corner -o out", "slope -s oval:1x1 -o out"))
}

fn pictures_in(folder: Str) -> List<Text?> {
  ["pattern", "map", "journey-001", "journey-002"].map(name => read_file("{folder}/{name}.svg"))
}

// Each picture is either missing or just as it is in the whole set.
fn are_from(found: [Text?], whole: [Text?]) -> Bool {
  every i, picture in found { picture is none or picture == whole[i] }
}

test "a run that's cut short never mixes two plans, and is mended by another" with scenarios {
  with_tool(() => {
    command = "slope -s oval:1x1 -o"
    expect run_command("{command} fresh").exit_code == 0
    expect run_command("slope -r corner -o out").exit_code == 0
    write_file("out/notes.txt", "mine")
    earlier = pictures_in("out")
    wanted = pictures_in("fresh")

    // New pictures aren't synced, so a power cut may undo even the second run. See the next test.
    outcome = simulate(except: [:power_loss], () => run_command("{command} out"))
    found = pictures_in("out")
    expect are_from(found, earlier) or are_from(found, wanted)
    expect outcome.exit_code != 0 or found == wanted

    expect run_command("{command} out").exit_code == 0
    expect pictures_in("out") == wanted and saved("out/notes.txt") == "mine"
  })
}

test "a power cut never leaves an earlier plan's picture beside a new one" with scenarios {
  with_tool(() => {
    expect run_command("slope -r corner -o earlier").exit_code == 0
    earlier = pictures_in("earlier")
    for name in ["pattern", "map", "journey-001", "journey-002"] {
      write_file("out/{name}.svg", saved("earlier/{name}.svg"))
    }

    outcome = simulate(() => run_command("slope -s oval:1x1 -o out"))
    expect not outcome.stderr.contains("move it")
    found = pictures_in("out")
    expect are_from(found, earlier) or not found.any(picture => earlier.has(picture))
  })
}

test "a picture that can't be read is in the way" with scenarios {
  with_tool(() => {
    expect run_command("slope -r corner -o out").exit_code == 0
    main_host().run_function(() => {
      file_details.set_metadata(io.Folder.open_to_edit("out"), "map.svg", mode: 0o200)
    })

    expect run_command("slope -r corner -o out") == in_the_way(["out/map.svg"])
  })
}

test "on a disk that ignores case, a name in capitals is in the way too" with scenarios {
  with_tool(() => {
    main_host().edit_disk(disk => { disk.ignores_case = true })
    write_file("out/Map.svg", "mine")
    expect run_command("slope -r corner -o out") == in_the_way(["out/map.svg"])
    expect look_in("out") == Map.of_pairs([("Map.svg", :file(copy "mine".bytes))])
  })
}

// These plans have two journeys, one and none.
table Job | arguments: Str {
  two     | "slope -r corner"
  one     | "slope -s oval:1x1"
  empty   | "slope -s oval:1x1 -m 2"
}

table Place | file_name: Str         | is_for_picture: Bool {
  pattern   | "pattern.svg"          | true
  map       | "map.svg"              | true
  first     | "journey-001.svg"      | true
  second    | "journey-002.svg"      | true
  unneeded  | "journey-2024.svg"     | true
  duplicate | "journey-001 copy.svg" | false
  capital   | "Map.svg"              | false
}

// What the folder's owner may do.
type Deed =
  | run(Job)
  | write(Place, List<u8>)
  | append(Place, u8)
  | change_byte(Place, at: Size, to: u8)
  | truncate(Place, at: Size)
  | rename(Place, to: Place)
  | remove(Place)
  | make_link(Place, to: Place)
  | make_folder(Place)
  | copy_back(Place, from: Job)

type Found = file(List<u8>) | link | folder

fn look_in(folder: Path) -> Map<Text, Found> {
  main_host().run_function(() => {
    var found = Map<Text, Found>()
    for entry in io.list(folder) {
      found[entry.name] = match entry.stat.kind {
        :file => :file(io.read("{folder}/{entry.name}"))
        :folder => :folder
        else => :link
      }
    }

    found
  })
}

fn path_of(place: Place) -> Path { "out/{place.file_name}" }

fn put(place: Place, bytes: [u8]) {
  io.remove(path_of(place))
  io.save(path_of(place), bytes)
}

fn do_by_hand(deed: Deed, before: Map<Text, Found>) {
  match deed {
    :run(_) => {}
    :write(place, bytes) => put(place, bytes)
    :append(place, byte) => if before.get(place.file_name) is some(:file(bytes)) {
      put(place, bytes + [byte])
    }
    :change_byte(place, at, to) => if before.get(place.file_name) is some(:file(bytes)) {
      var changed = copy bytes
      if not bytes.is_empty() { changed[at % bytes.size] = to }
      put(place, changed)
    }
    :truncate(place, at) => if before.get(place.file_name) is some(:file(bytes)) {
      put(place, bytes[..at % (bytes.size + 1)])
    }
    :rename(place, to) => if before.has(place.file_name) and to != place {
      io.remove(path_of(to))
      io.rename(path_of(place), path_of(to))
    }
    :remove(place) => io.remove(path_of(place))
    :make_link(place, to) => {
      io.remove(path_of(place))
      top = io.Folder.open_to_edit(".")
      file_details.make_symlink_below(top, "out/{place.file_name}", "../two/{to.file_name}")
    }
    :make_folder(place) => {
      io.remove(path_of(place))
      io.make_folders(path_of(place))
    }
    :copy_back(place, job) => {
      source: Path = "./{job.name}/{place.file_name}"
      if io.exists(source) { put(place, io.read(source)) }
    }
  }
}

// Each job's own folder shows what it saves. Anything else is the owner's.
fn check_run(job: Job) {
  before = look_in("out")
  saved_by_runs = Job.all.map(other => look_in("./{other.name}"))
  owners = Place.all.filter(place => {
    before.get(place.file_name) is some(found)
      and not saved_by_runs.any(pictures => pictures.get(place.file_name) == found)
  })

  outcome = run_command("{job.arguments} -o out")
  after = look_in("out")
  for place in owners {
    expect after.get(place.file_name) == before.get(place.file_name)
  }

  obstacles = owners.filter(place => place.is_for_picture)
  if obstacles.is_empty() {
    var wanted = look_in("./{job.name}")
    for place in owners { wanted[place.file_name] = before[place.file_name] }
    expect outcome.exit_code == 0 and after == wanted
  } else {
    expect outcome == in_the_way(obstacles.map(place => "out/{place.file_name}").sorted())
    expect after == before
  }
}

test "a run only replaces what some run saved, whatever was done to the folder" (
  deeds: List<Deed>,
  last: Job,
) with scenarios {
  with_tool(() => {
    for job in Job.all {
      expect run_command("{job.arguments} -o {job.name}").exit_code == 0
    }

    expect run_command("slope -r corner -o out").exit_code == 0
    for deed in deeds + [:run(last)] {
      before = look_in("out")
      if deed is :run(job) {
        check_run(job)
      } else {
        main_host().run_function(() => do_by_hand(deed, before))
      }
    }
  })
}

test "a file that its owner saves during a run is kept" with scenarios {
  name = each("journey-001.svg", "journey-002.svg", "pattern.svg")
  with_tool(() => {
    var losses = 0
    for operation in 1..=100 {
      folder: Path = "out{operation}"
      expect run_command("slope -s oval:1x1 -o out{operation}").exit_code == 0
      var before = look_in(folder)
      (outcome, meanwhile) = sim.pause_at_file_operation(
        operation,
        1m,
        () => run_command("slope -r corner -o out{operation}"),
        _ => write_file("out{operation}/{name}", "mine"),
      )

      if meanwhile is none {
        // No system can look at a file and remove it in one step, so an old picture has one instant
        // when an edit goes unseen. A name that was free has none.
        expect losses <= Int(before.has(name))
        return
      }

      if read_file("out{operation}/{name}") != "mine" { losses += 1 }
      before[name] = :file(copy "mine".bytes)
      if outcome.exit_code == 2 { expect look_in(folder) == before }
    }

    panic("the run has more operations than were tried")
  })
}
