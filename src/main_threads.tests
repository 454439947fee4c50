// Lengths, and parts that are split to fit a thread.
import io
import server/scenarios { CommandResult, main_host, run_command, write_file }
import ./charts
import ./main { refusal, saved, with_tool }

test "with --count, each journey has a length, and they're added up" with scenarios {
  with_tool(() => {
    write_file("vine", charts.vine)
    expect run_command("vine --shape rectangle:16x6 --count 14 --out out") == CommandResult {
      stdout: """
        48 stitches in 1 journey, 0 parts dropped
        Thread: 38 cm
        Journey 1: 48 stitches, from hole (2,0), 38 cm

        """,
    }

    expect saved("out/journey-001.svg").contains(">Journey 1: 48 stitches, from hole (2,0), 38 cm<")
    expect run_command("slope -s rectangle:150x150 -m 149 --count 1 --spare 0 -o out").stdout
        .lines()[1..4]
      == [
        "Thread: 3,220 cm",
        "Journey 1: 150 stitches, from hole (0,0), 1,078 cm",
        "Journey 2: 149 stitches, from hole (1,0), 1,071 cm",
      ]

    expect run_command("slope -s oval:1x1 -m 2 --count 100 --spare 100 -o out").stdout.lines()[1]
      == "Thread: 0 cm"
  })
}

test "a thread that's too short for a diagonal is refused, whatever the motif" with scenarios {
  with_tool(() => {
    write_file("line", charts.line)
    expect run_command("line --shape rectangle:4x2 --count 6 --thread 16 --out out")
      == refusal("--thread is too short for one diagonal stitch, which takes 17 cm")
    expect not main_host().run_function(() => io.exists("out"))
    expect run_command(
      "line -s rectangle:4x2 --count 6 --thread {each(17, 10_000)} -o out"
    ).exit_code == 0
  })
}

test "a line is split into threads that it fills exactly" with scenarios {
  with_tool(() => {
    write_file("line", charts.line)
    expect run_command("line -s rectangle:700x2 --count 14 --thread 127 --spare 0 -o out")
      == CommandResult {
        stdout: """
          700 stitches in 2 journeys, 0 parts dropped
          Thread: 254 cm
          Journey 1: 350 stitches, from hole (0,1), 127 cm, piece 1 of 2
          Journey 2: 350 stitches, from hole (350,1), 127 cm, piece 2 of 2

          """,
      }
  })
}

test "the longest thread is still allowed" with scenarios {
  with_tool(() => {
    write_file("line", charts.line)
    expect run_command("line --shape rectangle:3930x2 --count 1 --thread 10000 --out out")
      == CommandResult {
        stdout: """
          3,930 stitches in 2 journeys, 0 parts dropped
          Thread: 19,996 cm
          Journey 1: 1,965 stitches, from hole (0,1), 9,998 cm, piece 1 of 2
          Journey 2: 1,965 stitches, from hole (1965,1), 9,998 cm, piece 2 of 2

          """,
      }
  })
}

test "--help says that the spare has to cover the fabric's thickness" with scenarios {
  with_tool(() => {
    help = run_command("--help").stdout.lines()
    expect help.any(line => line.contains("--spare CM") and line.contains("thickness"))
  })
}

test "lengths leave the thickness to the spare, even on fine fabric" with scenarios {
  with_tool(() => {
    write_file("line", charts.line)
    expect run_command("line --shape rectangle:818x2 --count 32 --thread 100 --spare 35 --out out")
      == CommandResult {
        stdout: """
          818 stitches in 2 journeys, 0 parts dropped
          Thread: 200 cm
          Journey 1: 409 stitches, from hole (0,1), 100 cm, piece 1 of 2
          Journey 2: 409 stitches, from hole (409,1), 100 cm, piece 2 of 2

          """,
      }
  })
}

test "the README's spare covers the heart's ends, and cloth that's 0.3 mm thick" with scenarios {
  with_tool(() => {
    write_file("lattice", charts.lattice)
    outcome = run_command("lattice -s heart:48x42 -m 4 --count 32 --thread 100 --spare 40 -o out")
    journeys = outcome.stdout.lines().filter(line => line.starts_with("Journey"))
    sizes = journeys.filter_map(line => line.words().get(2)?.to_int())
    expect sizes.sum() == 991 and sizes.all(size => 15 + 2 * F64(size) * 0.03 <= 40)
  })
}

test "the README's heart is split into the pieces that it shows" with scenarios {
  with_tool(() => {
    write_file("lattice", charts.lattice)
    expect run_command("lattice -s heart:48x42 -m 4 --count 14 --thread 50 -o out")
      == CommandResult {
        stdout: """
          991 stitches in 13 journeys, 2 parts dropped
          Thread: 643 cm
          Journey 1: 61 stitches, from hole (9,0), 43 cm, piece 1 of 13
          Journey 2: 78 stitches, from hole (11,4), 50 cm, piece 2 of 13
          Journey 3: 78 stitches, from hole (15,6), 50 cm, piece 3 of 13
          Journey 4: 77 stitches, from hole (12,12), 50 cm, piece 4 of 13
          Journey 5: 78 stitches, from hole (19,14), 50 cm, piece 5 of 13
          Journey 6: 77 stitches, from hole (24,11), 50 cm, piece 6 of 13
          Journey 7: 77 stitches, from hole (10,21), 50 cm, piece 7 of 13
          Journey 8: 78 stitches, from hole (24,17), 50 cm, piece 8 of 13
          Journey 9: 78 stitches, from hole (32,7), 50 cm, piece 9 of 13
          Journey 10: 78 stitches, from hole (34,15), 50 cm, piece 10 of 13
          Journey 11: 77 stitches, from hole (18,30), 50 cm, piece 11 of 13
          Journey 12: 77 stitches, from hole (21,30), 50 cm, piece 12 of 13
          Journey 13: 77 stitches, from hole (40,9), 50 cm, piece 13 of 13
          Dropped: 1 stitch at (2,16)-(2,17)
          Dropped: 1 stitch at (46,16)-(46,17)

          """,
      }
  })
}

test "--min-stitches judges whole parts" with scenarios {
  with_tool(() => {
    expect run_command("slope -s rectangle:4x4 -m 4 --count 5 --thread 18 -o out")
      == CommandResult {
        stdout: """
          4 stitches in 2 journeys, 6 parts dropped
          Thread: 36 cm
          Journey 1: 2 stitches, from hole (0,0), 18 cm, piece 1 of 2
          Journey 2: 2 stitches, from hole (2,2), 18 cm, piece 2 of 2
          Dropped: 3 stitches at (1,0)-(2,1)
          Dropped: 2 stitches at (2,0)-(3,1)
          Dropped: 1 stitch at (3,0)-(4,1)
          Dropped: 3 stitches at (0,1)-(1,2)
          Dropped: 2 stitches at (0,2)-(1,3)
          Dropped: 1 stitch at (0,3)-(1,4)

          """,
      }
  })
}

test "a part's pieces are numbered together, and each shows the work that it joins" with scenarios {
  with_tool(() => {
    write_file("post", ". . .\n  |\n. . .\n")
    write_file("step", "####\n####\n##..\n##..\n")
    expect run_command("post -r step --count 5 --thread 13 --spare 10 -o out") == CommandResult {
      stdout: """
        10 stitches in 5 journeys, 0 parts dropped
        Thread: 65 cm
        Journey 1: 2 stitches, from hole (0,0), 13 cm, piece 1 of 2
        Journey 2: 2 stitches, from hole (0,2), 13 cm, piece 2 of 2
        Journey 3: 2 stitches, from hole (2,0), 13 cm, piece 1 of 2
        Journey 4: 2 stitches, from hole (2,2), 13 cm, piece 2 of 2
        Journey 5: 2 stitches, from hole (4,0), 13 cm

        """,
    }

    // Both panels show the stitch that leads to the start, and none of the part next door.
    fourth = saved("out/journey-004.svg")
    expect fourth.contains(">Journey 4: 2 stitches, from hole (2,2), 13 cm, piece 2 of 2</text>")
    expect fourth.count("d='M44 44L44 92' stroke='#cdb9e0'") == 2
    expect fourth.contains(">earlier pieces of this part<")
    expect not saved("out/journey-00{each(1, 3, 5)}.svg").contains("#cdb9e0")
  })
}

test "a part that just fits keeps its route, and one that's split starts at its top"
    with scenarios {
  with_tool(() => {
    write_file("roof", charts.roof)
    expect run_command("roof -s rectangle:2x1 --count 5 --thread 18 -o whole") == CommandResult {
      stdout: """
        2 stitches in 1 journey, 0 parts dropped
        Thread: 18 cm
        Journey 1: 2 stitches, from hole (0,1), 18 cm

        """,
    }

    expect run_command("roof -s rectangle:2x1 --count 5 --thread 17 -o split") == CommandResult {
      stdout: """
        2 stitches in 2 journeys, 0 parts dropped
        Thread: 34 cm
        Journey 1: 1 stitch, from hole (1,0), 17 cm, piece 1 of 2
        Journey 2: 1 stitch, from hole (1,0), 17 cm, piece 2 of 2

        """,
    }

    expect saved("split/pattern.svg") == saved("whole/pattern.svg")
  })
}
