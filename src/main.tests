// These tests run the real main on a simulated machine. This file has the command line and the
// charts, and the helpers for the main_*.tests files, which each have another topic.
import io
import server/scenarios { CommandResult, main_host, read_file, run_command, write_file }
import ./charts

pub fn with_tool(scene: fn()) {
  files: List<(Str, [u8])> = [
    ("slope", charts.slope),
    ("corner", "##\n.#\n"),
    ("broken", ".-.\n -\n. .\n"),
  ]

  scenarios.run(main, autostart: false, files: files, scene)
}

pub fn saved(path: Str) -> Text { read_file(path) else panic("{path} wasn't saved") }

pub fn refusal(message: Str) -> CommandResult {
  CommandResult { exit_code: 2, stderr: "blackwork: {message}\n" }
}

test "the pattern is drawn for a shape or a chart" with scenarios {
  with_tool(() => {
    expect run_command("slope --shape rectangle:2x1 --out new/out").exit_code == 0
    expect saved("new/out/pattern.svg").contains("'M44 44L60 60M60 44L76 60'")
    expect run_command("slope --region corner --out out").exit_code == 0
    expect saved("out/pattern.svg").contains("'M44 44L60 60M60 60L76 76M60 44L76 60'")
  })
}

test "each journey is listed, and small parts are dropped and listed" with scenarios {
  with_tool(() => {
    expect run_command("slope -r corner -o out") == CommandResult {
      stdout: """
        3 stitches in 2 journeys, 0 parts dropped
        Journey 1: 2 stitches, from hole (0,0)
        Journey 2: 1 stitch, from hole (1,0)

        """,
    }

    expect run_command("slope -r corner --min-stitches 2 -o out") == CommandResult {
      stdout: """
        2 stitches in 1 journey, 1 part dropped
        Journey 1: 2 stitches, from hole (0,0)
        Dropped: 1 stitch at (1,0)-(2,1)

        """,
    }

    expect saved("out/pattern.svg").contains("'M44 44L60 60M60 60L76 76'")
  })
}

test "a chart may have a byte-order mark, CRLF, a blank line and other marks" with scenarios {
  with_tool(() => {
    write_file("cross", "\u{feff}\r\no +\r\n x\r\n+ o\r\n")
    expect run_command("cross --shape oval:1x1 --out out") == CommandResult {
      stdout: """
        2 stitches in 2 journeys, 0 parts dropped
        Journey 1: 1 stitch, from hole (0,0)
        Journey 2: 1 stitch, from hole (1,0)

        """,
    }
  })
}

test "a pattern with nothing left in it is still drawn" with scenarios {
  with_tool(() => {
    expect run_command("slope -s oval:1x1 -m 2 -o out") == CommandResult {
      stdout: "0 stitches in 0 journeys, 1 part dropped\nDropped: 1 stitch at (0,0)-(1,1)\n",
    }

    expect saved("out/pattern.svg").contains("d=''")
  })
}

test "bad input is explained, and nothing is saved" with scenarios {
  with_tool(() => {
    expect run_command("nothing -s oval:4x4 -o out") == refusal("nothing: no such file or folder")
    expect run_command("broken -s oval:4x4 -o out")
      == refusal("broken: line 2, column 2: expected / or \\ or X or a space inside a square")
    expect run_command("slope -r slope -o out")
      == refusal("slope: line 2, column 2: expected # for a square to fill, or else . or a space")
    expect read_file("out/pattern.svg") is none
  })
}

test "a mistake's line number counts the blank lines above the chart" with scenarios {
  with_tool(() => {
    write_file("broken", "\n.-.\n -\n. .\n")
    expect run_command("broken --shape oval:4x4 --out out")
      == refusal("broken: line 3, column 2: expected / or \\ or X or a space inside a square")
  })
}

test "a wrong command line is explained" with scenarios {
  (arguments, message) = each(
    ("slope -o out", "give either --shape or --region"),
    ("slope -s oval:4x4 -r corner -o out", "give either --shape or --region"),
    ("slope -s oval:4x4 -m -1 -o out", "can't be negative"),
    ("slope -s oval:0x4 -o out", "as in oval:40x30"),
    ("slope -s oval:4x4 --outline=yes -o out", "--outline"),
    ("slope -s oval:4x4 --count 0 -o out", "from 1 to 100"),
    ("slope -s oval:4x4 --count 101 -o out", "from 1 to 100"),
    ("slope -s oval:4x4 --count 14.5 -o out", "--count"),
    ("slope -s oval:4x4 --count 14 --spare -1 -o out", "from 0 to 100"),
    ("slope -s oval:4x4 --count 14 --spare 101 -o out", "from 0 to 100"),
    ("slope -s oval:4x4 --spare 15 -o out", "--spare needs --count"),
    ("slope -s oval:4x4 --thread 50 -o out", "--thread needs --count"),
    ("slope -s oval:4x4 --count 14 --thread 0 -o out", "from 1 to 10,000"),
    ("slope -s oval:4x4 --count 14 --thread 10001 -o out", "from 1 to 10,000"),
  )

  with_tool(() => {
    outcome = run_command(arguments)
    expect outcome.exit_code == 2 and outcome.stdout == "" and outcome.stderr.contains(message)
  })
}

// A chart with a margin, and a square in two opposite corners of a rectangle of this size.
fn corners_chart(width: Int, height: Int) -> Text {
  "....\n..#{"\n".repeat(height - 1)}{" ".repeat(width + 1)}#...\n....\n"
}

test "a region of more than 500,000 squares is refused, and no folder is made" with scenarios {
  with_tool(() => {
    write_file("corners", corners_chart(1001, 500))
    area = each("--region corners", "--shape heart:4800x4200", "-s oval:99999999999999999999x2")
    outcome = run_command("slope {area} --out out")
    expect outcome.exit_code == 2 and outcome.stdout == "" and outcome.stderr.contains("500,000")
    expect not main_host().run_function(() => io.exists("out"))
  })
}

test "a chart of 500,000 squares is accepted, and its margins don't count" with scenarios {
  with_tool(() => {
    write_file("corners", corners_chart(1000, 500))
    expect run_command("slope --region corners --out out") == CommandResult {
      stdout: """
        2 stitches in 2 journeys, 0 parts dropped
        Journey 1: 1 stitch, from hole (0,0)
        Journey 2: 1 stitch, from hole (999,499)

        """,
    }
  })
}
