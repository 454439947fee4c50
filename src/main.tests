// These tests run the real main on a simulated machine.
import server/scenarios { CommandResult, check_concurrent, read_file, run_command, write_file }

fn with_tool(scene: fn()) {
  files: List<(Str, [u8])> = [
    ("slope", ". .\n \\\n. .\n"),
    ("corner", "##\n.#\n"),
    ("broken", ".-.\n -\n. .\n"),
  ]

  scenarios.run(main, autostart: false, files: files, scene)
}

fn saved(path: Str) -> Text { read_file(path) else panic("{path} wasn't saved") }

fn refusal(message: Str) -> CommandResult {
  CommandResult { exit_code: 2, stderr: "blackwork: {message}\n" }
}

fn in_the_way(paths: [Text]) -> CommandResult {
  advice = "this isn't a picture as a run saved it, so move it or choose another folder"
  CommandResult {
    exit_code: 2,
    stderr: paths.map(path => "blackwork: {path}: {advice}\n").join(""),
  }
}

test "the pattern is drawn for a shape or a chart" with scenarios {
  with_tool(() => {
    expect run_command("slope --shape rectangle:2x1 --out new/out").exit_code == 0
    expect saved("new/out/pattern.svg").contains("'M44 44L60 60M60 44L76 60'")
    expect run_command("slope --region corner --out out").exit_code == 0
    expect saved("out/pattern.svg").contains("'M44 44L60 60M60 60L76 76M60 44L76 60'")
  })
}

test "each journey is listed, and small parts are dropped and listed" with scenarios {
  with_tool(() => {
    expect run_command("slope -r corner -o out") == CommandResult {
      stdout: """
        3 stitches in 2 journeys, 0 parts dropped
        Journey 1: 2 stitches, from hole (0,0)
        Journey 2: 1 stitch, from hole (1,0)

        """,
    }

    expect run_command("slope -r corner --min-stitches 2 -o out") == CommandResult {
      stdout: """
        2 stitches in 1 journey, 1 part dropped
        Journey 1: 2 stitches, from hole (0,0)
        Dropped: 1 stitch at (1,0)-(2,1)

        """,
    }

    expect saved("out/pattern.svg").contains("'M44 44L60 60M60 60L76 76'")
  })
}

test "a pattern with nothing left in it is still drawn" with scenarios {
  with_tool(() => {
    expect run_command("slope -s oval:1x1 -m 2 -o out") == CommandResult {
      stdout: "0 stitches in 0 journeys, 1 part dropped\nDropped: 1 stitch at (0,0)-(1,1)\n",
    }

    expect saved("out/pattern.svg").contains("d=''")
  })
}

test "bad input is explained, and nothing is saved" with scenarios {
  with_tool(() => {
    expect run_command("nothing -s oval:4x4 -o out") == refusal("nothing: no such file or folder")
    expect run_command("broken -s oval:4x4 -o out")
      == refusal("broken: line 2, column 2: expected / or \\ or X or a space inside a square")
    expect run_command("slope -r slope -o out")
      == refusal("slope: line 2, column 2: expected # for a square to fill, or else . or a space")
    expect read_file("out/pattern.svg") is none
  })
}

test "a wrong command line is explained" with scenarios {
  (arguments, message) = each(
    ("slope -o out", "give either --shape or --region"),
    ("slope -s oval:4x4 -r corner -o out", "give either --shape or --region"),
    ("slope -s oval:4x4 -m -1 -o out", "can't be negative"),
    ("slope -s oval:0x4 -o out", "as in oval:40x30"),
  )

  with_tool(() => {
    outcome = run_command(arguments)
    expect outcome.exit_code == 2 and outcome.stderr.contains(message)
  })
}

test "pictures that can't be saved end the run with 1" with scenarios {
  with_tool(() => {
    outcome = run_command("slope -s oval:4x4 -o corner")
    expect outcome.exit_code == 1 and outcome.stdout == "" and outcome.stderr.contains("corner")
  })
}

test "an earlier run's diagrams are removed, and other files are left alone" with scenarios {
  with_tool(() => {
    expect run_command("slope -r corner -o out").exit_code == 0
    expect saved("out/journey-002.svg").contains("Journey 2: 1 stitch, from hole (1,0)")
    write_file("out/journey-002 copy.svg", "mine")

    expect run_command("slope -r corner -m 2 -o out").exit_code == 0
    expect saved("out/journey-001.svg").contains("Journey 1: 2 stitches, from hole (0,0)")
    expect saved("out/map.svg").contains("1 part dropped")
    expect read_file("out/journey-002.svg") is none
    expect saved("out/journey-002 copy.svg") == "mine"
  })
}

test "my own files and an edited diagram are named, and the run is refused" with scenarios {
  with_tool(() => {
    write_file("mine/pattern.svg", saved("slope"))
    write_file("mine/journey-2024.svg", saved("corner"))
    expect run_command("slope --shape rectangle:2x1 --out mine")
      == in_the_way(["mine/journey-2024.svg", "mine/pattern.svg"])
    expect saved("mine/pattern.svg") == saved("slope") and read_file("mine/map.svg") is none
    expect saved("mine/journey-2024.svg") == saved("corner")

    expect run_command("mine/pattern.svg --region mine/journey-2024.svg --out out").exit_code == 0
    command = "slope --region mine/journey-2024.svg --min-stitches 2 --out out"
    expect run_command(command).exit_code == 0
    noted = "<svg xmlns='http://www.w3.org/2000/svg'><text>Sew this one in red</text></svg>\n"
    write_file("out/journey-001.svg", noted)
    expect run_command(command) == in_the_way(["out/journey-001.svg"])
    expect saved("out/journey-001.svg") == noted
  })
}

test "a chart is never replaced by a picture" with scenarios {
  with_tool(() => {
    write_file("pattern.svg", saved("slope"))
    write_file("map.svg", "#")
    expect run_command("pattern.svg -r corner -o .")
      == refusal("pattern.svg: the pictures would replace this file")
    expect run_command("slope -r map.svg -o .")
      == refusal("map.svg: the pictures would replace this file")
    expect saved("pattern.svg") == saved("slope") and saved("map.svg") == "#"
  })
}

test "two runs at once don't mix their pictures" with scenarios {
  with_tool(() => check_concurrent("slope -r corner -o out", "slope -s oval:1x1 -o out"))
}

fn pictures_in(folder: Str) -> List<Text?> {
  ["pattern", "map", "journey-001", "journey-002"].map(name => read_file("{folder}/{name}.svg"))
}

// Each picture is either missing or just as it is in the whole set.
fn are_from(found: [Text?], whole: [Text?]) -> Bool {
  every i, picture in found { picture is none or picture == whole[i] }
}

test "a run that's cut short never mixes two plans, and is mended by another" with scenarios {
  with_tool(() => {
    command = "slope -s oval:1x1 -o"
    expect run_command("{command} fresh").exit_code == 0
    expect run_command("slope -r corner -o out").exit_code == 0
    write_file("out/notes.txt", "mine")
    earlier = pictures_in("out")
    wanted = pictures_in("fresh")

    // New pictures aren't synced, so a power cut may undo even the second run. See the next test.
    outcome = simulate(except: [:power_loss], () => run_command("{command} out"))
    found = pictures_in("out")
    expect are_from(found, earlier) or are_from(found, wanted)
    expect outcome.exit_code != 0 or found == wanted

    expect run_command("{command} out").exit_code == 0
    expect pictures_in("out") == wanted and saved("out/notes.txt") == "mine"
  })
}

test "a power cut never leaves an earlier plan's picture beside a new one" with scenarios {
  with_tool(() => {
    for name in ["pattern", "map", "journey-001", "journey-002"] {
      write_file("out/{name}.svg", "earlier")
    }

    _ = simulate(() => run_command("slope -s oval:1x1 -o out"))
    found = pictures_in("out").filter_map(picture => picture)
    expect found.all(picture => picture == "earlier") or not found.has("earlier")
  })
}
