// What a run does to its folder, even if it's refused, cut short or not alone.
import file_details
import io
import sim
import server/scenarios {
  CommandResult, check_concurrent, main_host, read_file, run_command, write_file,
}
import ./main { saved, with_tool }

pub fn in_the_way(paths: [Text]) -> CommandResult {
  advice = "this isn't a picture as a run saved it, so move it or choose another folder"
  CommandResult {
    exit_code: 2,
    stderr: paths.map(path => "blackwork: {path}: {advice}\n").join(""),
  }
}

pub type Found = file(List<u8>) | link | folder

pub fn look_in(folder: Path) -> Map<Text, Found> {
  main_host().run_function(() => {
    var found = Map<Text, Found>()
    for entry in io.list(folder) {
      found[entry.name] = match entry.stat.kind {
        :file => :file(io.read("{folder}/{entry.name}"))
        :folder => :folder
        else => :link
      }
    }

    found
  })
}

test "pictures that can't be saved end the run with 1" with scenarios {
  with_tool(() => {
    write_file("taken", "mine\n")
    outcome = run_command("slope --shape oval:4x4 --out taken")
    expect outcome.exit_code == 1 and outcome.stdout == "" and outcome.stderr.contains("taken")
    expect saved("taken") == "mine\n"
  })
}

test "an earlier run's diagrams are removed, and other files are left alone" with scenarios {
  with_tool(() => {
    expect run_command("slope -r corner -o out").exit_code == 0
    expect saved("out/journey-002.svg").contains("Journey 2: 1 stitch, from hole (1,0)")
    write_file("out/journey-002 copy.svg", "mine")

    expect run_command("slope -r corner -m 2 -o out").exit_code == 0
    expect saved("out/journey-001.svg").contains("Journey 1: 2 stitches, from hole (0,0)")
    expect saved("out/map.svg").contains("1 part dropped")
    expect read_file("out/journey-002.svg") is none
    expect saved("out/journey-002 copy.svg") == "mine"
  })
}

test "my own files and an edited diagram are named, and the run is refused" with scenarios {
  with_tool(() => {
    write_file("mine/pattern.svg", saved("slope"))
    write_file("mine/journey-2024.svg", saved("corner"))
    expect run_command("slope --shape rectangle:2x1 --out mine")
      == in_the_way(["mine/journey-2024.svg", "mine/pattern.svg"])
    expect saved("mine/pattern.svg") == saved("slope") and read_file("mine/map.svg") is none
    expect saved("mine/journey-2024.svg") == saved("corner")

    expect run_command("mine/pattern.svg --region mine/journey-2024.svg --out out").exit_code == 0
    command = "slope --region mine/journey-2024.svg --min-stitches 2 --out out"
    expect run_command(command).exit_code == 0
    noted = "<svg xmlns='http://www.w3.org/2000/svg'><text>Sew this one in red</text></svg>\n"
    write_file("out/journey-001.svg", noted)
    expect run_command(command) == in_the_way(["out/journey-001.svg"])
    expect saved("out/journey-001.svg") == noted
  })
}

test "a chart is never replaced by a picture" with scenarios {
  with_tool(() => {
    write_file("pattern.svg", saved("slope"))
    write_file("map.svg", "#")
    expect run_command(each("pattern.svg -r corner -o .", "slope -r map.svg -o ."))
      == in_the_way(["map.svg", "pattern.svg"])
    expect saved("pattern.svg") == saved("slope") and saved("map.svg") == "#"
  })
}

test "two runs at once don't mix their pictures" with scenarios {
  with_tool(() => check_concurrent("slope -r corner -o out", "slope -s oval:1x1 -o out"))
}

fn pictures_in(folder: Str) -> List<Text?> {
  ["pattern", "map", "journey-001", "journey-002"].map(name => read_file("{folder}/{name}.svg"))
}

// Each picture is either missing or just as it is in the whole set.
fn are_from(found: [Text?], whole: [Text?]) -> Bool {
  every i, picture in found { picture is none or picture == whole[i] }
}

test "a run that's cut short never mixes two plans, and is mended by another" with scenarios {
  with_tool(() => {
    command = "slope -s oval:1x1 -o"
    expect run_command("{command} fresh").exit_code == 0
    expect run_command("slope -r corner -o out").exit_code == 0
    write_file("out/notes.txt", "mine")
    earlier = pictures_in("out")
    wanted = pictures_in("fresh")

    // New pictures aren't synced, so a power cut may undo even the second run. See the next test.
    outcome = simulate(except: [:power_loss], () => run_command("{command} out"))
    found = pictures_in("out")
    expect are_from(found, earlier) or are_from(found, wanted)
    expect outcome.exit_code != 0 or found == wanted

    expect run_command("{command} out").exit_code == 0
    expect pictures_in("out") == wanted and saved("out/notes.txt") == "mine"
  })
}

test "a power cut never leaves an earlier plan's picture beside a new one" with scenarios {
  with_tool(() => {
    expect run_command("slope -r corner -o earlier").exit_code == 0
    earlier = pictures_in("earlier")
    for name in ["pattern", "map", "journey-001", "journey-002"] {
      write_file("out/{name}.svg", saved("earlier/{name}.svg"))
    }

    outcome = simulate(() => run_command("slope -s oval:1x1 -o out"))
    expect not outcome.stderr.contains("move it")
    found = pictures_in("out")
    expect are_from(found, earlier) or not found.any(picture => earlier.has(picture))
  })
}

test "a picture that can't be read is in the way" with scenarios {
  with_tool(() => {
    expect run_command("slope -r corner -o out").exit_code == 0
    main_host().run_function(() => {
      file_details.set_metadata(io.Folder.open_to_edit("out"), "map.svg", mode: 0o200)
    })

    expect run_command("slope -r corner -o out") == in_the_way(["out/map.svg"])
  })
}

test "on a disk that ignores case, a name in capitals is in the way too" with scenarios {
  with_tool(() => {
    main_host().edit_disk(disk => { disk.ignores_case = true })
    write_file("out/Map.svg", "mine")
    expect run_command("slope -r corner -o out") == in_the_way(["out/map.svg"])
    expect look_in("out") == Map.of_pairs([("Map.svg", :file(copy "mine".bytes))])
  })
}

test "a file that its owner saves during a run is kept" with scenarios {
  name = each("journey-001.svg", "journey-002.svg", "pattern.svg")
  with_tool(() => {
    var losses = 0
    for operation in 1..=100 {
      folder: Path = "out{operation}"
      expect run_command("slope -s oval:1x1 -o out{operation}").exit_code == 0
      var before = look_in(folder)
      (outcome, meanwhile) = sim.pause_at_file_operation(
        operation,
        1m,
        () => run_command("slope -r corner -o out{operation}"),
        _ => write_file("out{operation}/{name}", "mine"),
      )

      if meanwhile is none {
        // No system can look at a file and remove it in one step, so an old picture has one instant
        // when an edit goes unseen. A name that was free has none.
        expect losses <= Int(before.has(name))
        return
      }

      if read_file("out{operation}/{name}") != "mine" { losses += 1 }
      before[name] = :file(copy "mine".bytes)
      if outcome.exit_code == 2 { expect look_in(folder) == before }
    }

    panic("the run has more operations than were tried")
  })
}
