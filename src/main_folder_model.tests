// Does anything to a folder between runs, and checks each run against a model of what it may do.
import file_details
import io
import server/scenarios { main_host, run_command }
import ./main { saved, with_tool }
import ./main_folder { Found, in_the_way, look_in }

// These plans have two journeys, one and none.
table Job | arguments: Str {
  two     | "slope -r corner"
  one     | "slope -s oval:1x1"
  empty   | "slope -s oval:1x1 -m 2"
}

table Place | file_name: Str         | is_for_picture: Bool {
  pattern   | "pattern.svg"          | true
  map       | "map.svg"              | true
  first     | "journey-001.svg"      | true
  second    | "journey-002.svg"      | true
  unneeded  | "journey-2024.svg"     | true
  duplicate | "journey-001 copy.svg" | false
  capital   | "Map.svg"              | false
}

// What the folder's owner may do.
type Deed =
  | run(Job)
  | write(Place, List<u8>)
  | append(Place, u8)
  | change_byte(Place, at: Size, to: u8)
  | truncate(Place, at: Size)
  | rename(Place, to: Place)
  | remove(Place)
  | make_link(Place, to: Place)
  | make_folder(Place)
  | copy_back(Place, from: Job)

fn path_of(place: Place) -> Path { "out/{place.file_name}" }

fn put(place: Place, bytes: [u8]) {
  io.remove(path_of(place))
  io.save(path_of(place), bytes)
}

fn do_by_hand(deed: Deed, before: Map<Text, Found>) {
  match deed {
    :run(_) => {}
    :write(place, bytes) => put(place, bytes)
    :append(place, byte) => if before.get(place.file_name) is some(:file(bytes)) {
      put(place, bytes + [byte])
    }
    :change_byte(place, at, to) => if before.get(place.file_name) is some(:file(bytes)) {
      var changed = copy bytes
      if not bytes.is_empty() { changed[at % bytes.size] = to }
      put(place, changed)
    }
    :truncate(place, at) => if before.get(place.file_name) is some(:file(bytes)) {
      put(place, bytes[..at % (bytes.size + 1)])
    }
    :rename(place, to) => if before.has(place.file_name) and to != place {
      io.remove(path_of(to))
      io.rename(path_of(place), path_of(to))
    }
    :remove(place) => io.remove(path_of(place))
    :make_link(place, to) => {
      io.remove(path_of(place))
      top = io.Folder.open_to_edit(".")
      file_details.make_symlink_below(top, "out/{place.file_name}", "../two/{to.file_name}")
    }
    :make_folder(place) => {
      io.remove(path_of(place))
      io.make_folders(path_of(place))
    }
    :copy_back(place, job) => {
      source: Path = "./{job.name}/{place.file_name}"
      if io.exists(source) { put(place, io.read(source)) }
    }
  }
}

// Each job's own folder shows what it saves. Anything else is the owner's.
fn check_run(job: Job) {
  before = look_in("out")
  saved_by_runs = Job.all.map(other => look_in("./{other.name}"))
  owners = Place.all.filter(place => {
    before.get(place.file_name) is some(found)
      and not saved_by_runs.any(pictures => pictures.get(place.file_name) == found)
  })

  outcome = run_command("{job.arguments} -o out")
  after = look_in("out")
  for place in owners {
    expect after.get(place.file_name) == before.get(place.file_name)
  }

  obstacles = owners.filter(place => place.is_for_picture)
  if obstacles.is_empty() {
    var wanted = look_in("./{job.name}")
    for place in owners { wanted[place.file_name] = before[place.file_name] }
    expect outcome.exit_code == 0 and after == wanted
  } else {
    expect outcome == in_the_way(obstacles.map(place => "out/{place.file_name}").sorted())
    expect after == before
  }
}

test "a run only replaces what some run saved, whatever was done to the folder" (
  deeds: List<Deed>,
  last: Job,
) with scenarios {
  with_tool(() => {
    for job in Job.all {
      expect run_command("{job.arguments} -o {job.name}").exit_code == 0
    }

    expect run_command("slope -r corner -o out").exit_code == 0
    for deed in deeds + [:run(last)] {
      before = look_in("out")
      if deed is :run(job) {
        check_run(job)
      } else {
        main_host().run_function(() => do_by_hand(deed, before))
      }
    }
  })
}
