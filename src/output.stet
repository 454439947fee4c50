// The folder that the pictures are saved in.
import io { Folder }
import ./diagram
import ./overview
import ./plan { Plan }
import ./progress { Progress }
import ./region { Region }
import ./seal
import ./summary
import ./thread { Gauge }

const pattern_name = "pattern.svg"
const map_name = "map.svg"

fn journey_name(number: Int) -> Text { "journey-{number.zero_pad(3)}.svg" }

// Whether some run could have saved a picture under just this name.
fn is_picture_name(name: Str) -> Bool {
  if name == pattern_name or name == map_name { return true }
  name.trim_prefix("journey-").trim_suffix(".svg").to_int() is some(number)
    and number >= 1
    and name == journey_name(number)
}

// The paths of whatever is named like a picture, but isn't as a run saved it.
pub data InTheWay { paths: List<Text> }

// A file that we may not read could be anyone's.
fn is_saved_picture(folder: Folder, name: Str) -> Bool {
  file = folder.open(name) catch io.Error { reason: :denied, .. } { return false }
  seal.is_intact(name, file)
}

// Returns the pictures that earlier runs saved. Fails if anything else is named like one.
fn old_pictures(folder: Folder) -> List<io.Entry> {
  claim if succeeds {
    every picture in result { seal.is_intact(picture.name, _) returned true }
  }

  // On a disk that ignores case, someone's Map.svg is in the way of map.svg. Looking it up tells.
  names = Set.of(folder.list_names().map(name => name.lower_ascii()))
  var pictures = List<io.Entry>(), paths = List<Text>()
  for name in names {
    if not is_picture_name(name) { continue }
    stat = folder.stat(name) else continue
    if stat.kind == :file and is_saved_picture(folder, name) {
      pictures.push(io.Entry { name, stat })
    } else {
      paths.push(folder.name_of(name))
    }
  }

  if not paths.is_empty() { fail InTheWay { paths: paths.sorted() } }
  pictures
}

// An editor doesn't wait for the folder's lock, so a picture may have changed since it was read.
fn remove_picture(folder: Folder, picture: io.Entry) {
  if folder.stat(picture.name) != picture.stat { fail folder.error(picture.name, :changed) }
  folder.remove(picture.name, durable: false)
}

// For the same reason, this fails if something has taken the name.
fn add_picture(folder: Folder, name: Str, take picture: Text) {
  folder.save_new(name, seal.apply(name, picture), durable: false)
}

fn add_diagrams(folder: Folder, plan: Plan, gauge: Gauge?) {
  var sewn = Progress()
  for entry in plan.entries() {
    title = summary.journey_line(entry, gauge)
    picture = diagram.draw(title, entry.journey, sewn.near(entry.journey.part))
    add_picture(folder, journey_name(entry.number), picture)
    if entry.piece < entry.pieces { sewn.add(entry.journey.part) } else { sewn = Progress() }
  }
}

// Replaces the folder's pictures. The old ones all go first, since a diagram that's left over from
// another plan would be sewn as if it were part of this one. Their removal is synced, or a power
// cut could bring one back. The new ones aren't, because another run can make them again.
pub fn save(path: Path, region: Region, plan: Plan, gauge: Gauge?) {
  claim if fails InTheWay { Folder.remove never called and Folder.save_new never called }

  io.make_folders(path, durable: false)
  folder = Folder.open_to_edit(path)
  _lock = folder.lock()
  for picture in old_pictures(folder) { remove_picture(folder, picture) }
  folder.sync()

  add_diagrams(folder, plan, gauge)
  add_picture(folder, map_name, overview.map(region, plan))
  add_picture(folder, pattern_name, overview.pattern(region, plan))
}

expect is_picture_name(each("pattern.svg", "map.svg", "journey-001.svg", "journey-1234.svg"))
expect not is_picture_name(each("journey-1.svg", "journey-000.svg", "journey-001", "001.svg"))
expect not is_picture_name(each("journey-+01.svg", "journey-001 copy.svg", "journey-home.svg"))
