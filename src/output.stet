// The folder that the pictures are saved in.
import io
import ./diagram
import ./overview
import ./plan { Plan }
import ./region { Region }

const pattern_name = "pattern.svg"
const map_name = "map.svg"

fn journey_name(number: Int) -> Text { "journey-{number.zero_pad(3)}.svg" }

// Whether some run could have saved a picture under just this name.
fn is_picture_name(name: Str) -> Bool {
  if name == pattern_name or name == map_name { return true }
  name.trim_prefix("journey-").trim_suffix(".svg").to_int() is some(number)
    and number >= 1
    and name == journey_name(number)
}

fn pictures_in(folder: Path) -> List<Text> {
  io.list_names(folder).filter(name => is_picture_name(name))
}

// Whether saving to the folder would replace or remove this file.
pub fn would_replace(folder: Path, file: Path) -> Bool {
  io.stat(folder)?.kind == :folder
    and pictures_in(folder).any(name => io.is_same_file("{folder}/{name}", file))
}

// Replaces the folder's pictures. The old ones all go first, since a diagram that's left over from
// another plan would be sewn as if it were part of this one. Their removal is synced, or a power
// cut could bring one back. The new ones aren't, because another run can make them again.
pub fn save(folder: Path, region: Region, plan: Plan) {
  io.make_folders(folder, durable: false)
  _lock = io.lock("{folder}/")
  for name in pictures_in(folder) { io.remove("{folder}/{name}", durable: false) }
  io.sync(folder)

  for index, journey in plan.journeys {
    io.save("{folder}/{journey_name(index + 1)}", diagram.draw(index, journey), durable: false)
  }

  io.save("{folder}/{map_name}", overview.map(region, plan), durable: false)
  io.save("{folder}/{pattern_name}", overview.pattern(region, plan), durable: false)
}

expect is_picture_name(each("pattern.svg", "map.svg", "journey-001.svg", "journey-1234.svg"))
expect not is_picture_name(each("journey-1.svg", "journey-000.svg", "journey-001", "001.svg"))
expect not is_picture_name(each("journey-+01.svg", "journey-001 copy.svg", "journey-home.svg"))
