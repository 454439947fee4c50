// A saved picture ends with a comment that holds a checksum of its name and all its other bytes.
// That tells it from anyone's own work, and travels with it, so there's no list of saved files to
// lose in a copy or a kill. It guards against accidents, and anyone who wants to can forge it.
import io
import xxh { Xxh64 }

fn start(name: Str) -> Xxh64 {
  var checksum = Xxh64.new()
  checksum.add("{name}\n")
  checksum
}

fn last_line(checksum: Xxh64) -> Text { "<!-- blackwork {checksum.digest().hex(16)} -->\n" }

const line_size = last_line(start("")).size

// Returns what to save under this name.
pub fn apply(name: Str, take picture: Text) -> Text {
  var checksum = start(name)
  checksum.add(picture)
  picture.add(last_line(checksum))
  picture
}

// Whether the file is byte for byte as some run saved it under this name.
pub fn is_intact(name: Str, file: io.File) -> Bool {
  picture_size = Size.of(file.size() - line_size) else return false
  var checksum = start(name)
  file.read_with(max_bytes: picture_size, chunk => checksum.add(chunk))
  file.read_exact(picture_size, line_size) is some(line) and line == last_line(checksum).bytes
}
