import system { FakeDisk }

with Fs, Disk, FileInfo, FileControl = FakeDisk.new()

fn passes(name: Str, bytes: [u8]) -> Bool {
  Fs.files["file"] = copy bytes
  is_intact(name, io.open("file"))
}

test "a picture of any size is known again, but only under its own name" {
  sealed = apply("map.svg", "x".repeat(each(0, 1, 33, 3_000_001)))
  expect passes("map.svg", sealed) and not passes("pattern.svg", sealed)
}

test "a byte that's changed, added or removed anywhere breaks the seal" {
  sealed = apply("map.svg", "<svg xmlns='http://www.w3.org/2000/svg'></svg>\n").into_bytes()
  expect not passes("map.svg", concat([sealed, "\n"]))
  for at, byte in sealed {
    expect not passes("map.svg", concat([sealed[..at], [byte ^ 32], sealed[at + 1..]]))
    expect not passes("map.svg", concat([sealed[..at], " ", sealed[at..]]))
    expect not passes("map.svg", concat([sealed[..at], sealed[at + 1..]]))
    expect not passes("map.svg", sealed[..at])
  }
}

// If the seal changed, every folder that has been saved would be refused.
expect apply("map.svg", "<svg/>\n") == "<svg/>\n<!-- blackwork c70116a54a29b6fe -->\n"
