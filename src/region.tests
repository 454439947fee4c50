import ./grid { Slant }

fn Region.picture(self) -> List<Text> {
  List.filled_by(@height, y => {
    List.filled_by(@width, x => if @has(Hole { x, y }) { "#" } else { "." }).join("")
  })
}

fn picture_of(shape: Str) -> List<Text> {
  (Shape.read(shape) else panic("not a shape")).region().picture()
}

test "a chart is read without its margins" {
  expect parse("......\n...#\n\n  ##.#\n...\n").picture() == [".#..", "....", "##.#"]
}

test "a chart with a stray mark or no squares is refused" {
  expect parse("##\n#x") fails Mistake.at(2, 2, _)
  expect parse(each("", "..\n..")) fails Mistake.overall(_)
}

test "each kind of shape has its own squares" {
  expect picture_of("rectangle:3x2") == ["###", "###"]
  expect picture_of("oval:8x4") == [".######.", "########", "########", ".######."]
  expect picture_of("diamond:5x5") == ["..#..", ".###.", "#####", ".###.", "..#.."]
  expect picture_of("diamond:6x2") == [".####.", ".####."]
  expect picture_of("heart:9x8") == [
    ".###.###.",
    "#########",
    "#########",
    ".#######.",
    ".#######.",
    "..#####..",
    "...###...",
    "....#....",
  ]
}

test "a shape needs a known kind and a size that can exist" {
  expect Shape.read(each("oval", "oval:3", "egg:3x3", "oval:0x3", "oval:3x-1", "oval:3x3x3"))
    is none
  expect Shape.read("oval:9999999999x9999999999") is none
}

test "a shape may have 500,000 squares, and no more" {
  kind = each(ShapeKind.all).name
  for size in ["1000x500", "500x1000", "707x707", "1x500000", "500000x1"] {
    expect Shape.read("{kind}:{size}") is not none
  }

  for size in ["1001x500", "1000x501", "708x707", "1x500001", "500001x1", "4294967296x4294967296"] {
    expect Shape.read("{kind}:{size}") is none
  }
}

test "a chart is measured by the rectangle around all of its squares" {
  // No two of these squares are too far apart by themselves.
  cross =
    "{" ".repeat(500)}#{"\n".repeat(250)}#{" ".repeat(999)}#{"\n".repeat(249)}{" ".repeat(500)}#"
  expect parse(cross) fails Mistake.overall(
    "the region is 1001x500, but may have at most 500,000 squares"
  )
}

test "a square holds its four sides and its two diagonals, and nothing else" {
  region = parse("#")
  var held = List<Text>()
  for y in -2..3 {
    for x in -2..3 {
      for slant in Slant.all {
        stitch = Stitch { first: Hole { x, y }, slant }
        if region.holds(stitch) { held.push("{stitch}") }
      }
    }
  }

  expect held.join(" ") == "(0,0)-(1,0) (0,0)-(1,1) (0,0)-(0,1) (1,0)-(1,1) (1,0)-(0,1) (0,1)-(1,1)"
}
