import ./charts
import ./motif
import ./region

fn filled(motif_chart: Str, region_chart: Str) -> Text {
  fill(motif.parse(motif_chart), region.parse(region_chart)).map(stitch => "{stitch}").join(" ")
}

test "a motif is repeated over the region's squares only" {
  expect filled(charts.slope, "##\n.#") == "(0,0)-(1,1) (1,0)-(2,1) (1,1)-(2,2)"
}

test "repeats share the stitches between them, and keep those on the region's edge" {
  expect filled(".-.\n| |\n.-.", "##")
    == "(0,0)-(1,0) (0,0)-(0,1) (1,0)-(2,0) (1,0)-(1,1) (2,0)-(2,1) (0,1)-(1,1) (1,1)-(2,1)"
}

test "the motif is centered, and trimmed alike on both sides" {
  expect filled(". . .\n \\ /\n. . .", "####") == "(1,0)-(2,1) (1,0)-(0,1) (3,0)-(4,1) (3,0)-(2,1)"
}

test "a region that's smaller than the motif shows its middle" {
  expect filled(". . . .\n / \\ /\n. . . .", "#") == "(0,0)-(1,1)"
  expect filled(". . . .\n /   /\n. . . .", "#") == ""
}

fn outlined(region_chart: Str) -> List<Text> {
  outline(region.parse(region_chart)).map(stitch => "{stitch}")
}

test "an outline follows each step of the edge, and leaves out the sides between squares" {
  expect outlined("#.\n##").join(" ")
    == "(0,0)-(1,0) (0,0)-(0,1) (1,0)-(1,1) (0,1)-(0,2) (1,1)-(2,1) (2,1)-(2,2) (0,2)-(1,2) (1,2)-(2,2)"
}

test "an outline goes around each gap and each island" {
  ring = outlined("###\n#.#\n###")
  expect ring.size == 12 + 4
  expect ring.has(each("(1,1)-(2,1)", "(1,1)-(1,2)", "(2,1)-(2,2)", "(1,2)-(2,2)"))
  expect outlined(each("#.#", "#.\n.#")).size == 4 + 4
}
