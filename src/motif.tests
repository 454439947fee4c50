fn stitches_of(text: Str) -> Text { parse(text).stitches.map(stitch => "{stitch}").join(" ") }

fn mistake_in(text: Str) -> Text {
  _ = parse(text) catch mistake { return "{mistake}" }
  "no mistake"
}

test "each mark draws its stitch" {
  motif = parse(". .-.\n /|\n.-. .")
  expect motif.width == 2 and motif.height == 1
  expect stitches_of(".-o +\n|\\ /\n. . .") == "(0,0)-(1,0) (0,0)-(0,1) (0,0)-(1,1) (0,0)-(-1,1)"
  expect stitches_of(". . .\n X\n. . .") == "(0,0)-(1,1) (1,0)-(0,1)"
}

test "a stitch on opposite edges is one stitch" {
  expect stitches_of(".-.\n| |\n.-.") == "(0,0)-(1,0) (0,0)-(0,1)"
}

test "the motif repeats in every direction" {
  motif = parse(". . . .\n\n. .-. .\n\n. . . .")
  x = each(-7..7)
  y = each(-5..5)
  slant = each(Slant.all)
  expect motif.repeats(Stitch { first: Hole { x, y }, slant })
    == (slant == :across and [-5, -2, 1, 4].has(x) and y % 2 != 0)
}

test "a mistake says where it is" {
  expect mistake_in("\n.-.\n -\n. .")
    == "line 3, column 2: expected / or \\ or X or a space inside a square"
  expect mistake_in(".|.\n\n. .") == "line 1, column 2: expected - or a space between two holes"
  expect mistake_in(". .\n/\n. .") == "line 2, column 1: expected | or a space below a hole"
  expect mistake_in(".-.-\n\n. .") == "line 1, column 5: expected a hole, drawn as . or o or +"
  expect mistake_in(".-.\n\n.") == "line 3, column 3: expected a hole, drawn as . or o or +"
  expect mistake_in(".-.\n\né .") == "line 3, column 1: expected a hole, drawn as . or o or +"
  expect mistake_in(".-.\n\n. . .") == "line 3, column 4: this line is wider than the first"
}

test "a chart that can't be repeated is refused" {
  expect mistake_in(" \n") == "the motif is empty"
  expect mistake_in(".-.\n|") == "the motif has to end with a line of holes"
  expect mistake_in(each(".-.", ".\n|\n."))
    == "the motif needs at least two rows and two columns of holes"
  expect mistake_in(". .\n\n. .") == "the motif has no stitches"
}

test "a damaged chart is read or refused, without a panic" (position: u8, mark: Char?) {
  var marks = ".-o +\n|\\ X|\n. .-.\n /\n. . .\n".char_list()
  index = Int(position) % marks.size
  if mark is some(new) { marks[index] = new } else { marks.truncate(index) }
  _ = mistake_in(marks.map(each_mark => "{each_mark}").join(""))
}
