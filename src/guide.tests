import ./charts
import ./samples { drawn }

fn Panel.text(self) -> Text {
  sewn = @sewn.map(stitch => "{stitch}").join(" ")
  arrows = @arrows.map(arrow => "{arrow.number}:{arrow.leg.name}{arrow.tail}{arrow.tip}").join(" ")
  dashes = @dashes.map(dash => "{dash.leg.name}{dash.from}{dash.to}").join(" ")
  "{sewn} | {arrows} | {dashes}"
}

test "the way home begins on the back after an odd number of passes" {
  guide = of(Journey(drawn(charts.slope).keys()))
  expect guide.way_out.text() == " | 1:out(0,0)(1,1) | "
  expect guide.way_home.text() == "(0,0)-(1,1) |  | home(1,1)(0,0)"
}

test "the way home begins on the front after an even number" {
  guide = of(Journey(drawn(".-.-.\n\n. . .").keys()))
  expect guide.way_out.text() == " | 1:out(0,0)(1,0) | out(1,0)(2,0)"
  expect guide.way_home.text() == "(0,0)-(1,0) | 2:home(2,0)(1,0) | home(1,0)(0,0)"
}
