// The pieces that all the pictures are made of. Sizes are in pixels.
import markup
import ./grid { Hole, Stitch }

// A rectangle of fabric between two holes, drawn with `scale` pixels to a square. The holes are
// `margin` in from the edges of its picture.
pub data Swatch { from: Hole, to: Hole, scale: Int }

pub const margin = 44

pub fn Swatch.width(self) -> Int { @x(@to) + margin }
pub fn Swatch.height(self) -> Int { @y(@to) + margin }
pub fn Swatch.x(self, hole: Hole) -> Int { margin + (hole.x - @from.x) * @scale }
pub fn Swatch.y(self, hole: Hole) -> Int { margin + (hole.y - @from.y) * @scale }

// Draws the cloth and its holes.
pub fn Swatch.fabric(self) -> Html {
  var rows = ""
  for y in @from.y..=@to.y {
    // This ends a pixel late, so that the last dot is surely drawn.
    rows.add("M{margin} {@y(Hole { x: 0, y })}H{@x(@to) + 1}")
  }

  inset = margin - 18
  """
    <rect x="{inset}" y="{inset}" width="{@width() - 2 * inset}" height="{@height() - 2 * inset}" rx="6" fill="#faf5e9"/>
    <path d="{rows}" stroke="#cfc3a6" stroke-width="3" stroke-dasharray="0 {@scale}"/>

    """
}

// Draws the stitches as plain lines.
pub fn Swatch.lines(self, stitches: [Stitch], color: Str, width: Int) -> Html {
  var path = ""
  for stitch in stitches {
    path.add("M{@x(stitch.first)} {@y(stitch.first)}L{@x(stitch.last())} {@y(stitch.last())}")
  }

  "<path class='stitches' d='{path}' stroke='{color}' stroke-width='{width}'/>\n"
}

// Returns a whole file.
pub fn document(title: Str, width: Int, height: Int, body: [Html]) -> Text {
  picture: Html = """
    <svg xmlns="http://www.w3.org/2000/svg" width="{width}" height="{height}" viewBox="0 0 {width} {height}" font-family="sans-serif" stroke-linecap="round">
    <title>{title}</title>
    <rect width="{width}" height="{height}" fill="white"/>
    {Html.join(body)}</svg>

    """
  picture.xml()
}

test "stitches are placed from the swatch's own corner" {
  swatch = Swatch { from: Hole { x: 5, y: 2 }, to: Hole { x: 7, y: 3 }, scale: 10 }
  expect swatch.width() == 108 and swatch.height() == 98
  expect swatch.lines([Stitch { first: Hole { x: 6, y: 2 }, slant: :down_left }], "red", 2)
    .text()
    .contains("'M54 44L44 54'")
}
