// The elements that all the pictures are made of. Sizes are in pixels.
import markup
import ./grid { Hole, Stitch }

// A rectangle of fabric between two holes, drawn with `scale` pixels to a square. The holes are
// `left_margin` in from the left edge of its picture, and `margin` in from the others.
pub type Swatch { from: Hole, to: Hole, pub readonly scale: Int, left_margin: Int }

const margin = 44

// Chromium draws a path solid if it would have more dots than this, so they're spread over several.
const max_dots = 1_000_000

pub fn Swatch.new(from: Hole, to: Hole, scale: Int) -> Swatch {
  // The rows are numbered on the left, where the usual margin has room for three digits.
  extra_digits = max("{to.y}".size - 3, 0)
  Swatch { from, to, scale, left_margin: margin + 7 * extra_digits }
}

// Returns the smallest swatch that holds the stitches.
pub fn Swatch.around(stitches: [Stitch], scale: Int) -> Swatch {
  (from, to) = grid.corners(stitches)
  Swatch(from, to, scale)
}

pub fn Swatch.width(self) -> Int { @x(@to) + margin }
pub fn Swatch.height(self) -> Int { @y(@to) + margin }
pub fn Swatch.x(self, hole: Hole) -> Int { @left_margin + (hole.x - @from.x) * @scale }
pub fn Swatch.y(self, hole: Hole) -> Int { margin + (hole.y - @from.y) * @scale }

// Draws the cloth and its holes.
pub fn Swatch.fabric(self) -> Html {
  rows_per_path = max_dots / (@to.x - @from.x + 1)
  var paths = List<Html>()
  for first in @from.y..=@to.y by rows_per_path {
    paths.push(@holes(first, min(first + rows_per_path - 1, @to.y)))
  }

  border = 18
  left = @left_margin - border
  top = margin - border
  """
    <rect x="{left}" y="{top}" width="{@x(@to) + border - left}" height="{@y(@to) + border - top}" rx="6" fill="#faf5e9"/>
    {Html.join(paths)}
    """
}

fn Swatch.holes(self, first_row: Int, last_row: Int) -> Html {
  var rows = ""
  for y in first_row..=last_row {
    // This ends a pixel late, so that the last dot is surely drawn.
    rows.add("M{@left_margin} {@y(Hole { x: 0, y })}H{@x(@to) + 1}")
  }

  """
    <path d="{rows}" stroke="#cfc3a6" stroke-width="3" stroke-dasharray="0 {@scale}"/>

    """
}

// Numbers the columns and rows of holes, or every fifth one if they're close together.
pub fn Swatch.rulers(self) -> Html {
  step = if @scale < 40 { 5 } else { 1 }
  var numbers = List<Html>()
  for x in @from.x.round_up(step)..=@to.x by step {
    numbers.push("<text x='{@x(Hole { x, y: 0 })}' y='21' text-anchor='middle'>{x}</text>")
  }

  end = @left_margin - 21
  for y in @from.y.round_up(step)..=@to.y by step {
    numbers.push("<text x='{end}' y='{@y(Hole { x: 0, y }) + 4}' text-anchor='end'>{y}</text>")
  }

  "<g font-size='10' fill='#77705f'>{numbers}</g>\n"
}

// Draws the stitches as plain lines.
pub fn Swatch.lines(self, stitches: [Stitch], color: Str, width: Int) -> Html {
  var path = ""
  for stitch in stitches {
    path.add("M{@x(stitch.first)} {@y(stitch.first)}L{@x(stitch.last())} {@y(stitch.last())}")
  }

  "<path class='stitches' d='{path}' stroke='{color}' stroke-width='{width}'/>\n"
}

// A tile this many squares each way has at most 16,384 stitches, with about ten dots to each.
const tile_size = 64

// Draws dropped stitches, with a path for each tile of fabric. Paths that each wandered over the
// whole map could have few enough dots too, but Chromium takes minutes to draw those.
pub fn Swatch.dotted_lines(self, stitches: [Stitch], color: Str, width: Int) -> Html {
  tiles = stitches.group_by(stitch => (stitch.first.x / tile_size, stitch.first.y / tile_size))
  paths = tiles.map((_, tile) => @lines(tile, color, width))
  "<g class='dropped' stroke-dasharray='1 5'>{Html.join(paths)}</g>\n"
}

pub const tag_height = 14

pub fn tag_width(number: Int) -> Int { 8 + 6 * "{number}".size }

// Returns the y of the first of several tags that are stacked at a hole. They're centered on it,
// unless they'd hide a column's number, which leaves room for three on the top row.
pub fn Swatch.top_of_stack(self, hole: Hole, tags: Int) -> Int {
  max(@y(hole) - (tags - 1) * tag_height / 2, margin - tag_height)
}

// Draws a number on a colored tag, centered at (x,y).
pub fn tag(x: Int, y: Int, number: Int, color: Str) -> Html {
  half_width = tag_width(number) / 2
  plate: Html = "<rect x='{x - half_width}' y='{y - 7}' width='{2 * half_width}' height='{tag_height}' rx='7' fill='{color}'/>"
  figures: Html =
    "<text x='{x}' y='{y + 4}' font-size='10' text-anchor='middle' fill='white'>{number}</text>"
  "<g stroke='none'>{plate}{figures}</g>"
}

// A picture with words above it has to be at least this wide.
pub const text_width = 680

// The page that a title needs. In DejaVu Sans, the widest of the usual fonts, a journey's line
// takes under 12 pixels to a character.
pub fn title_width(title: Str) -> Int { 26 + 12 * title.size }

pub fn heading(baseline: Int, size: Int, words: Str) -> Html {
  "<text x='26' y='{baseline}' font-size='{size}' font-weight='bold'>{words}</text>\n"
}

// Draws a line of text below the title.
pub fn caption(words: Str) -> Html { "<text x='26' y='58' font-size='13'>{words}</text>\n" }

// Moves a group of elements right and down.
pub fn placed(x: Int, y: Int, elements: [Html]) -> Html {
  "<g transform='translate({x} {y})'>\n{Html.join(elements)}</g>\n"
}

// Returns a whole file.
pub fn document(title: Str, width: Int, height: Int, body: [Html]) -> Text {
  picture: Html = """
    <svg xmlns="http://www.w3.org/2000/svg" width="{width}" height="{height}" viewBox="0 0 {width} {height}" font-family="sans-serif" stroke-linecap="round">
    <title>{title}</title>
    <rect width="{width}" height="{height}" fill="white"/>
    {Html.join(body)}</svg>

    """
  picture.xml()
}
