// The numbered diagram of one journey, with a panel for the way out and one for the way home.
import markup
import ./grid { Hole, Stitch }
import ./guide { Arrow, Dash, Panel }
import ./plan { Journey, Leg }
import ./svg { Swatch }

table color(leg: Leg) -> Str {
  :out    => "#1d5bb8"
  :branch => "#c2530a"
  :home   => "#17784a"
}

// Earlier pieces are thinner than what this journey has already sewn, and of another tint.
const earlier_color = "#cdb9e0"

fn is_crossed(stitch: Stitch, part: Set<Stitch>) -> Bool {
  match stitch.slant {
    :across | :down => false
    :down_right => part.has(Stitch { first: stitch.first.moved(1, 0), slant: :down_left })
    :down_left => part.has(Stitch { first: stitch.first.moved(-1, 0), slant: :down_right })
  }
}

// A square has room for the longest number with an arrowhead at either end, and for a diagonal's
// number beside an upright stitch's, half a square away. Crossing stitches' numbers are closer yet.
fn scale_for(part: Set<Stitch>, last_number: Int) -> Int {
  widest = svg.tag_width(last_number)
  if part.any(stitch => is_crossed(stitch, part)) {
    max(64, widest * 5 / 2)
  } else {
    max(widest + 34, 2 * widest)
  }
}

// A number sits at the middle of its stitch, or higher up if another stitch crosses it there.
fn label(swatch: Swatch, arrow: Arrow, part: Set<Stitch>) -> Html {
  stitch = arrow.stitch()
  along = swatch.scale * (if is_crossed(stitch, part) { 28 } else { 50 }) / 100
  x = swatch.x(stitch.first) + stitch.slant.dx * along
  y = swatch.y(stitch.first) + stitch.slant.dy * along
  svg.tag(x, y, arrow.number, color(arrow.leg))
}

fn thread(swatch: Swatch, from: Hole, to: Hole) -> Html {
  "<path d='M{swatch.x(from)} {swatch.y(from)}L{swatch.x(to)} {swatch.y(to)}'/>"
}

fn arrowhead(swatch: Swatch, arrow: Arrow) -> Html {
  degrees = F64(arrow.tip.y - arrow.tail.y).atan2(F64(arrow.tip.x - arrow.tail.x)).to_degrees()
  place = "translate({swatch.x(arrow.tip)} {swatch.y(arrow.tip)})rotate({degrees.to_fixed(0)})"
  "<path d='M-4 0l-10 4v-8z' stroke='none' transform='{place}'/>"
}

fn front(swatch: Swatch, arrow: Arrow, part: Set<Stitch>) -> Html {
  ink = color(arrow.leg)
  line = thread(swatch, arrow.tail, arrow.tip)
  marks = [line, arrowhead(swatch, arrow), label(swatch, arrow, part)]
  "<g class='front' stroke='{ink}' fill='{ink}'>{Html.join(marks)}</g>\n"
}

fn back(swatch: Swatch, dash: Dash) -> Html {
  "<g class='back' stroke='{color(dash.leg)}'>{thread(swatch, dash.from, dash.to)}</g>\n"
}

fn draw_panel(swatch: Swatch, journey: Journey, panel: Panel, earlier: [Stitch]) -> Html {
  part = Set.of(journey.part)
  backs = panel.dashes.map(dash => back(swatch, dash))
  fronts = panel.arrows.map(arrow => front(swatch, arrow, part))
  faint: Html = if earlier.is_empty() { "" } else { swatch.lines(earlier, earlier_color, 2) }
  """
    {swatch.fabric()}{swatch.rulers()}{faint}{swatch.lines(panel.sewn, "#cbc6bb", 5)}
    <g stroke-width="1.5" stroke-dasharray="2 5">
    {backs}</g>
    <g stroke-width="2.5">
    {fronts}</g>
    {ring(swatch.x(journey.start()), swatch.y(journey.start()))}
    """
}

fn ring(x: Int, y: Int) -> Html {
  "<circle cx='{x}' cy='{y}' r='6' fill='white' stroke='#1c1a17' stroke-width='2.5'/>"
}

const directions = "Come up at the tail of each arrow in turn, and go down at its tip. Finish on the back, at the ring."

fn key(shows_earlier: Bool) -> Html {
  earlier: Html = if shows_earlier {
    "<path d='M28 124h26' stroke='{earlier_color}' stroke-width='2'/><text x='62' y='128'>earlier pieces of this part</text>"
  } else {
    ""
  }

  """
    <g font-size="13" stroke-width="2.5">
    <path d="M28 80h26" stroke="{color(:out)}"/><text x="62" y="84">main line</text>
    <path d="M198 80h26" stroke="{color(:branch)}"/><text x="232" y="84">side branch, there and back</text>
    <path d="M438 80h26" stroke="{color(:home)}"/><text x="472" y="84">filling the gaps</text>
    {ring(41, 102)}<text x="62" y="106">start and finish</text>
    <path d="M198 102h26" stroke="#1c1a17" stroke-width="1.5" stroke-dasharray="2 5"/><text x="232" y="106">thread on the back</text>
    <path d="M438 102h26" stroke="#cbc6bb" stroke-width="5"/><text x="472" y="106">already sewn</text>
    {earlier}</g>

    """
}

// `earlier` has the stitches around the journey that earlier pieces of its part have sewn.
pub fn draw(title: Str, journey: Journey, earlier: [Stitch] = []) -> Text {
  swatch = Swatch.around(journey.part + earlier, scale_for(Set.of(journey.part), journey.part.size))
  panels = guide.of(journey)
  way_out = draw_panel(swatch, journey, panels.way_out, earlier)
  way_home = draw_panel(swatch, journey, panels.way_home, earlier)

  // The second panel goes beside the first, or below it if that makes a squarer page.
  top = if earlier.is_empty() { 146 } else { 168 }  // The key has a line more.
  panel_width = max(swatch.width(), svg.text_width / 2)
  is_stacked = swatch.width() > max(swatch.height() * 3 / 2, svg.text_width / 2)
  (home_x, home_y) = if is_stacked { (0, top + swatch.height() + 30) } else { (panel_width, top) }

  width = max(home_x + panel_width, max(svg.text_width, svg.title_width(title)))
  svg.document(title, width, home_y + swatch.height(), [
    svg.heading(32, 20, title),
    svg.caption(directions),
    key(not earlier.is_empty()),
    svg.placed(0, top, [svg.heading(-2, 15, "The way out"), way_out]),
    svg.placed(home_x, home_y, [svg.heading(-2, 15, "The way home"), way_home]),
  ])
}
