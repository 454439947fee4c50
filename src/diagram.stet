// The numbered diagram of one journey, with a panel for the way out and one for the way home.
//
// Only the passes on the front have numbers, so each stitch has just one. The back needs none,
// since it always leads from the tip of one arrow to the tail of the next.
import markup
import ./grid { Hole, Stitch }
import ./needle { Pass }
import ./plan { Journey, Leg }
import ./summary
import ./svg { Swatch }

table color(leg: Leg) -> Str {
  :out    => "#1d5bb8"
  :branch => "#c2530a"
  :home   => "#17784a"
}

// A pass, with its leg and the number of the latest pass on the front.
data Step { pass: Pass, leg: Leg, number: Int }

fn steps_of(journey: Journey) -> List<Step> {
  legs = journey.legs()
  List.filled_by(legs.size, i => Step { pass: journey.passes[i], leg: legs[i], number: i / 2 + 1 })
}

fn Step.stitch(self) -> Stitch {
  Stitch.between(@pass.from, @pass.to) else panic("a journey has no jumps")
}

fn is_crossed(stitch: Stitch, part: Set<Stitch>) -> Bool {
  match stitch.slant {
    :across | :down => false
    :down_right => part.has(Stitch { first: stitch.first.moved(1, 0), slant: :down_left })
    :down_left => part.has(Stitch { first: stitch.first.moved(-1, 0), slant: :down_right })
  }
}

// Squares have to be large enough for the longest number, and for two of them if stitches cross.
fn scale_for(part: Set<Stitch>) -> Int {
  widest = svg.tag_width(part.size)
  if part.any(stitch => is_crossed(stitch, part)) { max(64, widest * 5 / 2) } else { widest + 34 }
}

// A number sits at the middle of its stitch, or higher up if another stitch crosses it there.
fn label(swatch: Swatch, step: Step, part: Set<Stitch>) -> Html {
  stitch = step.stitch()
  along = swatch.scale * (if is_crossed(stitch, part) { 28 } else { 50 }) / 100
  x = swatch.x(stitch.first) + stitch.slant.dx * along
  y = swatch.y(stitch.first) + stitch.slant.dy * along
  svg.tag(x, y, step.number, color(step.leg))
}

fn thread(swatch: Swatch, pass: Pass) -> Html {
  "<path d='M{swatch.x(pass.from)} {swatch.y(pass.from)}L{swatch.x(pass.to)} {swatch.y(pass.to)}'/>"
}

fn arrowhead(swatch: Swatch, pass: Pass) -> Html {
  degrees = F64(pass.to.y - pass.from.y).atan2(F64(pass.to.x - pass.from.x)).to_degrees()
  place = "translate({swatch.x(pass.to)} {swatch.y(pass.to)})rotate({degrees.to_fixed(0)})"
  "<path d='M-4 0l-10 4v-8z' stroke='none' transform='{place}'/>"
}

// Draws `steps`, over the stitches that already show on the front.
fn panel(swatch: Swatch, journey: Journey, before: [Step], steps: [Step]) -> Html {
  part = Set.of(journey.part)
  sewn = before.filter(step => step.pass.side == :front).map(step => step.stitch())
  var backs = List<Html>(), fronts = List<Html>()
  for step in steps {
    ink = color(step.leg)
    line = thread(swatch, step.pass)
    match step.pass.side {
      :back => backs.push("<g class='back' stroke='{ink}'>{line}</g>\n")
      :front => {
        marks = [line, arrowhead(swatch, step.pass), label(swatch, step, part)]
        fronts.push("<g class='front' stroke='{ink}' fill='{ink}'>{Html.join(marks)}</g>\n")
      }
    }
  }

  """
    {swatch.fabric()}{swatch.rulers()}{swatch.lines(sewn, "#cbc6bb", 5)}
    <g stroke-width="1.5" stroke-dasharray="2 5">
    {backs}</g>
    <g stroke-width="2.5">
    {fronts}</g>
    {ring(swatch.x(journey.start()), swatch.y(journey.start()))}
    """
}

fn ring(x: Int, y: Int) -> Html {
  "<circle cx='{x}' cy='{y}' r='6' fill='white' stroke='#1c1a17' stroke-width='2.5'/>"
}

const directions = "Come up at the tail of each arrow in turn, and go down at its tip. Finish on the back, at the ring."

fn key() -> Html {
  """
    <g font-size="13" stroke-width="2.5">
    <path d="M28 80h26" stroke="{color(:out)}"/><text x="62" y="84">main line</text>
    <path d="M198 80h26" stroke="{color(:branch)}"/><text x="232" y="84">side branch, there and back</text>
    <path d="M438 80h26" stroke="{color(:home)}"/><text x="472" y="84">filling the gaps</text>
    {ring(41, 102)}<text x="62" y="106">start and finish</text>
    <path d="M198 102h26" stroke="#1c1a17" stroke-width="1.5" stroke-dasharray="2 5"/><text x="232" y="106">thread on the back</text>
    <path d="M438 102h26" stroke="#cbc6bb" stroke-width="5"/><text x="472" y="106">already sewn</text>
    </g>

    """
}

// `index` is the journey's position in the plan.
pub fn draw(index: Int, journey: Journey) -> Text {
  swatch = Swatch.around(journey.part, scale_for(Set.of(journey.part)))
  steps = steps_of(journey)
  turn = steps.find_where(step => step.leg == :home) else panic("a journey comes home")
  way_out = panel(swatch, journey, before: [], steps: steps[..turn])
  way_home = panel(swatch, journey, before: steps[..turn], steps: steps[turn..])

  // The second panel goes beside the first, or below it if that makes a squarer page.
  top = 146
  panel_width = max(swatch.width(), svg.text_width / 2)
  is_stacked = swatch.width() > max(swatch.height() * 3 / 2, svg.text_width / 2)
  (home_x, home_y) = if is_stacked { (0, top + swatch.height() + 30) } else { (panel_width, top) }

  title = summary.journey_line(index, journey)
  svg.document(title, max(home_x + panel_width, svg.text_width), home_y + swatch.height(), [
    svg.heading(32, 20, title),
    svg.caption(directions),
    key(),
    svg.placed(0, top, [svg.heading(-2, 15, "The way out"), way_out]),
    svg.placed(home_x, home_y, [svg.heading(-2, 15, "The way home"), way_home]),
  ])
}
