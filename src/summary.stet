// The list of journeys and dropped parts that the command prints.
import ./parts { Part }
import ./plan { Journey, Plan }
import ./thread { Gauge }

fn stitches(count: Int) -> Text { count.with_noun("stitch", "stitches") }

fn centimeters(length: Int) -> Text { "{length.with_commas()} cm" }

pub fn totals(plan: Plan) -> Text {
  sewn = stitches(plan.journeys.sum(journey => journey.part.size))
  journeys = plan.journeys.size.with_noun("journey", "journeys")
  "{sewn} in {journeys}, {plan.dropped.size.with_noun("part", "parts")} dropped"
}

// `index` counts from 0, and the journey's number from 1.
pub fn journey_line(index: Int, journey: Journey, gauge: Gauge?) -> Text {
  var line = "Journey {index + 1}: {stitches(journey.part.size)}, from hole {journey.start()}"
  if gauge is some(known) { line.add(", {centimeters(known.length(journey.part))}") }
  line
}

// One of its stitches is enough to find a part by.
fn dropped_line(part: Part) -> Text { "Dropped: {stitches(part.size)} at {part[0]}" }

pub fn text(plan: Plan, gauge: Gauge?) -> Text {
  var lines = "{totals(plan)}\n"
  if gauge is some(known) {
    lines.add("Thread: {centimeters(plan.journeys.sum(journey => known.length(journey.part)))}\n")
  }

  for index, journey in plan.journeys { lines.add("{journey_line(index, journey, gauge)}\n") }
  for part in plan.dropped { lines.add("{dropped_line(part)}\n") }
  lines
}
