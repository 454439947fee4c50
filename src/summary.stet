// The list of journeys and dropped parts that the command prints.
import ./parts { Part }
import ./plan { Journey, Plan }

fn stitches(count: Int) -> Text { count.with_noun("stitch", "stitches") }

pub fn totals(plan: Plan) -> Text {
  sewn = stitches(plan.journeys.sum(journey => journey.part.size))
  journeys = plan.journeys.size.with_noun("journey", "journeys")
  "{sewn} in {journeys}, {plan.dropped.size.with_noun("part", "parts")} dropped"
}

// `index` counts from 0, and the journey's number from 1.
pub fn journey_line(index: Int, journey: Journey) -> Text {
  "Journey {index + 1}: {stitches(journey.part.size)}, from hole {journey.start()}"
}

// One of its stitches is enough to find a part by.
fn dropped_line(part: Part) -> Text { "Dropped: {stitches(part.size)} at {part[0]}" }

pub fn text(plan: Plan) -> Text {
  var lines = "{totals(plan)}\n"
  for index, journey in plan.journeys { lines.add("{journey_line(index, journey)}\n") }
  for part in plan.dropped { lines.add("{dropped_line(part)}\n") }
  lines
}
