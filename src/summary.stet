// The list of journeys and dropped parts that the command prints.
import ./parts { Part }
import ./plan { Entry, Plan }
import ./thread { Gauge }

fn stitches(count: Int) -> Text { count.with_noun("stitch", "stitches") }

fn centimeters(length: Int) -> Text { "{length.with_commas()} cm" }

pub fn totals(plan: Plan) -> Text {
  sewn = stitches(plan.kept.sum(kept => kept.part.size))
  journeys = plan.kept.sum(kept => kept.journeys.size).with_noun("journey", "journeys")
  "{sewn} in {journeys}, {plan.dropped.size.with_noun("part", "parts")} dropped"
}

pub fn journey_line(entry: Entry, gauge: Gauge?) -> Text {
  Entry { number, piece, pieces, journey } = entry
  var line = "Journey {number}: {stitches(journey.part.size)}, from hole {journey.start()}"
  if gauge is some(known) { line.add(", {centimeters(known.length(journey.part))}") }
  if pieces > 1 {
    line.add(", piece {piece.with_commas()} of {pieces.with_commas()}")
  }

  line
}

// One of its stitches is enough to find a part by.
fn dropped_line(part: Part) -> Text { "Dropped: {stitches(part.size)} at {part[0]}" }

pub fn text(plan: Plan, gauge: Gauge?) -> Text {
  entries = plan.entries()
  var lines = "{totals(plan)}\n"
  if gauge is some(known) {
    lines.add("Thread: {centimeters(entries.sum(entry => known.length(entry.journey.part)))}\n")
  }

  for entry in entries { lines.add("{journey_line(entry, gauge)}\n") }
  for part in plan.dropped { lines.add("{dropped_line(part)}\n") }
  lines
}
