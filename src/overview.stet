// Pictures of the whole region.
import ./grid { Hole }
import ./plan { Plan }
import ./region { Region }
import ./svg { Swatch }

fn swatch_for(region: Region, scale: Int) -> Swatch {
  Swatch { from: Hole { x: 0, y: 0 }, to: Hole { x: region.width, y: region.height }, scale }
}

// Draws the finished work, which looks the same from the back, but mirrored.
pub fn pattern(region: Region, plan: Plan) -> Text {
  stitches = plan.journeys.flat_map(journey => journey.part)
  swatch = swatch_for(region, 16)
  body = [swatch.fabric(), swatch.lines(stitches, "#1c1a17", 2)]
  svg.document("Blackwork pattern", swatch.width(), swatch.height(), body)
}
