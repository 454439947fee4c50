// What a journey's diagram tells the stitcher, in holes and numbers. diagram.stet draws it.
//
// Only the passes on the front have numbers, so each stitch has just one. The back needs none,
// since it always leads from the tip of one arrow to the tail of the next.
import ./grid { Hole, Stitch }
import ./needle
import ./plan { Journey, Leg }

// A pass on the front.
pub data Arrow { number: Int, tail: Hole, tip: Hole, leg: Leg }

// A pass on the back.
pub data Dash { from: Hole, to: Hole, leg: Leg }

// `sewn` has the stitches that already show on the front when the panel begins.
pub data Panel { sewn: List<Stitch>, arrows: List<Arrow>, dashes: List<Dash> }

pub data Guide { way_out: Panel, way_home: Panel }

pub fn Arrow.stitch(self) -> Stitch {
  claim result.joins(@tail, @tip)

  Stitch.between(@tail, @tip) else panic("a journey has no jumps")
}

// Someone who has sewn the arrow at this position comes up next at this hole. After the last arrow,
// it's the hole where they began.
spec fn next_tail(arrows: [Arrow], index: Int) -> Hole {
  require 0 <= index < arrows.size

  arrows[if index + 1 < arrows.size { index + 1 } else { 0 }].tail
}

pub fn of(journey: Journey) -> Guide {
  spec arrows = result.way_out.arrows + result.way_home.arrows
  spec dashes = result.way_out.dashes + result.way_home.dashes

  claim never panics

  // The numbers run from 1 through both panels, and begin at the journey's start.
  claim every i, arrow in arrows { arrow.number == i + 1 }
  claim arrows.size > 0 and arrows[0].tail == journey.start()

  // The dashes show just where the thread goes on the back if the numbers are followed.
  claim dashes.size == arrows.size and every i, dash in dashes {
    dash.from == arrows[i].tip and dash.to == next_tail(arrows, i)
  }

  // So following them covers each of the part's stitches once on each side, and nothing else.
  claim every s: Stitch {
    arrows.count(arrow => s.joins(arrow.tail, arrow.tip)) == Int(journey.part.has(s))
  }

  claim every s: Stitch {
    dashes.count(dash => s.joins(dash.from, dash.to)) == Int(journey.part.has(s))
  }

  claim every arrow in arrows { arrow.tail.is_next_to(arrow.tip) }
  claim every dash in dashes { dash.from.is_next_to(dash.to) }

  // What's shown as already sewn is just what the earlier numbers sewed.
  claim result.way_out.sewn.is_empty()
  claim result.way_home.sewn.size == result.way_out.arrows.size
    and every i, arrow in result.way_out.arrows {
      result.way_home.sewn[i].joins(arrow.tail, arrow.tip)
    }

  passes = journey.passes
  legs = journey.legs()
  var fronts = List<Arrow>(), backs = List<Dash>()
  for i in 0..passes.size / 2 {
    invariant fronts.size == i and backs.size == i
    invariant every j, arrow in fronts {
      arrow.number == j + 1 and arrow.tail == passes[2 * j].from and arrow.tip == passes[2 * j].to
    }

    invariant every j, dash in backs {
      dash.from == passes[2 * j + 1].from and dash.to == passes[2 * j + 1].to
    }

    invariant every s: Stitch {
      fronts.count(arrow => s.joins(arrow.tail, arrow.tip))
        == needle.layers(passes[..2 * i], s, :front)
    }

    invariant every s: Stitch {
      backs.count(dash => s.joins(dash.from, dash.to)) == needle.layers(passes[..2 * i], s, :back)
    }

    front = passes[2 * i]
    back = passes[2 * i + 1]
    prove passes[..2 * i + 2] == passes[..2 * i] + [front] + [back]
    prove front.side == :front and back.side == :back
    fronts.push(Arrow { number: i + 1, tail: front.from, tip: front.to, leg: legs[2 * i] })
    backs.push(Dash { from: back.from, to: back.to, leg: legs[2 * i + 1] })
  }

  turn = legs.find(:home) else panic("a journey comes home")
  spec all_fronts = fronts
  spec all_backs = backs
  late_fronts = fronts.split_off((turn + 1) / 2)
  late_backs = backs.split_off(turn / 2)
  prove fronts + late_fronts == all_fronts and backs + late_backs == all_backs
  way_home = Panel {
    sewn: fronts.map(arrow => arrow.stitch()),
    arrows: late_fronts,
    dashes: late_backs,
  }

  Guide { way_out: Panel { sewn: [], arrows: fronts, dashes: backs }, way_home }
}
