import ./grid { Slant }

fn some_stitches(straight: Int, diagonal: Int) -> List<Stitch> {
  first = Hole { x: 0, y: 0 }
  List.filled(straight, Stitch { first, slant: :down })
    + List.filled(diagonal, Stitch { first, slant: :down_left })
}

test "a length that's a whole number isn't rounded up" {
  gauge = Gauge { count: 14, spare: 0 }
  expect gauge.length(some_stitches(350, 0)) == 127
  expect gauge.length(some_stitches(351, 0)) == 128
}

test "a stitch is as long whichever way it leans" {
  (slant, cm): (Slant, Int) = each((:across, 21), (:down, 21), (:down_right, 23), (:down_left, 23))
  expect Gauge { count: 1, spare: 15 }.length([Stitch { first: Hole { x: 1, y: 1 }, slant }]) == cm
}

test "a length is less than a centimeter over what floats make it" (
  gauge: Gauge,
  straight: u8,
  diagonal: u8,
) {
  squares = F64(straight) + F64(diagonal) * F64(2).sqrt()
  cm = 2.0 * squares * 2.54 / F64(gauge.count) + F64(gauge.spare)
  over = F64(gauge.length(some_stitches(straight, diagonal))) - cm
  expect -0.000_000_001 < over < 0.999_999_999
}

test "the most stitches that a region can hold have a length" {
  expect Gauge { count: 1, spare: 100 }.length(some_stitches(1_500_001, 1_000_000)) == 14_804_310
}

test "stitches fit a thread of just their length, and no shorter" (
  gauge: Gauge,
  straight: u8,
  diagonal: u8,
) {
  stitches = some_stitches(straight, Int(diagonal) + 1)
  cm = gauge.length(stitches)
  expect Thread(gauge, cm).fits(stitches)
  shorter = ThreadLength.of(cm - 1) else return
  expect not (Thread(gauge, shorter).fits(stitches) catch TooShort(_) { false })
}

test "a thread has to be long enough for one diagonal stitch" {
  expect Thread(Gauge { count: 6, spare: 15 }, 16) fails TooShort { shortest: 17 }
  expect Thread(Gauge { count: 1, spare: 100 }, 1) fails TooShort { shortest: 108 }
  expect Thread(Gauge { count: 100, spare: 0 }, 1).fits(some_stitches(19, 0))
}
