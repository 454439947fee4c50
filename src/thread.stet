// How much thread stitches take. Lengths are in centimeters, and are worked out in whole numbers.
import ./grid { Hole, Stitch }

pub type Count = Int where 1 <= it <= 100, "has to be from 1 to 100"
pub type Spare = Int where 0 <= it <= 100, "has to be from 0 to 100"
pub type ThreadLength = Int where 1 <= it <= 10_000, "has to be from 1 to 10,000"

// The fabric has `count` squares to the inch, and each thread needs `spare` for its ends and for
// the fabric's thickness.
pub data Gauge { count: Count, spare: Spare }

pub data Tally { straight: Size = 0, diagonal: Size = 0 }

pub fn Tally.of(stitches: [Stitch]) -> Tally {
  claim result.counts(stitches)

  diagonal = stitches.count(stitch => stitch.is_diagonal())
  Tally { straight: stitches.size - diagonal, diagonal }
}

pub fn Tally.size(self) -> Int { @straight + @diagonal }

pub spec fn Tally.counts(self, stitches: [Stitch]) -> Bool {
  @diagonal == diagonals(stitches) and @straight + @diagonal == stitches.size
}

spec fn diagonals(stitches: [Stitch]) -> Int {
  stitches.count(stitch => stitch.slant.dx != 0 and stitch.slant.dy != 0)
}

// This says that 2 × (straight + diagonal × √2) × 2.54 / count + spare <= cm. It's multiplied by
// 100 × count to clear the fractions, and squared to clear the root.
pub spec fn Gauge.covers(self, cm: Int, straight: Int, diagonal: Int) -> Bool {
  left = 100 * @count * (cm - @spare) - 2 * 254 * straight
  left >= 0 and left * left >= 2 * (2 * 254 * diagonal) * (2 * 254 * diagonal)
}

// A thread of this length sews the stitches on both sides, and still has its spare.
pub spec fn Gauge.is_enough(self, cm: Int, stitches: [Stitch]) -> Bool {
  @covers(cm, stitches.size - diagonals(stitches), diagonals(stitches))
}

// Both sides of a straight stitch take 5.08 / count centimeters, which is 127 / (25 × count). So
// the code measures in units of which that stitch takes 127.
const units_per_stitch = 127

fn Gauge.units_per_cm(self) -> Int { 25 * @count }

// Returns the length of a journey that sews these stitches.
pub fn Gauge.length(self, stitches: [Stitch]) -> Int {
  claim @is_enough(result, stitches) and not @is_enough(result - 1, stitches)

  tally = Tally.of(stitches)
  side = units_per_stitch * tally.diagonal
  slanted = root_rounded_up(2 * side * side)
  cm = (units_per_stitch * tally.straight + slanted).ceil_div(@units_per_cm()) + @spare
  proof rounding_loses_nothing(self, cm, tally, slanted)
  proof rounding_loses_nothing(self, cm - 1, tally, slanted)
  cm
}

// A thread is a whole number of units long, so it does no harm to round the diagonals up to one.
proof fn rounding_loses_nothing(gauge: Gauge, cm: Int, tally: Tally, slanted: Int) {
  spec side = units_per_stitch * tally.diagonal
  spec left = 25 * gauge.count * (cm - gauge.spare) - units_per_stitch * tally.straight

  require slanted >= 0 and slanted * slanted >= 2 * side * side
  require slanted == 0 or (slanted - 1) * (slanted - 1) < 2 * side * side

  claim gauge.covers(cm, tally.straight, tally.diagonal) == (left >= slanted)
}

fn root_rounded_up(square: Int) -> Int {
  require square >= 0
  claim result >= 0 and result * result >= square
  claim result == 0 or (result - 1) * (result - 1) < square

  root = square.isqrt()
  if root * root == square { root } else { root + 1 }
}

// The longest thread that the stitcher will cut. Any one stitch fits it.
pub type Thread { pub readonly gauge: Gauge, pub readonly cm: ThreadLength }
  claim @gauge.covers(@cm, 0, 1) and @gauge.covers(@cm, 1, 0)

pub data TooShort { shortest: Int }

pub fn Thread.new(gauge: Gauge, cm: ThreadLength) -> Thread {
  claim succeeds == gauge.covers(cm, 0, 1)
  claim if succeeds { result.gauge == gauge and result.cm == cm }

  shortest = gauge.length([Stitch { first: Hole { x: 0, y: 0 }, slant: :down_right }])
  proof longer_covers_too(gauge, cm, shortest - 1, 0, 1)
  proof longer_covers_too(gauge, shortest, cm, 0, 1)
  if cm < shortest { fail TooShort { shortest } }
  Thread { gauge, cm }
}

// So a length that's enough, when a centimeter less isn't, is the shortest that is.
proof fn longer_covers_too(gauge: Gauge, cm: Int, longer: Int, straight: Int, diagonal: Int) {
  claim if cm <= longer and gauge.covers(cm, straight, diagonal) {
    gauge.covers(longer, straight, diagonal)
  }
}

pub spec fn Thread.is_enough(self, stitches: [Stitch]) -> Bool { @gauge.is_enough(@cm, stitches) }

// Adds up two tallies, or returns none if they don't fit the thread together.
pub fn Thread.add(self, one: Tally, other: Tally) -> Tally? {
  claim never panics
  claim (result is not none)
    == @gauge.covers(@cm, one.straight + other.straight, one.diagonal + other.diagonal)
  claim if result is some(sum) {
    sum.straight == one.straight + other.straight and sum.diagonal == one.diagonal + other.diagonal
  }

  straight = one.straight + other.straight
  diagonal = one.diagonal + other.diagonal
  left = @gauge.units_per_cm() * (@cm - @gauge.spare) - i128(straight) * units_per_stitch
  side = i128(diagonal) * units_per_stitch
  prove @gauge.covers(@cm, straight, diagonal) == (left >= 0 and left * left >= 2 * side * side)
  proof squares_keep_order(left, side)

  // The first test keeps the squares from overflowing.
  if side > left or 2 * side * side > left * left { return none }
  Tally { straight, diagonal }
}

proof fn squares_keep_order(low: Int, high: Int) {
  claim if 0 <= low < high { low * low < high * high }
}

pub fn Thread.fits(self, stitches: [Stitch]) -> Bool {
  claim result == @is_enough(stitches)

  @add(Tally {}, Tally.of(stitches)) is not none
}

// Returns about how much of the thread the tally takes, where 1 is all but the spare. Only `add` is
// exact enough to say what fits.
pub fn Thread.share(self, tally: Tally) -> F64 {
  squares = F64(tally.straight) + F64(tally.diagonal) * F64(2).sqrt()
  squares * F64(units_per_stitch) / F64(@gauge.units_per_cm() * (@cm - @gauge.spare))
}
