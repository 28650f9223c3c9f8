import cordic { Angle, Cordic, Polar, Vector, eighth_turn, quarter_turn }
import random
import ./samples { Bits }

// Each of these is none where it would negate the lowest Int.
fn mirrored(v: Vector) -> Vector? { Vector { x: v.x, y: try Int.of(-i128(v.y)) } }
fn quarter_on(v: Vector) -> Vector? { Vector { x: try Int.of(-i128(v.y)), y: v.x } }
fn quarter_back(v: Vector) -> Vector? { Vector { x: v.y, y: try Int.of(-i128(v.x)) } }

fn answer(trig: Cordic, vector: Vector, angle: Angle) -> Vector? {
  trig.rotate(vector, angle) catch _ { return none }
}

// Whether each image of an answered call gives the answer's image, or is refused if it has none.
fn is_turned_evenly(trig: Cordic, vector: Vector, angle: Angle) -> Bool {
  found = answer(trig, vector, angle) else return true
  images: List<(Vector?, Angle, Vector?)> = [
    (mirrored(vector), angle.negated(), mirrored(found)),
    (vector, angle.plus(quarter_turn), quarter_on(found)),
    (vector, angle.minus(quarter_turn), quarter_back(found)),
    (quarter_on(vector), angle, quarter_on(found)),
    (quarter_back(vector), angle, quarter_back(found)),
  ]

  for (image, turn, expected) in images {
    if image is some(asked) and answer(trig, asked, turn) != expected { return false }
  }

  true
}

test "a turn's images give its answer's images" {
  (trig, vector) = (Cordic.new(16), Vector { x: 300_000, y: 400_000 })
  angle = Angle.from_degrees(20)
  Vector { x: p, y: q } = trig.rotate(vector, angle)
  expect 145_092 <= p <= 145_107 and 478_475 <= q <= 478_491
  expect trig.rotate(vector, Angle.from_degrees(110)) == Vector { x: -q, y: p }
  expect trig.rotate(Vector { x: -400_000, y: 300_000 }, angle) == Vector { x: -q, y: p }
  expect trig.rotate(Vector { x: 300_000, y: -400_000 }, Angle.from_degrees(-20))
    == Vector { x: p, y: -q }
}

test "polar coordinates on a diagonal are placed exactly on it" {
  trig = Cordic.new(16)
  n = trig.from_polar(Polar { length: 1_000_000, angle: eighth_turn }).x
  expect 707_092 <= n <= 707_122
  for (degrees, x, y) in [(45, n, n), (-45, n, -n), (135, -n, n), (225, -n, -n)] {
    expect trig.from_polar(Polar { length: 1_000_000, angle: Angle.from_degrees(degrees) })
      == Vector { x, y }
  }

  expect trig.from_polar(Polar { length: -1_000_000, angle: eighth_turn })
    == Vector { x: -n, y: -n }
}

test "an eighth of a turn takes a diagonal exactly to an axis" {
  found = Cordic.new(16).rotate(Vector { x: 1_000_000, y: 1_000_000 }, eighth_turn)
  expect found.x == 0 and 1_414_192 <= found.y <= 1_414_235
}

test "a wave adds up to nothing over a turn" {
  trig = Cordic.new(12)
  var x_total = 0, y_total = 0
  for k in 0..4096 {
    found = trig.from_polar(Polar { length: 32_767, angle: Angle.from_count(k, 4096) })
    x_total += found.x
    y_total += found.y
  }

  expect x_total == 0 and y_total == 0
}

test "vectors of every size are turned evenly at every accuracy" {
  trig = Cordic.new(each(1..=52))
  var rng = random.new(trig.bits())
  for _ in 0..300 {
    (x, y) = samples.coordinates(edit rng)
    expect is_turned_evenly(trig, Vector { x, y }, Angle { units: samples.angle_units(edit rng) })
  }
}

test "any vector is turned evenly" (bits: Bits, vector: Vector, angle: Angle) {
  expect is_turned_evenly(Cordic.new(bits), vector, angle)
}

// These include the axes and the diagonals.
test "the largest and smallest vectors are turned evenly, at and next to each multiple of 45°" {
  trig = Cordic.new(each(1, 16, 52))
  vector = Vector { x: each(samples.extremes), y: each(samples.extremes) }
  for eighths in 0..8 {
    for offset in [0, 1, -1, 1 << 40, -(1 << 40)] {
      angle = Angle.from_count(eighths, 8).plus(Angle { units: u64.wrap(offset) })
      expect is_turned_evenly(trig, vector, angle)
    }
  }
}

// A vector of this size is doubled to fill the registers, so half of its answers are ties.
test "ties round evenly" {
  trig = Cordic.new(each(1..=52))
  vector = Vector { x: 1 << (trig.bits() + trig.guard_bits() - 2), y: 5 }
  for degrees in 1..30 {
    expect is_turned_evenly(trig, vector, Angle.from_degrees(degrees))
  }
}
