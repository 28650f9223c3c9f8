import cordic { Angle, Cordic, Overflow, Polar, Vector, eighth_turn, quarter_turn, zero_angle }
import random
import ./checks { has_no_spare_bits }
import ./reference
import ./samples { Bits }

fn has_good_bearing(trig: Cordic, x: Int, y: Int) -> Bool {
  found = trig.atan2(y, x)
  if x == 0 and y == 0 { return found == zero_angle }

  has_no_spare_bits(trig, found, least_bits: 3)
    and reference.bearing_error(x, y, trig.bits(), found.units) < 1.0
}

// Whether a length is as promised, or else refused because it might really be too large.
fn has_good_length(trig: Cordic, x: Int, y: Int) -> Bool {
  found = trig.length(Vector { x, y }) catch _ {
    return reference.may_overflow(reference.length(x, y), x, y, trig.bits())
  }

  found >= max(i128(x).abs(), i128(y).abs())
    and reference.length_error(x, y, trig.bits(), found) < 1.0
}

// Whether `to_polar` gives what `length` and `atan2` do, and is refused only if `length` is.
fn has_matching_polar(trig: Cordic, x: Int, y: Int) -> Bool {
  vector = Vector { x, y }
  length = trig.length(vector) catch _ { return trig.to_polar(vector) fails Overflow {} }
  trig.to_polar(vector) == Polar { length, angle: trig.atan2(y, x) }
}

fn is_measured_well(trig: Cordic, x: Int, y: Int) -> Bool {
  has_good_bearing(trig, x, y) and has_good_length(trig, x, y) and has_matching_polar(trig, x, y)
}

test "a vector goes to polar coordinates and back" {
  trig = Cordic.new(16)
  polar = trig.to_polar(Vector { x: -3000, y: 4000 })
  expect polar.length == 5000 and polar.angle.to_count(3600) == 1269
  expect trig.from_polar(polar) == Vector { x: -3000, y: 4000 }
}

test "vectors of every size are measured as promised at every accuracy" {
  trig = Cordic.new(each(1..=52))
  var rng = random.new(trig.bits())
  for _ in 0..100 {
    (x, y) = samples.coordinates(edit rng)
    expect is_measured_well(trig, x, y)
  }
}

test "any vector is measured as promised" (bits: Bits, long: (Int, Int), short: (i32, i32)) {
  trig = Cordic.new(bits)
  expect is_measured_well(trig, long.0, long.1)
  expect is_measured_well(trig, short.0, short.1)
}

test "a long vector is measured as promised at a high accuracy" {
  expect is_measured_well(Cordic.new(each(41..=52)), -47_888_031_934_483, -18_631_205_222_358)
}

test "the largest and smallest vectors are measured as promised" {
  trig = Cordic.new(each(1, 2, 16, 52))
  (x, y) = (each(samples.extremes), each(samples.extremes))
  expect is_measured_well(trig, x, y)
}

test "the axes and the diagonals have exact bearings" {
  trig = Cordic.new(each(1, 2, 3, 16, 52))
  n = each(1, 77, Int.max_value())
  for eighths, (x, y) in [(n, 0), (n, n), (0, n), (-n, n), (-n, 0), (-n, -n), (0, -n), (n, -n)] {
    expect trig.atan2(y, x) == Angle.from_count(eighths, 8)
    if x == 0 or y == 0 { expect trig.length(Vector { x, y }) == n }
  }
}

test "at 2 bits, the diagonal stays exact and its neighbors go to the axes" {
  trig = Cordic.new(2)
  expect trig.atan2(4, 5) == zero_angle
  expect trig.atan2(5, 5) == eighth_turn
  expect trig.atan2(6, 5) == quarter_turn
}

test "mirrored bearings give mirrored counts" {
  trig = Cordic.new(16)
  (left, right) = (trig.atan2(3, 4), trig.atan2(-3, 4))
  expect left.to_signed_count(4096) == 420 and right.to_signed_count(4096) == -420
  expect right.to_count(4096) == 3676
}

test "the zero vector has no length, and a bearing of zero" {
  expect Cordic.new(16).to_polar(Vector { x: 0, y: 0 }) == Polar { length: 0, angle: zero_angle }
}

test "a vector just off an axis is as long as its larger coordinate" {
  (bits, x, y, length) = each(
    (16, 250_000, 100, 250_000),
    (16, -100, -250_000, 250_000),
    (12, 30_000, 1, 30_000),
    (8, 4089, -58, 4089),
    (16, Int.max_value(), 1, Int.max_value()),
  )

  (trig, vector) = (Cordic.new(bits), Vector { x, y })
  expect trig.length(vector) == length and trig.to_polar(vector).length == length
}

test "a vector's own length is accepted as its hypotenuse" {
  trig = Cordic.new(16)
  polar = trig.to_polar(Vector { x: 250_000, y: 100 })
  expect trig.acos_ratio(250_000, polar.length) == zero_angle
  expect polar.angle == Angle.from_count(4, 65_536)
}

test "a length that's beyond both coordinates isn't raised, even if it's a little short" {
  trig = Cordic.new(16)
  expect trig.length(Vector { x: 3000, y: 4000 }) == 5000
  expect trig.length(Vector { x: 1_000_000, y: 1_000_000 }) == 1_414_212
}

test "a length that doesn't fit is refused" {
  (x, y) = each((Int.min_value(), 0), (Int.min_value(), 1), (Int.max_value(), Int.max_value()))
  (trig, vector) = (Cordic.new(16), Vector { x, y })
  expect trig.length(vector) fails Overflow {}
  expect trig.to_polar(vector) fails Overflow {}
}

test "whether a length that's just too large is refused depends on the accuracy" {
  vector = Vector { x: Int.max_value(), y: 1 << 40 }
  expect Cordic.new(16).length(vector) == Int.max_value()
  expect Cordic.new(52).length(vector) fails Overflow {}
}

test "an arctangent is as promised for any tangent" (bits: Bits, tangent: Int) {
  expect reference.bearing_error(1 << bits, tangent, bits, Cordic.new(bits).atan(tangent).units)
    < 1.0
}

test "an arctangent is from -90° to 90°, and negating the tangent negates it" {
  trig = Cordic.new(each(1..=52))
  var rng = random.new(trig.bits())
  for shift in 1..64 {
    tangent = Int(rng.next() >> shift)
    expect trig.atan(tangent).units <= quarter_turn.units
    expect trig.atan(-tangent) == trig.atan(tangent).negated()
  }
}

test "the arctangent of one is 45°, and of the largest tangent a quarter turn" {
  trig = Cordic.new(16)
  expect trig.atan(trig.one()) == eighth_turn
  expect trig.atan(Int.min_value()) == quarter_turn.negated()
}
