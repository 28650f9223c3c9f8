import cordic { Angle, Cordic, Overflow, Polar, Vector }
import cordic { eighth_turn, half_turn, quarter_turn, zero_angle }
import random
import ./reference
import ./samples { Bits }

// Whether a call turns a vector as promised, or else refuses because it might really be too large.
fn is_good_turn(
  bits: Int,
  vector: Vector,
  angle: Angle,
  call: fn() -> Vector fails Overflow,
) -> Bool {
  found = call() catch _ {
    (x, y) = reference.rotated(vector.x, vector.y, angle.units)
    return reference.may_overflow(max(x.abs(), y.abs()), vector.x, vector.y, bits)
  }

  reference.rotation_error(vector.x, vector.y, angle.units, bits, (found.x, found.y)) < 1.0
}

fn is_turned_well(trig: Cordic, vector: Vector, angle: Angle) -> Bool {
  is_good_turn(trig.bits(), vector, angle, () => trig.rotate(vector, angle))
}

fn is_placed_well(trig: Cordic, length: Int, angle: Angle) -> Bool {
  along_axis = Vector { x: length, y: 0 }
  is_good_turn(trig.bits(), along_axis, angle, () => trig.from_polar(Polar { length, angle }))
}

test "a vector turns counterclockwise" {
  trig = Cordic.new(16)
  expect trig.rotate(Vector { x: 1000, y: 0 }, Angle.from_degrees(30)) == Vector { x: 866, y: 500 }
  expect trig.rotate(Vector { x: 1, y: 1 }, Angle.from_degrees(-135)) == Vector { x: 0, y: -1 }
  expect trig.rotate(Vector { x: 0, y: 0 }, Angle.from_degrees(17)) == Vector { x: 0, y: 0 }
}

test "vectors of every size are turned as promised at every accuracy" {
  trig = Cordic.new(each(1..=52))
  var rng = random.new(trig.bits())
  for _ in 0..100 {
    (x, y) = samples.coordinates(edit rng)
    expect is_turned_well(trig, Vector { x, y }, Angle { units: samples.angle_units(edit rng) })
  }
}

test "any vector is turned as promised" (bits: Bits, vector: Vector, angle: Angle) {
  expect is_turned_well(Cordic.new(bits), vector, angle)
}

test "the largest and smallest vectors are turned as promised" {
  trig = Cordic.new(each(1, 16, 52))
  vector = Vector { x: each(samples.extremes), y: each(samples.extremes) }
  for degrees in [0, 1, 45, 90, 100, 180, 225, 270, 359] {
    expect is_turned_well(trig, vector, Angle.from_degrees(degrees))
  }
}

test "a very small turn can go the wrong way" {
  found = Cordic.new(8).rotate(Vector { x: 1_000_000, y: 0 }, Angle.from_count(1, 65_536))
  expect found == Vector { x: 1_000_000, y: -288 }
}

test "a vector that's off the axes can get a coordinate that's a little over its length" {
  found = Cordic.new(8).rotate(Vector { x: 19_660, y: 26_213 }, Angle.from_count(55_796, 65_536))
  expect found == Vector { x: 32_773, y: -179 }
}

test "a negative length points the opposite way" {
  polar = Polar { length: -1000, angle: Angle.from_degrees(30) }
  expect Cordic.new(16).from_polar(polar) == Vector { x: -866, y: -500 }
}

test "polar coordinates of every size are placed as promised at every accuracy" {
  trig = Cordic.new(each(1..=52))
  var rng = random.new(trig.bits())
  for _ in 0..50 {
    (length, _) = samples.coordinates(edit rng)
    expect is_placed_well(trig, length, Angle { units: samples.angle_units(edit rng) })
  }
}

test "any polar coordinates are placed as promised" (bits: Bits, length: Int, angle: Angle) {
  expect is_placed_well(Cordic.new(bits), length, angle)
}

test "the largest and smallest lengths are placed as promised" {
  (trig, length) = (Cordic.new(each(1, 16, 52)), each(samples.extremes))
  for degrees in [0, 1, 45, 90, 100, 180, 225, 270, 359] {
    expect is_placed_well(trig, length, Angle.from_degrees(degrees))
  }
}

// Whether neither coordinate is beyond the length, and only the lowest Int is refused.
fn is_within_amplitude(trig: Cordic, length: Int, angle: Angle) -> Bool {
  found = trig.from_polar(Polar { length, angle }) catch _ { return length == Int.min_value() }
  max(i128(found.x).abs(), i128(found.y).abs()) <= i128(length).abs()
}

test "a wave for a 16-bit register stays in it" {
  trig = Cordic.new(8)
  for k in 0..4096 {
    expect is_within_amplitude(trig, 32_767, Angle.from_count(k, 4096))
  }
}

test "a vector on an axis stays in a 16-bit register that its length fits" {
  trig = Cordic.new(8)
  for k in 0..4096 {
    found = trig.rotate(Vector { x: 0, y: -32_767 }, Angle.from_count(k, 4096))
    expect found.x.abs() <= 32_767 and found.y.abs() <= 32_767
  }
}

test "waves of every size stay within their amplitude at every accuracy" {
  trig = Cordic.new(each(1..=52))
  var rng = random.new(trig.bits())
  for _ in 0..100 {
    (length, _) = samples.coordinates(edit rng)
    angle = Angle { units: samples.angle_units(edit rng) }
    expect is_within_amplitude(trig, length, angle)
    for extreme in samples.extremes { expect is_within_amplitude(trig, extreme, angle) }
  }
}

test "the largest length is placed just off an axis" {
  polar = Polar { length: Int.max_value(), angle: Angle { units: 1 << 40 } }
  expect Cordic.new(16).from_polar(polar).x >= 9_223_231_299_365_773_665
}

test "the lowest length is placed, unless it has to be negated" {
  (trig, length) = (Cordic.new(16), Int.min_value())
  expect trig.from_polar(Polar { length, angle: zero_angle }) == Vector { x: length, y: 0 }
  expect trig.from_polar(Polar { length, angle: half_turn }) fails Overflow {}
}

test "the low bits of a bearing count" {
  angle = Angle { units: u64.wrap(-103_460_906_183_868_182) }
  expect is_placed_well(Cordic.new(each(22..=52)), -11_532_564_365_537, angle)
}

test "quarter turns are exact, even with one good bit" {
  trig = Cordic.new(1)
  (x, y) = (Int.max_value(), -12_345)
  expect trig.rotate(Vector { x, y }, zero_angle) == Vector { x, y }
  expect trig.rotate(Vector { x, y }, quarter_turn) == Vector { x: -y, y: x }
  expect trig.rotate(Vector { x, y }, half_turn) == Vector { x: -x, y: -y }
  expect trig.rotate(Vector { x, y }, quarter_turn.negated()) == Vector { x: y, y: -x }
}

test "the lowest Int is turned exactly wherever the result fits" {
  (trig, lowest) = (Cordic.new(each(1, 16, 52)), Int.min_value())
  expect trig.rotate(Vector { x: lowest, y: lowest }, zero_angle) == Vector { x: lowest, y: lowest }
  expect trig.rotate(Vector { x: lowest, y: 5 }, quarter_turn) == Vector { x: -5, y: lowest }
  expect trig.rotate(Vector { x: 5, y: lowest }, quarter_turn.negated())
    == Vector { x: lowest, y: -5 }
}

test "polar coordinates on an axis are placed exactly" {
  (trig, length) = (Cordic.new(each(1, 16, 52)), each(1000, -12_345, Int.max_value()))
  for quarters, (x, y) in [(length, 0), (0, length), (-length, 0), (0, -length)] {
    expect trig.from_polar(Polar { length, angle: Angle.from_count(quarters, 4) })
      == Vector { x, y }
  }
}

test "a count of quarter turns wraps, and a negative one turns clockwise" {
  vector = Vector { x: 3, y: 4 }
  expect vector.turned_by_quarters(1) == Vector { x: -4, y: 3 }
  expect vector.turned_by_quarters(-1) == Vector { x: 4, y: -3 }
  expect vector.turned_by_quarters(4) == vector
  expect vector.turned_by_quarters(Int.min_value()) == vector
  expect vector.turned_by_quarters(Int.max_value()) == Vector { x: 4, y: -3 }
}

test "a count of quarter turns is refused only where it would negate the lowest Int" {
  vector = Vector { x: Int.min_value(), y: 5 }
  expect vector.turned_by_quarters(0) == vector
  expect vector.turned_by_quarters(1) == Vector { x: -5, y: Int.min_value() }
  expect vector.turned_by_quarters(each(2, 3)) fails Overflow {}
}

// This is README.md's warning.
test "a vector grows out of a 16-bit register if each answer is turned again" {
  (trig, step) = (Cordic.new(15), Angle.from_degrees(1))
  var turned = Vector { x: 30_000, y: 0 }
  for _ in 1..68_518 {
    turned = trig.rotate(turned, step)
    expect i16.of(turned.x) is not none and i16.of(turned.y) is not none
  }

  expect trig.rotate(turned, step) == Vector { x: -7, y: 32_769 }
}

// This is README.md's recipe.
test "a vector that's turned by a running total keeps its length" {
  (trig, first) = (Cordic.new(15), Vector { x: 30_000, y: 0 })
  var total = zero_angle, turned = first
  for _ in 0..100_000 {
    total = total.plus(Angle.from_degrees(1))
    turned = trig.rotate(first, total)
    expect 29_999 * 29_999 < turned.x * turned.x + turned.y * turned.y < 30_001 * 30_001
  }

  expect turned == Vector { x: 5210, y: -29_544 }
}

test "a result that doesn't fit is refused" {
  trig = Cordic.new(16)
  corner = Vector { x: Int.max_value(), y: Int.max_value() }
  expect trig.rotate(corner, eighth_turn) fails Overflow {}
  expect trig.rotate(Vector { x: Int.min_value(), y: 0 }, half_turn) fails Overflow {}
}
