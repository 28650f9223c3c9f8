import cordic { Angle, Cordic, InvalidTriangle, half_turn, quarter_turn, zero_angle }
import random
import ./checks { has_no_spare_bits }
import ./reference
import ./samples

const longest = Int.max_value()

fn marks(trig: Cordic, angle: Angle) -> Int { angle.to_signed_count(trig.one()) }

// Whether the arccosine is as accurate as promised, in the right quarter of the circle and without
// spare bits, and the arcsine and the negated side's angles follow from it exactly.
fn has_good_angles(trig: Cordic, side: Int, hypotenuse: Int) -> Bool {
  (asin, acos) = (trig.asin_ratio(side, hypotenuse), trig.acos_ratio(side, hypotenuse))
  reference.acos_error(side, hypotenuse, trig.bits(), acos.units) < 1.0
    and acos.units <= quarter_turn.units
    and has_no_spare_bits(trig, acos)
    and asin.plus(acos) == quarter_turn
    and trig.asin_ratio(-side, hypotenuse) == asin.negated()
    and trig.acos_ratio(-side, hypotenuse) == half_turn.minus(acos)
}

test "a side over a hypotenuse gives its angles" {
  trig = Cordic.new(16)
  expect marks(trig, trig.asin_ratio(3, 5)) == 6712 and marks(trig, trig.acos_ratio(3, 5)) == 9672
  expect trig.asin_ratio(-3, 5) == trig.asin_ratio(3, 5).negated()
  expect marks(trig, trig.acos_ratio(399_999, 400_000)) is 23 | 24
  expect trig.acos_ratio(-7, 7) == half_turn
}

test "the thinnest right triangle keeps its angle" {
  trig = Cordic.new(52)
  expect marks(trig, trig.acos_ratio(longest - 1, longest)) is 333_772 | 333_773
}

test "at 1 bit, only a side of zero gives a right angle" {
  trig = Cordic.new(1)
  expect trig.acos_ratio(1, 1000) == zero_angle
  expect trig.acos_ratio(0, 1000) == quarter_turn
  expect trig.acos_ratio(-1, 1000) == half_turn
}

test "the cosine next to one has the same angle as a ratio of longer sides" {
  trig = Cordic.new(16)
  expect trig.acos(65_535) == Angle.from_count(58, 65_536)
  expect trig.acos_ratio(65_535_000, 65_536_000) == Angle.from_count(58, 65_536)
}

test "every small right triangle has good angles at the low accuracies" {
  trig = Cordic.new(each(1..=8))
  for hypotenuse in 1..=24 {
    for side in 0..=hypotenuse { expect has_good_angles(trig, side, hypotenuse) }
  }
}

test "right triangles of any size and shape have good angles at every accuracy" {
  trig = Cordic.new(each(1..=52))
  var rng = random.new(trig.bits())
  for _ in 0..40 {
    hypotenuse = samples.length(edit rng)
    expect has_good_angles(trig, samples.up_to(hypotenuse, edit rng), hypotenuse)
  }

  expect has_good_angles(trig, 1, longest) and has_good_angles(trig, longest - 1, longest)
}

test "a side of zero or of the whole hypotenuse gives exact quarter turns" {
  (trig, n) = (Cordic.new(each(1..=52)), each(1, 7, longest))
  expect trig.asin_ratio(0, n) == zero_angle and trig.acos_ratio(0, n) == quarter_turn
  expect trig.asin_ratio(n, n) == quarter_turn and trig.acos_ratio(n, n) == zero_angle
  expect trig.asin_ratio(-n, n) == quarter_turn.negated() and trig.acos_ratio(-n, n) == half_turn
}

test "a hypotenuse of one() gives what asin and acos do" {
  trig = Cordic.new(each(1..=52))
  var rng = random.new(trig.bits())
  for _ in 0..200 {
    side = samples.up_to(2 * trig.one(), edit rng) - trig.one()
    expect trig.asin_ratio(side, trig.one()) == trig.asin(side)
    expect trig.acos_ratio(side, trig.one()) == trig.acos(side)
  }
}

fn has_good_remaining_side(trig: Cordic, side: Int, hypotenuse: Int) -> Bool {
  found = trig.remaining_side(side, hypotenuse)
  reference.remaining_side_error(side, hypotenuse, trig.bits(), found) < 1.0
    and 0 <= found <= hypotenuse
    and trig.remaining_side(-side, hypotenuse) == found
    and trig.remaining_side(0, hypotenuse) == hypotenuse
}

test "a side and a hypotenuse give the remaining side" {
  trig = Cordic.new(16)
  expect trig.remaining_side(3, 5) == 4 and trig.remaining_side(-3, 5) == 4
  expect trig.remaining_side(399_999, 400_000) == 894
  expect trig.remaining_side(7, 7) == 0
  expect trig.remaining_side(0, longest) == longest
  expect Cordic.new(52).remaining_side(longest - 1, longest) == 4_294_967_296
}

test "a remaining side gets closer with more bits" {
  (bits, side) = each((8, 1_730_560), (16, 1_732_048), (24, 1_732_051))
  expect Cordic.new(bits).remaining_side(1_000_000, 2_000_000) == side
}

test "every small right triangle has a good remaining side at the low accuracies" {
  trig = Cordic.new(each(1..=8))
  for hypotenuse in 1..=24 {
    for side in 0..=hypotenuse { expect has_good_remaining_side(trig, side, hypotenuse) }
  }
}

test "right triangles of any size and shape have a good remaining side at every accuracy" {
  trig = Cordic.new(each(1..=52))
  var rng = random.new(trig.bits())
  for _ in 0..40 {
    hypotenuse = samples.length(edit rng)
    expect has_good_remaining_side(trig, samples.up_to(hypotenuse, edit rng), hypotenuse)
  }

  for side in [1, longest - 1, longest] { expect has_good_remaining_side(trig, side, longest) }
}

test "lengths that make no right triangle are refused" {
  trig = Cordic.new(each(1, 16, 52))
  lowest = Int.min_value()
  (first, second) = each((6, 5), (-6, 5), (0, 0), (3, -5), (lowest, longest), (lowest, lowest))
  expect trig.asin_ratio(first, second) fails InvalidTriangle { first, second, third: none }
  expect trig.acos_ratio(first, second) fails InvalidTriangle { first, second, third: none }
  expect trig.remaining_side(first, second) fails InvalidTriangle { first, second, third: none }
}
