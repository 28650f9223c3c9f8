import cordic { Angle, Cordic, OutOfRange, half_turn, quarter_turn, zero_angle }
import random
import ./checks { has_no_spare_bits }
import ./reference
import ./samples { Bits }

// Whether both inverses are as accurate as promised, in their usual halves of the circle, and have
// no bits beyond the good ones.
fn has_good_inverses(trig: Cordic, value: Int) -> Bool {
  (asin, acos) = (trig.asin(value), trig.acos(value))
  reference.asin_error(value, 1 << trig.bits(), trig.bits(), asin.units) < 1.0
    and reference.acos_error(value, 1 << trig.bits(), trig.bits(), acos.units) < 1.0
    and -(1 << 62) <= Int.wrap(asin.units) <= 1 << 62
    and acos.units <= 1 << 63
    and has_no_spare_bits(trig, asin)
    and has_no_spare_bits(trig, acos)
}

test "a half is the sine of 30° and the cosine of 60°" {
  trig = Cordic.new(16)
  expect trig.asin(32_768).to_count(3600) == 300 and trig.acos(32_768).to_count(3600) == 600
  expect trig.asin(-32_768).to_signed_count(3600) == -300
  expect trig.acos(-32_768).to_count(3600) == 1200
  expect trig.asin(32_768).units == 5461 << 48 and trig.acos(32_768).units == 10_923 << 48
}

test "every value has good inverses at the low accuracies" {
  trig = Cordic.new(each(1..=8))
  for value in -trig.one()..=trig.one() { expect has_good_inverses(trig, value) }
}

test "values near zero, near one and in between have good inverses at every accuracy" {
  trig = Cordic.new(each(1..=52))
  var rng = random.new(trig.bits())
  for _ in 0..15 {
    gap = 1 + (rng.below(trig.one()) >> rng.below(trig.bits()))
    for value in [gap, trig.one() - gap, gap - trig.one(), rng.between(-trig.one(), trig.one())] {
      expect has_good_inverses(trig, value)
    }
  }
}

test "the values next to zero and one have good inverses" {
  trig = Cordic.new(each(1..=52))
  for value in [1, -1, trig.one() - 1, 1 - trig.one()] { expect has_good_inverses(trig, value) }
}

test "zero and plus or minus one give exact quarter turns" {
  trig = Cordic.new(each(1..=52))
  one = trig.one()
  expect trig.asin(0) == zero_angle and trig.acos(0) == quarter_turn
  expect trig.asin(one) == quarter_turn and trig.acos(one) == zero_angle
  expect trig.asin(-one) == quarter_turn.negated() and trig.acos(-one) == half_turn
}

test "a value beyond one is refused" {
  trig = Cordic.new(16)
  value = each(65_537, -65_537, Int.max_value(), Int.min_value())
  expect trig.asin(value) fails OutOfRange { value }
  expect trig.acos(value) fails OutOfRange { value }
}

test "the package's own sines and cosines are never refused" (bits: Bits, angle: Angle) {
  trig = Cordic.new(bits)
  expect has_good_inverses(trig, trig.sin(angle)) and has_good_inverses(trig, trig.cos(angle))
}
