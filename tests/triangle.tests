import cordic { Angle, Cordic, InvalidTriangle, Overflow, half_turn, quarter_turn, zero_angle }
import random
import ./checks { has_no_spare_bits }
import ./reference
import ./samples { extremes }

const longest = Int.max_value()

// Whether the corner is as accurate as promised, from 0° to 180°, without spare bits, and the same
// with its sides swapped.
fn has_good_corner(trig: Cordic, a: Int, b: Int, opposite: Int) -> Bool {
  found = trig.corner(a, b, opposite)
  reference.corner_error(a, b, opposite, trig.bits(), found.units) < 1.0
    and found.units <= half_turn.units
    and has_no_spare_bits(trig, found)
    and trig.corner(b, a, opposite) == found
}

test "an arm's elbow is found from folded to straight" {
  trig = Cordic.new(16)
  expect trig.corner(250_000, 150_000, 100_000) == zero_angle
  expect trig.corner(250_000, 150_000, 100_002).to_count(trig.one()) is 34 | 35
  expect trig.corner(250_000, 150_000, 350_000).to_count(trig.one()) is 21_845 | 21_846
  expect trig.corner(250_000, 150_000, 399_999).to_count(trig.one()) is 32_719 | 32_720
  expect trig.corner(250_000, 150_000, 400_000) == half_turn
}

test "sides whose sum doesn't fit still give their corner" {
  trig = Cordic.new(52)
  (b, opposite) = each((longest, longest), (2, longest - 1))
  marks = trig.corner(longest, b, opposite).to_count(trig.one())
  expect marks is 750_599_937_895_082 | 750_599_937_895_083
}

test "a small triangle and a huge one of the same shape have the same corner" {
  n = each(1, 100_000_000_000_000_000)
  expect Cordic.new(16).corner(5 * n, 7 * n, 8 * n) == Angle.from_count(14_889, 65_536)
}

test "right angles and flat triangles are exact at every accuracy" {
  (trig, n) = (Cordic.new(each(1..=52)), each(1, 1_000_003, longest / 29))
  expect trig.corner(3 * n, 4 * n, 5 * n) == quarter_turn
  expect trig.corner(20 * n, 21 * n, 29 * n) == quarter_turn
  expect trig.corner(9 * n, 9 * n, 0) == zero_angle
  expect trig.corner(9 * n, 29 * n, 20 * n) == zero_angle
  expect trig.corner(9 * n, 20 * n, 29 * n) == half_turn
}

test "at 1 bit, a corner that's nearly right goes to the nearer half turn" {
  trig = Cordic.new(1)
  expect trig.corner(3000, 4000, 4999) == zero_angle and trig.corner(3000, 4000, 5001) == half_turn
}

test "every small triangle has a good corner at the low accuracies" {
  (trig, a) = (Cordic.new(each(1..=8)), each(1..=9))
  for b in 1..=a {
    for opposite in a - b..=a + b { expect has_good_corner(trig, a, b, opposite) }
  }
}

test "triangles of any size and shape have a good corner at every accuracy" {
  trig = Cordic.new(each(1..=52))
  var rng = random.new(trig.bits())
  for _ in 0..60 {
    (a, b) = samples.two_sides(edit rng)
    most = a + min(b, longest - a)
    expect has_good_corner(trig, a, b, a - b + samples.up_to(most - (a - b), edit rng))
  }
}

test "lengths that make no triangle have no corner" {
  trig = Cordic.new(each(1, 16, 52))
  (first, second, third) =
    each((250_000, 150_000, 99_999), (250_000, 150_000, 400_001), (0, 5, 5), (5, 0, 5), (3, 4, -5))
  expect trig.corner(first, second, third) fails InvalidTriangle {
    first,
    second,
    third: some(third),
  }
}

test "extreme lengths have a corner exactly when they make a triangle" {
  trig = Cordic.new(each(1, 16, 52))
  (a, b, c) = (each(extremes), each(extremes), each(extremes))
  if a > 0 and b > 0 and i128(a) + b >= c and i128(a) + c >= b and i128(b) + c >= a {
    expect has_good_corner(trig, a, b, c)
  } else {
    expect trig.corner(a, b, c) fails InvalidTriangle { .. }
  }
}

fn opposite_or_none(trig: Cordic, a: Int, b: Int, corner: Angle) -> Int? {
  trig.opposite_side(a, b, corner) catch Overflow(_) { return none }
}

// Whether the opposite side is symmetric, as accurate as promised and accepted back, or else is
// refused with good reason.
fn has_good_opposite_side(trig: Cordic, a: Int, b: Int, corner: Angle) -> Bool {
  answer = opposite_or_none(trig, a, b, corner)
  if opposite_or_none(trig, b, a, corner) != answer { return false }
  if opposite_or_none(trig, a, b, corner.negated()) != answer { return false }
  found = answer else return i128(a) + b > longest
    and reference.opposite_side_may_overflow(a, b, corner.units, trig.bits())

  reference.opposite_side_error(a, b, corner.units, trig.bits(), found) < 1.0
    and (a - b).abs() <= found <= i128(a) + b
    and has_good_corner(trig, a, b, found)
}

test "an arm's reach is found from its elbow" {
  trig = Cordic.new(16)
  reach = trig.opposite_side(250_000, 150_000, Angle.from_degrees(120))
  expect 349_989 <= reach <= 350_011
  expect trig.opposite_side(250_000, 150_000, Angle.from_degrees(-120)) == reach
  expect trig.opposite_side(150_000, 250_000, Angle.from_degrees(120)) == reach
  expect trig.opposite_side(250_000, 150_000, zero_angle) == 100_000
  expect trig.opposite_side(250_000, 150_000, half_turn) == 400_000
}

test "an opposite side gets closer with more bits" {
  (bits, side) = each((16, 291_547), (24, 291_548))
  expect Cordic.new(bits).opposite_side(250_000, 150_000, quarter_turn) == side
}

test "the longest sides have an opposite side for as long as it fits" {
  trig = Cordic.new(16)
  expect trig.opposite_side(longest, longest, zero_angle) == 0
  found = trig.opposite_side(longest, longest, Angle.from_degrees(30))
  expect found / 1_000_000_000_000_000 == 4774
  expect trig.opposite_side(longest, longest, quarter_turn) fails Overflow {}
}

test "a flat triangle's opposite side is exact at every accuracy" {
  trig = Cordic.new(each(1..=52))
  expect trig.opposite_side(2, longest, zero_angle) == longest - 2
  expect trig.opposite_side(2, longest - 2, half_turn) == longest
  expect trig.opposite_side(2, longest - 1, half_turn) fails Overflow {}
}

test "small sides have a good opposite side all around the circle" {
  (trig, a) = (Cordic.new(each(1..=6)), each(1..=5))
  for b in 1..=a {
    for count in 0..=24 {
      expect has_good_opposite_side(trig, a, b, Angle.from_count(count, 48))
    }
  }
}

test "sides of any size have a good opposite side at every accuracy" {
  trig = Cordic.new(each(1..=52))
  var rng = random.new(trig.bits())
  for _ in 0..60 {
    (a, b) = samples.two_sides(edit rng)
    expect has_good_opposite_side(trig, a, b, Angle { units: samples.angle_units(edit rng) })
  }
}

test "an opposite side next to the largest Int is good or fairly refused" {
  trig = Cordic.new(each(1, 2, 3, 16, 51, 52))
  (a, b) = each((longest, longest), (longest, 1), (longest - 9, 9), (1 << 62, (1 << 62) - 1))
  tiny = Angle { units: 1 }
  for corner in [tiny, Angle.from_degrees(60), quarter_turn, half_turn.minus(tiny)] {
    expect has_good_opposite_side(trig, a, b, corner)
  }
}

test "a side that isn't positive has no opposite side" {
  (first, second) = each((-3, 4), (3, -4), (0, 4), (3, 0), (Int.min_value(), longest))
  corner = each(zero_angle, quarter_turn, half_turn)
  expect Cordic.new(16).opposite_side(first, second, corner) fails InvalidTriangle {
    first,
    second,
    third: none,
  }
}
