// Why `acos` and `asin` are as accurate as promised. They give what a triangle with a hypotenuse of
// one() gets, so from 3 bits up that's all in arccosines.stet. At 1 or 2 bits they keep a stricter
// promise than a triangle can, since none of their few cosines is a sliver away from an axis.
import ../angle { Angle, quarter_turn }
import ../cordic { Cordic }
import ../root as code_roots { half_angle_roots, is_whole_root, square_roots }
import ./aims
import ./arccosines { answer, are_good, follow_from }
import ./halves
import ./plane { Point, abs, squares_keep_order }
import ./truth { fine, on_circle, root }

// Both coordinates of the target are small enough for either axis to be a good bearing.
proof fn coarse_targets(c: Int, one: Int) {
  require 0 < c < one <= 4

  claim 100 * on_circle(c, one).x <= 97 * (one * fine - 2)
  claim 100 * on_circle(c, one).y <= 97 * (one * fine - 2)

  squares_keep_order(100 * on_circle(c, one).y, 97 * (one * fine - 2))
}

proof fn either_axis_is_good(trig: Cordic, value: Int, acos: Angle, asin: Angle) {
  spec (bits, one) = (trig.plan.bits, 1 << trig.plan.bits)

  require bits <= 2,
    abs(value) <= one,
    follow_from(acos, asin, answer(trig, abs(value), one), value)

  claim are_good(acos, asin, value, one, bits)

  c = abs(value)
  arccosines.coarse_answers(trig, c, one)
  if 0 < c < one {
    coarse_targets(c, one)
    halves.target_is_on_circle(c, one, 1)
  }

  arccosines.near_an_axis(value, one, answer(trig, c, one), acos, asin, bits)
}

proof fn divisor_cancels(root: Int, n: Int, divisor: Int) {
  require divisor > 0, code_roots.is_root_of_ratio(root, n * divisor, divisor)

  claim is_whole_root(root, n)
}

proof fn roots_are_unique(found: Int, n: Int) {
  require found >= 0, is_whole_root(found, n)

  claim found == root(n)
}

proof fn one_has_the_same_roots(trig: Cordic, c: Int) {
  spec (bits, one) = (trig.plan.bits, 1 << trig.plan.bits)

  require 0 < c < one

  claim half_angle_roots(c, one, bits) == square_roots(one + c, one - c, bits)

  (x, y) = half_angle_roots(c, one, bits)
  (sum, gap) = ((4 << bits) * (one + c), (4 << bits) * (one - c))
  shift_of_sum(bits + 2, 124 - 2 * bits)
  divisor_cancels(x, sum, 1 << (124 - 2 * bits))
  divisor_cancels(y, gap, 1 << (124 - 2 * bits))
  roots_are_unique(x, sum)  // Each pair is the two whole roots,
  roots_are_unique(y, gap)  // so the pairs are the same.
  if square_roots(one + c, one - c, bits) returns (narrow_x, narrow_y) {
    roots_are_unique(narrow_x, sum)
    roots_are_unique(narrow_y, gap)
  }
}

// At 1 bit only `wide_acos` skips its steps, but those of `narrow_acos` give zero too.
proof fn a_half_rounds_to_zero(trig: Cordic) {
  require trig.plan.bits == 1

  claim square_roots(3, 1, 1) == (4, 2) and trig.doubled_bearing(4, 2).units == 0

  prove halves.doubled(trig.plan, Point { x: 4, y: 2 }) == 0

  arccosines.what_doubled_bearing_does(trig, 4, 2)
}

pub proof fn narrow_is_as_wide(trig: Cordic, value: Int) {
  require -trig.one() <= value <= trig.one()

  claim trig.narrow_acos(value) == trig.wide_acos(value, trig.one())

  if 0 < abs(value) < trig.one() { one_has_the_same_roots(trig, abs(value)) }
  if trig.bits() == 1 { a_half_rounds_to_zero(trig) }
}

pub proof fn of_any_value(trig: Cordic, value: Int) {
  require -trig.one() <= value <= trig.one()

  claim are_good(trig.acos(value), trig.asin(value), value, 1 << trig.bits(), trig.plan.bits)

  acos = trig.wide_acos(value, trig.one())
  asin = quarter_turn.minus(acos)
  narrow_is_as_wide(trig, value)
  arccosines.what_wide_acos_does(trig, value, trig.one())
  if trig.plan.bits >= 3 {
    arccosines.answer_is_good(trig, value, trig.one(), acos, asin)
  } else {
    either_axis_is_good(trig, value, acos, asin)
  }
}
