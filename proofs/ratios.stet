// Why the angles of a triangle are as promised. Each is the arccosine of a ratio.
import ../angle as angles { Angle, quarter_turn }
import ../cordic { Cordic }
import ../plan { Bits }
import ../root as code_roots { half_angle_roots, is_whole_root, square_roots }
import ../wide { difference_of_squares, headroom, product }
import ./aims { aim_more_loosely, aims, is_same_angle, tolerance }
import ./halves { Ratio, doubled, spare }
import ./inverses { both_are_good, mirrors_for, roots_of }
import ./plane { Point, abs, on_axis, squares_keep_order }
import ./promises { is_good_angle }
import ./quarters { unfolded }
import ./table { right_angle }
import ./truth { fine, on_circle, swapped }

// A ratio as the package scales it, and the roots that it finds.
spec fn ratio_for(side: i128, hypotenuse: i128, bits: Bits) -> Ratio {
  opaque

  require 0 < side < hypotenuse

  claim result.side == side and result.hypotenuse == hypotenuse

  Ratio { side, hypotenuse, up: 1 << headroom(hypotenuse), down: 1 << (124 - 2 * bits) }
}

spec fn roots_for(side: i128, hypotenuse: i128, bits: Bits) -> Point {
  opaque

  require 0 < side < hypotenuse

  claim 0 <= result.x < 4 << bits and 0 <= result.y < 4 << bits

  (x, y) = half_angle_roots(side, hypotenuse, bits)
  Point { x, y }
}

proof fn roots_suit_their_ratio(side: i128, hypotenuse: i128, bits: Bits) {
  require 0 < side < hypotenuse

  claim ratio_for(side, hypotenuse, bits).has_roots(roots_for(side, hypotenuse, bits), bits)
}

// The answer for a side that isn't negative, in ticks.
spec fn answer(trig: Cordic, side: i128, hypotenuse: i128) -> Int {
  require 0 <= side <= hypotenuse

  if side == 0 { return right_angle }
  if side == hypotenuse or trig.plan.bits == 1 { return 0 }
  doubled(trig.plan, roots_for(side, hypotenuse, trig.plan.bits))
}

// Whether these are the two angles that follow from the answer for a side's magnitude.
spec fn follow_from(acos: Angle, asin: Angle, acute: Int, side: Int) -> Bool {
  angle = unfolded(acute, mirrors_for(side))
  is_same_angle(acos, angle) and is_same_angle(asin, right_angle - angle)
}

pub spec fn are_good(acos: Angle, asin: Angle, side: Int, hypotenuse: Int, bits: Bits) -> Bool {
  target = on_circle(side, hypotenuse)
  is_good_angle(acos, target, bits) and is_good_angle(asin, swapped(target), bits)
}

proof fn between_the_axes(trig: Cordic, side: i128, hypotenuse: i128, acos: Angle, asin: Angle) {
  require 0 < abs(side) < hypotenuse, trig.plan.bits >= 3
  require follow_from(acos, asin, answer(trig, abs(side), hypotenuse), side)

  claim are_good(acos, asin, side, hypotenuse, trig.plan.bits)

  (plan, bits, share) = (trig.plan, trig.plan.bits, tolerance(trig.plan.bits))
  (ratio, roots) = (ratio_for(abs(side), hypotenuse, bits), roots_for(abs(side), hypotenuse, bits))
  (acute, along) = (doubled(plan, roots), halves.place(plan, ratio, roots))
  large = ratio.enlarged(spare(bits, plan.width))
  roots_suit_their_ratio(abs(side), hypotenuse, bits)
  halves.doubled_bearing_aims(plan, ratio, roots)
  aim_more_loosely(large.target(), acute, along, share, share + 8)
  both_are_good(side, hypotenuse, 2 * large.up, acute, along, acos, asin, bits)
}

pub proof fn height_is_exact_at_the_ends(side: Int, hypotenuse: Int) {
  require abs(side) <= hypotenuse

  spec height = on_circle(side, hypotenuse).y

  claim (height == 0) == (abs(side) == hypotenuse)
  claim if side == 0 { height == hypotenuse * fine }

  squares_keep_order(height, hypotenuse * fine)
  squares_keep_order(height + 1, hypotenuse * fine)
}

proof fn on_an_axis(side: Int, hypotenuse: Int, acos: Angle, asin: Angle, bits: Bits) {
  spec acute = if side == 0 { right_angle } else { 0 }

  require hypotenuse > 0, side == 0 or abs(side) == hypotenuse, follow_from(acos, asin, acute, side)
  require bits >= 3

  claim are_good(acos, asin, side, hypotenuse, bits)

  (flat, along) = (on_axis(hypotenuse * fine), hypotenuse * fine * fine)
  height_is_exact_at_the_ends(abs(side), hypotenuse)
  if side == 0 {
    aims.aim_along_axis(flat, tolerance(bits))
    aims.aim_in_mirror(flat, 0, along, tolerance(bits), 1)
  } else {
    aims.aim_along_axis(flat, tolerance(bits) + 8)
  }

  both_are_good(side, hypotenuse, 1, acute, along, acos, asin, bits)
}

proof fn coarse_answers(trig: Cordic, side: i128, hypotenuse: i128, acos: Angle, asin: Angle) {
  require hypotenuse > 0, abs(side) <= hypotenuse, trig.plan.bits <= 2
  require follow_from(acos, asin, answer(trig, abs(side), hypotenuse), side)

  claim are_good(acos, asin, side, hypotenuse, trig.plan.bits)

  height_is_exact_at_the_ends(side, hypotenuse)
  if 0 < abs(side) < hypotenuse and trig.plan.bits == 2 {
    inverses.coarse_roots(trig.plan, roots_for(abs(side), hypotenuse, trig.plan.bits))
  }
}

// The rest of this file ties all that to the code.
proof fn what_wide_acute_acos_does(trig: Cordic, side: i128, hypotenuse: i128) {
  require 0 < side <= hypotenuse

  spec angle = answer(trig, side, hypotenuse)

  claim abs(angle) < 2 * right_angle
    and is_same_angle(trig.wide_acute_acos(side, hypotenuse), angle)

  if side < hypotenuse and trig.plan.bits > 1 {
    (x, y) = half_angle_roots(side, hypotenuse, trig.plan.bits)
    inverses.what_doubled_bearing_does(trig, x, y)
  }
}

proof fn what_wide_acos_does(trig: Cordic, side: i128, hypotenuse: i128) {
  require hypotenuse > 0, abs(side) <= hypotenuse

  spec acos = trig.wide_acos(side, hypotenuse)

  claim follow_from(acos, quarter_turn.minus(acos), answer(trig, abs(side), hypotenuse), side)

  if side != 0 { what_wide_acute_acos_does(trig, abs(side), hypotenuse) }
}

pub proof fn of_any_ratio(trig: Cordic, side: i128, hypotenuse: i128) {
  require hypotenuse > 0, abs(side) <= hypotenuse

  spec acos = trig.wide_acos(side, hypotenuse)
  spec asin = quarter_turn.minus(acos)

  claim are_good(acos, asin, side, hypotenuse, trig.plan.bits)

  what_wide_acos_does(trig, side, hypotenuse)
  if trig.plan.bits <= 2 {
    coarse_answers(trig, side, hypotenuse, acos, asin)
  } else if 0 < abs(side) < hypotenuse {
    between_the_axes(trig, side, hypotenuse, acos, asin)
  } else {
    on_an_axis(side, hypotenuse, acos, asin, trig.plan.bits)
  }
}

proof fn one_has_the_same_roots(trig: Cordic, c: Int) {
  spec (bits, one) = (trig.plan.bits, 1 << trig.plan.bits)

  require 0 < c < one

  claim half_angle_roots(c, one, bits) == square_roots(one + c, one - c, bits)

  (x, y) = half_angle_roots(c, one, bits)
  shift_of_sum(bits + 2, 124 - 2 * bits)
  divisor_cancels(x, (4 << bits) * (one + c), 1 << (124 - 2 * bits))
  divisor_cancels(y, (4 << bits) * (one - c), 1 << (124 - 2 * bits))
  inverses.roots_are_unique(x, (4 << bits) * (one + c))
  inverses.roots_are_unique(y, (4 << bits) * (one - c))  // So both are `square_roots`'s.
  inverses.what_square_roots_do(trig.plan, c)
}

proof fn divisor_cancels(root: Int, n: Int, divisor: Int) {
  require divisor > 0, code_roots.is_root_of_ratio(root, n * divisor, divisor)

  claim is_whole_root(root, n)
}

pub proof fn one_gives_what_acos_does(trig: Cordic, c: Int) {
  require 0 < c < trig.one()

  claim trig.wide_acute_acos(c, trig.one()) == trig.acute_acos(c)

  if trig.bits() == 1 {
    inverses.what_acute_acos_does(trig, c)
  } else {
    one_has_the_same_roots(trig, c)
  }
}

// The law of cosines gives a true ratio, and the package works it out exactly.
pub proof fn what_corner_does(trig: Cordic, a: Int, b: Int, c: Int) {
  require a > 0, b > 0, abs(a - b) <= c <= a + b

  spec (side, hypotenuse) = (a * a + b * b - c * c, 2 * a * b)

  claim 0 < hypotenuse < 1 << 127 and abs(side) <= hypotenuse
  claim trig.corner(a, b, c) == trig.wide_acos(side, hypotenuse)

  squares_keep_order(a - b, c)  // The cosine is at most 1,
  squares_keep_order(c, a + b)  // and at least -1.
  prove 2 * product(u64(max(a, b)), min(a, b)) == hypotenuse
  prove difference_of_squares(c, abs(a - b)) == hypotenuse - side
}
