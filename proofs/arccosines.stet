// Why the arccosine of any ratio is accurate, and so is the arcsine that follows from it. The hard
// part is in halves.stet.
//
// This is what `acos`, `asin` and a triangle's angles share. Their promises only differ at 1 or 2
// bits, which are left to inverses.stet and ratios.stet.
import ../angle { Angle, quarter_turn }
import ../cordic { Cordic }
import ../octant { Octant }
import ../plan { Bits, Plan }
import ../root as code_roots { half_angle_roots }
import ../wide { headroom }
import ./aims { aim_in_mirror, aim_more_loosely, aims, bulk, is_same_angle, tolerance }
import ./descent
import ./halves { Ratio, doubled, spare, target_is_on_circle }
import ./plane { Point, abs, squares_keep_order }
import ./promises { is_good_bearing_or_inverse }
import ./quarters { unfolded }
import ./scaling
import ./steps { descended }
import ./table { right_angle }
import ./truth { fine, length, on_circle, swapped }

// A ratio as the package scales it, and the roots that it finds.
spec fn ratio_for(side: i128, hypotenuse: i128, bits: Bits) -> Ratio {
  opaque

  require 0 < side < hypotenuse

  claim result.side == side and result.hypotenuse == hypotenuse

  Ratio { side, hypotenuse, up: 1 << headroom(hypotenuse), down: 1 << (124 - 2 * bits) }
}

spec fn roots_for(side: i128, hypotenuse: i128, bits: Bits) -> Point {
  opaque

  require 0 < side < hypotenuse

  claim 0 <= result.x < 4 << bits and 0 <= result.y < 4 << bits

  (x, y) = half_angle_roots(side, hypotenuse, bits)
  Point { x, y }
}

proof fn roots_suit_their_ratio(side: i128, hypotenuse: i128, bits: Bits) {
  require 0 < side < hypotenuse

  claim ratio_for(side, hypotenuse, bits).has_roots(roots_for(side, hypotenuse, bits), bits)
}

// The answer for a side that isn't negative, in ticks.
pub spec fn answer(trig: Cordic, side: i128, hypotenuse: i128) -> Int {
  require 0 <= side <= hypotenuse

  if side == 0 { return right_angle }
  if side == hypotenuse or trig.plan.bits == 1 { return 0 }
  doubled(trig.plan, roots_for(side, hypotenuse, trig.plan.bits))
}

spec fn mirrors_for(value: Int) -> Octant {
  Octant { flips_y: false, flips_x: value < 0, swaps: false }
}

// Whether these are the two angles that follow from the answer for a side's magnitude.
pub spec fn follow_from(acos: Angle, asin: Angle, acute: Int, side: Int) -> Bool {
  angle = unfolded(acute, mirrors_for(side))
  is_same_angle(acos, angle) and is_same_angle(asin, right_angle - angle)
}

// Whether both angles keep the stricter promise, which is the one for `acos` and `asin`.
pub spec fn are_good(acos: Angle, asin: Angle, side: Int, hypotenuse: Int, bits: Bits) -> Bool {
  target = on_circle(side, hypotenuse)
  is_good_bearing_or_inverse(acos, target, bits)
    and is_good_bearing_or_inverse(asin, swapped(target), bits)
}

proof fn target_is_long(value: Int, one: Int, factor: Int) {
  require abs(value) <= one, one > 0, factor > 0

  spec target = on_circle(value, one)

  claim length(target) >= fine and bulk(target.scaled(factor)) >= 1 << 60
  claim length(swapped(target)) >= fine and bulk(swapped(target).scaled(factor)) >= 1 << 60

  target_is_on_circle(abs(value), one, factor)
  scaling.length_is_right(target)
}

// A good aim for a side's magnitude gives both of the side's angles, whatever its sign.
proof fn both_are_good(
  side: Int,
  hypotenuse: Int,
  factor: Int,
  acute: Int,
  along: Int,
  acos: Angle,
  asin: Angle,
  bits: Bits,
) {
  spec (target, angle) = (on_circle(side, hypotenuse), unfolded(acute, mirrors_for(side)))

  require abs(side) <= hypotenuse, hypotenuse > 0, factor > 0
  require aims(on_circle(abs(side), hypotenuse).scaled(factor), acute, along, tolerance(bits) + 8)
  require follow_from(acos, asin, acute, side)

  claim are_good(acos, asin, side, hypotenuse, bits)

  (large, share) = (target.scaled(factor), tolerance(bits))
  folded = on_circle(abs(side), hypotenuse).scaled(factor)
  aims.aim_unfolded(folded, acute, along, share + 8, mirrors_for(side))
  aim_in_mirror(large, angle, along, share + 32, 1)
  aim_more_loosely(swapped(large), right_angle - angle, along, share + 40, share + 100)

  target_is_long(side, hypotenuse, factor)
  aims.aim_is_good(target, factor, acos, angle, along, bits)
  aims.aim_is_good(swapped(target), factor, asin, right_angle - angle, along, bits)
}

proof fn between_the_axes(trig: Cordic, side: i128, hypotenuse: i128, acos: Angle, asin: Angle) {
  require 0 < abs(side) < hypotenuse, trig.plan.bits >= 3
  require follow_from(acos, asin, answer(trig, abs(side), hypotenuse), side)

  claim are_good(acos, asin, side, hypotenuse, trig.plan.bits)

  (plan, bits, share) = (trig.plan, trig.plan.bits, tolerance(trig.plan.bits))
  (ratio, roots) = (ratio_for(abs(side), hypotenuse, bits), roots_for(abs(side), hypotenuse, bits))
  (acute, along) = (doubled(plan, roots), halves.place(plan, ratio, roots))
  large = ratio.enlarged(spare(bits, plan.width))
  roots_suit_their_ratio(abs(side), hypotenuse, bits)
  halves.doubled_bearing_aims(plan, ratio, roots)
  aim_more_loosely(large.target(), acute, along, share, share + 8)
  both_are_good(side, hypotenuse, 2 * large.up, acute, along, acos, asin, bits)
}

pub proof fn height_is_exact_at_the_ends(side: Int, hypotenuse: Int) {
  require abs(side) <= hypotenuse

  spec height = on_circle(side, hypotenuse).y

  claim (height == 0) == (abs(side) == hypotenuse)
  claim if side == 0 { height == hypotenuse * fine }

  squares_keep_order(height, hypotenuse * fine)
  squares_keep_order(height + 1, hypotenuse * fine)
}

// An axis is a good answer if the target rises little enough from it.
pub proof fn near_an_axis(
  side: Int,
  hypotenuse: Int,
  acute: Int,
  acos: Angle,
  asin: Angle,
  bits: Bits,
) {
  spec target = on_circle(abs(side), hypotenuse)
  spec rise = if acute == 0 { target.y } else { target.x }

  require hypotenuse > 0, abs(side) <= hypotenuse, acute == 0 or acute == right_angle
  require follow_from(acos, asin, acute, side), rise * fine <= bulk(target) * tolerance(bits)

  claim are_good(acos, asin, side, hypotenuse, bits)

  (flat, share) = (if acute == 0 { target } else { swapped(target) }, tolerance(bits))
  along = flat.x * fine
  aims.aim_along_axis(flat, share)
  if acute == 0 {
    aim_more_loosely(flat, 0, along, share, share + 8)
  } else {
    aim_in_mirror(flat, 0, along, share, 1)
  }

  both_are_good(side, hypotenuse, 1, acute, along, acos, asin, bits)
}

pub proof fn answer_is_good(trig: Cordic, side: i128, hypotenuse: i128, acos: Angle, asin: Angle) {
  require hypotenuse > 0, abs(side) <= hypotenuse, trig.plan.bits >= 3
  require follow_from(acos, asin, answer(trig, abs(side), hypotenuse), side)

  claim are_good(acos, asin, side, hypotenuse, trig.plan.bits)

  if 0 < abs(side) < hypotenuse {
    between_the_axes(trig, side, hypotenuse, acos, asin)
  } else {
    height_is_exact_at_the_ends(abs(side), hypotenuse)  // So the target is on the axis.
    near_an_axis(side, hypotenuse, answer(trig, abs(side), hypotenuse), acos, asin, trig.plan.bits)
  }
}

// With 2 bits, every answer is on an axis.
proof fn coarse_roots(plan: Plan, roots: Point) {
  require 0 <= roots.y, plan.bits == 2

  claim doubled(plan, roots) == 0 or doubled(plan, roots) == right_angle
}

pub proof fn coarse_answers(trig: Cordic, side: i128, hypotenuse: i128) {
  require 0 <= side <= hypotenuse, trig.plan.bits <= 2

  claim answer(trig, side, hypotenuse) == 0 or answer(trig, side, hypotenuse) == right_angle

  if 0 < side < hypotenuse and trig.plan.bits == 2 {
    coarse_roots(trig.plan, roots_for(side, hypotenuse, trig.plan.bits))
  }
}

// The rest of this file ties all that to the code.
proof fn half_angle_fits(plan: Plan, start: Point) {
  claim abs(descended(plan, start, plan.steps).angle) < 1 << 62

  descent.sweep_is_limited(plan, start, plan.steps)
  prove steps.half_unit(plan.width) >= 2
}

pub proof fn what_doubled_bearing_does(trig: Cordic, x: Int, y: Int) {
  require 0 <= x < 4 << trig.bits(), 0 <= y < 4 << trig.bits()

  spec angle = doubled(trig.plan, Point { x, y })

  claim if trig.bits() >= 2 { abs(angle) < 2 * right_angle }
  claim if abs(angle) < 2 * right_angle { is_same_angle(trig.doubled_bearing(x, y), angle) }

  (plan, spare_bits) = (trig.plan, trig.guard_bits() - 2)
  start = Point { x, y }.scaled(spare(plan.bits, plan.width))
  half = descended(plan, start, plan.steps).angle
  half_angle_fits(plan, start)
  prove start == Point { x: x << spare_bits, y: y << spare_bits }
  prove trig.doubled_bearing(x, y) == trig.rounded_angle(2 * half)
  descent.what_rounding_does(trig, 2 * half)
  descent.rounding_adds_a_half(plan, 2 * half)
  descent.sweep_is_limited(plan, start, plan.steps)
  if plan.bits == 2 { coarse_roots(plan, Point { x, y }) }
}

pub proof fn what_wide_acos_does(trig: Cordic, side: i128, hypotenuse: i128) {
  require hypotenuse > 0, abs(side) <= hypotenuse

  spec acos = trig.wide_acos(side, hypotenuse)

  claim follow_from(acos, quarter_turn.minus(acos), answer(trig, abs(side), hypotenuse), side)

  if 0 < abs(side) < hypotenuse and trig.plan.bits > 1 {
    (x, y) = half_angle_roots(abs(side), hypotenuse, trig.plan.bits)
    what_doubled_bearing_does(trig, x, y)
  }
}
