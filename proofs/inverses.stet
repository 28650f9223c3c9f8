// Why arccosines and arcsines are as accurate as promised. The hard part is in halves.stet.
import ../angle { Angle }
import ../cordic { Cordic }
import ../octant { Octant }
import ../plan { Plan }
import ../root as code_roots { is_whole_root, square_roots }
import ./aims { aim_in_mirror, aim_more_loosely, aims, bulk, is_same_angle, tolerance }
import ./descent
import ./halves { Ratio, doubled, spare, target_is_on_circle }
import ./plane { Point, abs, squares_keep_order }
import ./promises { is_good_bearing }
import ./quarters { unfolded }
import ./steps { descended }
import ./table { right_angle }
import ./truth { fine, length, on_circle, root, swapped }
import ./scaling

// How much the square of the roots is scaled up, once they fill the registers.
spec fn zoom(bits: Int, width: Int) -> Int {
  require 1 <= bits <= 52, bits + 6 <= width <= 61

  claim result > 0

  (8 << bits) * spare(bits, width) * spare(bits, width)
}

pub spec fn roots_of(plan: Plan, c: Int) -> Point {
  Point {
    x: root((4 << plan.bits) * ((1 << plan.bits) + c)),
    y: root((4 << plan.bits) * ((1 << plan.bits) - c)),
  }
}

spec fn target_for(plan: Plan, c: Int) -> Point {
  on_circle(c, 1 << plan.bits).scaled(zoom(plan.bits, plan.width))
}

spec fn ratio_for(plan: Plan, c: Int) -> Ratio {
  require 0 < c < 1 << plan.bits

  Ratio { side: c, hypotenuse: 1 << plan.bits, up: 4 << plan.bits, down: 1 }
}

// The answer for a cosine from 0 to 1, in ticks, and a place on the axis that it leads to.
spec fn answer(plan: Plan, c: Int) -> Int {
  if c == 0 { return right_angle }
  if c == 1 << plan.bits { return 0 }
  doubled(plan, roots_of(plan, c))
}

spec fn is_coarse(plan: Plan, c: Int) -> Bool { c == 0 or c == 1 << plan.bits or plan.bits <= 2 }

spec fn place(plan: Plan, c: Int) -> Int {
  require 0 <= c <= 1 << plan.bits

  if not is_coarse(plan, c) {
    return halves.place(plan, ratio_for(plan, c), roots_of(plan, c))
  }

  target = target_for(plan, c)
  (if answer(plan, c) == 0 { target.x } else { target.y }) * fine
}

proof fn between_the_axes(plan: Plan, c: Int) {
  require 0 < c < 1 << plan.bits, plan.bits >= 3

  claim aims(target_for(plan, c), answer(plan, c), place(plan, c), tolerance(plan.bits) + 8)

  halves.doubled_bearing_aims(plan, ratio_for(plan, c), roots_of(plan, c))
  prove ratio_for(plan, c).enlarged(spare(plan.bits, plan.width)).target() == target_for(plan, c)
  share = tolerance(plan.bits)
  aim_more_loosely(target_for(plan, c), answer(plan, c), place(plan, c), share, share + 8)
}

// With 2 bits, every answer is on an axis.
pub proof fn coarse_roots(plan: Plan, roots: Point) {
  require 0 <= roots.y, plan.bits == 2

  claim doubled(plan, roots) == 0 or doubled(plan, roots) == right_angle
}

proof fn coarse_answers(plan: Plan, c: Int) {
  require 0 < c < 1 << plan.bits, plan.bits <= 2

  claim answer(plan, c) == 0 or (plan.bits == 2 and answer(plan, c) == right_angle)

  if plan.bits == 2 {
    coarse_roots(plan, roots_of(plan, c))
  } else {
    prove roots_of(plan, c) == Point { x: 4, y: 2 }
  }
}

// Whether both coordinates of the target are small enough for either axis to be a good bearing.
proof fn coarse_targets(c: Int, one: Int) {
  require 0 < c < one <= 4

  claim 100 * on_circle(c, one).x <= 97 * (one * fine - 2)
  claim 100 * on_circle(c, one).y <= 97 * (one * fine - 2)

  squares_keep_order(100 * on_circle(c, one).y, 97 * (one * fine - 2))
}

proof fn near_an_axis(plan: Plan, c: Int) {
  require 0 <= c <= 1 << plan.bits, is_coarse(plan, c)

  claim aims(target_for(plan, c), answer(plan, c), place(plan, c), tolerance(plan.bits) + 8)

  (one, factor, share) = (1 << plan.bits, zoom(plan.bits, plan.width), tolerance(plan.bits))
  (target, is_flat) = (target_for(plan, c), answer(plan, c) == 0)
  (flat, rise) = if is_flat { (target, on_circle(c, one).y) } else { (swapped(target), c * fine) }
  aims.tolerance_is_under_the_sine(plan.bits)
  prove flat.length_squared() == target.length_squared()
  if 0 < c < one {
    coarse_answers(plan, c)
    coarse_targets(c, one)
    target_is_on_circle(c, one, factor)
    mul_monotonic(100 * rise, 97 * (one * fine - 2), factor)
  }

  aims.aim_along_axis(flat, share)
  if is_flat {
    aim_more_loosely(flat, 0, place(plan, c), share, share + 8)
  } else {
    aim_in_mirror(flat, 0, place(plan, c), share, 1)
  }
}

pub proof fn roots_are_unique(found: Int, n: Int) {
  require found >= 0, is_whole_root(found, n)

  claim found == root(n)
}

// The rest of this file ties all that to the code.
pub proof fn what_square_roots_do(plan: Plan, c: Int) {
  require 0 < c < 1 << plan.bits

  spec one = 1 << plan.bits

  claim if square_roots(one + c, one - c, plan.bits) returns (x, y) {
    Point { x, y } == roots_of(plan, c)
  }

  if square_roots(one + c, one - c, plan.bits) returns (x, y) {
    roots_are_unique(x, (4 << plan.bits) * (one + c))
    roots_are_unique(y, (4 << plan.bits) * (one - c))
  }
}

proof fn half_angle_fits(plan: Plan, start: Point) {
  claim abs(descended(plan, start, plan.steps).angle) < 1 << 62

  descent.sweep_is_limited(plan, start, plan.steps)
  prove steps.half_unit(plan.width) >= 2
}

pub proof fn what_doubled_bearing_does(trig: Cordic, x: Int, y: Int) {
  require 0 <= x < 4 << trig.bits(), 0 <= y < 4 << trig.bits()

  spec angle = doubled(trig.plan, Point { x, y })

  claim if trig.bits() >= 2 { abs(angle) < 2 * right_angle }
  claim if abs(angle) < 2 * right_angle { is_same_angle(trig.doubled_bearing(x, y), angle) }

  (plan, spare_bits) = (trig.plan, trig.guard_bits() - 2)
  start = Point { x, y }.scaled(spare(plan.bits, plan.width))
  half = descended(plan, start, plan.steps).angle
  half_angle_fits(plan, start)
  prove start == Point { x: x << spare_bits, y: y << spare_bits }
  prove trig.doubled_bearing(x, y) == trig.rounded_angle(2 * half)
  descent.what_rounding_does(trig, 2 * half)
  descent.rounding_adds_a_half(plan, 2 * half)
  descent.sweep_is_limited(plan, start, plan.steps)
  if plan.bits == 2 { coarse_roots(plan, Point { x, y }) }
}

pub proof fn what_acute_acos_does(trig: Cordic, c: Int) {
  require 0 < c < trig.one()

  spec angle = answer(trig.plan, c)

  claim if trig.acute_acos(c) returns found {
    abs(angle) < 2 * right_angle and is_same_angle(found, angle)
  }

  claim if trig.bits() == 1 and trig.acute_acos(c) returns found { found.units == 0 }

  what_square_roots_do(trig.plan, c)
  if trig.bits() <= 2 { coarse_answers(trig.plan, c) }
  if square_roots(trig.one() + c, trig.one() - c, trig.plan.bits) returns (x, y) {
    what_doubled_bearing_does(trig, x, y)
  }
}

pub spec fn mirrors_for(value: Int) -> Octant {
  Octant { flips_y: false, flips_x: value < 0, swaps: false }
}

proof fn what_inverses_do(trig: Cordic, value: Int) {
  require -trig.one() <= value <= trig.one()

  spec angle = unfolded(answer(trig.plan, abs(value)), mirrors_for(value))

  claim is_same_angle(trig.acos(value), angle)
    and is_same_angle(trig.asin(value), right_angle - angle)

  if 0 < abs(value) < trig.one() { what_acute_acos_does(trig, abs(value)) }
}

proof fn target_is_long(value: Int, one: Int, factor: Int) {
  require abs(value) <= one, one > 0, factor > 0

  spec target = on_circle(value, one)

  claim length(target) >= fine and bulk(target.scaled(factor)) >= 1 << 60
  claim length(swapped(target)) >= fine and bulk(swapped(target).scaled(factor)) >= 1 << 60

  target_is_on_circle(abs(value), one, factor)
  scaling.length_is_right(target)
}

// A good aim for a side's magnitude gives both of the side's angles, whatever its sign.
pub proof fn both_are_good(
  side: Int,
  hypotenuse: Int,
  factor: Int,
  acute: Int,
  along: Int,
  acos: Angle,
  asin: Angle,
  bits: Int,
) {
  spec (target, angle) = (on_circle(side, hypotenuse), unfolded(acute, mirrors_for(side)))

  require 1 <= bits <= 52, abs(side) <= hypotenuse, hypotenuse > 0, factor > 0
  require aims(on_circle(abs(side), hypotenuse).scaled(factor), acute, along, tolerance(bits) + 8)
  require is_same_angle(acos, angle), is_same_angle(asin, right_angle - angle)

  claim is_good_bearing(acos, target, bits) and is_good_bearing(asin, swapped(target), bits)

  (large, share) = (target.scaled(factor), tolerance(bits))
  folded = on_circle(abs(side), hypotenuse).scaled(factor)
  aims.aim_unfolded(folded, acute, along, share + 8, mirrors_for(side))
  aim_in_mirror(large, angle, along, share + 32, 1)
  aim_more_loosely(swapped(large), right_angle - angle, along, share + 40, share + 100)

  target_is_long(side, hypotenuse, factor)
  aims.aim_is_good(target, factor, acos, angle, along, bits)
  aims.aim_is_good(swapped(target), factor, asin, right_angle - angle, along, bits)
}

pub proof fn of_any_value(trig: Cordic, value: Int) {
  require -trig.one() <= value <= trig.one()

  spec target = on_circle(value, 1 << trig.bits())

  claim is_good_bearing(trig.acos(value), target, trig.bits())
  claim is_good_bearing(trig.asin(value), swapped(target), trig.bits())

  (plan, c, factor) = (trig.plan, abs(value), zoom(trig.plan.bits, trig.plan.width))
  (acute, along) = (answer(plan, c), place(plan, c))
  if is_coarse(plan, c) { near_an_axis(plan, c) } else { between_the_axes(plan, c) }

  what_inverses_do(trig, value)
  if trig.acos(value) returns acos and trig.asin(value) returns asin {
    both_are_good(value, 1 << plan.bits, factor, acute, along, acos, asin, plan.bits)
  }
}
