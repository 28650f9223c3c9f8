// Why arccosines and arcsines are as accurate as promised. The package finds half the angle, from a
// vector of two square roots. Squaring that vector doubles its angle, and gives the wanted point.
import ../cordic { Cordic }
import ../octant { Octant }
import ../plan { Plan, guard_bits_for }
import ../root as code_roots { is_whole_root, square_roots }
import ./aims { aim_in_mirror, aim_more_loosely, aims, bulk, is_same_angle, tolerance }
import ./descent { axis_error, landing, rounded, swept }
import ./plane { Point, abs, on_axis, squares_keep_order }
import ./promises { is_good_bearing }
import ./quarters { unfolded }
import ./steps { descended }
import ./table { right_angle, tick_arc }
import ./truth { fine, length, on_circle, root, swapped }
import ./turns { chain, multiply, turns }
import ./scaling

// Whether these are the roots of 1 + c and 1 - c, scaled by 2 * one and rounded down.
spec fn are_roots(roots: Point, c: Int, one: Int) -> Bool {
  roots.x >= 0
    and roots.y >= 0
    and is_whole_root(roots.x, 4 * one * (one + c))
    and is_whole_root(roots.y, 4 * one * (one - c))
}

proof fn roots_are_small(roots: Point, c: Int, one: Int) {
  require 0 < c < one, are_roots(roots, c, one)

  claim roots.length_squared() <= 8 * one * one
  claim roots.y <= roots.x <= 3 * one and roots.x + roots.y <= 4 * one
}

proof fn product_of_roots(roots: Point, c: Int, one: Int) {
  require 0 < c < one, are_roots(roots, c, one)

  spec (a, b, height) = (roots.x, roots.y, on_circle(c, one).y)

  claim a * b * fine <= 4 * one * (height + 1) and 4 * one * height <= (a + 1) * (b + 1) * fine

  (above, below) = (4 * one * (one + c), 4 * one * (one - c))
  square = (one * one - c * c) * fine * fine
  squares_keep_order(c, one)
  product_grows(a * a, b * b, above, below)
  product_grows(above, below, (a + 1) * (a + 1), (b + 1) * (b + 1))
  mul_monotonic(height * height, square, one * one)
  squares_keep_order(a * b * fine, 4 * one * (height + 1))
  squares_keep_order(4 * one * height, (a + 1) * (b + 1) * fine)
}

proof fn square_is_near_target(roots: Point, c: Int, one: Int) {
  require 0 < c < one <= 1 << 52, are_roots(roots, c, one)

  spec gap = roots.times(roots).scaled(fine).minus(on_circle(c, one).scaled(8 * one))

  claim gap.is_within((10 * one + 2) * fine)

  roots_are_small(roots, c, one)
  product_of_roots(roots, c, one)
  squares_keep_order(gap.x, 6 * one * fine)
  squares_keep_order(gap.y, (8 * one + 2) * fine)
}

proof fn squaring_doubles(from: Point, size: Int, angle: Int, along: Int, error: Int, most: Int) {
  require from.is_within(size), along >= 0, turns(from, angle, on_axis(along), error), error <= most

  claim turns(from.times(from), 2 * angle, on_axis(along * along), error * (2 * size + most))

  (to, middle) = (on_axis(along), from.scaled(along))
  turns.keeps_length(from, angle, to, error, size)
  multiply(from, angle, to, error, from, size)
  multiply(from, angle, to, error, to, size + most)
  chain(from.times(from), angle, middle, angle, to.times(to), error * size, error * (size + most))
}

proof fn target_is_on_circle(c: Int, one: Int, factor: Int) {
  require 0 <= c <= one, one > 0, factor > 0

  claim bulk(on_circle(c, one).scaled(factor)) >= (one * fine - 2) * factor

  (target, radius) = (on_circle(c, one), one * fine)
  squares_keep_order(target.y, radius)
  mul_monotonic((radius - 2) * (radius - 2), target.length_squared(), factor * factor)
  squares_keep_order((radius - 2) * factor, bulk(target.scaled(factor)))
}

// What the roots are multiplied by to fill the registers, and so how much their square is scaled
// up.
spec fn spare(bits: Int, width: Int) -> Int {
  require 1 <= bits <= 52, bits + 6 <= width <= 61

  claim result > 0

  1 << (width - bits - 2)
}

spec fn zoom(bits: Int, width: Int) -> Int {
  require 1 <= bits <= 52, bits + 6 <= width <= 61

  claim result > 0

  (8 << bits) * spare(bits, width) * spare(bits, width)
}

// The length of the vector of roots, in the registers.
spec fn size_at(width: Int) -> Int {
  require 1 <= width <= 61

  (1415 << (width - 1)) / 1000 + 1
}

// The loop's error has to be under a twelfth of that. It limits the error's own square.
spec fn loop_limit(width: Int) -> Int {
  require 1 <= width <= 61

  size_at(width) * (fine / 12)
}

spec fn worst_error(bits: Int, width: Int) -> Int {
  require 1 <= bits <= 52, bits + 6 <= width <= 61

  in_loop = axis_error(width, bits + 2).at(size_at(width))
  from_roots = ((10 << bits) + 2) * fine * fine * spare(bits, width) * spare(bits, width)
  in_loop * (2 * size_at(width) * fine + loop_limit(width)) + from_roots
}

// The share that's left for the errors, once the rounding has had its half.
spec fn allowance(bits: Int) -> Int {
  require 1 <= bits <= 52

  tolerance(bits) - (tick_arc << (65 - bits))
}

spec fn is_within_budget(bits: Int) -> Bool {
  require 3 <= bits <= 52

  width = bits + guard_bits_for(bits + 2)
  bits + 6 <= width <= 61
    and allowance(bits) >= 0
    and axis_error(width, bits + 2).at(size_at(width)) <= loop_limit(width)
    and worst_error(bits, width) <= ((fine << bits) - 2) * zoom(bits, width) * allowance(bits)
}

proof fn every_accuracy_is_within_budget() {
  claim every bits in 3..53 { is_within_budget(bits) }
}

spec fn roots_of(plan: Plan, c: Int) -> Point {
  Point {
    x: root((4 << plan.bits) * ((1 << plan.bits) + c)),
    y: root((4 << plan.bits) * ((1 << plan.bits) - c)),
  }
}

spec fn start_for(plan: Plan, c: Int) -> Point {
  roots_of(plan, c).scaled(spare(plan.bits, plan.width))
}

spec fn target_for(plan: Plan, c: Int) -> Point {
  on_circle(c, 1 << plan.bits).scaled(zoom(plan.bits, plan.width))
}

proof fn start_fits(plan: Plan, c: Int) {
  require 0 < c < 1 << plan.bits

  spec start = start_for(plan, c)

  claim are_roots(roots_of(plan, c), c, 1 << plan.bits)
  claim 0 <= start.y <= start.x and start.is_within(size_at(plan.width))

  (roots, one, factor) = (roots_of(plan, c), 1 << plan.bits, spare(plan.bits, plan.width))
  mul_monotonic(roots.y, roots.x, factor)
  mul_monotonic(roots.length_squared(), 8 * one * one, factor * factor)
  squares_keep_order(2830 * one * factor, 1000 * size_at(plan.width))
}

proof fn before_rounding(plan: Plan, c: Int) {
  require 0 < c < 1 << plan.bits, plan.bits >= 3, is_within_budget(plan.bits)

  spec start = start_for(plan, c)
  spec (x, angle) = (landing(plan, start, plan.steps).x, swept(plan, start, plan.steps))
  spec error = worst_error(plan.bits, plan.width)

  claim turns(target_for(plan, c).scaled(fine), -2 * angle, on_axis(x * x), error)

  (roots, one, factor) = (roots_of(plan, c), 1 << plan.bits, spare(plan.bits, plan.width))
  (size, from) = (size_at(plan.width), start.scaled(fine))
  in_loop = axis_error(plan.width, plan.steps).at(size)
  start_fits(plan, c)
  descent.lands_on_axis(plan, start, size, plan.steps)
  squaring_doubles(from, size * fine, -angle, x, in_loop, loop_limit(plan.width))

  square_is_near_target(roots, c, one)
  gap = roots.times(roots).scaled(fine).minus(on_circle(c, one).scaled(8 * one))
  (limit, to) = ((10 * one + 2) * fine, target_for(plan, c).scaled(fine))
  plane.scale_cancels(gap, limit, fine * factor * factor)
  prove from.times(from).minus(to) == gap.scaled(fine * factor * factor)
  doubled = in_loop * (2 * size * fine + loop_limit(plan.width))
  turns.move_start(
    from.times(from),
    -2 * angle,
    on_axis(x * x),
    doubled,
    to,
    limit * (fine * factor * factor),
  )
}

// The answer for a cosine from 0 to 1, in ticks, and a place on the axis that it leads to.
spec fn answer(plan: Plan, c: Int) -> Int {
  if c == 0 { return right_angle }
  if c == 1 << plan.bits { return 0 }
  rounded(plan, 2 * descended(plan, start_for(plan, c), plan.steps).angle)
}

spec fn is_coarse(plan: Plan, c: Int) -> Bool { c == 0 or c == 1 << plan.bits or plan.bits <= 2 }

spec fn place(plan: Plan, c: Int) -> Int {
  (target, x) = (target_for(plan, c), landing(plan, start_for(plan, c), plan.steps).x)
  if not is_coarse(plan, c) { return x * x }
  (if answer(plan, c) == 0 { target.x } else { target.y }) * fine
}

proof fn between_the_axes(plan: Plan, c: Int) {
  require 0 < c < 1 << plan.bits, plan.bits >= 3

  claim aims(target_for(plan, c), answer(plan, c), place(plan, c), tolerance(plan.bits))

  (start, target, share) = (start_for(plan, c), target_for(plan, c), allowance(plan.bits))
  (angle, factor) = (2 * swept(plan, start, plan.steps), zoom(plan.bits, plan.width))
  every_accuracy_is_within_budget()
  before_rounding(plan, c)
  target_is_on_circle(c, 1 << plan.bits, factor)
  mul_monotonic(((fine << plan.bits) - 2) * factor, bulk(target), share)
  aims.aim_of(target, angle, place(plan, c), worst_error(plan.bits, plan.width), share)
  descent.rounding_adds_a_half(plan, 2 * descended(plan, start, plan.steps).angle)
  aims.aim_nearby(target, angle, place(plan, c), share, answer(plan, c), 1 << (65 - plan.bits))
}

// With 1 or 2 bits there are four cosines between 0 and 1, and each rounds to an axis.
proof fn coarse_answers(plan: Plan, c: Int) {
  require 0 < c < 1 << plan.bits, plan.bits <= 2

  claim answer(plan, c) == 0 or answer(plan, c) == right_angle

  start_fits(plan, c)
}

// Whether both coordinates of the target are small enough for either axis to be a good bearing.
proof fn coarse_targets(c: Int, one: Int) {
  require 0 < c < one <= 4

  claim 100 * on_circle(c, one).x <= 97 * (one * fine - 2)
  claim 100 * on_circle(c, one).y <= 97 * (one * fine - 2)

  squares_keep_order(100 * on_circle(c, one).y, 97 * (one * fine - 2))
}

proof fn near_an_axis(plan: Plan, c: Int) {
  require 0 <= c <= 1 << plan.bits, is_coarse(plan, c)

  claim aims(target_for(plan, c), answer(plan, c), place(plan, c), tolerance(plan.bits) + 8)

  (one, factor, share) = (1 << plan.bits, zoom(plan.bits, plan.width), tolerance(plan.bits))
  (target, is_flat) = (target_for(plan, c), answer(plan, c) == 0)
  (flat, rise) = if is_flat { (target, on_circle(c, one).y) } else { (swapped(target), c * fine) }
  aims.tolerance_is_under_the_sine(plan.bits)
  prove flat.length_squared() == target.length_squared()
  if 0 < c < one {
    coarse_answers(plan, c)
    coarse_targets(c, one)
    target_is_on_circle(c, one, factor)
    mul_monotonic(100 * rise, 97 * (one * fine - 2), factor)
  }

  aims.aim_along_axis(flat, share)
  if is_flat {
    aim_more_loosely(flat, 0, place(plan, c), share, share + 8)
  } else {
    aim_in_mirror(flat, 0, place(plan, c), share, 1)
  }
}

proof fn roots_are_unique(found: Int, n: Int) {
  require found >= 0, is_whole_root(found, n)

  claim found == root(n)
}

// The rest of this file ties all that to the code.
proof fn what_square_roots_do(plan: Plan, c: Int) {
  require 0 < c < 1 << plan.bits

  spec (one, spare_bits) = (1 << plan.bits, plan.guard_bits() - 2)

  claim if square_roots(one + c, one - c, plan.bits) returns (x, y) {
    Point { x: x << spare_bits, y: y << spare_bits } == start_for(plan, c)
  }

  if square_roots(one + c, one - c, plan.bits) returns (x, y) {
    roots_are_unique(x, (4 << plan.bits) * (one + c))
    roots_are_unique(y, (4 << plan.bits) * (one - c))
  }
}

proof fn half_angle_fits(plan: Plan, start: Point) {
  claim abs(descended(plan, start, plan.steps).angle) < 1 << 62

  descent.sweep_is_limited(plan, start, plan.steps)
  prove steps.half_unit(plan.width) >= 2
}

proof fn what_acute_acos_does(trig: Cordic, c: Int) {
  require 0 < c < trig.one()

  spec half = descended(trig.plan, start_for(trig.plan, c), trig.plan.steps).angle

  claim if trig.acute_acos(c) returns found { found == trig.rounded_angle(2 * half) }

  what_square_roots_do(trig.plan, c)
  half_angle_fits(trig.plan, start_for(trig.plan, c))
}

spec fn mirrors_for(value: Int) -> Octant {
  Octant { flips_y: false, flips_x: value < 0, swaps: false }
}

proof fn what_inverses_do(trig: Cordic, value: Int) {
  require -trig.one() <= value <= trig.one()

  spec angle = unfolded(answer(trig.plan, abs(value)), mirrors_for(value))

  claim is_same_angle(trig.acos(value), angle)
    and is_same_angle(trig.asin(value), right_angle - angle)

  (plan, c) = (trig.plan, abs(value))
  if 0 < c < trig.one() {
    half = descended(plan, start_for(plan, c), plan.steps).angle
    what_acute_acos_does(trig, c)
    half_angle_fits(plan, start_for(plan, c))
    descent.what_rounding_does(trig, 2 * half)
    descent.rounding_adds_a_half(plan, 2 * half)
    descent.sweep_is_limited(plan, start_for(plan, c), plan.steps)
    if plan.bits <= 2 { coarse_answers(plan, c) }
    prove abs(answer(plan, c)) < 2 * right_angle
  }
}

proof fn any_value_aims(plan: Plan, value: Int) {
  require abs(value) <= 1 << plan.bits

  spec (target, along) = (target_for(plan, value), place(plan, abs(value)))
  spec angle = unfolded(answer(plan, abs(value)), mirrors_for(value))

  claim aims(target, angle, along, tolerance(plan.bits) + 100)
  claim aims(swapped(target), right_angle - angle, along, tolerance(plan.bits) + 100)

  (c, share) = (abs(value), tolerance(plan.bits))
  if is_coarse(plan, c) { near_an_axis(plan, c) } else { between_the_axes(plan, c) }

  aims.aim_unfolded(target_for(plan, c), answer(plan, c), along, share + 8, mirrors_for(value))
  aim_in_mirror(target, angle, along, share + 32, 1)
  aim_more_loosely(swapped(target), right_angle - angle, along, share + 40, share + 100)
}

proof fn target_is_long(value: Int, one: Int, factor: Int) {
  require abs(value) <= one, one > 0, factor > 0

  spec target = on_circle(value, one)

  claim length(target) >= fine and bulk(target.scaled(factor)) >= 1 << 60
  claim length(swapped(target)) >= fine and bulk(swapped(target).scaled(factor)) >= 1 << 60

  target_is_on_circle(abs(value), one, factor)
  scaling.length_is_right(target)
}

pub proof fn of_any_value(trig: Cordic, value: Int) {
  require -trig.one() <= value <= trig.one()

  spec target = on_circle(value, 1 << trig.bits())

  claim is_good_bearing(trig.acos(value), target, trig.bits())
  claim is_good_bearing(trig.asin(value), swapped(target), trig.bits())

  (plan, factor) = (trig.plan, zoom(trig.plan.bits, trig.plan.width))
  (angle, along) = (unfolded(answer(plan, abs(value)), mirrors_for(value)), place(plan, abs(value)))
  any_value_aims(plan, value)
  what_inverses_do(trig, value)
  target_is_long(value, 1 << plan.bits, factor)
  if trig.acos(value) returns found {
    aims.aim_is_good(target, factor, found, angle, along, plan.bits)
  }

  if trig.asin(value) returns found {
    aims.aim_is_good(swapped(target), factor, found, right_angle - angle, along, plan.bits)
  }
}
