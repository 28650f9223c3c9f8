// Why sines and cosines are as accurate as promised.
import ../angle { Angle }
import ../constants
import ../cordic { Cordic }
import ../octant { Octant, fold_angle }
import ../plan { Plan, at_width, guard_bits_for, nearest }
import ../rotations { Registers, after_turning }
import ./plane { Point, abs, on_axis }
import ./promises { is_good_sine, ticks }
import ./quarters { add_right_angles, quarter_turned, unfolded }
import ./steps { point_in, turning_error, turning_is_accurate }
import ./table { gain, right_angle }
import ./truth { cosine, fine, sine, turned }
import ./turns { is_near_truth, loosen, move_start, rescale, truth_is_near }

spec fn start_length(width: Int) -> Int {
  require 1 <= width <= 61

  (1 << width) - at_width(constants.excess, width)
}

// The most that the registers can be off by. It includes the start's not stretching to exactly 1.
spec fn worst_error(width: Int, steps: Int) -> Int {
  require 1 <= width <= 61, 1 <= steps <= 54

  start = start_length(width)
  turning_error(width, steps).at(start) + abs(start * gain(steps) - (fine << width))
}

// Before it's rounded, a sine is off by at most this, which is 0.498 of its last bit.
spec fn allowance(bits: Int) -> Int {
  require 1 <= bits <= 52

  (fine >> bits) / 1000 * 498
}

spec fn is_within_budget(bits: Int) -> Bool {
  require 1 <= bits <= 52

  width = bits + guard_bits_for(bits + 2)
  width <= 61 and worst_error(width, bits + 2) <= allowance(bits) << width
}

proof fn every_accuracy_is_within_budget() {
  claim every bits in 1..53 { is_within_budget(bits) }
}

// Where the loop leaves a sine's vector, for an angle in the first eighth.
spec fn unrounded(plan: Plan, units: Int) -> Point {
  start = Registers { x: start_length(plan.width), y: 0, angle: units >> (61 - plan.width) }
  point_in(after_turning(plan, start, plan.steps))
}

proof fn before_rounding(plan: Plan, units: Int) {
  require 0 <= units <= 1 << 61

  spec found = unrounded(plan, units).scaled(fine >> plan.width)

  claim abs(found.x - cosine(4 * units)) <= allowance(plan.bits)
  claim abs(found.y - sine(4 * units)) <= allowance(plan.bits)

  (size, full) = (start_length(plan.width), 1 << plan.width)
  (from, to) = (on_axis(size).scaled(gain(plan.steps)), unrounded(plan, units).scaled(fine))
  (one, gap) = (on_axis(fine).scaled(full), size * gain(plan.steps) - (fine << plan.width))
  turning_is_accurate(plan, on_axis(size), size, units)
  move_start(from, 4 * units, to, turning_error(plan.width, plan.steps).at(size), one, abs(gap))

  every_accuracy_is_within_budget()
  loosen(one, 4 * units, to, worst_error(plan.width, plan.steps), allowance(plan.bits) * full)
  prove (fine >> plan.width) * full == fine
  prove found.scaled(full) == to
  rescale(on_axis(fine), 4 * units, found, allowance(plan.bits), full)
  is_near_truth(on_axis(1), 4 * units, found, allowance(plan.bits))
}

// Whether a sine or a cosine is good, with room for the mirrors' tiny errors.
spec fn is_close(found: Int, exact: Int, bits: Int) -> Bool {
  opaque

  require 1 <= bits <= 52

  1000 * (abs(found * (fine >> bits) - exact) + 100) <= 999 * (fine >> bits)
}

proof fn rounding_adds_a_half(n: Int, exact: Int, bits: Int, guard_bits: Int) {
  require 1 <= bits <= 52, 6 <= guard_bits, bits + guard_bits <= 61
  require abs(n * (fine >> (bits + guard_bits)) - exact) <= allowance(bits) + 50

  claim is_close(nearest(n, guard_bits), exact, bits)

  (rounded, small) = (nearest(n, guard_bits), fine >> (bits + guard_bits))
  half = 1 << (guard_bits - 1)
  prove fine >> bits == 2 * half * small
  mul_monotonic(rounded * 2 * half - n, half, small)
  mul_monotonic(-half, rounded * 2 * half - n, small)
}

// The true sine and cosine have the same mirrors as the package's.
proof fn truth_is_symmetric(angle: Int, count: Int) {
  require 0 <= count <= 4

  spec image = quarter_turned(Point { x: cosine(angle), y: -sine(angle) }, count)

  claim abs(cosine(count * right_angle - angle) - image.x) <= 10
  claim abs(sine(count * right_angle - angle) - image.y) <= 10

  point = turned(on_axis(1), angle)
  truth_is_near(on_axis(1), angle)
  turns.mirror(on_axis(fine), angle, point, 2)
  add_right_angles(on_axis(1), 1, -angle, point.mirrored(), 2, count)
  is_near_truth(on_axis(1), count * right_angle - angle, image, 10)
}

// This is what ties the rest to the code.
proof fn what_sin_cos_does(trig: Cordic, units: Int) {
  require 0 < units <= 1 << 61

  spec found = trig.sin_cos(Angle { units: u64(units) })
  spec point = unrounded(trig.plan, units)

  claim found.cos == nearest(point.x, trig.guard_bits())
  claim found.sin == nearest(if units == 1 << 61 { point.x } else { point.y }, trig.guard_bits())
}

proof fn mirrors_give_the_rest(trig: Cordic, angle: Angle) {
  spec (units, mirrors) = (fold_angle(angle).0, fold_angle(angle).1)
  spec first = trig.sin_cos(Angle { units: u64(units) })
  spec across = if mirrors.swaps { first.sin } else { first.cos }
  spec up = if mirrors.swaps { first.cos } else { first.sin }

  claim trig.cos(angle) == if mirrors.flips_x { -across } else { across }
  claim trig.sin(angle) == if mirrors.flips_y { -up } else { up }
}

proof fn first_eighth(trig: Cordic, units: Int) {
  require 0 <= units <= 1 << 61

  spec found = trig.sin_cos(Angle { units: u64(units) })

  claim is_close(found.cos, cosine(4 * units), trig.bits())
  claim is_close(found.sin, sine(4 * units), trig.bits())

  if units == 0 {
    prove cosine(0) == fine and sine(0) == 0
  } else {
    point = unrounded(trig.plan, units)
    what_sin_cos_does(trig, units)  // The code rounds this point.
    before_rounding(trig.plan, units)
    rounding_adds_a_half(point.x, cosine(4 * units), trig.bits(), trig.guard_bits())
    if units == 1 << 61 {
      truth_is_symmetric(4 * units, 1)
      rounding_adds_a_half(point.x, sine(4 * units), trig.bits(), trig.guard_bits())
    } else {
      rounding_adds_a_half(point.y, sine(4 * units), trig.bits(), trig.guard_bits())
    }
  }
}

proof fn mirrors_keep_accuracy(cos: Int, sin: Int, in_eighth: Int, mirrors: Octant, bits: Int) {
  require 1 <= bits <= 52
  require is_close(cos, cosine(in_eighth), bits), is_close(sin, sine(in_eighth), bits)

  spec (across, up) = (if mirrors.swaps { sin } else { cos }, if mirrors.swaps { cos } else { sin })
  spec angle = unfolded(in_eighth, mirrors)

  claim is_good_sine(if mirrors.flips_x { -across } else { across }, cosine(angle), bits)
  claim is_good_sine(if mirrors.flips_y { -up } else { up }, sine(angle), bits)

  in_quarter = if mirrors.swaps { right_angle - in_eighth } else { in_eighth }
  in_half = if mirrors.flips_x { 2 * right_angle - in_quarter } else { in_quarter }
  truth_is_symmetric(in_eighth, 1)
  truth_is_symmetric(in_quarter, 2)
  truth_is_symmetric(in_half, 4)
}

pub proof fn all_around(trig: Cordic, angle: Angle) {
  claim is_good_sine(trig.sin(angle), sine(ticks(angle)), trig.bits())
  claim is_good_sine(trig.cos(angle), cosine(ticks(angle)), trig.bits())

  (units, mirrors) = fold_angle(angle)
  first = trig.sin_cos(Angle { units: u64(units) })
  mirrors_give_the_rest(trig, angle)
  first_eighth(trig, units)
  mirrors_keep_accuracy(first.cos, first.sin, 4 * units, mirrors, trig.bits())
}

pub proof fn truth_is_within_one(angle: Int) {
  claim abs(sine(angle)) <= fine and abs(cosine(angle)) <= fine

  (ray, size) = (truth.ray(angle), truth.ray_length(angle))
  long = on_axis(1).scaled(fine).times(ray)
  turns.rays_have_their_length(angle)
  plane.coordinates_are_within(ray, size)
  quotient_is_within(long.x, size, fine)
  quotient_is_within(long.y, size, fine)
}

proof fn quotient_is_within(n: Int, divisor: Int, limit: Int) {
  require divisor > 0, abs(n) <= limit * divisor

  claim abs(n.floor_div(divisor)) <= limit
}

pub proof fn good_sine_is_within_one(found: Int, exact: Int, bits: Int) {
  require 1 <= bits <= 52, is_good_sine(found, exact, bits), abs(exact) <= fine + 2

  claim -(1 << bits) <= found <= 1 << bits
}

// A good sine of plus or minus one has its true value within the last bit before that.
pub proof fn peaks_are_near_one(exact: Int, bits: Int) {
  require 1 <= bits <= 52

  claim if is_good_sine(1 << bits, exact, bits) { exact >= fine - (fine >> bits) }
  claim if is_good_sine(-(1 << bits), exact, bits) { exact <= (fine >> bits) - fine }
}
