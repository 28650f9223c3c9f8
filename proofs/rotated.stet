// Why a turned vector is as accurate as promised.
import ../angle { Angle, nearest_quarter }
import ../cordic { Cordic }
import ../octant { Octant, fold_vector }
import ../plan { Plan, guard_bits_for }
import ../rotations { Registers, after_turning }
import ../vector { Vector }
import ./aims { unfolded_point }
import ./descent { folded }
import ./images { extent, is_near, reverses, speck }
import ./plane { Point, abs }
import ./promises { is_good_vector, may_not_fit, point, ticks }
import ./quarters { only_right_angles, quarter_turned }
import ./scaling { Zoom, fits, is_affordable, shift_noise, shrink, shrunk, shrunk_error, zoom_for }
import ./scaling { is_close_coordinate }
import ./steps { Bound, both_off, point_in, turning_error }
import ./table { right_angle }
import ./truth { fine, length, swapped, turned }
import ./turns

// The most that the loop can be off by, once its gain is off.
spec fn loop_error(width: Int, steps: Int) -> Bound {
  require 1 <= width <= 61, 1 <= steps <= 54

  shrunk_error(turning_error(width, steps), width, steps)
}

// The same, after the mirrors and the right angles.
spec fn worst_error(width: Int, steps: Int) -> Bound {
  require 1 <= width <= 61, 1 <= steps <= 54

  loop_error(width, steps).plus(6 * speck, 0)
}

spec fn is_within_budget(bits: Int) -> Bool {
  require 1 <= bits <= 52

  width = bits + guard_bits_for(bits + 2)
  width <= 61 and is_affordable(worst_error(width, bits + 2), bits, width)
}

proof fn every_accuracy_is_within_budget() {
  claim every bits in 1..53 { is_within_budget(bits) }
}

// Where the loop leaves a loaded vector, once its gain is off, and how far off that can be.
spec fn looped(plan: Plan, start: Point, units: Int) -> Point {
  opaque

  registers = Registers { x: start.x, y: start.y, angle: units >> (61 - plan.width) }
  end = after_turning(plan, registers, plan.steps)
  Point { x: shrunk(end.x, plan.width), y: shrunk(end.y, plan.width) }
}

spec fn looped_error(plan: Plan, size: Int) -> Int {
  opaque

  loop_error(plan.width, plan.steps).at(size) + shift_noise(plan.width)
}

proof fn looped_is_near(plan: Plan, start: Point, size: Int, units: Int) {
  require start.is_within(size), abs(units) <= 1 << 61

  claim is_near(looped(plan, start, units), start, 4 * units, looped_error(plan, size))

  registers = Registers { x: start.x, y: start.y, angle: units >> (61 - plan.width) }
  end = point_in(after_turning(plan, registers, plan.steps))
  steps.turning_is_accurate(plan, start, size, units)
  in_loop = turning_error(plan.width, plan.steps)
  scaling.take_off_gain(start, size, plan.steps, 4 * units, end, in_loop, plan.width)
  error = loop_error(plan.width, plan.steps).at(size)
  turns.is_near_truth(start, 4 * units, end.scaled(shrink(plan.width)), error)
  scaling.shrinking_is_a_product(end.x, plan.width)
  scaling.shrinking_is_a_product(end.y, plan.width)
}

// What `turned_evenly` makes of the loop's answer, for a start on the x axis or on the diagonal.
spec fn from_axis(end: Point, length: Int, units: Int) -> Point {
  (x, y) = (max(-length, min(end.x, length)), max(-length, min(end.y, length)))
  ahead = Point { x, y: if abs(units) == 1 << 61 { x } else { y } }
  if units < 0 { ahead.mirrored() } else { ahead }
}

spec fn from_diagonal(end: Point, units: Int) -> Point {
  ahead = Point { x: if abs(units) == 1 << 61 { 0 } else { end.x }, y: end.y }
  if units < 0 { swapped(ahead) } else { ahead }
}

pub spec fn evenly(plan: Plan, start: Point, units: Int) -> Point {
  opaque

  if start.y == 0 {
    return from_axis(looped(plan, start, abs(units)), start.x, units)
  }

  if start.y == start.x { return from_diagonal(looped(plan, start, abs(units)), units) }
  looped(plan, start, units)
}

proof fn near_from_axis(end: Point, start: Point, units: Int, error: Int) {
  require 0 <= start.x <= 1 << 61, start.y == 0, is_near(end, start, 4 * abs(units), error)

  claim is_near(from_axis(end, start.x, units), start, 4 * units, error + 2 * speck)

  angle = 4 * abs(units)
  images.truth_is_within_amplitude(start.x, angle)
  images.truth_is_mirrored(start, angle)
  images.truth_follows_the_angle(start, -angle, 1)
}

proof fn near_from_diagonal(end: Point, start: Point, units: Int, error: Int) {
  require start.y == start.x, extent(start) <= 1 << 61, is_near(end, start, 4 * abs(units), error)

  claim is_near(from_diagonal(end, units), start, 4 * units, error + 2 * speck)

  images.truth_is_swapped(start, 4 * abs(units))
  images.truth_follows_the_angle(start, -4 * abs(units), 1)
}

proof fn evenly_is_near(plan: Plan, start: Point, size: Int, units: Int) {
  require start.is_within(size), 0 <= start.y <= start.x <= 1 << 61, abs(units) <= 1 << 61

  spec error = looped_error(plan, size)

  claim is_near(evenly(plan, start, units), start, 4 * units, error + 2 * speck)

  looped_is_near(plan, start, size, abs(units))  // From a mirror, the loop only turns one way.
  if start.y == 0 {
    near_from_axis(looped(plan, start, abs(units)), start, units, error)
  } else if start.y == start.x {
    near_from_diagonal(looped(plan, start, abs(units)), start, units, error)
  } else {
    looped_is_near(plan, start, size, units)
  }
}

// Where any angle takes a loaded vector in the first eighth.
pub spec fn around(plan: Plan, start: Point, angle: Angle) -> Point {
  opaque

  (quarters, rest) = nearest_quarter(angle)
  quarter_turned(evenly(plan, start, rest), quarters)
}

// An angle's whole quarter turns, of which there are 4 just short of a turn.
spec fn quarters_in(angle: Angle) -> Int {
  opaque

  claim 0 <= result <= 4 and result % 4 == nearest_quarter(angle).0
  claim ticks(angle) == result * right_angle + 4 * nearest_quarter(angle).1

  (nearest, rest) = nearest_quarter(angle)
  if nearest == 0 and rest < 0 { 4 } else { nearest }
}

proof fn around_is_near(plan: Plan, start: Point, size: Int, angle: Angle) {
  require start.is_within(size), 0 <= start.y <= start.x <= 1 << 61

  spec error = looped_error(plan, size)

  claim is_near(around(plan, start, angle), start, ticks(angle), error + 3 * speck)

  rest = nearest_quarter(angle).1
  end = evenly(plan, start, rest)
  prove around(plan, start, angle) == quarter_turned(end, quarters_in(angle))
  evenly_is_near(plan, start, size, rest)
  images.near_after_quarters(end, start, 4 * rest, error + 2 * speck, quarters_in(angle))
}

// The same for the vector that these mirrors brought there.
pub spec fn in_registers(plan: Plan, start: Point, mirrors: Octant, angle: Angle) -> Point {
  opaque

  unfolded_point(around(plan, start, mirrors.fold_turn(angle)), mirrors)
}

proof fn registers_are_near(plan: Plan, start: Point, size: Int, mirrors: Octant, angle: Angle) {
  require start.is_within(size), 0 <= start.y <= start.x <= 1 << 61, angle.units != 0

  spec (end, loaded) = (in_registers(plan, start, mirrors, angle), unfolded_point(start, mirrors))
  spec error = looped_error(plan, size)

  claim is_near(end, loaded, ticks(angle), error + 5 * speck)

  turn = mirrors.fold_turn(angle)
  inner = around(plan, start, turn)
  around_is_near(plan, start, size, turn)
  images.near_after_unfolding(inner, start, ticks(turn), error + 3 * speck, mirrors)
  if reverses(mirrors) {
    images.near_after_quarters(end, loaded, -ticks(turn), error + 4 * speck, 4)
  }
}

// A vector's image in the first eighth, once it's loaded.
pub spec fn start_for(plan: Plan, vector: Vector) -> Point {
  zoom_for(plan, vector).loaded(folded(vector))
}

pub proof fn start_is_in_first_eighth(plan: Plan, vector: Vector) {
  spec (start, zoom) = (start_for(plan, vector), zoom_for(plan, vector))

  claim 0 <= start.y <= start.x < 1 << 61
  claim unfolded_point(start, fold_vector(vector).mirrors) == zoom.loaded(point(vector))

  scaling.load_keeps_order(zoom, folded(vector))
  scaling.what_load_magnitude_does(plan, vector, fold_vector(vector).x)
  scaling.signs_are_alike(zoom, vector.x)
}

// The answer, whether or not it fits.
pub spec fn answer(plan: Plan, vector: Vector, angle: Angle) -> Point {
  opaque

  (quarters, rest) = nearest_quarter(angle)
  if rest == 0 { return quarter_turned(point(vector), quarters) }
  end = in_registers(plan, start_for(plan, vector), fold_vector(vector).mirrors, angle)
  zoom_for(plan, vector).unloaded(end)
}

proof fn near_is_good_enough(plan: Plan, zoom: Zoom, v: Point, angle: Int, end: Point) {
  require zoom.suits(v), zoom.width == plan.width
  require is_near(end, zoom.loaded(v), angle, looped_error(plan, zoom.size(v)) + 5 * speck)

  claim is_close_coordinate(zoom.unload(end.x), turned(v, angle).x, length(v), plan.bits)
  claim is_close_coordinate(zoom.unload(end.y), turned(v, angle).y, length(v), plan.bits)

  (to, down) = (turned(zoom.loaded(v), angle), zoom.down())
  turns.truth_is_near(zoom.loaded(v), angle)
  scaling.before_loading(zoom, v, angle, to, 2)
  turns.is_near_scaled_truth(v, zoom.up(), angle, to.scaled(down), (2 + both_off) * down)

  (bound, error) = (worst_error(plan.width, plan.steps), looped_error(plan, zoom.size(v)))
  unfold looped_error(plan, zoom.size(v))
  mul_monotonic(abs(end.x * fine - to.x), error + 5 * speck, down)
  mul_monotonic(abs(end.y * fine - to.y), error + 5 * speck, down)
  prove if v.x == 0 and v.y == 0 { turned(v, angle) == v }
  every_accuracy_is_within_budget()
  scaling.register_is_good(zoom, v, end.x, turned(v, angle).x, bound, plan.bits)
  scaling.register_is_good(zoom, v, end.y, turned(v, angle).y, bound, plan.bits)
}

pub proof fn answer_is_good(plan: Plan, vector: Vector, angle: Angle) {
  spec (v, found) = (point(vector), answer(plan, vector, angle))

  claim is_close_coordinate(found.x, turned(v, ticks(angle)).x, length(v), plan.bits)
  claim is_close_coordinate(found.y, turned(v, ticks(angle)).y, length(v), plan.bits)

  if nearest_quarter(angle).1 == 0 {
    prove found == quarter_turned(v, quarters_in(angle))
    only_right_angles(v, 1 << 64, quarters_in(angle))
    turns.is_near_truth(v, ticks(angle), found.scaled(fine), 8 << 64)
  } else {
    (zoom, start) = (zoom_for(plan, vector), start_for(plan, vector))
    mirrors = fold_vector(vector).mirrors
    start_is_in_first_eighth(plan, vector)
    scaling.loading(zoom, v)
    registers_are_near(plan, start, zoom.size(v), mirrors, angle)
    near_is_good_enough(plan, zoom, v, ticks(angle), in_registers(plan, start, mirrors, angle))
  }
}

// These two are what tie the rest to the code.
proof fn what_turned_evenly_does(trig: Cordic, start: Vector, units: Int) {
  require 0 <= start.y <= start.x < 1 << 61, abs(units) <= 1 << 61

  claim point(trig.turned_evenly(start, units)) == evenly(trig.plan, point(start), units)
}

pub proof fn what_rotate_does(trig: Cordic, vector: Vector, angle: Angle) {
  spec exact = answer(trig.plan, vector, angle)

  claim if trig.rotate(vector, angle) returns found { point(found) == exact }
  claim if trig.rotate(vector, angle) fails _ { not (fits(exact.x) and fits(exact.y)) }

  if nearest_quarter(angle).1 != 0 {
    (plan, image, scale) = (trig.plan, fold_vector(vector), scaling.scale_for(trig.plan, vector))
    turn = image.mirrors.fold_turn(angle)
    (quarters, rest) = nearest_quarter(turn)
    scaling.what_load_magnitude_does(plan, vector, image.x)  // This one sets the scale.
    scaling.what_load_magnitude_does(plan, vector, image.y)  // It's loaded at the same scale.
    start = Vector { x: scale.load_magnitude(image.x), y: scale.load_magnitude(image.y) }
    prove point(start) == start_for(plan, vector)
    what_turned_evenly_does(trig, start, rest)
    end = trig.turned_evenly(start, rest).turned_by_quarters(quarters)
    (x, y) = image.mirrors.unfold_point(end.x, end.y)
    prove Point { x, y } == in_registers(plan, point(start), image.mirrors, angle)
    scaling.what_unload_does(plan, vector, x)
    scaling.what_unload_does(plan, vector, y)
  }
}

pub proof fn by_any_angle(trig: Cordic, vector: Vector, angle: Angle) {
  spec (exact, size) = (turned(point(vector), ticks(angle)), length(point(vector)))

  claim if trig.rotate(vector, angle) returns found {
    is_good_vector(found, exact, size, trig.bits())
  }

  claim if trig.rotate(vector, angle) fails _ { may_not_fit(exact, size, trig.bits()) }

  found = answer(trig.plan, vector, angle)
  what_rotate_does(trig, vector, angle)
  answer_is_good(trig.plan, vector, angle)
  scaling.too_large_is_near_limit(found.x, exact.x, size, trig.bits())
  scaling.too_large_is_near_limit(found.y, exact.y, size, trig.bits())  // Either may not fit.
}
