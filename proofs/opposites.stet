// Why a triangle's opposite side is as promised. The turn costs under sqrt(2) times the shorter
// side's share of the allowance, and the length costs the opposite side's share. What's left of the
// longer side's pays for the scaling.
import ../angle { Angle }
import ../cordic { Cordic, Polar }
import ../plan { Bits, Plan }
import ../vector { Scale, Vector }
import ./descent
import ./lengths
import ./plane { Point, abs, on_axis, scale_cancels, square_is_within, squares_keep_order }
import ./plane { limit_grows, sum_is_within }
import ./promises { is_good_coordinate, point, ticks }
import ./quarters { only_right_angles }
import ./rotated
import ./scaling { Zoom, fits, is_close_coordinate }
import ./table { right_angle }
import ./truth { fine, length, opposite_side, root, turned }
import ./turns
import ./waves

// The scale that the package picks for two sides. It's for the widest registers at any accuracy,
// where the one that `scaling.zoom_for` gives a vector is for the plan's width.
spec fn widest_zoom(longer: Int) -> Zoom {
  opaque

  require 0 < longer <= Int.max_value()

  claim result.width == 61 and 1 << 63 <= longer * result.up() < 1 << 64

  Zoom { zeros: Scale.new(u64(longer), 61).zeros, width: 61 }
}

proof fn sides_are_loaded(a: Int, b: Int) {
  require 0 < b <= a <= Int.max_value()

  spec zoom = widest_zoom(a)
  spec (long, short) = (zoom.load(a), zoom.load(b))

  claim 0 <= short <= long < 1 << 61 and zoom.down() == 8
  claim 0 <= a * zoom.up() - 8 * long < 8 and 0 <= b * zoom.up() - 8 * short < 8
}

// More than a close coordinate can be off by.
spec fn leeway(size: Int, bits: Bits) -> Int {
  opaque

  fine / 2 + ((9 * size / 10) >> bits) + 1
}

proof fn close_is_within_leeway(found: Int, exact: Int, size: Int, bits: Bits) {
  require is_close_coordinate(found, exact, size, bits), size >= 0

  claim abs(found * fine - exact) <= leeway(size, bits)
}

// The same for a point, both of whose coordinates may be off.
spec fn point_leeway(size: Int, bits: Bits) -> Int { 1415 * leeway(size, bits) / 1000 + 1 }

spec fn span_of(p: Point) -> Int { root(p.length_squared()) }

// A point that's near another is nearly as long, whatever their scales.
proof fn spans_are_near(p: Point, p_scale: Int, q: Point, q_scale: Int, gap: Int) {
  require p_scale > 0, q_scale > 0, p.scaled(p_scale).minus(q.scaled(q_scale)).is_within(gap)

  spec limit = (span_of(q) + 1) * q_scale + gap

  claim span_of(p) * p_scale <= limit

  between = p.scaled(p_scale).minus(q.scaled(q_scale))
  sum_is_within(q.scaled(q_scale), between, (span_of(q) + 1) * q_scale, gap)
  prove p.scaled(p_scale).is_within(limit)
  mul_monotonic(span_of(p) * span_of(p), p.length_squared(), p_scale * p_scale)
  squares_keep_order(span_of(p) * p_scale, limit)
}

spec fn true_gap(a: Int, b: Int, angle: Int) -> Point {
  on_axis(a * fine).minus(turned(on_axis(b), angle))
}

proof fn truth_makes_a_triangle(a: Int, b: Int, angle: Int) {
  require 0 < b <= a

  claim (a - b) * fine - 3 <= opposite_side(a, b, angle) <= (a + b) * fine + 3

  (end, gap, long) = (turned(on_axis(b), angle), true_gap(a, b, angle), on_axis(a * fine))
  turns.truth_is_near(on_axis(b), angle)
  turns.keeps_length(on_axis(b * fine), angle, end, 2, b * fine)
  axis_has_its_span(a * fine)
  spans_are_near(gap, 1, long, 1, b * fine + 2)
  spans_are_near(long, 1, gap, 1, b * fine + 2)
}

proof fn axis_has_its_span(n: Int) {
  require n >= 0

  claim span_of(on_axis(n)) == n
}

// Where the package turns the loaded shorter side to, and how far that is from the longer's end.
spec fn end_of(plan: Plan, short: Int, corner: Angle) -> Point {
  opaque

  require 0 <= short < 1 << 61

  claim abs(result.x) <= short and abs(result.y) <= short

  waves.answer_is_within_amplitude(plan, Vector { x: short, y: 0 }, corner)
  rotated.answer(plan, Vector { x: short, y: 0 }, corner)
}

spec fn gap_of(plan: Plan, long: Int, short: Int, corner: Angle) -> Vector {
  require 0 <= short <= long < 1 << 61

  end = end_of(plan, short, corner)
  Vector { x: long - end.x, y: end.y }
}

spec fn distance(plan: Plan, long: Int, short: Int, corner: Angle) -> Int {
  opaque

  require 0 <= short <= long < 1 << 61

  lengths.answer(plan, gap_of(plan, long, short, corner))
}

proof fn end_is_near(plan: Plan, b: Int, up: Int, short: Int, corner: Angle) {
  require 0 <= short < 1 << 61, up > 0, 0 <= b * up - 8 * short < 8

  spec (end, exact) = (end_of(plan, short, corner).scaled(fine), turned(on_axis(b), ticks(corner)))
  spec error = 8 * (point_leeway(short * fine, plan.bits) + 2 + fine)

  claim end.scaled(8).minus(exact.scaled(up)).is_within(error + 2 * up)

  (angle, size, found) = (ticks(corner), short * fine, end_of(plan, short, corner))
  (ideal, limit) = (turned(on_axis(short), angle), point_leeway(size, plan.bits))
  unfold end_of(plan, short, corner)
  rotated.answer_is_good(plan, Vector { x: short, y: 0 }, corner)
  axis_has_its_span(size)
  close_is_within_leeway(found.x, ideal.x, size, plan.bits)
  close_is_within_leeway(found.y, ideal.y, size, plan.bits)
  square_is_within(end.minus(ideal), leeway(size, plan.bits), limit)

  turns.truth_is_near(on_axis(short), angle)
  turns.move_end(on_axis(size), angle, ideal, 2, end, limit)
  turns.rescale(on_axis(size), angle, end, 2 + limit, 8)
  start = on_axis(b).scaled(fine).scaled(up)
  plane.axis_is_within(8 * size - start.x, 8 * fine)
  turns.move_start(on_axis(8 * size), angle, end.scaled(8), 8 * (2 + limit), start, 8 * fine)
  turns.is_near_scaled_truth(on_axis(b), up, angle, end.scaled(8), error)
}

proof fn gap_is_near(plan: Plan, a: Int, b: Int, up: Int, long: Int, short: Int, corner: Angle) {
  require 0 <= short <= long < 1 << 61, 0 < up <= 1 << 63
  require 0 <= a * up - 8 * long < 8, 0 <= b * up - 8 * short < 8

  spec size = length(point(gap_of(plan, long, short, corner)))
  spec limit = point_leeway(short * fine, plan.bits)

  claim abs(8 * size - opposite_side(a, b, ticks(corner)) * up) <= 8 * limit + 17 * fine

  (end, ideal) = (end_of(plan, short, corner).scaled(fine), turned(on_axis(b), ticks(corner)))
  (found, exact) = (on_axis(long * fine).minus(end), true_gap(a, b, ticks(corner)))
  (miss, error) = (end.scaled(8).minus(ideal.scaled(up)), 8 * (limit + 2 + fine) + 2 * up)
  end_is_near(plan, b, up, short, corner)
  dropped = (a * up - 8 * long) * fine
  plane.axis_is_within(dropped, 8 * fine)
  sum_is_within(miss, on_axis(dropped), error, 8 * fine)
  spans_are_near(exact, up, found, 8, error + 8 * fine)
  spans_are_near(found, 8, exact, up, error + 8 * fine)
}

proof fn distance_is_near(plan: Plan, long: Int, short: Int, corner: Angle) {
  require 0 <= short <= long < 1 << 61

  spec found = distance(plan, long, short, corner)
  spec size = length(point(gap_of(plan, long, short, corner)))

  claim abs(found * fine - size) <= leeway(size, plan.bits) and fits(found)

  gap = gap_of(plan, long, short, corner)
  unfold distance(plan, long, short, corner)
  lengths.answer_is_good(plan, gap)
  close_is_within_leeway(found, size, size, plan.bits)
  gap_is_short(point(gap))
  leeway_is_under_half(size, plan.bits)
}

proof fn gap_is_short(gap: Point) {
  require abs(gap.x) <= 1 << 62, abs(gap.y) <= 1 << 61

  claim length(gap) <= (5 << 60) * fine

  squares_keep_order(gap.x, 1 << 62)
  squares_keep_order(gap.y, 1 << 61)
}

proof fn leeway_is_under_half(size: Int, bits: Bits) {
  require size >= 0

  claim leeway(size, bits) <= fine + size / 2
}

// This is the budget. The error and the true sides are scaled as the registers are, times 8.
proof fn errors_add_up(error: Int, a: Int, b: Int, c: Int, short: Int, size: Int, bits: Bits) {
  spec from_turn = 8 * point_leeway(short, bits) + 17 * fine

  require 0 <= 8 * short <= b <= a, a >= fine << 63, c >= 0, 0 <= 8 * size <= c + from_turn
  require error <= max(from_turn + 8 * leeway(size, bits), 17 * fine)

  claim (1000 * error) << bits <= 999 * (a + b + c)
}

// A side's allowance is a share of the perimeter, and it may use all of that. `unloading` in
// scaling.stet is about a share of a vector's length, and has to leave a tenth of it to spare.
proof fn unloading_keeps_it_good(
  found: Int,
  n: Int,
  exact: Int,
  perimeter: Int,
  up: Int,
  bits: Bits,
) {
  require up > 0, 2 * abs(found * up - 8 * n) <= up
  require (1000 * abs(8 * n * fine - exact * up)) << bits <= 999 * perimeter * up

  claim is_good_coordinate(found, exact, perimeter, bits)

  (beyond_half, error) = (abs(found * fine - exact) - fine / 2, abs(8 * n * fine - exact * up))
  mul_monotonic(beyond_half * up, error, 1 << bits)
}

// The answer before it's held to the difference of the sides, whether or not it fits.
spec fn unloaded(plan: Plan, a: Int, b: Int, corner: Angle) -> Int {
  opaque

  require 0 < b <= a <= Int.max_value()

  sides_are_loaded(a, b)
  (long, short) = (widest_zoom(a).load(a), widest_zoom(a).load(b))
  widest_zoom(a).unload(min(distance(plan, long, short, corner), long + short))
}

proof fn unloaded_is_good(plan: Plan, a: Int, b: Int, corner: Angle) {
  require 0 < b <= a <= Int.max_value()

  spec (found, exact) = (unloaded(plan, a, b, corner), opposite_side(a, b, ticks(corner)))

  claim is_good_coordinate(found, exact, (a + b) * fine + exact, plan.bits) and found <= a + b

  (zoom, up) = (widest_zoom(a), widest_zoom(a).up())
  (long, short) = (zoom.load(a), zoom.load(b))
  size = length(point(gap_of(plan, long, short, corner)))
  n = min(distance(plan, long, short, corner), long + short)
  gap_is_near(plan, a, b, up, long, short, corner)
  distance_is_near(plan, long, short, corner)
  truth_makes_a_triangle(a, b, ticks(corner))
  mul_monotonic(exact, (a + b) * fine + 3, up)

  error = abs(8 * n * fine - exact * up)
  errors_add_up(error, a * up * fine, b * up * fine, exact * up, short * fine, size, plan.bits)
  scaling.unload_rounds(zoom, n)
  unloading_keeps_it_good(found, n, exact, (a + b) * fine + exact, up, plan.bits)
}

pub spec fn answer(plan: Plan, a: Int, b: Int, corner: Angle) -> Int {
  require 0 < b <= a <= Int.max_value()

  if corner.units == 0 { return a - b }
  if corner.units == 1 << 63 { return a + b }
  max(unloaded(plan, a, b, corner), a - b)
}

proof fn nearer_is_good(found: Int, other: Int, exact: Int, perimeter: Int, bits: Bits) {
  require is_good_coordinate(found, exact, perimeter, bits), perimeter >= 0
  require abs(other * fine - exact) <= max(abs(found * fine - exact), fine / 2)

  claim is_good_coordinate(other, exact, perimeter, bits)
}

proof fn nearest_is_good(found: Int, exact: Int, perimeter: Int, bits: Bits) {
  require abs(found * fine - exact) <= fine / 2, perimeter >= 0

  claim is_good_coordinate(found, exact, perimeter, bits)
}

proof fn flat_truth(a: Int, b: Int, count: Int) {
  require 0 < b <= a <= Int.max_value(), count == 0 or count == 2

  spec (angle, side) = (count * right_angle, if count == 0 { a - b } else { a + b })

  claim abs(opposite_side(a, b, angle) - side * fine) <= fine / 2

  (flat, gap) = (on_axis(side * fine), true_gap(a, b, angle))
  only_right_angles(on_axis(b), b, count)
  turns.is_near_scaled_truth(on_axis(b), 1, angle, on_axis((a - side) * fine), 8 * b)
  axis_has_its_span(side * fine)
  spans_are_near(gap, 1, flat, 1, 8 * b + 2)
  spans_are_near(flat, 1, gap, 1, 8 * b + 2)
}

pub proof fn answer_is_good(plan: Plan, a: Int, b: Int, corner: Angle) {
  require 0 < b <= a <= Int.max_value()

  spec (found, exact) = (answer(plan, a, b, corner), opposite_side(a, b, ticks(corner)))
  spec perimeter = (a + b) * fine + exact

  claim is_good_coordinate(found, exact, perimeter, plan.bits) and a - b <= found <= a + b

  if corner.units == 0 or corner.units == 1 << 63 {
    flat_truth(a, b, if corner.units == 0 { 0 } else { 2 })
    prove abs(found * fine - exact) <= fine / 2
    nearest_is_good(found, exact, perimeter, plan.bits)
  } else {
    unloaded_is_good(plan, a, b, corner)
    truth_makes_a_triangle(a, b, ticks(corner))
    nearer_is_good(unloaded(plan, a, b, corner), found, exact, perimeter, plan.bits)
  }
}

proof fn distance_is_even(plan: Plan, long: Int, short: Int, corner: Angle) {
  require 0 <= short <= long < 1 << 61

  claim distance(plan, long, short, corner.negated()) == distance(plan, long, short, corner)

  waves.answer_is_mirrored(plan, Vector { x: short, y: 0 }, Vector { x: short, y: 0 }, corner)
  prove end_of(plan, short, corner.negated()) == end_of(plan, short, corner).mirrored()
}

pub proof fn answer_is_even(plan: Plan, a: Int, b: Int, corner: Angle) {
  require 0 < b <= a <= Int.max_value()

  claim answer(plan, a, b, corner.negated()) == answer(plan, a, b, corner)

  distance_is_even(plan, widest_zoom(a).load(a), widest_zoom(a).load(b), corner)
}

// The rest of this file ties all that to the code.

// This is `scaling.what_unload_does` for the widest zoom, and a distance that isn't negative.
proof fn what_widest_unload_does(a: Int, n: Int) {
  require 0 < a <= Int.max_value(), 0 <= n <= Int.max_value()

  spec (scale, exact) = (Scale.new(u64(a), 61), widest_zoom(a).unload(n))

  claim exact >= 0
  claim if scale.unload(n) returns found { found == exact }
  claim if scale.unload(n) fails _ { not fits(exact) }
}

proof fn what_from_polar_does(trig: Cordic, polar: Polar) {
  require 0 <= polar.length < 1 << 61

  spec end = end_of(trig.plan, polar.length, polar.angle)

  claim if trig.from_polar(polar) returns found { point(found) == end }
  claim not (trig.from_polar(polar) fails _)

  unfold end_of(trig.plan, polar.length, polar.angle)
  rotated.what_rotate_does(trig, Vector { x: polar.length, y: 0 }, polar.angle)
}

proof fn what_distance_between_ends_does(trig: Cordic, a: Int, b: Int, corner: Angle) {
  require 0 < b <= a <= Int.max_value()

  spec exact = max(unloaded(trig.plan, a, b, corner), a - b)

  claim if trig.distance_between_ends(a, b, corner) returns found { found == exact }
  claim if trig.distance_between_ends(a, b, corner) fails _ { not fits(exact) }

  (plan, zoom, scale) = (trig.plan, widest_zoom(a), Scale.new(u64(a), 61))
  (long, short) = (zoom.load(a), zoom.load(b))
  sides_are_loaded(a, b)
  prove scale.zeros == zoom.zeros
  prove scale.load_magnitude(u64(a)) == long and scale.load_magnitude(u64(b)) == short

  (gap, far) = (gap_of(plan, long, short, corner), distance(plan, long, short, corner))
  what_from_polar_does(trig, Polar { length: short, angle: corner })
  lengths.what_length_does(trig, gap)
  distance_is_near(plan, long, short, corner)

  n = min(far, long + short)
  if n >= 0 { what_widest_unload_does(a, n) }
}

pub proof fn what_opposite_side_does(trig: Cordic, a: Int, b: Int, corner: Angle) {
  require a > 0, b > 0

  spec exact = answer(trig.plan, max(a, b), min(a, b), corner)

  claim if trig.opposite_side(a, b, corner) returns found { found == exact }
  claim if trig.opposite_side(a, b, corner) fails _ { not fits(exact) }

  what_distance_between_ends_does(trig, max(a, b), min(a, b), corner)
}
