// Why a bearing is as accurate as promised.
import ../cordic { Cordic }
import ../octant { fold_vector }
import ../plan { Plan, guard_bits_for }
import ../rotations { Registers, after_descending, descend }
import ../vector { Vector }
import ./aims { aim_of, aims, bulk, is_same_angle, tolerance }
import ./descent { axis_error, code_descent, folded, landing, rounded, swept }
import ./plane { Point, abs, on_axis }
import ./promises { is_good_bearing_or_inverse, point }
import ./quarters { unfolded }
import ./scaling { Zoom, zoom_for }
import ./steps { Bound, both_off, descended }
import ./table { diagonal, right_angle, tick_arc }
import ./truth { fine }
import ./turns

// The most that an error can be as a share of the vector's length, since that half fills a
// register.
spec fn share_of(error: Bound, width: Int) -> Int {
  require 1 <= width <= 61

  error.per_unit + ((error.at(3) + both_off) >> (width - 1)) + 1
}

// With 1 or 2 bits, all of the first eighth rounds to 0, which is off by at most sin(45°).
const coarse_share: i128 = fine / 100 * 71

spec fn is_within_budget(bits: Int) -> Bool {
  require 1 <= bits <= 52

  width = bits + guard_bits_for(bits + 2)
  if width > 61 { return false }
  if bits <= 2 { return coarse_share <= tolerance(bits) }
  error = axis_error(width, bits)
  error.fixed >= 0
    and error.per_unit >= 0
    and share_of(error, width) + (tick_arc << (65 - bits)) <= tolerance(bits)
}

proof fn every_accuracy_is_within_budget() {
  claim every bits in 1..53 { is_within_budget(bits) }
}

proof fn share_is_enough(error: Bound, width: Int, size: Int, down: Int, bulk: Int) {
  require 1 <= width <= 61, error.fixed >= 0, error.per_unit >= 0, down > 0
  require size - 3 >= 1 << (width - 1), (size - 3) * down <= bulk

  claim (error.at(size) + both_off) * down <= bulk * share_of(error, width)

  share = share_of(error, width)
  mul_monotonic(error.at(size) + both_off, (size - 3) * share, down)
}

// The answer for a vector in the first eighth, in ticks, and a place on the axis that it leads to.
spec fn answer(plan: Plan, zoom: Zoom, v: Point) -> Int {
  if v.y == 0 { return 0 }
  if v.y == v.x { return 1 << 63 }
  rounded(plan, descended(plan, zoom.loaded(v), plan.bits).angle)
}

spec fn place(plan: Plan, zoom: Zoom, v: Point) -> Int {
  if v.y == v.x { return diagonal() * v.x * zoom.up() }
  if v.y == 0 or plan.bits <= 2 { return v.x * zoom.up() * fine }
  landing(plan, zoom.loaded(v), plan.bits).x * zoom.down()
}

proof fn between_the_mirrors(plan: Plan, zoom: Zoom, v: Point) {
  require zoom.suits(v), zoom.width == plan.width, 0 < v.y < v.x, plan.bits >= 3

  claim aims(v.scaled(zoom.up()), answer(plan, zoom, v), place(plan, zoom, v), tolerance(plan.bits))

  (start, size, p) = (zoom.loaded(v), zoom.size(v), v.scaled(zoom.up()))
  (angle, error) = (swept(plan, start, plan.bits), axis_error(plan.width, plan.bits))
  (along, share) = (place(plan, zoom, v), share_of(error, plan.width))
  every_accuracy_is_within_budget()
  prove is_within_budget(plan.bits)
  scaling.loading(zoom, v)
  scaling.load_keeps_order(zoom, v)
  scaling.length_is_right(v)
  descent.lands_on_axis(plan, start, size, plan.bits)
  scaling.before_loading(
    zoom,
    v,
    -angle,
    on_axis(landing(plan, start, plan.bits).x),
    error.at(size),
  )
  aims.bulk_of_scaled(v, zoom.up())
  share_is_enough(error, plan.width, size, zoom.down(), bulk(p))
  aim_of(p, angle, along, (error.at(size) + both_off) * zoom.down(), share)

  (found, half) = (answer(plan, zoom, v), 1 << (65 - plan.bits))
  descent.rounding_adds_a_half(plan, descended(plan, start, plan.bits).angle)
  aims.aim_nearby(p, angle, along, share, found, half)
  aims.aim_more_loosely(p, found, along, share + half * tick_arc, tolerance(plan.bits))
}

proof fn on_the_diagonal(n: Int, share: Int) {
  require n > 0, share >= 3

  spec p = Point { x: n, y: n }

  claim aims(p, 1 << 63, diagonal() * n, share)

  table.half_a_right_angle_is_diagonal()
  turns.rescale(on_axis(diagonal()), 1 << 63, Point { x: fine, y: fine }, 3, n)
  turns.go_back(on_axis(diagonal() * n), 1 << 63, p.scaled(fine), 3 * n)
}

proof fn eighth_is_near_zero(p: Point, share: Int) {
  require 0 <= p.y <= p.x, share >= if p.y == 0 { 0 } else { coarse_share }

  claim aims(p, 0, p.x * fine, share)

  plane.squares_keep_order(p.y, p.x)
  plane.squares_keep_order(100 * p.y, 71 * bulk(p))
  mul_monotonic(if p.y == 0 { 0 } else { coarse_share }, share, bulk(p))
  aims.aim_along_axis(p, share)
}

proof fn answer_is_small(plan: Plan, zoom: Zoom, v: Point) {
  claim abs(answer(plan, zoom, v)) < 2 * right_angle
  claim if plan.bits <= 2 and v.y != v.x { answer(plan, zoom, v) == 0 }

  angle = descended(plan, zoom.loaded(v), plan.bits).angle
  descent.sweep_is_limited(plan, zoom.loaded(v), plan.bits)
  descent.rounding_adds_a_half(plan, angle)
}

proof fn in_first_eighth(plan: Plan, zoom: Zoom, v: Point) {
  require zoom.suits(v), zoom.width == plan.width, 0 <= v.y <= v.x, v.x > 0

  claim aims(v.scaled(zoom.up()), answer(plan, zoom, v), place(plan, zoom, v), tolerance(plan.bits))

  if v.y == v.x {
    on_the_diagonal(v.x * zoom.up(), tolerance(plan.bits))
  } else {
    if v.y == 0 or plan.bits <= 2 {
      answer_is_small(plan, zoom, v)
      eighth_is_near_zero(v.scaled(zoom.up()), tolerance(plan.bits))
    } else {
      between_the_mirrors(plan, zoom, v)
    }
  }
}

// This is what ties the rest to the code.
proof fn what_atan2_does(trig: Cordic, vector: Vector) {
  spec in_eighth = answer(trig.plan, zoom_for(trig.plan, vector), folded(vector))

  claim is_same_angle(
    trig.atan2(vector.y, vector.x),
    unfolded(in_eighth, fold_vector(vector).mirrors),
  )

  answer_is_small(trig.plan, zoom_for(trig.plan, vector), folded(vector))
  descent.what_descent_does(trig.plan, vector, trig.plan.bearing_steps())
  descent.what_rounding_does(
    trig,
    code_descent(trig.plan, vector, trig.plan.bearing_steps()).turned,
  )
}

pub proof fn of_any_vector(trig: Cordic, vector: Vector) {
  require vector.x != 0 or vector.y != 0

  claim is_good_bearing_or_inverse(trig.atan2(vector.y, vector.x), point(vector), trig.bits())

  (plan, v, mirrors) = (trig.plan, folded(vector), fold_vector(vector).mirrors)
  zoom = zoom_for(plan, vector)
  (in_eighth, along, share) = (answer(plan, zoom, v), place(plan, zoom, v), tolerance(plan.bits))
  (whole, angle) = (point(vector).scaled(zoom.up()), unfolded(in_eighth, mirrors))
  in_first_eighth(plan, zoom, v)
  aims.aim_unfolded(v.scaled(zoom.up()), in_eighth, along, share, mirrors)
  aims.aim_more_loosely(whole, angle, along, share + 24, share + 100)

  what_atan2_does(trig, vector)
  scaling.length_is_right(point(vector))
  plane.coordinates_are_within(whole, bulk(whole))
  aims.aim_is_good(
    point(vector),
    zoom.up(),
    trig.atan2(vector.y, vector.x),
    angle,
    along,
    plan.bits,
  )
}

proof fn descents_join(plan: Plan, start: Registers, pause: Int, last: Int) {
  require 0 <= pause <= last <= 54
  decreases last

  claim after_descending(plan, after_descending(plan, start, 0, pause), pause, last)
    == after_descending(plan, start, 0, last)

  if last > pause { descents_join(plan, start, pause, last - 1) }
}

// `to_polar` stops partway to read the length, and then goes on to the bearing.
pub proof fn pausing_changes_nothing(plan: Plan, vector: Vector) {
  spec (pause, last) = (plan.length_steps(), plan.bearing_steps())

  claim descend(plan, code_descent(plan, vector, pause), pause, last)
    == code_descent(plan, vector, last)

  start = zoom_for(plan, vector).loaded(folded(vector))
  descent.what_descent_does(plan, vector, pause)
  descent.what_descent_does(plan, vector, last)
  descents_join(plan, Registers { x: start.x, y: start.y, angle: 0 }, pause, last)
}
