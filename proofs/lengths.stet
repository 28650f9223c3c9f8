// Why a length is as accurate as promised.
import ../cordic { Cordic }
import ../plan { Bits, Plan, guard_bits_for }
import ../vector { Vector }
import ./descent { descent_error, folded, landing, swept }
import ./plane { Point, abs }
import ./promises { is_good_coordinate, is_near_limit, point }
import ./scaling { Zoom, fits, is_affordable, is_close_coordinate, shrunk, zoom_for }
import ./steps as loops { Bound, both_off, descended }
import ./truth { fine, length }
import ./turns { go_back, keeps_length }

// A vector whose slope is 2^-n is longer than its x by at most 4^-n / 2 of that.
spec fn off_axis(width: Int, steps: Int) -> Bound {
  require 1 <= width <= 61, 0 <= steps <= 54

  descent_error(width, steps).plus(0, fine).shifted(2 * steps + 1)
}

spec fn worst_error(width: Int, steps: Int) -> Bound {
  require 1 <= width <= 61, 0 <= steps <= 54

  short = off_axis(width, steps)
  descent_error(width, steps).plus(short.fixed + steps * fine, short.per_unit)
}

spec fn is_within_budget(bits: Int) -> Bool {
  require 1 <= bits <= 52

  width = bits + guard_bits_for(bits + 2)
  width <= 61 and is_affordable(worst_error(width, bits / 2 + 1), bits, width)
}

proof fn every_accuracy_is_within_budget() {
  claim every bits in 1..53 { is_within_budget(bits) }
}

proof fn flat_point_is_short(p: Point, run: Int, slack: Int, extra: Int) {
  require run > 0, slack >= 0, 0 <= p.x <= 2 * extra * run * run, (abs(p.y) - slack) * run <= p.x

  claim extra >= 0 and p.is_within(p.x + extra + slack)

  rise = max(abs(p.y) - slack, 0)
  flat = Point { x: p.x, y: if p.y < 0 { -rise } else { rise } }
  scaling_keeps_order(extra, 0, run * run)
  plane.squares_keep_order(rise * run, p.x)
  mul_monotonic(p.x, 2 * extra * run * run, p.x)
  plane.axis_is_within(p.y - flat.y, slack)
  plane.sum_is_within(flat, p.minus(flat), p.x + extra, slack)
}

proof fn x_is_the_length(plan: Plan, zoom: Zoom, v: Point, steps: Int) {
  require zoom.suits(v), 0 <= v.y <= v.x, 0 <= steps <= plan.steps

  spec end = landing(plan, zoom.loaded(v), steps)

  claim abs(end.x * zoom.down() - length(v) * zoom.up())
    <= (worst_error(plan.width, steps).at(zoom.size(v)) + both_off) * zoom.down() + 2 * zoom.up()

  (start, size, up, down) = (zoom.loaded(v), zoom.size(v), zoom.up(), zoom.down())
  (error, extra) = (descent_error(plan.width, steps).at(size), off_axis(plan.width, steps).at(size))
  scaling.loading(zoom, v)
  scaling.load_keeps_order(zoom, v)
  descent.lands_near_axis(plan, start, size, steps)
  loops.shifted_is_enough(descent_error(plan.width, steps).plus(0, fine), 2 * steps + 1, size)
  shift_of_sum(steps, steps)
  flat_point_is_short(end, 1 << steps, steps * fine, extra)

  (angle, total) = (-swept(plan, start, steps), (error + both_off) * down)
  scaling.before_loading(zoom, v, angle, end, error)
  plane.scale_cancels(end, end.x + extra + steps * fine, down)
  lengths_match(v, up, angle, end.scaled(down), total, (end.x + extra + steps * fine) * down)
}

// A turn keeps a vector's length, so that's between the end's x and any limit on the end's length.
proof fn lengths_match(v: Point, up: Int, angle: Int, end: Point, error: Int, limit: Int) {
  require up > 0, turns.turns(v.scaled(fine).scaled(up), angle, end, error), end.is_within(limit)

  claim end.x - error - up <= length(v) * up <= limit + error + up

  from = v.scaled(fine).scaled(up)
  keeps_length(from, angle, end, error, (length(v) + 1) * up)

  go_back(from, angle, end, error)
  if limit + error <= (length(v) - 1) * up {
    plane.limit_grows(from, limit + error, (length(v) - 1) * up)
  }
}

proof fn raising_keeps_it_close(found: Int, least: Int, exact: Int, bits: Bits) {
  require is_close_coordinate(found, exact, exact, bits), least * fine <= exact

  claim is_close_coordinate(max(found, least), exact, exact, bits)
}

// The answer, whether or not it fits.
pub spec fn answer(plan: Plan, vector: Vector) -> Int {
  (v, zoom) = (folded(vector), zoom_for(plan, vector))
  if v.y == 0 { return v.x }
  max(zoom.unload(shrunk(descended(plan, zoom.loaded(v), plan.bits / 2 + 1).x, plan.width)), v.x)
}

pub proof fn answer_is_good(plan: Plan, vector: Vector) {
  spec exact = length(folded(vector))

  claim is_close_coordinate(answer(plan, vector), exact, exact, plan.bits)

  (v, zoom, steps) = (folded(vector), zoom_for(plan, vector), plan.bits / 2 + 1)
  scaling.length_is_right(v)
  if v.y == 0 {
    plane.squares_keep_order(exact, v.x * fine)
  } else {
    x_is_the_length(plan, zoom, v, steps)
    every_accuracy_is_within_budget()
    x = descended(plan, zoom.loaded(v), steps).x
    scaling.result_is_good(zoom, v, x, exact, worst_error(plan.width, steps), plan.bits)
    raising_keeps_it_close(zoom.unload(shrunk(x, plan.width)), v.x, exact, plan.bits)
  }
}

// This is what ties the rest to the code.
pub proof fn what_length_does(trig: Cordic, vector: Vector) {
  claim if trig.length(vector) returns found { found == answer(trig.plan, vector) }
  claim if trig.length(vector) fails _ { not fits(answer(trig.plan, vector)) }

  descent.what_descent_does(trig.plan, vector, trig.plan.length_steps())
}

pub proof fn of_any_vector(trig: Cordic, vector: Vector) {
  spec exact = length(point(vector))

  claim if trig.length(vector) returns found {
    is_good_coordinate(found, exact, exact, trig.bits())
  }

  claim if trig.length(vector) fails _ { is_near_limit(exact, exact, trig.bits()) }

  what_length_does(trig, vector)
  answer_is_good(trig.plan, vector)
  scaling.too_large_is_near_limit(answer(trig.plan, vector), exact, exact, trig.bits())
}
