// Why a turned vector is as accurate as promised.
import ../angle { Angle, nearest_quarter }
import ../cordic { Cordic }
import ../plan { Plan, guard_bits_for }
import ../rotations { Registers, after_turning }
import ../vector { Vector }
import ./plane { Point, abs }
import ./promises { is_good_coordinate, is_good_vector, may_not_fit, point, ticks }
import ./quarters { only_right_angles, quarter_turned }
import ./scaling { Zoom, is_affordable, shrink, shrunk, shrunk_error, zoom_for }
import ./steps { Bound, both_off, point_in, turning_error }
import ./table { right_angle }
import ./truth { fine, length, turned }
import ./turns { chain, turns }

// The most that the registers can be off by, after the loop and the right angles.
spec fn worst_error(width: Int, steps: Int) -> Bound {
  require 1 <= width <= 61, 1 <= steps <= 54

  shrunk_error(turning_error(width, steps), width, steps).plus(0, 8)
}

spec fn is_within_budget(bits: Int) -> Bool {
  require 1 <= bits <= 52

  width = bits + guard_bits_for(bits + 2)
  width <= 61 and is_affordable(worst_error(width, bits + 2), bits, width)
}

proof fn every_accuracy_is_within_budget() {
  claim every bits in 1..53 { is_within_budget(bits) }
}

// Where the loop leaves a vector.
spec fn stretched(plan: Plan, zoom: Zoom, v: Point, quarters: Int, rest: Int) -> Point {
  loaded = quarter_turned(zoom.loaded(v), quarters)
  start = Registers { x: loaded.x, y: loaded.y, angle: rest >> (61 - plan.width) }
  point_in(after_turning(plan, start, plan.steps))
}

proof fn in_registers(plan: Plan, zoom: Zoom, v: Point, quarters: Int, rest: Int) {
  require zoom.suits(v), 0 <= quarters <= 4, -(1 << 61) <= rest <= 1 << 61

  spec to = stretched(plan, zoom, v, quarters, rest).scaled(shrink(plan.width))
  spec error = worst_error(plan.width, plan.steps).at(zoom.size(v))

  claim turns(zoom.loaded(v).scaled(fine), quarters * right_angle + 4 * rest, to, error)

  (loaded, size) = (zoom.loaded(v), zoom.size(v))
  (start, end) = (quarter_turned(loaded, quarters), stretched(plan, zoom, v, quarters, rest))
  scaling.loading(zoom, v)
  only_right_angles(loaded, size, quarters)
  steps.turning_is_accurate(plan, start, size, rest)
  in_loop = turning_error(plan.width, plan.steps)
  scaling.take_off_gain(start, size, plan.steps, 4 * rest, end, in_loop, plan.width)
  (from, middle) = (loaded.scaled(fine), start.scaled(fine))
  chain(from, quarters * right_angle, middle, 4 * rest, to, 8 * size, error - 8 * size)
}

// The answer, whether or not it fits.
spec fn answer(plan: Plan, vector: Vector, quarters: Int, rest: Int) -> Point {
  if rest == 0 { return quarter_turned(point(vector), quarters) }
  zoom = zoom_for(plan, vector)
  end = stretched(plan, zoom, point(vector), quarters, rest)
  Point { x: zoom.unload(shrunk(end.x, plan.width)), y: zoom.unload(shrunk(end.y, plan.width)) }
}

proof fn answer_is_good(plan: Plan, vector: Vector, quarters: Int, rest: Int) {
  require 0 <= quarters <= 4, -(1 << 61) <= rest <= 1 << 61

  spec (v, angle) = (point(vector), quarters * right_angle + 4 * rest)
  spec found = answer(plan, vector, quarters, rest)

  claim is_good_coordinate(found.x, turned(v, angle).x, length(v), plan.bits)
  claim is_good_coordinate(found.y, turned(v, angle).y, length(v), plan.bits)

  if rest == 0 {
    only_right_angles(v, 1 << 64, quarters)
    turns.is_near_truth(v, angle, found.scaled(fine), 8 << 64)
  } else {
    zoom = zoom_for(plan, vector)
    end = stretched(plan, zoom, v, quarters, rest)
    bound = worst_error(plan.width, plan.steps)
    (to, error) = (end.scaled(shrink(plan.width)), bound.at(zoom.size(v)))
    in_registers(plan, zoom, v, quarters, rest)
    scaling.before_loading(zoom, v, angle, to, error)
    turns.is_near_scaled_truth(
      v,
      zoom.up(),
      angle,
      to.scaled(zoom.down()),
      (error + both_off) * zoom.down(),
    )
    prove if v.x == 0 and v.y == 0 { turned(v, angle) == v }
    every_accuracy_is_within_budget()
    scaling.result_is_good(zoom, v, end.x, turned(v, angle).x, bound, plan.bits)
    scaling.result_is_good(zoom, v, end.y, turned(v, angle).y, bound, plan.bits)
  }
}

// This is what ties the rest to the code.
proof fn what_rotate_does(trig: Cordic, vector: Vector, angle: Angle) {
  spec exact = answer(trig.plan, vector, nearest_quarter(angle).0, nearest_quarter(angle).1)

  claim if trig.rotate(vector, angle) returns found { point(found) == exact }
  claim if trig.rotate(vector, angle) fails _ { max(abs(exact.x), abs(exact.y)) > Int.max_value() }
}

pub proof fn by_any_angle(trig: Cordic, vector: Vector, angle: Angle) {
  spec (exact, size) = (turned(point(vector), ticks(angle)), length(point(vector)))

  claim if trig.rotate(vector, angle) returns found {
    is_good_vector(found, exact, size, trig.bits())
  }

  claim if trig.rotate(vector, angle) fails _ { may_not_fit(exact, size, trig.bits()) }

  (nearest, rest) = nearest_quarter(angle)
  quarters = if nearest == 0 and rest < 0 { 4 } else { nearest }
  prove ticks(angle) == quarters * right_angle + 4 * rest
  found = answer(trig.plan, vector, quarters, rest)
  prove found == answer(trig.plan, vector, nearest, rest)
  what_rotate_does(trig, vector, angle)
  answer_is_good(trig.plan, vector, quarters, rest)
  scaling.too_large_is_near_limit(found.x, exact.x, size, trig.bits())
  scaling.too_large_is_near_limit(found.y, exact.y, size, trig.bits())
}
