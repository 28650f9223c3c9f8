// Where `descend` leaves a vector, once the gain is off. Lengths, bearings and inverses all use it.
import ../cordic { Cordic }
import ../plan { Plan, Steps, nearest }
import ../rotations { Descent, descend }
import ../vector { Vector }
import ./plane { Point, abs, on_axis }
import ./promises { ticks }
import ./scaling { scale_for, shrink, shrunk_error, zoom_for }
import ./steps as loops { Bound, descended, drift, point_in, ticks_of }
import ./table { right_angle }
import ./truth { fine }
import ./turns { turns }

// A vector's image in the first eighth.
pub spec fn folded(vector: Vector) -> Point {
  Point { x: max(abs(vector.x), abs(vector.y)), y: min(abs(vector.x), abs(vector.y)) }
}

pub spec fn descent_error(width: Int, steps: Int) -> Bound {
  require 1 <= width <= 61, 0 <= steps <= 54

  shrunk_error(drift(width, steps), width, steps)
}

// The vector's place, with 120 fraction bits, and how many ticks it was turned back by.
pub spec fn landing(plan: Plan, start: Point, steps: Int) -> Point {
  require steps <= 54

  point_in(descended(plan, start, steps)).scaled(shrink(plan.width))
}

pub spec fn swept(plan: Plan, start: Point, steps: Int) -> Int {
  require steps <= 54

  ticks_of(plan, descended(plan, start, steps).angle)
}

pub proof fn lands_near_axis(plan: Plan, start: Point, size: Int, steps: Int) {
  require 0 <= steps <= plan.steps, 0 <= start.y <= start.x, start.is_within(size)

  spec (end, error) = (landing(plan, start, steps), descent_error(plan.width, steps).at(size))

  claim turns(start.scaled(fine), -swept(plan, start, steps), end, error)
  claim 0 <= end.x <= size * fine + error
  claim (abs(end.y) - steps * fine) << steps <= end.x

  (registers, angle) = (point_in(descended(plan, start, steps)), -swept(plan, start, steps))
  loops.descending_is_accurate(plan, start, size, steps)
  scaling.take_off_gain(start, size, steps, angle, registers, drift(plan.width, steps), plan.width)

  turns.keeps_length(start.scaled(fine), angle, end, error, size * fine)
  plane.coordinates_are_within(end, size * fine + error)

  loops.descending_closes_in(plan, start, steps)
  slope_survives_scaling(registers, steps, shrink(plan.width))
}

proof fn slope_survives_scaling(p: Point, steps: Int, factor: Int) {
  require 0 <= steps <= 54, 0 < factor <= fine, p.x >= 0, abs(p.y) <= (p.x >> steps) + steps

  claim p.x * factor >= 0
  claim (abs(p.y * factor) - steps * fine) << steps <= p.x * factor

  mul_monotonic((abs(p.y) - steps) << steps, p.x, factor)
}

// The same error, and how far from the axis the vector is left.
pub spec fn axis_error(width: Int, steps: Int) -> Bound {
  require 1 <= width <= 61, 0 <= steps <= 54

  rise = descent_error(width, steps).plus(0, fine).shifted(steps)
  descent_error(width, steps).plus(rise.fixed + steps * fine, rise.per_unit)
}

pub proof fn lands_on_axis(plan: Plan, start: Point, size: Int, steps: Int) {
  require 0 <= steps <= plan.steps, 0 <= start.y <= start.x, start.is_within(size)

  spec (along, error) = (landing(plan, start, steps).x, axis_error(plan.width, steps).at(size))

  claim along >= 0 and turns(start.scaled(fine), -swept(plan, start, steps), on_axis(along), error)

  (end, bound) = (landing(plan, start, steps), descent_error(plan.width, steps))
  rise = bound.plus(0, fine).shifted(steps).at(size)
  lands_near_axis(plan, start, size, steps)
  loops.shifted_is_enough(bound.plus(0, fine), steps, size)
  scaling_keeps_order(abs(end.y) - steps * fine, rise, 1 << steps)
  plane.axis_is_within(-end.y, rise + steps * fine)
  angle = -swept(plan, start, steps)
  turns.move_end(
    start.scaled(fine),
    angle,
    end,
    bound.at(size),
    on_axis(along),
    rise + steps * fine,
  )
}

// All the steps together turn by less than 0.64 of a right angle, and their rounding adds little.
pub proof fn sweep_is_limited(plan: Plan, start: Point, steps: Int) {
  require 0 <= steps <= plan.steps
  decreases steps

  spec most = right_angle / 100 * 64

  claim abs(swept(plan, start, steps)) <= most - (most >> steps) + (steps << 55)

  if steps > 0 {
    sweep_is_limited(plan, start, steps - 1)
    loops.table_is_rounded(plan, steps)
    prove loops.half_unit(plan.width) <= 1 << 55
    turn = ticks_of(plan, plan.step_angles[steps])
    prove abs(swept(plan, start, steps) - swept(plan, start, steps - 1)) == abs(turn)
  }
}

// An angle register's value in ticks, once it's rounded to the good bits of a turn.
pub spec fn rounded(plan: Plan, angle: Int) -> Int {
  opaque

  nearest(angle, plan.width - plan.bits + 3) << (66 - plan.bits)
}

pub proof fn rounding_adds_a_half(plan: Plan, angle: Int) {
  spec half = 1 << (65 - plan.bits)

  claim abs(rounded(plan, angle) - ticks_of(plan, angle)) <= half

  unfold rounded(plan, angle)
  (count, unit) = (plan.width - plan.bits + 3, 2 * loops.half_unit(plan.width))
  scaling.nearest_is_within_half(angle, count)
  shift_of_sum(count, 63 - plan.width)
  gap = (nearest(angle, count) << count) - angle
  prove rounded(plan, angle) - ticks_of(plan, angle) == gap * unit
}

// The package's own descent of a vector, and what it comes to.
pub spec fn code_descent(plan: Plan, vector: Vector, steps: Steps) -> Descent {
  (v, scale) = (folded(vector), scale_for(plan, vector))
  scaling.what_load_magnitude_does(plan, vector, u64(v.x))
  scaling.what_load_magnitude_does(plan, vector, u64(v.y))
  start = Descent { x: scale.load_magnitude(u64(v.x)), y: scale.load_magnitude(u64(v.y)) }
  descend(plan, start, 0, steps)
}

pub proof fn what_descent_does(plan: Plan, vector: Vector, steps: Steps) {
  spec v = folded(vector)

  claim code_descent(plan, vector, steps).registers()
    == descended(plan, zoom_for(plan, vector).loaded(v), steps)

  scaling.what_load_magnitude_does(plan, vector, u64(v.x))
  scaling.what_load_magnitude_does(plan, vector, u64(v.y))
}

pub proof fn what_rounding_does(trig: Cordic, angle: Int) {
  claim (ticks(trig.rounded_angle(angle)) - rounded(trig.plan, angle)) % (4 * right_angle) == 0 by {
    cases trig.plan.bits
  }
}
