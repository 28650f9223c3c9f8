// How far the loops can stray from a true rotation. Errors are in a register's units, with 120
// fraction bits, and `size` is at least the length of the vector that the loop starts with.
import ../constants
import ../plan { Plan, at_width }
import ../rotations { Registers, after_descending, after_turning }
import ./plane { Point, on_axis, square_is_within }
import ./table { arc_is_longer_than_chord, gain, step_factor, step_ticks, stretched_arc, tick_arc }
import ./truth { fine }
import ./turns { chain, loosen, mirror, move_end, multiply, rescale, turns }

pub spec fn point_in(registers: Registers) -> Point { Point { x: registers.x, y: registers.y } }

// How many ticks are in half of the angle register's last bit.
pub spec fn half_unit(width: Int) -> Int {
  require 1 <= width <= 61

  1 << (62 - width)
}

// Two coordinates that are each off by a unit.
pub const both_off: i128 = fine / 1000 * 1415 + 1415

// What each step adds: its two shifts, and the rounding of its angle.
spec fn noise(width: Int, size: Int) -> Int {
  require 1 <= width <= 61

  both_off + size * half_unit(width) * stretched_arc
}

// An error that has a fixed part, and a part that grows with the vector.
pub spec data Bound { fixed: Int, per_unit: Int }

pub spec fn Bound.at(self, size: Int) -> Int { @fixed + size * @per_unit }

pub spec fn Bound.plus(self, fixed: Int, per_unit: Int) -> Bound {
  Bound { fixed: @fixed + fixed, per_unit: @per_unit + per_unit }
}

// The bound that's left when this one is divided by 2^count, and rounded up.
pub spec fn Bound.shifted(self, count: Int) -> Bound {
  require 0 <= count

  Bound { fixed: (@fixed >> count) + 1, per_unit: (@per_unit >> count) + 1 }
}

pub proof fn shifted_is_enough(bound: Bound, count: Int, size: Int) {
  require 0 <= count, size >= 0

  claim bound.at(size) <= bound.shifted(count).at(size) << count
}

// What the steps add up to. Later steps stretch the earlier ones' noise by a quarter of a step's.
pub spec fn drift(width: Int, steps: Int) -> Bound {
  require 1 <= width <= 61

  from_table = half_unit(width) * stretched_arc
  Bound {
    fixed: steps * both_off + both_off / 4 + 1,
    per_unit: steps * from_table + from_table / 4 + 1,
  }
}

// The same sum, a step at a time.
spec fn stretched_sum(noise: Int, steps: Int) -> Int {
  decreases steps

  if steps <= 0 { return 0 }
  before = stretched_sum(noise, steps - 1)
  before + (before >> (2 * steps + 1)) + 1 + noise
}

proof fn stretching_adds_a_quarter(noise: Int, steps: Int) {
  require noise >= fine, 0 <= steps <= 54
  decreases steps

  claim stretched_sum(noise, steps) <= steps * noise + noise / 4 - (noise >> (steps + 2)) by {
    cases steps
  }

  if steps > 0 { stretching_adds_a_quarter(noise, steps - 1) }
}

pub proof fn table_is_rounded(plan: Plan, i: Int) {
  require 1 <= i <= plan.steps

  spec half = half_unit(plan.width)

  claim -half < plan.step_angles[i] * 2 * half - step_ticks(i) < half

  rounding_is_within_half(constants.step_angles[i], plan.width)
}

proof fn rounding_is_within_half(constant: Int, width: Int) {
  require 0 <= constant <= 1 << 62, 1 <= width <= 61

  spec half = half_unit(width)

  claim -half < at_width(constant, width) * 2 * half - (2 * constant + 1) < half
}

// Turning a vector by a little moves it by no more than the arc.
pub proof fn small_turn(p: Point, size: Int, ticks: Int, most: Int) {
  require p.is_within(size), -most <= ticks <= most

  claim turns(p.scaled(fine), ticks, p.scaled(fine), size * most * tick_arc)

  arc_is_longer_than_chord(ticks)
  loosen(on_axis(fine), ticks, on_axis(fine), max(ticks, -ticks) * tick_arc, most * tick_arc)
  multiply(on_axis(fine), ticks, on_axis(fine), most * tick_arc, p, size)
}

// The same for a vector that the steps have stretched.
pub proof fn small_stretched_turn(p: Point, size: Int, steps: Int, ticks: Int, most: Int) {
  require p.is_within(size), -most <= ticks <= most, 0 <= steps <= 54

  claim turns(p.scaled(gain(steps)), ticks, p.scaled(gain(steps)), size * most * stretched_arc)

  (stretched, error) = (p.scaled(gain(steps)), size * most * stretched_arc)
  small_turn(stretched, size * gain(steps), ticks, most)
  long = stretched.scaled(fine)
  loosen(long, ticks, long, size * gain(steps) * most * tick_arc, error * fine)
}

// `way` is 1 for a step that turns counterclockwise, and -1 for one that turns clockwise.
spec fn factor(i: Int, way: Int) -> Point {
  require 1 <= i <= 54

  if way == 1 { step_factor(i) } else { step_factor(i).mirrored() }
}

pub spec fn ticks_of(plan: Plan, angle: Int) -> Int { angle * 2 * half_unit(plan.width) }

// With no rounding in its shifts, a step turns a vector by about the angle in the plan's table.
proof fn exact_step(plan: Plan, i: Int, way: Int, start: Point, size: Int) {
  require 1 <= i <= plan.steps, way == 1 or way == -1, start.is_within(size)

  spec from = start.scaled(gain(i)).scaled(fine)
  spec to = start.scaled(gain(i - 1)).times(factor(i, way))
  spec ticks = ticks_of(plan, way * plan.step_angles[i])

  claim turns(from, ticks, to, size * half_unit(plan.width) * stretched_arc * fine)

  (axis, image) = (on_axis(gain(i) * fine), factor(i, way).scaled(gain(i - 1)))
  true_ticks = way * step_ticks(i)
  table.step_angles_are_right(i)
  mirror(axis, step_ticks(i), step_factor(i).scaled(gain(i - 1)), stretched_arc * fine)
  multiply(axis, true_ticks, image, stretched_arc * fine, start, size)

  (rest, most) = (ticks - true_ticks, half_unit(plan.width) - 1)
  table_is_rounded(plan, i)
  small_stretched_turn(start, size, i, rest, most)
  rescale(start.scaled(gain(i)), rest, start.scaled(gain(i)), size * most * stretched_arc, fine)
  chain(
    from,
    rest,
    from,
    true_ticks,
    to,
    size * most * stretched_arc * fine,
    stretched_arc * fine * size,
  )
}

// Whether `after` is what step i makes of `before`, give or take a unit in each coordinate.
spec fn is_step(before: Point, i: Int, way: Int, after: Point) -> Bool {
  opaque

  require 1 <= i <= 54

  gap = after.scaled(fine).minus(before.times(factor(i, way)))
  -fine <= gap.x <= fine and -fine <= gap.y <= fine
}

// Whether the first steps have turned `start` by this angle, and stretched it, to give `now`.
spec fn has_turned(
  plan: Plan,
  start: Point,
  size: Int,
  steps: Int,
  angle: Int,
  now: Point,
) -> Bool {
  opaque

  require 0 <= steps <= 54

  error = stretched_sum(noise(plan.width, size), steps)
  turns(start.scaled(gain(steps)), ticks_of(plan, angle), now.scaled(fine), error)
}

proof fn factors_stretch_a_little(i: Int, way: Int, error: Int) {
  require 1 <= i <= 54

  spec stretch = fine + (fine >> (2 * i + 1))

  claim factor(i, way).is_within(stretch) by { cases i }
  claim error * stretch <= (error + (error >> (2 * i + 1)) + 1) * fine by { cases i }
}

proof fn step(
  plan: Plan,
  start: Point,
  size: Int,
  i: Int,
  angle: Int,
  before: Point,
  way: Int,
  after: Point,
) {
  require 1 <= i <= plan.steps, way == 1 or way == -1, start.is_within(size)
  require has_turned(plan, start, size, i - 1, angle, before), is_step(before, i, way, after)

  claim has_turned(plan, start, size, i, angle + way * plan.step_angles[i], after)

  turn = way * plan.step_angles[i]
  unfold is_step(before, i, way, after)
  (error, stretch) = (stretched_sum(noise(plan.width, size), i - 1), fine + (fine >> (2 * i + 1)))
  (from, earlier) = (start.scaled(gain(i)).scaled(fine), start.scaled(gain(i - 1)))
  (middle, exact) = (earlier.times(factor(i, way)), before.scaled(fine).times(factor(i, way)))
  from_table = size * half_unit(plan.width) * stretched_arc * fine
  exact_step(plan, i, way, start, size)
  factors_stretch_a_little(i, way, error)
  multiply(earlier, ticks_of(plan, angle), before.scaled(fine), error, factor(i, way), stretch)
  chain(
    from,
    ticks_of(plan, turn),
    middle,
    ticks_of(plan, angle),
    exact,
    from_table,
    error * stretch,
  )

  (ticks, to) = (ticks_of(plan, angle + turn), after.scaled(fine).scaled(fine))
  total = stretched_sum(noise(plan.width, size), i)
  square_is_within(to.minus(exact), fine * fine, both_off * fine)
  move_end(from, ticks, exact, from_table + error * stretch, to, both_off * fine)
  loosen(from, ticks, to, from_table + error * stretch + both_off * fine, total * fine)
  rescale(start.scaled(gain(i)), ticks, after.scaled(fine), total, fine)
}

proof fn no_steps(plan: Plan, start: Point, size: Int) {
  claim has_turned(plan, start, size, 0, 0, start)

  turns.is_distance(start.scaled(fine), start.scaled(fine), 0)
}

proof fn all_steps(plan: Plan, start: Point, size: Int, steps: Int, angle: Int, now: Point) {
  require 0 <= steps <= 54, start.is_within(size), has_turned(plan, start, size, steps, angle, now)

  spec (from, to) = (start.scaled(gain(steps)), now.scaled(fine))

  claim turns(from, ticks_of(plan, angle), to, drift(plan.width, steps).at(size))

  each_step = noise(plan.width, size)
  stretching_adds_a_quarter(each_step, steps)
  loosen(
    from,
    ticks_of(plan, angle),
    to,
    stretched_sum(each_step, steps),
    drift(plan.width, steps).at(size),
  )
}

// The four ways in which the loops round a step's shifts.
proof fn shifts_make_a_step(p: Point, i: Int, extra: Int) {
  require 1 <= i <= 54, 0 <= extra <= 1

  spec (dx, dy) = ((p.y >> i) + extra, (p.x >> i) + extra)

  claim is_step(p, i, 1, Point { x: p.x - dx, y: p.y + dy })
  claim is_step(p, i, -1, Point { x: p.x + dx, y: p.y - dy })
}

proof fn turning_keeps_track(plan: Plan, start: Registers, size: Int, steps: Int) {
  require 0 <= steps <= plan.steps, point_in(start).is_within(size)
  decreases steps

  spec now = after_turning(plan, start, steps)

  claim has_turned(plan, point_in(start), size, steps, start.angle - now.angle, point_in(now))

  unfold after_turning(plan, start, steps)
  if steps == 0 {
    no_steps(plan, point_in(start), size)
  } else {
    before = after_turning(plan, start, steps - 1)
    (way, extra) = if before.angle >= 0 { (1, 0) } else { (-1, 1) }
    turning_keeps_track(plan, start, size, steps - 1)
    shifts_make_a_step(point_in(before), steps, extra)
    step(
      plan,
      point_in(start),
      size,
      steps,
      start.angle - before.angle,
      point_in(before),
      way,
      point_in(now),
    )
  }
}

// The angle that's left is at most the last step's, and half a unit for each step's rounding.
proof fn turning_closes_in(plan: Plan, start: Registers, steps: Int) {
  require 1 <= steps <= plan.steps, -(1 << 63) <= ticks_of(plan, start.angle) <= 1 << 63
  decreases steps

  spec most = step_ticks(steps) + steps * half_unit(plan.width)

  claim -most <= ticks_of(plan, after_turning(plan, start, steps).angle) <= most

  table_is_rounded(plan, steps)
  if steps > 1 {
    turning_closes_in(plan, start, steps - 1)
    prove step_ticks(steps - 1) <= 2 * step_ticks(steps) + 1
  }
}

// The most that `turn_by` can be off by. The last 2 half units are the wanted angle's low bits.
pub spec fn turning_error(width: Int, steps: Int) -> Bound {
  require 1 <= width <= 61, 1 <= steps <= 54

  left = step_ticks(steps) + (steps + 2) * half_unit(width)
  drift(width, steps).plus(0, left * stretched_arc)
}

// `turn_by` turns a vector by the wanted angle, and stretches it by the gain.
pub proof fn turning_is_accurate(plan: Plan, start: Point, size: Int, units: Int) {
  require start.is_within(size), -(1 << 61) <= units <= 1 << 61

  spec registers = Registers { x: start.x, y: start.y, angle: units >> (61 - plan.width) }
  spec end = after_turning(plan, registers, plan.steps)
  spec (from, to) = (start.scaled(gain(plan.steps)), point_in(end).scaled(fine))

  claim turns(from, 4 * units, to, turning_error(plan.width, plan.steps).at(size))

  (half, angle) = (half_unit(plan.width), registers.angle - end.angle)
  turning_keeps_track(plan, registers, size, plan.steps)
  all_steps(plan, start, size, plan.steps, angle, point_in(end))
  turning_closes_in(plan, registers, plan.steps)
  (left, most) =
    (4 * units - ticks_of(plan, angle), step_ticks(plan.steps) + (plan.steps + 2) * half)
  small_stretched_turn(start, size, plan.steps, left, most)
  chain(
    from,
    left,
    from,
    ticks_of(plan, angle),
    to,
    size * most * stretched_arc,
    drift(plan.width, plan.steps).at(size),
  )
}

// Where `descend` leaves a vector after this many steps.
pub spec fn descended(plan: Plan, start: Point, steps: Int) -> Registers {
  require steps <= 54

  after_descending(plan, Registers { x: start.x, y: start.y, angle: 0 }, 0, steps)
}

proof fn descending_keeps_track(plan: Plan, start: Point, size: Int, steps: Int) {
  require 0 <= steps <= plan.steps, start.is_within(size)
  decreases steps

  spec now = descended(plan, start, steps)

  claim has_turned(plan, start, size, steps, -now.angle, point_in(now))

  if steps == 0 {
    no_steps(plan, start, size)
  } else {
    before = descended(plan, start, steps - 1)
    (way, extra) = if before.y >= 0 { (-1, 0) } else { (1, 1) }
    descending_keeps_track(plan, start, size, steps - 1)
    shifts_make_a_step(point_in(before), steps, extra)
    step(plan, start, size, steps, -before.angle, point_in(before), way, point_in(now))
  }
}

// `descend` turns a vector back by the angle that it reports, and stretches it by the gain.
pub proof fn descending_is_accurate(plan: Plan, start: Point, size: Int, steps: Int) {
  require 0 <= steps <= plan.steps, start.is_within(size)

  spec end = descended(plan, start, steps)
  spec (from, to) = (start.scaled(gain(steps)), point_in(end).scaled(fine))

  claim turns(from, -ticks_of(plan, end.angle), to, drift(plan.width, steps).at(size))

  descending_keeps_track(plan, start, size, steps)
  all_steps(plan, start, size, steps, -end.angle, point_in(end))
}

// Each step halves the slope that's left, give or take a unit.
pub proof fn descending_closes_in(plan: Plan, start: Point, steps: Int) {
  require 0 <= steps <= plan.steps, 0 <= start.y <= start.x
  decreases steps

  spec now = descended(plan, start, steps)

  claim now.x >= 0 and plane.abs(now.y) <= (now.x >> steps) + steps by { cases steps }

  if steps > 0 { descending_closes_in(plan, start, steps - 1) }
}
