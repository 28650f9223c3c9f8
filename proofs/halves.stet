// Why an arccosine can be found from half of itself. That's the bearing of a vector of two square
// roots. Squaring that vector doubles its angle, and gives the wanted point.
import ../plan { Plan, guard_bits_for }
import ../root as code_roots { is_root_of_ratio }
import ./aims { aims, bulk, tolerance }
import ./descent { axis_error, landing, rounded, swept }
import ./plane { Point, abs, on_axis, squares_keep_order }
import ./steps { descended }
import ./table { tick_arc }
import ./truth { fine, on_circle, root }
import ./turns { chain, multiply, turns }

// A cosine between 0 and 1. Both lengths are scaled by up / down before any root is taken.
pub spec data Ratio { side: Int, hypotenuse: Int, up: Int, down: Int }
  where 0 < side < hypotenuse and up > 0 and down > 0

pub spec fn Ratio.sum(self) -> Int { (@hypotenuse + @side) * @up }
pub spec fn Ratio.gap(self) -> Int { (@hypotenuse - @side) * @up }

// The square of the true roots, times `down`.
pub spec fn Ratio.target(self) -> Point { on_circle(@side, @hypotenuse).scaled(2 * @up) }

// The ratio whose roots are this many times as large.
pub spec fn Ratio.enlarged(self, factor: Int) -> Ratio {
  require factor > 0

  Ratio { ..self, up: @up * factor * factor }
}

// Whether these are the roots of the sum and the gap, with as many bits as this accuracy needs.
pub spec fn Ratio.has_roots(self, roots: Point, bits: Int) -> Bool {
  require 1 <= bits <= 52

  roots.x >= 0
    and roots.y >= 0
    and is_root_of_ratio(roots.x, @sum(), @down)
    and is_root_of_ratio(roots.y, @gap(), @down)
    and (2 << bits) * (2 << bits) * @down <= @hypotenuse * @up
}

// Whether this is the square root of n / down, or less than `step` under it.
spec fn is_near_root(found: Int, n: Int, down: Int, step: Int) -> Bool {
  found >= 0 and step > 0 and found * found * down <= n < (found + step) * (found + step) * down
}

spec fn Ratio.is_near(self, p: Point, step: Int) -> Bool {
  is_near_root(p.x, @sum(), @down, step) and is_near_root(p.y, @gap(), @down, step)
}

// The next whole number above the length of the true roots' vector.
spec fn Ratio.size(self) -> Int {
  opaque

  claim result >= 1 and is_root_of_ratio(result - 1, 2 * @hypotenuse * @up, @down)

  root(2 * @hypotenuse * @up / @down) + 1
}

proof fn roots_are_small(ratio: Ratio, p: Point, step: Int) {
  require ratio.is_near(p, step)

  spec size = ratio.size()

  claim p.is_within(size) and p.x <= size and 1000 * (p.x + p.y) <= 1415 * size

  scaling_keeps_order(p.length_squared(), size * size, ratio.down)
}

proof fn product_of_roots(ratio: Ratio, p: Point, step: Int) {
  require ratio.is_near(p, step)

  spec (up, down, height) = (ratio.up, ratio.down, on_circle(ratio.side, ratio.hypotenuse).y)
  spec (x, y) = (p.x + step, p.y + step)

  claim p.x * p.y * down * fine <= (height + 1) * up and height * up <= x * y * down * fine

  square = (ratio.hypotenuse * ratio.hypotenuse - ratio.side * ratio.side) * fine * fine
  squares_keep_order(ratio.side, ratio.hypotenuse)
  product_grows(p.x * p.x * down, p.y * p.y * down, ratio.sum(), ratio.gap())
  product_grows(ratio.sum(), ratio.gap(), x * x * down, y * y * down)
  mul_monotonic(height * height, square, up * up)
  mul_monotonic(square, (height + 1) * (height + 1), up * up)
  squares_keep_order(p.x * p.y * down * fine, (height + 1) * up)
  squares_keep_order(height * up, x * y * down * fine)
}

// Each root is low by under a step, which is at most `share` of the size, with 120 fraction bits.
proof fn square_is_near_target(ratio: Ratio, p: Point, step: Int, share: Int) {
  spec size = ratio.size()

  require ratio.is_near(p, step), 20 * step <= size, step * fine <= size * share, share >= 1000

  spec gap = p.times(p).scaled(ratio.down * fine).minus(ratio.target())
  spec unit = size * size * ratio.down * share

  claim 100 * abs(gap.x) <= 205 * unit and 100 * abs(gap.y) <= 294 * unit

  scale = step * ratio.down * fine
  roots_are_small(ratio, p, step)
  mul_monotonic(step * fine, size * share, size * ratio.down)
  mul_monotonic(100 * (2 * p.x + step), 205 * size, scale)
  mul_monotonic(100 * (2 * p.y + step), 205 * size, scale)

  product_of_roots(ratio, p, step)
  mul_monotonic(200 * (p.x + p.y + step), 293 * size, scale)
  mul_monotonic(1, ratio.hypotenuse, ratio.up)
}

proof fn gap_is_short(gap: Point, unit: Int) {
  require 100 * abs(gap.x) <= 205 * unit, 100 * abs(gap.y) <= 294 * unit

  claim gap.scaled(fine).is_within(unit * gap_length)

  squares_keep_order(100 * gap.x, 205 * unit)
  squares_keep_order(100 * gap.y, 294 * unit)
}

// A little more than the length of (2.05, 2.94).
const gap_length: i128 = fine / 100 * 359

proof fn squaring_doubles(from: Point, size: Int, angle: Int, along: Int, error: Int) {
  require from.is_within(size), along >= 0, turns(from, angle, on_axis(along), error)

  claim turns(from.times(from), 2 * angle, on_axis(along * along), error * (2 * size + error))

  (to, middle) = (on_axis(along), from.scaled(along))
  turns.keeps_length(from, angle, to, error, size)
  multiply(from, angle, to, error, from, size)
  multiply(from, angle, to, error, to, size + error)
  chain(from.times(from), angle, middle, angle, to.times(to), error * size, error * (size + error))
}

pub proof fn target_is_on_circle(c: Int, one: Int, factor: Int) {
  require 0 <= c <= one, one > 0, factor > 0

  claim bulk(on_circle(c, one).scaled(factor)) >= (one * fine - 2) * factor

  (target, radius) = (on_circle(c, one), one * fine)
  squares_keep_order(target.y, radius)
  mul_monotonic((radius - 2) * (radius - 2), target.length_squared(), factor * factor)
  squares_keep_order((radius - 2) * factor, bulk(target.scaled(factor)))
}

const nearly_one: i128 = fine / 1000 * 994

proof fn target_is_nearly_size_squared(ratio: Ratio) {
  spec size = ratio.size()

  require size >= 360

  claim size * size * ratio.down * nearly_one <= bulk(ratio.target())

  target_is_on_circle(ratio.side, ratio.hypotenuse, 2 * ratio.up)
}

// What the loop's share of error and the roots' come to, with 240 fraction bits.
spec fn total_share(in_loop: Int, from_roots: Int) -> Int {
  in_loop * (2 * fine + in_loop) + from_roots * gap_length
}

proof fn doubling(ratio: Ratio, p: Point, step: Int, angle: Int, x: Int, in_loop: Int, share: Int) {
  spec size = ratio.size()

  require ratio.is_near(p, step), 20 * step <= size, step * fine <= size * share, share >= 1000
  require x >= 0, turns(p.scaled(fine), angle, on_axis(x), size * in_loop)

  spec error = size * size * ratio.down * total_share(in_loop, share)

  claim turns(ratio.target().scaled(fine), 2 * angle, on_axis(x * x * ratio.down), error)

  (from, down) = (p.scaled(fine), ratio.down)
  doubled = size * in_loop * (2 * size * fine + size * in_loop)
  roots_are_small(ratio, p, step)
  squaring_doubles(from, size * fine, angle, x, size * in_loop)
  turns.rescale(from.times(from), 2 * angle, on_axis(x * x), doubled, down)

  (square, target) = (from.times(from).scaled(down), ratio.target().scaled(fine))
  (gap, unit) = (p.times(p).scaled(down * fine).minus(ratio.target()), size * size * down * share)
  square_is_near_target(ratio, p, step, share)
  gap_is_short(gap, unit)
  prove square.minus(target) == gap.scaled(fine)
  end = on_axis(x * x * down)
  turns.move_start(square, 2 * angle, end, doubled * down, target, unit * gap_length)
}

// What the roots are multiplied by to fill the registers.
pub spec fn spare(bits: Int, width: Int) -> Int {
  require 1 <= bits <= 52, bits + 6 <= width <= 61

  claim result > 0

  1 << (width - bits - 2)
}

// The least that their vector's length can then be.
spec fn shortest(width: Int) -> Int {
  require 1 <= width <= 61

  claim result > 0

  (1414 << (width - 1)) / 1000
}

// The most that a fixed error can be as a share of that length.
spec fn share_of(error: Int, width: Int) -> Int {
  require 1 <= width <= 61

  claim result > 0 and error <= shortest(width) * result

  max(error, 0) / shortest(width) + 1
}

spec fn loop_share(bits: Int, width: Int) -> Int {
  require 1 <= bits <= 52, bits + 6 <= width <= 61

  error = axis_error(width, bits + 2)
  error.per_unit + share_of(error.fixed, width)
}

spec fn root_share(bits: Int, width: Int) -> Int {
  require 1 <= bits <= 52, bits + 6 <= width <= 61

  share_of(spare(bits, width) * fine, width)
}

// The share that's left for the errors, once the rounding has had its half.
spec fn allowance(bits: Int) -> Int {
  require 1 <= bits <= 52

  tolerance(bits) - (tick_arc << (65 - bits))
}

spec fn is_within_budget(bits: Int) -> Bool {
  require 3 <= bits <= 52

  width = bits + guard_bits_for(bits + 2)
  if width < bits + 6 or width > 61 { return false }

  // The loop's share has to be under a twelfth, which limits its own square.
  (in_loop, from_roots) = (loop_share(bits, width), root_share(bits, width))
  0 <= in_loop <= fine / 12
    and from_roots >= 1000
    and shortest(width) >= max(360, 20 * spare(bits, width))
    and in_loop * (2 * fine + fine / 12) + from_roots * gap_length <= nearly_one * allowance(bits)
}

proof fn every_accuracy_is_within_budget() {
  claim every bits in 3..53 { is_within_budget(bits) }
}

pub proof fn roots_are_in_order(ratio: Ratio, roots: Point, bits: Int) {
  require 1 <= bits <= 52, ratio.has_roots(roots, bits)

  claim 0 <= roots.y <= roots.x
}

proof fn roots_scale(found: Int, n: Int, down: Int, factor: Int) {
  require found >= 0, factor > 0, is_root_of_ratio(found, n, down)

  claim is_near_root(found * factor, n * factor * factor, down, factor)
}

proof fn size_is_a_diagonal(ratio: Ratio, edge: Int) {
  require edge * edge * ratio.down <= ratio.hypotenuse * ratio.up

  claim 1414 * edge <= 1000 * ratio.size()
}

proof fn start_fits(plan: Plan, ratio: Ratio, roots: Point) {
  require ratio.has_roots(roots, plan.bits)

  spec step = spare(plan.bits, plan.width)
  spec (start, large) = (roots.scaled(step), ratio.enlarged(step))

  claim 0 <= start.y <= start.x and large.is_near(start, step)
  claim large.size() >= shortest(plan.width)

  roots_are_in_order(ratio, roots, plan.bits)
  roots_scale(roots.x, ratio.sum(), ratio.down, step)
  roots_scale(roots.y, ratio.gap(), ratio.down, step)
  edge = 2 << plan.bits
  mul_monotonic(edge * edge * ratio.down, ratio.hypotenuse * ratio.up, step * step)
  size_is_a_diagonal(large, edge * step)
  prove edge * step == 1 << (plan.width - 1)
}

proof fn shares_are_enough(bits: Int, width: Int, size: Int) {
  require 1 <= bits <= 52, bits + 6 <= width <= 61, size >= shortest(width)

  claim axis_error(width, bits + 2).at(size) <= size * loop_share(bits, width)
  claim spare(bits, width) * fine <= size * root_share(bits, width)

  // A fixed error is the largest share of the shortest vector.
  mul_monotonic(shortest(width), size, share_of(axis_error(width, bits + 2).fixed, width))

  // The roots' step is a fixed error too.
  mul_monotonic(shortest(width), size, share_of(spare(bits, width) * fine, width))
}

proof fn before_rounding(plan: Plan, ratio: Ratio, start: Point) {
  require plan.bits >= 3, is_within_budget(plan.bits), 0 <= start.y <= start.x
  require ratio.is_near(start, spare(plan.bits, plan.width)), ratio.size() >= shortest(plan.width)

  spec (x, angle) = (landing(plan, start, plan.steps).x, swept(plan, start, plan.steps))

  claim aims(ratio.target(), 2 * angle, x * x * ratio.down, allowance(plan.bits))

  (size, step, allowed) = (ratio.size(), spare(plan.bits, plan.width), allowance(plan.bits))
  (in_loop, share) = (loop_share(plan.bits, plan.width), root_share(plan.bits, plan.width))
  roots_are_small(ratio, start, step)
  descent.lands_on_axis(plan, start, size, plan.steps)
  shares_are_enough(plan.bits, plan.width, size)
  error = axis_error(plan.width, plan.steps).at(size)
  turns.loosen(start.scaled(fine), -angle, on_axis(x), error, size * in_loop)
  doubling(ratio, start, step, -angle, x, in_loop, share)
  mul_monotonic(in_loop, fine / 12, in_loop)
  error_is_allowed(ratio, total_share(in_loop, share), allowed)
  total = size * size * ratio.down * total_share(in_loop, share)
  aims.aim_of(ratio.target(), 2 * angle, x * x * ratio.down, total, allowed)
}

proof fn error_is_allowed(ratio: Ratio, share: Int, allowed: Int) {
  require ratio.size() >= 360, allowed >= 0, share <= nearly_one * allowed

  spec area = ratio.size() * ratio.size() * ratio.down

  claim area * share <= bulk(ratio.target()) * allowed

  target_is_nearly_size_squared(ratio)
  mul_monotonic(share, nearly_one * allowed, area)
  mul_monotonic(area * nearly_one, bulk(ratio.target()), allowed)
}

// The package's answer for a vector of roots, in ticks, and a place on the axis that it leads to.
pub spec fn doubled(plan: Plan, roots: Point) -> Int {
  rounded(plan, 2 * descended(plan, roots.scaled(spare(plan.bits, plan.width)), plan.steps).angle)
}

pub spec fn place(plan: Plan, ratio: Ratio, roots: Point) -> Int {
  x = landing(plan, roots.scaled(spare(plan.bits, plan.width)), plan.steps).x
  x * x * ratio.down
}

pub proof fn doubled_bearing_aims(plan: Plan, ratio: Ratio, roots: Point) {
  require plan.bits >= 3, ratio.has_roots(roots, plan.bits)

  spec large = ratio.enlarged(spare(plan.bits, plan.width))

  claim aims(large.target(), doubled(plan, roots), place(plan, ratio, roots), tolerance(plan.bits))

  start = roots.scaled(spare(plan.bits, plan.width))
  (angle, along) = (2 * swept(plan, start, plan.steps), place(plan, ratio, roots))
  every_accuracy_is_within_budget()
  start_fits(plan, ratio, roots)
  before_rounding(plan, large, start)
  descent.rounding_adds_a_half(plan, 2 * descended(plan, start, plan.steps).angle)
  half = 1 << (65 - plan.bits)
  aims.aim_nearby(large.target(), angle, along, allowance(plan.bits), doubled(plan, roots), half)
}
