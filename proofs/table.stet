// Facts about particular angles, which the prover works out by squaring and multiplying. They tie
// the package's constants, and the truth's own π, to the geometry.
import ../constants
import ./plane { Point, abs, axis_is_within, on_axis, square_is_within }
import ./truth { cosine, fine, sine, tick, tick_length }
import ./turns { chain, is_distance, keeps_length, loosen, multiply, rescale, turns }

pub const right_angle = i128(1) << 64

// A little more than the 2π / 2^66 radians in a tick, with 120 fraction bits.
pub const tick_arc: i128 = (i128(62_832) << 54) / 10_000

// Estimates have 512 fraction bits, so that their own errors don't count.
spec fn wide() -> Int { 1 << 512 }

spec fn narrowed(p: Point) -> Point { Point { x: p.x >> 512, y: p.y >> 512 } }

spec fn estimated_tick() -> Point {
  Point { x: tick().x * wide() / tick_length(), y: tick().y * wide() / tick_length() }
}

spec fn estimate(ticks: Int) -> Point {
  opaque

  decreases ticks

  if ticks <= 1 { return estimated_tick() }
  half = estimate(ticks / 2)
  even = narrowed(half.times(half))
  if ticks % 2 == 0 { even } else { narrowed(even.times(estimated_tick())) }
}

proof fn one_tick_is_estimated() { claim turns(on_axis(wide()), 1, estimated_tick(), 2) }

proof fn estimates_multiply(a: Int, p: Point, p_error: Int, b: Int, q: Point, q_error: Int) {
  require turns(on_axis(wide()), a, p, p_error), p_error <= 1 << 80
  require turns(on_axis(wide()), b, q, q_error), q_error <= 1 << 80

  claim turns(on_axis(wide()), a + b, narrowed(p.times(q)), p_error + q_error + 3)

  keeps_length(on_axis(wide()), a, p, p_error, wide())
  (start, middle, product) = (on_axis(wide()).scaled(wide()), p.scaled(wide()), p.times(q))

  // Turning by a leads from the start to the middle, and by b from there to the product.
  rescale(on_axis(wide()), a, p, p_error, wide())
  multiply(on_axis(wide()), b, q, q_error, p, wide() + p_error)
  loosen(middle, b, product, q_error * (wide() + p_error), (q_error + 1) * wide())
  chain(start, a, middle, b, product, p_error * wide(), (q_error + 1) * wide())

  rounded = narrowed(product).scaled(wide())
  square_is_within(rounded.minus(product), wide(), 2 * wide())
  is_distance(product, rounded, 2 * wide())
  chain(start, a + b, product, 0, rounded, (p_error + q_error + 1) * wide(), 2 * wide())
  rescale(on_axis(wide()), a + b, narrowed(product), p_error + q_error + 3, wide())
}

proof fn estimates_are_close(ticks: Int) {
  require 1 <= ticks <= 1 << 66
  decreases ticks

  claim turns(on_axis(wide()), ticks, estimate(ticks), 5 * ticks - 3)

  one_tick_is_estimated()
  if ticks > 1 {
    (half, error) = (ticks / 2, 5 * (ticks / 2) - 3)
    estimates_are_close(half)
    estimates_multiply(half, estimate(half), error, half, estimate(half), error)
    even = narrowed(estimate(half).times(estimate(half)))
    estimates_multiply(2 * half, even, 2 * error + 3, 1, estimated_tick(), 2)
  }
}

// Whether the estimate shows that this angle turns (size, 0) to within `error` of `to`.
spec fn is_confirmed(size: Int, ticks: Int, to: Point, error: Int) -> Bool {
  gap = to.scaled(wide()).minus(estimate(ticks).scaled(size))
  1 <= ticks <= 1 << 66
    and 1 <= size <= 1 << 400
    and error >= 1
    and gap.length_squared() <= (error - 1) * (error - 1) * wide() * wide()
}

proof fn confirm(size: Int, ticks: Int, to: Point, error: Int) {
  require is_confirmed(size, ticks, to, error)

  claim turns(on_axis(size), ticks, to, error)

  estimates_are_close(ticks)
  rescale(on_axis(wide()), ticks, estimate(ticks), 1 << 80, size)
  (start, middle) = (on_axis(size).scaled(wide()), estimate(ticks).scaled(size))
  loosen(start, ticks, middle, size << 80, wide())
  is_distance(middle, to.scaled(wide()), (error - 1) * wide())
  chain(start, ticks, middle, 0, to.scaled(wide()), wide(), (error - 1) * wide())
}

// 2^64 ticks are a right angle, to 119 bits. They don't go around the circle on the way, since
// `arc_is_longer_than_chord` limits each one.
pub proof fn ticks_make_a_right_angle() {
  claim turns(on_axis(fine), right_angle, Point { x: 0, y: fine }, 2)

  confirm(fine, right_angle, Point { x: 0, y: fine }, 2)
}

// The length of (1, 1).
pub spec fn diagonal() -> Int { estimate(1 << 63).x >> 391 }

pub proof fn half_a_right_angle_is_diagonal() {
  claim diagonal() > 0 and turns(on_axis(diagonal()), 1 << 63, Point { x: fine, y: fine }, 3)

  confirm(diagonal(), 1 << 63, Point { x: fine, y: fine }, 3)
}

pub proof fn arc_is_longer_than_chord(ticks: Int) {
  decreases max(ticks, -ticks) * 2 + if ticks < 0 { 1 } else { 0 }

  claim turns(on_axis(fine), ticks, on_axis(fine), max(ticks, -ticks) * tick_arc)

  start = on_axis(fine)
  if ticks > 0 {
    arc_is_longer_than_chord(ticks - 1)
    chain(start, ticks - 1, start, 1, start, (ticks - 1) * tick_arc, tick_arc)
  }

  if ticks < 0 {
    arc_is_longer_than_chord(-ticks)
    turns.mirror(start, -ticks, start, -ticks * tick_arc)
  }
}

// The cosine and the sine, as numbers that the prover can work out.
pub spec fn estimated(ticks: Int) -> Point {
  opaque

  Point { x: estimate(ticks).x >> 392, y: estimate(ticks).y >> 392 }
}

pub proof fn is_near_estimate(ticks: Int) {
  require 1 <= ticks <= 1 << 66

  spec to = estimated(ticks)

  claim abs(cosine(ticks) - to.x) <= 3 and abs(sine(ticks) - to.y) <= 3
  claim abs(cosine(-ticks) - to.x) <= 3 and abs(sine(-ticks) + to.y) <= 3

  gap = to.scaled(wide()).minus(estimate(ticks).scaled(fine))
  square_is_within(gap, wide(), 2 * wide())
  confirm(fine, ticks, to, 3)
  turns.is_near_truth(on_axis(1), ticks, to, 3)

  // The opposite angle leads to the mirror image.
  turns.mirror(on_axis(fine), ticks, to, 3)
  turns.is_near_truth(on_axis(1), -ticks, to.mirrored(), 3)
}

// How much the first n steps stretch a vector, with 120 fraction bits. Step i stretches it by
// sqrt(1 + t) = 1 + t/2 - t²/8 + …, where t = 4^-i. The lemmas below check each one.
const gains: [i128; 55] = all_gains()

fn all_gains() -> [i128; 55] {
  var products = [fine; 55]
  for i in 1..products.size {
    var term = products[i - 1], sum = term
    for k in 1..60 {
      term = (3 * term / (2 * k) - term) / (i128(1) << (2 * i))
      sum += term
    }

    products[i] = sum
  }

  products
}

pub spec fn gain(steps: Int) -> Int {
  opaque

  require 0 <= steps <= 54

  claim fine <= result and result * tick_arc <= stretched_arc * fine

  gains[steps]
}

// How far a tick moves a vector of length 1, once the steps have stretched it.
pub const stretched_arc: i128 = tick_arc * 11_645 / 10_000

// What step i multiplies a vector by, if it turns counterclockwise.
pub spec fn step_factor(i: Int) -> Point {
  require 1 <= i <= 54

  Point { x: fine, y: fine >> i }
}

// The package's table is rounded down to an even number of ticks, so the true angle should be
// less than one from this.
pub spec fn step_ticks(i: Int) -> Int {
  require 1 <= i <= 54

  2 * constants.step_angles[i] + 1
}

// Each angle in the package's table is within a tick of the one that its step really turns by.
pub proof fn step_angles_are_right(i: Int) {
  require 1 <= i <= 54

  spec (from, to) = (on_axis(gain(i) * fine), step_factor(i).scaled(gain(i - 1)))

  claim turns(from, step_ticks(i), to, stretched_arc * fine)

  every_step_is_confirmed()
  confirm(gain(i) * fine, step_ticks(i), to, stretched_arc * fine)
}

spec fn is_step_confirmed(i: Int) -> Bool {
  require 1 <= i <= 54

  to = step_factor(i).scaled(gain(i - 1))
  is_confirmed(gain(i) * fine, step_ticks(i), to, stretched_arc * fine)
}

proof fn every_step_is_confirmed() {
  claim every i in 1..55 { is_step_confirmed(i) }
}
