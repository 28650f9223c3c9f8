// What it costs to load a vector into the registers, take off the gain, and unload a result.
import ../constants { excess_shifts }
import ../plan { Plan, nearest }
import ../rotations { excess_of }
import ../vector { Scale, Vector, magnitude }
import ./plane { Point, abs, limit_grows, scale_cancels, square_is_within, sum_is_within }
import ./promises { is_good_coordinate, is_near_limit, point }
import ./steps { Bound, both_off }
import ./table { gain }
import ./truth { fine, length }
import ./turns { loosen, move_start, rescale, turns }

// Loading multiplies by `up` and divides by `down`.
pub spec data Zoom { zeros: Int, width: Int } where 0 <= zeros < 64 and 7 <= width <= 61

pub spec fn Zoom.up(self) -> Int {
  claim 1 <= result <= 1 << 63

  1 << @zeros
}

pub spec fn Zoom.down(self) -> Int {
  claim 8 <= result and result << (@width - 1) == 1 << 63 by { cases @width }

  1 << (64 - @width)
}

// Whether it makes the vector at least half fill the registers. The zero vector counts as 1 long.
pub spec fn Zoom.suits(self, v: Point) -> Bool {
  max(max(abs(v.x), abs(v.y)), 1) * @up() >= 1 << 63
}

// The one that the package picks.
pub spec fn zoom_for(plan: Plan, vector: Vector) -> Zoom {
  claim result.suits(point(vector))

  Zoom { zeros: scale_for(plan, vector).zeros, width: plan.width }
}

pub spec fn scale_for(plan: Plan, vector: Vector) -> Scale {
  Scale.new(max(magnitude(vector.x), magnitude(vector.y)), plan.width)
}

pub spec fn Zoom.load(self, n: Int) -> Int {
  opaque

  if n < 0 { -((-n << @zeros) >> (64 - @width)) } else { (n << @zeros) >> (64 - @width) }
}

pub spec fn Zoom.loaded(self, v: Point) -> Point { Point { x: @load(v.x), y: @load(v.y) } }

pub spec fn Zoom.unload(self, n: Int) -> Int {
  opaque

  exponent = 64 - @width - @zeros
  if exponent >= 0 { return n << exponent }
  if n < 0 { -nearest(-n, -exponent) } else { nearest(n, -exponent) }
}

pub spec fn Zoom.unloaded(self, p: Point) -> Point { Point { x: @unload(p.x), y: @unload(p.y) } }

pub proof fn signs_are_alike(zoom: Zoom, n: Int) {
  claim zoom.load(-n) == -zoom.load(n)
  claim zoom.unload(-n) == -zoom.unload(n)
}

// A little more than the loaded vector's length.
pub spec fn Zoom.size(self, v: Point) -> Int {
  opaque

  max(length(v), fine) * @up() / (@down() * fine) + 3
}

pub proof fn length_is_right(v: Point) {
  claim v.scaled(fine).is_within(length(v) + 1) and not v.scaled(fine).is_within(length(v) - 1)
  claim length(v) >= abs(v.x) * fine and length(v) >= abs(v.y) * fine
  claim if v.x == 0 and v.y == 0 { length(v) == 0 }

  plane.squares_keep_order(length(v) + 1, abs(v.x) * fine)
  plane.squares_keep_order(length(v) + 1, abs(v.y) * fine)
}

proof fn load_drops_under_a_unit(zoom: Zoom, n: Int) {
  claim abs(zoom.load(n) * zoom.down() - n * zoom.up()) <= zoom.down() by { cases zoom.width }
}

pub proof fn load_keeps_order(zoom: Zoom, v: Point) {
  require 0 <= v.y <= v.x

  claim 0 <= zoom.load(v.y) <= zoom.load(v.x)
}

pub proof fn loading(zoom: Zoom, v: Point) {
  require zoom.suits(v)

  spec (loaded, size) = (zoom.loaded(v), zoom.size(v))
  spec gap = loaded.scaled(fine).scaled(zoom.down()).minus(v.scaled(fine).scaled(zoom.up()))

  claim gap.is_within(both_off * zoom.down())
  claim loaded.is_within(size) and size - 3 >= 1 << (zoom.width - 1)
  claim (size - 3) * zoom.down() * fine <= max(length(v), fine) * zoom.up()

  (up, down, reach) = (zoom.up(), zoom.down(), max(length(v), fine))
  load_drops_under_a_unit(zoom, v.x)
  load_drops_under_a_unit(zoom, v.y)
  square_is_within(gap, fine * down, both_off * down)

  length_is_right(v)
  mul_monotonic(max(max(abs(v.x), abs(v.y)), 1) * fine, reach, up)
  scaling_keeps_order(size - 2, 1 << (zoom.width - 1), down)

  sum_is_within(v.scaled(fine).scaled(up), gap, (reach + 1) * up, both_off * down)
  limit_grows(loaded.scaled(fine * down), (reach + 1) * up + both_off * down, size * fine * down)
  scale_cancels(loaded, size, fine * down)
}

// What's known about turning the loaded vector is known about the real one, scaled up.
pub proof fn before_loading(zoom: Zoom, v: Point, ticks: Int, to: Point, error: Int) {
  require zoom.suits(v), turns(zoom.loaded(v).scaled(fine), ticks, to, error)

  spec (from, down) = (v.scaled(fine).scaled(zoom.up()), zoom.down())

  claim turns(from, ticks, to.scaled(down), (error + both_off) * down)

  loading(zoom, v)
  loaded = zoom.loaded(v).scaled(fine)
  rescale(loaded, ticks, to, error, down)
  move_start(loaded.scaled(down), ticks, to.scaled(down), error * down, from, both_off * down)
}

// What `without_gain` multiplies by, with 120 fraction bits, and how many shifts that takes.
pub spec fn shrink(width: Int) -> Int {
  opaque

  fine - excess_of(fine, width, excess_shifts.size)
}

pub spec fn shifts_among(width: Int, count: Int) -> Int {
  require count <= excess_shifts.size
  decreases count

  if count <= 0 { return 0 }
  shifts_among(width, count - 1) + if excess_shifts[count - 1] <= width { 1 } else { 0 }
}

pub spec fn shift_noise(width: Int) -> Int {
  opaque

  shifts_among(width, excess_shifts.size) * fine
}

proof fn each_shift_drops_under_a_unit(n: Int, width: Int, count: Int) {
  require 0 <= count <= excess_shifts.size
  decreases count

  spec dropped = n * excess_of(fine, width, count) - excess_of(n, width, count) * fine

  claim 0 <= dropped <= shifts_among(width, count) * fine

  if count > 0 {
    each_shift_drops_under_a_unit(n, width, count - 1)
    shift = excess_shifts[count - 1]
    prove 0 <= n * (fine >> shift) - (n >> shift) * fine <= fine
  }
}

pub spec fn shrunk(n: Int, width: Int) -> Int { n - excess_of(n, width, excess_shifts.size) }

pub proof fn shrinking_is_a_product(n: Int, width: Int) {
  claim abs(shrunk(n, width) * fine - n * shrink(width)) <= shift_noise(width)

  each_shift_drops_under_a_unit(n, width, excess_shifts.size)
}

// The error once the gain is off. It includes the steps not having stretched by just that much.
pub spec fn shrunk_error(error: Bound, width: Int, steps: Int) -> Bound {
  require 0 <= steps <= 54

  gap = abs(gain(steps) * shrink(width) - fine * fine)
  Bound {
    fixed: ((error.fixed * shrink(width)) >> 120) + 1,
    per_unit: ((error.per_unit * shrink(width) + gap) >> 120) + 1,
  }
}

pub proof fn take_off_gain(
  start: Point,
  size: Int,
  steps: Int,
  ticks: Int,
  end: Point,
  bound: Bound,
  width: Int,
) {
  require 0 <= steps <= 54, 1 <= width <= 61, start.is_within(size)
  require turns(start.scaled(gain(steps)), ticks, end.scaled(fine), bound.at(size))

  spec total = shrunk_error(bound, width, steps).at(size)

  claim turns(start.scaled(fine), ticks, end.scaled(shrink(width)), total)

  (factor, gap) = (shrink(width), gain(steps) * shrink(width) - fine * fine)
  (from, to) = (start.scaled(fine).scaled(fine), end.scaled(factor).scaled(fine))
  (stretched, error) = (start.scaled(gain(steps)), bound.at(size))
  plane.coordinates_are_within(start, size)
  mul_monotonic(
    bound.per_unit * factor + abs(gap),
    shrunk_error(bound, width, steps).per_unit * fine,
    size,
  )
  rescale(stretched, ticks, end.scaled(fine), error, factor)
  plane.product_is_within(start, plane.on_axis(gap), size, abs(gap))
  move_start(stretched.scaled(factor), ticks, to, error * factor, from, size * abs(gap))
  loosen(from, ticks, to, error * factor + size * abs(gap), total * fine)
  rescale(start.scaled(fine), ticks, end.scaled(factor), total, fine)
}

// Whether a coordinate or a length is good, with a tenth of length / 2^bits to spare. A triangle's
// opposite side needs that, since it compounds a turn's error and a length's.
pub spec fn is_close_coordinate(found: Int, exact: Int, length: Int, bits: Int) -> Bool {
  opaque

  require 1 <= bits <= 52

  claim if result and length >= 0 { is_good_coordinate(found, exact, length, bits) }

  beyond_half = abs(found * fine - exact) - fine / 2
  (1000 * beyond_half) << bits <= 900 * length
}

// How far off a register may be before it's unloaded, which is 0.899 of length / 2^bits.
pub spec fn allowance(size: Int, bits: Int) -> Int {
  require 1 <= bits <= 52

  (size - 3) * share(bits)
}

spec fn share(bits: Int) -> Int {
  require 1 <= bits <= 52

  (fine >> bits) / 1000 * 899
}

// Whether this error, the loading's and the gain's shifts all fit, however long the vector is.
pub spec fn is_affordable(error: Bound, bits: Int, width: Int) -> Bool {
  require 1 <= bits <= 52

  if not (1 <= width <= 61) { return false }
  shortest = (1 << (width - 1)) + 3
  error.per_unit <= share(bits)
    and error.at(shortest) + both_off + shift_noise(width) <= allowance(shortest, bits)
}

pub proof fn nearest_is_within_half(n: Int, count: Int) {
  require 1 <= count <= 63

  claim 2 * abs((nearest(n, count) << count) - n) <= 1 << count
}

pub proof fn unload_rounds(zoom: Zoom, n: Int) {
  claim 2 * abs(zoom.unload(n) * zoom.up() - n * zoom.down()) <= zoom.up()

  exponent = 64 - zoom.width - zoom.zeros
  if exponent < 0 {
    shift_of_sum(-exponent, 64 - zoom.width)
    nearest_is_within_half(abs(n), -exponent)  // It's the magnitude that's rounded.
    gap = (zoom.unload(n) << -exponent) - n
    mul_monotonic(-2 * gap, 1 << -exponent, zoom.down())
    mul_monotonic(2 * gap, 1 << -exponent, zoom.down())
  } else {
    shift_of_sum(exponent, zoom.zeros)
  }
}

proof fn unloading(zoom: Zoom, v: Point, n: Int, exact: Int, bits: Int) {
  require 1 <= bits <= 52, zoom.suits(v), if v.x == 0 and v.y == 0 { exact == 0 }
  require abs(n * fine * zoom.down() - exact * zoom.up())
    <= allowance(zoom.size(v), bits) * zoom.down() + 2 * zoom.up()

  claim is_close_coordinate(zoom.unload(n), exact, length(v), bits)

  (found, reach, room) = (zoom.unload(n), max(length(v), fine), (zoom.size(v) - 3) * zoom.down())
  length_is_right(v)
  unload_rounds(zoom, n)
  beyond_half = abs(found * fine - exact) - fine / 2
  prove (beyond_half - 2) * zoom.up() <= room * share(bits)
  share_of_length(beyond_half - 2, zoom.up(), room, reach, bits)
  prove (1000 * beyond_half) << bits <= 900 * length(v)
}

proof fn share_of_length(error: Int, up: Int, room: Int, reach: Int, bits: Int) {
  require 1 <= bits <= 52, up > 0, room >= 0
  require error * up <= room * share(bits), room * fine <= reach * up

  claim (1000 * error) << bits <= 899 * reach

  prove ((1000 * error) << bits) * up <= 899 * reach * up by { cases bits }
}

// A register whose error is affordable gives a good coordinate, or a good length.
pub proof fn register_is_good(zoom: Zoom, v: Point, n: Int, exact: Int, error: Bound, bits: Int) {
  spec total = error.at(zoom.size(v)) + both_off + shift_noise(zoom.width)

  require 1 <= bits <= 52, zoom.suits(v), is_affordable(error, bits, zoom.width)
  require if v.x == 0 and v.y == 0 { exact == 0 }
  require abs(n * fine * zoom.down() - exact * zoom.up()) <= total * zoom.down() + 2 * zoom.up()

  claim is_close_coordinate(zoom.unload(n), exact, length(v), bits)

  loading(zoom, v)
  mul_monotonic(total, allowance(zoom.size(v), bits), zoom.down())
  unloading(zoom, v, n, exact, bits)
}

// The same for one that still has its gain.
pub proof fn result_is_good(zoom: Zoom, v: Point, n: Int, exact: Int, error: Bound, bits: Int) {
  require 1 <= bits <= 52, zoom.suits(v), is_affordable(error, bits, zoom.width)
  require if v.x == 0 and v.y == 0 { exact == 0 }
  require abs(n * shrink(zoom.width) * zoom.down() - exact * zoom.up())
    <= (error.at(zoom.size(v)) + both_off) * zoom.down() + 2 * zoom.up()

  claim is_close_coordinate(zoom.unload(shrunk(n, zoom.width)), exact, length(v), bits)

  width = zoom.width
  shrinking_is_a_product(n, width)
  dropped = shrunk(n, width) * fine - n * shrink(width)
  mul_monotonic(dropped, shift_noise(width), zoom.down())
  mul_monotonic(-dropped, shift_noise(width), zoom.down())
  register_is_good(zoom, v, shrunk(n, width), exact, error, bits)
}

pub spec fn fits(n: Int) -> Bool { Int.min_value() <= n <= Int.max_value() }

pub proof fn too_large_is_near_limit(found: Int, exact: Int, length: Int, bits: Int) {
  require 1 <= bits <= 52, length >= 0, is_good_coordinate(found, exact, length, bits)

  claim if not fits(found) { is_near_limit(exact, length, bits) }
}

// The rest ties a Zoom to the code.
pub proof fn what_load_magnitude_does(plan: Plan, vector: Vector, n: u64) {
  require n <= max(abs(vector.x), abs(vector.y))

  spec (scale, zoom) = (scale_for(plan, vector), zoom_for(plan, vector))

  claim scale.fits(n) and scale.load_magnitude(n) == zoom.load(n)
}

proof fn one_less_sends_a_tie_down(n: Int, count: Int) {
  require 1 <= count <= 63

  claim nearest(n - 1, count) == -nearest(-n, count)
}

pub proof fn what_unload_does(plan: Plan, vector: Vector, n: Int) {
  require n > Int.min_value()

  spec (scale, zoom) = (scale_for(plan, vector), zoom_for(plan, vector))

  claim if scale.unload(n) returns found { found == zoom.unload(n) }
  claim if scale.unload(n) fails _ { not fits(zoom.unload(n)) }

  dropped = zoom.width + zoom.zeros - 64
  if dropped > 0 { one_less_sends_a_tie_down(n, dropped) }
}
