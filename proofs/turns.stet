// One relation, `turns`, and its laws. The proofs of accuracy are chains of these, and never have
// to look at a ray.
import ./plane { Point, abs, coordinates_are_within, on_axis, product_is_within }
import ./plane { lengths_multiply, powers_multiply, scale_cancels, square_is_within, sum_is_within }
import ./truth { fine, ray, ray_length, tick, tick_length, turned }

// Whether turning `from` by exactly this angle brings it within `error` of `to`.
pub spec fn turns(from: Point, ticks: Int, to: Point, error: Int) -> Bool {
  opaque

  miss(from, ticks, to).is_within(error * ray_length(ticks))
}

spec fn miss(from: Point, ticks: Int, to: Point) -> Point {
  to.scaled(ray_length(ticks)).minus(from.times(ray(ticks)))
}

proof fn tick_powers_have_their_length(n: Int) {
  require n >= 0
  decreases n

  claim tick().power(n).length_squared() == tick_length().power(n) * tick_length().power(n)

  if n > 0 {
    tick_powers_have_their_length(n - 1)
    lengths_multiply(tick().power(n - 1), tick())
  }
}

pub proof fn rays_have_their_length(ticks: Int) {
  claim ray(ticks).length_squared() == ray_length(ticks) * ray_length(ticks)
  claim ray(ticks).is_within(ray_length(ticks))
  claim ray(-ticks) == ray(ticks).mirrored() and ray_length(-ticks) == ray_length(ticks)

  tick_powers_have_their_length(max(ticks, -ticks))
}

// Rays add their angles. Where they turn opposite ways, the part that cancels leaves this factor.
spec fn canceled(a: Int, b: Int) -> Int {
  opaque

  claim result > 0

  if (a >= 0) == (b >= 0) { return 1 }
  common = ray_length(min(max(a, -a), max(b, -b)))
  common * common
}

proof fn forward_rays_multiply(a: Int, b: Int) {
  require a >= 0, b >= 0

  claim ray(a).times(ray(b)) == ray(a + b)
  claim ray_length(a) * ray_length(b) == ray_length(a + b)

  powers_multiply(tick(), a, b)
  power_of_sum(tick_length(), a, b)
}

proof fn opposite_rays_multiply(a: Int, b: Int) {
  require 0 <= b <= a

  claim ray(a).times(ray(b).mirrored()) == ray(a - b).scaled(ray_length(b) * ray_length(b))
  claim ray_length(a) * ray_length(b) == ray_length(a - b) * ray_length(b) * ray_length(b)

  forward_rays_multiply(a - b, b)
  rays_have_their_length(b)
}

proof fn rays_multiply(a: Int, b: Int) {
  claim ray(a).times(ray(b)) == ray(a + b).scaled(canceled(a, b))
  claim ray_length(a) * ray_length(b) == ray_length(a + b) * canceled(a, b)

  rays_have_their_length(a)
  rays_have_their_length(b)
  rays_have_their_length(a + b)
  (size_a, size_b) = (max(a, -a), max(b, -b))
  if (a >= 0) == (b >= 0) {
    forward_rays_multiply(size_a, size_b)
  } else {
    if size_a >= size_b {
      opposite_rays_multiply(size_a, size_b)
    } else {
      opposite_rays_multiply(size_b, size_a)
    }
  }
}

// With no angle, it's just a distance.
pub proof fn is_distance(from: Point, to: Point, error: Int) {
  claim turns(from, 0, to, error) == to.minus(from).is_within(error)
}

pub proof fn loosen(from: Point, ticks: Int, to: Point, error: Int, larger: Int) {
  require turns(from, ticks, to, error), error <= larger

  claim turns(from, ticks, to, larger)
}

// Two turns in a row add their angles and their errors.
pub proof fn chain(from: Point, a: Int, middle: Point, b: Int, to: Point, first: Int, second: Int) {
  require turns(from, a, middle, first), turns(middle, b, to, second)

  claim turns(from, a + b, to, first + second)

  (length_a, length_b) = (ray_length(a), ray_length(b))
  (early, late) = (miss(from, a, middle), miss(middle, b, to))
  rays_have_their_length(b)
  product_is_within(early, ray(b), first * length_a, length_b)
  sum_is_within(
    early.times(ray(b)),
    late.scaled(length_a),
    first * length_a * length_b,
    second * length_b * length_a,
  )

  rays_multiply(a, b)
  prove early.times(ray(b)).plus(late.scaled(length_a))
    == to.scaled(length_a * length_b).minus(from.times(ray(a).times(ray(b))))
  prove miss(from, a + b, to).scaled(canceled(a, b))
    == to.scaled(length_a * length_b).minus(from.times(ray(a).times(ray(b))))
  scale_cancels(miss(from, a + b, to), (first + second) * ray_length(a + b), canceled(a, b))
}

pub proof fn move_end(from: Point, ticks: Int, to: Point, error: Int, moved: Point, gap: Int) {
  require turns(from, ticks, to, error), moved.minus(to).is_within(gap)

  claim turns(from, ticks, moved, error + gap)

  chain(from, ticks, to, 0, moved, error, gap)
}

pub proof fn move_start(from: Point, ticks: Int, to: Point, error: Int, moved: Point, gap: Int) {
  require turns(from, ticks, to, error), from.minus(moved).is_within(gap)

  claim turns(moved, ticks, to, error + gap)

  chain(moved, 0, from, ticks, to, gap, error)
}

pub proof fn mirror(from: Point, ticks: Int, to: Point, error: Int) {
  require turns(from, ticks, to, error)

  claim turns(from.mirrored(), -ticks, to.mirrored(), error)

  unfold turns(from, ticks, to, error)
}

pub proof fn go_back(from: Point, ticks: Int, to: Point, error: Int) {
  require turns(from, ticks, to, error)

  claim turns(to, -ticks, from, error)

  rays_have_their_length(ticks)
  (size, back) = (ray_length(ticks), ray(ticks).mirrored().scaled(-1))
  product_is_within(miss(from, ticks, to), back, error * size, size)
  prove miss(from, ticks, to).times(back) == miss(to, -ticks, from).scaled(size)
  scale_cancels(miss(to, -ticks, from), error * size, size)
}

pub proof fn multiply(from: Point, ticks: Int, to: Point, error: Int, factor: Point, size: Int) {
  require turns(from, ticks, to, error), factor.is_within(size)

  claim turns(from.times(factor), ticks, to.times(factor), error * size)

  product_is_within(miss(from, ticks, to), factor, error * ray_length(ticks), size)
}

pub proof fn rescale(from: Point, ticks: Int, to: Point, error: Int, factor: Int) {
  require factor > 0

  claim turns(from.scaled(factor), ticks, to.scaled(factor), error * factor)
    == turns(from, ticks, to, error)

  unfold turns(from.scaled(factor), ticks, to.scaled(factor), error * factor)
  scale_cancels(miss(from, ticks, to), error * ray_length(ticks), factor)
}

// Turning doesn't change a length.
pub proof fn keeps_length(from: Point, ticks: Int, to: Point, error: Int, size: Int) {
  require turns(from, ticks, to, error), from.is_within(size)

  claim error >= 0 and to.is_within(size + error)

  (long, scale) = (from.times(ray(ticks)), ray_length(ticks))
  rays_have_their_length(ticks)
  sum_is_within(long, miss(from, ticks, to), size * scale, error * scale)
  scale_cancels(to, size + error, scale)
}

// This is the way back from `turns` to the true coordinates.
pub proof fn is_near_truth(point: Point, ticks: Int, to: Point, error: Int) {
  require turns(point.scaled(fine), ticks, to, error)

  claim -error <= to.x - turned(point, ticks).x <= error
  claim -error <= to.y - turned(point, ticks).y <= error

  scale = ray_length(ticks)
  coordinates_are_within(miss(point.scaled(fine), ticks, to), error * scale)
}

pub proof fn truth_is_near(point: Point, ticks: Int) {
  claim turns(point.scaled(fine), ticks, turned(point, ticks), 2)

  scale = ray_length(ticks)
  square_is_within(miss(point.scaled(fine), ticks, turned(point, ticks)), scale, 2 * scale)
}

pub proof fn is_near_scaled_truth(v: Point, scale: Int, angle: Int, to: Point, error: Int) {
  require scale > 0, turns(v.scaled(fine).scaled(scale), angle, to, error)

  claim to.minus(turned(v, angle).scaled(scale)).is_within(error + 2 * scale)
  claim abs(to.x - turned(v, angle).x * scale) <= error + 2 * scale
  claim abs(to.y - turned(v, angle).y * scale) <= error + 2 * scale

  (from, exact) = (v.scaled(fine).scaled(scale), turned(v, angle).scaled(scale))
  truth_is_near(v, angle)
  rescale(v.scaled(fine), angle, turned(v, angle), 2, scale)
  go_back(from, angle, exact, 2 * scale)
  chain(exact, -angle, from, angle, to, 2 * scale, error)
  is_distance(exact, to, error + 2 * scale)
  coordinates_are_within(to.minus(exact), error + 2 * scale)
}
