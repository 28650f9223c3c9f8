// What the true answers are, in the terms that proofs have, which are whole numbers of any size.
//
// Angles here are in ticks, of 2^-66 of a turn. Multiplying by the point `tick()` turns by one of
// them, and so multiplying by its nth power turns by n. Nothing here is taken from the package.
import ./plane { Point }

// True values have 120 fraction bits, so this stands for 1.
pub const fine = i128(1) << 120

// This is π * 2^124, from mpmath. table.stet proves that 2^64 ticks make a right angle.
const pi: i128 = 66814286504060421741230023322616923956

// A point whose slope is π / 2^66, which is half a tick. Its square has a whole length.
spec fn half_tick() -> Point { Point { x: 1 << 190, y: pi } }

pub spec fn tick() -> Point { half_tick().times(half_tick()) }
pub spec fn tick_length() -> Int { half_tick().length_squared() }

// A point at this angle, and its length. Their quotient is exactly on the unit circle.
pub spec fn ray(ticks: Int) -> Point {
  opaque

  if ticks >= 0 { tick().power(ticks) } else { tick().power(-ticks).mirrored() }
}

pub spec fn ray_length(ticks: Int) -> Int {
  opaque

  claim result > 0

  tick_length().power(max(ticks, -ticks))
}

// Where a point ends up when it's turned counterclockwise, with 120 fraction bits.
pub spec fn turned(point: Point, ticks: Int) -> Point {
  opaque

  long = point.scaled(fine).times(ray(ticks))
  Point { x: long.x.floor_div(ray_length(ticks)), y: long.y.floor_div(ray_length(ticks)) }
}

pub spec fn cosine(ticks: Int) -> Int { turned(Point { x: 1, y: 0 }, ticks).x }
pub spec fn sine(ticks: Int) -> Int { turned(Point { x: 1, y: 0 }, ticks).y }

// A point's length, with 120 fraction bits.
pub spec fn length(point: Point) -> Int { root(point.scaled(fine).length_squared()) }

// The square root, rounded down.
pub spec fn root(n: Int) -> Int {
  opaque

  decreases n

  claim result >= 0 and n < (result + 1) * (result + 1)
  claim if n >= 0 { result * result <= n }

  if n <= 0 { return 0 }
  below = root(n - 1)
  if (below + 1) * (below + 1) <= n { below + 1 } else { below }
}

// The point whose bearing is acos(x / radius). It's on the upper half of the circle of that radius,
// and has 120 fraction bits.
pub spec fn on_circle(x: Int, radius: Int) -> Point {
  Point { x: x * fine, y: root((radius * radius - x * x) * fine * fine) }
}

// A point's image in the diagonal, which exchanges its cosine and its sine.
pub spec fn swapped(point: Point) -> Point { Point { x: point.y, y: point.x } }

// The distance between the far ends of two sides that meet at this angle, with 120 fraction bits.
pub spec fn opposite_side(a: Int, b: Int, ticks: Int) -> Int {
  root(Point { x: a * fine, y: 0 }.minus(turned(Point { x: b, y: 0 }, ticks)).length_squared())
}
