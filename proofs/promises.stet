// README.md's error bounds, in the words that laws/errors.stet uses for them.
//
// Each keeps a thousandth of its allowance in hand. That's far more than the true values could be
// off by, so the real error is strictly less than the promised one. A saturated peak is the
// exception, since it can be off by exactly what's promised.
import ../angle { Angle }
import ../vector { Vector }
import ./plane { Point, abs }
import ./truth { fine, length, sine, turned }

pub spec fn ticks(angle: Angle) -> Int { 4 * angle.units }
pub spec fn point(vector: Vector) -> Point { Point { x: vector.x, y: vector.y } }

// Whether a sine or a cosine is off by less than 2^-bits.
pub spec fn is_good_sine(found: Int, exact: Int, bits: Int) -> Bool {
  opaque

  require 1 <= bits <= 52

  1000 * abs(found * (fine >> bits) - exact) <= 999 * (fine >> bits)
}

// Whether a saturated sine or cosine is off by at most 2^-bits. Only the value next to plus or
// minus one has nothing in hand, and only toward that limit, which no real sine can pass.
pub spec fn is_good_saturated_sine(found: Int, exact: Int, bits: Int) -> Bool {
  require 1 <= bits <= 52

  (largest, last_bit) = ((1 << bits) - 1, fine >> bits)
  is_good_sine(found, exact, bits)
    or (found == largest and fine - last_bit <= exact <= fine)
    or (found == -largest and -fine <= exact <= last_bit - fine)
}

// Whether a coordinate of a vector, or its length, is off by less than 1/2 + length / 2^bits.
pub spec fn is_good_coordinate(found: Int, exact: Int, length: Int, bits: Int) -> Bool {
  opaque

  require 1 <= bits <= 52

  beyond_half = abs(found * fine - exact) - fine / 2
  (1000 * beyond_half) << bits <= 999 * length
}

// Whether a coordinate or a length is beyond an Int's limits, or within length / 2^bits of them.
pub spec fn is_near_limit(exact: Int, length: Int, bits: Int) -> Bool {
  opaque

  require 1 <= bits <= 52

  min(Int.max_value() * fine - exact, exact - Int.min_value() * fine) << bits < length
}

pub spec fn is_good_vector(found: Vector, exact: Point, length: Int, bits: Int) -> Bool {
  require 1 <= bits <= 52

  is_good_coordinate(found.x, exact.x, length, bits)
    and is_good_coordinate(found.y, exact.y, length, bits)
}

pub spec fn may_not_fit(exact: Point, length: Int, bits: Int) -> Bool {
  require 1 <= bits <= 52

  is_near_limit(exact.x, length, bits) or is_near_limit(exact.y, length, bits)
}

// The promise of `atan2`, `atan`, `to_polar`, `asin` and `acos`, which is the stricter of two.
//
// Whether an angle is less than 2^-bits of a turn from a point's bearing, and at 1 bit less than a
// quarter turn. Turning the point back by that angle leaves it at an angle that's just the error.
pub spec fn is_good_bearing_or_inverse(found: Angle, target: Point, bits: Int) -> Bool {
  opaque

  require 1 <= bits <= 52

  left = turned(target, -ticks(found))
  last_bit = 1 << (66 - max(bits, 2))
  left.x > 0 and 1000 * abs(left.y) * fine <= 999 * length(target) * sine(last_bit)
}

// The promise of `asin_ratio`, `acos_ratio` and `corner`, which is the same from 3 bits up.
//
// At 1 or 2 bits the answer is an axis. A triangle can be as thin as you like, so that can be off
// by all but a sliver of a quarter turn. A coordinate's sign shows that exactly, with nothing in
// hand.
pub spec fn is_good_triangle_angle(found: Angle, target: Point, bits: Int) -> Bool {
  require 1 <= bits <= 52

  if bits > 2 { return is_good_bearing_or_inverse(found, target, bits) }
  (found.units == 0 and target.x > 0)
    or (found.units == 1 << 62 and target.y > 0)
    or (found.units == 2 << 62 and target.x < 0)
    or (found.units == 3 << 62 and target.y < 0)
}
