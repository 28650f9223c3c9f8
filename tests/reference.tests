// The true answers, to far more bits than any accuracy asks for. They come from Taylor series and
// multiplication, and share no code or constants with the package.
import big { Integer }
import math { tau }

const one = i128(1) << 120
const pi: i128 = 4175892906503776358826876457663557747  // It's scaled by `one`, and is from mpmath.

fn scaled(a: i128, b: i128, divisor: i128) -> i128 {
  a.mul_div(b, divisor, :half_even) else panic("the reference overflowed")
}

// The sine and cosine of units / 2^64 of a turn, scaled by `one`.
pub fn sin_cos(units: u64) -> (i128, i128) {
  radians = scaled(pi, Int.wrap(units), i128(1) << 63)
  var sin: i128 = 0, cos: i128 = 0, term = one, n = 0
  while term != 0 {
    match n % 4 {
      0 => cos += term
      1 => sin += term
      2 => cos -= term
      else => sin -= term
    }

    n += 1
    term = scaled(term, radians, one) / n
  }

  (sin, cos)
}

// The larger error of a sine and a cosine that are scaled by 2^bits, in units of their last bit.
pub fn sin_cos_error(units: u64, bits: Int, sin: Int, cos: Int) -> F64 {
  (true_sin, true_cos) = sin_cos(units)
  last_bit = one >> bits
  F64(max((sin * last_bit - true_sin).abs(), (cos * last_bit - true_cos).abs())) / F64(last_bit)
}

// Where (x, y) ends up when it's turned by an angle, scaled by 2^60.
pub fn rotated(x: Int, y: Int, units: u64) -> (i128, i128) {
  (sin, cos) = sin_cos(units)
  (
    scaled(x, cos, 1 << 60) - scaled(y, sin, 1 << 60),
    scaled(x, sin, 1 << 60) + scaled(y, cos, 1 << 60),
  )
}

// How much of the promised 1/2 + length / 2^bits a coordinate or a length is off by. The half is
// taken off first, since a float would lose a short vector's allowance beside it.
fn share_of_allowance(found: Int, exact: i128, length: F64, bits: Int) -> F64 {
  beyond_half = (i128(found) * (1 << 60) - exact).abs() - (1 << 59)
  if beyond_half < 0 { return 0.0 }
  F64(beyond_half) / F64(1 << 60) / (length / F64(1 << bits))
}

// The larger error in a turned vector's coordinates, as a share of what's allowed.
pub fn rotation_error(x: Int, y: Int, units: u64, bits: Int, found: (Int, Int)) -> F64 {
  (true_x, true_y) = rotated(x, y, units)
  size = F64(x).hypot(F64(y))
  max(
    share_of_allowance(found.0, true_x, size, bits),
    share_of_allowance(found.1, true_y, size, bits),
  )
}

// How far an angle is from the bearing of (x, y), in units of 2^-bits of a turn. Turning the point
// back by that angle leaves only the error, which is small enough for a float to measure.
pub fn bearing_error(x: Int, y: Int, bits: Int, found_units: u64) -> F64 {
  (along, across) = rotated(x, y, 0 -% found_units)
  F64(across).atan2(F64(along)).abs() / tau * F64(1 << bits)
}

fn squared(n: Int) -> Integer { Integer.from_int(n).pow(2) }

fn square_root(n: Integer) -> i128 {
  n.magnitude.sqrt().to_integer().to_i128() else panic("the reference overflowed")
}

// The length of (x, y), scaled by 2^60.
pub fn length(x: Int, y: Int) -> i128 { square_root(squared(x).add(squared(y)).shl(120)) }

// The error in a length, as a share of what's allowed.
pub fn length_error(x: Int, y: Int, bits: Int, found: Int) -> F64 {
  share_of_allowance(found, length(x, y), F64(x).hypot(F64(y)), bits)
}

// Whether an answer for (x, y) could be beyond an Int and still be within the allowance.
pub fn may_overflow(exact: i128, x: Int, y: Int, bits: Int) -> Bool {
  (exact.abs() + (length(x, y) >> bits)) >> 60 >= Int.max_value()
}

// The point whose bearing is the arccosine of side / hypotenuse. Both coordinates are worked out in
// full, and only then scaled to a hypotenuse of 2^62.
fn on_circle(side: Integer, hypotenuse: Integer) -> (Int, Int) {
  height = hypotenuse.pow(2).sub(side.pow(2)).shl(124).magnitude.sqrt().to_integer()
  (quotient(side.shl(62), hypotenuse), quotient(height, hypotenuse))
}

fn quotient(n: Integer, divisor: Integer) -> Int {
  n.div_rounded(divisor, :half_even)?.to_int() else panic("the reference overflowed")
}

// How far an angle is from the arccosine of side / hypotenuse, in units of 2^-bits of a turn.
pub fn acos_error(side: Int, hypotenuse: Int, bits: Int, found_units: u64) -> F64 {
  (x, y) = on_circle(Integer.from_int(side), Integer.from_int(hypotenuse))
  bearing_error(x, y, bits, found_units)
}

// An arcsine is as far from the truth as the rest of its quarter turn is from the arccosine.
pub fn asin_error(side: Int, hypotenuse: Int, bits: Int, found_units: u64) -> F64 {
  acos_error(side, hypotenuse, bits, (u64(1) << 62) -% found_units)
}

pub fn corner_error(a: Int, b: Int, opposite: Int, bits: Int, found_units: u64) -> F64 {
  side = squared(a).add(squared(b)).sub(squared(opposite))
  (x, y) = on_circle(side, Integer.from_int(a).mul_int(b).mul_int(2))
  bearing_error(x, y, bits, found_units)
}

// The error in a right triangle's remaining side, as a share of what's allowed.
pub fn remaining_side_error(side: Int, hypotenuse: Int, bits: Int, found: Int) -> F64 {
  exact = square_root(squared(hypotenuse).sub(squared(side)).shl(120))
  share_of_allowance(found, exact, F64(exact) / F64(1 << 60), bits)
}

// The side that's opposite a corner, scaled by 2^60.
fn opposite_side(a: Int, b: Int, units: u64) -> i128 {
  (x, y) = rotated(b, 0, units)
  square_root(Integer.from_i128((i128(a) << 60) - x).pow(2).add(Integer.from_i128(y).pow(2)))
}

// The error in an opposite side, as a share of what's allowed.
pub fn opposite_side_error(a: Int, b: Int, units: u64, bits: Int, found: Int) -> F64 {
  exact = opposite_side(a, b, units)
  share_of_allowance(found, exact, F64(a) + F64(b) + F64(exact) / F64(1 << 60), bits)
}

// Whether it's beyond the largest Int, or within perimeter / 2^bits of it.
pub fn opposite_side_may_overflow(a: Int, b: Int, units: u64, bits: Int) -> Bool {
  exact = opposite_side(a, b, units)
  perimeter = ((i128(a) + b) << 60) + exact
  (exact + (perimeter >> bits)) >> 60 >= Int.max_value()
}

fn is_near(units: u64, true_sin: i128, true_cos: i128) -> Bool {
  (sin, cos) = sin_cos(units)
  (sin - true_sin).abs() < 1024 and (cos - true_cos).abs() < 1024
}

test "the reference agrees with mpmath to 110 bits" {
  expect is_near(
    0x1234_5678_9abc_def0,
    574340473887283540459242757534734816,
    1198741041607116621529971702314651593,
  )
  expect is_near(0x7fff_ffff_ffff_ffff, 452751216129820178, -1329227995784915872903807060280344576)
  expect is_near(
    0xb000_0000_0000_0001,
    -1228046539346682719610637131591235703,
    -508673531822740685212010415666933260,
  )
}
