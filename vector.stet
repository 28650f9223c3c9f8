// Vectors with whole coordinates, and how they get into and out of the registers.
import ./plan { Width, shift_rounded }

// The coordinates can be in any unit, and of any size.
pub data Vector { x: Int, y: Int }

// A length or a coordinate in the result doesn't fit in an Int.
pub data Overflow {}

Overflow is Shown {
  fn text(self) -> Text { "the result doesn't fit in 64 bits" }
}

// A power of two that makes a vector fill the registers, so that a short one loses no accuracy and
// a long one doesn't overflow. A unit in a register is worth 2^exponent of the caller's.
pub type Scale { exponent: Int } where -61 <= exponent <= 63

// Picks the scale at which the larger of a vector's two magnitudes takes up the whole width.
pub inline fn Scale.new(larger: u64, width: Width) -> Scale {
  Scale { exponent: larger.bit_width() - width }
}

pub inline fn Scale.load(self, n: Int) -> Int {
  if @exponent >= 0 { n >> @exponent } else { n << -@exponent }
}

pub inline fn Scale.load_magnitude(self, n: u64) -> Int {
  Int(if @exponent >= 0 { n >> @exponent } else { n << -@exponent })
}

// Undoes `load`, to the nearest whole number.
pub inline fn Scale.unload(self, n: Int) -> Int fails Overflow {
  if @exponent < 0 { return shift_rounded(n, -@exponent) }
  widened = n <<% @exponent
  if widened >> @exponent != n { fail Overflow {} }
  widened
}

// Unlike `abs`, this has an answer for the lowest Int.
pub inline fn magnitude(n: Int) -> u64 {
  claim result == max(n, -n)

  if n < 0 { 0 -% u64.wrap(n) } else { u64(n) }
}

// Turns a vector counterclockwise by whole quarter turns, which is exact.
pub inline fn Vector.turned_by_quarters(self, quarters: Int) -> Vector fails Overflow {
  require 0 <= quarters < 4

  match quarters {
    0 => self
    1 => Vector { x: negated(@y), y: @x }
    2 => Vector { x: negated(@x), y: negated(@y) }
    else => Vector { x: @y, y: negated(@x) }
  }
}

inline fn negated(n: Int) -> Int fails Overflow {
  if n == Int.min_value() { fail Overflow {} }
  -n
}
