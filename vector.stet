// Vectors with whole coordinates, and how they get into and out of the registers.
import ./plan { Width, shift_rounded }

// The coordinates can be in any unit, and of any size.
pub data Vector { x: Int, y: Int }

// A length or a coordinate in the result doesn't fit in an Int.
pub data Overflow {}

Overflow is Shown {
  fn text(self) -> Text { "the result doesn't fit in 64 bits" }
}

// A power of two that makes a vector fill the registers, so that a short one loses no accuracy and
// a long one doesn't overflow. `zeros` is how many leading zeros its larger magnitude has.
pub type Scale { pub readonly zeros: Int, width: Width } where 0 <= zeros < 64

pub inline fn Scale.new(larger: u64, width: Width) -> Scale {
  claim result.fits(larger) and max(larger, 1) << result.zeros >= 1 << 63

  Scale { zeros: (larger | 1).leading_zeros(), width }
}

pub spec fn Scale.fits(self, n: Int) -> Bool { n << @zeros < 1 << 64 }

pub inline fn Scale.load_magnitude(self, n: u64) -> Int {
  proved require @fits(n)

  claim 0 <= result < 1 << 61

  Int((n << @zeros) >> (64 - @width))
}

// Undoes the scaling, to the nearest whole number. A tie goes away from zero, so that both signs
// round alike.
pub inline fn Scale.unload(self, n: Int) -> Int fails Overflow {
  proved require n > Int.min_value()

  // A result is refused exactly when it would lose its top bits.
  spec growth = max(64 - @width - @zeros, 0)

  claim fails == not (Int.min_value() <= n << growth <= Int.max_value())
  claim if succeeds and growth > 0 { result == n << growth }

  exponent = 64 - @width - @zeros
  if exponent < 0 {
    return shift_rounded(if n < 0 { n - 1 } else { n }, -exponent)
  }

  widened = n <<% exponent
  if widened >> exponent != n { fail Overflow {} }
  widened
}

// Unlike `abs`, this has an answer for the lowest Int.
pub inline fn magnitude(n: Int) -> u64 {
  claim result == max(n, -n)

  if n < 0 { 0 -% u64.wrap(n) } else { u64(n) }
}

// Turns a vector counterclockwise by whole quarter turns, which is exact. The count wraps, so a
// negative one turns clockwise.
pub inline fn Vector.turned_by_quarters(self, quarters: Int) -> Vector fails Overflow {
  match quarters.floor_mod(4) {
    0 => self
    1 => Vector { x: negated(@y), y: @x }
    2 => Vector { x: negated(@x), y: negated(@y) }
    else => Vector { x: @y, y: negated(@x) }
  }
}

inline fn negated(n: Int) -> Int fails Overflow {
  if n == Int.min_value() { fail Overflow {} }
  -n
}
