// Square roots, found a bit at a time by shifts and subtractions.
import ./plan { Bits, shift_rounded }
import ./wide { headroom }

// Returns the square roots of two numbers from 0 to 2 that have `bits` fraction bits. The roots
// have one fraction bit more, and are rounded down. Each bit has to wait for the one before it, so
// two roots side by side take little longer than one.
pub inline fn square_roots(a: Int, b: Int, bits: Bits) -> (Int, Int) {
  require 0 <= a <= 2 << bits and 0 <= b <= 2 << bits

  claim 0 <= result.0 < 4 << bits and 0 <= result.1 < 4 << bits
  claim is_whole_root(result.0, a << (bits + 2)) and is_whole_root(result.1, b << (bits + 2))

  var first = Partial { remainder: a << 1 }, second = Partial { remainder: b << 1 }
  var bit = 2 << bits
  for left in reverse 0..bits + 2 {
    invariant bit == (1 << left) / 2
    invariant first.root + (1 << left) <= 4 << bits and second.root + (1 << left) <= 4 << bits
    invariant first.is_toward(a << (bits + 2), 1 << left)
    invariant second.is_toward(b << (bits + 2), 1 << left)

    first = first.after_trying(bit)
    second = second.after_trying(bit)
    bit >>= 1
  }

  (first.root, second.root)
}

// Returns the square roots of hypotenuse + side and hypotenuse - side, both scaled by the same
// factor. For a hypotenuse of 2^bits, they're just what `square_roots` gives.
pub inline fn half_angle_roots(side: i128, hypotenuse: i128, bits: Bits) -> (Int, Int) {
  proved require 0 <= side < hypotenuse

  zeros = headroom(hypotenuse)
  half_gap = ((hypotenuse << zeros) - (side << zeros)) >> 1
  half_sum = half_gap + (side << zeros)  // The whole sum might not fit.
  dropped = 123 - 2 * bits
  (wide_root(half_sum >> dropped, bits), wide_root(half_gap >> dropped, bits))
}

// Returns the top bits + 2 bits of a square root, rounded to the nearest whole number.
pub inline fn rounded_root(square: i128, bits: Bits) -> Int {
  proved require 0 < square < 1 << 126

  zeros = (headroom(square) - 1) >> 1
  root = wide_root((square << (2 * zeros)) >> (122 - 2 * bits), bits) << (61 - bits)
  if zeros == 0 { root } else { shift_rounded(root, zeros) }
}

// Returns a square root of up to bits + 2 bits, rounded down. A thin triangle's angle is all in
// the low half of the square, which `square_roots` takes to be zeros. Here each step brings down
// one of those bits, as in long division.
fn wide_root(n: i128, bits: Bits) -> Int {
  proved require 0 <= n < (4 << bits) * (4 << bits)

  claim 0 <= result < 4 << bits and is_whole_root(result, n)

  low_bits = Int.wrap(n)
  var partial = Partial { remainder: Int(n >> (bits + 2)) << 1 }, bit = 2 << bits
  for left in reverse 0..bits + 2 {
    partial.remainder += (low_bits >> left) & 1
    partial = partial.after_trying(bit)
    bit >>= 1
  }

  partial.root
}

pub spec fn is_whole_root(root: Int, n: Int) -> Bool { root * root <= n < (root + 1) * (root + 1) }

// The high bits of a root. What's left of the square is kept divided by the next bit to try, so
// that it needs no wider register.
data Partial { root: Int = 0, remainder: Int }

// Whether the true root of n is at least this one, and less than `span` above it.
spec fn Partial.is_toward(self, n: Int, span: Int) -> Bool {
  @root >= 0
    and 0 <= @remainder < 4 * @root + 2 * span
    and 2 * n == 2 * @root * @root + @remainder * span
}

inline fn Partial.after_trying(self, bit: Int) -> Partial {
  // With this much room, nothing wraps below. Those operators only save the overflow checks.
  proved require 0 <= @root < 1 << 60 and 0 <= @remainder < 1 << 60 and 0 <= bit < 1 << 60

  reduced = @remainder -% bit -% (@root <<% 1)
  kept = if reduced < 0 { @remainder } else { reduced }
  Partial { root: @root +% (bit & ~(reduced >> 63)), remainder: kept +% kept }
}
