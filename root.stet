// Square roots, found a bit at a time by shifts and subtractions.
//
// Each bit costs a step, so only a root's top bits + 2 bits are found, which is all that an
// accuracy needs. `square_roots` does that for `acos` and `asin`, whose squares already have the
// right size. A triangle's squares can be of any size, so they go through three functions:
// 1. `half_angle_roots` or `rounded_root` shifts a square up to fill 126 bits. A short length then
//    has as many good bits as a long one.
// 2. `leading_root` drops the low bits of that square, which can't affect the top of its root.
// 3. `wide_root` finds the whole root of what's left.
import ./plan { Bits, shift_rounded }
import ./wide { headroom }

// Returns the square roots of two numbers from 0 to 2 that have `bits` fraction bits. The roots
// have one fraction bit more, and are rounded down. Each bit has to wait for the one before it, so
// two roots side by side take little longer than one.
pub inline fn square_roots(a: Int, b: Int, bits: Bits) -> (Int, Int) {
  require 0 <= a <= 2 << bits and 0 <= b <= 2 << bits

  claim 0 <= result.0 < 4 << bits and 0 <= result.1 < 4 << bits
  claim is_whole_root(result.0, a << (bits + 2)) and is_whole_root(result.1, b << (bits + 2))

  var first = Partial { remainder: a << 1 }, second = Partial { remainder: b << 1 }
  var bit = 2 << bits
  for left in reverse 0..bits + 2 {
    invariant bit == (1 << left) / 2
    invariant first.root + (1 << left) <= 4 << bits and second.root + (1 << left) <= 4 << bits
    invariant first.is_toward(a << (bits + 2), 1 << left)
    invariant second.is_toward(b << (bits + 2), 1 << left)

    first = first.after_trying(bit)
    second = second.after_trying(bit)
    bit >>= 1
  }

  (first.root, second.root)
}

// Returns the square roots of hypotenuse + side and hypotenuse - side, both scaled by the same
// factor. For a hypotenuse of 2^bits, they're just what `square_roots` gives.
pub fn half_angle_roots(side: i128, hypotenuse: i128, bits: Bits) -> (Int, Int) {
  proved require 0 <= side < hypotenuse

  // The sum and the gap are quartered to fit 126 bits, and `leading_root` then drops 122 - 2 * bits
  // more, which makes 124 - 2 * bits in all.
  spec up = 1 << headroom(hypotenuse)
  spec down = 1 << (124 - 2 * bits)

  claim 0 <= result.0 < 4 << bits and 0 <= result.1 < 4 << bits
  claim is_root_of_ratio(result.0, (hypotenuse + side) * up, down)
  claim is_root_of_ratio(result.1, (hypotenuse - side) * up, down)

  zeros = headroom(hypotenuse)
  (long, short) = (hypotenuse << zeros, side << zeros)
  half_gap = (long - short) >> 1
  half_sum = half_gap + short  // The whole sum might not fit.
  (leading_root(half_sum >> 1, bits), leading_root(half_gap >> 1, bits))
}

// Returns a square root at its full size, as a whole number. Only its top bits + 2 bits are worked
// out. Any below those are zeros, and any that fall after the point are rounded to the nearest.
pub fn rounded_root(square: i128, bits: Bits) -> Int {
  proved require 0 < square < 1 << 126

  // The square is shifted by an even count, so that its root is shifted by just half of that.
  zeros = (headroom(square) - 1) >> 1
  proof even_shift_fits(square, zeros)

  // That root has 63 bits, of which `leading_root` leaves off the low 61 - bits. Shifting by as
  // many puts the rest back in their places.
  root = leading_root(square << (2 * zeros), bits) << (61 - bits)
  if zeros == 0 { root } else { shift_rounded(root, zeros) }
}

pub proof fn even_shift_fits(square: i128, zeros: Int) {
  require 0 < square < 1 << 126, zeros == (headroom(square) - 1) >> 1

  claim 0 <= zeros <= 62 and 1 << 124 <= square << (2 * zeros) < 1 << 126

  shift_of_sum(2 * zeros, 1)
}

// Returns the top bits + 2 of the 63 bits in a square root.
pub fn leading_root(n: i128, bits: Bits) -> Int {
  proved require 0 <= n < 1 << 126

  claim 0 <= result < 4 << bits and is_root_of_ratio(result, n, 1 << (122 - 2 * bits))

  // That leaves off the root's low 61 - bits, and each of those is two bits of its square.
  wide_root(n >> (122 - 2 * bits), bits)
}

// Returns a square root of up to bits + 2 bits, rounded down. A thin triangle's angle is all in
// the low half of the square, which `square_roots` takes to be zeros. Here each step brings down
// one of those bits, as in long division.
inline fn wide_root(n: i128, bits: Bits) -> Int {
  proved require 0 <= n >> (bits + 2) < 4 << bits

  claim 0 <= result < 4 << bits and is_whole_root(result, n)

  low_bits = u64.wrap(n)
  var partial = Partial { remainder: Int(n >> (bits + 2)) << 1 }, bit = 2 << bits
  for left in reverse 0..bits + 2 {
    invariant bit == (1 << left) / 2
    invariant partial.root + (1 << left) <= 4 << bits
    invariant partial.is_toward(high_part(n, left), 1 << left) and partial.remainder % 2 == 0

    digit = Int((low_bits >> left) & 1)
    proof bringing_down_a_bit(n, left)
    proof trying_a_bit_closes_in(partial, high_part(n, left + 1), bit, digit)
    partial.remainder += digit
    partial = partial.after_trying(bit)
    bit >>= 1
  }

  partial.root
}

// A number with its low bits cleared.
spec fn high_part(n: Int, count: Int) -> Int {
  opaque

  require count >= 0

  (n >> count) << count
}

proof fn bringing_down_a_bit(n: i128, place: Int) {
  require 0 <= place < 54, n >= 0

  spec digit = (u64.wrap(n) >> place) & 1

  claim high_part(n, place) == high_part(n, place + 1) + (digit << place)
}

proof fn trying_a_bit_closes_in(partial: Partial, n: Int, bit: Int, digit: Int) {
  require 0 <= digit <= 1, 0 < bit, partial.root + 2 * bit <= 1 << 54, partial.is_toward(n, 2 * bit)
  require partial.remainder % 2 == 0

  spec next = Partial { ..partial, remainder: partial.remainder + digit }.after_trying(bit)

  claim next.is_toward(n + digit * bit, bit) and next.root <= partial.root + bit
}

// Whether this is the square root of n / divisor, rounded down.
pub spec fn is_root_of_ratio(root: Int, n: Int, divisor: Int) -> Bool {
  root * root * divisor <= n < (root + 1) * (root + 1) * divisor
}

pub spec fn is_whole_root(root: Int, n: Int) -> Bool { root * root <= n < (root + 1) * (root + 1) }

// The high bits of a root. What's left of the square is kept divided by the next bit to try, so
// that it needs no wider register.
data Partial { root: Int = 0, remainder: Int }

// Whether the true root of n is at least this one, and less than `margin` above it.
spec fn Partial.is_toward(self, n: Int, margin: Int) -> Bool {
  @root >= 0
    and 0 <= @remainder < 4 * @root + 2 * margin
    and 2 * n == 2 * @root * @root + @remainder * margin
}

inline fn Partial.after_trying(self, bit: Int) -> Partial {
  // With this much room, nothing wraps below. Those operators only save the overflow checks.
  proved require 0 <= @root < 1 << 60 and 0 <= @remainder < 1 << 60 and 0 <= bit < 1 << 60

  reduced = @remainder -% bit -% (@root <<% 1)
  kept = if reduced < 0 { @remainder } else { reduced }
  Partial { root: @root +% (bit & ~(reduced >> 63)), remainder: kept +% kept }
}
