// Square roots, found a bit at a time by shifts and subtractions.
import ./plan { Bits }

// Returns the square root of a number from 0 to 2 that has `bits` fraction bits. The root has one
// fraction bit more, and is rounded down.
pub inline fn square_root(n: Int, bits: Bits) -> Int {
  require 0 <= n <= 2 << bits

  claim 0 <= result < 4 << bits
  claim result * result <= n << (bits + 2) < (result + 1) * (result + 1)

  // The remainder is kept divided by the bit that's being tried, so it needs no wider register.
  var root = 0, remainder = n << 1, bit = 2 << bits
  for left in reverse 0..bits + 2 {
    invariant bit == (1 << left) / 2 and 0 <= root and root + (1 << left) <= 4 << bits
    invariant 0 <= remainder < 4 * root + (2 << left)
    invariant 2 * (n << (bits + 2)) == 2 * root * root + remainder * (1 << left)

    reduced = remainder - bit - (root << 1)
    kept = if reduced < 0 { remainder } else { reduced }
    root += bit & ~(reduced >> 63)

    // This doesn't wrap. The operator only saves the overflow check.
    prove 0 <= kept < 1 << 62
    remainder = kept +% kept
    bit >>= 1
  }

  root
}
