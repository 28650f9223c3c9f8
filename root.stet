// Square roots, found a bit at a time by shifts and subtractions.
import ./plan { Bits }

// Returns the square root of a number from 0 to 2 that has `bits` fraction bits. The root has one
// fraction bit more, and is rounded down.
pub inline fn square_root(n: Int, bits: Bits) -> Int {
  require 0 <= n <= 2 << bits

  tested claim result * result <= n << (bits + 2) < (result + 1) * (result + 1)

  // The remainder is kept divided by the bit that's being tried, so it needs no wider register.
  var root = 0, remainder = n << 1, bit = 2 << bits
  while bit != 0 {
    reduced = remainder - (root << 1) - bit
    too_large = reduced >> 63
    root += bit & ~too_large
    remainder = (if reduced < 0 { remainder } else { reduced }) << 1
    bit >>= 1
  }

  root
}
