// Arithmetic on numbers as wide as a length's square, by shifts and additions.

// How far a number can be shifted left and still fit.
pub inline fn headroom(n: i128) -> Int {
  require n > 0

  claim 0 <= result <= 126 and 1 << 126 <= n << result < 1 << 127

  high = u64(n >> 64)
  if high == 0 { u64(n).leading_zeros() + 63 } else { high.leading_zeros() - 1 }
}
