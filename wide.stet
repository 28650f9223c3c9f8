// Arithmetic on numbers as wide as a length's square, by shifts and additions.

// How far a number can be shifted left and still fit.
pub inline fn headroom(n: i128) -> Int {
  require n > 0

  claim 0 <= result <= 126 and 1 << 126 <= n << result < 1 << 127

  high = u64(n >> 64)
  if high == 0 { u64(n).leading_zeros() + 63 } else { high.leading_zeros() - 1 }
}

// Returns the exact product, with an addition for each bit of the second factor.
pub fn product(long: u64, short: Int) -> i128 {
  require short >= 0

  claim result == long * short

  var total: i128 = 0
  for place in reverse 0..short.bit_width() {
    invariant total == long * (short >> place)

    total += total + if ((short >> place) & 1) == 1 { long } else { 0 }
  }

  total
}

// Returns larger² - smaller², exactly.
pub inline fn difference_of_squares(larger: Int, smaller: Int) -> i128 {
  require 0 <= smaller <= larger

  claim result == larger * larger - smaller * smaller

  product(u64(larger) + u64(smaller), larger - smaller)
}
