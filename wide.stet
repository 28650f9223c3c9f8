// Arithmetic on numbers as wide as a length's square, by shifts and additions.

// How far a number can be shifted left and still fit.
pub inline fn headroom(n: i128) -> Int {
  require n > 0

  claim 0 <= result <= 126 and 1 << 126 <= n << result < 1 << 127

  high = u64(n >> 64)
  width = if high == 0 { u64(n).bit_width() } else { high.bit_width() + 64 }
  prove 1 <= width <= 127
  prove 1 << (width - 1) <= n < 1 << width by { cases width }
  127 - width
}

// Returns the exact product, with an addition for each bit of the second factor.
pub fn product(long: u64, short: Int) -> i128 {
  require short >= 0

  claim result == long * short

  var total: i128 = 0
  for place in reverse 0..short.bit_width() {
    invariant total == long * (short >> place)

    addend = if ((short >> place) & 1) == 1 { long } else { 0 }
    prove short >> place == 2 * (short >> (place + 1)) + ((short >> place) & 1)
    prove 2 * total + addend == long * (short >> place)
    prove 0 <= total and 2 * total + addend < 1 << 127
    total += total + addend
  }

  total
}

// Returns larger² - smaller², exactly.
pub inline fn difference_of_squares(larger: Int, smaller: Int) -> i128 {
  require 0 <= smaller <= larger

  claim result == larger * larger - smaller * smaller

  product(u64(larger) + u64(smaller), larger - smaller)
}
