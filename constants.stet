// CORDIC's constants, worked out from integer series while the program is built.
//
// Each is rounded down to 62 fraction bits. That's more than any plan keeps, so rounding one again
// gives the nearest value at the plan's width.

pub const fraction_bits = 62

// The series run at nearly twice that, so their own rounding doesn't reach the bits that are kept.
const wide_bits = 120
const wide_one = i128(1) << wide_bits

// Item i is atan(2^-i), the angle of step i, as a fraction of an eighth of a turn.
pub const step_angles: [Int; fraction_bits] = all_step_angles()

// Step i stretches a vector by sqrt(1 + 4^-i), so steps 1, 2, 3 and on stretch it by about 1.1644
// in all. This is the share of the stretched vector that has to be taken off again, about 0.1412.
pub const excess: Int = Int((wide_one - inverse_gain()) >> (wide_bits - fraction_bits))

// The same share as a sum of powers of two, 2^-3 + 2^-6 + 2^-11 + …, largest first.
pub const excess_shifts: [Int; 26] = places_of_set_bits(excess)

fn places_of_set_bits(fraction: Int) -> [Int; 26] {
  var places = [0; 26], bits_left = fraction
  for edit place in places {
    if bits_left <= 0 { panic("the fraction has too few set bits") }
    top = bits_left.bit_width() - 1
    place = fraction_bits - top
    bits_left -= 1 << top
  }

  if bits_left != 0 { panic("the fraction has too many set bits") }
  places
}

const at_most_an_eighth = "no step turns by more than an eighth of a turn"

fn all_step_angles() -> [Int; fraction_bits] {
  eighth_turn = arctan_of_inverse(2) + arctan_of_inverse(3)  // This is Euler's formula for π/4.
  var angles = [1 << fraction_bits; fraction_bits]
  for i in 1..fraction_bits {
    share = arctan_of_inverse(1 << i).mul_div(1 << fraction_bits, eighth_turn, :floor)
    angles[i] = Int.of(share else panic(at_most_an_eighth)) else panic(at_most_an_eighth)
  }

  angles
}

// atan(1/n) = 1/n - 1/3n³ + 1/5n⁵ - …, in radians.
fn arctan_of_inverse(n: Int) -> i128 {
  require n >= 2

  var sum: i128 = 0, power = wide_one / n
  for k in 0..wide_bits / 2 {
    sum += power / (2 * k + 1)
    power = -(power / n / n)
  }

  sum
}

// The product of every 1/sqrt(1 + t), where t = 4^-i. Each is 1 - t/2 + 3t²/8 - 5t³/16 + …
fn inverse_gain() -> i128 {
  var product = wide_one
  for i in 1..wide_bits / 2 {
    var term = product
    for k in 1..wide_bits / 2 {
      term = -((term - term / (2 * k)) / (i128(1) << (2 * i)))
      product += term
    }
  }

  product
}
