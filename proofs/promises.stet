// README.md's error bounds, in the words that proved.stet uses for them.
//
// Each keeps a thousandth of its allowance in hand. That's far more than the true values could be
// off by, so the real error is strictly less than the promised one.
import ../angle { Angle }
import ./plane { abs }
import ./truth { fine }

pub spec fn ticks(angle: Angle) -> Int { 4 * angle.units }

// Whether a sine or a cosine is off by less than 2^-bits.
pub spec fn is_good_sine(found: Int, exact: Int, bits: Int) -> Bool {
  opaque

  require 1 <= bits <= 52

  1000 * abs(found * (fine >> bits) - exact) <= 999 * (fine >> bits)
}
