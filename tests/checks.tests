// Checks that the tests of several calls share.
import cordic { Angle, Cordic }

// Whether an angle is a multiple of 2^-bits of a turn. Even the lowest accuracies keep the axes
// exact, which takes 2 bits. A bearing keeps the diagonals too, which takes 3.
pub fn has_no_spare_bits(trig: Cordic, angle: Angle, least_bits: Int = 2) -> Bool {
  angle.units % (u64(1) << (64 - max(trig.bits(), least_bits))) == 0
}
