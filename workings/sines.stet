// How a sine and a cosine are found, by turning a vector of length 1.

part of cordic

// The two ends of the eighth lie on mirrors, so their points have to be their own images.
inline fn Cordic.point_in_first_eighth(self, units: Int) -> (Int, Int) {
  if units == 0 { return (@one(), 0) }

  // The vector starts short, so that the steps stretch it to a length of 1.
  start = (1 << @plan.width) - @plan.excess
  (x, y) = rotations.turn_by(@plan, start, 0, units)
  cos = shift_rounded(x, @guard_bits())
  (cos, if units == eighth_turn.units { cos } else { shift_rounded(y, @guard_bits()) })
}
