// How an arccosine is found. An arcsine and a triangle's corner are worked out from one.
//
// Half of acos(c) is the bearing of (sqrt(1 + c), sqrt(1 - c)). That needs no multiplication, and
// stays accurate next to 1, where the cosine is too flat for a search to find the angle. A bearing
// doesn't depend on its vector's scale, so a side is never divided by its hypotenuse.

part of cordic

// For a triangle, whose lengths can be of any size. Their roots need 128 bits, and a loop each.
internal fn Cordic.wide_acos(self, side: i128, hypotenuse: i128) -> Angle {
  proved require hypotenuse > 0 and -hypotenuse <= side <= hypotenuse

  // That implies this, but an importer's proof needs it as a plain `require` to negate the side.
  require side > i128.min_value()

  arccosine(side, hypotenuse, length => {
    // At 1 bit every acute angle rounds to zero, but the steps could overshoot 90° and give 180°.
    if @bits() == 1 { return zero_angle }
    (x, y) = half_angle_roots(length, hypotenuse, @plan.bits)
    @doubled_bearing(x, y)
  })
}

// For `acos` and `asin`. This gives just what `wide_acos` does with a hypotenuse of one(), and is
// only kept for speed. Its roots fit 64 bits and share one loop, so it takes a quarter less time.
internal inline fn Cordic.narrow_acos(self, cosine: Int) -> Angle {
  proved require -@one() <= cosine <= @one()

  arccosine(cosine, @one(), length => {
    // 1 bit needs no test here, which would cost time. The only acute angle then is 60°, and that's
    // too far from 90° for the steps to overshoot.
    (x, y) = square_roots(@one() + length, @one() - length, @plan.bits)
    @doubled_bearing(x, y)
  })
}

// Deals with the side's sign, and with the three angles that are exact. For any other, `acute_for`
// takes the side's length, which is between zero and the hypotenuse, and returns its angle.
inline fn arccosine<N: Number>(side: N, hypotenuse: N, acute_for: fn(N) -> Angle) -> Angle {
  if side == 0 { return quarter_turn }
  length = if side < 0 { 0 - side } else { side }
  acute = if length == hypotenuse { zero_angle } else { acute_for(length) }
  if side < 0 { half_turn.minus(acute) } else { acute }
}

// Returns twice the bearing of a vector of two roots. That doubles its error too, so this takes
// more steps than a bearing does.
internal inline fn Cordic.doubled_bearing(self, x: Int, y: Int) -> Angle {
  // With a `proved require`, an importer can't prove that the shifts below are safe.
  require 0 <= x < 4 << @bits() and 0 <= y < 4 << @bits()

  // The roots have up to bits + 2 bits, so they already take up two of the guard bits. Shifting by
  // the rest makes them fill the registers.
  spare_bits = @guard_bits() - 2
  half =
    rotations.descend(@plan, Descent { x: x << spare_bits, y: y << spare_bits }, 0, @plan.steps)
  @rounded_angle(half.turned << 1)
}
