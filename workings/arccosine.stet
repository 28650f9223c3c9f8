// How an arccosine is found. An arcsine and a triangle's corner are worked out from one.

part of cordic

// Half of acos(c) is the bearing of (sqrt(1 + c), sqrt(1 - c)). That needs no multiplication, and
// stays accurate next to 1, where the cosine is too flat for a search to find the angle.
internal inline fn Cordic.acute_acos(self, cosine: Int) -> Angle {
  require 0 < cosine <= @one()

  if cosine == @one() { return zero_angle }
  (x, y) = square_roots(@one() + cosine, @one() - cosine, @plan.bits)
  @doubled_bearing(x, y)
}

// Works as `acos` does. A bearing doesn't depend on its vector's scale, so nothing is divided.
internal fn Cordic.wide_acos(self, side: i128, hypotenuse: i128) -> Angle {
  proved require hypotenuse > 0 and -hypotenuse <= side <= hypotenuse

  if side == 0 { return quarter_turn }
  acute = @wide_acute_acos(side.abs(), hypotenuse)
  if side < 0 { half_turn.minus(acute) } else { acute }
}

internal inline fn Cordic.wide_acute_acos(self, side: i128, hypotenuse: i128) -> Angle {
  proved require 0 < side <= hypotenuse

  // At 1 bit every acute angle rounds to zero, but the steps could overshoot 90° and give 180°.
  if side == hypotenuse or @bits() == 1 { return zero_angle }
  (x, y) = half_angle_roots(side, hypotenuse, @plan.bits)
  @doubled_bearing(x, y)
}

// Returns twice the bearing of a vector of two roots. That doubles its error too, so this takes
// more steps than a bearing does.
internal inline fn Cordic.doubled_bearing(self, x: Int, y: Int) -> Angle {
  proved require 0 <= x < 4 << @bits() and 0 <= y < 4 << @bits()

  spare_bits = @guard_bits() - 2
  half =
    rotations.descend(@plan, Descent { x: x << spare_bits, y: y << spare_bits }, 0, @plan.steps)
  @rounded_angle(half.turned << 1)
}
