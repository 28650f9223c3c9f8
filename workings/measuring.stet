// How a length and a bearing are found, by turning a vector down to the x axis.

part of cordic

inline fn Cordic.descent(self, folded: Folded, steps: Steps) -> Descent {
  scale = Scale.new(folded.x, @plan.width)
  start = Descent { x: scale.load_magnitude(folded.x), y: scale.load_magnitude(folded.y) }
  rotations.descend(@plan, start, 0, steps)
}

inline fn Cordic.length_after(self, folded: Folded, descent: Descent) -> Int fails Overflow {
  larger = Int.of(folded.x) else fail Overflow {}
  if folded.y == 0 { return larger }
  measured = Scale.new(folded.x, @plan.width).unload(rotations.without_gain(@plan, descent.x))

  // No true length is under a coordinate, so this only ever takes away error.
  max(measured, larger)
}

inline fn Cordic.bearing_after(self, folded: Folded, descent: Descent) -> Angle {
  in_eighth = if folded.y == 0 {
    zero_angle
  } else if folded.y == folded.x {
    eighth_turn
  } else {
    @rounded_angle(descent.turned)
  }

  folded.mirrors.unfold_angle(in_eighth)
}

// Rounds an angle in the plan's units to the good bits of a turn, which has 3 more than an eighth.
internal inline fn Cordic.rounded_angle(self, turned: Int) -> Angle {
  claim result.units % (1 << (64 - @bits())) == 0 by { cases @bits() }

  Angle { units: u64.wrap(shift_rounded(turned, @guard_bits() + 3)) <<% (64 - @bits()) }
}
