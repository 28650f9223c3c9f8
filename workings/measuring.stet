// How a length and a bearing are found, by turning a vector down to the x axis.

part of cordic

// Takes this many steps toward the x axis. A length needs about half as many as a bearing, so
// `to_polar` reads its length from the first steps, and then takes the rest.
inline fn Cordic.descent(self, loaded: Loaded, steps: Steps) -> Descent {
  Vector { x, y } = loaded.start()
  rotations.descend(@plan, Descent { x, y }, 0, steps)
}

// Returns the length, which is where the descent left x, once the gain and the scale are taken off.
// A vector on an axis doesn't use the descent, so that its length is exact.
inline fn Cordic.length_after(self, loaded: Loaded, descent: Descent) -> Int fails Overflow {
  larger = Int.of(loaded.folded.x) else fail Overflow {}
  if loaded.folded.y == 0 { return larger }
  measured = loaded.scale.unload(rotations.without_gain(@plan, descent.x))

  // No true length is under a coordinate, so this only ever takes away error.
  max(measured, larger)
}

// Returns the bearing, which is how far the descent turned, taken back out through the mirrors. A
// vector on an axis or a diagonal doesn't use the descent, so that its bearing is exact.
inline fn Cordic.bearing_after(self, loaded: Loaded, descent: Descent) -> Angle {
  folded = loaded.folded
  in_eighth = if folded.y == 0 {
    zero_angle
  } else if folded.y == folded.x {
    eighth_turn
  } else {
    @rounded_angle(descent.turned)
  }

  folded.mirrors.unfold_angle(in_eighth)
}

// Rounds an angle in the plan's units to the good bits of a turn, which has 3 more than an eighth.
internal inline fn Cordic.rounded_angle(self, turned: Int) -> Angle {
  claim result.units % (1 << (64 - @bits())) == 0 by { cases @bits() }

  Angle { units: u64.wrap(shift_rounded(turned, @guard_bits() + 3)) <<% (64 - @bits()) }
}
