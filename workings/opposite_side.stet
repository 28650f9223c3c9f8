// How a triangle's opposite side is found, by turning one side and measuring to the other's end.

part of cordic

// Returns the distance between the far ends of two sides. It's the shorter that's turned, since a
// turn's error grows with its vector. Both are scaled first, so that only the last rounding counts.
internal fn Cordic.distance_between_ends(self, longer: Int, shorter: Int, corner: Angle) -> Int
    fails Overflow {
  // A `proved require` would leave a guard on the shorter's shift, and that guard multiplies.
  require 0 < shorter <= longer

  scale = Scale.new(u64(longer), max_width)
  (long, short) = (scale.load_magnitude(u64(longer)), scale.load_magnitude(u64(shorter)))

  // The scale leaves these three so much room that they never fail, as proofs/opposites.stet shows.
  end = @from_polar(Polar { length: short, angle: corner })
  across = long.checked_sub(end.x) else fail Overflow {}
  distance = @length(Vector { x: across, y: end.y })

  // No true side is beyond the sum or short of the difference, so these only take away error.
  max(scale.unload(min(distance, long + short)), longer - shorter)
}
