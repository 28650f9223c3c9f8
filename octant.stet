// Three mirrors bring any direction into the first eighth of the circle. Only that eighth is ever
// calculated, which is why the results are exactly symmetric.
import ./angle { Angle, eighth_turn, half_turn, quarter_turn }
import ./vector { Vector, magnitude }

// The mirrors that were used, in the order that they were.
pub data Octant { flips_y: Bool, flips_x: Bool, swaps: Bool }

// Returns an angle's image in the first eighth, from 0 to 2^61 units, and how it got there.
pub inline fn fold_angle(angle: Angle) -> (Int, Octant) {
  claim 0 <= result.0 <= 1 << 61

  flips_y = angle.units > half_turn.units
  in_half = if flips_y { angle.negated().units } else { angle.units }
  flips_x = in_half > quarter_turn.units
  in_quarter = if flips_x { half_turn.units - in_half } else { in_half }
  swaps = in_quarter > eighth_turn.units
  in_eighth = if swaps { quarter_turn.units - in_quarter } else { in_quarter }
  (Int(in_eighth), Octant { flips_y, flips_x, swaps })
}

// Takes a point back out through the mirrors.
pub inline fn Octant.unfold_point(self, x: Int, y: Int) -> (Int, Int) {
  proved require x > Int.min_value() and y > Int.min_value()

  (across, up) = if @swaps { (y, x) } else { (x, y) }
  (if @flips_x { -across } else { across }, if @flips_y { -up } else { up })
}

// A vector's image in the first eighth, and how it got there.
pub data Folded { x: u64, y: u64, mirrors: Octant } where y <= x

pub inline fn fold_vector(vector: Vector) -> Folded {
  (across, up) = (magnitude(vector.x), magnitude(vector.y))
  mirrors = Octant { flips_y: vector.y < 0, flips_x: vector.x < 0, swaps: up > across }
  Folded { x: max(across, up), y: min(across, up), mirrors }
}

// Returns a turn as it looks through the mirrors, each of which reverses it.
pub inline fn Octant.fold_turn(self, turn: Angle) -> Angle {
  if (@flips_y != @flips_x) != @swaps { turn.negated() } else { turn }
}

// Takes an angle in the first eighth back out through the mirrors.
pub inline fn Octant.unfold_angle(self, in_eighth: Angle) -> Angle {
  in_quarter = if @swaps { quarter_turn.minus(in_eighth) } else { in_eighth }
  in_half = if @flips_x { half_turn.minus(in_quarter) } else { in_quarter }
  if @flips_y { in_half.negated() } else { in_half }
}
