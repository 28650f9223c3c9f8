// The package's laws, for every accuracy and every input. This file is only here for its proofs.
//
// Each part has the laws of one group under "What's proved" in README.md. This file has the terms
// that they share, and proofs/ has the argument.

part laws/errors
part laws/angles
part laws/sines
part laws/measuring
part laws/turning
part laws/triangles

import ./cordic { Angle, Cordic, Polar, SinCos, Vector }
import ./proofs/bearings
import ./proofs/counts
import ./proofs/inverses
import ./proofs/lengths
import ./proofs/opposites
import ./proofs/promises { is_good_bearing_or_inverse, is_good_triangle_angle }
import ./proofs/promises { is_good_coordinate, is_good_saturated_sine, is_good_sine }
import ./proofs/promises { is_good_vector, is_near_limit, may_not_fit, point, ticks }
import ./proofs/ratios
import ./proofs/remaining
import ./proofs/rotated
import ./proofs/scaling
import ./proofs/sines
import ./proofs/truth
import ./proofs/waves

spec fn eighths(count: Int) -> Angle {
  require 0 <= count < 8

  Angle { units: u64(count << 61) }
}

spec fn is_right_triangle(side: Int, hypotenuse: Int) -> Bool {
  hypotenuse > 0 and -hypotenuse <= side <= hypotenuse
}

// No side is longer than the other two together.
spec fn is_triangle(a: Int, b: Int, c: Int) -> Bool {
  a > 0 and b > 0 and a <= b + c and b <= a + c and c <= a + b
}
