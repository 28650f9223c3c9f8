// The package's laws, for every accuracy and every input. This file is only here for its proofs.

part laws/errors
part laws/angles
part laws/sines
part laws/measuring

import ./cordic { Angle, Cordic, Polar, SinCos, Vector }
import ./proofs/bearings
import ./proofs/counts
import ./proofs/inverses
import ./proofs/lengths
import ./proofs/opposites
import ./proofs/promises { is_good_coordinate, is_good_sine, is_good_vector, is_near_limit }
import ./proofs/promises {
  is_good_triangle_angle, is_good_bearing_or_inverse, may_not_fit, point, ticks,
}
import ./proofs/promises { is_good_saturated_sine }
import ./proofs/ratios
import ./proofs/remaining
import ./proofs/rotated
import ./proofs/scaling
import ./proofs/sines
import ./proofs/truth
import ./proofs/waves

spec fn eighths(count: Int) -> Angle {
  require 0 <= count < 8

  Angle { units: u64(count << 61) }
}

spec fn is_right_triangle(side: Int, hypotenuse: Int) -> Bool {
  hypotenuse > 0 and -hypotenuse <= side <= hypotenuse
}

// No side is longer than the other two together.
spec fn is_triangle(a: Int, b: Int, c: Int) -> Bool {
  a > 0 and b > 0 and a <= b + c and b <= a + c and c <= a + b
}

// They're refused only where they'd have to negate the lowest Int.
pub proof fn quarter_turns_of_a_vector_are_exact(trig: Cordic, x: Int, y: Int) {
  spec vector = Vector { x, y }

  claim trig.rotate(vector, eighths(0)) == vector
  claim if y > Int.min_value() {
    trig.rotate(vector, eighths(2)) == Vector { x: -y, y: x }
  } else {
    trig.rotate(vector, eighths(2)) fails _
  }

  claim if min(x, y) > Int.min_value() {
    trig.rotate(vector, eighths(4)) == Vector { x: -x, y: -y }
  } else {
    trig.rotate(vector, eighths(4)) fails _
  }

  claim if x > Int.min_value() {
    trig.rotate(vector, eighths(6)) == Vector { x: y, y: -x }
  } else {
    trig.rotate(vector, eighths(6)) fails _
  }
}

// In these three, if one call of a pair is answered then so is the other, unless that would negate
// the lowest Int.
pub proof fn mirroring_a_turn_mirrors_its_answer(trig: Cordic, vector: Vector, angle: Angle) {
  require vector.y > Int.min_value()

  spec image = Vector { x: vector.x, y: -vector.y }

  claim if trig.rotate(vector, angle) returns found and found.y > Int.min_value() {
    trig.rotate(image, angle.negated()) returns other
      and other == Vector { x: found.x, y: -found.y }
  }

  rotated.what_rotate_does(trig, vector, angle)
  rotated.what_rotate_does(trig, image, angle.negated())
  waves.answer_is_mirrored(trig.plan, vector, image, angle)
}

pub proof fn a_quarter_turn_more_turns_the_answer(trig: Cordic, vector: Vector, angle: Angle) {
  spec further = angle.plus(eighths(2))

  claim if trig.rotate(vector, angle) returns found and found.y > Int.min_value() {
    trig.rotate(vector, further) returns other and other == Vector { x: -found.y, y: found.x }
  }

  claim if trig.rotate(vector, further) returns other and other.x > Int.min_value() {
    trig.rotate(vector, angle) returns found and found == Vector { x: other.y, y: -other.x }
  }

  rotated.what_rotate_does(trig, vector, angle)
  rotated.what_rotate_does(trig, vector, further)
  waves.answer_follows_the_angle(trig.plan, vector, angle)
}

pub proof fn turning_the_vector_turns_the_answer(trig: Cordic, vector: Vector, angle: Angle) {
  require vector.y > Int.min_value()

  spec image = Vector { x: -vector.y, y: vector.x }

  claim if trig.rotate(vector, angle) returns found and found.y > Int.min_value() {
    trig.rotate(image, angle) returns other and other == Vector { x: -found.y, y: found.x }
  }

  claim if trig.rotate(image, angle) returns other and other.x > Int.min_value() {
    trig.rotate(vector, angle) returns found and found == Vector { x: other.y, y: -other.x }
  }

  rotated.what_rotate_does(trig, vector, angle)
  rotated.what_rotate_does(trig, image, angle)
  waves.answer_follows_the_vector(trig.plan, vector, image, angle)
}

// So these two are exact at quarter turns as well, and just as symmetric.
pub proof fn from_polar_gives_what_rotate_does(trig: Cordic, length: Int, angle: Angle) {
  spec (polar, along_axis) = (Polar { length, angle }, Vector { x: length, y: 0 })

  claim (trig.from_polar(polar) fails _) == (trig.rotate(along_axis, angle) fails _)
  claim if trig.from_polar(polar) returns found { found == trig.rotate(along_axis, angle) }
}

// Otherwise a wave that just fills a register could wrap in it.
pub proof fn a_wave_stays_within_its_amplitude(trig: Cordic, polar: Polar) {
  spec amplitude = max(polar.length, -polar.length)

  claim if trig.from_polar(polar) returns found {
    -amplitude <= found.x <= amplitude and -amplitude <= found.y <= amplitude
  }

  claim if trig.from_polar(polar) fails _ { polar.length == Int.min_value() }

  along_axis = Vector { x: polar.length, y: 0 }
  rotated.what_rotate_does(trig, along_axis, polar.angle)
  waves.answer_is_within_amplitude(trig.plan, along_axis, polar.angle)
}

pub proof fn counted_quarters_give_what_rotate_does(trig: Cordic, vector: Vector, count: Int) {
  spec angle = eighths(2 * count.floor_mod(4))

  claim (vector.turned_by_quarters(count) fails _) == (trig.rotate(vector, angle) fails _)
  claim if vector.turned_by_quarters(count) returns found { found == trig.rotate(vector, angle) }
}

// Otherwise an arm could be told that its own hand is out of reach. The accuracies needn't match.
pub proof fn a_side_is_accepted_back(trig: Cordic, other: Cordic, a: Int, b: Int, corner: Angle) {
  claim if trig.opposite_side(a, b, corner) returns found {
    is_triangle(a, b, found) and not (other.corner(a, b, found) fails _)
  }

  if a > 0 and b > 0 {
    opposites.what_opposite_side_does(trig, a, b, corner)
    opposites.answer_is_good(trig.plan, max(a, b), min(a, b), corner)
  }
}

pub proof fn negating_a_corner_keeps_its_side(trig: Cordic, a: Int, b: Int, corner: Angle) {
  claim if trig.opposite_side(a, b, corner) returns found {
    trig.opposite_side(a, b, corner.negated()) returns other and other == found
  }

  if a > 0 and b > 0 {
    opposites.what_opposite_side_does(trig, a, b, corner)
    opposites.what_opposite_side_does(trig, a, b, corner.negated())
    opposites.answer_is_even(trig.plan, max(a, b), min(a, b), corner)
  }
}

pub proof fn a_hypotenuse_of_one_gives_what_the_inverses_do(trig: Cordic, value: Int) {
  require -trig.one() <= value <= trig.one()

  claim trig.acos_ratio(value, trig.one()) == trig.acos(value)
  claim trig.asin_ratio(value, trig.one()) == trig.asin(value)

  inverses.narrow_is_as_wide(trig, value)
}

pub proof fn a_ratios_two_angles_make_a_quarter_turn(trig: Cordic, side: Int, hypotenuse: Int) {
  require is_right_triangle(side, hypotenuse)

  claim trig.asin_ratio(side, hypotenuse).plus(trig.acos_ratio(side, hypotenuse)) == eighths(2)
}

pub proof fn negating_a_side_mirrors_its_triangle(trig: Cordic, side: Int, hypotenuse: Int) {
  require is_right_triangle(side, hypotenuse)

  claim trig.asin_ratio(-side, hypotenuse) == trig.asin_ratio(side, hypotenuse).negated()
  claim trig.remaining_side(-side, hypotenuse) == trig.remaining_side(side, hypotenuse)
}

pub proof fn flat_right_triangles_are_exact(trig: Cordic, n: Int) {
  require n > 0

  claim trig.asin_ratio(0, n) == eighths(0) and trig.acos_ratio(0, n) == eighths(2)
  claim trig.asin_ratio(n, n) == eighths(2) and trig.acos_ratio(n, n) == eighths(0)
  claim trig.asin_ratio(-n, n) == eighths(6) and trig.acos_ratio(-n, n) == eighths(4)
  claim trig.remaining_side(0, n) == n and trig.remaining_side(n, n) == 0
}

pub proof fn flat_and_right_corners_are_exact(trig: Cordic, a: Int, b: Int, c: Int) {
  require is_triangle(a, b, c)

  claim if c == max(a - b, b - a) { trig.corner(a, b, c) == eighths(0) }
  claim if c * c == a * a + b * b { trig.corner(a, b, c) == eighths(2) }
  claim if c == a + b { trig.corner(a, b, c) == eighths(4) }

  ratios.what_corner_does(trig, a, b, c)
}

pub proof fn swapping_sides_keeps_their_corner(trig: Cordic, a: Int, b: Int, c: Int) {
  require is_triangle(a, b, c)

  claim trig.corner(b, a, c) == trig.corner(a, b, c)
}

pub proof fn flat_opposite_sides_are_exact(trig: Cordic, a: Int, b: Int) {
  require a > 0 and b > 0

  claim trig.opposite_side(a, b, eighths(0)) == max(a - b, b - a)
  claim if a + b <= Int.max_value() {
    trig.opposite_side(a, b, eighths(4)) == a + b
  } else {
    trig.opposite_side(a, b, eighths(4)) fails _
  }
}

pub proof fn swapping_sides_keeps_the_opposite_one(trig: Cordic, a: Int, b: Int, corner: Angle) {
  claim if trig.opposite_side(a, b, corner) returns found {
    trig.opposite_side(b, a, corner) returns other and other == found
  }
}
