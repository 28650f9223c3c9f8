// The laws that README.md lists under "Triangles".
//
// A remaining side's range is claimed with its error, in errors.stet.

part of proved

// ## Right triangles

pub proof fn a_ratios_two_angles_make_a_quarter_turn(trig: Cordic, side: Int, hypotenuse: Int) {
  require is_right_triangle(side, hypotenuse)

  claim trig.asin_ratio(side, hypotenuse).plus(trig.acos_ratio(side, hypotenuse)) == eighths(2)
}

pub proof fn a_hypotenuse_of_one_gives_what_the_inverses_do(trig: Cordic, value: Int) {
  require -trig.one() <= value <= trig.one()

  claim trig.acos_ratio(value, trig.one()) == trig.acos(value)
  claim trig.asin_ratio(value, trig.one()) == trig.asin(value)

  inverses.narrow_is_as_wide(trig, value)
}

pub proof fn negating_a_side_mirrors_its_triangle(trig: Cordic, side: Int, hypotenuse: Int) {
  require is_right_triangle(side, hypotenuse)

  claim trig.asin_ratio(-side, hypotenuse) == trig.asin_ratio(side, hypotenuse).negated()
  claim trig.remaining_side(-side, hypotenuse) == trig.remaining_side(side, hypotenuse)
}

pub proof fn flat_right_triangles_are_exact(trig: Cordic, n: Int) {
  require n > 0

  claim trig.asin_ratio(0, n) == eighths(0) and trig.acos_ratio(0, n) == eighths(2)
  claim trig.asin_ratio(n, n) == eighths(2) and trig.acos_ratio(n, n) == eighths(0)
  claim trig.asin_ratio(-n, n) == eighths(6) and trig.acos_ratio(-n, n) == eighths(4)
  claim trig.remaining_side(0, n) == n and trig.remaining_side(n, n) == 0
}

// ## Corners

pub proof fn flat_and_right_corners_are_exact(trig: Cordic, a: Int, b: Int, c: Int) {
  require is_triangle(a, b, c)

  claim if c == max(a - b, b - a) { trig.corner(a, b, c) == eighths(0) }
  claim if c * c == a * a + b * b { trig.corner(a, b, c) == eighths(2) }
  claim if c == a + b { trig.corner(a, b, c) == eighths(4) }

  ratios.what_corner_does(trig, a, b, c)
}

pub proof fn swapping_sides_keeps_their_corner(trig: Cordic, a: Int, b: Int, c: Int) {
  require is_triangle(a, b, c)

  claim trig.corner(b, a, c) == trig.corner(a, b, c)
}

// ## Opposite sides

// Otherwise an arm could be told that its own hand is out of reach. The accuracies needn't match.
pub proof fn a_side_is_accepted_back(trig: Cordic, other: Cordic, a: Int, b: Int, corner: Angle) {
  claim if trig.opposite_side(a, b, corner) returns found {
    is_triangle(a, b, found) and not (other.corner(a, b, found) fails _)
  }

  if a > 0 and b > 0 {
    opposites.what_opposite_side_does(trig, a, b, corner)
    opposites.answer_is_good(trig.plan, max(a, b), min(a, b), corner)
  }
}

pub proof fn flat_opposite_sides_are_exact(trig: Cordic, a: Int, b: Int) {
  require a > 0 and b > 0

  claim trig.opposite_side(a, b, eighths(0)) == max(a - b, b - a)
  claim if a + b <= Int.max_value() {
    trig.opposite_side(a, b, eighths(4)) == a + b
  } else {
    trig.opposite_side(a, b, eighths(4)) fails _
  }
}

pub proof fn swapping_sides_keeps_the_opposite_one(trig: Cordic, a: Int, b: Int, corner: Angle) {
  claim if trig.opposite_side(a, b, corner) returns found {
    trig.opposite_side(b, a, corner) returns other and other == found
  }
}

pub proof fn negating_a_corner_keeps_its_side(trig: Cordic, a: Int, b: Int, corner: Angle) {
  claim if trig.opposite_side(a, b, corner) returns found {
    trig.opposite_side(a, b, corner.negated()) returns other and other == found
  }

  if a > 0 and b > 0 {
    opposites.what_opposite_side_does(trig, a, b, corner)
    opposites.what_opposite_side_does(trig, a, b, corner.negated())
    opposites.answer_is_even(trig.plan, max(a, b), min(a, b), corner)
  }
}
