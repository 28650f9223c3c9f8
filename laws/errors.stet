// The laws that README.md lists under "Errors and refusals".
//
// The terms on which each call is refused are claimed beside it, in cordic.stet and angle.stet.

part of proved

// ## Each call is within its error

pub proof fn sines_are_accurate(trig: Cordic, angle: Angle) {
  claim is_good_sine(trig.sin(angle), truth.sine(ticks(angle)), trig.bits())
  claim is_good_sine(trig.cos(angle), truth.cosine(ticks(angle)), trig.bits())

  sines.all_around(trig, angle)
}

pub proof fn saturated_sines_are_accurate(trig: Cordic, angle: Angle) {
  spec found = trig.sin_cos_saturated(angle)

  claim is_good_saturated_sine(found.sin, truth.sine(ticks(angle)), trig.bits())
  claim is_good_saturated_sine(found.cos, truth.cosine(ticks(angle)), trig.bits())

  sines_are_accurate(trig, angle)
  only_peaks_are_saturated(trig, angle)
  sines.truth_is_within_one(ticks(angle))
  sines.peaks_are_near_one(truth.sine(ticks(angle)), trig.bits())    // Only its peaks are moved.
  sines.peaks_are_near_one(truth.cosine(ticks(angle)), trig.bits())  // So are the cosine's.
}

pub proof fn inverses_are_accurate(trig: Cordic, value: Int) {
  require -trig.one() <= value <= trig.one()

  spec target = truth.on_circle(value, 1 << trig.bits())

  claim is_good_bearing_or_inverse(trig.acos(value), target, trig.bits())
  claim is_good_bearing_or_inverse(trig.asin(value), truth.swapped(target), trig.bits())

  inverses.of_any_value(trig, value)
}

pub proof fn bearings_are_accurate(trig: Cordic, x: Int, y: Int) {
  claim if x == 0 and y == 0 {
    trig.atan2(y, x) == eighths(0)
  } else {
    is_good_bearing_or_inverse(trig.atan2(y, x), point(Vector { x, y }), trig.bits())
  }

  if x != 0 or y != 0 { bearings.of_any_vector(trig, Vector { x, y }) }
}

pub proof fn arctangents_are_accurate(trig: Cordic, tangent: Int) {
  spec target = Vector { x: 1 << trig.bits(), y: tangent }

  claim is_good_bearing_or_inverse(trig.atan(tangent), point(target), trig.bits())

  bearings.of_any_vector(trig, target)
}

pub proof fn lengths_are_accurate(trig: Cordic, vector: Vector) {
  spec exact = truth.length(point(vector))

  claim if trig.length(vector) returns found {
    is_good_coordinate(found, exact, exact, trig.bits())
  }

  claim if trig.length(vector) fails _ { is_near_limit(exact, exact, trig.bits()) }

  lengths.of_any_vector(trig, vector)
}

// A vector is turned as accurately as promised, and only refused if it really might not fit.
pub proof fn turned_vectors_are_accurate(trig: Cordic, vector: Vector, angle: Angle) {
  spec exact = truth.turned(point(vector), ticks(angle))
  spec length = truth.length(point(vector))

  claim if trig.rotate(vector, angle) returns found {
    is_good_vector(found, exact, length, trig.bits())
  }

  claim if trig.rotate(vector, angle) fails _ { may_not_fit(exact, length, trig.bits()) }

  rotated.by_any_angle(trig, vector, angle)
}

pub proof fn vectors_from_polar_are_accurate(trig: Cordic, polar: Polar) {
  spec along_axis = Vector { x: polar.length, y: 0 }
  spec exact = truth.turned(point(along_axis), ticks(polar.angle))
  spec length = truth.length(point(along_axis))

  claim if trig.from_polar(polar) returns found {
    is_good_vector(found, exact, length, trig.bits())
  }

  claim if trig.from_polar(polar) fails _ { may_not_fit(exact, length, trig.bits()) }

  rotated.by_any_angle(trig, along_axis, polar.angle)
}

pub proof fn angles_of_a_ratio_are_accurate(trig: Cordic, side: Int, hypotenuse: Int) {
  require is_right_triangle(side, hypotenuse)

  spec target = truth.on_circle(side, hypotenuse)

  claim is_good_triangle_angle(trig.acos_ratio(side, hypotenuse), target, trig.bits())
  claim is_good_triangle_angle(
    trig.asin_ratio(side, hypotenuse),
    truth.swapped(target),
    trig.bits(),
  )

  ratios.of_any_ratio(trig, side, hypotenuse)
}

pub proof fn remaining_sides_are_accurate(trig: Cordic, side: Int, hypotenuse: Int) {
  require is_right_triangle(side, hypotenuse)

  spec exact = truth.on_circle(side, hypotenuse).y

  claim is_good_coordinate(trig.remaining_side(side, hypotenuse), exact, exact, trig.bits())
  claim 0 <= trig.remaining_side(side, hypotenuse) <= hypotenuse

  remaining.of_any_side(trig, side, hypotenuse)
}

// The true corner is the one that the law of cosines gives.
pub proof fn corners_are_accurate(trig: Cordic, a: Int, b: Int, c: Int) {
  require is_triangle(a, b, c)

  spec (side, hypotenuse) = (a * a + b * b - c * c, 2 * a * b)

  claim is_good_triangle_angle(trig.corner(a, b, c), truth.on_circle(side, hypotenuse), trig.bits())

  ratios.what_corner_does(trig, a, b, c)
  ratios.of_any_ratio(trig, side, hypotenuse)
}

// An opposite side is as accurate as promised, and only refused if it really might not fit.
pub proof fn opposite_sides_are_accurate(trig: Cordic, a: Int, b: Int, corner: Angle) {
  require a > 0 and b > 0

  spec exact = truth.opposite_side(max(a, b), min(a, b), ticks(corner))
  spec perimeter = (a + b) * truth.fine + exact

  claim if trig.opposite_side(a, b, corner) returns found {
    is_good_coordinate(found, exact, perimeter, trig.bits())
  }

  claim if trig.opposite_side(a, b, corner) fails _ {
    is_near_limit(exact, perimeter, trig.bits()) and a + b > Int.max_value()
  }

  side = opposites.answer(trig.plan, max(a, b), min(a, b), corner)
  opposites.what_opposite_side_does(trig, a, b, corner)
  opposites.answer_is_good(trig.plan, max(a, b), min(a, b), corner)
  scaling.too_large_is_near_limit(side, exact, perimeter, trig.bits())
}

// ## No call panics, allocates or loops forever

// Makes each of a calculator's calls, with any arguments. A refusal doesn't skip the next one.
pub fn every_calculator_call_is_safe(trig: Cordic, angle: Angle, a: Int, b: Int, c: Int) {
  claim never panics
  claim never allocates
  claim terminates

  _ = Cordic.new(a) catch _ {}
  _ = (trig.bits(), trig.steps(), trig.guard_bits(), trig.one())
  _ = (trig.sin_cos(angle), trig.sin(angle), trig.cos(angle), trig.sin_cos_saturated(angle))
  _ = trig.asin(a) catch _ {}
  _ = trig.acos(a) catch _ {}
  _ = (trig.atan2(a, b), trig.atan(a))
  _ = trig.length(Vector { x: a, y: b }) catch _ {}
  _ = trig.to_polar(Vector { x: a, y: b }) catch _ {}
  _ = trig.rotate(Vector { x: a, y: b }, angle) catch _ {}
  _ = trig.from_polar(Polar { length: a, angle }) catch _ {}
  _ = trig.asin_ratio(a, b) catch _ {}
  _ = trig.acos_ratio(a, b) catch _ {}
  _ = trig.remaining_side(a, b) catch _ {}
  _ = trig.corner(a, b, c) catch _ {}
  _ = trig.opposite_side(a, b, angle) catch _ {}
}

// The same for an Angle's own calls.
pub fn every_angle_call_is_safe(angle: Angle, other: Angle, count: Int, per_turn: Int) {
  claim never panics
  claim never allocates
  claim terminates

  _ = (angle.plus(other), angle.minus(other), angle.negated(), Angle.from_degrees(count))
  _ = Angle.from_count(count, per_turn) catch _ {}
  _ = angle.to_count(per_turn) catch _ {}
  _ = angle.to_signed_count(per_turn) catch _ {}
}

// And for a Vector's.
pub fn every_vector_call_is_safe(vector: Vector, quarters: Int) {
  claim never panics
  claim never allocates
  claim terminates

  _ = vector.turned_by_quarters(quarters) catch _ {}
}
