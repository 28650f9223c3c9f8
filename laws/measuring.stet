// The laws that README.md lists under "Bearings and lengths".

part of proved

// ## Bearings

pub proof fn axes_and_diagonals_have_exact_bearings(trig: Cordic, n: Int) {
  require n > 0

  claim trig.atan2(0, n) == eighths(0) and trig.atan2(n, n) == eighths(1)
  claim trig.atan2(n, 0) == eighths(2) and trig.atan2(n, -n) == eighths(3)
  claim trig.atan2(0, -n) == eighths(4) and trig.atan2(-n, -n) == eighths(5)
  claim trig.atan2(-n, 0) == eighths(6) and trig.atan2(-n, n) == eighths(7)
}

// The lowest Int is the only negative one that isn't a positive one negated.
pub proof fn the_lowest_int_has_exact_bearings_too(trig: Cordic) {
  spec lowest = Int.min_value()

  claim trig.atan2(0, lowest) == eighths(4)
  claim trig.atan2(lowest, lowest) == eighths(5)
  claim trig.atan2(lowest, 0) == eighths(6)
}

// A vehicle would otherwise steer harder to one side than to the other.
pub proof fn left_mirrors_right(trig: Cordic, x: Int, y: Int) {
  require y > Int.min_value()

  claim trig.atan2(-y, x) == trig.atan2(y, x).negated()
}

// So an arctangent is as symmetric as a bearing, and exact at zero and plus or minus one.
pub proof fn an_arctangent_is_a_bearing(trig: Cordic, tangent: Int) {
  claim trig.atan(tangent) == trig.atan2(tangent, 1 << trig.bits())
}

// ## Lengths

pub proof fn a_length_along_an_axis_is_exact(trig: Cordic, n: Int) {
  spec (across, up) = (Vector { x: n, y: 0 }, Vector { x: 0, y: n })

  claim if n > Int.min_value() {
    trig.length(across) == max(n, -n) and trig.length(up) == max(n, -n)
  } else {
    (trig.length(across) fails _) and (trig.length(up) fails _)
  }
}

pub proof fn no_length_is_under_a_coordinate(trig: Cordic, vector: Vector) {
  claim if trig.length(vector) returns found {
    -found <= vector.x <= found and -found <= vector.y <= found
  }

  claim if trig.to_polar(vector) returns found {
    -found.length <= vector.x <= found.length and -found.length <= vector.y <= found.length
  }
}

// Otherwise a vector could be told that it makes no triangle. The accuracies needn't match.
pub proof fn a_length_is_accepted_as_a_hypotenuse(trig: Cordic, other: Cordic, vector: Vector) {
  require vector.x != 0 or vector.y != 0

  claim if trig.length(vector) returns found {
    every side in [vector.x, vector.y] {
      not (other.acos_ratio(side, found) fails _)
        and not (other.asin_ratio(side, found) fails _)
        and not (other.remaining_side(side, found) fails _)
    }
  }

  no_length_is_under_a_coordinate(trig, vector)  // That's all that a hypotenuse needs.
}

// ## Both at once

// So `to_polar` is as accurate as `length` and `atan2` are.
pub proof fn to_polar_gives_length_and_bearing(trig: Cordic, vector: Vector) {
  claim (trig.to_polar(vector) fails _) == (trig.length(vector) fails _)
  claim if trig.to_polar(vector) returns found {
    found == Polar { length: trig.length(vector), angle: trig.atan2(vector.y, vector.x) }
  }

  bearings.pausing_changes_nothing(trig.plan, vector)
}
