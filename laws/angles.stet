// The laws that README.md lists under "Angles".
//
// That sums wrap is claimed beside `plus`, `minus` and `negated`, in angle.stet.

part of proved

// ## Counts

// The gap is in units of 1 / per_turn of an Angle's unit.
pub proof fn a_count_gives_the_nearest_angle(count: Int, per_turn: Int) {
  require per_turn > 0

  spec gap = Angle.from_count(count, per_turn).units * per_turn - (count.floor_mod(per_turn) << 64)

  claim -per_turn <= 2 * gap <= per_turn
  claim Angle.from_degrees(count) == Angle.from_count(count, 360)
}

// The gap is in units of 2^-64 of a mark. A tie goes away from 0°, and counterclockwise at 180°.
pub proof fn an_angle_gives_the_nearest_count(angle: Angle, per_turn: Int) {
  require per_turn > 0

  spec count = angle.to_count(per_turn)
  spec mark = if count == 0 and angle.units >= 1 << 63 { per_turn } else { count }
  spec gap = (mark << 64) - angle.units * per_turn

  claim -(1 << 63) <= gap <= 1 << 63
  claim if angle.units <= 1 << 63 { gap != -(1 << 63) } else { gap != 1 << 63 }
}

pub proof fn a_count_comes_back(count: Int, per_turn: Int) {
  require per_turn > 0

  claim Angle.from_count(count, per_turn).to_count(per_turn) == count.floor_mod(per_turn)
}

pub proof fn a_whole_turn_changes_nothing(count: Int, per_turn: Int) {
  require per_turn > 0 and count + per_turn <= Int.max_value()

  claim Angle.from_count(count + per_turn, per_turn) == Angle.from_count(count, per_turn)
}

// Without this, sin(-30°) might not be exactly -sin(30°).
pub proof fn negating_a_count_negates_its_angle(count: Int, per_turn: Int) {
  require per_turn > 0 and count > Int.min_value()

  spec (ahead, behind) = (Angle.from_count(count, per_turn), Angle.from_count(-count, per_turn))

  claim behind == ahead.negated()

  // Each is the nearest angle, and there's never a tie to break.
  a_count_gives_the_nearest_angle(count, per_turn)
  a_count_gives_the_nearest_angle(-count, per_turn)  // This is the one behind.
  within_turn = count.floor_mod(per_turn)
  prove (-count).floor_mod(per_turn) == if within_turn == 0 { 0 } else { per_turn - within_turn }
  if within_turn != 0 {
    counts.both_ways_make_a_turn(ahead.units, behind.units, within_turn, per_turn)
  }
}

// Otherwise mirrored bearings could differ by a count. A mark at the half turn is its own image.
pub proof fn negating_an_angle_negates_its_count(angle: Angle, per_turn: Int) {
  require per_turn > 0 and angle != eighths(4)

  spec (signed, image) = (angle.to_signed_count(per_turn), angle.negated())

  claim image.to_count(per_turn) == (-angle.to_count(per_turn)).floor_mod(per_turn)
  claim image.to_signed_count(per_turn) == if 2 * signed == -per_turn { signed } else { -signed }
}

// ## The angles that a calculator returns

// An angle has no bits beyond the good ones, so shifting it into a narrower word loses nothing. At
// 1 or 2 bits, the axes and the diagonals stay exact.
pub proof fn bearings_have_only_good_bits(trig: Cordic, x: Int, y: Int) {
  spec last_bit = 1 << (64 - max(trig.bits(), 3))

  claim trig.atan2(y, x).units % last_bit == 0 by { cases trig.bits() }
  claim trig.atan(y).units % last_bit == 0
}

pub proof fn inverses_have_only_good_bits(trig: Cordic, value: Int) {
  require -trig.one() <= value <= trig.one()

  spec last_bit = 1 << (64 - max(trig.bits(), 2))

  claim trig.acos(value).units % last_bit == 0
  claim trig.asin(value).units % last_bit == 0
}

pub proof fn triangles_have_only_good_bits(trig: Cordic, a: Int, b: Int, c: Int) {
  spec last_bit = 1 << (64 - max(trig.bits(), 2))

  claim if trig.acos_ratio(a, b) returns found { found.units % last_bit == 0 }
  claim if trig.asin_ratio(a, b) returns found { found.units % last_bit == 0 }
  claim if trig.corner(a, b, c) returns found { found.units % last_bit == 0 }
}
