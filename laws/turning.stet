// The laws that README.md lists under "Turning vectors".

part of proved

// ## Quarter turns

// They're refused only where they'd have to negate the lowest Int.
pub proof fn quarter_turns_of_a_vector_are_exact(trig: Cordic, x: Int, y: Int) {
  spec vector = Vector { x, y }

  claim trig.rotate(vector, eighths(0)) == vector
  claim if y > Int.min_value() {
    trig.rotate(vector, eighths(2)) == Vector { x: -y, y: x }
  } else {
    trig.rotate(vector, eighths(2)) fails _
  }

  claim if min(x, y) > Int.min_value() {
    trig.rotate(vector, eighths(4)) == Vector { x: -x, y: -y }
  } else {
    trig.rotate(vector, eighths(4)) fails _
  }

  claim if x > Int.min_value() {
    trig.rotate(vector, eighths(6)) == Vector { x: y, y: -x }
  } else {
    trig.rotate(vector, eighths(6)) fails _
  }
}

pub proof fn counted_quarters_give_what_rotate_does(trig: Cordic, vector: Vector, count: Int) {
  spec angle = eighths(2 * count.floor_mod(4))

  claim (vector.turned_by_quarters(count) fails _) == (trig.rotate(vector, angle) fails _)
  claim if vector.turned_by_quarters(count) returns found { found == trig.rotate(vector, angle) }
}

// ## Symmetries

// In these three, if one call of a pair is answered then so is the other, unless that would negate
// the lowest Int.
pub proof fn mirroring_a_turn_mirrors_its_answer(trig: Cordic, vector: Vector, angle: Angle) {
  require vector.y > Int.min_value()

  spec image = Vector { x: vector.x, y: -vector.y }

  claim if trig.rotate(vector, angle) returns found and found.y > Int.min_value() {
    trig.rotate(image, angle.negated()) returns other
      and other == Vector { x: found.x, y: -found.y }
  }

  rotated.what_rotate_does(trig, vector, angle)
  rotated.what_rotate_does(trig, image, angle.negated())
  waves.answer_is_mirrored(trig.plan, vector, image, angle)
}

pub proof fn a_quarter_turn_more_turns_the_answer(trig: Cordic, vector: Vector, angle: Angle) {
  spec further = angle.plus(eighths(2))

  claim if trig.rotate(vector, angle) returns found and found.y > Int.min_value() {
    trig.rotate(vector, further) returns other and other == Vector { x: -found.y, y: found.x }
  }

  claim if trig.rotate(vector, further) returns other and other.x > Int.min_value() {
    trig.rotate(vector, angle) returns found and found == Vector { x: other.y, y: -other.x }
  }

  rotated.what_rotate_does(trig, vector, angle)
  rotated.what_rotate_does(trig, vector, further)
  waves.answer_follows_the_angle(trig.plan, vector, angle)
}

pub proof fn turning_the_vector_turns_the_answer(trig: Cordic, vector: Vector, angle: Angle) {
  require vector.y > Int.min_value()

  spec image = Vector { x: -vector.y, y: vector.x }

  claim if trig.rotate(vector, angle) returns found and found.y > Int.min_value() {
    trig.rotate(image, angle) returns other and other == Vector { x: -found.y, y: found.x }
  }

  claim if trig.rotate(image, angle) returns other and other.x > Int.min_value() {
    trig.rotate(vector, angle) returns found and found == Vector { x: other.y, y: -other.x }
  }

  rotated.what_rotate_does(trig, vector, angle)
  rotated.what_rotate_does(trig, image, angle)
  waves.answer_follows_the_vector(trig.plan, vector, image, angle)
}

// ## Polar coordinates

// So `from_polar` is exact at quarter turns as well, and just as symmetric.
pub proof fn from_polar_gives_what_rotate_does(trig: Cordic, length: Int, angle: Angle) {
  spec (polar, along_axis) = (Polar { length, angle }, Vector { x: length, y: 0 })

  claim (trig.from_polar(polar) fails _) == (trig.rotate(along_axis, angle) fails _)
  claim if trig.from_polar(polar) returns found { found == trig.rotate(along_axis, angle) }
}

// Otherwise a wave that just fills a register could wrap in it.
pub proof fn a_wave_stays_within_its_amplitude(trig: Cordic, polar: Polar) {
  spec amplitude = max(polar.length, -polar.length)

  claim if trig.from_polar(polar) returns found {
    -amplitude <= found.x <= amplitude and -amplitude <= found.y <= amplitude
  }

  claim if trig.from_polar(polar) fails _ { polar.length == Int.min_value() }

  along_axis = Vector { x: polar.length, y: 0 }
  rotated.what_rotate_does(trig, along_axis, polar.angle)
  waves.answer_is_within_amplitude(trig.plan, along_axis, polar.angle)
}
