// The laws that README.md lists under "Sines, cosines and their inverses".

part of proved

// ## Sines and cosines

// Otherwise a duty cycle could pass 100%, and `asin` could refuse the package's own sine.
pub proof fn no_sine_is_beyond_one(trig: Cordic, angle: Angle) {
  claim -trig.one() <= trig.sin(angle) <= trig.one()
  claim -trig.one() <= trig.cos(angle) <= trig.one()

  sines_are_accurate(trig, angle)
  sines.truth_is_within_one(ticks(angle))
  sines.good_sine_is_within_one(trig.sin(angle), truth.sine(ticks(angle)), trig.bits())
  sines.good_sine_is_within_one(trig.cos(angle), truth.cosine(ticks(angle)), trig.bits())
}

pub proof fn sin_cos_gives_both(trig: Cordic, angle: Angle) {
  claim trig.sin_cos(angle) == SinCos { sin: trig.sin(angle), cos: trig.cos(angle) }
}

pub proof fn quarter_turns_are_exact(trig: Cordic) {
  spec one = 1 << trig.bits()

  claim trig.sin(eighths(0)) == 0 and trig.cos(eighths(0)) == one
  claim trig.sin(eighths(2)) == one and trig.cos(eighths(2)) == 0
  claim trig.sin(eighths(4)) == 0 and trig.cos(eighths(4)) == -one
  claim trig.sin(eighths(6)) == -one and trig.cos(eighths(6)) == 0
}

pub proof fn negating_an_angle_negates_its_sine(trig: Cordic, angle: Angle) {
  claim trig.sin(angle.negated()) == -trig.sin(angle)
  claim trig.cos(angle.negated()) == trig.cos(angle)
}

// A wave that's sampled evenly would otherwise have an offset, which an integrator would add up.
pub proof fn opposite_angles_cancel(trig: Cordic, angle: Angle) {
  claim trig.sin(angle) + trig.sin(angle.plus(eighths(4))) == 0
}

// A motor's two phases would otherwise get slightly different waves.
pub proof fn cosine_is_sine_a_quarter_turn_on(trig: Cordic, angle: Angle) {
  claim trig.cos(angle) == trig.sin(angle.plus(eighths(2)))
}

// ## Saturated sines and cosines

// Otherwise a phase, or its negation, would wrap in its register, and flip at its peak.
pub proof fn saturated_sines_fit_their_word(trig: Cordic, angle: Angle) {
  spec (found, limit) = (trig.sin_cos_saturated(angle), 1 << trig.bits())

  claim -limit <= found.sin < limit and -limit <= found.cos < limit
  claim -limit <= -found.sin < limit and -limit <= -found.cos < limit
}

pub proof fn only_peaks_are_saturated(trig: Cordic, angle: Angle) {
  spec (found, one) = (trig.sin_cos_saturated(angle), 1 << trig.bits())
  spec (sin, cos) = (trig.sin(angle), trig.cos(angle))

  claim found.sin == if sin == one { one - 1 } else if sin == -one { 1 - one } else { sin }
  claim found.cos == if cos == one { one - 1 } else if cos == -one { 1 - one } else { cos }

  no_sine_is_beyond_one(trig, angle)
}

pub proof fn saturated_quarter_turns_are_exact(trig: Cordic) {
  spec largest = (1 << trig.bits()) - 1

  claim trig.sin_cos_saturated(eighths(0)) == SinCos { sin: 0, cos: largest }
  claim trig.sin_cos_saturated(eighths(2)) == SinCos { sin: largest, cos: 0 }
  claim trig.sin_cos_saturated(eighths(4)) == SinCos { sin: 0, cos: -largest }
  claim trig.sin_cos_saturated(eighths(6)) == SinCos { sin: -largest, cos: 0 }
}

pub proof fn negating_an_angle_negates_its_saturated_sine(trig: Cordic, angle: Angle) {
  spec found = trig.sin_cos_saturated(angle)

  claim trig.sin_cos_saturated(angle.negated()) == SinCos { sin: -found.sin, cos: found.cos }

  negating_an_angle_negates_its_sine(trig, angle)
}

// Otherwise an integrator would drift.
pub proof fn opposite_saturated_angles_cancel(trig: Cordic, angle: Angle) {
  spec found = trig.sin_cos_saturated(angle)
  spec opposite = trig.sin_cos_saturated(angle.plus(eighths(4)))

  claim found.sin + opposite.sin == 0 and found.cos + opposite.cos == 0
}

pub proof fn saturated_cosine_is_sine_a_quarter_turn_on(trig: Cordic, angle: Angle) {
  claim trig.sin_cos_saturated(angle).cos == trig.sin_cos_saturated(angle.plus(eighths(2))).sin

  cosine_is_sine_a_quarter_turn_on(trig, angle)
}

// ## Arcsines and arccosines

pub proof fn inverses_of_zero_and_one_are_exact(trig: Cordic) {
  claim trig.asin(0) == eighths(0) and trig.acos(0) == eighths(2)
  claim trig.asin(trig.one()) == eighths(2) and trig.acos(trig.one()) == eighths(0)
  claim trig.asin(-trig.one()) == eighths(6) and trig.acos(-trig.one()) == eighths(4)
}

pub proof fn negating_a_sine_negates_its_arcsine(trig: Cordic, sine: Int) {
  require -trig.one() <= sine <= trig.one()

  claim trig.asin(-sine) == trig.asin(sine).negated()
}
