import cordic { Angle, Cordic, SinCos, eighth_turn, half_turn, quarter_turn, zero_angle }
import random
import ./reference
import ./samples { Bits }

// The larger of the sine's and the cosine's errors, in units of their last bit.
fn sin_cos_error(trig: Cordic, angle: Angle) -> F64 {
  found = trig.sin_cos(angle)
  reference.sin_cos_error(angle.units, trig.bits(), found.sin, found.cos)
}

test "the sine of 30° is a half" {
  trig = Cordic.new(16)
  expect trig.sin(Angle.from_degrees(30)) == 32_768
  expect trig.cos(Angle.from_degrees(30)) == 56_756
  expect trig.cos(Angle.from_degrees(-120)) == -32_768
}

test "sines and cosines are within one unit at every accuracy" {
  trig = Cordic.new(each(1..=52))
  var rng = random.new(trig.bits())
  for _ in 0..100 {
    expect sin_cos_error(trig, Angle { units: samples.angle_units(edit rng) }) < 1.0
  }
}

test "a sine and cosine are within one unit for any angle" (bits: Bits, angle: Angle) {
  expect sin_cos_error(Cordic.new(bits), angle) < 1.0
}

test "sines and cosines are within one unit on each side of every multiple of 45°" {
  trig = Cordic.new(each(1..=52))
  for eighths in 0..8 {
    for offset in -1..=1 {
      angle = Angle.from_count(eighths, 8).plus(Angle { units: u64.wrap(offset) })
      expect sin_cos_error(trig, angle) < 1.0
    }
  }
}

test "a rising sine can step back by one unit" {
  trig = Cordic.new(15)
  expect trig.sin(Angle.from_count(67_662, 1 << 20)) == 12_925
  expect trig.sin(Angle.from_count(67_663, 1 << 20)) == 12_924
}

test "quarter turns give exactly zero or plus or minus one" {
  trig = Cordic.new(each(1..=52))
  one = 1 << trig.bits()
  expect trig.sin_cos(zero_angle) == SinCos { sin: 0, cos: one }
  expect trig.sin_cos(quarter_turn) == SinCos { sin: one, cos: 0 }
  expect trig.sin_cos(half_turn) == SinCos { sin: 0, cos: -one }
  expect trig.sin_cos(quarter_turn.negated()) == SinCos { sin: -one, cos: 0 }
}

test "negating an angle negates its sine and keeps its cosine" (bits: Bits, angle: Angle) {
  trig = Cordic.new(bits)
  expect trig.sin_cos(angle.negated()) == SinCos { sin: -trig.sin(angle), cos: trig.cos(angle) }
}

test "a cosine is the sine of a quarter turn further" (bits: Bits, angle: Angle) {
  trig = Cordic.new(bits)
  expect trig.cos(angle) == trig.sin(angle.plus(quarter_turn))
}

test "the sine and cosine of 45° are the same" {
  trig = Cordic.new(each(1..=52))
  expect trig.sin(eighth_turn) == trig.cos(eighth_turn)
  expect trig.sin(eighth_turn.negated()) == -trig.cos(eighth_turn)
}

test "no sine or cosine is beyond one, even where it's closest" {
  trig = Cordic.new(each(1..=52))
  for scale in 0..64 {
    found = trig.sin_cos(Angle { units: u64(1) << scale })
    expect 0 <= found.sin <= trig.one() and found.cos.abs() <= trig.one()
  }
}
