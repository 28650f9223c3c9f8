import cordic { Angle, Cordic, SinCos, half_turn, quarter_turn, zero_angle }
import random
import ./reference
import ./samples { Bits }

fn at_degrees(bits: Int, degrees: Int) -> (Int, Int) {
  found = Cordic.new(bits).sin_cos_saturated(Angle.from_degrees(degrees))
  (found.sin, found.cos)
}

// In Q15, for one of a 16-bit encoder's angles.
fn at_count(count: Int) -> (Int, Int) {
  found = Cordic.new(15).sin_cos_saturated(Angle.from_count(count, 65_536))
  (found.sin, found.cos)
}

// Whether both values fit their word even when negated, are within a unit of the truth, and keep
// their symmetries exactly.
fn has_good_saturated_sines(trig: Cordic, angle: Angle) -> Bool {
  (found, limit) = (trig.sin_cos_saturated(angle), 1 << trig.bits())
  -limit < found.sin < limit
    and -limit < found.cos < limit
    and reference.sin_cos_error(angle.units, trig.bits(), found.sin, found.cos) <= 1.0
    and trig.sin_cos_saturated(angle.negated()) == SinCos { sin: -found.sin, cos: found.cos }
    and trig.sin_cos_saturated(angle.plus(quarter_turn)).sin == found.cos
}

test "the word's largest value stands for one" {
  expect at_degrees(15, 0) == (0, 32_767)
  expect at_degrees(15, 90) == (32_767, 0) and at_degrees(15, 450) == (32_767, 0)
  expect at_count(16_380) == (32_767, 13) and at_count(3) == (9, 32_767)
}

test "the plain waves still reach plus and minus one" {
  trig = Cordic.new(15)
  expect trig.sin(Angle.from_degrees(90)) == 32_768
  expect trig.sin(Angle.from_count(16_380, 65_536)) == 32_768
  expect trig.cos(half_turn) == -32_768
}

test "values away from the peaks keep their scale" {
  expect at_degrees(15, 30) == (16_384, 28_378)
  expect at_degrees(15, -30) == (-16_384, 28_378)
  expect at_degrees(15, 210) == (-16_384, -28_378)
  expect at_count(16_300) == (32_767, 264) and at_degrees(15, 89) == (32_763, 572)
}

test "other accuracies fill other words" {
  expect at_degrees(31, 0) == (0, 2_147_483_647)
  expect at_degrees(31, 60) == (1_859_775_393, 1_073_741_824)
  expect at_degrees(7, 88) == (127, 4)
  expect at_degrees(1, 0) == (0, 1)
  expect at_degrees(52, 90) == (4_503_599_627_370_495, 0)
}

test "each wave's trough mirrors its peak" {
  expect at_degrees(15, -90) == (-32_767, 0) and at_count(-16_380) == (-32_767, 13)
  expect at_degrees(15, 180) == (0, -32_767)
  expect at_count(32_765) == (9, -32_767) and at_count(32_771) == (-9, -32_767)
  expect at_degrees(31, 180) == (0, -2_147_483_647) and at_degrees(1, 180) == (0, -1)
}

test "each wave adds up to zero over an encoder's turn" {
  phases = List.filled_by(65_536, count => at_count(count))
  expect phases.sum(((sin, _)) => sin) == 0 and phases.sum(((_, cos)) => cos) == 0
}

test "quarter turns are exact in every word" {
  trig = Cordic.new(each(1..=52))
  largest = (1 << trig.bits()) - 1
  expect trig.sin_cos_saturated(zero_angle) == SinCos { sin: 0, cos: largest }
  expect trig.sin_cos_saturated(quarter_turn) == SinCos { sin: largest, cos: 0 }
  expect trig.sin_cos_saturated(half_turn) == SinCos { sin: 0, cos: -largest }
  expect trig.sin_cos_saturated(quarter_turn.negated()) == SinCos { sin: -largest, cos: 0 }
}

test "all of an encoder's angles fit 16-bit registers, and only the peaks change" {
  trig = Cordic.new(15)
  var lowered = 0, raised = 0
  for count in 0..65_536 {
    angle = Angle { units: u64.wrap(count) <<% 48 }
    (found, plain) = (trig.sin_cos_saturated(angle), trig.sin_cos(angle))
    expect i16.of(found.sin) is not none and i16.of(found.cos) is not none
    if plain.sin == 32_768 or plain.cos == 32_768 {
      lowered += 1
      expect found == SinCos { sin: min(plain.sin, 32_767), cos: min(plain.cos, 32_767) }
    } else if plain.sin == -32_768 or plain.cos == -32_768 {
      raised += 1
      expect found == SinCos { sin: max(plain.sin, -32_767), cos: max(plain.cos, -32_767) }
    } else {
      expect found == plain
    }
  }

  expect lowered == 238 and raised == 238
}

test "values fit, are within a unit and mirror exactly at every accuracy" {
  trig = Cordic.new(each(1..=52))
  var rng = random.new(trig.bits())
  for _ in 0..100 {
    expect has_good_saturated_sines(trig, Angle { units: samples.angle_units(edit rng) })
  }
}

test "values fit, are within a unit and mirror exactly for any angle" (bits: Bits, angle: Angle) {
  expect has_good_saturated_sines(Cordic.new(bits), angle)
}
