type PerTurn = Int where it > 0

test Angle.from_degrees {
  0    => zero
  45   => eighth_turn
  90   => quarter_turn
  180  => half_turn
  -180 => half_turn
  -270 => quarter_turn
  720  => zero
  120  => Angle { units: 0x5555_5555_5555_5555 }
  240  => Angle { units: 0xaaaa_aaaa_aaaa_aaab }
}

// This is README.md's recipe.
test "a 16-bit binary angle needs only a shift, signed or not" (signed: i16, unsigned: u16) {
  expect Angle { units: u64.wrap(signed) <<% 48 } == Angle.from_count(signed, 65_536)
  expect Angle { units: u64.wrap(unsigned) <<% 48 } == Angle.from_count(unsigned, 65_536)
}

test "sums and differences wrap around the circle" {
  expect half_turn.plus(half_turn) == zero
  expect Angle.from_degrees(350).plus(Angle.from_degrees(30)).to_count(360) == 20
  expect Angle.from_degrees(10).minus(Angle.from_degrees(30)).to_signed_count(360) == -20
  expect half_turn.negated() == half_turn
}

test "a count goes to the nearest mark, and the last half mark wraps to 0" {
  expect Angle { units: (1 << 61) - 1 }.to_count(4) == 0
  expect eighth_turn.to_count(4) == 1
  expect Angle { units: u64.max_value() }.to_count(360) == 0
  expect half_turn.to_signed_count(360) == -180
  expect Angle.from_degrees(179).to_signed_count(360) == 179
  expect half_turn.to_signed_count(1) == 0
}

fn counts(angle: Angle, per_turn: PerTurn) -> (Int, Int) {
  (angle.to_count(per_turn), angle.to_signed_count(per_turn))
}

test "an angle that's halfway between two marks goes away from 0°" {
  expect counts(Angle.from_degrees(45), 4) == (1, 1)
  expect counts(Angle.from_degrees(-45), 4) == (3, -1)
  expect counts(Angle.from_degrees(-45).plus(Angle { units: 1 }), 4) == (0, 0)
  expect counts(Angle.from_degrees(each(135, -135)), 4) == (2, -2)
  expect Angle.from_count(1, 16).to_signed_count(360) == 23
  expect Angle.from_count(-1, 16).to_signed_count(360) == -23
}

test "a half turn that's halfway between two marks goes counterclockwise" {
  expect counts(half_turn, 3) == (2, -1)
}

test "a turn of no counts, or fewer, is refused" {
  per_turn = each(0, -1, -360, Int.min_value())
  expect Angle.from_count(5, per_turn) fails InvalidPerTurn { per_turn }
  expect quarter_turn.to_count(per_turn) fails InvalidPerTurn { per_turn }
  expect quarter_turn.to_signed_count(per_turn) fails InvalidPerTurn { per_turn }
}

test "a count comes back as it went in, less any whole turns" (count: Int, per_turn: PerTurn) {
  expect Angle.from_count(count, per_turn).to_count(per_turn) == count.floor_mod(per_turn)
}

test "the largest counts come back too" {
  most = Int.max_value()
  count = each(Int.min_value(), -1, most - 1, most)
  expect Angle.from_count(count, most).to_count(most) == count.floor_mod(most)
}

// Without this, sin(-30°) might not be exactly -sin(30°).
test "negating a count exactly negates its angle" (count: i32, per_turn: PerTurn) {
  expect Angle.from_count(-Int(count), per_turn) == Angle.from_count(count, per_turn).negated()
}

// These angles have few bits, as a calculator's do, so that many of them are ties.
test "negating an angle negates its count, other than at 180°" {
  per_turn = each(1, 2, 3, 4, 360, 1000, 2048, 4096, Int.max_value() - 2047, Int.max_value())
  for step in 0..2048 {
    angle = Angle.from_count(step, 4096)
    count = angle.to_count(per_turn)
    expect angle.negated().to_count(per_turn) == (-count).floor_mod(per_turn)
  }
}
