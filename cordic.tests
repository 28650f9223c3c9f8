const sixteen_bits: Cordic = Cordic.new(16)

test "a calculator can be made while the program is built" {
  expect sixteen_bits.bits() == 16 and sixteen_bits.one() == 65_536
  expect sixteen_bits.steps() == 18 and sixteen_bits.guard_bits() == 8
}

test "every accuracy up to the limit is accepted" {
  bits = each(1..=52)
  expect Cordic.new(bits).bits() == bits
}

test "a calculator reports the steps and guard bits that it works with" {
  trig = Cordic.new(each(1..=52))
  expect trig.steps() == trig.plan.steps and trig.bits() + trig.guard_bits() == trig.plan.width
}

test "an accuracy that can't be met is refused" {
  bits = each(Int.min_value(), -1, 0, 53, 64, Int.max_value())
  expect Cordic.new(bits) fails UnsupportedAccuracy { bits }
}

expect "{Overflow {}}" == "the result doesn't fit in 64 bits"
expect "{OutOfRange { value: 9 }}" == "no angle has a sine or cosine of 9 at this accuracy"
expect "{UnsupportedAccuracy { bits: 60 }}" == "can't give 60 good bits, only from 1 to 52"
expect "{InvalidPerTurn { per_turn: 0 }}" == "can't divide a turn into 0 counts"

expect "{InvalidTriangle { first: 6, second: 5 }}"
  == "can't make that triangle from lengths of 6 and 5"

expect "{InvalidTriangle { first: 3, second: 4, third: -5 }}"
  == "can't make that triangle from lengths of 3, 4 and -5"
