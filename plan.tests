import math { pi }

test "more accuracy takes more steps and more guard bits" {
  (bits, steps, guard_bits) = each((1, 3, 6), (8, 10, 7), (16, 18, 8), (32, 34, 9), (52, 54, 9))
  plan = Plan.new(bits)
  expect plan.steps == steps and plan.guard_bits() == guard_bits
}

test "the limit on accuracy is where the registers run out" {
  expect Plan.new(max_bits).width == max_width
  expect max_bits + 1 + Plan.new(max_bits).guard_bits() > max_width
}

test "a plan's table is the arctangents, rounded to its width" {
  plan = Plan.new(each(1..=36))  // A float can't judge a wider one.
  for i in 1..=plan.steps {
    exact = F64(1).atan2(F64(1 << i)) / (pi / 4.0) * F64(1 << plan.width)
    expect (F64(plan.step_angles[i]) - exact).abs() < 0.51
  }
}

test shift_rounded {
  5, 2                => 1
  6, 2                => 2
  -6, 2               => -1
  -7, 2               => -2
  Int.max_value(), 1  => 0x4000_0000_0000_0000
  Int.min_value(), 63 => -1
}
