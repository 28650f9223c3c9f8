// Adds up the worst case of every source of error, for each accuracy, with the plan's own numbers.
// Samples seldom come near the worst case, so this is a quick way to catch a plan that cuts it too
// fine. It doesn't see what the calls really do, which is for proved.stet.
//
// Errors are in radians, or relative to a vector's length, which for small ones is the same thing.
import math { pi, tau }
import ../constants
import ../plan { Plan }

fn power_of_half(n: Int) -> F64 { F64(0.5).powi(n) }

// A register's last bit, as a share of 1. A loaded vector may be half as long as that.
fn unit(plan: Plan) -> F64 { power_of_half(plan.width) }
fn vector_unit(plan: Plan) -> F64 { 2.0 * unit(plan) }
fn angle_unit(plan: Plan) -> F64 { pi / 4.0 * unit(plan) }

// Two coordinates that are each off by a unit.
const both = 1.415

// A step's shifts are off by that much, and the later steps stretch the error by up to 1.042.
fn shift_noise(steps: Int) -> F64 { F64(steps) * both * 1.042 }

// The gain that's taken off includes the steps that were never taken.
fn missing_gain(steps: Int) -> F64 { power_of_half(2 * steps) / 6.0 }

// Taking it off drops the excess's low bits, and up to a unit in each shift.
fn gain_noise(plan: Plan) -> F64 {
  shifts = constants.excess_shifts.count(shift => shift <= plan.width)
  1.165 * unit(plan) + F64(shifts) * vector_unit(plan)
}

// How far from the wanted angle `turn_by` can end: what its table leaves over, half a unit for each
// rounded entry, and a unit for the wanted angle's own low bits.
fn turning_error(plan: Plan) -> F64 {
  var left = 1 << plan.width
  for i in 1..=plan.steps { left = max(plan.step_angles[i], left - plan.step_angles[i]) }
  (F64(left) + F64(plan.steps) / 2.0 + 1.0) * angle_unit(plan)
}

// How far from the x axis `descend` can leave a vector, whose shifts knock it about on the way.
fn angle_left(plan: Plan, steps: Int) -> F64 {
  var left = pi / 4.0
  for i in 1..=steps {
    turn = power_of_half(i).atan2(1.0)
    left = max(turn, left - turn) + both * vector_unit(plan)
  }

  left
}

// The total angle also misses those knocks, the loading's, and the rounding of the table.
fn bearing_error(plan: Plan, steps: Int) -> F64 {
  knocks = F64(steps + 1) * both * vector_unit(plan)
  angle_left(plan, steps) + knocks + F64(steps) / 2.0 * angle_unit(plan)
}

test "the worst sine is within half a last bit before it's rounded" {
  plan = Plan.new(each(1..=52))
  noise = (shift_noise(plan.steps) + 0.6) * unit(plan)  // The start is off by 0.6, once stretched.
  expect turning_error(plan) + noise + missing_gain(plan.steps) < power_of_half(plan.bits) / 2.0
}

test "the worst turned vector is within its allowance" {
  plan = Plan.new(each(1..=52))
  noise = (both + shift_noise(plan.steps)) * vector_unit(plan) + gain_noise(plan)
  expect turning_error(plan) + noise + missing_gain(plan.steps) < power_of_half(plan.bits)
}

test "the worst length is within its allowance" {
  plan = Plan.new(each(1..=52))
  steps = plan.length_steps()
  off_axis = angle_left(plan, steps).powi(2) / 2.0
  noise = (both + shift_noise(steps)) * vector_unit(plan) + gain_noise(plan)
  expect off_axis + noise + missing_gain(steps) < power_of_half(plan.bits)
}

test "the worst bearing is within half a last bit before it's rounded" {
  plan = Plan.new(each(1..=52))
  expect bearing_error(plan, plan.bearing_steps()) < tau * power_of_half(plan.bits) / 2.0
}

test "the worst arccosine is within half a last bit before it's rounded" {
  plan = Plan.new(each(1..=52))

  // Both roots are low, by less than their last bit, and the true vector's length is sqrt(2).
  last_bit = power_of_half(plan.bits + 1)
  from_roots = (last_bit / (F64(2).sqrt() - both * last_bit)).asin()
  half_angle = from_roots + bearing_error(plan, plan.steps)
  expect 2.0 * half_angle < tau * power_of_half(plan.bits) / 2.0
}
