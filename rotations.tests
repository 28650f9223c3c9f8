// The loops as a textbook has them, with a branch for each direction.
import random
import ./constants

fn plain_turn_by(plan: Plan, start_x: Int, start_y: Int, units: Int) -> (Int, Int) {
  var x = start_x, y = start_y, left = units >> (61 - plan.width)
  for i in 1..=plan.steps {
    if left >= 0 {
      (x, y) = (x - (y >> i), y + (x >> i))
      left -= plan.step_angles[i]
    } else {
      (x, y) = (x + (y >> i) + 1, y - (x >> i) - 1)
      left += plan.step_angles[i]
    }
  }

  (x, y)
}

fn plain_descend(plan: Plan, start_x: Int, start_y: Int) -> Descent {
  var x = start_x, y = start_y, turned = 0
  for i in 1..=plan.steps {
    if y >= 0 {
      (x, y) = (x + (y >> i), y - (x >> i))
      turned += plan.step_angles[i]
    } else {
      (x, y) = (x - (y >> i) - 1, y + (x >> i) + 1)
      turned -= plan.step_angles[i]
    }
  }

  Descent { x, y, turned }
}

test "turning without branches gives the plain loop's answers" (seed: Int) {
  var rng = random.new(seed)
  for bits in 1..=52 {
    plan = Plan.new(bits)
    full = 1 << plan.width
    (x, y) = (rng.between(-full, full), rng.between(-full, full))
    units = rng.between(-(1 << 61), 1 << 61)
    expect turn_by(plan, x, y, units) == plain_turn_by(plan, x, y, units)
  }
}

test "descending without branches, in two parts, gives the plain loop's answers" (seed: Int) {
  var rng = random.new(seed)
  for bits in 1..=52 {
    plan = Plan.new(bits)
    x = rng.below(1 << plan.width)
    y = rng.below(x + 1)
    pause = rng.below(plan.steps + 1)
    first_part = descend(plan, Descent { x, y }, 0, pause)
    expect descend(plan, first_part, pause, plan.steps) == plain_descend(plan, x, y)
  }
}

test "taking off the gain is a multiplication, give or take a unit for each shift" (seed: Int) {
  var rng = random.new(seed)
  for bits in 1..=52 {
    plan = Plan.new(bits)
    n = Int.wrap(rng.next()) >> (62 - plan.width)
    kept = constants.excess >> (62 - plan.width)
    product = n - Int((i128(n) * kept) >> plan.width)
    expect 0 <= without_gain(plan, n) - product <= kept.count_ones()
  }
}
