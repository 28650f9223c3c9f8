// CORDIC's inner loops. Step i turns a vector one way or the other by atan(2^-i), which takes two
// shifts and two additions. Callers first bring the angle within an eighth of a turn, so step 0
// isn't needed.
//
// Which way to turn is a coin toss, so the loops don't branch on it. They XOR with a mask that's 0
// or -1. That gives -n - 1 in place of -n, but once it's shifted, it's within one unit of the true
// quotient, just as a plain shift is.
import ./plan { Plan, Steps, max_width }

// Turns (x, y) by up to an eighth of a turn either way, in an Angle's units, and stretches it by
// the gain.
pub inline fn turn_by(plan: Plan, start_x: Int, start_y: Int, units: Int) -> (Int, Int) {
  var x = start_x, y = start_y, left = units >> (max_width - plan.width)
  for i in 1..plan.steps + 1 {
    mask = left >> 63
    (x, y) = (x - ((y ^ mask) >> i), y + ((x ^ mask) >> i))
    left = left + mask - (plan.step_angles[i] ^ mask)
  }

  (x, y)
}

// A vector on its way to the x axis, and how far it has been turned, in the plan's units.
pub data Descent { x: Int, y: Int, turned: Int = 0 }

// Takes the steps after `done`, up to `last`, each toward the x axis. The angle that they add up
// to is the vector's bearing, and x becomes its length, stretched by the gain.
pub inline fn descend(plan: Plan, start: Descent, done: Steps, last: Steps) -> Descent {
  var x = start.x, y = start.y, turned = start.turned
  for i in done + 1..last + 1 {
    mask = y >> 63
    (x, y) = (x + ((y ^ mask) >> i), y - ((x ^ mask) >> i))
    turned = turned - mask + (plan.step_angles[i] ^ mask)
  }

  Descent { x, y, turned }
}

// Undoes the steps' stretching, with a shift and a subtraction for each set bit of the excess.
pub inline fn without_gain(plan: Plan, n: Int) -> Int {
  var shrunk = n, bits_left = plan.excess
  while bits_left != 0 {
    shrunk -= n >> (plan.width - bits_left.trailing_zeros())
    bits_left &= bits_left - 1
  }

  shrunk
}
