// CORDIC's inner loops. Step i turns a vector one way or the other by atan(2^-i), which takes two
// shifts and two additions. Callers first bring the angle within an eighth of a turn, so step 0
// isn't needed.
//
// Which way to turn is a coin toss, so the loops don't branch on it. They XOR with a mask that's 0
// or -1. That gives -n - 1 in place of -n, but once it's shifted, it's within one unit of the true
// quotient, just as a plain shift is.
import ./constants { excess_shifts }
import ./plan { Plan, Steps, max_width }

// Turns (x, y) by up to an eighth of a turn either way, in an Angle's units, and stretches it by
// the gain.
pub inline fn turn_by(plan: Plan, start_x: Int, start_y: Int, units: Int) -> (Int, Int) {
  proved require is_within(start_x, full) and is_within(start_y, full) and is_within(units, full)

  claim is_within(result.0, ceiling) and is_within(result.1, ceiling)

  var x = start_x, y = start_y, left = units >> (max_width - plan.width)
  for i in 1..plan.steps + 1 {
    invariant is_within(x, reach(i)) and is_within(y, reach(i)) and is_within(left, full)

    mask = left >> 63
    (dx, dy, turn) = ((y ^ mask) >> i, (x ^ mask) >> i, plan.step_angles[i] ^ mask)

    // Nothing wraps below. Those operators only save the overflow checks.
    prove fits(x - dx) and fits(y + dy) and fits(left + mask - turn)
    (x, y, left) = (x -% dx, y +% dy, left +% mask -% turn)
  }

  (x, y)
}

// A vector on its way to the x axis, and how far it has been turned, in the plan's units.
pub data Descent { x: Int, y: Int, turned: Int = 0 }

// Takes the steps after `done`, up to `last`, each toward the x axis. The angle that they add up
// to is the vector's bearing, and x becomes its length, stretched by the gain.
pub inline fn descend(plan: Plan, start: Descent, done: Steps, last: Steps) -> Descent {
  proved require done <= last and has_room(start, done)

  claim has_room(result, last)

  var x = start.x, y = start.y, turned = start.turned
  for i in done + 1..last + 1 {
    invariant is_within(x, reach(i)) and is_within(y, reach(i)) and is_within(turned, sweep(i))

    mask = y >> 63
    (dx, dy, turn) = ((y ^ mask) >> i, (x ^ mask) >> i, plan.step_angles[i] ^ mask)

    // Nothing wraps here either.
    prove fits(x + dx) and fits(y - dy) and fits(turned - mask + turn)
    (x, y, turned) = (x +% dx, y -% dy, turned -% mask +% turn)
  }

  Descent { x, y, turned }
}

// Undoes the steps' stretching, with a shift and an addition for each set bit of the excess.
pub inline fn without_gain(plan: Plan, n: Int) -> Int {
  var excess = 0
  for k in 0..excess_shifts.size {
    if excess_shifts[k] > plan.width { break }
    excess += n >> excess_shifts[k]
  }

  n - excess
}

// The rest says why the loops can't overflow, which is what lets them run without checks. The
// bounds are loose, since they allow for every step stretching both coordinates all that it could.

// The most that a register starts with, and a little more than the most that it could grow to.
const full = 1 << max_width
const ceiling = 7 << (max_width - 1)

spec fn fits(n: Int) -> Bool { is_within(n, Int.max_value()) }
pub spec fn is_within(n: Int, limit: Int) -> Bool { -limit <= n <= limit }

// How far from 0 a coordinate can be, and how far a vector can have turned, before step i.
spec fn reach(i: Int) -> Int {
  if i <= 1 { full } else { ceiling - (ceiling >> (i - 1)) + i }
}

spec fn sweep(i: Int) -> Int {
  if i <= 1 { 0 } else { 2 * full - ((2 * full) >> (i - 1)) }
}

pub spec fn has_room(descent: Descent, done: Int) -> Bool {
  is_within(descent.x, reach(done + 1))
    and is_within(descent.y, reach(done + 1))
    and is_within(descent.turned, sweep(done + 1))
}
