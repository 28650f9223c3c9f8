// CORDIC's inner loops. Step i turns a vector one way or the other by atan(2^-i), which takes two
// shifts and two additions. Callers first bring the angle within an eighth of a turn, so step 0
// isn't needed.
//
// Which way to turn is a coin toss, so the loops don't branch on it. They XOR with a mask that's 0
// or -1. That gives -n - 1 in place of -n, but once it's shifted, it's within one unit of the true
// quotient, just as a plain shift is.
import ./constants { excess_shifts }
import ./plan { Plan, Steps, max_steps, max_width }

// Turns (x, y) by up to an eighth of a turn either way, in an Angle's units, and stretches it by
// the gain.
pub inline fn turn_by(plan: Plan, start_x: Int, start_y: Int, units: Int) -> (Int, Int) {
  proved require is_within(start_x, full) and is_within(start_y, full) and is_within(units, full)

  spec start = Registers { x: start_x, y: start_y, angle: units >> (max_width - plan.width) }
  spec end = after_turning(plan, start, plan.steps)

  claim is_within(result.0, ceiling) and is_within(result.1, ceiling)
  claim result.0 == end.x and result.1 == end.y

  var x = start_x, y = start_y, left = units >> (max_width - plan.width)
  for i in 1..plan.steps + 1 {
    invariant is_within(x, reach(i)) and is_within(y, reach(i)) and is_within(left, full)
    invariant Registers { x, y, angle: left } == after_turning(plan, start, i - 1)

    mask = left >> 63
    proof mask_gives_a_sign(left, x, y, plan.step_angles[i], i)
    (dx, dy, turn) = ((y ^ mask) >> i, (x ^ mask) >> i, plan.step_angles[i] ^ mask)

    // Nothing wraps below. Those operators only save the overflow checks.
    prove fits(x - dx) and fits(y + dy) and fits(left + mask - turn)
    (x, y, left) = (x -% dx, y +% dy, left +% mask -% turn)
  }

  (x, y)
}

// A vector on its way to the x axis, and how far it has been turned, in the plan's units.
pub data Descent { x: Int, y: Int, turned: Int = 0 }

// Takes the steps after `done`, up to `last`, each toward the x axis. The angle that they add up
// to is the vector's bearing, and x becomes its length, stretched by the gain.
pub inline fn descend(plan: Plan, start: Descent, done: Steps, last: Steps) -> Descent {
  proved require done <= last and has_room(start, done)

  claim has_room(result, last)
  claim result.registers() == after_descending(plan, start.registers(), done, last)

  var x = start.x, y = start.y, turned = start.turned
  for i in done + 1..last + 1 {
    invariant is_within(x, reach(i)) and is_within(y, reach(i)) and is_within(turned, sweep(i))

    // The steps so far are the textbook's.
    invariant Registers { x, y, angle: turned }
      == after_descending(plan, start.registers(), done, i - 1)

    mask = y >> 63
    proof mask_gives_a_sign(y, x, y, plan.step_angles[i], i)
    (dx, dy, turn) = ((y ^ mask) >> i, (x ^ mask) >> i, plan.step_angles[i] ^ mask)

    // Nothing wraps here either.
    prove fits(x + dx) and fits(y - dy) and fits(turned - mask + turn)
    (x, y, turned) = (x +% dx, y -% dy, turned -% mask +% turn)
  }

  Descent { x, y, turned }
}

// Undoes the steps' stretching, with a shift and an addition for each set bit of the excess.
pub inline fn without_gain(plan: Plan, n: Int) -> Int {
  claim result == n - excess_of(n, plan.width, excess_shifts.size)

  var excess = 0
  for k in 0..excess_shifts.size {
    invariant excess == excess_of(n, plan.width, k)

    if excess_shifts[k] > plan.width { break }
    excess += n >> excess_shifts[k]
  }

  n - excess
}

// What the three loops work out, without their tricks. The proofs of accuracy start from these.

pub spec data Registers { x: Int, y: Int, angle: Int }

pub spec fn Descent.registers(self) -> Registers { Registers { x: @x, y: @y, angle: @turned } }

pub spec fn after_turning(plan: Plan, start: Registers, last: Int) -> Registers {
  require last <= max_steps
  decreases last

  if last <= 0 { return start }
  Registers { x, y, angle } = after_turning(plan, start, last - 1)
  (dx, dy, turn) = (y >> last, x >> last, plan.step_angles[last])
  if angle >= 0 {
    return Registers { x: x - dx, y: y + dy, angle: angle - turn }
  }

  Registers { x: x + dx + 1, y: y - dy - 1, angle: angle + turn }
}

pub spec fn after_descending(plan: Plan, start: Registers, done: Int, last: Int) -> Registers {
  require 0 <= done, last <= max_steps
  decreases last

  claim result.x >= start.x

  if last <= done { return start }
  Registers { x, y, angle } = after_descending(plan, start, done, last - 1)
  (dx, dy, turn) = (y >> last, x >> last, plan.step_angles[last])
  if y >= 0 {
    return Registers { x: x + dx, y: y - dy, angle: angle + turn }
  }

  Registers { x: x - dx - 1, y: y + dy + 1, angle: angle - turn }
}

proof fn mask_gives_a_sign(n: Int, x: Int, y: Int, turn: Int, i: Int) {
  require fits(n), fits(x), fits(y), fits(turn), 1 <= i <= max_steps

  spec mask = n >> 63

  claim mask == if n >= 0 { 0 } else { -1 }
  claim (x ^ mask) >> i == if n >= 0 { x >> i } else { -(x >> i) - 1 }
  claim (y ^ mask) >> i == if n >= 0 { y >> i } else { -(y >> i) - 1 }
  claim turn ^ mask == if n >= 0 { turn } else { -turn - 1 }
}

// What the first `count` shifts take off n.
pub spec fn excess_of(n: Int, width: Int, count: Int) -> Int {
  require count <= excess_shifts.size
  decreases count

  claim if n >= 0 and count >= 0 { result <= n - (n >> count) }

  if count <= 0 { return 0 }
  shift = excess_shifts[count - 1]
  excess_of(n, width, count - 1) + if shift <= width { n >> shift } else { 0 }
}

// The rest says why the loops can't overflow, which is what lets them run without checks. The
// bounds are loose, since they allow for every step stretching both coordinates all that it could.

// The most that a register starts with, and a little more than the most that it could grow to.
const full = 1 << max_width
const ceiling = 7 << (max_width - 1)

spec fn fits(n: Int) -> Bool { is_within(n, Int.max_value()) }
pub spec fn is_within(n: Int, limit: Int) -> Bool { -limit <= n <= limit }

// How far from 0 a coordinate can be, and how far a vector can have turned, before step i.
spec fn reach(i: Int) -> Int {
  if i <= 1 { full } else { ceiling - (ceiling >> (i - 1)) + i }
}

spec fn sweep(i: Int) -> Int {
  if i <= 1 { 0 } else { 2 * full - ((2 * full) >> (i - 1)) }
}

pub spec fn has_room(descent: Descent, done: Int) -> Bool {
  is_within(descent.x, reach(done + 1))
    and is_within(descent.y, reach(done + 1))
    and is_within(descent.turned, sweep(done + 1))
}
