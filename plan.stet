// Turns a wanted accuracy into a number of steps, a register width and a table of angles.
//
// Two things spoil a result before it's rounded. The steps stop short of the exact angle, and each
// step drops the low bits of what it shifts. A plan holds each to a quarter of the last good bit,
// which leaves a half for the rounding.
import ./constants

// An Angle has 61 bits within an eighth of a turn, and an Int with 61 fraction bits has just enough
// room above them for a vector to stretch.
pub const max_width = 61

// This is the most good bits that fit in that width along with their guard bits.
pub const max_bits = 52
pub const max_steps = max_bits + 2

pub type Bits = Int where 1 <= it <= max_bits
pub type Steps = Int where 0 <= it <= max_steps
pub type Width = Int where 1 <= it <= max_width

pub type Plan {
  pub readonly bits: Bits,
  pub readonly steps: Steps,

  // The good bits and the guard bits. In a register, 2^width stands for 1 or an eighth of a turn.
  pub readonly width: Width,

  // The constants of the same names, rounded to that width. Step 0 is never taken.
  pub readonly step_angles: [Int; max_steps + 1],
  pub readonly excess: Int,
} where steps == bits + 2 and width >= bits + 6 and 0 <= excess <= 1 << 60
  claim every i in 1..=max_steps { 0 <= @step_angles[i] <= (1 << 62) >> i }
  // The proofs of accuracy rest on these.
  claim @width == @bits + guard_bits_for(@steps)
  claim @excess == at_width(constants.excess, @width)
  claim every i in 1..=@steps {
    @step_angles[i] == at_width(constants.step_angles[i], @width)
  }

pub spec fn at_width(constant: Int, width: Width) -> Int {
  shift_rounded(constant, constants.fraction_bits - width)
}

pub fn Plan.new(bits: Bits) -> Plan {
  claim result.bits == bits

  steps = steps_for(bits)
  width: Width = bits + guard_bits_for(steps)
  dropped = constants.fraction_bits - width
  var step_angles = [0; max_steps + 1]
  for i in 1..steps + 1 {
    step_angles[i] = shift_rounded(constants.step_angles[i], dropped)
  }

  Plan { bits, steps, width, step_angles, excess: shift_rounded(constants.excess, dropped) }
}

pub fn Plan.guard_bits(self) -> Int { @width - @bits }

// A last bit of a turn is 2π times a last bit of a radian, so a bearing needs two steps fewer.
pub fn Plan.bearing_steps(self) -> Steps { @bits }

// A length is short by under 4^-n after n steps, so it needs only half as many.
pub fn Plan.length_steps(self) -> Steps { @bits / 2 + 1 }

// After n steps, the angle that's left is under 2^-n radians.
fn steps_for(bits: Bits) -> Steps { bits + 2 }

// Each step adds up to 2.26 units of noise: 1.47 from its two shifts, once later steps have
// stretched them, and 0.79 from its rounded angle. Getting started adds under 2 more. The last good
// bit has to be worth four times the total, or 9 * steps + 12. That's written with a shift, since
// some processors would multiply for it.
pub inline fn guard_bits_for(steps: Steps) -> Int { ((steps << 3) + steps + 12).bit_width() }

// Returns n / 2^count to the nearest whole number. A tie goes up.
pub inline fn shift_rounded(n: Int, count: Int) -> Int {
  require 1 <= count <= 63

  claim result == nearest(n, count)

  (n >> count) + ((n >> (count - 1)) & 1)
}

pub spec fn nearest(n: Int, count: Int) -> Int {
  opaque

  require 1 <= count <= 63

  (n + (1 << (count - 1))) >> count
}
