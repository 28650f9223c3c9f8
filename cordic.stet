// Sines, arctangents and vector lengths from shifts and additions, as accurate as you ask for.

pub module

import ./angle as angles
import ./plan as plans { Bits, Plan }

pub type Angle = angles.Angle

pub const zero_angle: Angle = angles.zero
pub const eighth_turn: Angle = angles.eighth_turn
pub const quarter_turn: Angle = angles.quarter_turn
pub const half_turn: Angle = angles.half_turn

// The best accuracy that 64-bit registers can meet.
pub const max_bits = plans.max_bits

// The accuracy that was asked for isn't from 1 to max_bits.
pub data UnsupportedAccuracy { bits: Int }

UnsupportedAccuracy is Shown {
  fn text(self) -> Text { "can't give {@bits} good bits, only from 1 to {max_bits}" }
}

// A calculator for one accuracy. It holds its own angle table, and never changes.
pub type Cordic { plan: Plan }

// Makes a calculator whose results have this many good bits. It can be a constant, as in
// `const trig: Cordic = Cordic.new(16)`.
pub fn Cordic.new(bits: Int) -> Cordic fails UnsupportedAccuracy {
  claim fails == (bits < 1 or bits > 52)
  claim if succeeds { result.bits() == bits }

  Cordic { plan: Plan.new(Bits.of(bits) else fail UnsupportedAccuracy { bits }) }
}

pub fn Cordic.bits(self) -> Int { @plan.bits }

// How many rotations a sine takes. No call takes more.
pub fn Cordic.steps(self) -> Int { @plan.steps }

// How many extra bits the calculator keeps while it works.
pub fn Cordic.guard_bits(self) -> Int { @plan.guard_bits() }

// The number that stands for 1 in a sine, a cosine or a tangent, which is 2^bits.
pub fn Cordic.one(self) -> Int {
  claim result == 1 << @bits()

  1 << @plan.bits
}
