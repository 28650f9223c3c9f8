// Sines, arctangents, lengths and triangles from shifts and additions, as accurate as you ask for.
//
// This file has the public calls, by subject. Each heading names the file that has their workings.

pub module

must only panic explicitly

part workings/sines, workings/arccosine, workings/loading, workings/measuring
part workings/turning, workings/opposite_side

import ./angle as angles
import ./octant { Folded }
import ./plan as plans { Bits, Plan, Steps, max_width, shift_rounded }
import ./root { half_angle_roots, rounded_root, square_roots }
import ./rotations { Descent }
import ./triangle { makes_right_triangle, makes_triangle }
import ./vector as vectors { Scale }
import ./wide { difference_of_squares, product }

pub type Angle = angles.Angle
pub type Vector = vectors.Vector
pub type Overflow = vectors.Overflow
pub type InvalidPerTurn = angles.InvalidPerTurn
pub type InvalidTriangle = triangle.InvalidTriangle

pub const zero_angle: Angle = angles.zero
pub const eighth_turn: Angle = angles.eighth_turn
pub const quarter_turn: Angle = angles.quarter_turn
pub const half_turn: Angle = angles.half_turn

// ## Making a calculator (plan.stet)

// The best accuracy that 64-bit registers can meet.
pub const max_bits = plans.max_bits

// The accuracy that was asked for isn't from 1 to max_bits.
pub data UnsupportedAccuracy { bits: Int }

UnsupportedAccuracy is Shown {
  fn text(self) -> Text { "can't give {@bits} good bits, only from 1 to {max_bits}" }
}

// A calculator for one accuracy. It holds its own angle table, and never changes.
pub type Cordic { internal readonly plan: Plan }

// Makes a calculator whose results have this many good bits. It can be a constant, as in
// `const trig: Cordic = Cordic.new(16)`.
pub fn Cordic.new(bits: Int) -> Cordic fails UnsupportedAccuracy {
  claim fails == (bits < 1 or bits > 52)
  claim if succeeds { result.bits() == bits }
  claim if fails UnsupportedAccuracy(refusal) { refusal.bits == bits }

  Cordic { plan: Plan.new(Bits.of(bits) else fail UnsupportedAccuracy { bits }) }
}

pub fn Cordic.bits(self) -> Int { @plan.bits }

// How many rotations a sine takes. Only `opposite_side` takes more, since it turns a vector and
// then measures one.
pub fn Cordic.steps(self) -> Int { @plan.steps }

// How many extra bits the calculator keeps while it works.
pub fn Cordic.guard_bits(self) -> Int { @plan.guard_bits() }

// The number that stands for 1 in a sine, a cosine or a tangent, which is 2^bits.
pub fn Cordic.one(self) -> Int {
  claim result == 1 << @bits()

  1 << @plan.bits
}

// ## Sines and cosines (workings/sines.stet)

// Both are scaled so that `Cordic.one()` stands for 1.
pub data SinCos { sin: Int, cos: Int }

// Returns an angle's sine and cosine. Each is less than one unit from its true value.
pub fn Cordic.sin_cos(self, angle: Angle) -> SinCos {
  (folded, mirrors) = octant.fold_angle(angle)
  (x, y) = @point_in_first_eighth(folded)
  (cos, sin) = mirrors.unfold_point(x, y)
  SinCos { sin, cos }
}

pub fn Cordic.sin(self, angle: Angle) -> Int { @sin_cos(angle).sin }
pub fn Cordic.cos(self, angle: Angle) -> Int { @sin_cos(angle).cos }

// Returns what `sin_cos` does, for a signed word of bits + 1 bits, such as Q15 at 15 bits. one()
// doesn't fit that, so one() - 1 stands for it. Both stop as far short of -one(), so that they
// still fit when they're negated. Each is at most one unit from its true value.
pub fn Cordic.sin_cos_saturated(self, angle: Angle) -> SinCos {
  (found, largest) = (@sin_cos(angle), @one() - 1)
  SinCos { sin: found.sin.clamp(-largest, largest), cos: found.cos.clamp(-largest, largest) }
}

// ## Arcsines and arccosines (workings/arccosine.stet)

// A sine or a cosine was beyond plus or minus one, so no angle has it.
pub data OutOfRange { value: Int }

OutOfRange is Shown {
  fn text(self) -> Text { "no angle has a sine or cosine of {@value} at this accuracy" }
}

// Returns the angle from 0° to 180° whose cosine is cosine / one(), to within 2^-bits of a turn.
pub fn Cordic.acos(self, cosine: Int) -> Angle fails OutOfRange {
  claim fails == (cosine < -@one() or cosine > @one())
  claim if fails OutOfRange(refusal) { refusal.value == cosine }

  if cosine < -@one() or cosine > @one() { fail OutOfRange { value: cosine } }
  @narrow_acos(cosine)
}

// Returns the angle from -90° to 90° whose sine is sine / one(), to within 2^-bits of a turn.
pub fn Cordic.asin(self, sine: Int) -> Angle fails OutOfRange {
  claim fails == (sine < -@one() or sine > @one())
  claim if fails OutOfRange(refusal) { refusal.value == sine }

  quarter_turn.minus(@acos(sine))
}

// ## Bearings and lengths (workings/measuring.stet)

pub data Polar { length: Int, angle: Angle }

// Returns the bearing of the point (x, y), which is off by less than 2^-bits of a turn. The axes
// and the diagonals are exact, and the origin gives zero.
pub fn Cordic.atan2(self, y: Int, x: Int) -> Angle {
  loaded = @load(Vector { x, y })
  @bearing_after(loaded, @descent(loaded, @plan.bearing_steps()))
}

// Returns the angle whose tangent is tangent / one(), to within 2^-bits of a turn.
pub fn Cordic.atan(self, tangent: Int) -> Angle { @atan2(tangent, @one()) }

// Returns a vector's length, which is off by less than 1/2 + length / 2^bits. It's never less than
// the magnitude of either coordinate, and a length along an axis is exact.
pub fn Cordic.length(self, vector: Vector) -> Int fails Overflow {
  claim if succeeds { result >= 0 }

  loaded = @load(vector)
  @length_after(loaded, @descent(loaded, @plan.length_steps()))
}

// Returns what `length` and `atan2` do, in one pass.
pub fn Cordic.to_polar(self, vector: Vector) -> Polar fails Overflow {
  loaded = @load(vector)
  halfway = @descent(loaded, @plan.length_steps())
  finished = rotations.descend(@plan, halfway, @plan.length_steps(), @plan.bearing_steps())
  Polar { length: @length_after(loaded, halfway), angle: @bearing_after(loaded, finished) }
}

// ## Turning vectors (workings/turning.stet)

// Turns a vector counterclockwise. Each coordinate is off by less than 1/2 + length / 2^bits, and
// whole quarter turns are exact. Mirroring the vector and the angle exactly mirrors the answer, and
// adding a quarter turn to either adds exactly that to the answer.
//
// Errors add up if an answer is turned again, and the vector tends to grow. To keep one turning,
// add up the angle, and turn the first vector by the total.
pub fn Cordic.rotate(self, vector: Vector, angle: Angle) -> Vector fails Overflow {
  if angles.nearest_quarter(angle) is (whole, 0) { return vector.turned_by_quarters(whole) }
  @turned_in_registers(vector, angle)
}

// Returns the vector with this length and bearing, as accurately as `rotate` does. A negative
// length points the opposite way. Neither coordinate is larger in magnitude than the length, so
// only the lowest Int can be refused.
pub fn Cordic.from_polar(self, polar: Polar) -> Vector fails Overflow {
  @rotate(Vector { x: polar.length, y: 0 }, polar.angle)
}

// ## Triangles (workings/arccosine.stet and workings/opposite_side.stet)

// Returns the angle from 0° to 180° whose cosine is side / hypotenuse, to within 2^-bits of a turn.
// The hypotenuse has to be positive, and the side no larger in magnitude.
pub fn Cordic.acos_ratio(self, side: Int, hypotenuse: Int) -> Angle fails InvalidTriangle {
  claim fails == not (hypotenuse > 0 and -hypotenuse <= side <= hypotenuse)
  claim if fails InvalidTriangle(refusal) {
    refusal == InvalidTriangle { first: side, second: hypotenuse }
  }

  if not makes_right_triangle(side, hypotenuse) {
    fail InvalidTriangle { first: side, second: hypotenuse }
  }

  @wide_acos(side, hypotenuse)
}

// Returns the angle from -90° to 90° whose sine is side / hypotenuse, on the same terms.
pub fn Cordic.asin_ratio(self, side: Int, hypotenuse: Int) -> Angle fails InvalidTriangle {
  claim fails == not (hypotenuse > 0 and -hypotenuse <= side <= hypotenuse)
  claim if fails InvalidTriangle(refusal) {
    refusal == InvalidTriangle { first: side, second: hypotenuse }
  }

  quarter_turn.minus(@acos_ratio(side, hypotenuse))
}

// Returns a right triangle's other side, on the same terms. It's from zero to the hypotenuse, and
// off by less than 1/2 + its length / 2^bits.
pub fn Cordic.remaining_side(self, side: Int, hypotenuse: Int) -> Int fails InvalidTriangle {
  claim fails == not (hypotenuse > 0 and -hypotenuse <= side <= hypotenuse)
  claim if fails InvalidTriangle(refusal) {
    refusal == InvalidTriangle { first: side, second: hypotenuse }
  }

  if not makes_right_triangle(side, hypotenuse) {
    fail InvalidTriangle { first: side, second: hypotenuse }
  }

  if side == 0 { return hypotenuse }
  if side.abs() == hypotenuse { return 0 }
  rounded_root(difference_of_squares(hypotenuse, side.abs()), @plan.bits)
}

// Returns the angle from 0° to 180° between sides a and b, to within 2^-bits of a turn. They have
// to be positive, and the opposite side from the size of their difference to their sum. Those two
// ends and a right angle are exact.
pub fn Cordic.corner(self, a: Int, b: Int, opposite: Int) -> Angle fails InvalidTriangle {
  claim fails == not (a > 0 and b > 0 and max(a - b, b - a) <= opposite <= a + b)
  claim if fails InvalidTriangle(refusal) {
    refusal == InvalidTriangle { first: a, second: b, third: opposite }
  }

  if not makes_triangle(a, b, opposite) {
    fail InvalidTriangle { first: a, second: b, third: opposite }
  }

  // The law of cosines, as 1 - (opposite² - (a - b)²) / 2ab. It's exact, so a thin triangle loses
  // nothing.
  whole = product(u64(max(a, b)), min(a, b)) << 1
  @wide_acos(whole - difference_of_squares(opposite, (a - b).abs()), whole)
}

// Returns the side that's opposite a corner between sides a and b, which have to be positive. It's
// off by less than 1/2 + perimeter / 2^bits. It's from the size of their difference to their sum,
// and is exactly those at 0° and 180°.
pub fn Cordic.opposite_side(self, a: Int, b: Int, corner: Angle) -> Int
    fails InvalidTriangle | Overflow {
  claim (fails InvalidTriangle(_)) == (a <= 0 or b <= 0)
  claim if fails InvalidTriangle(refusal) { refusal == InvalidTriangle { first: a, second: b } }

  if a <= 0 or b <= 0 { fail InvalidTriangle { first: a, second: b } }
  (longer, shorter) = (max(a, b), min(a, b))
  if corner == zero_angle { return longer - shorter }
  if corner == half_turn { return longer.checked_add(shorter) else fail Overflow {} }
  @distance_between_ends(longer, shorter, corner)
}
