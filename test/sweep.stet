// Runs whole ranges of inputs through the built package, and compares the results with floats. It
// prints each sweep's worst error as a share of the promised one, and fails if that reaches 1.
// Vectors come very close, since a short one's allowance is nearly all for rounding.
import cordic { Angle, Cordic, Overflow, Vector }
import math { tau }
import random

fn radians(angle: Angle) -> F64 { F64(Int.wrap(angle.units)) / F64(1 << 62) * tau / 4.0 }

fn sine_error(trig: Cordic, angle: Angle) -> F64 {
  found = trig.sin_cos(angle)
  (sin, cos) = (radians(angle).sin() * F64(trig.one()), radians(angle).cos() * F64(trig.one()))
  max((F64(found.sin) - sin).abs(), (F64(found.cos) - cos).abs())
}

fn angle_error(trig: Cordic, found: Angle, exact: F64) -> F64 {
  turns = (radians(found) - exact) / tau
  (turns - turns.round()).abs() * F64(trig.one())
}

fn coordinate_error(trig: Cordic, found: Int, exact: F64, length: F64) -> F64 {
  (F64(found) - exact).abs() / (0.5 + length / F64(trig.one()))
}

fn polar_error(trig: Cordic, x: Int, y: Int) -> F64 {
  found = trig.to_polar(Vector { x, y })
  length = F64(x).hypot(F64(y))
  bearing_error = angle_error(trig, found.angle, F64(y).atan2(F64(x)))
  max(bearing_error, coordinate_error(trig, found.length, length, length))
}

fn rotation_error(trig: Cordic, x: Int, y: Int, angle: Angle) -> F64 {
  found = trig.rotate(Vector { x, y }, angle)
  (sin, cos, length) = (radians(angle).sin(), radians(angle).cos(), F64(x).hypot(F64(y)))
  x_error = coordinate_error(trig, found.x, F64(x) * cos - F64(y) * sin, length)
  max(x_error, coordinate_error(trig, found.y, F64(x) * sin + F64(y) * cos, length))
}

// The registers only see an angle's top bits, so all the angles in a slice of the circle get the
// same answer, and its ends are the worst. The other eighths are proved to be mirror images.
fn every_angle(trig: Cordic) -> F64 {
  slice = u64(1) << (61 - trig.bits() - trig.guard_bits())
  var worst = sine_error(trig, cordic.eighth_turn), start: u64 = 0
  while start < cordic.eighth_turn.units {
    worst = max(worst, sine_error(trig, Angle { units: max(start, 1) }))
    worst = max(worst, sine_error(trig, Angle { units: start + slice - 1 }))
    start += slice
  }

  worst
}

fn every_sine(trig: Cordic) -> F64 {
  var worst = 0.0
  for value in -trig.one()..=trig.one() {
    exact = F64(value) / F64(trig.one())
    worst = max(worst, angle_error(trig, trig.asin(value), exact.asin()))
    worst = max(worst, angle_error(trig, trig.acos(value), exact.acos()))
  }

  worst
}

fn every_short_vector(trig: Cordic) -> F64 {
  var worst = 0.0
  for x in -128..=128 {
    for y in -128..=128 { worst = max(worst, polar_error(trig, x, y)) }
  }

  worst
}

// The root of larger² - smaller². They're subtracted as integers, so a thin triangle loses nothing.
fn leg(larger: i128, smaller: i128) -> F64 {
  (F64(larger + smaller) * F64(larger - smaller)).sqrt()
}

fn right_triangle_error(trig: Cordic, side: Int, hypotenuse: Int) -> F64 {
  (x, y) = (F64(side), leg(hypotenuse, side))
  acos_error = angle_error(trig, trig.acos_ratio(side, hypotenuse), y.atan2(x))
  asin_error = angle_error(trig, trig.asin_ratio(side, hypotenuse), x.atan2(y))
  side_error = coordinate_error(trig, trig.remaining_side(side, hypotenuse), y, y)
  max(max(acos_error, asin_error), side_error)
}

fn every_short_right_triangle(trig: Cordic) -> F64 {
  var worst = 0.0
  for hypotenuse in 1..=256 {
    for side in -hypotenuse..=hypotenuse {
      worst = max(worst, right_triangle_error(trig, side, hypotenuse))
    }
  }

  worst
}

// Finds a triangle's corner, and then the side that's opposite that answer.
fn triangle_error(trig: Cordic, a: Int, b: Int, c: Int) -> F64 {
  corner = trig.corner(a, b, c)
  true_corner = 2.0 * leg(c, a - b).atan2(leg(i128(a) + b, c))
  true_side = (F64(a) - F64(b) * radians(corner).cos()).hypot(F64(b) * radians(corner).sin())
  perimeter = F64(a) + F64(b) + true_side
  side_error = coordinate_error(
    trig,
    trig.opposite_side(a, b, corner),
    true_side,
    perimeter,
  ) catch Overflow(_) {
    (F64(Int.max_value()) - true_side) / (perimeter / F64(trig.one()))
  }

  max(angle_error(trig, corner, true_corner), side_error)
}

fn every_short_triangle(trig: Cordic) -> F64 {
  var worst = 0.0
  for a in 1..=64 {
    for b in 1..=a {
      for c in a - b..=a + b { worst = max(worst, triangle_error(trig, a, b, c)) }
    }
  }

  worst
}

fn longest_triangles(trig: Cordic) -> F64 {
  var rng = random.new(trig.bits()), worst = 0.0
  for _ in 0..20_000 {
    a = Int.max_value() - (rng.below(1 << 62) >> rng.below(63))
    gap = rng.below(a) >> rng.below(63)
    b = if rng.chance(0.5) { gap + 1 } else { a - gap }
    c = a - b + (rng.below(b) >> rng.below(b.bit_width()))
    worst = max(worst, max(triangle_error(trig, a, b, c), triangle_error(trig, b, c + 1, a)))
    worst = max(worst, right_triangle_error(trig, b, a))
  }

  worst
}

fn random_inputs(trig: Cordic) -> F64 {
  var rng = random.new(trig.bits()), worst = 0.0
  for _ in 0..100_000 {
    shift = 1 + rng.below(62)
    (x, y) = (Int.wrap(rng.next()) >> shift, Int.wrap(rng.next()) >> shift)
    angle = Angle { units: rng.next() }
    worst = max(worst, max(polar_error(trig, x, y), rotation_error(trig, x, y, angle)))
    worst = max(worst, sine_error(trig, angle))
  }

  worst
}

fn holds<E>(name: Str, most_bits: Int, sweep: fn(Cordic) -> F64 fails E) -> Bool {
  var worst = 0.0
  for bits in 1..=most_bits { worst = max(worst, sweep(Cordic.new(bits))) }
  Console.print("{name}, at 1 to {most_bits} bits: {worst.to_fixed(6)}")
  worst < 1.0
}

fn main() -> u8 {
  // Past 40 bits, a float's own error would start to count.
  results = [
    holds("every angle", 16, every_angle),
    holds("every sine", 20, every_sine),
    holds("every short vector", 40, every_short_vector),
    holds("every short right triangle", 40, every_short_right_triangle),
    holds("every short triangle", 40, every_short_triangle),
    holds("the longest triangles", 40, longest_triangles),
    holds("random inputs", 40, random_inputs),
  ]

  if results.has(false) { 1 } else { 0 }
}
