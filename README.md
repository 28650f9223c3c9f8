# cordic
Sines, arctangents, vector lengths and triangles without floating point. You say how many good bits
you need, from 1 to 52, and the package picks the number of CORDIC steps, the guard bits and the
angle table. A calculator's calls are written with shifts, additions and bit operations, and use no
heap.

**It can't yet be built for a microcontroller, or for any 32-bit processor,** since Stet has no
target for one. Today it runs on x86-64 and AArch64 processors, and as JavaScript or Wasm, though
its tests have only been run on x86-64 Linux. It also builds for 64-bit RISC-V, which Stet calls
unsupported.

**That a calculator never multiplies or divides is only checked for a plain `stet build`, for x86-64
and AArch64 Linux.** It isn't checked for a release, or for any other build or processor, and there
the compiler may multiply. A development build (`--dev`) for x86-64 does so twice in `to_polar`.

Add it to your project with `stet add PATH/TO/THIS/FOLDER trig/cordic`, and then:

```stet
import trig/cordic { Angle, Cordic, Vector }

const trig: Cordic = Cordic.new(16)  // The table is made while your program is built.

fn main() {
  sine = trig.sin(Angle.from_degrees(30))
  Console.print("{sine} / {trig.one()}")  // 32768 / 65536

  polar = trig.to_polar(Vector { x: -3000, y: 4000 })
  Console.print("{polar.length} at {polar.angle.to_count(360)}°")  // 5000 at 127°

  turned = trig.rotate(Vector { x: 1000, y: 0 }, Angle.from_degrees(390))
  Console.print("({turned.x}, {turned.y})")  // (866, 500)
}
```

demo/main.stet steers a robot arm with it. To build that, run `stet build demo/main.stet -o tmp/arm`.

## Angles
An `Angle` is a fraction of a turn, counterclockwise from the x axis. Its `units` are a u64 in which
2^64 is a whole turn, so `plus`, `minus` and `negated` wrap. `zero_angle`, `eighth_turn`,
`quarter_turn` and `half_turn` are constants.

`Angle.from_degrees(d)` and `Angle.from_count(count, per_turn)` make the nearest angle, and
`to_count(per_turn)` and `to_signed_count(per_turn)` give the nearest count. These four do multiply
or divide, and a `per_turn` that isn't positive fails with `InvalidPerTurn`. A 16-bit binary angle
`a`, signed or not, needs only a shift: `Angle { units: u64.wrap(a) <<% 48 }`.

An angle that's halfway between two marks goes away from 0°, so left and right give mirrored counts.
At exactly 180° it goes counterclockwise. Signed and unsigned counts name the same mark, and a mark
at the half turn counts as negative.

## Calls
`Cordic.new(bits)` makes a calculator, or fails with `UnsupportedAccuracy`. Its sines, cosines and
tangents are Ints in which `one()`, or 2^bits, stands for 1. Coordinates can be any Ints, in any
unit. `bits()`, `steps()` and `guard_bits()` say what was chosen.

| Call | Off by less than | Fails with |
|-|-|-|
| `sin(angle)`, `cos(angle)`, `sin_cos(angle)` | 1, which stands for 2^-bits | |
| `atan2(y, x)`, `atan(tangent)` | 2^-bits of a turn | |
| `asin(sine)`, `acos(cosine)` | 2^-bits of a turn | `OutOfRange`, beyond ±`one()` |
| `length(vector)` | 1/2 + length / 2^bits | `Overflow`, if the result doesn't fit an Int |
| `to_polar(vector)` | as `length` and `atan2` | `Overflow` |
| `rotate(vector, angle)`, `from_polar(polar)` | 1/2 + length / 2^bits, in each coordinate | `Overflow` |

A length is never less than the magnitude of either coordinate, so the triangle calls accept it as
their hypotenuse, unless it's zero.

`rotate` and `from_polar` are exactly symmetric. If turning (x, y) by an angle gives (p, q), then
turning (x, -y) by the negated angle gives (p, -q). Turning (x, y) by a quarter turn more gives
(-q, p), and so does turning (-y, x) by the same angle. No coordinate from `from_polar` is larger in
magnitude than its length, so a wave never goes beyond its amplitude.

`vector.turned_by_quarters(count)` needs no calculator. It turns a vector exactly, by any number of
quarter turns, and fails with `Overflow` if that would negate the lowest Int.

Time grows with the accuracy. These are nanoseconds a call, in the best round of bench/main.stet on
an x86-64 server.

| Good bits | Steps | Guard bits | `sin_cos` | `rotate` | `atan2` | `length` | `to_polar` | `asin` |
|-:|-:|-:|-:|-:|-:|-:|-:|-:|
| 16 | 18 | 8 | 52 | 77 | 50 | 27 | 55 | 113 |
| 32 | 34 | 9 | 93 | 126 | 102 | 56 | 114 | 226 |
| 52 | 54 | 9 | 140 | 189 | 168 | 96 | 174 | 343 |

## Turning a vector again and again
**Errors add up if you turn each answer again, and those in length lean one way.** Each answer is
within its error, but tends to be a little longer than the vector that went in. At 15 bits,
(30000, 0) that's turned by 1° at a time leaves a 16-bit register at the 68,518th turn. More bits
only slow that down.

So add up the angle, and turn the first vector by the total. Sums of angles are exact, and wrap, so
each answer then has the error of just one call.

```stet
import trig/cordic { Angle, Cordic, Vector, zero_angle }

const trig: Cordic = Cordic.new(15)

fn main() {
  (first, step) = (Vector { x: 30_000, y: 0 }, Angle.from_degrees(1))
  var total = zero_angle, turned = first
  for _ in 0..100_000 {
    total = total.plus(step)
    turned = trig.rotate(first, total)
  }

  Console.print("({turned.x}, {turned.y})")  // (5210, -29544)
}
```

## Q15 and other signed words
`one()` doesn't fit a signed word of bits + 1 bits, which holds from -2^bits to 2^bits - 1.
`sin_cos_saturated(angle)` gives a sine and a cosine that always do, even when they're negated. For
Q15, ask for 15 bits, and for Q31, ask for 31.

```stet
import trig/cordic { Angle, Cordic }

const q15: Cordic = Cordic.new(15)

fn main() {
  encoder: u16 = 16_380
  phase = q15.sin_cos_saturated(Angle { units: u64(encoder) <<% 48 })
  (sin, cos) = (i16(phase.sin), i16(phase.cos))
  Console.print("{sin}, {cos}")  // 32767, 13
}
```

**Each value is off by at most 1,** which stands for 2^-bits. The call is never refused, and takes
about 3 ns more than `sin_cos`. It gives the same values, other than these:
- Where `sin_cos` gives `one()`, it gives `one() - 1`. So in Q15 the sine of 90° is 32767, which is
  off by exactly 1.
- Where `sin_cos` gives `-one()`, it gives `1 - one()`, so that each wave's trough mirrors its peak.
  So the sine of -90° and the cosine of 180° are both -32767.

## Triangles
These calls take measured lengths, which can be any Ints in any one unit. Their sums and squares
needn't fit. Errors are measured from the true answer for exactly those lengths, however thin the
triangle is.

| Call | Gives | Off by less than |
|-|-|-|
| `asin_ratio(side, hypotenuse)` | The arcsine, from -90° to 90° | 2^-bits of a turn |
| `acos_ratio(side, hypotenuse)` | The arccosine, from 0° to 180° | 2^-bits of a turn |
| `remaining_side(side, hypotenuse)` | A right triangle's other side | 1/2 + its length / 2^bits |
| `corner(a, b, opposite)` | The angle between a and b, from 0° to 180° | 2^-bits of a turn |
| `opposite_side(a, b, corner)` | The side across from that corner | 1/2 + perimeter / 2^bits |

- `hypotenuse` has to be positive. `side` may be negative, but no larger in magnitude.
- `a` and `b` have to be positive, and `opposite` from the size of their difference to their sum,
  ends included. `corner` can be any angle.

Other lengths fail with `InvalidTriangle`, which holds them in the order that you gave them, as
`first`, `second` and, from `corner` alone, `third`. `opposite_side` can also fail with `Overflow`.

These are nanoseconds a call, in the best round of bench/triangles.stet on an x86-64 server. Two of
the calls take an addition for each bit of a length, so they have one time for sides of up to a
million, and another for sides of up to 2^62.

| Good bits | `asin_ratio` | `acos_ratio` | `remaining_side` | `corner` | `opposite_side` |
|-:|-:|-:|-:|-:|-:|
| 16 | 157 | 156 | 88 to 147 | 228 to 343 | 96 |
| 32 | 299 | 299 | 135 to 187 | 369 to 485 | 171 |
| 52 | 473 | 465 | 186 to 255 | 536 to 666 | 267 |

## What's proved
These hold for every accuracy and every input. The claims are in proved.stet, and beside the code.

**Errors and refusals**
- **Every call is within the error that's given for it above.** The proofs are about the calls
  themselves, so they cover the steps, the guard bits, the angle table and all the rounding.
- No call of a calculator, an `Angle` or a `Vector` panics, allocates, loops forever or overflows
  silently.
- `UnsupportedAccuracy`, `OutOfRange`, `InvalidPerTurn` and `InvalidTriangle` come exactly when you
  break the terms above. Each holds the values that were refused.
- `Overflow` only comes if the true answer is beyond an Int's limits, or within length / 2^bits of
  them. For `opposite_side` that margin is perimeter / 2^bits, and it never comes if a + b fits.

**Sines and cosines**
- No sine or cosine is beyond ±`one()`, and `sin_cos` gives exactly what `sin` and `cos` do.
- At quarter turns, `sin` and `cos` give exactly zero or ±`one()`. For those three values, `asin`
  and `acos` give exact quarter turns.
- Negating an angle exactly negates its sine and keeps its cosine, in `sin_cos_saturated` too.
- Adding a half turn exactly negates `sin`, and `cos` is exactly the `sin` of a quarter turn
  further. Both rules hold in `sin_cos_saturated` too, where a half turn negates both values.
- Both values from `sin_cos_saturated` fit their word, and still do when they're negated. They're
  exactly what `sin_cos` gives, except that `one()` becomes `one() - 1`, and `-one()` becomes
  `1 - one()`.

**Vectors**
- `to_polar` gives exactly what `length` and `atan2` do, `from_polar` what `rotate` does to
  (length, 0), and `atan` what `atan2` does with an x of `one()`.
- No length from `length` or `to_polar` is less than the magnitude of either coordinate. Unless it's
  zero, `asin_ratio`, `acos_ratio` and `remaining_side` accept it as the hypotenuse for either one.
- Bearings along the axes and the diagonals are exact.
- Lengths along the axes are exact, and so are quarter turns by `rotate`, `from_polar` or
  `turned_by_quarters`. These are refused only when the answer doesn't fit an Int.
- `rotate` and `from_polar` have the exact symmetries that are given under Calls. If one call of
  such a pair is answered, then so is the other.
- No coordinate from `from_polar` is larger in magnitude than its length, and it refuses no length
  other than the lowest Int.

**Angles**
- An angle that a calculator returns is a multiple of 2^-bits of a turn, or of 45° at 1 or 2 bits.
- Negating y negates `atan2`, negating a sine negates `asin`, and negating a count negates its
  angle.
- Sums of angles wrap, and adding a whole turn to a count gives the same angle.
- A count gives the nearest angle, and an angle gives the nearest count, with ties as under Angles.
  Turning a count into an angle and back gives the same count, less any whole turns.
- Negating any angle other than 180° negates its count, signed or not, give or take whole turns.

**Triangles**
- `asin_ratio` and `acos_ratio` add up to exactly a quarter turn, and over a hypotenuse of `one()`
  they give exactly what `asin` and `acos` do. Negating the side negates the arcsine, and a side of
  zero or ± the hypotenuse gives exact quarter turns.
- A remaining side is from zero to the hypotenuse, and is the hypotenuse for a side of zero. The
  side's sign changes nothing.
- A flat triangle's corner is exactly 0° or 180°, and a true right angle is exactly 90°.
- An opposite side is from |a - b| to a + b, so `corner` accepts it back at any accuracy. It's
  exactly |a - b| at 0°, and exactly a + b at 180° if that fits an Int.
- Swapping a and b changes no corner or opposite side. Negating a corner keeps its opposite side.

The symmetries leave out any case that would have to negate the lowest Int.

## Where the proofs stop
- **A result is within its error, but isn't always the nearest.** These three can be a surprise:
  - A rising sine may step back by one unit. At 15 bits it's 12925 at 67662/2^20 of a turn, and
    12924 at the next count.
  - A very small turn may go the wrong way. At 8 bits, turning (1000000, 0) by 1/65536 of a turn
    gives a y of -288, where the true one is 96.
  - A vector that's off the axes may be turned to a coordinate that's a little over its length. At 8
    bits, (19660, 26213) is 32766.4 long, and turning it by 55796/65536 of a turn gives an x of
    32773.
- **The true answers and the error bounds are defined by hand.** The prover has no real numbers, so
  proofs/truth.stet and proofs/plane.stet define the true answers in whole ones, to 120 fraction
  bits. To allow for that rounding, proofs/promises.stet makes each bound tighter by a thousandth of
  its 2^-bits. That this is enough isn't proved. A saturated peak's bound isn't tightened toward ±1,
  which no real sine can pass. As checks on the definitions, it's proved that their quarter turn is
  a right angle, that they agree with mpmath at two angles, and that they refuse some answers that
  are just too far off (proofs/examples.stet).
- **The calls are listed by hand.** A new one needs its own laws in proved.stet, and a line in an
  `every_…_is_safe` there. test/every_call_is_listed.sh fails if that line is missing, but it can't
  tell if a law is.

The rest of proofs/ is the argument, which the prover checks. It follows the code closely, so a
change to a call's steps needs the same change there, even if the bound would still hold.

| Files in proofs/ | What they show |
|-|-|
| turns, quarters, images, aims | The laws of true rotations and bearings |
| table | Each angle in the table is the one that its step turns by |
| steps, scaling, descent | What the loops, and getting into and out of the registers, can cost |
| sines, rotated, lengths, bearings, inverses | Each call's costs add up to less than its bound |
| waves | Turned vectors are symmetric, and a wave stays within its amplitude |
| halves, ratios | Twice the bearing of two square roots is the arccosine of any ratio |
| remaining, opposites | A triangle's sides are within their bounds and their ranges |
| counts | A count rounds the same way on both sides of zero |

## What's only tested
- That a calculator never multiplies, divides or uses a float, and nor does the demo in finding a
  pose. test/shifts_and_adds.sh reads the machine code of a plain build, as a C library for x86-64
  and AArch64 Linux, and not of any other build or processor. This is the one rule of
  `sin_cos_saturated` that isn't proved.
- That `asin`, `asin_ratio` and `atan` stay from -90° to 90°, and `acos`, `acos_ratio` and `corner`
  from 0° to 180°.
- That the examples on this page print what they say, and that the true length of the vector
  that's turned by a total stays less than 1 from 30000.
- The words in a refusal, and the numbers that `steps()` and `guard_bits()` report.

The bounds are tested too, in ways that share nothing with the proofs' definitions. Results are
compared with a 120-bit Taylor series at every accuracy. test/sweep.stet compares them with floats,
for every angle at up to 16 bits, every `asin` and `acos` at up to 20, and every short triangle and a
sample of the longest at up to 40. tests/budget.tests adds up each plan's worst case by hand, leaving
out the triangles, and doesn't look at the calls. `sin_cos_saturated` is compared with the Taylor
series, and with `sin_cos` at all of a 16-bit encoder's angles, but isn't in the sweep or budget.
