# cordic
This package finds sines, bearings, vector lengths and the parts of triangles without floating
point. It's for programs that have to turn vectors and find angles in whole numbers, such as one
that drives a motor or a robot arm. You say how many good bits you need, from 1 to 52, and every
answer is proved to be within the error that's promised for them. It works by CORDIC, a series of
ever smaller rotations that are made from shifts and additions.

## Getting started
Add it to your project with `stet add PATH/TO/THIS/FOLDER trig/cordic`. Then make a calculator for
your accuracy, and call its methods. The comment on each `print` shows what it prints.

```stet
import trig/cordic { Angle, Cordic, Vector }

const trig: Cordic = Cordic.new(16)  // The table is made while your program is built.

fn main() {
  sine = trig.sin(Angle.from_degrees(30))
  Console.print("{sine} / {trig.one()}")  // 32768 / 65536

  polar = trig.to_polar(Vector { x: -3000, y: 4000 })
  Console.print("{polar.length} at {polar.angle.to_count(360)}°")  // 5000 at 127°

  turned = trig.rotate(Vector { x: 1000, y: 0 }, Angle.from_degrees(390))
  Console.print("({turned.x}, {turned.y})")  // (866, 500)
}
```

For a longer example, demo/main.stet steers a robot arm. Run it with `stet run demo/main.stet`.

A library or a program that says `must not panic` can make any of the calls. `stet add` counts a few
places that could panic, but your own proof shows that no call does.

## Where it runs
**It can't yet be built for a microcontroller, or for any 32-bit processor,** since Stet has no
target for one. Today it runs on x86-64 and AArch64 processors, and as JavaScript or Wasm, though
its tests have only been run on x86-64 Linux. It also builds for 64-bit RISC-V, which Stet calls
unsupported.

**That a calculator never multiplies or divides is only checked for a plain `stet build`, for x86-64
and AArch64 Linux.** It isn't checked for a release, or for any other build or processor, and there
the compiler may multiply. A development build (`--dev`) for x86-64 does so twice in `to_polar`.

## Angles
An `Angle` is a fraction of a turn, counterclockwise from the x axis. Its `units` are a u64 in which
2^64 is a whole turn, so `plus`, `minus` and `negated` wrap. `zero_angle`, `eighth_turn`,
`quarter_turn` and `half_turn` are constants.

`Angle.from_degrees(d)` and `Angle.from_count(count, per_turn)` make the nearest angle, and
`to_count(per_turn)` and `to_signed_count(per_turn)` give the nearest count. These four do multiply
or divide, and a `per_turn` that isn't positive fails with `InvalidPerTurn`. A 16-bit binary angle
`a`, signed or not, needs only a shift: `Angle { units: u64.wrap(a) <<% 48 }`.

An angle that's halfway between two marks goes away from 0°, and at exactly 180° it goes
counterclockwise. Signed and unsigned counts name the same mark, and a mark at the half turn counts
as negative.

## Sines, bearings and vectors
`Cordic.new(bits)` makes a calculator, and fails with `UnsupportedAccuracy` unless `bits` is from 1
to 52. It builds its own angle table, and `bits()`, `steps()` and `guard_bits()` say what it chose.
Its sines, cosines and tangents are Ints in which `one()`, or 2^bits, stands for 1. Coordinates can
be any Ints, in any unit.

| Call | Gives | Off by less than |
|-|-|-|
| `sin(angle)`, `cos(angle)`, `sin_cos(angle)` | The sine, the cosine, or both | 1, which stands for 2^-bits |
| `asin(sine)`, `atan(tangent)` | The angle, from -90° to 90° | 2^-bits of a turn |
| `acos(cosine)` | The angle, from 0° to 180° | 2^-bits of a turn |
| `atan2(y, x)` | The bearing of (x, y) | 2^-bits of a turn |
| `length(vector)` | The vector's length | 1/2 + length / 2^bits |
| `to_polar(vector)` | Its length and its bearing | As `length` and `atan2` |
| `rotate(vector, angle)` | The vector, turned counterclockwise | 1/2 + length / 2^bits, in each coordinate |
| `from_polar(polar)` | The vector with that length and bearing | As `rotate` |

`asin` and `acos` fail with `OutOfRange` for a value beyond ±`one()`. The last four calls fail with
`Overflow` if the result doesn't fit an Int.

`vector.turned_by_quarters(count)` needs no calculator. It turns a vector by any number of quarter
turns, and fails with `Overflow` if that would negate the lowest Int.

### Turning a vector again and again
**Errors add up if you turn each answer again, and those in length lean one way.** Each answer is
within its error, but tends to be a little longer than the vector that went in. At 15 bits,
(30000, 0) that's turned by 1° at a time leaves a 16-bit register at the 68,518th turn. More bits
only slow that down.

So add up the angle, and turn the first vector by the total. Sums of angles are exact, so each
answer then has the error of just one call.

```stet
import trig/cordic { Angle, Cordic, Vector, zero_angle }

const trig: Cordic = Cordic.new(15)

fn main() {
  (first, step) = (Vector { x: 30_000, y: 0 }, Angle.from_degrees(1))
  var total = zero_angle, turned = first
  for _ in 0..100_000 {
    total = total.plus(step)
    turned = trig.rotate(first, total)
  }

  Console.print("({turned.x}, {turned.y})")  // (5210, -29544)
}
```

### An answer isn't always the nearest
These three are within their errors, but they can be a surprise.
- A rising sine may step back by one unit. At 15 bits it's 12925 at 67662/2^20 of a turn, and 12924
  at the next count.
- A very small turn may go the wrong way. At 8 bits, turning (1000000, 0) by 1/65536 of a turn gives
  a y of -288, where the true one is 96.
- A vector that's off the axes may be turned to a coordinate that's a little over its length. At 8
  bits, (19660, 26213) is 32766.4 long, and turning it by 55796/65536 of a turn gives an x of 32773.

## Q15 and other signed words
`one()` doesn't fit a signed word of bits + 1 bits, which holds from -2^bits to 2^bits - 1.
`sin_cos_saturated(angle)` gives a sine and a cosine that always do, even when they're negated. For
Q15, ask for 15 bits, and for Q31, ask for 31.

```stet
import trig/cordic { Angle, Cordic }

const q15: Cordic = Cordic.new(15)

fn main() {
  encoder: u16 = 16_380
  phase = q15.sin_cos_saturated(Angle { units: u64(encoder) <<% 48 })
  (sin, cos) = (i16(phase.sin), i16(phase.cos))
  Console.print("{sin}, {cos}")  // 32767, 13
}
```

The call is never refused. It gives what `sin_cos` does, except that `one()` becomes `one() - 1`,
and `-one()` becomes `1 - one()`. So in Q15 the sine of 90° is 32767, and the cosine of 180° is
-32767. **Each value is off by at most 1,** which stands for 2^-bits.

## Triangles
These calls take measured lengths, which can be any Ints in any one unit. Their sums and squares
needn't fit. Errors are measured from the true answer for exactly those lengths, however thin the
triangle is.

| Call | Gives | Off by less than |
|-|-|-|
| `asin_ratio(side, hypotenuse)` | The arcsine, from -90° to 90° | 2^-bits of a turn |
| `acos_ratio(side, hypotenuse)` | The arccosine, from 0° to 180° | 2^-bits of a turn |
| `remaining_side(side, hypotenuse)` | A right triangle's other side | 1/2 + its length / 2^bits |
| `corner(a, b, opposite)` | The angle between a and b, from 0° to 180° | 2^-bits of a turn |
| `opposite_side(a, b, corner)` | The side across from that corner | 1/2 + perimeter / 2^bits |

- `hypotenuse` has to be positive. `side` may be negative, but no larger in magnitude.
- `a` and `b` have to be positive, and `opposite` from the size of their difference to their sum,
  ends included. `corner` can be any angle.

Other lengths fail with `InvalidTriangle`, which holds them in the order that you gave them, as
`first`, `second` and, from `corner` alone, `third`. `opposite_side` can also fail with `Overflow`.

## Speed
Time grows with the accuracy. These are nanoseconds a call, in the best round of the programs in
bench/ on an x86-64 server. `sin_cos_saturated` takes about 3 ns more than `sin_cos`.

| Good bits | Steps | Guard bits | `sin_cos` | `rotate` | `atan2` | `length` | `to_polar` | `asin` |
|-:|-:|-:|-:|-:|-:|-:|-:|-:|
| 16 | 18 | 8 | 52 | 77 | 50 | 27 | 55 | 113 |
| 32 | 34 | 9 | 93 | 126 | 102 | 56 | 114 | 226 |
| 52 | 54 | 9 | 140 | 189 | 168 | 96 | 174 | 343 |

Two of the triangle calls take an addition for each bit of a length. So they have one time for sides
of up to a million, and another for sides of up to 2^62.

| Good bits | `asin_ratio` | `acos_ratio` | `remaining_side` | `corner` | `opposite_side` |
|-:|-:|-:|-:|-:|-:|
| 16 | 157 | 156 | 88 to 147 | 228 to 343 | 96 |
| 32 | 299 | 299 | 135 to 187 | 369 to 485 | 171 |
| 52 | 473 | 465 | 186 to 255 | 536 to 666 | 267 |

## What's proved
These hold for every accuracy and every input, except that a symmetry leaves out any case that would
have to negate the lowest Int. Each group names the file that has its laws.

### Errors and refusals
The laws are in [laws/errors.stet](laws/errors.stet), and a refusal's terms are beside its call.
- **Every call is within the error that's given for it above.** The proofs are about the calls
  themselves, so they cover the steps, the guard bits, the angle table and all the rounding.
- No call of a calculator, an `Angle` or a `Vector` panics, allocates, loops forever or overflows
  silently.
- `UnsupportedAccuracy`, `OutOfRange`, `InvalidPerTurn` and `InvalidTriangle` come exactly when you
  break the terms above. Each holds the values that were refused.
- `Overflow` only comes if the true answer is beyond an Int's limits, or within length / 2^bits of
  them. For `opposite_side` that margin is perimeter / 2^bits, and it never comes if a + b fits.

### Angles
The laws are in [laws/angles.stet](laws/angles.stet), and those about sums are in angle.stet.
- Sums wrap and counts round just as is described above.
- Turning a count into an angle and back gives the same count, less any whole turns. Adding a whole
  turn to a count gives the same angle.
- Negating a count negates its angle. Negating any angle other than 180° negates its count, signed
  or not, give or take whole turns.
- An angle that a calculator returns is a multiple of 2^-bits of a turn, or of 45° at 1 or 2 bits.

### Sines, cosines and their inverses
The laws are in [laws/sines.stet](laws/sines.stet).
- No sine or cosine is beyond ±`one()`, and `sin_cos` gives exactly what `sin` and `cos` do.
- At quarter turns, `sin` and `cos` give exactly zero or ±`one()`.
- Negating an angle exactly negates its sine and keeps its cosine. Adding a half turn exactly
  negates both, and a cosine is exactly the sine of a quarter turn further.
- `sin_cos_saturated` has those symmetries too. Its values fit their word, and differ from those of
  `sin_cos` just as is described above.
- `asin` and `acos` give exact quarter turns for zero and ±`one()`, and negating a sine negates its
  `asin`.

### Bearings and lengths
The laws are in [laws/measuring.stet](laws/measuring.stet).
- Bearings along the axes and the diagonals are exact, and negating y negates `atan2`.
- `atan` gives exactly what `atan2` does with an x of `one()`.
- A length along an axis is exact, and is refused only if it doesn't fit an Int.
- No length is less than the magnitude of either coordinate. Unless it's zero, `asin_ratio`,
  `acos_ratio` and `remaining_side` accept it as the hypotenuse for either one.
- `to_polar` gives exactly what `length` and `atan2` do.

### Turning vectors
The laws are in [laws/turning.stet](laws/turning.stet).
- Quarter turns by `rotate` or `turned_by_quarters` are exact, and are refused only if the answer
  doesn't fit an Int.
- `rotate` is exactly symmetric. If turning (x, y) by an angle gives (p, q), then turning (x, -y) by
  the negated angle gives (p, -q). Turning (x, y) by a quarter turn more gives (-q, p), and so does
  turning (-y, x) by the same angle. If one call of such a pair is answered, then so is the other.
- `from_polar` gives exactly what `rotate` does to (length, 0), so those rules hold for it too.
- No coordinate from `from_polar` is larger in magnitude than its length, so a wave never goes
  beyond its amplitude. It refuses no length other than the lowest Int.

### Triangles
The laws are in [laws/triangles.stet](laws/triangles.stet), except for a remaining side's range,
which is with its error.
- `asin_ratio` and `acos_ratio` add up to exactly a quarter turn, and over a hypotenuse of `one()`
  they give exactly what `asin` and `acos` do. Negating the side negates the arcsine, and a side of
  zero or ± the hypotenuse gives exact quarter turns.
- A remaining side is from zero to the hypotenuse, and is the hypotenuse for a side of zero. The
  side's sign changes nothing.
- A flat triangle's corner is exactly 0° or 180°, and a true right angle is exactly 90°.
- An opposite side is from |a - b| to a + b, so `corner` accepts it back at any accuracy. It's
  exactly |a - b| at 0°, and exactly a + b at 180° if that fits an Int.
- Swapping a and b changes no corner or opposite side. Negating a corner keeps its opposite side.

## What the proofs take on trust
The true answers and the error bounds are defined by hand. The prover has no real numbers, so
proofs/truth.stet and proofs/plane.stet define the true answers in whole ones, to 120 fraction bits.
To allow for that rounding, proofs/promises.stet makes each bound tighter by a thousandth of its
2^-bits, and it isn't proved that this is enough. Two bounds need no such margin. One is a saturated
peak's toward ±1, which no real sine can pass, and the other is a triangle's angle at 1 or 2 bits,
which only depends on a sign.

As checks on those definitions, it's proved that their quarter turn is a right angle, that they
agree with mpmath at two angles, and that they refuse some answers that are just too far off.

## What's only tested
- A calculator never multiplies, divides or uses a float, and nor does the demo in finding a pose. A
  script reads the machine code of a C library, for the builds that are named under "Where it runs".
- `asin`, `acos`, `atan`, `asin_ratio`, `acos_ratio` and `corner` stay within the ranges of angles
  that the tables give.
- The proof that no call panics, allocates or loops forever leaves out no public call.
- Another project that says `must not panic` is accepted when it makes every call. A script proves
  such libraries and releases such a program, with the calculator as a 16-bit constant, and in a
  library as an argument too.
- The examples on this page print what they say. In the one that turns a vector by a total, the true
  length stays less than 1 from 30000.
- A refusal has the right words, and `steps()` and `guard_bits()` report the right numbers.

The error bounds are tested as well as proved, in three ways that share nothing with the proofs'
definitions.
- The tests compare results with a 120-bit Taylor series or exact squares, at every accuracy. They
  also compare `sin_cos_saturated` with `sin_cos`, at all of a 16-bit encoder's angles.
- test/sweep.stet compares results with floats. It tries every angle at up to 16 bits, every `asin`
  and `acos` at up to 20, and every short triangle and a sample of the longest at up to 40. It
  leaves out `sin_cos_saturated`.
- tests/budget.tests adds up each plan's worst case by hand, without looking at the calls. It leaves
  out the triangles and `sin_cos_saturated`.

To work on the package itself, start with AGENTS.md.
