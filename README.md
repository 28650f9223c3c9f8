# cordic
Sines, arctangents and vector lengths for controllers without floating point. You say how many good
bits you need, from 1 to 52, and the package picks the number of CORDIC steps, the guard bits and
the angle table. A calculator's calls use shifts, additions and bit operations, with no
multiplication, division or heap.

Add it to your project with `stet add PATH/TO/THIS/FOLDER trig/cordic`, and then:

```stet
import trig/cordic { Angle, Cordic, Vector }

const trig: Cordic = Cordic.new(16)  // The table is made while your program is built.

fn main() {
  sine = trig.sin(Angle.from_degrees(30))
  Console.print("{sine} / {trig.one()}")  // 32768 / 65536

  polar = trig.to_polar(Vector { x: -3000, y: 4000 })
  Console.print("{polar.length} at {polar.angle.to_count(360)}°")  // 5000 at 127°

  turned = trig.rotate(Vector { x: 1000, y: 0 }, Angle.from_degrees(390))
  Console.print("({turned.x}, {turned.y})")  // (866, 500)
}
```

demo/main.stet steers a robot arm with it. To build that, run `stet build demo/main.stet -o tmp/arm`.

## Angles
An `Angle` is a fraction of a turn, counterclockwise from the x axis. Its `units` are a u64 in which
2^64 is a whole turn, so `plus`, `minus` and `negated` wrap. `zero_angle`, `eighth_turn`,
`quarter_turn` and `half_turn` are constants.

`Angle.from_degrees(d)` and `Angle.from_count(count, per_turn)` make the nearest angle, and
`to_count(per_turn)` and `to_signed_count(per_turn)` give the nearest count. These four do multiply
or divide, and a `per_turn` that isn't positive fails with `InvalidPerTurn`. A 16-bit binary angle
`a` needs only a shift: `Angle { units: u64(a) << 48 }`.

## Calls
`Cordic.new(bits)` makes a calculator, or fails with `UnsupportedAccuracy`. Its sines, cosines and
tangents are Ints in which `one()`, or 2^bits, stands for 1. Coordinates can be any Ints, in any
unit. `bits()`, `steps()` and `guard_bits()` say what was chosen.

| Call | Off by less than | Fails with |
|-|-|-|
| `sin(angle)`, `cos(angle)`, `sin_cos(angle)` | 1, which stands for 2^-bits | |
| `atan2(y, x)`, `atan(tangent)` | 2^-bits of a turn | |
| `asin(sine)`, `acos(cosine)` | 2^-bits of a turn | `OutOfRange`, beyond ±`one()` |
| `length(vector)` | 1/2 + length / 2^bits | `Overflow`, if it doesn't fit an Int |
| `to_polar(vector)` | as `length` and `atan2` | `Overflow` |
| `rotate(vector, angle)`, `from_polar(polar)` | 1/2 + length / 2^bits, in each coordinate | `Overflow` |

Time grows with the accuracy. These are nanoseconds a call, in the best round of bench/main.stet on
an x86-64 server.

| Good bits | Steps | Guard bits | `sin_cos` | `rotate` | `atan2` | `length` | `to_polar` | `asin` |
|-:|-:|-:|-:|-:|-:|-:|-:|-:|
| 16 | 18 | 8 | 42 | 56 | 41 | 22 | 46 | 92 |
| 32 | 34 | 9 | 75 | 100 | 85 | 45 | 91 | 176 |
| 52 | 54 | 9 | 117 | 149 | 134 | 76 | 144 | 279 |

## What's proved
For every accuracy and every input (proved.stet, and the claims beside the code):
- An accuracy is refused exactly when it's outside 1 to 52, and `asin` and `acos` refuse exactly the
  values beyond ±`one()`.
- Quarter turns give exactly zero or ±`one()`, and those give exact quarter turns back.
- Negating an angle exactly negates its sine, and keeps its cosine. A half turn negates the sine
  too, and the cosine is exactly the sine of a quarter turn further.
- Bearings along the axes and the diagonals are exact, and so are lengths along the axes and quarter
  turns of a vector. Negating y negates a bearing, and negating a sine negates its arcsine. The laws
  about vectors leave out the lowest Int, which can't be negated.
- Sums of angles wrap, and adding a whole turn to a count gives the same angle.
- No call of a calculator or an `Angle` panics, allocates or loops forever. The registers don't
  overflow, and scaling a result back up fails rather than lose its top bits.

## What's only tested
- **The error bounds.** tests/budget.tests adds up the worst case of each source of error at every
  accuracy, but its formulas were derived by hand. Results are also compared with a 120-bit
  reference at every accuracy. test/sweep.stet compares them with floats, for every angle at up to
  16 bits and every `asin` and `acos` at up to 20.
- That a sine is never beyond ±`one()`, and that `Overflow` only comes within the promised error of
  an Int's limits, or beyond them.
- The angle table, the rounding of counts, and that `to_polar` agrees with `length` and `atan2`.
