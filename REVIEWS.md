# Reviews

## 2027-01-07, at f749e4d
**No bug found.**

### What I tried
All of it was from a separate project, which added the package with `stet add`.
- 2.5 million cases against mpmath at 300 bits, over every call of a calculator and every accuracy,
  and the conversions of counts. They leaned toward an Int's limits, powers of two, the axes and the
  diagonals, and flat, thin, nearly right and just impossible triangles. Every error bound, range
  and refusal held, and nothing panicked.
- All 65,536 of a 16-bit encoder's angles in Q15, and accuracies outside 1 to 52.
- The README's two examples, its recipe for a signed 16-bit angle, and the demo. `stet release` and
  `stet prove deps` pass in the user's project too.
- Each call by itself, with a constant calculator of 15, 31 or 52 bits and with one made at run
  time. Their x86-64 and AArch64 machine code has no multiplication, division or float.

### For the owner to decide
NOTES.md allows each of these, but each could hurt a user. The worst is first.
1. **A vector's own length can be refused as its hypotenuse.** At 16 bits, `length` of
   (250000, 100) is 249999, so `acos_ratio(250000, 249999)` fails with `InvalidTriangle`. At 15
   bits, `length` of (61779, 1) is 61778, and it's under x for 84% of the vectors (x, 1) with x up
   to 400,000. Should a length never be less than its larger coordinate?
2. **The saturated sine departs from its ticket.** The ticket keeps any value that fits, so the Q15
   sine of -90° would be -32768. It's -32767 there, and at 118 more of the encoder's angles, so that
   negating an angle negates its sine. This is NOTES.md's first open question.
3. **The saturated cosine is lopsided.** Over the encoder's 65,536 angles it adds up to -119, where
   the other three waves add up to zero, so an integrator would drift. At 119 angles it's -32768,
   which wraps if it's negated in a 16-bit register. This is NOTES.md's second open question.
4. **`rotate` can take a vector out of a register that its length fits.** At 8 bits, (19660, 26213)
   is 32766.4 long, and turning it by 55796/65536 of a turn gives an x of 32773. At 12, 15 and 16
   bits I found no such case for a 16-bit register, in 131,000 tries each.
5. **A rising sine can step back.** At 15 bits it's 12925 at 67662/2^20 of a turn, and 12924 at the
   next count. It never does for a 16-bit encoder at 8, 12, 15 or 16 bits.

## 2027-01-07, at 86c996a
**No bug found.** This review looked where the one above didn't.

### What I tried
- The same 2.5 million calls, at every accuracy, in plain, `--dev`, `--debug` and `--min` builds, in
  JavaScript and in Wasm. All gave the same answers. A smaller set gave the same answers as
  constants and at run time, and so did four C threads at once. I couldn't run AArch64 or RISC-V.
- The inverses' ranges, which are only tested, on 17 million inputs. Those had the flat and steep
  ends at every accuracy, and every small ratio and triangle at 1 to 8 bits. None was out of range.
- Answers fed back in. `atan2` of `sin` and `cos` gives back every multiple of 2^-bits of a turn, at
  8, 12, 15 and 16 bits. Quarter turns that are added up from degrees have exact sines and cosines.
- The Q15 recipe under `must not panic`, in a user's project. A release proves that it fits an i16,
  though a plain `stet prove` didn't. A constant of 53 bits stops the build, a user can't replace a
  calculator's plan, and each refusal's words are right.
- The machine code of a freestanding C release and of `--min` builds, which never multiplies.
- The demo on 300,000 targets, most at the edges of its reach. It refused none that it can reach,
  and its angles put the hand within 0.53 µm. Both benchmarks are close to the README's times.

### For the owner to decide
Each answer here is within its promised error, but could hurt a user. The worst is first.
1. **A vector that's turned again and again keeps growing,** since `rotate`'s errors in length lean
   one way. At 15 bits, turning (30000, 0) by 1° at a time takes it out of a 16-bit register at call
   68,518, and after 100,000 calls it's 34360 long. A vector of 10^9 grows by 13% too, so it isn't
   the rounding to whole numbers. At 12 bits the first one triples, and at 24 it stays within 0.1%.
   Should the README tell users to add up the angle, and turn the first vector by that?
2. **A small turn can go the wrong way.** At 8 bits, turning (1000000, 0) by 1/65536 of a turn gives
   a y of -288, where the true one is 96. That shows next to a quarter turn too. Three angles of 30°
   add up to one unit less than 90°, so at 16 bits `from_polar` takes a length of 1000000 there to
   (-4, 1000000), and not to (0, 1000000).
3. **Left and right can differ by a count.** At 16 bits and 4096 counts a turn, `to_signed_count`
   gives 420 for the bearing of (4, 3), and -419 for that of (4, -3). NOTES.md sends a tie
   counterclockwise, but a calculator's angles are often ties. This happens for 6% of the vectors
   with coordinates from 1 to 300.
4. **Some builds do multiply.** The README says that the calls never do, and tests that for x86-64
   and AArch64. For riscv64-linux-gnu, `asin_ratio`, `acos_ratio` and `remaining_side` can have one
   `mul`, by 2, if the calculator is made at run time. A `--dev` build for x86-64 has two in
   `to_polar`. I don't count these as bugs, since Stet calls that target unsupported and a `--dev`
   build isn't shipped.
5. **It can't yet be built for a microcontroller.** Stet has no target for one, or for any 32-bit
   processor (`stet doc LOW-LEVEL`). The README offers the package to controllers without floating
   point, and doesn't say so.
