# Reviews

## 2027-01-07, at f749e4d
**No bug found.**

### What I tried
All of it was from a separate project, which added the package with `stet add`.
- 2.5 million cases against mpmath at 300 bits, over every call of a calculator and every accuracy,
  and the conversions of counts. They leaned toward an Int's limits, powers of two, the axes and the
  diagonals, and flat, thin, nearly right and just impossible triangles. Every error bound, range
  and refusal held, and nothing panicked.
- All 65,536 of a 16-bit encoder's angles in Q15, and accuracies outside 1 to 52.
- The README's two examples, its recipe for a signed 16-bit angle, and the demo. `stet release` and
  `stet prove deps` pass in the user's project too.
- Each call by itself, with a constant calculator of 15, 31 or 52 bits and with one made at run
  time. Their x86-64 and AArch64 machine code has no multiplication, division or float.

### For the owner to decide
NOTES.md allows each of these, but each could hurt a user. The worst is first.
1. **A vector's own length can be refused as its hypotenuse.** At 16 bits, `length` of
   (250000, 100) is 249999, so `acos_ratio(250000, 249999)` fails with `InvalidTriangle`. At 15
   bits, `length` of (61779, 1) is 61778, and it's under x for 84% of the vectors (x, 1) with x up
   to 400,000. Should a length never be less than its larger coordinate?
2. **The saturated sine departs from its ticket.** The ticket keeps any value that fits, so the Q15
   sine of -90° would be -32768. It's -32767 there, and at 118 more of the encoder's angles, so that
   negating an angle negates its sine. This is NOTES.md's first open question.
3. **The saturated cosine is lopsided.** Over the encoder's 65,536 angles it adds up to -119, where
   the other three waves add up to zero, so an integrator would drift. At 119 angles it's -32768,
   which wraps if it's negated in a 16-bit register. This is NOTES.md's second open question.
4. **`rotate` can take a vector out of a register that its length fits.** At 8 bits, (19660, 26213)
   is 32766.4 long, and turning it by 55796/65536 of a turn gives an x of 32773. At 12, 15 and 16
   bits I found no such case for a 16-bit register, in 131,000 tries each.
5. **A rising sine can step back.** At 15 bits it's 12925 at 67662/2^20 of a turn, and 12924 at the
   next count. It never does for a 16-bit encoder at 8, 12, 15 or 16 bits.
