# Notes

## Open questions
SPEC.md is silent on these, so each has been decided for now.
- **What does "good bits" promise?** With `bits` good bits, a sine or cosine is off by less than
  2^-bits, and an angle by less than 2^-bits of a turn. A length or a coordinate is a whole number,
  so it's off by less than 1/2 + length / 2^bits.
- **What's the bearing of the zero vector?** It's zero, as with C's `atan2`, and isn't refused.
- **Should `Overflow` go by the true answer?** It goes by the calculated one, so the two can differ
  within the promised error of an Int's limits. At 16 bits, `from_polar` refuses the largest Int as
  a length just off the x axis, though the answer would fit. And `length` gives a number for
  (2^63 - 1, 2^40), though the true one is just too large. An exact test would need multiplication.
- **Should `rotate` and `from_polar` be exactly symmetric, as sines are?** They aren't. At 16 bits,
  a length of 1,000,000 gives (707106, 707107) at 45°, and (707108, -707106) at -45°. They could use
  the same mirrors as sines, which would change some answers, within their error.

## Rules that must always hold
1. Every result is within the error promised for the accuracy that I chose.
2. If my accuracy can't be met, I'm refused, and never given a worse one.
3. Quarter turns give exactly zero, one or minus one.
4. Negating an angle exactly negates its sine.
5. Angles wrap: going a whole turn further changes nothing.
6. No input crashes my controller or overflows silently. If there's no answer, or the one that was
   calculated doesn't fit, I'm told.

## Other rules
- A result is within its error, but isn't always the nearest. So a sine may step back by one unit
  as its angle grows, and a long vector's length may be a little under its larger coordinate.
  A coordinate from `from_polar` may be a little over the length, as with 32773 for 32767 at 8 bits.
- An angle that a calculator returns is a multiple of 2^-bits of a turn. At 1 or 2 bits it may be a
  multiple of 45° instead, since the axes and the diagonals stay exact.
- `asin` and `atan` give -90° to 90°, and `acos` gives 0° to 180°.
- A negative length in `from_polar` points the opposite way.
- `to_count` sends a tie counterclockwise, and `to_signed_count` counts a half turn as negative.
