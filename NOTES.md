# Notes

## Open questions
None.

## Rules that must always hold
1. Every result is within the error promised for the accuracy that I chose.
2. If my accuracy can't be met, I'm refused, and never given a worse one.
3. Quarter turns give exactly zero, one or minus one. In `sin_cos_saturated`, the word's largest
   value stands for one, and that negated for minus one.
4. Negating an angle exactly negates its sine.
5. Angles wrap: going a whole turn further changes nothing.
6. No input crashes my controller or overflows silently. If there's no answer, I'm told. Any number
   that I'm given is within its promised error, and `Overflow` only comes if the true answer is
   beyond an Int's limits, or within length / 2^bits of them. For a triangle's opposite side, that
   margin is perimeter / 2^bits.
7. Mirroring what I ask of `rotate` or `from_polar`, or moving it on by a quarter turn, does exactly
   that to the answer. This leaves out only a pair of calls in which the lowest Int would have to be
   negated, in the vector or in the answer.
8. A wave from `from_polar` never goes beyond its amplitude. So no length is refused, other than the
   lowest Int.
9. I'm never given an angle for lengths that can't make a triangle, and never refused one for
   lengths that meet the call's terms. That's decided exactly, whatever my accuracy, so any opposite
   side that I'm given is accepted back with its two sides.
10. Both values from `sin_cos_saturated` fit a signed word of bits + 1 bits, and still do when I
    negate them. Its cosine is exactly its sine of a quarter turn further.
11. Neither of those values is more than one unit from its true value times 2^bits.
12. A vector's length is never less than the magnitude of either coordinate.
13. Negating an angle negates its count, give or take whole turns, for every angle other than
    exactly 180°.

## Other rules
- `Overflow` goes by the calculated answer, so next to an Int's limits it can go either way. At 16
  bits, `length` gives a number for (2^63 - 1, 2^40), though the true one is just too large.
- The zero vector's bearing is zero, as with C's `atan2`, and isn't refused.
- An angle that a calculator returns is a multiple of 2^-bits of a turn. At 1 or 2 bits it may be a
  multiple of 45° instead, since the axes and the diagonals stay exact.
- `asin` and `atan` give -90° to 90°, and `acos` gives 0° to 180°.
- At 1 bit, `acos_ratio` and `corner` give 0° for any acute angle and 180° for any obtuse one, as
  `acos` does. Only a true right angle gives 90°.
- `opposite_side` is never refused as an overflow if the sum of its two sides fits an Int.
- `rotate` keeps any vector that's on an axis within its length, as `from_polar` does.
- A negative length in `from_polar` points the opposite way.
