# Notes

## Rules that must always hold
1. Every result is within the error that README.md promises for the accuracy that I chose. For
   `sin_cos_saturated`, that's at most one unit from the true value times 2^bits.
2. If my accuracy can't be met, I'm refused, and never given a worse one.
3. No input crashes my controller or overflows silently. If there's no answer, I'm told. `Overflow`
   only comes if the true answer is beyond an Int's limits, or within length / 2^bits of them. For a
   triangle's opposite side, that margin is perimeter / 2^bits.
4. Quarter turns give exactly zero, one or minus one. In `sin_cos_saturated`, the word's largest
   value stands for one, and that negated for minus one.
5. Both values from `sin_cos_saturated` fit a signed word of bits + 1 bits, and still do when I
   negate them. Its cosine is exactly its sine of a quarter turn further.
6. Angles wrap: going a whole turn further changes nothing.
7. Negating an angle exactly negates its sine. It also negates its count, give or take whole turns,
   for every angle other than exactly 180°.
8. Mirroring what I ask of `rotate` or `from_polar`, or moving it on by a quarter turn, does exactly
   that to the answer. This leaves out only a pair of calls in which the lowest Int would have to be
   negated, in the vector or in the answer.
9. A wave never goes beyond its amplitude, whether it comes from `from_polar` or from `rotate` of a
   vector that's on an axis. So `from_polar` refuses no length, other than the lowest Int.
10. A vector's length is never less than the magnitude of either coordinate.
11. I'm never given an angle for lengths that can't make a triangle, and never refused one for
    lengths that meet the call's terms. That's decided exactly, whatever my accuracy, so any
    opposite side that I'm given is accepted back with its two sides.
12. If my library or my program says `must not panic`, it can make any of the package's calls, with
    any arguments, and still pass its proof.

## Other rules
- `Overflow` goes by the calculated answer, so next to an Int's limits it can go either way. At 16
  bits, `length` gives a number for (2^63 - 1, 2^40), though the true one is just too large.
- The zero vector's bearing is zero, as with C's `atan2`, and isn't refused.
- A negative length in `from_polar` points the opposite way.
- At 1 bit, `acos`, `acos_ratio` and `corner` give 0° for any acute angle and 180° for any obtuse
  one. Only a true right angle gives 90°.
