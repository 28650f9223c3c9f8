# Notes

## Open questions
SPEC.md is silent on these, so each has been decided for now.
- **What does "good bits" promise?** With `bits` good bits, a sine or cosine is off by less than
  2^-bits, and an angle by less than 2^-bits of a turn. A length or a coordinate is a whole number,
  so it's off by less than 1/2 + length / 2^bits.
- **What's the bearing of the zero vector?** It's zero, as with C's `atan2`, and isn't refused.

## Rules that must always hold
1. Every result is within the error promised for the accuracy that I chose.
2. If my accuracy can't be met, I'm refused, and never given a worse one.
3. Quarter turns give exactly zero, one or minus one.
4. Negating an angle exactly negates its sine.
5. Angles wrap: going a whole turn further changes nothing.
6. No input crashes my controller or overflows silently. If there's no answer, or it doesn't fit,
   I'm told.
