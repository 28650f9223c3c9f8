// Inputs for the tests, which favor the places where the package changes course.
import random

pub type Bits = Int where 1 <= it <= 52

// The units of an angle. Half of these are on a multiple of 45°, or close to one at some scale.
pub fn angle_units(edit rng: random.Rng) -> u64 {
  if rng.chance(0.5) { return rng.next() }
  offset = Int.wrap(rng.next()) >> rng.below(64)
  (u64(rng.below(8)) << 61) +% u64.wrap(offset)
}
