// Inputs for the tests, which favor the places where the package changes course.
import random

pub type Bits = Int where 1 <= it <= 52

// The units of an angle. Half of these are on a multiple of 45°, or close to one at some scale.
pub fn angle_units(edit rng: random.Rng) -> u64 {
  if rng.chance(0.5) { return rng.next() }
  offset = Int.wrap(rng.next()) >> rng.below(64)
  (u64(rng.below(8)) << 61) +% u64.wrap(offset)
}

// A vector of any size up to 2^62. Many are close to an axis or a diagonal, or just past a power
// of two, where the registers are least full.
pub fn coordinates(edit rng: random.Rng) -> (Int, Int) {
  size = 1 << rng.below(62)
  long = if rng.chance(0.3) { size } else { size + rng.below(size) }
  gap = rng.below(long + 1) >> if rng.chance(0.5) { 0 } else { rng.below(62) }
  short = if rng.chance(0.5) { gap } else { long - gap }
  (x, y) = if rng.chance(0.5) { (long, short) } else { (short, long) }
  (if rng.chance(0.5) { x } else { -x }, if rng.chance(0.5) { y } else { -y })
}

// A positive length of any size. Many are a power of two, or just short of one.
pub fn length(edit rng: random.Rng) -> Int {
  size = 1 << if rng.chance(0.2) { 62 } else { rng.below(63) }
  size + up_to(size - 1, edit rng)
}

// Two positive lengths, the longer first. Many are nearly equal, or very unequal.
pub fn two_sides(edit rng: random.Rng) -> (Int, Int) {
  longer = length(edit rng)
  (longer, 1 + up_to(longer - 1, edit rng))
}

// A number from zero to the limit. Many are on one of those ends, or close to it at some scale.
pub fn up_to(limit: Int, edit rng: random.Rng) -> Int {
  shift = if rng.chance(0.4) { 0 } else { rng.below(limit.bit_width() + 1) }
  gap = Int(rng.next() % (u64(limit) + 1)) >> shift
  if rng.chance(0.5) { gap } else { limit - gap }
}

pub const extremes = [Int.min_value(), Int.min_value() + 1, -1, 0, 1, 1 << 62, Int.max_value()]
