// Why a count's angle is the same distance from zero whichever way it's counted.

// A count is never halfway between two angles, since per_turn would have to be a multiple of 2^65.
proof fn odd_factor_has_no_twos(half: Int, n: Int, multiple: Int, twos: Int) {
  require n > 0, 0 <= twos <= 65, (2 * half + 1) * n == multiple << twos
  decreases twos

  claim n >= 1 << twos

  if twos > 0 { odd_factor_has_no_twos(half, n / 2, multiple, twos - 1) }
}

// Whether `units` is as near as can be to count / per_turn of a turn.
pub spec fn is_nearest(units: Int, count: Int, per_turn: Int) -> Bool {
  -per_turn <= 2 * (units * per_turn - (count << 64)) <= per_turn
}

pub proof fn both_ways_make_a_turn(ahead: Int, behind: Int, count: Int, per_turn: Int) {
  require 0 < per_turn <= Int.max_value()
  require is_nearest(ahead, count, per_turn), is_nearest(behind, per_turn - count, per_turn)

  claim ahead + behind == 1 << 64

  gap = ahead * per_turn - (count << 64)
  if 2 * gap == per_turn { odd_factor_has_no_twos(ahead - 1, per_turn, count, 65) }
  if 2 * gap == -per_turn { odd_factor_has_no_twos(ahead, per_turn, count, 65) }
}
