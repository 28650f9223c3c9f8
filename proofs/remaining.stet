// Why a right triangle's remaining side is as promised. Its square is exact, so the only errors are
// the root's low bits and the rounding.
import ../cordic { Cordic }
import ../plan { Bits }
import ../root as code_roots { leading_root, rounded_root }
import ../wide { difference_of_squares, headroom }
import ./arccosines
import ./plane { abs, squares_keep_order }
import ./promises { is_good_coordinate }
import ./scaling
import ./truth { fine, on_circle, root }

// Whether `found` comes from a root that was scaled by `up` to fill a register, where it came out
// as `large`, which is low by less than `step`.
spec fn is_rounded_root(found: Int, square: Int, up: Int, large: Int, step: Int) -> Bool {
  up > 0
    and large >= 0
    and step > 0
    and square * up * up >= 1 << 124
    and large * large <= square * up * up < (large + step) * (large + step)
    and 2 * abs(found * up - large) <= up
}

proof fn root_is_good(found: Int, square: Int, up: Int, large: Int, bits: Bits) {
  require is_rounded_root(found, square, up, large, 1 << (61 - bits)), square > 0, up <= 1 << 62

  spec exact = root(square * fine * fine)

  claim is_good_coordinate(found, exact, exact, bits)

  step = 1 << (61 - bits)
  mul_monotonic(square * fine * fine, (exact + 1) * (exact + 1), up * up)
  squares_keep_order(large * fine, (exact + 1) * up)
  squares_keep_order(exact * up, (large + step) * fine)

  beyond_half = abs(found * fine - exact) - fine / 2
  prove beyond_half * up <= step * fine
  step_is_a_share(beyond_half, exact, up, bits)
}

proof fn step_is_a_share(error: Int, exact: Int, up: Int, bits: Bits) {
  require 0 < up <= 1 << 62, error * up <= fine << (61 - bits), exact * up >= (fine << 62) - up

  claim (1000 * error) << bits <= 999 * exact

  prove ((1000 * error) << bits) * up <= 999 * exact * up
}

proof fn root_is_within(found: Int, square: Int, up: Int, large: Int, step: Int, limit: Int) {
  require is_rounded_root(found, square, up, large, step), limit >= 0, square <= limit * limit

  claim 0 <= found <= limit

  squares_keep_order(large, limit * up)
}

proof fn of_any_square(square: i128, limit: Int, bits: Bits) {
  require 0 < square < 1 << 126, limit >= 0, square <= limit * limit

  spec (found, exact) = (rounded_root(square, bits), root(square * fine * fine))

  claim is_good_coordinate(found, exact, exact, bits) and 0 <= found <= limit

  zeros = (headroom(square) - 1) >> 1
  code_roots.even_shift_fits(square, zeros)
  (up, step) = (1 << zeros, 1 << (61 - bits))
  large = leading_root(square << (2 * zeros), bits) << (61 - bits)
  shift_of_sum(61 - bits, 61 - bits)
  if zeros > 0 { scaling.nearest_is_within_half(large, zeros) }
  prove 2 * abs(found * up - large) <= up
  root_is_good(found, square, up, large, bits)
  root_is_within(found, square, up, large, step, limit)
}

pub proof fn of_any_side(trig: Cordic, side: Int, hypotenuse: Int) {
  require hypotenuse > 0, abs(side) <= hypotenuse

  spec (found, exact) = (trig.remaining_side(side, hypotenuse), on_circle(side, hypotenuse).y)

  claim is_good_coordinate(found, exact, exact, trig.bits()) and 0 <= found <= hypotenuse

  if 0 < abs(side) < hypotenuse {
    square = difference_of_squares(hypotenuse, abs(side))
    prove square == hypotenuse * hypotenuse - side * side
    of_any_square(square, hypotenuse, trig.plan.bits)
  } else {
    arccosines.height_is_exact_at_the_ends(side, hypotenuse)
  }
}
