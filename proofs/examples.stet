// Known values, for the definitions that every proof of accuracy takes on trust. A slip in
// truth.stet or promises.stet could otherwise leave those proofs true, but about something else.
import ../angle { Angle }
import ./plane { Point, abs }
import ./promises {
  is_good_bearing_or_inverse, is_good_coordinate, is_good_sine, is_near_limit, ticks,
}
import ./promises { is_good_triangle_angle, is_good_saturated_sine }
import ./quarters
import ./table { is_near_estimate }
import ./truth { cosine, fine, length, on_circle, opposite_side, sine }
import ./turns

// The values are from mpmath. One angle is in the first eighth, and the other far beyond it.
pub proof fn true_sines_are_right() {
  spec near = ticks(Angle { units: 0x1234_5678_9abc_def0 })
  spec far = ticks(Angle { units: 0xb000_0000_0000_0001 })

  claim abs(sine(near) - 574340473887283540459242757534734816) <= 5
  claim abs(cosine(near) - 1198741041607116621529971702314651593) <= 5
  claim abs(sine(far) + 1228046539346682719610637131591235703) <= 5
  claim abs(cosine(far) + 508673531822740685212010415666933260) <= 5

  is_near_estimate(near)
  is_near_estimate(far)
}

pub proof fn three_four_five() {
  claim length(Point { x: -3, y: 4 }) == 5 * fine
  claim on_circle(-3, 5) == Point { x: -3 * fine, y: 4 * fine }
  claim abs(opposite_side(4, 3, 1 << 64) - 5 * fine) <= 50

  quarters.only_right_angles(Point { x: 3, y: 0 }, 3, 1)
  turns.is_near_truth(Point { x: 3, y: 0 }, 1 << 64, Point { x: 0, y: 3 * fine }, 24)
  end = truth.turned(Point { x: 3, y: 0 }, 1 << 64)
  is_near_five(Point { x: 4 * fine - end.x, y: -end.y })
}

proof fn is_near_five(p: Point) {
  require abs(p.x - 4 * fine) <= 24, abs(p.y + 3 * fine) <= 24

  spec size = truth.root(p.length_squared())

  claim abs(size - 5 * fine) <= 50

  plane.squares_keep_order(p.x, 4 * fine + 24)
  plane.squares_keep_order(4 * fine - 24, p.x)
  plane.squares_keep_order(p.y, 3 * fine + 24)
  plane.squares_keep_order(3 * fine - 24, -p.y)
}

// An answer that's off by the whole of the promised error is a bad one.
pub proof fn promises_are_no_looser_than_the_readme() {
  claim is_good_sine(32_768, fine / 2, 16)
  claim not is_good_sine(32_769, fine / 2, 16) and not is_good_sine(32_767, fine / 2, 16)

  // A length of 2^15 is allowed 1/2 + 1/2 at 16 bits.
  claim is_good_coordinate(7, 7 * fine, fine << 15, 16)
  claim not is_good_coordinate(8, 7 * fine, fine << 15, 16)
  claim not is_good_coordinate(6, 7 * fine, fine << 15, 16)

  claim is_near_limit(fine << 63, fine << 63, 16)
  claim not is_near_limit((Int.max_value() - (1 << 47)) * fine, fine << 63, 16)
  claim not is_near_limit((Int.min_value() + (1 << 47)) * fine, fine << 63, 16)
}

// So is a bearing that's off by its last bit, or by a half turn.
pub proof fn bearings_are_no_looser_than_the_readme() {
  spec east = Point { x: 1, y: 0 }

  claim not is_good_bearing_or_inverse(Angle { units: 1 << 48 }, east, 16)
  claim not is_good_bearing_or_inverse(Angle { units: 0xffff << 48 }, east, 16)
  claim not is_good_bearing_or_inverse(Angle { units: 1 << 63 }, east, 16)
  claim not is_good_triangle_angle(Angle { units: 1 << 62 }, east, 2)

  plane.squares_keep_order(length(east), fine)
  plane.squares_keep_order(length(east) + 1, fine)
  is_near_estimate(1 << 50)
  is_near_estimate(0xffff << 50)
  is_near_estimate(1 << 65)
}

// A saturated value may be off by a whole unit at a peak, but by no more, and nowhere else.
pub proof fn saturated_sines_are_no_looser_than_the_readme() {
  claim is_good_saturated_sine(32_767, fine, 15) and is_good_saturated_sine(-32_767, -fine, 15)
  claim not is_good_saturated_sine(32_766, fine, 15)
  claim not is_good_saturated_sine(32_767, -fine, 15)
  claim not is_good_saturated_sine(32_767, fine - (fine >> 14), 15)
  claim not is_good_saturated_sine(-32_767, (fine >> 14) - fine, 15)
  claim not is_good_saturated_sine(16_383, fine / 2, 15)
}
