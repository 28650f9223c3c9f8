// Why the angles of a triangle are as promised. Each is the arccosine of a ratio, so from 3 bits up
// that's all in arccosines.stet.
import ../angle { Angle, quarter_turn }
import ../cordic { Cordic }
import ../wide { difference_of_squares, product }
import ./arccosines
import ./plane { abs, squares_keep_order }
import ./promises { is_good_triangle_angle }
import ./truth { on_circle, swapped }

pub proof fn of_any_ratio(trig: Cordic, side: i128, hypotenuse: i128) {
  require hypotenuse > 0, abs(side) <= hypotenuse

  spec (acos, target) = (trig.wide_acos(side, hypotenuse), on_circle(side, hypotenuse))
  spec asin = quarter_turn.minus(acos)

  claim is_good_triangle_angle(acos, target, trig.plan.bits)
  claim is_good_triangle_angle(asin, swapped(target), trig.plan.bits)

  arccosines.what_wide_acos_does(trig, side, hypotenuse)
  if trig.plan.bits >= 3 {
    arccosines.answer_is_good(trig, side, hypotenuse, acos, asin)
  } else {
    // The answer is an axis, and the target only has to be on its side of the origin.
    arccosines.coarse_answers(trig, abs(side), hypotenuse)
  }
}

// The law of cosines gives a true ratio, and the package works it out exactly.
pub proof fn what_corner_does(trig: Cordic, a: Int, b: Int, c: Int) {
  require a > 0, b > 0, abs(a - b) <= c <= a + b

  spec (side, hypotenuse) = (a * a + b * b - c * c, 2 * a * b)

  claim 0 < hypotenuse < 1 << 127 and abs(side) <= hypotenuse
  claim trig.corner(a, b, c) == trig.wide_acos(side, hypotenuse)

  squares_keep_order(a - b, c)  // The cosine is at most 1,
  squares_keep_order(c, a + b)  // and at least -1.
  prove 2 * product(u64(max(a, b)), min(a, b)) == hypotenuse
  prove difference_of_squares(c, abs(a - b)) == hypotenuse - side
}
