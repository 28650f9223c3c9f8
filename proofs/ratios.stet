// Why the angles of a triangle are as promised. Each is the arccosine of a ratio.
import ../cordic { Cordic }
import ../wide { difference_of_squares, product }
import ./plane { abs, squares_keep_order }

// The law of cosines gives a true ratio, and the package works it out exactly.
pub proof fn what_corner_does(trig: Cordic, a: Int, b: Int, c: Int) {
  require a > 0, b > 0, abs(a - b) <= c <= a + b

  spec (side, hypotenuse) = (a * a + b * b - c * c, 2 * a * b)

  claim 0 < hypotenuse < 1 << 127 and abs(side) <= hypotenuse
  claim trig.corner(a, b, c) == trig.wide_acos(side, hypotenuse)

  squares_keep_order(a - b, c)
  squares_keep_order(c, a + b)
  prove 2 * product(u64(max(a, b)), min(a, b)) == hypotenuse
  prove difference_of_squares(c, abs(a - b)) == hypotenuse - side
}
