// Which lengths make a triangle. That's decided exactly, so nothing here depends on an accuracy.
import ./vector { magnitude }

// No triangle has these lengths. They're in the order that they were given, and only a call that
// takes three has a third.
pub data InvalidTriangle { first: Int, second: Int, third: Int? = none }

InvalidTriangle is Shown {
  fn text(self) -> Text {
    third = @third else return "can't make that triangle from lengths of {@first} and {@second}"
    "can't make that triangle from lengths of {@first}, {@second} and {third}"
  }
}

// The side may be negative, as a coordinate may.
pub inline fn makes_right_triangle(side: Int, hypotenuse: Int) -> Bool {
  hypotenuse > 0 and magnitude(side) <= hypotenuse
}

// A triangle may be flat, and then its third side may be zero.
pub inline fn makes_triangle(a: Int, b: Int, opposite: Int) -> Bool {
  a > 0 and b > 0 and (a - b).abs() <= opposite and opposite - a <= b
}
