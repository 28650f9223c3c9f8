// Points with whole coordinates of any size, which multiply as complex numbers do. Multiplying two
// points multiplies their lengths and adds their angles.

pub spec data Point { x: Int, y: Int }

// Unlike `n.abs()`, this takes a number of any size.
pub spec fn abs(n: Int) -> Int { max(n, -n) }

pub spec fn on_axis(x: Int) -> Point { Point { x, y: 0 } }

pub spec fn Point.plus(self, other: Point) -> Point { Point { x: @x + other.x, y: @y + other.y } }
pub spec fn Point.minus(self, other: Point) -> Point { Point { x: @x - other.x, y: @y - other.y } }
pub spec fn Point.scaled(self, factor: Int) -> Point { Point { x: @x * factor, y: @y * factor } }
pub spec fn Point.mirrored(self) -> Point { Point { x: @x, y: -@y } }

pub spec fn Point.times(self, other: Point) -> Point {
  Point { x: @x * other.x - @y * other.y, y: @x * other.y + @y * other.x }
}

pub spec fn Point.power(self, n: Int) -> Point {
  decreases n

  if n <= 0 { on_axis(1) } else { @power(n - 1).times(self) }
}

pub spec fn Point.length_squared(self) -> Int { @x * @x + @y * @y }

// Whether the point's length is at most `limit`.
pub spec fn Point.is_within(self, limit: Int) -> Bool {
  opaque

  limit >= 0 and @length_squared() <= limit * limit
}

pub proof fn powers_multiply(p: Point, m: Int, n: Int) {
  require m >= 0, n >= 0
  decreases n

  claim p.power(m + n) == p.power(m).times(p.power(n))

  if n > 0 { powers_multiply(p, m, n - 1) }
}

pub proof fn lengths_multiply(p: Point, q: Point) {
  claim p.times(q).length_squared() == p.length_squared() * q.length_squared()
}

pub proof fn squares_keep_order(n: Int, limit: Int) {
  require limit >= 0

  claim (n * n <= limit * limit) == (-limit <= n <= limit)
}

pub proof fn coordinates_are_within(p: Point, limit: Int) {
  require p.is_within(limit)

  claim -limit <= p.x <= limit and -limit <= p.y <= limit
}

// A square's corner is less than 1.415 times as far as its side.
pub proof fn square_is_within(p: Point, side: Int, limit: Int) {
  require -side <= p.x <= side, -side <= p.y <= side, 1415 * side <= 1000 * limit

  claim p.is_within(limit)
}

pub proof fn axis_is_within(n: Int, limit: Int) {
  require -limit <= n <= limit

  claim on_axis(n).is_within(limit) and Point { x: 0, y: n }.is_within(limit)
}

pub proof fn limit_grows(p: Point, limit: Int, larger: Int) {
  require p.is_within(limit), limit <= larger

  claim p.is_within(larger)
}

pub proof fn product_is_within(p: Point, q: Point, p_limit: Int, q_limit: Int) {
  require p.is_within(p_limit), q.is_within(q_limit)

  claim p.times(q).is_within(p_limit * q_limit)

  lengths_multiply(p, q)
}

// The triangle inequality.
pub proof fn sum_is_within(p: Point, q: Point, p_limit: Int, q_limit: Int) {
  require p.is_within(p_limit), q.is_within(q_limit)

  claim p.plus(q).is_within(p_limit + q_limit)

  product_is_within(p, q.mirrored(), p_limit, q_limit)
  coordinates_are_within(p.times(q.mirrored()), p_limit * q_limit)
}

pub proof fn scale_cancels(p: Point, limit: Int, factor: Int) {
  require factor > 0

  claim p.scaled(factor).is_within(limit * factor) == p.is_within(limit)
}
