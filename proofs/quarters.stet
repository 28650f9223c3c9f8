// Turning by whole right angles, which only swaps and negates coordinates.
import ../octant { Octant }
import ./plane { Point, abs, on_axis }
import ./table { right_angle, ticks_make_a_right_angle }
import ./truth { fine }
import ./turns { chain, multiply, turns }

pub spec fn quarter_turned(p: Point, quarters: Int) -> Point {
  match quarters.floor_mod(4) {
    0 => p
    1 => Point { x: -p.y, y: p.x }
    2 => Point { x: -p.x, y: -p.y }
    else => Point { x: p.y, y: -p.x }
  }
}

proof fn right_angles(quarters: Int) {
  decreases 2 * abs(quarters) + if quarters < 0 { 1 } else { 0 }

  spec (from, to) = (on_axis(fine), quarter_turned(on_axis(fine), quarters))

  claim turns(from, quarters * right_angle, to, 2 * abs(quarters))

  if quarters > 0 {
    done = quarters - 1
    right_angles(done)
    ticks_make_a_right_angle()
    multiply(from, right_angle, Point { x: 0, y: fine }, 2, quarter_turned(on_axis(1), done), 1)
    chain(from, done * right_angle, quarter_turned(from, done), right_angle, to, 2 * done, 2)
  }

  if quarters < 0 {
    right_angles(-quarters)
    turns.mirror(from, -quarters * right_angle, quarter_turned(from, -quarters), -2 * quarters)
  }
}

// Adding right angles to a turn moves its end by the same, and adds next to nothing to its error.
pub proof fn add_right_angles(p: Point, size: Int, ticks: Int, to: Point, error: Int, count: Int) {
  require p.is_within(size), turns(p.scaled(fine), ticks, to, error), -4 <= count <= 4

  spec end = quarter_turned(to, count)

  claim turns(p.scaled(fine), ticks + count * right_angle, end, error + 8 * size)

  (from, middle) = (p.scaled(fine), quarter_turned(p.scaled(fine), count))
  right_angles(count)
  axis_end = quarter_turned(on_axis(fine), count)
  multiply(on_axis(fine), count * right_angle, axis_end, 8, p, size)
  multiply(from, ticks, to, error, quarter_turned(on_axis(1), count), 1)
  prove axis_end.times(p) == middle and from.times(quarter_turned(on_axis(1), count)) == middle
  prove to.times(quarter_turned(on_axis(1), count)) == end
  chain(from, count * right_angle, middle, ticks, end, 8 * size, error)
}

pub proof fn wrap(p: Point, size: Int, ticks: Int, to: Point, error: Int, same: Int) {
  require p.is_within(size), turns(p.scaled(fine), ticks, to, error)
  require same == ticks or abs(same - ticks) == 4 * right_angle

  claim turns(p.scaled(fine), same, to, error + 8 * size)

  if same > ticks { add_right_angles(p, size, ticks, to, error, 4) }
  if same < ticks { add_right_angles(p, size, ticks, to, error, -4) }
}

pub proof fn only_right_angles(v: Point, size: Int, quarters: Int) {
  require v.is_within(size), 0 <= quarters <= 4

  spec to = quarter_turned(v, quarters).scaled(fine)

  claim turns(v.scaled(fine), quarters * right_angle, to, 8 * size)
  claim quarter_turned(v, quarters).is_within(size)

  add_right_angles(v, size, 0, v.scaled(fine), 0, quarters)
}

// Takes an angle in the first eighth back out through the package's mirrors.
pub spec fn unfolded(in_eighth: Int, mirrors: Octant) -> Int {
  in_quarter = if mirrors.swaps { right_angle - in_eighth } else { in_eighth }
  in_half = if mirrors.flips_x { 2 * right_angle - in_quarter } else { in_quarter }
  if mirrors.flips_y { 4 * right_angle - in_half } else { in_half }
}
