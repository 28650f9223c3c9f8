// How `rotate` and `from_polar` turn a vector.

part of cordic

// Turns the vector's image in the first eighth, and takes the answer back out through the mirrors.
// The steps only have to cover what's left of the angle after its nearest quarter turn.
inline fn Cordic.turned_in_registers(self, vector: Vector, angle: Angle) -> Vector fails Overflow {
  loaded = @load(vector)
  (quarters, rest) = angles.nearest_quarter(loaded.folded.mirrors.fold_turn(angle))
  end = @turned_evenly(loaded.start(), rest).turned_by_quarters(quarters)
  (x, y) = loaded.folded.mirrors.unfold_point(end.x, end.y)
  Vector { x: loaded.scale.unload(x), y: loaded.scale.unload(y) }
}

// Turns a loaded vector in the first eighth by up to an eighth of a turn either way. One that lies
// on a mirror is its own image, so its two ways have to be each other's images. A whole eighth
// takes it to the next mirror, and it has to land exactly on that.
internal inline fn Cordic.turned_evenly(self, start: Vector, units: Int) -> Vector {
  proved require 0 <= start.y <= start.x < 1 << 61 and -(1 << 61) <= units <= 1 << 61

  claim result.x > Int.min_value() and result.y > Int.min_value()

  (is_on_axis, is_on_diagonal) = (start.y == 0, start.y == start.x)
  is_whole_eighth = units.abs() == eighth_turn.units
  turn = if is_on_axis or is_on_diagonal { units.abs() } else { units }
  (long_x, long_y) = rotations.turn_by(@plan, start.x, start.y, turn)
  var x = rotations.without_gain(@plan, long_x), y = rotations.without_gain(@plan, long_y)
  if is_on_axis {
    // No true coordinate is beyond the length, so this only ever takes away error.
    (x, y) = (x.clamp(-start.x, start.x), y.clamp(-start.x, start.x))
    if is_whole_eighth { y = x }
    if units < 0 { y = -y }
  } else if is_on_diagonal {
    if is_whole_eighth { x = 0 }
    if units < 0 { (x, y) = (y, x) }
  }

  Vector { x, y }
}
