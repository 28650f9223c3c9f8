// One relation, `aims`, for an angle that's close to a point's bearing, and its laws.
import ../angle { Angle }
import ../octant { Octant }
import ./plane { Point, abs, on_axis, scale_cancels, squares_keep_order }
import ./promises { is_good_bearing_or_inverse, ticks }
import ./quarters { only_right_angles, quarter_turned, unfolded }
import ./table { estimated, right_angle, tick_arc }
import ./truth { fine, length, root, sine, turned }
import ./turns { chain, go_back, keeps_length, loosen, turns }
import ./steps
import ./scaling

// The next whole number above a point's length.
pub spec fn bulk(p: Point) -> Int {
  claim result >= 1

  root(p.length_squared()) + 1
}

// Whether turning p back by this angle brings it close to the positive x axis, at `along`. The
// error is a share of its length, with 120 fraction bits.
pub spec fn aims(p: Point, angle: Int, along: Int, share: Int) -> Bool {
  opaque

  along >= 0 and turns(p.scaled(fine), -angle, on_axis(along), bulk(p) * share)
}

pub proof fn bulk_of_scaled(p: Point, factor: Int) {
  require factor > 0

  spec size = bulk(p.scaled(factor))

  claim length(p) * factor <= size * fine and (size - 1) * fine <= (length(p) + 1) * factor

  (exact, long) = (length(p), p.scaled(fine).length_squared())
  mul_monotonic(exact * exact, long, factor * factor)
  mul_monotonic(long, (exact + 1) * (exact + 1), factor * factor)
  squares_keep_order(exact * factor, size * fine)
  squares_keep_order((size - 1) * fine, (exact + 1) * factor)
}

pub proof fn aim_of(p: Point, angle: Int, along: Int, error: Int, share: Int) {
  require along >= 0, turns(p.scaled(fine), -angle, on_axis(along), error)
  require error <= bulk(p) * share

  claim aims(p, angle, along, share)

  loosen(p.scaled(fine), -angle, on_axis(along), error, bulk(p) * share)
}

pub proof fn aim_along_axis(p: Point, share: Int) {
  require p.x >= 0, abs(p.y) * fine <= bulk(p) * share

  claim aims(p, 0, p.x * fine, share)

  aim_of(p, 0, p.x * fine, abs(p.y) * fine, share)
}

// Rounding an angle adds the arc that it's moved by.
pub proof fn aim_nearby(p: Point, angle: Int, along: Int, share: Int, moved: Int, most: Int) {
  require aims(p, angle, along, share), abs(moved - angle) <= most

  claim aims(p, moved, along, share + most * tick_arc)

  steps.small_turn(p, bulk(p), angle - moved, most)
  (from, arc) = (p.scaled(fine), bulk(p) * most * tick_arc)
  chain(from, angle - moved, from, -angle, on_axis(along), arc, bulk(p) * share)
}

// A point and its angle can go through the same mirror, which is at `quarters` eighths of a turn.
pub proof fn aim_in_mirror(p: Point, angle: Int, along: Int, share: Int, quarters: Int) {
  require aims(p, angle, along, share), 0 <= quarters <= 4

  spec image = quarter_turned(p.mirrored(), quarters)

  claim aims(image, quarters * right_angle - angle, along, share + 8)

  (size, middle) = (bulk(p), p.mirrored().scaled(fine))
  turns.mirror(p.scaled(fine), -angle, on_axis(along), size * share)
  only_right_angles(p.mirrored(), size, quarters)
  go_back(middle, quarters * right_angle, image.scaled(fine), 8 * size)
  chain(
    image.scaled(fine),
    -quarters * right_angle,
    middle,
    angle,
    on_axis(along),
    8 * size,
    size * share,
  )
}

pub proof fn aim_more_loosely(p: Point, angle: Int, along: Int, share: Int, larger: Int) {
  require aims(p, angle, along, share), share <= larger

  claim aims(p, angle, along, larger)

  aim_of(p, angle, along, bulk(p) * share, larger)
}

pub spec fn unfolded_point(p: Point, mirrors: Octant) -> Point {
  (across, up) = if mirrors.swaps { (p.y, p.x) } else { (p.x, p.y) }
  Point {
    x: if mirrors.flips_x { -across } else { across },
    y: if mirrors.flips_y { -up } else { up },
  }
}

pub proof fn aim_unfolded(p: Point, angle: Int, along: Int, share: Int, mirrors: Octant) {
  require aims(p, angle, along, share)

  claim aims(unfolded_point(p, mirrors), unfolded(angle, mirrors), along, share + 24)

  swapped = Octant { ..mirrors, flips_x: false, flips_y: false }
  flipped = Octant { ..mirrors, flips_y: false }
  if mirrors.swaps {
    aim_in_mirror(p, angle, along, share, 1)
  } else {
    aim_more_loosely(p, angle, along, share, share + 8)
  }

  (in_quarter, quarter_angle) = (unfolded_point(p, swapped), unfolded(angle, swapped))
  if mirrors.flips_x {
    aim_in_mirror(in_quarter, quarter_angle, along, share + 8, 2)
  } else {
    aim_more_loosely(in_quarter, quarter_angle, along, share + 8, share + 16)
  }

  (in_half, half_angle) = (unfolded_point(p, flipped), unfolded(angle, flipped))
  if mirrors.flips_y {
    aim_in_mirror(in_half, half_angle, along, share + 16, 4)
  } else {
    aim_more_loosely(in_half, half_angle, along, share + 16, share + 24)
  }
}

// A share that's sure to be a good bearing. It's a little under the sine of the angle's last bit.
pub spec fn tolerance(bits: Int) -> Int {
  require 1 <= bits <= 52

  if bits <= 2 { return fine / 1000 * 997 }
  (tick_arc << (66 - bits)) / 1000 * if bits == 3 { 898 } else { 970 }
}

// Whether an Angle is this many ticks, give or take a whole turn.
pub spec fn is_same_angle(found: Angle, angle: Int) -> Bool {
  gap = ticks(found) - angle
  gap == 0 or abs(gap) == 4 * right_angle
}

pub proof fn tolerance_is_under_the_sine(bits: Int) {
  require 1 <= bits <= 52

  claim 1 << 70 <= tolerance(bits) <= fine / 1000 * 999
  claim 1000 * tolerance(bits) <= 998 * sine(1 << (66 - max(bits, 2)))

  prove every each in 1..53 {
    1000 * tolerance(each) <= 998 * (estimated(1 << (66 - max(each, 2))).y - 3)
  }

  table.is_near_estimate(1 << (66 - max(bits, 2)))
}

proof fn aim_wraps(v: Point, factor: Int, found: Angle, angle: Int, along: Int, share: Int) {
  require aims(v.scaled(factor), angle, along, share), is_same_angle(found, angle)

  spec (from, size) = (v.scaled(fine).scaled(factor), bulk(v.scaled(factor)))

  claim along >= 0 and turns(from, -ticks(found), on_axis(along), size * (share + 8))

  p = v.scaled(factor)
  quarters.wrap(p, size, -angle, on_axis(along), size * share, -ticks(found))
  prove p.scaled(fine) == from
}

// This is the way back from `aims` to the promise. The point was scaled up by `factor`.
pub proof fn aim_is_good(v: Point, factor: Int, found: Angle, angle: Int, along: Int, bits: Int) {
  require 1 <= bits <= 52, factor > 0, length(v) >= fine, bulk(v.scaled(factor)) >= 1 << 60
  require aims(v.scaled(factor), angle, along, tolerance(bits) + 100), is_same_angle(found, angle)

  claim is_good_bearing_or_inverse(found, v, bits)

  (p, share) = (v.scaled(factor), tolerance(bits) + 100)
  aim_wraps(v, factor, found, angle, along, share)
  (error, left) = (bulk(p) * (share + 8), turned(v, -ticks(found)))
  turns.is_near_scaled_truth(v, factor, -ticks(found), on_axis(along), error)

  tolerance_is_under_the_sine(bits)
  bulk_of_scaled(v, factor)
  error_is_a_share(bulk(p), length(v), factor, tolerance(bits))
  is_ahead(v, factor, -ticks(found), along, error + 2 * factor)
  is_beside(abs(left.y), length(v), factor, tolerance(bits), sine(1 << (66 - max(bits, 2))))
}

proof fn error_is_a_share(size: Int, exact: Int, factor: Int, share: Int) {
  require factor > 0, exact >= fine, size >= 1 << 60, 1 << 70 <= share <= fine / 1000 * 999
  require (size - 1) * fine <= (exact + 1) * factor

  spec error = size * (share + 108) + 2 * factor

  claim 10_000 * error * fine <= 10_001 * exact * factor * share
  claim error + 3 * factor <= exact * factor
}

// A point that's nearer to the positive x axis than to the origin has a positive x.
proof fn is_ahead(v: Point, factor: Int, angle: Int, along: Int, error: Int) {
  require factor > 0, along >= 0, error + 3 * factor <= length(v) * factor
  require on_axis(along).minus(turned(v, angle).scaled(factor)).is_within(error)

  claim turned(v, angle).x > 0

  left = turned(v, angle)
  if left.x <= 0 {
    prove left.scaled(factor).is_within(error)
    scale_cancels(left, length(v) - 3, factor)
    turns.truth_is_near(v, angle)
    go_back(v.scaled(fine), angle, left, 2)
    keeps_length(left, -angle, v.scaled(fine), 2, length(v) - 3)
  }
}

proof fn is_beside(rise: Int, exact: Int, factor: Int, share: Int, limit: Int) {
  require factor > 0, exact >= 0, share >= 0, 1000 * share <= 998 * limit
  require 10_000 * rise * factor * fine <= 10_001 * exact * factor * share

  claim 1000 * rise * fine <= 999 * exact * limit
}
