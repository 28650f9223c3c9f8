// True turns have the same mirrors as the package's, so a good answer's image is good too.
import ../octant { Octant }
import ./aims { unfolded_point }
import ./plane { Point, abs, on_axis }
import ./quarters { add_right_angles, quarter_turned }
import ./table { right_angle }
import ./truth { fine, swapped, turned }
import ./turns { is_near_truth, truth_is_near }

// Whether each coordinate is within `error` of where this angle really takes v. The error has 120
// fraction bits.
pub spec fn is_near(found: Point, v: Point, ticks: Int, error: Int) -> Bool {
  opaque

  distance(found.scaled(fine), turned(v, ticks)) <= error
}

spec fn distance(p: Point, q: Point) -> Int { extent(p.minus(q)) }

pub spec fn extent(p: Point) -> Int { max(abs(p.x), abs(p.y)) }

// More than adding right angles can cost, and next to nothing beside a register's last bit.
pub const speck = i128(1) << 68

pub proof fn truth_is_mirrored(v: Point, ticks: Int) {
  claim distance(turned(v.mirrored(), -ticks), turned(v, ticks).mirrored()) <= 2

  truth_is_near(v, ticks)
  turns.mirror(v.scaled(fine), ticks, turned(v, ticks), 2)
  is_near_truth(v.mirrored(), -ticks, turned(v, ticks).mirrored(), 2)
}

proof fn truth_follows_the_vector(v: Point, ticks: Int, count: Int) {
  spec image = quarter_turned(turned(v, ticks), count)

  claim distance(turned(quarter_turned(v, count), ticks), image) <= 2

  truth_is_near(v, ticks)
  is_near_truth(quarter_turned(v, count), ticks, image, 2)
}

pub proof fn truth_follows_the_angle(v: Point, ticks: Int, count: Int) {
  require extent(v) <= 1 << 61, 0 <= count <= 4

  spec image = quarter_turned(turned(v, ticks), count)

  claim distance(turned(v, ticks + count * right_angle), image) <= speck

  truth_is_near(v, ticks)
  plane.square_is_within(v, 1 << 61, 1 << 62)
  add_right_angles(v, 1 << 62, ticks, turned(v, ticks), 2, count)
  is_near_truth(v, ticks + count * right_angle, image, 2 + (8 << 62))
}

pub proof fn truth_is_swapped(v: Point, ticks: Int) {
  claim distance(turned(swapped(v), -ticks), swapped(turned(v, ticks))) <= 4

  truth_is_mirrored(v, ticks)                        // A swap is a mirror,
  truth_follows_the_vector(v.mirrored(), -ticks, 1)  // and then a quarter turn.
}

pub proof fn truth_is_within_amplitude(length: Int, ticks: Int) {
  require length >= 0

  claim extent(turned(on_axis(length), ticks)) <= length * fine + 2

  end = turned(on_axis(length), ticks)
  truth_is_near(on_axis(length), ticks)
  turns.keeps_length(on_axis(length * fine), ticks, end, 2, length * fine)
  plane.coordinates_are_within(end, length * fine + 2)
}

pub proof fn near_after_quarters(found: Point, v: Point, ticks: Int, error: Int, count: Int) {
  require is_near(found, v, ticks, error), extent(v) <= 1 << 61, 0 <= count <= 4

  claim is_near(quarter_turned(found, count), v, ticks + count * right_angle, error + speck)

  truth_follows_the_angle(v, ticks, count)
}

// Whether there's an odd number of mirrors.
pub spec fn reverses(mirrors: Octant) -> Bool {
  (mirrors.flips_y != mirrors.flips_x) != mirrors.swaps
}

pub proof fn near_after_unfolding(found: Point, v: Point, ticks: Int, error: Int, mirrors: Octant) {
  require is_near(found, v, ticks, error)

  spec turn = if reverses(mirrors) { -ticks } else { ticks }

  claim is_near(unfolded_point(found, mirrors), unfolded_point(v, mirrors), turn, error + 4)

  // The mirrors come to at most one, and then the quarter turns that they move the x axis by.
  east = unfolded_point(on_axis(1), mirrors)
  count = if east.y == 0 { 1 - east.x } else { 2 - east.y }
  (image, start) = if reverses(mirrors) { (found.mirrored(), v.mirrored()) } else { (found, v) }
  prove unfolded_point(found, mirrors) == quarter_turned(image, count)
  prove unfolded_point(v, mirrors) == quarter_turned(start, count)
  prove is_near(image, start, turn, error + 2) by { truth_is_mirrored(v, ticks) }
  truth_follows_the_vector(start, turn, count)
}

pub proof fn unfolding_keeps_length(p: Point, size: Int, mirrors: Octant) {
  claim unfolded_point(p, mirrors).is_within(size) == p.is_within(size)
}
