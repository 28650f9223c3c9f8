// Why turned vectors are exactly symmetric, and why a wave stays within its amplitude.
import ../angle { Angle, nearest_quarter, quarter_turn }
import ../octant { fold_vector }
import ../plan { Plan }
import ../vector { Vector }
import ./aims { unfolded_point }
import ./descent
import ./images { extent, reverses }
import ./plane { Point, abs }
import ./promises { point }
import ./quarters { quarter_turned }
import ./rotated { answer, around, evenly, in_registers, start_for }
import ./scaling { Zoom, zoom_for }
import ./truth { swapped }

proof fn two_ways_are_images(plan: Plan, start: Point, units: Int) {
  require units != 0

  spec (ahead, behind) = (evenly(plan, start, units), evenly(plan, start, -units))

  claim if start.y == 0 { behind == ahead.mirrored() }
  claim if start.y == start.x { behind == swapped(ahead) }
  claim if (start.y == 0 or start.y == start.x) and units == -(1 << 61) {
    behind == quarter_turned(ahead, 1)
  }
}

proof fn opposite_angles_are_images(plan: Plan, start: Point, angle: Angle) {
  require nearest_quarter(angle).1 != 0

  spec (ahead, behind) = (around(plan, start, angle), around(plan, start, angle.negated()))

  claim if start.y == 0 { behind == ahead.mirrored() }
  claim if start.y == start.x { behind == swapped(ahead) }

  (quarters, rest) = nearest_quarter(angle)
  prove nearest_quarter(angle.negated())
    == if rest == -(1 << 61) { ((5 - quarters) % 4, rest) } else { ((4 - quarters) % 4, -rest) }
  two_ways_are_images(plan, start, rest)
}

// The answer for a vector's image in the first eighth, which all of its images share.
spec fn folded_answer(plan: Plan, vector: Vector, angle: Angle) -> Point {
  opaque

  zoom_for(plan, vector).unloaded(around(plan, start_for(plan, vector), angle))
}

proof fn images_share_an_answer(plan: Plan, vector: Vector, image: Vector, angle: Angle) {
  require descent.folded(image) == descent.folded(vector)

  claim folded_answer(plan, image, angle) == folded_answer(plan, vector, angle)

  prove zoom_for(plan, image) == zoom_for(plan, vector)
}

proof fn mirrors_give_the_rest(plan: Plan, vector: Vector, angle: Angle) {
  require nearest_quarter(angle).1 != 0

  spec ahead = folded_answer(plan, vector, angle)
  spec behind = folded_answer(plan, vector, angle.negated())
  spec (v, mirrors) = (descent.folded(vector), fold_vector(vector).mirrors)

  claim answer(plan, vector, angle)
    == unfolded_point(if reverses(mirrors) { behind } else { ahead }, mirrors)

  // So it doesn't matter which side of a mirror a vector that's on it is taken to be.
  claim if v.y == 0 { behind == ahead.mirrored() }
  claim if v.y == v.x { behind == swapped(ahead) }

  (zoom, start) = (zoom_for(plan, vector), start_for(plan, vector))
  opposite_angles_are_images(plan, start, angle)
  end = around(plan, start, mirrors.fold_turn(angle))
  scaling.signs_are_alike(zoom, end.x)
  scaling.signs_are_alike(zoom, end.y)
}

pub proof fn answer_is_mirrored(plan: Plan, vector: Vector, image: Vector, angle: Angle) {
  require point(image) == point(vector).mirrored()

  claim answer(plan, image, angle.negated()) == answer(plan, vector, angle).mirrored()

  if nearest_quarter(angle).1 != 0 {
    images_share_an_answer(plan, vector, image, angle)  // Only their mirrors differ.
    images_share_an_answer(plan, vector, image, angle.negated())
    mirrors_give_the_rest(plan, vector, angle)
    mirrors_give_the_rest(plan, image, angle.negated())
  }
}

pub proof fn answer_follows_the_vector(plan: Plan, vector: Vector, image: Vector, angle: Angle) {
  require point(image) == quarter_turned(point(vector), 1)

  claim answer(plan, image, angle) == quarter_turned(answer(plan, vector, angle), 1)

  if nearest_quarter(angle).1 != 0 {
    images_share_an_answer(plan, vector, image, angle)
    images_share_an_answer(plan, vector, image, angle.negated())
    mirrors_give_the_rest(plan, vector, angle)
    mirrors_give_the_rest(plan, image, angle)
  }
}

proof fn around_follows_the_angle(plan: Plan, start: Point, angle: Angle, further: Angle) {
  require further == angle.plus(quarter_turn)

  claim around(plan, start, further) == quarter_turned(around(plan, start, angle), 1)
}

pub proof fn answer_follows_the_angle(plan: Plan, vector: Vector, angle: Angle) {
  spec further = angle.plus(quarter_turn)

  claim answer(plan, vector, further) == quarter_turned(answer(plan, vector, angle), 1)

  (quarters, rest) = nearest_quarter(angle)
  prove nearest_quarter(further) == ((quarters + 1) % 4, rest)
  (start, mirrors) = (start_for(plan, vector), fold_vector(vector).mirrors)
  end = in_registers(plan, start, mirrors, angle)
  prove in_registers(plan, start, mirrors, further) == quarter_turned(end, 1) by {
    around_follows_the_angle(plan, start, angle, further)
    around_follows_the_angle(plan, start, further.negated(), angle.negated())
  }

  scaling.signs_are_alike(zoom_for(plan, vector), end.y)
}

// Loading never rounds up, so what's within the loaded length is unloaded within the real one.
proof fn unloading_stays_within(zoom: Zoom, n: Int, length: Int) {
  require length >= 0, abs(n) <= zoom.load(length)

  claim abs(zoom.unload(n)) <= length

  prove zoom.load(length) * zoom.down() <= length * zoom.up() by { cases zoom.width }

  scaling.unload_rounds(zoom, n)
}

pub proof fn answer_is_within_amplitude(plan: Plan, vector: Vector, angle: Angle) {
  require vector.y == 0

  claim extent(answer(plan, vector, angle)) <= abs(vector.x)

  (zoom, start) = (zoom_for(plan, vector), start_for(plan, vector))
  mirrors = fold_vector(vector).mirrors
  (turn, end) = (mirrors.fold_turn(angle), in_registers(plan, start, mirrors, angle))
  prove extent(evenly(plan, start, nearest_quarter(turn).1)) <= start.x
  prove extent(around(plan, start, turn)) <= start.x
  unloading_stays_within(zoom, end.x, abs(vector.x))
  unloading_stays_within(zoom, end.y, abs(vector.x))
}
