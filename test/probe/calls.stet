// Makes each call of a calculator or a Vector, for shifts_and_adds.sh to read the machine code of.
import cordic { Angle, Cordic, Polar, Vector }
import cordic { InvalidTriangle, OutOfRange, Overflow, UnsupportedAccuracy }
import /demo/main as demo

// Every answer goes into the result, so that the optimizer can't leave out a call.
export fn every_call(bits: Int, units: u64, x: Int, y: Int) -> u64
    fails InvalidTriangle | OutOfRange | Overflow | UnsupportedAccuracy {
  (trig, angle, vector) = (Cordic.new(bits), Angle { units }, Vector { x, y })
  (both, polar) = (trig.sin_cos(angle), trig.to_polar(vector))
  (turned, placed) = (trig.rotate(vector, angle), trig.from_polar(Polar { length: x, angle }))
  word = trig.sin_cos_saturated(angle)
  sines = both.sin +% both.cos +% trig.sin(angle) +% trig.cos(angle) +% word.sin +% word.cos
  lengths = polar.length +% trig.length(vector) +% turned.x +% turned.y +% placed.x +% placed.y
  bearings = polar.angle.plus(trig.atan2(y, x)).plus(trig.atan(y))
  inverses = trig.asin(y).plus(trig.acos(x))
  ratios = trig.asin_ratio(y, x).plus(trig.acos_ratio(polar.length, x))
  corner = trig.corner(x, y, polar.length)
  sides = trig.remaining_side(y, x) +% trig.opposite_side(x, y, angle)
  settings = trig.bits() +% trig.steps() +% trig.guard_bits() +% trig.one()
  quartered = vector.turned_by_quarters(Int.wrap(units))
  u64.wrap(sines +% lengths +% sides +% settings +% quartered.x +% quartered.y)
    +% bearings.plus(inverses).plus(ratios).plus(corner).units
}

// The demo's arm finds its pose without multiplying too.
export fn demo_pose(x: Int, y: Int) -> u64 fails InvalidTriangle {
  pose = demo.pose_for(Vector { x, y }) else return 0
  pose.shoulder.plus(pose.elbow).units
}
