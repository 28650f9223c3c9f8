// Makes each of a calculator's calls, so that shifts_and_adds.sh can read their machine code.
import cordic { Angle, Cordic, OutOfRange, Overflow, Polar, UnsupportedAccuracy, Vector }

// Every answer goes into the result, so that the optimizer can't leave out a call.
export fn every_call(bits: Int, units: u64, x: Int, y: Int) -> u64
    fails OutOfRange | Overflow | UnsupportedAccuracy {
  (trig, angle, vector) = (Cordic.new(bits), Angle { units }, Vector { x, y })
  (both, polar) = (trig.sin_cos(angle), trig.to_polar(vector))
  (turned, placed) = (trig.rotate(vector, angle), trig.from_polar(Polar { length: x, angle }))
  sines = both.sin +% both.cos +% trig.sin(angle) +% trig.cos(angle)
  lengths = polar.length +% trig.length(vector) +% turned.x +% turned.y +% placed.x +% placed.y
  bearings = polar.angle.plus(trig.atan2(y, x)).plus(trig.atan(y))
  inverses = trig.asin(y).plus(trig.acos(x))
  u64.wrap(sines +% lengths) +% bearings.plus(inverses).units
}
