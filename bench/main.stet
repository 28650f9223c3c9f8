// Times each call at three accuracies, on more random inputs than a branch predictor can learn.
import cordic { Angle, Cordic, Vector }
import random
import extra/timing

const input_count = 50_000

fn main() {
  var rng = random.new(1)
  angles = timing.inputs(List.filled_by(input_count, _ => Angle { units: rng.next() }))
  vectors = timing.inputs(List.filled_by(input_count, _ => {
    Vector { x: rng.between(-1_000_000, 1_000_000), y: rng.between(-1_000_000, 1_000_000) }
  }))

  for bits in [16, 32, cordic.max_bits] {
    trig = Cordic.new(bits)
    sines = timing.inputs(List.filled_by(input_count, _ => rng.between(-trig.one(), trig.one())))
    report = timing.run((edit bench) => {
      bench.time("sin_cos", angles, angle => trig.sin_cos(angle))
      bench.time("sin_cos_saturated", angles, angle => trig.sin_cos_saturated(angle))
      bench.time("rotate", angles, angle => trig.rotate(Vector { x: 30_000, y: -7000 }, angle))
      bench.time("atan2", vectors, vector => trig.atan2(vector.y, vector.x))
      bench.time("length", vectors, vector => trig.length(vector))
      bench.time("to_polar", vectors, vector => trig.to_polar(vector))
      bench.time("asin", sines, sine => trig.asin(sine))
    })

    Console.print("{bits} good bits\n{report.text()}")
  }
}
