// Times the calls that solve triangles. Longer sides take more additions, so it tries two sizes.
import cordic { Angle, Cordic }
import random
import extra/timing

const input_count = 50_000

// Two sides of up to this length, the longer first, and a third that makes a triangle with them.
fn random_triangles(longest: Int, edit rng: random.Rng) -> List<(Int, Int, Int)> {
  List.filled_by(input_count, _ => {
    a = rng.between(1, longest)
    b = rng.between(1, a)
    (a, b, a - rng.below(b))
  })
}

fn time_triangles(trig: Cordic, longest: Int, edit rng: random.Rng) {
  sides = random_triangles(longest, edit rng)
  wedges = timing.inputs(sides.map(((a, b, _)) => (a, b, Angle { units: rng.next() })))
  triangles = timing.inputs(sides)
  report = timing.run((edit bench) => {
    bench.time("asin_ratio", triangles, ((a, b, _)) => trig.asin_ratio(b, a))
    bench.time("acos_ratio", triangles, ((a, b, _)) => trig.acos_ratio(b, a))
    bench.time("remaining_side", triangles, ((a, b, _)) => trig.remaining_side(b, a))
    bench.time("corner", triangles, ((a, b, c)) => trig.corner(a, b, c))
    bench.time("opposite_side", wedges, ((a, b, corner)) => trig.opposite_side(a, b, corner))
  })

  Console.print("{trig.bits()} good bits, sides up to {longest}\n{report.text()}")
}

fn main() {
  var rng = random.new(1)
  for bits in [16, 32, cordic.max_bits] {
    for longest in [1_000_000, 1 << 62] { time_triangles(Cordic.new(bits), longest, edit rng) }
  }
}
