// A robot arm with two joints reaches for some targets, with no floating point. Lengths are in
// micrometers.
import cordic { Angle, Cordic, Polar, Vector }

const trig: Cordic = Cordic.new(24)
const link_length = 200_000

// The shoulder is measured from the x axis, and the elbow from straight.
data Pose { shoulder: Angle, elbow: Angle }

// The two links and the line to the target make a triangle with two equal sides. Returns none if
// the target is too far away for that.
fn pose_for(target: Vector) -> Pose? {
  line = trig.to_polar(target)
  if line.length > 2 * link_length { return none }
  spread = trig.acos(line.length * trig.one() / (2 * link_length))
  Pose { shoulder: line.angle.minus(spread), elbow: spread.plus(spread) }
}

fn hand_position(pose: Pose) -> Vector {
  upper = trig.from_polar(Polar { length: link_length, angle: pose.shoulder })
  lower = trig.from_polar(Polar { length: link_length, angle: pose.shoulder.plus(pose.elbow) })
  Vector { x: upper.x + lower.x, y: upper.y + lower.y }
}

fn main() {
  Console.print(
    "{trig.bits()} good bits take {trig.steps()} steps and {trig.guard_bits()} guard bits"
  )
  for (x, y) in [(200_000, 200_000), (-120_000, 50_000), (0, -400_000), (300_000, 300_000)] {
    pose = pose_for(Vector { x, y }) else {
      Console.print("({x}, {y}) is out of reach")
      continue
    }

    (shoulder, elbow) = (pose.shoulder.to_signed_count(360), pose.elbow.to_count(360))
    hand = hand_position(pose)
    Console.print("({x}, {y}): shoulder {shoulder}°, elbow {elbow}°, hand at ({hand.x}, {hand.y})")
  }
}
