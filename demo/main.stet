// A robot arm with two joints reaches for some targets, with no floating point. Lengths are in
// micrometers.
import cordic { Angle, Cordic, Polar, Vector, half_turn }

const trig: Cordic = Cordic.new(24)
const upper_link = 250_000
const lower_link = 150_000

// The shoulder is measured from the x axis, and the elbow from straight.
pub data Pose { shoulder: Angle, elbow: Angle }

// The two links and the line to the target make a triangle. Returns none if the target is too near
// or too far for that, or so far that its distance overflows.
pub fn pose_for(target: Vector) -> Pose? {
  line = trig.to_polar(target) catch _ { return none }
  at_elbow = trig.corner(upper_link, lower_link, line.length) catch _ { return none }
  at_shoulder = trig.corner(upper_link, line.length, lower_link)
  Pose { shoulder: line.angle.minus(at_shoulder), elbow: half_turn.minus(at_elbow) }
}

fn hand_position(pose: Pose) -> Vector {
  upper = trig.from_polar(Polar { length: upper_link, angle: pose.shoulder })
  lower = trig.from_polar(Polar { length: lower_link, angle: pose.shoulder.plus(pose.elbow) })
  Vector { x: upper.x + lower.x, y: upper.y + lower.y }
}

const targets = [
  (200_000, 200_000),
  (-120_000, 50_000),
  (0, -400_000),
  (100_002, 0),
  (300_000, 300_000),
  (60_000, -70_000),
]

fn main() {
  Console.print(
    "{trig.bits()} good bits take {trig.steps()} steps and {trig.guard_bits()} guard bits"
  )
  for (x, y) in targets {
    pose = pose_for(Vector { x, y }) else {
      Console.print("({x}, {y}) is out of reach")
      continue
    }

    (shoulder, elbow) = (pose.shoulder.to_signed_count(360), pose.elbow.to_count(360))
    hand = hand_position(pose)
    Console.print("({x}, {y}): shoulder {shoulder}°, elbow {elbow}°, hand at ({hand.x}, {hand.y})")
  }
}
