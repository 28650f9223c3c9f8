import system { FakeLog, FakeStdout }

test "the arm reaches the targets that it can" {
  var stdout = FakeStdout.new()
  code = with Console = edit stdout, Log = FakeLog.new() { main() }
  expect code == 0

  // The first hand is 1 µm off, since its distance and the end of each link are all rounded up.
  expect stdout.out.utf8_lossy().lines() == [
    "24 good bits take 26 steps and 8 guard bits",
    "(200000, 200000): shoulder 13°, elbow 94°, hand at (200000, 200001)",
    "(-120000, 50000): shoulder 128°, elbow 155°, hand at (-120000, 50000)",
    "(0, -400000): shoulder -90°, elbow 0°, hand at (0, -400000)",
    "(100002, 0): shoulder 0°, elbow 180°, hand at (100002, 0)",
    "(300000, 300000) is out of reach",
    "(60000, -70000) is out of reach",
  ]
}

test "the arm reaches from the difference of its links to their sum" {
  for x in [100_000, 100_001, 399_999, 400_000] {
    target = Vector { x, y: 0 }
    expect pose_for(target) is some(pose) and hand_position(pose) == target
  }

  for x in [0, 99_999, 400_001, Int.min_value()] { expect pose_for(Vector { x, y: 0 }) is none }
}
