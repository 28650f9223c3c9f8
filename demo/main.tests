import system { FakeLog, FakeStdout }

test "the arm reaches the targets that it can" {
  var stdout = FakeStdout.new()
  code = with Console = edit stdout, Log = FakeLog.new() { main() }
  expect code == 0
  expect stdout.out.utf8_lossy().lines() == [
    "24 good bits take 26 steps and 8 guard bits",
    "(200000, 200000): shoulder 0°, elbow 90°, hand at (200000, 200000)",
    "(-120000, 50000): shoulder 86°, elbow 142°, hand at (-120000, 50000)",
    "(0, -400000): shoulder -90°, elbow 0°, hand at (0, -400000)",
    "(300000, 300000) is out of reach",
  ]
}
