// The expected values in this file are from mpmath, at 80 digits.

test "the step angles are right to the last bit" {
  expect step_angles[0] == 1 << 62
  expect step_angles[1] == 2722437224269746380
  expect step_angles[2] == 1438461061161762075
  expect step_angles[3] == 730185295051043894
  expect step_angles[10] == 5734159316382966
  expect step_angles[20] == 5599766737520
  expect step_angles[21] == 2799883368760
  expect step_angles[40] == 5340353
  expect step_angles[54] == 325
}

expect excess == 651237689350140485

// Otherwise there'd be angles that the later steps couldn't make up.
test "each step turns by at least half as much as the one before" {
  i = each(1..fraction_bits)
  expect step_angles[i - 1] / 2 <= step_angles[i] < step_angles[i - 1]
}
