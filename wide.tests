test headroom {
  1                => 126
  (1 << 64) - 1    => 63
  1 << 64          => 62
  i128.max_value() => 0
}

test "a product is exact" (long: u64, short: u64) {
  expect product(long, Int(short >> 1)) == i128(long) * (short >> 1)
}

test "the largest product fits" {
  expect product(u64.max_value(), Int.max_value()) == i128(u64.max_value()) * Int.max_value()
}
