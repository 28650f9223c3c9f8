test square_root {
  0, 8   => 0
  64, 8  => 256
  256, 8 => 512
  512, 8 => 724
}

test "every small root is the whole root, rounded down" {
  bits = each(1..=10)
  for n in 0..=2 << bits { expect square_root(n, bits) == (n << (bits + 2)).isqrt() }
}

test "the widest roots fit" {
  expect square_root(2 << 52, 52) == 12_738_103_345_051_545
  expect square_root(1, 52) == 1 << 27
}
