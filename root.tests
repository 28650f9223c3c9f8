test square_roots {
  0, 64, 8    => (0, 256)
  256, 512, 8 => (512, 724)
}

test "every small root is the whole root, rounded down" {
  bits = each(1..=10)
  for a in 0..=2 << bits {
    b = (2 << bits) - a
    expect square_roots(a, b, bits) == ((a << (bits + 2)).isqrt(), (b << (bits + 2)).isqrt())
  }
}

test "the widest roots fit" {
  expect square_roots(2 << 52, 1, 52) == (12_738_103_345_051_545, 1 << 27)
}

test "every small wide root is the whole root, rounded down" {
  bits = each(1..=4)
  for n in 0..16 << (2 * bits) { expect wide_root(n, bits) == n.isqrt() }
}

test "a wide root sees the lowest bit of the widest square" {
  root = (4 << 52) - 1
  expect wide_root(i128(root) * root, 52) == root
  expect wide_root(i128(root) * root - 1, 52) == root - 1
}
