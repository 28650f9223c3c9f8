test square_roots {
  0, 64, 8    => (0, 256)
  256, 512, 8 => (512, 724)
}

test "every small root is the whole root, rounded down" {
  bits = each(1..=10)
  for a in 0..=2 << bits {
    b = (2 << bits) - a
    expect square_roots(a, b, bits) == ((a << (bits + 2)).isqrt(), (b << (bits + 2)).isqrt())
  }
}

test "the widest roots fit" {
  expect square_roots(2 << 52, 1, 52) == (12_738_103_345_051_545, 1 << 27)
}
