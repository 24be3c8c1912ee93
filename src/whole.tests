type Degree = Int where 2 <= it <= 40

test "a power has its root, and its neighbors have none" (
  limbs: [u64; 3],
  drop: u8,
  degree: Degree,
) {
  root = big.Nat.from_limbs(limbs).shr(drop).to_integer().add_int(2)
  (n, long_degree) = (root.pow(degree), Integer.from_int(degree))
  expect exact_root(n, long_degree) == root
  expect exact_root(n.add_int(1), long_degree) is none
    and exact_root(n.sub_int(1), long_degree) is none
}

test "every small root is found, and no other" {
  for degree in 1..=11 {
    for n in 0..=1100 {
      expected = (n + 1).partition_point(root => (root.checked_pow(degree) else n) < n)
      found = exact_root(Integer.from_int(n), Integer.from_int(degree))
      expect found
        == if expected.pow(degree) == n { some(Integer.from_int(expected)) } else { none }
    }
  }
}

test "roots of high degree don't take many steps" {
  (root, degree) = each((2, 65_535), (3, 41_000), (1_000_003, 3000))
  n = Integer.from_int(root).pow(degree)
  expect exact_root(n, Integer.from_int(degree)) == Integer.from_int(root)
  expect exact_root(n.sub_int(1), Integer.from_int(degree)) is none
}

test "gcd agrees with the library's" (
  a: List<u64>,
  b: List<u64>,
  common: List<u64>,
  signs: (Bool, Bool),
) {
  factor = big.Nat.from_limbs(common).add(big.Nat.from_u64(1))
  x = Integer.from_sign_and_magnitude(signs.0, big.Nat.from_limbs(a).mul(factor))
  y = Integer.from_sign_and_magnitude(signs.1, big.Nat.from_limbs(b).mul(factor))
  expect gcd(x, y) == x.magnitude.gcd(y.magnitude).to_integer()
}
