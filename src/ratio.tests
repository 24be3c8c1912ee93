type Denominator = u16 where it > 0

// The plain way to reduce a fraction, on Ints.
fn plain(numerator: Int, denominator: Int) -> Ratio {
  common = numerator.gcd(denominator) * denominator.sign()
  Ratio {
    numerator: Integer.from_int(numerator / common),
    denominator: Integer.from_int(denominator / common),
  }
}

test "arithmetic agrees with the schoolbook formulas" (
  a: i16,
  b: Denominator,
  c: i16,
  d: Denominator,
) {
  (left, right) = (plain(a, b), plain(c, d))
  expect reduced(Integer.from_int(a), Integer.from_int(b)) == left
  expect left.add(right) == plain(Int(a) * d + Int(c) * b, Int(b) * d)
  expect left.mul(right) == plain(Int(a) * c, Int(b) * d)
  expect left.neg() == plain(-Int(a), b)
  expect left.compare(right) == (Int(a) * d - Int(c) * b).sign()
  expect left.reciprocal() == if a == 0 { none } else { some(plain(b, a)) }
}

test "a sum cancels the factors that its denominators share" {
  expect plain(1, 6).add(plain(1, 3)) == plain(1, 2)
  expect plain(5, 6).add(plain(-5, 6)) == Ratio.from_int(0)
  expect plain(1, 4).add(plain(3, 4)).is_whole()
}

test "a fraction's size is that of its longer part" {
  expect plain(-255, 2).bits() == 8 and plain(1, 256).bits() == 9
}
