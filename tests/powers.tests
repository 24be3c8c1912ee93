import number { Number, Problem }
import ./samples { float, int, long_power, nearest_float, over }

test "whole powers are exact" {
  expect int(2).pow(int(100)) == long_power(2, 100)
  expect over(-2, 3).pow(int(-3)) == over(-27, 8) and over(1, 2).pow(int(-2)) == int(4)
  expect int(-2).pow(int(63)) == int(Int.min_value())
  expect each(int(0), int(-5), over(1, 3)).pow(int(0)) == int(1)
}

test "a root that is a fraction is exact" {
  expect over(4, 9).sqrt() == over(2, 3) and int(0).sqrt() == int(0)
  expect over(-8, 27).root(3) == over(-2, 3) and int(4).root(-2) == over(1, 2)
  expect int(-8).pow(over(2, 3)) == int(4) and over(16, 81).pow(over(-3, 4)) == over(27, 8)
}

type Degree = Int where 1 <= it <= 12

test "a root undoes a power" (n: Int, d: Int, degree: Degree, count: i8) {
  if n == 0 or d == 0 { return }
  x = over(n, d).abs()
  var power = int(1), expected = int(1)
  for _ in 0..degree { power = power.mul(x) }
  for _ in 0..Int(count).abs() {
    expected = if count < 0 { expected.div(x) } else { expected.mul(x) }
  }

  expect power.root(degree) == x and power.pow(over(count, degree)) == expected
  if degree > 1 {
    expect power.mul(int(2)).root(degree).reasons() == [:irrational]
  }
}

test "an irrational result says so, and never turns exact again" {
  root = int(2).sqrt()
  expect root.to_float() == 2.0.sqrt() and root.reasons() == [:irrational]
  expect over(4, 3).sqrt().reasons() == [:irrational] and int(-2).root(3).sign() == -1
  expect each(root.mul(root), root.pow(int(2)), root.pow(int(0)), root.sub(root)).reasons()
    == [:irrational]
  expect root.add(float(1.0)).reasons() == [:float_operand, :irrational]
}

test "a power that's both irrational and past the size limit is only called irrational" {
  power = int(2).pow(over(200_001, 2))
  expect "{power}" == "~1.4128023087800509e+30103" and power.reasons() == [:irrational]
}

test "a float on either side makes a power approximate" {
  (base, exponent, expected) = each(
    (float(4.0), over(1, 2), 2.0),
    (int(4), float(0.5), 2.0),
    (int(1), float(0.3), 1.0),
    (int(0), float(2.0), 0.0),
    (int(0), float(0.0), 1.0),
    (float(-8.0), over(1, 3), -2.0),
    (int(-2), float(3.0), -8.0),
    (float(-2.0), float(-2.0), 0.25),
  )

  expect base.pow(exponent) == float(expected)
}

test "a power is exact right up to the size limit" {
  // 3^41348 has 65,536 bits.
  expect int(3).pow(int(41_348)) == long_power(3, 41_348) and over(1, 3).pow(int(41_348)).is_exact()
  expect int(3).pow(int(each(41_349, -41_349))).reasons() == [:size_limit]
  expect int(2).pow(int(65_535)).is_exact() and int(2).pow(int(65_536)) == long_power(2, 65_536)
  expect long_power(2, 60_000).pow(over(59_999, 60_000)) == long_power(2, 59_999)
  expect long_power(3, 40_000).sqrt() == long_power(3, 20_000)
  expect long_power(3, 40_000).sqrt(max_bits: 64).reasons() == [:size_limit]
}

test "huge exponents and degrees are answered without the work" {
  huge = long_power(10, 1000)
  expect int(1).pow(huge) == int(1) and int(0).pow(huge) == int(0)
  expect int(-1).pow(huge.add(int(1))) == int(-1) and int(1).pow(int(1).div(huge)) == int(1)
  expect int(2).pow(int(1).div(huge)).reasons() == [:irrational]
  expect int(9).pow(int(9).pow(int(9))).reasons() == [:size_limit]
  expect int(2).pow(huge) fails :too_large

  tiny = over(1, 2).pow(huge)
  expect tiny.sign() == 0 and tiny.reasons() == [:size_limit]

  e = int(1).add(int(1).div(huge)).pow(huge)
  expect e.to_float() == 2.718281828459045 and e.reasons() == [:size_limit]
}

test "a power with no real value fails" {
  expect each(int(-4), float(-4.0)).sqrt() fails :not_real
  expect int(-8).pow(each(over(1, 6), float(1.0 / 3.0), int(2).sqrt())) fails :not_real
  expect each(int(0), float(0.0))
    .pow(each(int(-1), over(-1, 2), float(-1.0))) fails :division_by_zero
  expect int(2).root(0) fails :division_by_zero
}

test "a power fails only at the end of a float's range" {
  last = (1 << 60) + 52
  (base, exponent) = each((int(2), last), (over(1, 2), -last), (float(2.0), last), (int(-2), last))
  expect base.pow(int(exponent)).sign() == 1
  expect base.pow(int(exponent + exponent.sign())) fails :too_large
  expect base.pow(int(-4 * exponent)).sign() == 0
}

test "a negative degree gives the reciprocal's root" (n: i16, d: i16, degree: Degree) {
  if n == 0 or d == 0 { return }
  x = over(n, d)
  if x.sign() < 0 and degree % 2 == 0 {
    expect x.root(-degree) fails :not_real
  } else {
    expect x.root(-degree) == int(1).div(x).root(degree)
      and x.pow(int(degree)).root(-degree) == over(d, n)
  }
}

test "a power that's halfway between two floats goes to the even one" {
  expect float(10.0).pow(int(23)) == float(1e23)
  expect float(7.0).pow(int(19)) == float(11_398_895_185_373_144.0)
  expect "{int(10).pow(int(23), max_bits: 64)}" == "~1e+23"
}

// An odd number in this range is halfway between two floats.
type PastPrecision = Int where 1 << 53 <= it < 1 << 54

// 3^34 is the highest power that's in that range.
type Count = Int where 1 <= it <= 34

test "an approximate power is the float that its exact value rounds to" (
  target: PastPrecision,
  count: Count,
  twos: i8,
  degree: Degree,
  is_flipped: Bool,
) {
  // The root is chosen so that its power is often a tie.
  odd = (F64(target).pow(1.0 / F64(count)).to_int() else panic("it fits")) | 1
  root = int(odd).mul(int(2).pow(int(twos)))
  nearest = nearest_float(root.pow(int(count)))

  sign = if is_flipped { -1 } else { 1 }
  expect root.pow(int(sign)).pow(float(F64(sign * count))) == nearest

  limited = root.pow(int(sign * degree)).pow(over(count, sign * degree), max_bits: 64)
  expect nearest_float(limited).compare(nearest) == 0
}

test "a root that's a hair from halfway goes to the nearer float" (
  target: PastPrecision,
  twos: i8,
  degree: Degree,
  is_below: Bool,
) {
  (tie, unit, side) = (target | 1, int(2).pow(int(twos)), if is_below { -1 } else { 1 })
  hair = int(side).div(long_power(2, 150))
  power = int(tie).mul(unit).pow(int(degree)).mul(int(1).add(hair))
  expect power.root(degree, max_bits: 64).compare(float(F64(tie + side)).mul(unit)) == 0
}

test "a result that's too close to zero counts as zero from then on" {
  tiny = over(1, 2).pow(long_power(10, 19))
  expect "{tiny}" == "~0" and tiny.reasons() == [:size_limit]
  expect "{int(1).sub(tiny)}" == "~1" and "{tiny.ceil()}" == "~0" and "{int(0).pow(tiny)}" == "~1"
  expect int(1).div(tiny) fails :division_by_zero

  // A float gains no reason by ending up there.
  expect float(0.5).pow(long_power(10, 19)) == float(0.0)
}

test "-1 to a power that lost its last digits to the size limit has no known sign" {
  expect int(-1).pow(int(3).pow(int(40_000))) == int(-1)
  expect int(-1).pow(int(3).pow(int(40), max_bits: 64), max_bits: 64) == int(-1)
  expect int(-1).pow(int(3).pow(int(50_000))) fails :unknown_sign
  expect int(-1).pow(int(3).pow(int(41), max_bits: 64), max_bits: 64) fails :unknown_sign
  expect "{Problem.unknown_sign}" == "the exponent is too large to tell whether it's odd"
}

test "an approximate exponent gives a sign only below 2^53" {
  expect int(-1).pow(Number.parse("~9007199254740991")) == float(-1.0)
  expect int(-1).pow(Number.parse("~9007199254740990")) == float(1.0)

  exponent = Number.parse(each("~9007199254740992", "~9007199254740993", "~-9007199254740992"))
  expect int(-1).pow(exponent) fails :unknown_sign
}

test "an unknown sign is refused whatever the base's size and the exponent's reasons" {
  base = each(int(-2), over(-1, 2), float(-1.0))
  expect base.pow(
    each(float(1e20), float(-1e20), int(2).sqrt().mul(long_power(10, 20)))
  ) fails :unknown_sign
  expect base.pow(float(0.5)) fails :not_real
}

test "a huge exponent isn't refused for its sign if it's exact, or the base isn't negative" {
  expect float(-1.0).pow(int(9_007_199_254_740_993)) == float(-1.0)
  expect int(-2).pow(long_power(10, 20)) fails :too_large
  expect int(2).pow(float(1e20)) fails :too_large

  base = each(0, 1)
  power = int(base).pow(int(3).pow(int(50_000)))
  expect "{power}" == "~{base}" and power.reasons() == [:size_limit]
}

test "a small approximate exponent is taken at its value, whatever it lost on the way" {
  huge = int(3).pow(int(50_000))
  lost = huge.add(int(1)).sub(huge)
  expect "{lost}" == "~0" and "{int(-1).pow(lost)}" == "~1"
}
