// The facts about common divisors that the proofs rely on. None of this is compiled.

// What Euclid's algorithm finds for a and b: they're gcd * a_part and gcd * b_part, and the weights
// show that those parts have no factor in common.
pub spec data Euclid { gcd: Int, a_part: Int, b_part: Int, a_weight: Int, b_weight: Int }

pub spec fn absolute(n: Int) -> Int {
  if n < 0 { -n } else { n }
}

pub spec fn sign_of(n: Int) -> Int {
  if n < 0 { -1 } else if n == 0 { 0 } else { 1 }
}

pub spec fn euclid(a: Int, b: Int) -> Euclid {
  opaque

  decreases absolute(b)
  claim result.gcd >= 0 and a == result.gcd * result.a_part and b == result.gcd * result.b_part
  claim result.a_part * result.a_weight + result.b_part * result.b_weight == 1

  if b == 0 {
    sign = if a < 0 { -1 } else { 1 }
    return Euclid { gcd: absolute(a), a_part: sign, b_part: 0, a_weight: sign, b_weight: 0 }
  }

  rest = euclid(b, a % b)
  Euclid {
    gcd: rest.gcd,
    a_part: rest.a_part * (a / b) + rest.b_part,
    b_part: rest.a_part,
    a_weight: rest.b_weight,
    b_weight: rest.a_weight - (a / b) * rest.b_weight,
  }
}

pub spec fn common_divisor(a: Int, b: Int) -> Int { euclid(a, b).gcd }

pub spec fn are_coprime(a: Int, b: Int) -> Bool { common_divisor(a, b) == 1 }

// Checks the definition above against the usual one.
pub proof fn coprime_means_no_common_factor(a: Int, b: Int, factor: Int, p: Int, q: Int) {
  require are_coprime(a, b), factor > 0, a == factor * p, b == factor * q
  claim factor == 1

  found = euclid(a, b)
  divide_each_other(factor, 1, factor, p * found.a_weight + q * found.b_weight)
}

proof fn divide_each_other(a: Int, b: Int, p: Int, q: Int) {
  require a >= 0, b >= 0, a == b * p, b == a * q
  claim a == b
}

pub proof fn cancel(factor: Int, a: Int, b: Int) {
  require factor != 0, factor * a == factor * b
  claim a == b
}

// A divisor of both numbers that's also a combination of them is the greatest.
pub proof fn is_greatest(a: Int, b: Int, divisor: Int, p: Int, q: Int, x: Int, y: Int) {
  require divisor >= 0, a == divisor * p, b == divisor * q, a * x + b * y == divisor
  claim common_divisor(a, b) == divisor

  found = euclid(a, b)
  divide_each_other(
    divisor,
    found.gcd,
    found.a_part * x + found.b_part * y,
    p * found.a_weight + q * found.b_weight,
  )
}

pub proof fn coprime_by_weights(a: Int, b: Int, x: Int, y: Int) {
  require a * x + b * y == 1
  claim are_coprime(a, b) and are_coprime(b, a)

  is_greatest(a, b, 1, a, b, x, y)
  is_greatest(b, a, 1, b, a, y, x)
}

// A change of a and b that can be undone in whole numbers keeps their common divisors.
pub proof fn reversible_step(a: Int, b: Int, p: Int, q: Int, r: Int, s: Int) {
  require p * s - q * r == 1 or p * s - q * r == -1
  claim common_divisor(p * a + q * b, r * a + s * b) == common_divisor(a, b)

  found = euclid(a, b)
  (x, y) = (found.a_weight, found.b_weight)
  first = p * found.a_part + q * found.b_part
  second = r * found.a_part + s * found.b_part
  if p * s - q * r == 1 {
    is_greatest(
      p * a + q * b,
      r * a + s * b,
      found.gcd,
      first,
      second,
      s * x - r * y,
      p * y - q * x,
    )
  } else {
    is_greatest(
      p * a + q * b,
      r * a + s * b,
      found.gcd,
      first,
      second,
      r * y - s * x,
      q * x - p * y,
    )
  }
}

pub proof fn signs_and_order_are_ignored(a: Int, b: Int) {
  claim common_divisor(-a, b) == common_divisor(a, b)
  claim common_divisor(a, -b) == common_divisor(a, b)
  claim common_divisor(-a, -b) == common_divisor(a, b)
  claim common_divisor(b, a) == common_divisor(a, b)

  reversible_step(a, b, -1, 0, 0, 1)
  reversible_step(a, b, 1, 0, 0, -1)
  reversible_step(a, b, -1, 0, 0, -1)
  reversible_step(a, b, 0, 1, 1, 0)
}

// Dividing two numbers by their greatest common divisor leaves no factor in common.
pub proof fn parts_are_coprime(a: Int, b: Int) {
  require b > 0

  spec divisor = common_divisor(a, b)
  claim divisor > 0 and b / divisor > 0
  claim a == divisor * (a / divisor) and b == divisor * (b / divisor)
  claim are_coprime(a / divisor, b / divisor) and are_coprime(b / divisor, a / divisor)

  found = euclid(a, b)
  divides_exactly(found.gcd, found.a_part)
  divides_exactly(found.gcd, found.b_part)
  coprime_by_weights(found.a_part, found.b_part, found.a_weight, found.b_weight)
}

pub proof fn divides_exactly(divisor: Int, part: Int) {
  require divisor > 0
  claim divisor * part / divisor == part and divisor * part % divisor == 0
}

// If d divides a * b and has no factor in common with a, then it divides b.
pub proof fn coprime_factor_cancels(d: Int, a: Int, b: Int, part: Int) {
  require d > 0, are_coprime(a, d), a * b == d * part
  claim b % d == 0

  // Multiply a * x + d * y == 1 by b.
  prove b == d * (part * euclid(a, d).a_weight + b * euclid(a, d).b_weight)
}

pub proof fn product_is_coprime(a: Int, b: Int, other: Int) {
  require are_coprime(a, other), are_coprime(b, other)
  claim are_coprime(a * b, other) and are_coprime(other, a * b)

  (x, y) = (euclid(a, other).a_weight, euclid(a, other).b_weight)
  (u, v) = (euclid(b, other).a_weight, euclid(b, other).b_weight)
  coprime_by_weights(a * b, other, x * u, a * x * v + y * b * u + other * y * v)
}

// If a and b are coprime, then so are a factor of each.
pub proof fn factors_are_coprime(
  a: Int,
  b: Int,
  a_factor: Int,
  a_rest: Int,
  b_factor: Int,
  b_rest: Int,
) {
  require are_coprime(a, b), a == a_rest * a_factor, b == b_rest * b_factor
  claim are_coprime(a_factor, b_factor) and are_coprime(b_factor, a_factor)

  found = euclid(a, b)
  coprime_by_weights(a_factor, b_factor, a_rest * found.a_weight, b_rest * found.b_weight)
}

// A fraction has only one form in lowest terms.
pub proof fn lowest_terms_are_unique(n: Int, d: Int, top: Int, bottom: Int) {
  require d > 0, bottom > 0, are_coprime(top, bottom), top * d == n * bottom
  claim top == n / common_divisor(n, d) and bottom == d / common_divisor(n, d)

  (x, y) = (euclid(top, bottom).a_weight, euclid(top, bottom).b_weight)
  divisor = n * x + d * y
  is_greatest(n, d, divisor, top, bottom, x, y)
}

// In a/b + c/d, the sum's numerator has no factor of b_part, the part of b that d doesn't share.
pub proof fn sum_is_coprime_to_part(a: Int, c: Int, shared: Int, b_part: Int, d_part: Int) {
  require are_coprime(a, shared * b_part), are_coprime(d_part, b_part)
  claim are_coprime(a * d_part + c * b_part, b_part)

  factors_are_coprime(a, shared * b_part, a, 1, b_part, shared)
  product_is_coprime(a, d_part, b_part)
  reversible_step(a * d_part, b_part, 1, c, 0, 1)
}
