// The facts about powers that the proofs rely on. None of this is compiled.

import big { bit_size, power }
import ./divisors { absolute, are_coprime }

// A whole number with no limit, for a claim about every one.
pub spec data Natural { value: Int } where value >= 0

// The same for a fraction that isn't negative.
pub spec data Parts { top: Int, bottom: Int } where top >= 0 and bottom >= 0

// Whether these parts to the power `degree` are n and d.
pub spec fn Parts.is_root_of(self, n: Int, d: Int, degree: Int) -> Bool {
  power(@top, degree) == n and power(@bottom, degree) == d
}

pub spec fn Parts.pow(self, n: Int) -> Parts {
  proof big.power_is_nonnegative(@top, absolute(n))
  proof big.power_is_nonnegative(@bottom, absolute(n))

  if n < 0 {
    Parts { top: power(@bottom, -n), bottom: power(@top, -n) }
  } else {
    Parts { top: power(@top, n), bottom: power(@bottom, n) }
  }
}

pub proof fn power_grows(a: Int, b: Int, n: Int) {
  require 0 <= a <= b
  decreases n
  claim 0 <= power(a, n) <= power(b, n)
  claim if a < b and n >= 1 { power(a, n) < power(b, n) }

  if n >= 1 { power_grows(a, b, n - 1) }
}

pub proof fn roots_are_unique(a: Int, b: Int, n: Int) {
  require a >= 0, b >= 0, n >= 1, power(a, n) == power(b, n)
  claim a == b

  power_grows(min(a, b), max(a, b), n)
}

pub proof fn zero_and_one_are_fixed(n: Int) {
  require n >= 1
  claim power(0, n) == 0 and power(1, n) == 1
}

pub proof fn sign_of_power(a: Int, n: Int) {
  require n >= 0
  claim power(-a, n) == if n % 2 == 0 { power(a, n) } else { -power(a, n) }
}

pub proof fn exponents_multiply(a: Int, m: Int, n: Int) {
  require m >= 0, n >= 0
  decreases n
  claim power(power(a, m), n) == power(a, m * n)

  if n >= 1 {
    exponents_multiply(a, m, n - 1)
    big.exponents_add(a, m, m * (n - 1))
  }
}

pub proof fn bases_multiply(a: Int, b: Int, n: Int) {
  decreases n
  claim power(a, n) * power(b, n) == power(a * b, n)

  if n >= 1 { bases_multiply(a, b, n - 1) }
}

pub proof fn short_is_small(n: Int, bits: Int) {
  require n >= 0, bit_size(n) <= bits
  claim n < power(2, bits)
}

pub proof fn product_is_short(a: Int, b: Int) {
  claim bit_size(absolute(a * b)) <= bit_size(absolute(a)) + bit_size(absolute(b))

  (m, n) = (bit_size(absolute(a)), bit_size(absolute(b)))
  big.bit_size_upper_bound(absolute(a))
  big.exponents_add(2, m, n)
  big.bit_size_at_most(absolute(a * b), m + n)
}

// Shifted to the same length, two numbers are within a factor of two of each other.
pub proof fn same_length_is_close(n: Int, d: Int) {
  require n > 0, d > 0

  spec top = n * power(2, bit_size(d) - bit_size(n))
  spec bottom = d * power(2, bit_size(n) - bit_size(d))
  claim top < 2 * bottom and bottom < 2 * top

  big.bit_size_lower_bound(n)
  big.bit_size_upper_bound(n)
  big.exponents_add(2, bit_size(n) - 1, max(bit_size(d) - bit_size(n), 0))
  big.exponents_add(2, bit_size(d) - 1, max(bit_size(n) - bit_size(d), 0))
  low = power(2, max(bit_size(n), bit_size(d)) - 1)
  prove low <= top < 2 * low
}

// A bound on a power's length that doesn't need the power.
pub proof fn power_is_long(a: Int, n: Int) {
  require a >= 1, n >= 0
  claim bit_size(power(a, n)) > (bit_size(a) - 1) * n

  big.bit_size_lower_bound(a)
  power_grows(power(2, bit_size(a) - 1), a, n)
  exponents_multiply(2, bit_size(a) - 1, n)
  big.bit_size_upper_bound(power(a, n))
  if bit_size(power(a, n)) <= (bit_size(a) - 1) * n {
    big.power_of_two_is_monotonic(bit_size(power(a, n)), (bit_size(a) - 1) * n)
  }
}

pub proof fn power_is_coprime(a: Int, b: Int, n: Int) {
  require are_coprime(a, b)
  decreases n
  claim are_coprime(power(a, n), b) and are_coprime(b, power(a, n))

  if n >= 1 {
    power_is_coprime(a, b, n - 1)
    divisors.product_is_coprime(a, power(a, n - 1), b)
  }
}

pub proof fn powers_keep_lowest_terms(a: Int, b: Int, n: Int) {
  require n >= 1
  claim are_coprime(power(a, n), power(b, n)) == are_coprime(a, b)

  if are_coprime(a, b) {
    power_is_coprime(a, b, n)
  } else if are_coprime(power(a, n), power(b, n)) {
    divisors.factors_are_coprime(power(a, n), power(b, n), a, power(a, n - 1), b, power(b, n - 1))
  }
}

// The curve of y^n never dips below its tangent at x. That's why a Newton step can't undershoot.
pub proof fn curve_is_above_tangent(x: Int, y: Int, n: Int) {
  require x >= 1, y >= 0, n >= 1
  decreases n
  claim power(y, n) >= (n * y - (n - 1) * x) * power(x, n - 1)

  if n > 1 {
    curve_is_above_tangent(x, y, n - 1)
    lower = power(x, n - 2)
    prove (n - 1) * lower * ((y - x) * (y - x)) >= 0
  }
}
