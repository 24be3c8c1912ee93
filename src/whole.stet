// What fractions need from whole numbers.

import big { Integer }

// The number of bits in n, not counting its sign.
pub fn bit_length(n: Integer) -> Int { n.magnitude.bit_length() }

// The greatest common divisor, which is never negative.
pub fn gcd(a: Integer, b: Integer) -> Integer { a.magnitude.gcd(b.magnitude).to_integer() }

// Divides, and rounds toward zero.
pub fn quotient(dividend: Integer, divisor: Integer) -> Integer {
  division = dividend.div_rem_truncated(divisor) else panic("the divisor is never zero")
  division.quotient
}

pub fn rounded_quotient(dividend: Integer, divisor: Integer, rounding: Round) -> Integer {
  dividend.div_rounded(divisor, rounding) else panic("the divisor is never zero")
}

// Returns the whole number whose power `degree` is n, if there is one.
pub fn exact_root(n: Integer, degree: Integer) -> Integer? {
  require not n.negative, not degree.negative and not degree.is_zero()

  if bit_length(n) <= 1 or degree.to_int() == 1 { return n }

  // Any other root is at least 2, so its power has more bits than the degree.
  if degree.compare(Integer.from_int(bit_length(n))) >= 0 { return none }
  short_degree = degree.to_int() else panic("the degree is less than a length")
  root = floor_root(n, short_degree)
  if root.pow(short_degree).compare(n) == 0 { root } else { none }
}

// Newton's method. A step from anywhere lands on or above the answer, and from above it goes down.
fn floor_root(n: Integer, degree: Size) -> Integer {
  var root = newton_step(n, degree, estimate_root(n, degree))
  loop {
    next = newton_step(n, degree, root)
    if next.compare(root) >= 0 { return root }
    root = next
  }
}

fn newton_step(n: Integer, degree: Size, guess: Integer) -> Integer {
  sum = guess.mul_int(degree - 1).add(quotient(n, guess.pow(degree - 1)))
  quotient(sum, Integer.from_int(degree))
}

// A guess that's close and rounded up. From a rough one, the steps would be as many as the degree.
fn estimate_root(n: Integer, degree: Size) -> Integer {
  dropped = max(bit_length(n) - 64, 0)
  leading = n.shr(dropped).to_float() else panic("64 bits fit in a float")
  root_log = (leading.log2() + F64(dropped)) / F64(degree)
  shift = max((root_log.to_int() else panic("n is positive")) - 52, 0)
  top = Integer.from_float((root_log - F64(shift)).exp2()) else panic("the top has 53 bits")
  top.abs().add_int(1).shl(shift)
}
