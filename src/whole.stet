// What fractions need from whole numbers.

import big { Integer }

// The number of bits in n, not counting its sign.
pub fn bit_length(n: Integer) -> Int { n.magnitude.bit_length() }

// The greatest common divisor, which is never negative.
pub fn gcd(a: Integer, b: Integer) -> Integer { a.magnitude.gcd(b.magnitude).to_integer() }

// Divides, and rounds toward zero.
pub fn quotient(dividend: Integer, divisor: Integer) -> Integer {
  division = dividend.div_rem_truncated(divisor) else panic("the divisor is never zero")
  division.quotient
}
