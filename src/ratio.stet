// Exact rational numbers of any size. The size limit is the caller's concern.

import big { Integer }
import ./whole { bit_length, exact_root, gcd, quotient, rounded_quotient }

// Always in lowest terms, with a positive denominator, so == compares values.
pub type Ratio { pub readonly numerator: Integer, pub readonly denominator: Integer }

Ratio is Equal

pub fn Ratio.from_integer(take n: Integer) -> Ratio {
  Ratio { numerator: n, denominator: Integer.from_int(1) }
}

pub fn Ratio.from_int(n: Int) -> Ratio { Ratio.from_integer(Integer.from_int(n)) }

pub fn Ratio.is_zero(self) -> Bool { @numerator.is_zero() }

pub fn Ratio.is_whole(self) -> Bool { @denominator.to_int() == 1 }

// The bits in the longer of the numerator and the denominator.
pub fn Ratio.bits(self) -> Int { max(bit_length(@numerator), bit_length(@denominator)) }

pub fn Ratio.neg(self) -> Ratio {
  Ratio { numerator: @numerator.neg(), denominator: @denominator }
}

// Returns none for zero.
pub fn Ratio.reciprocal(self) -> Ratio? {
  if @is_zero() { return none }
  numerator = if @numerator.negative { @denominator.neg() } else { @denominator }
  Ratio { numerator, denominator: @numerator.abs() }
}

// Only a factor that the denominators share can cancel (Knuth, TAOCP 4.5.1). So adding a short
// fraction to a long one takes linear time, where reducing the whole sum would take quadratic.
pub fn Ratio.add(self, other: Ratio) -> Ratio {
  common = gcd(@denominator, other.denominator)
  own_part = quotient(@denominator, common)
  other_part = quotient(other.denominator, common)
  sum = @numerator.mul(other_part).add(other.numerator.mul(own_part))
  canceled = gcd(sum, common)
  Ratio {
    numerator: quotient(sum, canceled),
    denominator: own_part.mul(other_part).mul(quotient(common, canceled)),
  }
}

// Cancels before it multiplies, for the same reason.
pub fn Ratio.mul(self, other: Ratio) -> Ratio {
  first = reduced(@numerator, other.denominator)
  second = reduced(other.numerator, @denominator)
  Ratio {
    numerator: first.numerator.mul(second.numerator),
    denominator: first.denominator.mul(second.denominator),
  }
}

pub fn Ratio.abs(self) -> Ratio {
  Ratio { numerator: @numerator.abs(), denominator: @denominator }
}

// Returns this to the power `exponent`, unless that has more than `max_bits` bits. It never works
// out a number of more than twice that length.
pub fn Ratio.pow_within(self, exponent: Integer, max_bits: Size) -> Ratio? {
  require not @numerator.negative, not exponent.negative and not exponent.is_zero(), max_bits > 0

  // Zero and one are their own powers.
  if @bits() <= 1 { return self }
  count = try exponent.to_int()
  if i128(@bits() - 1) * count >= max_bits { return none }

  power = Ratio { numerator: @numerator.pow(count), denominator: @denominator.pow(count) }
  if power.bits() <= max_bits { power } else { none }
}

// Returns none if the root is irrational. In lowest terms, that's unless both parts have one.
pub fn Ratio.root(self, degree: Integer) -> Ratio? {
  require not @numerator.negative, not degree.negative and not degree.is_zero()

  Ratio {
    numerator: try exact_root(@numerator, degree),
    denominator: try exact_root(@denominator, degree),
  }
}

pub fn Ratio.round(self, rounding: Round) -> Ratio {
  Ratio.from_integer(rounded_quotient(@numerator, @denominator, rounding))
}

// Returns -1, 0 or 1, as this is less than, equal to or greater than the other.
pub fn Ratio.compare(self, other: Ratio) -> Int {
  @numerator.mul(other.denominator).compare(other.numerator.mul(@denominator))
}

// Puts a fraction in lowest terms.
pub fn reduced(numerator: Integer, denominator: Integer) -> Ratio {
  require not denominator.negative and not denominator.is_zero()

  common = gcd(numerator, denominator)
  Ratio { numerator: quotient(numerator, common), denominator: quotient(denominator, common) }
}
