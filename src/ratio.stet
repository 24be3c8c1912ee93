// Exact rational numbers of any size. The size limit is the caller's concern.

import big { Integer, bit_size, power }
import ./divisors { absolute, are_coprime, common_divisor }
import ./power_laws { Natural, Parts }
import ./whole { bit_length, exact_root, gcd, quotient, rounded_quotient }

// Always in lowest terms, with a positive denominator, so == compares values.
pub type Ratio { pub readonly numerator: Integer, pub readonly denominator: Integer }
  claim @denominator.value() > 0 and are_coprime(@numerator.value(), @denominator.value())

Ratio is Equal

pub spec fn Ratio.top(self) -> Int { @numerator.value() }

pub spec fn Ratio.bottom(self) -> Int { @denominator.value() }

// Whether this has the value n / d.
pub spec fn Ratio.has_value(self, n: Int, d: Int) -> Bool { @top() * d == n * @bottom() }

pub spec fn fraction_bits(n: Int, d: Int) -> Int { max(bit_size(absolute(n)), bit_size(d)) }

// The same, once n / d is in lowest terms. d is positive.
pub spec fn reduced_bits(n: Int, d: Int) -> Int {
  divisor = common_divisor(n, d)
  if divisor > 0 { fraction_bits(n / divisor, d / divisor) } else { 0 }
}

pub fn Ratio.from_integer(take n: Integer) -> Ratio {
  claim result.top() == (old n).value() and result.bottom() == 1

  Ratio { numerator: n, denominator: Integer.from_int(1) }
}

pub fn Ratio.from_int(n: Int) -> Ratio { Ratio.from_integer(Integer.from_int(n)) }

pub fn Ratio.is_zero(self) -> Bool { @numerator.is_zero() }

pub fn Ratio.is_whole(self) -> Bool { @denominator.to_int() == 1 }

// The bits in the longer of the numerator and the denominator.
pub fn Ratio.bits(self) -> Int {
  claim result == fraction_bits(@top(), @bottom())

  max(bit_length(@numerator), bit_length(@denominator))
}

pub fn Ratio.neg(self) -> Ratio {
  claim result.top() == -@top() and result.bottom() == @bottom()

  proof divisors.signs_and_order_are_ignored(@top(), @bottom())

  Ratio { numerator: @numerator.neg(), denominator: @denominator }
}

// Returns none for zero.
pub fn Ratio.reciprocal(self) -> Ratio? {
  claim (result is none) == (@top() == 0)
  claim if result is some(flipped) {
    flipped.top() == (if @top() < 0 { -@bottom() } else { @bottom() })
      and flipped.bottom() == absolute(@top())
  }

  proof divisors.signs_and_order_are_ignored(@bottom(), @top())

  if @is_zero() { return none }
  numerator = if @numerator.negative { @denominator.neg() } else { @denominator }
  Ratio { numerator, denominator: @numerator.abs() }
}

// Only a factor that the denominators share can cancel (Knuth, TAOCP 4.5.1). So adding a short
// fraction to a long one takes linear time, where reducing the whole sum would take quadratic.
pub fn Ratio.add(self, other: Ratio) -> Ratio {
  claim result.has_value(
    @top() * other.bottom() + other.top() * @bottom(),
    @bottom() * other.bottom(),
  )

  common = gcd(@denominator, other.denominator)
  proof divisors.parts_are_coprime(@bottom(), other.bottom())
  own_part = quotient(@denominator, common)
  other_part = quotient(other.denominator, common)
  sum = @numerator.mul(other_part).add(other.numerator.mul(own_part))
  rest = reduced(sum, common)

  // What's left of the sum is coprime to each of the three factors of the new denominator.
  proof {
    (b, d) = (own_part.value(), other_part.value())
    canceled = common_divisor(sum.value(), common.value())
    divisors.sum_is_coprime_to_part(@top(), other.top(), common.value(), b, d)
    divisors.sum_is_coprime_to_part(other.top(), @top(), common.value(), d, b)
    divisors.factors_are_coprime(sum.value(), b, rest.top(), canceled, b, 1)
    divisors.factors_are_coprime(sum.value(), d, rest.top(), canceled, d, 1)
    divisors.signs_and_order_are_ignored(rest.top(), rest.bottom())
    divisors.product_is_coprime(b, d, rest.top())
    divisors.product_is_coprime(b * d, rest.bottom(), rest.top())
  }

  Ratio { numerator: rest.numerator, denominator: own_part.mul(other_part).mul(rest.denominator) }
}

// Cancels before it multiplies, for the same reason.
pub fn Ratio.mul(self, other: Ratio) -> Ratio {
  claim result.has_value(@top() * other.top(), @bottom() * other.bottom())

  first = reduced(@numerator, other.denominator)
  second = reduced(other.numerator, @denominator)

  // Each new numerator is coprime to both new denominators.
  proof {
    g = common_divisor(@top(), other.bottom())
    h = common_divisor(other.top(), @bottom())
    divisors.factors_are_coprime(@top(), @bottom(), first.top(), g, second.bottom(), h)
    divisors.factors_are_coprime(other.top(), other.bottom(), second.top(), h, first.bottom(), g)
    divisors.product_is_coprime(first.top(), second.top(), first.bottom())
    divisors.product_is_coprime(first.top(), second.top(), second.bottom())
    divisors.product_is_coprime(first.bottom(), second.bottom(), first.top() * second.top())
  }

  Ratio {
    numerator: first.numerator.mul(second.numerator),
    denominator: first.denominator.mul(second.denominator),
  }
}

pub fn Ratio.abs(self) -> Ratio {
  claim result.top() == absolute(@top()) and result.bottom() == @bottom()

  proof divisors.signs_and_order_are_ignored(@top(), @bottom())

  Ratio { numerator: @numerator.abs(), denominator: @denominator }
}

// Returns this to the power `exponent`, unless that has more than `max_bits` bits. It never works
// out a number of more than twice that length.
pub fn Ratio.pow_within(self, exponent: Integer, max_bits: Size) -> Ratio? {
  require not @numerator.negative, not exponent.negative and not exponent.is_zero(), max_bits > 0

  spec top = power(@top(), exponent.value())
  spec bottom = power(@bottom(), exponent.value())
  claim (result is not none) == (fraction_bits(top, bottom) <= max_bits)
  claim if result is some(found) { found.top() == top and found.bottom() == bottom }

  // Powers stay in lowest terms, and each part's is at least as long as the test below assumes.
  proof {
    power_laws.zero_and_one_are_fixed(exponent.value())
    power_laws.powers_keep_lowest_terms(@top(), @bottom(), exponent.value())
    power_laws.power_is_long(@bottom(), exponent.value())
    if @top() >= 1 { power_laws.power_is_long(@top(), exponent.value()) }
  }

  // Zero and one are their own powers.
  if @bits() <= 1 { return self }
  count = try exponent.to_int()
  if i128(@bits() - 1) * count >= max_bits { return none }

  found = Ratio { numerator: @numerator.pow(count), denominator: @denominator.pow(count) }
  if found.bits() <= max_bits { found } else { none }
}

// Returns none if the root is irrational. In lowest terms, that's unless both parts have one.
pub fn Ratio.root(self, degree: Integer) -> Ratio? {
  require not @numerator.negative, not degree.negative and not degree.is_zero()

  claim if result is some(root) {
    root.top() >= 0
      and Parts { top: root.top(), bottom: root.bottom() }.is_root_of(
        @top(),
        @bottom(),
        degree.value(),
      )
  }

  claim every root: Parts {
    if root.is_root_of(@top(), @bottom(), degree.value()) {
      result is some(found) and found.top() == root.top and found.bottom() == root.bottom
    }
  } by {
    if result is some(found) {
      power_laws.roots_are_unique(found.top(), root.top, degree.value())
      power_laws.roots_are_unique(found.bottom(), root.bottom, degree.value())
    }
  }

  numerator = try exact_root(@numerator, degree)
  denominator = try exact_root(@denominator, degree)
  proof power_laws.powers_keep_lowest_terms(numerator.value(), denominator.value(), degree.value())
  Ratio { numerator, denominator }
}

pub fn Ratio.round(self, rounding: Round) -> Ratio {
  Ratio.from_integer(rounded_quotient(@numerator, @denominator, rounding))
}

// Returns -1, 0 or 1, as this is less than, equal to or greater than the other.
pub fn Ratio.compare(self, other: Ratio) -> Int {
  spec difference = @top() * other.bottom() - other.top() * @bottom()
  claim result == if difference < 0 { -1 } else if difference == 0 { 0 } else { 1 }

  @numerator.mul(other.denominator).compare(other.numerator.mul(@denominator))
}

// Puts a fraction in lowest terms.
pub fn reduced(numerator: Integer, denominator: Integer) -> Ratio {
  require not denominator.negative and not denominator.is_zero()

  spec divisor = common_divisor(numerator.value(), denominator.value())
  claim numerator.value() == divisor * result.top()
    and denominator.value() == divisor * result.bottom()

  common = gcd(numerator, denominator)
  proof divisors.parts_are_coprime(numerator.value(), denominator.value())
  Ratio { numerator: quotient(numerator, common), denominator: quotient(denominator, common) }
}
