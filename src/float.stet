// Floats with an F64's precision and a far wider range. An integer past the size limit is too large
// for an F64, and would otherwise become an infinity.

import big { Integer, power }
import ./decimal_laws
import ./divisors { absolute }
import ./float_laws { is_scale, nearest_place }
import ./problem { Problem }
import ./whole { bit_length, rounded_quotient }

pub const precision = 53
pub const max_exponent = 1 << 60

// In an F64's range, a tie between two floats ends within this many places, binary or decimal.
// That's more than an F64's own ties need, since a subnormal has all 53 bits here.
pub const tie_places = 1129

// Such a tie has fewer significant decimal digits than this, and at most 806. It takes fewer digits
// than places, because the smallest ties start with over 300 zeros.
pub const tie_digits = 1100

type Significand = Int where it == 0 or (1 << 52) <= it < (1 << 53) or -(1 << 53) < it <= -(1 << 52)
pub type Exponent = Int where -max_exponent <= it <= max_exponent

pub table Direction | step: Int {
  down              | -1
  up                | 1
}

// The number significand * 2^exponent. Each has one form, so == compares values. There's no NaN,
// infinity or negative zero.
pub type Float { pub readonly significand: Significand, pub readonly exponent: Exponent }
  where significand != 0 or exponent == 0

Float is Equal

pub const zero = Float { significand: 0, exponent: 0 }

// Numbers the floats in order, with zero at 0.
pub spec fn Float.rank(self) -> Int {
  size = (@exponent + max_exponent) * (1 << 52) + absolute(@significand)
  if @significand < 0 { -size } else if @significand == 0 { 0 } else { size }
}

// Whether a float with this rank is one step from a float with the other. Ranks skip around zero.
pub spec fn is_neighbor_of(rank: Int, other: Int) -> Bool {
  absolute(rank - other) == if other == 0 { 1 << 52 } else { 1 }
}

// The rank of the float that's nearest to n / d.
pub spec fn nearest_rank(n: Int, d: Int) -> Int {
  if n == 0 or d <= 0 { return 0 }
  size = max(max_exponent * (1 << 52) + nearest_place(absolute(n), d), 0)
  if n < 0 { -size } else { size }
}

// Whether n / d is within an F64's range, subnormals included, or only just outside it.
pub spec fn is_in_f64_range(n: Int, d: Int) -> Bool {
  n != 0 and -1075 <= big.bit_size(absolute(n)) - big.bit_size(d) <= 1024
}

pub proof fn ranks_keep_order(n: Int, d: Int, other_n: Int, other_d: Int) {
  require d > 0, other_d > 0
  claim if n * other_d <= other_n * d { nearest_rank(n, d) <= nearest_rank(other_n, other_d) }

  if n * other_d <= other_n * d {
    if n > 0 { float_laws.nearest_keeps_order(n, d, other_n, other_d) }
    if other_n < 0 { float_laws.nearest_keeps_order(-other_n, other_d, -n, d) }
  }
}

pub proof fn equal_fractions_rank_alike(n: Int, d: Int, other_n: Int, other_d: Int) {
  require d > 0, other_d > 0, n * other_d == other_n * d
  claim nearest_rank(n, d) == nearest_rank(other_n, other_d)

  ranks_keep_order(n, d, other_n, other_d)
  ranks_keep_order(other_n, other_d, n, d)
}

// With enough places, rounding n / d to steps / 10^places doesn't change its nearest float.
pub proof fn rounding_far_keeps_rank(n: Int, d: Int, places: Int, steps: Int) {
  spec tens = power(10, places)

  require d > 0, 3 * places >= 3 * tie_places + big.bit_size(d), absolute(steps * d - n * tens) < d

  claim if is_in_f64_range(steps, tens) { nearest_rank(n, d) == nearest_rank(steps, tens) }

  if is_in_f64_range(steps, tens) {
    exponent = float_laws.scale(absolute(steps), tens)
    bits = max(-exponent, 0) + 1
    decimal_laws.tens_hold_twos(places, bits, d)
    float_laws.close_fractions_round_alike(absolute(n), d, absolute(steps), tens)
  }
}

// Below 2^53, a float is odd just if the integer that it's nearest to is.
pub proof fn short_integer_stays_odd(x: Float, n: Int) {
  require x.rank() == nearest_rank(n, 1)
  claim if absolute(x.rank()) < nearest_rank(1 << 53, 1) { x.is_odd() == (n % 2 != 0) }

  // A longer integer rounds to 2^53 or more, and a shorter one isn't rounded at all.
  ranks_keep_order(1 << 53, 1, absolute(n), 1)
  if absolute(n) < 1 << 53 { prove x == from_short(n) }
}

// Returns x * 2^shift, or zero if that's too close to zero to hold.
pub fn scaled(x: F64, shift: Int) -> Float fails Problem {
  claim if not x.is_finite() {
    fails :not_finite
  } else if fails {
    (fails :too_large) and shift > max_exponent - 1000
  }

  if not x.is_finite() { fail :not_finite }

  // A subnormal has no hidden bit, and the same exponent as the lowest normal numbers.
  stored_exponent = Int((x.bits() >> 52) & 0x7ff)
  size = Int(x.bits() & ((1 << 52) - 1)) + if stored_exponent == 0 { 0 } else { 1 << 52 }
  from_short(if x < 0.0 { -size } else { size })
    .shifted(i128(shift) + max(stored_exponent, 1) - 1075)
}

// Returns the nearest float.
pub fn from_int(n: Int) -> Float {
  claim result.rank() == nearest_rank(n, 1) and absolute(result.exponent) <= (1 << 54) + precision

  if -(1 << 53) < n < 1 << 53 { return from_short(n) }

  // Halving first keeps the least Int from overflowing.
  dropped = (n / 2).abs().bit_width() + 1 - precision
  size = (n.mul_div(1, 1 << dropped, :half_even) else never).abs()
  proof {
    big.power_of_two_is_shift(dropped)

    // Just 53 bits are left, for each length that an Int can have.
    prove is_scale(dropped, absolute(n), 1) by { cases dropped }
    float_laws.scale_is_unique(dropped, absolute(n), 1)

    // An Int rounds as a long integer would.
    prove big.is_rounded_quotient(size, absolute(n), 1 << dropped, :half_even)
    decimal_laws.rounding_is_unique(size, absolute(n), power(2, dropped), :half_even)
  }

  from_rounded(n < 0, size, dropped)
}

// For an integer that needs no rounding.
fn from_short(n: Int) -> Float {
  require -(1 << 53) < n < 1 << 53
  claim result.rank() == nearest_rank(n, 1) and -precision < result.exponent <= 0
  claim result.is_odd() == (n % 2 != 0)

  if n == 0 { return zero }
  spare_bits = precision - n.abs().bit_width()
  size = n.abs() << spare_bits
  proof {
    big.power_of_two_is_shift(spare_bits)
    prove size == absolute(n) * power(2, spare_bits)
    float_laws.scale_is_unique(-spare_bits, absolute(n), 1)
  }

  significand = if n < 0 { -size } else { size }
  prove (significand.trailing_zeros() == spare_bits) == (n % 2 != 0) by { cases spare_bits }
  Float { significand, exponent: -spare_bits }
}

// Returns the float nearest to numerator / denominator. A tie goes to the even one.
pub fn nearest(numerator: Integer, denominator: Integer) -> Float {
  require not denominator.is_zero()
  claim if denominator.value() > 0 {
    result.rank() == nearest_rank(numerator.value(), denominator.value())
  }

  claim absolute(result.exponent) <= (1 << 54) + precision
  claim result.is_zero() == numerator.is_zero()
  claim if numerator.negative == denominator.negative { result.significand >= 0 }
  claim result.exponent <= big.bit_size(absolute(numerator.value()))

  if numerator.is_zero() { return zero }

  // Scale the fraction to have 53 bits before the point. The parts' lengths can be one off.
  spec n = absolute(numerator.value())
  spec d = absolute(denominator.value())
  proof float_laws.lengths_give_scale(n, d)
  var exponent = bit_length(numerator) - bit_length(denominator) - (precision - 1)
  var top = numerator.magnitude.shl(max(-exponent, 0)).to_integer()
  bottom = denominator.magnitude.shl(max(exponent, 0)).to_integer()
  if top.compare(bottom.shl(precision - 1)) < 0 {
    top = top.shl(1)
    exponent -= 1
  }

  whole = rounded_quotient(top, bottom, :half_even)
  proof {
    float_laws.scale_is_unique(exponent, n, d)
    float_laws.significand_is_in_range(exponent, n, d)
    decimal_laws.rounding_is_unique(
      whole.value(),
      n * power(2, -exponent),
      d * power(2, exponent),
      :half_even,
    )
  }

  from_rounded(numerator.negative != denominator.negative, whole.to_int() else never, exponent)
}

// Rounding up can carry into the next exponent.
fn from_rounded(is_negative: Bool, size: Int, exponent: Int) -> Float {
  proved require 1 << 52 <= size <= 1 << 53 and absolute(exponent) < max_exponent

  carry = if size == 1 << precision { 1 } else { 0 }
  kept = if carry == 1 { size / 2 } else { size }
  Float { significand: if is_negative { -kept } else { kept }, exponent: exponent + carry }
}

// Returns this times 2^shift, or zero if that's too close to zero to hold.
pub fn Float.shifted(self, shift: i128) -> Float fails Problem {
  require -(i128(1) << 64) <= shift <= i128(1) << 64

  exponent = shift + @exponent
  if @is_zero() or exponent < -max_exponent { return zero }
  if exponent > max_exponent { fail :too_large }
  Float { significand: @significand, exponent: Int(exponent) }
}

// Returns the nearest F64, or none if that would be infinite.
pub fn Float.to_f64(self) -> F64? {
  x = F64(@significand).ldexp(@exponent)
  if x.is_finite() { x } else { none }
}

// Returns the same number as an F64, unless it's outside the range where an F64 has all 53 bits.
pub fn Float.to_normal_f64(self) -> F64? {
  if -1074 <= @exponent <= 971 { @to_f64() } else { none }
}

pub fn Float.is_zero(self) -> Bool { @significand == 0 }

pub fn Float.sign(self) -> Int { @significand.sign() }

pub fn Float.is_whole(self) -> Bool { @is_zero() or @exponent + @significand.trailing_zeros() >= 0 }

pub fn Float.is_odd(self) -> Bool {
  not @is_zero() and @exponent + @significand.trailing_zeros() == 0
}

pub fn Float.neg(self) -> Float { Float { significand: -@significand, exponent: @exponent } }

// Returns the next float in that direction.
pub fn Float.neighbor(self, direction: Direction) -> Float {
  proved require absolute(@exponent) < max_exponent
  claim result.rank()
    == if @is_zero() { direction.step * (1 << 52) } else { @rank() + direction.step }

  if @is_zero() {
    return Float { significand: direction.step * (1 << 52), exponent: -max_exponent }
  }

  // Below a power of two, the floats are twice as close together.
  size = (@significand + direction.step).abs()
  if size < 1 << 52 {
    return Float { significand: @sign() * ((1 << 53) - 1), exponent: @exponent - 1 }
  }

  from_rounded(@significand < 0, size, @exponent)
}

pub fn Float.add(self, other: Float) -> Float fails Problem {
  claim if fails {
    (fails :too_large) and max(@exponent, other.exponent) > max_exponent - 1000
  }

  if @is_zero() { return other }
  if other.is_zero() { return self }

  (larger, smaller) = if @exponent >= other.exponent { (self, other) } else { (other, self) }
  gap = larger.exponent - smaller.exponent

  // That far down, the smaller one is too little to change the sum.
  if gap > 60 { return larger }
  scaled(F64(larger.significand) + F64(smaller.significand) / F64(1 << gap), larger.exponent)
}

pub fn Float.mul(self, other: Float) -> Float fails Problem {
  claim if fails {
    (fails :too_large) and @exponent + other.exponent > max_exponent - 1000
  }

  scaled(F64(@significand) * F64(other.significand), @exponent + other.exponent)
}

pub fn Float.div(self, divisor: Float) -> Float fails Problem {
  claim if divisor.significand == 0 {
    fails :division_by_zero
  } else if fails {
    (fails :too_large) and @exponent - divisor.exponent > max_exponent - 1000
  }

  if divisor.is_zero() { fail :division_by_zero }
  scaled(F64(@significand) / F64(divisor.significand), @exponent - divisor.exponent)
}

// Returns -1, 0 or 1, as this is less than, equal to or greater than the other.
pub fn Float.compare(self, other: Float) -> Int {
  claim result == if @rank() < other.rank() { -1 } else if @rank() == other.rank() { 0 } else { 1 }
  claim (result == 0) == (self == other)

  if @sign() != other.sign() { return (@sign() - other.sign()).sign() }
  if @exponent != other.exponent { return (@exponent - other.exponent).sign() * @sign() }
  (@significand - other.significand).sign()
}
