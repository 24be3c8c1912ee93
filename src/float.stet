// Floats with an F64's precision and a far wider range. An integer past the size limit is too large
// for an F64, and would otherwise become an infinity.

import big { Integer }
import ./problem { Problem }
import ./whole { bit_length }

pub const precision = 53
pub const max_exponent = 1 << 60

type Significand = Int where it == 0 or (1 << 52) <= it < (1 << 53) or -(1 << 53) < it <= -(1 << 52)
type Exponent = Int where -max_exponent <= it <= max_exponent

// The number significand * 2^exponent. Each has one form, so == compares values. There's no NaN,
// infinity or negative zero.
pub type Float { pub readonly significand: Significand, pub readonly exponent: Exponent }
  where significand != 0 or exponent == 0

Float is Equal

pub const zero = Float { significand: 0, exponent: 0 }

// Returns x * 2^shift, or zero if that's too close to zero to hold.
pub fn scaled(x: F64, shift: Int) -> Float fails Problem {
  if not x.is_finite() { fail :not_finite }
  if x == 0.0 { return zero }

  (fraction, own_exponent) = x.frexp()
  exponent = i128(shift) + own_exponent - precision
  if exponent > max_exponent { fail :too_large }
  if exponent < -max_exponent { return zero }

  bits = fraction.ldexp(precision).to_int() else panic("frexp returns a fraction below one")
  significand = Significand.of(bits) else panic("frexp returns a fraction of at least a half")
  Float { significand, exponent: Int(exponent) }
}

pub fn from_int(n: Int) -> Float {
  scaled(F64(n), 0) catch _ { panic("every Int is in range") }
}

// Returns the float nearest to numerator / denominator. A tie goes to the even one.
pub fn nearest(numerator: Integer, denominator: Integer) -> Float {
  require not denominator.is_zero()

  // With both at the same length, the quotient is well inside an F64's range.
  shift = bit_length(numerator) - bit_length(denominator)
  quotient = numerator.shl(max(-shift, 0)).divide_to_float(denominator.shl(max(shift, 0)))
  scaled(quotient else panic("the quotient is below two"), shift) catch _ {
    panic("no integer in memory is long enough to be out of range")
  }
}

// Returns the nearest F64, or none if that would be infinite.
pub fn Float.to_f64(self) -> F64? {
  x = F64(@significand).ldexp(@exponent)
  if x.is_finite() { x } else { none }
}

// Returns the same number as an F64, unless it's outside the range where an F64 has all 53 bits.
pub fn Float.to_normal_f64(self) -> F64? {
  if -1074 <= @exponent <= 971 { @to_f64() } else { none }
}

pub fn Float.is_zero(self) -> Bool { @significand == 0 }

pub fn Float.sign(self) -> Int { @significand.sign() }

pub fn Float.is_whole(self) -> Bool { @is_zero() or @exponent + @significand.trailing_zeros() >= 0 }

pub fn Float.is_odd(self) -> Bool {
  not @is_zero() and @exponent + @significand.trailing_zeros() == 0
}

pub fn Float.neg(self) -> Float { Float { significand: -@significand, exponent: @exponent } }

pub fn Float.add(self, other: Float) -> Float fails Problem {
  if @is_zero() { return other }
  if other.is_zero() { return self }

  // If ldexp drops any of the smaller one, that was far too little to change the sum.
  shift = max(@exponent, other.exponent)
  own = F64(@significand).ldexp(@exponent - shift)
  scaled(own + F64(other.significand).ldexp(other.exponent - shift), shift)
}

pub fn Float.mul(self, other: Float) -> Float fails Problem {
  scaled(F64(@significand) * F64(other.significand), @exponent + other.exponent)
}

pub fn Float.div(self, divisor: Float) -> Float fails Problem {
  if divisor.is_zero() { fail :division_by_zero }
  scaled(F64(@significand) / F64(divisor.significand), @exponent - divisor.exponent)
}

// Returns -1, 0 or 1, as this is less than, equal to or greater than the other.
pub fn Float.compare(self, other: Float) -> Int {
  if @sign() != other.sign() { return (@sign() - other.sign()).sign() }
  if @exponent != other.exponent { return (@exponent - other.exponent).sign() * @sign() }
  (@significand - other.significand).sign()
}
