// Approximate powers, worked out as exp(y * ln(x)) with far more bits than a float keeps.
//
// Rounding x to a float first wouldn't do, as the exponent multiplies its error: (1 + 1/n)^n would
// be 1 for a large n, and not e.
//
// The claims here only bound the size of each step's result, which shows that nothing overflows and
// that a moderate power doesn't fail. Its accuracy is left to the tests.

import big { Integer, bit_size }
import ./divisors { absolute }
import ./float { Float, max_exponent }
import ./power_laws
import ./problem { Problem }
import ./whole { bit_length, quotient, rounded_quotient }

// The binary places that are carried. A float's exponent can use up 61 of them, and its
// significand 53 more.
const places = 192

// How many of those places the series' errors can reach, in a power that's near one. A logarithm
// can be off by some hundreds in the last place.
const noise_bits = 12

const one = Integer.from_int(1).shl(places)

// ln(x) is 2 * atanh((x - 1) / (x + 1)).
const ln_2 = twice_atanh(Operand.of(Integer.from_int(1), Integer.from_int(3)).rounded()).fixed()

// Exactly numerator / denominator * 2^shift, which can hold both a fraction and a float.
pub data Operand { numerator: Integer, denominator: Integer, shift: float.Exponent }
  where not denominator.negative and not denominator.is_zero()

// The number units * 2^shift, which stands for one that's very close to it.
pub type Wide { units: Integer, pub readonly shift: Int }

// The number is below 2^magnitude(), and unless it's zero, above a quarter of that.
pub spec fn Operand.magnitude(self) -> Int {
  bit_size(absolute(@numerator.value())) - bit_size(@denominator.value()) + 1 + @shift
}

// The number is below 2^magnitude().
pub spec fn Wide.magnitude(self) -> Int { bit_size(absolute(@units.value())) + @shift }

pub spec fn Wide.is_negative(self) -> Bool { @units.value() < 0 }

// Whether a power is sure to be in a float's range, going by its operands' magnitudes. That's if
// the exponent times the base's logarithm is well under 2^60. The 1026 is slack in the proof.
pub spec fn is_moderate_power(base: Int, exponent: Int) -> Bool {
  bit_size(absolute(base) + 1026) + exponent <= 57
}

pub fn Operand.of(take numerator: Integer, take denominator: Integer) -> Operand {
  require not denominator.negative and not denominator.is_zero()

  Operand { numerator, denominator, shift: 0 }
}

pub fn Operand.from_integer(take n: Integer) -> Operand { Operand.of(n, Integer.from_int(1)) }

pub fn Operand.from_float(x: Float) -> Operand {
  Operand { ..Operand.from_integer(Integer.from_int(x.significand)), shift: x.exponent }
}

pub fn Operand.rounded(self) -> Wide {
  claim result.magnitude() <= @magnitude() + 1
  claim absolute(result.shift - @shift) <= (1 << 54) + places

  extra = places + bit_length(@denominator) - bit_length(@numerator)
  dividend = shifted(@numerator, extra)
  units = quotient(dividend, @denominator)
  proof {
    length = bit_size(@denominator.value())
    big.bit_size_lower_bound(@denominator.value())
    big.exponents_add(2, places + 1, length - 1)
    prove absolute(units.value()) * @denominator.value() <= absolute(dividend.value())
    prove absolute(units.value()) <= big.power(2, places + 1)
    big.bit_size_at_most(absolute(units.value()), places + 2)
  }

  Wide { units, shift: @shift - extra }
}

pub fn Wide.mul(self, other: Wide) -> Wide {
  proved require absolute(@shift + other.shift) <= Int.max_value()
  claim result.magnitude() <= @magnitude() + other.magnitude()
    and result.shift == @shift + other.shift

  proof power_laws.product_is_short(@units.value(), other.units.value())
  Wide { units: @units.mul(other.units), shift: @shift + other.shift }
}

// Returns none if that would have more than `max_bits` bits.
pub fn Wide.whole_part(self, max_bits: Size) -> Integer? {
  proved require absolute(@shift) <= 3 << 61
  claim if result is some(whole) { absolute(whole.value()) <= big.power(2, max_bits) }

  if bit_length(@units) + @shift > max_bits { return none }
  proof big.power_of_two_is_monotonic(@magnitude(), max_bits)
  Integer.from_sign_and_magnitude(@units.negative, shifted(@units.abs(), @shift).magnitude)
}

pub fn Wide.to_float(self) -> Float fails Problem {
  claim if fails { (fails :too_large) and @magnitude() > max_exponent }
  claim if succeeds and not @is_negative() { result.significand >= 0 }

  float.nearest(@units, Integer.from_int(1)).shifted(@shift)
}

// The size of the base, without its sign, to the power of the exponent.
pub fn power(base: Operand, exponent: Operand) -> Wide fails Problem {
  require not base.numerator.is_zero()
  claim if succeeds { absolute(result.shift) <= (1 << 62) + places } else { fails :too_large }
  claim if succeeds { not result.is_negative() }
  claim if is_moderate_power(base.magnitude(), exponent.magnitude()) {
    succeeds and result.magnitude() <= (1 << 59) + places
  }

  exp(ln(base).mul(exponent.rounded()))
}

// The number as a count of 2^-places.
fn Wide.fixed(self) -> Integer {
  proved require -(1 << 62) <= @shift <= Size.largest() - places
  claim absolute(result.value()) <= big.power(2, @magnitude() + places)
  claim if @units.value() >= 0 { result.value() >= 0 }

  shifted(@units, @shift + places)
}

// The natural logarithm of x, without its sign. It's as precise near 1 as anywhere else.
fn ln(x: Operand) -> Wide {
  proved require x.numerator.value() != 0
  claim result.magnitude() <= bit_size(absolute(x.magnitude()) + 1026)
  claim absolute(result.shift) <= 1 << 56

  // Split x into 2^twos * top / bottom, with the fraction between 2/3 and 4/3.
  var twos = bit_length(x.numerator) - bit_length(x.denominator)
  var top = x.numerator.abs().shl(max(-twos, 0)), bottom = x.denominator.shl(max(twos, 0))
  proof power_laws.same_length_is_close(absolute(x.numerator.value()), x.denominator.value())
  if top.mul_int(3).compare(bottom.mul_int(4)) >= 0 {
    bottom = bottom.shl(1)
    twos += 1
  } else if top.mul_int(3).compare(bottom.mul_int(2)) < 0 {
    top = top.shl(1)
    twos -= 1
  }

  twos += x.shift
  z = Operand.of(top.sub(bottom), top.add(bottom))
  prove 4 * absolute(z.numerator.value()) <= z.denominator.value() and z.denominator.value() >= 2
  proof big.bit_size_is_monotonic(absolute(z.numerator.value()), z.denominator.value() / 2 / 2)
  prove z.magnitude() <= -1
  rest = twice_atanh(z.rounded())
  spec bound = absolute(x.magnitude()) + 1026
  if twos == 0 { return rest }
  units = ln_2.mul_int(twos).add(rest.fixed())
  proof {
    constants_are_in_range()
    big.power_of_two_is_monotonic(rest.magnitude() + places, places + 10)
    prove absolute(ln_2.value() * twos) <= big.power(2, places) * absolute(twos)
    prove absolute(units.value()) <= big.power(2, places) * bound
    big.bit_size_upper_bound(bound)
    big.exponents_add(2, places, bit_size(bound))
    big.bit_size_at_most(absolute(units.value()), places + bit_size(bound))
  }

  Wide { units, shift: -places }
}

// 2z * (1 + z^2/3 + z^4/5 + ...), for a z between -1/3 and 1/3.
fn twice_atanh(z: Wide) -> Wide {
  proved require absolute(z.shift) <= (1 << 54) + places
  claim if z.magnitude() <= 0 { result.magnitude() <= 10 }
  claim result.shift == z.shift + 1 - places

  square = z.mul(z).fixed()
  proof constants_are_in_range()
  proof if z.magnitude() <= 0 {
    big.power_of_two_is_monotonic(z.mul(z).magnitude() + places, places)
  }

  var sum = one, term = one
  for divisor in 3..places by 2 {
    invariant if z.magnitude() <= 0 {
      0 <= term.value() <= one.value() and 0 <= sum.value() <= (divisor - 2) * one.value()
    }

    term = fixed_product(term, square)
    if term.is_zero() { break }
    sum = sum.add(divided(term, divisor))
  }

  proof big.exponents_add(2, places, 8)
  proof if z.magnitude() <= 0 { big.bit_size_at_most(sum.value(), places + 8) }
  z.mul(Wide { units: sum, shift: 1 - places })
}

fn exp(x: Wide) -> Wide fails Problem {
  proved require absolute(x.shift) <= 1 << 62
  claim if succeeds { absolute(result.shift) <= (1 << 62) + places } else { fails :too_large }
  claim if succeeds { not result.is_negative() }
  claim if x.magnitude() <= 58 { succeeds and result.magnitude() <= (1 << 59) + places }

  if x.units.is_zero() { return Wide { units: one, shift: -places } }

  // At 2^61 or more, either way, the result is far outside a float's range.
  if bit_length(x.units) + x.shift > 61 {
    if x.units.negative { return Wide { units: Integer.from_int(0), shift: 0 } }
    fail :too_large
  }

  // This is 2^twos * exp(rest), where rest is small enough for the series to end soon.
  split = x.fixed().div_rem_floor(ln_2) else never
  proof {
    limit = if x.magnitude() <= 58 { 58 } else { 61 }
    big.power_of_two_is_monotonic(x.magnitude() + places, limit + places)
    prove absolute(split.quotient.value()) <= 2 << limit
  }

  twos = split.quotient.to_int() else never
  var sum = one, term = one
  for divisor in 1..places {
    invariant 0 <= term.value() <= one.value() and 0 <= sum.value() <= divisor * one.value()

    term = divided(fixed_product(term, split.remainder), divisor)
    if term.is_zero() { break }
    sum = sum.add(term)
  }

  // The last bits are noise, which grows with x. Left in, it would decide which way a result such
  // as 10^23 goes, which is exactly halfway between two floats.
  noise = noise_bits + twos.abs().bit_width()
  units = rounded_quotient(sum, Integer.from_int(1).shl(noise), :half_even)
  proof big.bit_size_at_most(units.value(), places + 8)
  Wide { units, shift: twos - places + noise }
}

// The product of two counts of 2^-places.
fn fixed_product(a: Integer, b: Integer) -> Integer {
  claim if a.value() >= 0 and 0 <= b.value() <= one.value() { 0 <= result.value() <= a.value() }

  proof constants_are_in_range()
  a.mul(b).shr(places)
}

fn divided(n: Integer, divisor: Int) -> Integer {
  proved require divisor >= 1
  claim if n.value() >= 0 { 0 <= result.value() <= n.value() }

  quotient(n, Integer.from_int(divisor))
}

// n * 2^shift, rounded down.
fn shifted(n: Integer, shift: Int) -> Integer {
  proved require Int.min_value() < shift <= Size.largest()
  claim absolute(result.value()) <= big.power(2, bit_size(absolute(n.value())) + shift)
  claim if n.value() >= 0 { result.value() >= 0 }

  proof {
    length = bit_size(absolute(n.value()))
    big.bit_size_upper_bound(absolute(n.value()))
    if shift >= 0 {
      big.exponents_add(2, length, shift)
    } else {
      big.exponents_add(2, max(length + shift, 0), min(-shift, length))
    }
  }

  // Shifting right by more than n's length changes nothing further.
  if shift >= 0 { n.shl(shift) } else { n.shr(min(-shift, bit_length(n))) }
}

proof fn constants_are_in_range() {
  claim one.value() == big.power(2, places) and bit_size(one.value()) == places + 1
  claim one.value() <= 2 * ln_2.value() and ln_2.value() < one.value()
}
