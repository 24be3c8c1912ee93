// Approximate powers, worked out as exp(y * ln(x)) with far more bits than a float keeps.
//
// Rounding x to a float first wouldn't do, as the exponent multiplies its error: (1 + 1/n)^n would
// be 1 for a large n, and not e.

import big { Integer }
import ./float { Float }
import ./problem { Problem }
import ./whole { bit_length, quotient }

// The binary places that are carried. A float's exponent can use up 61 of them, and its
// significand 53 more.
const places = 192

const one = Integer.from_int(1).shl(places)

// ln(x) is 2 * atanh((x - 1) / (x + 1)).
const ln_2 = twice_atanh(Operand.of(Integer.from_int(1), Integer.from_int(3)).rounded()).fixed()

// Exactly numerator / denominator * 2^shift, which can hold both a fraction and a float. The
// denominator is positive.
pub data Operand { numerator: Integer, denominator: Integer, shift: Int }

// The number units * 2^shift, which stands for one that's very close to it.
pub type Wide { units: Integer, shift: Int }

pub fn Operand.of(take numerator: Integer, take denominator: Integer) -> Operand {
  Operand { numerator, denominator, shift: 0 }
}

pub fn Operand.from_integer(take n: Integer) -> Operand { Operand.of(n, Integer.from_int(1)) }

pub fn Operand.from_float(x: Float) -> Operand {
  Operand { ..Operand.from_integer(Integer.from_int(x.significand)), shift: x.exponent }
}

pub fn Operand.rounded(self) -> Wide {
  extra = places + bit_length(@denominator) - bit_length(@numerator)
  Wide { units: quotient(shifted(@numerator, extra), @denominator), shift: @shift - extra }
}

pub fn Wide.mul(self, other: Wide) -> Wide {
  Wide { units: @units.mul(other.units), shift: @shift + other.shift }
}

pub fn Wide.whole_part(self) -> Integer {
  Integer.from_sign_and_magnitude(@units.negative, shifted(@units.abs(), @shift).magnitude)
}

pub fn Wide.to_float(self) -> Float fails Problem {
  float.nearest(@units, Integer.from_int(1)).shifted(@shift)
}

// The size of the base, without its sign, to the power of the exponent.
pub fn power(base: Operand, exponent: Operand) -> Wide fails Problem {
  require not base.numerator.is_zero()

  exp(ln(base).mul(exponent.rounded()))
}

// The number as a count of 2^-places.
fn Wide.fixed(self) -> Integer { shifted(@units, @shift + places) }

// The natural logarithm of x, without its sign. It's as precise near 1 as anywhere else.
fn ln(x: Operand) -> Wide {
  // Split x into 2^twos * top / bottom, with the fraction between 2/3 and 4/3.
  var twos = bit_length(x.numerator) - bit_length(x.denominator)
  var top = x.numerator.abs().shl(max(-twos, 0)), bottom = x.denominator.shl(max(twos, 0))
  if top.mul_int(3).compare(bottom.mul_int(4)) >= 0 {
    bottom = bottom.shl(1)
    twos += 1
  } else if top.mul_int(3).compare(bottom.mul_int(2)) < 0 {
    top = top.shl(1)
    twos -= 1
  }

  twos += x.shift
  rest = twice_atanh(Operand.of(top.sub(bottom), top.add(bottom)).rounded())
  if twos == 0 { return rest }
  Wide { units: ln_2.mul_int(twos).add(rest.fixed()), shift: -places }
}

// 2z * (1 + z^2/3 + z^4/5 + ...), for a z between -1/3 and 1/3.
fn twice_atanh(z: Wide) -> Wide {
  square = z.mul(z).fixed()
  var sum = one, term = one
  for divisor in 3..places by 2 {
    term = term.mul(square).shr(places)
    if term.is_zero() { break }
    sum = sum.add(quotient(term, Integer.from_int(divisor)))
  }

  z.mul(Wide { units: sum, shift: 1 - places })
}

fn exp(x: Wide) -> Wide fails Problem {
  if x.units.is_zero() { return Wide { units: one, shift: -places } }

  // At 2^61 or more, either way, the result is far outside a float's range.
  if bit_length(x.units) + x.shift > 61 {
    if x.units.negative { return Wide { units: Integer.from_int(0), shift: 0 } }
    fail :too_large
  }

  // This is 2^twos * exp(rest), where rest is small enough for the series to end soon.
  split = x.fixed().div_rem_floor(ln_2) else panic("ln(2) isn't zero")
  twos = split.quotient.to_int() else panic("x is below 2^61")
  var sum = one, term = one
  for divisor in 1..places {
    term = quotient(term.mul(split.remainder).shr(places), Integer.from_int(divisor))
    if term.is_zero() { break }
    sum = sum.add(term)
  }

  Wide { units: sum, shift: twos - places }
}

// n * 2^shift, rounded down.
fn shifted(n: Integer, shift: Int) -> Integer {
  // Shifting right by more than n's length changes nothing further.
  if shift >= 0 { n.shl(shift) } else { n.shr(min(-shift, bit_length(n))) }
}
