// Powers and roots. A root is a power whose exponent is a fraction.

part of number

// The result is exact if both numbers are, and it's a fraction within the size limit. Zero to the
// power zero is one.
//
// A negative base needs an exponent that's whole, or an exact fraction with an odd denominator, so
// -8 to the power 1/3 is -2. Anything else fails with `not_real`.
pub fn Number.pow(self, exponent: Number, max_bits: MaxBits = default_max_bits) -> Number
    fails Problem {
  if @sign() == 0 and exponent.sign() < 0 { fail :division_by_zero }
  is_negative = @sign() < 0 and exponent.keeps_negative()

  size = if @exact_value() is some(base) and exponent.exact_value() is some(exact_exponent) {
    exact_power(base.abs(), exact_exponent, max_bits)
  } else {
    approximate(float_power(@operand(), exponent.operand()), @losses().union(exponent.losses()))
  }

  if is_negative { size.neg() } else { size }
}

// The same as the power 1/degree.
pub fn Number.root(self, degree: Int, max_bits: MaxBits = default_max_bits) -> Number
    fails Problem {
  @pow(Number.fraction(1, degree), max_bits)
}

pub fn Number.sqrt(self, max_bits: MaxBits = default_max_bits) -> Number fails Problem {
  @root(2, max_bits)
}

// Whether a negative number to this power is negative. Fails if that isn't a real number.
fn Number.keeps_negative(self) -> Bool fails Problem {
  if @form is :approximate(value, _) {
    if not value.is_whole() { fail :not_real }
    return value.is_odd()
  }

  value = @exact_value() else panic("a number that isn't approximate is exact")
  if not value.denominator.magnitude.is_odd() { fail :not_real }
  value.numerator.magnitude.is_odd()
}

// The root comes first, so that only the result has to be within the size limit.
fn exact_power(base: Ratio, exponent: Ratio, max_bits: MaxBits) -> Number fails Problem {
  if exponent.is_zero() { return Number.from_int(1) }

  losses = if base.root(exponent.denominator) is some(root) {
    factor = if exponent.numerator.negative {
      root.reciprocal() else fail :division_by_zero
    } else {
      root
    }

    if factor.pow_within(exponent.numerator.abs(), max_bits) is some(power) {
      return simplest(power)
    }

    Losses { size_limit: true }
  } else {
    Losses { irrational: true }
  }

  approximate(float_power(ratio_operand(base), ratio_operand(exponent)), losses)
}

// Ignores the base's sign.
fn float_power(base: Operand, exponent: Operand) -> Float fails Problem {
  if exponent.numerator.is_zero() { return float.from_int(1) }
  if base.numerator.is_zero() { return float.zero }
  wide.power(base, exponent).to_float()
}

fn Number.operand(self) -> Operand {
  match @form {
    :small(n) => Operand.from_integer(Integer.from_int(n))
    :long(n) => Operand.from_integer(n)
    :fraction(value) => ratio_operand(value)
    :approximate(value, _) => Operand.from_float(value)
  }
}

fn ratio_operand(value: Ratio) -> Operand { Operand.of(value.numerator, value.denominator) }
