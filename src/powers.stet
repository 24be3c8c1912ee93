// Powers and roots. A root is a power whose exponent is a fraction.

part of number

// The result is exact if both numbers are, and it's a fraction within the size limit. Zero to the
// power zero is one.
//
// A negative base needs an exponent that's whole, or an exact fraction with an odd denominator, so
// -8 to the power 1/3 is -2. Anything else fails with `not_real`. With such a base, an approximate
// exponent of 2^53 or more in size fails with `unknown_sign`.
pub fn Number.pow(self, exponent: Number, max_bits: MaxBits = default_max_bits) -> Number
    fails Problem {
  claim never panics except ["deep recursion", whole.estimate_root]
  spec p = exponent.top()
  spec q = exponent.bottom()
  spec is_from_exact = @is_exact() and exponent.is_exact()
  spec is_defined = (@top() != 0 or p >= 0) and (@top() >= 0 or q % 2 == 1)
  spec sign = if @top() < 0 and p % 2 != 0 { -1 } else { 1 }
  claim if succeeds and not is_from_exact { result.inherits(self, exponent) }
  claim if is_from_exact and not is_defined { fails }

  // The sign follows from the operands as they are, though a result may be too close to zero to
  // have one. `sign_is_never_guessed` covers an exponent that was rounded.
  claim if succeeds {
    if @sign() < 0 and exponent.has_odd_top() { result.sign() <= 0 } else { result.sign() >= 0 }
  }

  // There are just four ways to fail.
  claim if @sign() == 0 and exponent.sign() < 0 {
    fails :division_by_zero
  } else if @sign() < 0 and not exponent.suits_negative_base() {
    fails :not_real
  } else if @sign() < 0 and exponent.has_lost_last_digit() {
    fails :unknown_sign
  } else if fails {
    (fails :too_large) and not wide.is_moderate_power(@magnitude(), exponent.magnitude())
  }

  // If the base has a q-th root, the result is its p-th power. If not, it's irrational.
  claim every root: Parts {
    if is_from_exact and is_defined and root.is_root_of(absolute(@top()), @bottom(), q) {
      if succeeds {
        result.is_outcome(sign * root.pow(p).top, root.pow(p).bottom, max_bits)
      } else {
        fraction_bits(root.pow(p).top, root.pow(p).bottom) > max_bits
      }
    }
  }

  claim if succeeds and is_from_exact {
    result.has_only(:irrational)
      or any root: Parts { root.is_root_of(absolute(@top()), @bottom(), q) }
  }

  if @sign() == 0 and exponent.sign() < 0 { fail :division_by_zero }
  is_negative = @sign() < 0 and exponent.keeps_negative()

  size = if @exact_value() is some(base) and exponent.exact_value() is some(exact_exponent) {
    exact_power(base.abs(), exact_exponent, max_bits)
  } else {
    approximate(float_power(@operand(), exponent.operand()), @losses().union(exponent.losses()))
  }

  if is_negative { size.neg() } else { size }
}

// The same as the power 1/degree.
pub fn Number.root(self, degree: Int, max_bits: MaxBits = default_max_bits) -> Number
    fails Problem {
  claim never panics except ["deep recursion", whole.estimate_root]
  claim if succeeds and not @is_exact() { result.inherits(self, self) }
  claim if succeeds and @is_exact() { result.is_root_outcome(self, degree, max_bits) }
  claim if degree == 0 or (@sign() == 0 and degree < 0) {
    fails :division_by_zero
  } else if @sign() < 0 and degree % 2 == 0 {
    fails :not_real
  } else if fails {
    (fails :too_large) and @is_extreme()
  }

  claim if @is_exact() { never fails :too_large }

  exponent = Number.fraction(1, degree)
  proof {
    divisors.coprime_by_weights(sign_of(degree), absolute(degree), sign_of(degree), 0)
    divisors.lowest_terms_are_unique(
      sign_of(degree),
      absolute(degree),
      sign_of(degree),
      absolute(degree),
    )
    divisors.lowest_terms_are_unique(
      sign_of(degree),
      absolute(degree),
      exponent.top(),
      exponent.bottom(),
    )
    prove exponent.is_exactly(sign_of(degree), absolute(degree))
    prove exponent.magnitude() <= 1
    if not @is_extreme() { big.bit_size_at_most(absolute(@magnitude()) + 1026, 56) }
    prove every root: Parts {
      root.pow(1) == root and root.pow(-1) == Parts { top: root.bottom, bottom: root.top }
    }
  }

  @pow(exponent, max_bits)
}

pub fn Number.sqrt(self, max_bits: MaxBits = default_max_bits) -> Number fails Problem {
  claim never panics except ["deep recursion", whole.estimate_root]
  claim if succeeds and not @is_exact() { result.inherits(self, self) }
  claim if succeeds and @is_exact() { result.is_root_outcome(self, 2, max_bits) }
  claim if @sign() < 0 { fails :not_real } else if fails { (fails :too_large) and @is_extreme() }

  claim if @is_exact() and @top() >= 0 { succeeds }

  @root(2, max_bits)
}

// Whether a negative number to this power is negative. Fails if that isn't a real number, or if
// there's no telling.
fn Number.keeps_negative(self) -> Bool fails Problem {
  claim if not @suits_negative_base() {
    fails :not_real
  } else if @has_lost_last_digit() {
    fails :unknown_sign
  } else {
    succeeds
  }

  claim if succeeds { result == @has_odd_top() }

  if @form is :approximate(value, _) {
    if not value.is_whole() { fail :not_real }

    // From 2^53 up, floats are two or more apart, so an odd number would have been rounded to even.
    if value.exponent > 0 { fail :unknown_sign }
    return value.is_odd()
  }

  value = @exact_value() else never
  if not value.denominator.magnitude.is_odd() { fail :not_real }
  value.numerator.magnitude.is_odd()
}

// The root comes first, so that only the result has to be within the size limit.
fn exact_power(base: Ratio, exponent: Ratio, max_bits: MaxBits) -> Number fails Problem {
  proved require base.top() > 0 or (base.top() == 0 and exponent.top() >= 0)

  spec p = exponent.top()
  spec q = exponent.bottom()
  claim if succeeds { result.sign() >= 0 }
  claim if fails {
    (fails :too_large)
      and not wide.is_moderate_power(
        fraction_magnitude(base.top(), base.bottom()),
        fraction_magnitude(p, q),
      )
  }

  claim every root: Parts {
    if root.is_root_of(base.top(), base.bottom(), q) {
      if succeeds {
        result.is_outcome(root.pow(p).top, root.pow(p).bottom, max_bits)
      } else {
        fraction_bits(root.pow(p).top, root.pow(p).bottom) > max_bits
      }
    }
  }

  claim if succeeds {
    result.has_only(:irrational)
      or any root: Parts { root.is_root_of(base.top(), base.bottom(), q) }
  }

  if exponent.is_zero() {
    proof divisors.coprime_means_no_common_factor(0, q, q, 0, 1)
    prove Parts { top: base.top(), bottom: base.bottom() }.is_root_of(base.top(), base.bottom(), q)
    return Number.from_int(1)
  }

  proof power_laws.zero_and_one_are_fixed(q)
  proof base.numerator.magnitude.equals_by_value(big.Nat.zero())
  losses = if base.root(exponent.denominator) is some(root) {
    factor = if exponent.numerator.negative {
      root.reciprocal() else fail :division_by_zero
    } else {
      root
    }

    if factor.pow_within(exponent.numerator.abs(), max_bits) is some(value) {
      return simplest(value)
    }

    Losses { size_limit: true }
  } else {
    Losses { irrational: true }
  }

  approximate(float_power(ratio_operand(base), ratio_operand(exponent)), losses)
}

// Ignores the base's sign.
fn float_power(base: Operand, exponent: Operand) -> Float fails Problem {
  claim if succeeds { result.significand >= 0 }
  claim if fails {
    (fails :too_large) and not wide.is_moderate_power(base.magnitude(), exponent.magnitude())
  }

  if exponent.numerator.is_zero() { return float.from_int(1) }
  if base.numerator.is_zero() { return float.zero }
  wide.power(base, exponent).to_float()
}

fn Number.operand(self) -> Operand {
  claim result.magnitude() == @magnitude()

  proof if @form is :approximate(value, _) and not value.is_zero() {
    big.bit_size_from_bounds(absolute(value.significand), float.precision)
  }

  match @form {
    :small(n) => Operand.from_integer(Integer.from_int(n))
    :long(n) => Operand.from_integer(n)
    :fraction(value) => ratio_operand(value)
    :approximate(value, _) => Operand.from_float(value)
  }
}

fn ratio_operand(value: Ratio) -> Operand { Operand.of(value.numerator, value.denominator) }
