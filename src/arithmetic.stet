// The four operations. Each tries Ints, then exact fractions, and uses floats only if it was given
// one.

part of number

pub fn Number.neg(self) -> Number {
  match @form {
    :small(n) if n > Int.min_value() => Number.from_int(-n)
    :small(n) => simplest(Ratio.from_int(n).neg())
    :long(n) => simplest(Ratio.from_integer(n.neg()))
    :fraction(value) => simplest(value.neg())
    :approximate(value, losses) => approximate(value.neg(), losses)
  }
}

pub fn Number.abs(self) -> Number {
  if @sign() < 0 { @neg() } else { self }
}

pub fn Number.add(self, other: Number, max_bits: MaxBits = default_max_bits) -> Number
    fails Problem {
  if @form is :small(a) and other.form is :small(b) and a.checked_add(b) is some(sum) {
    return Number.from_int(sum)
  }

  if @exact_value() is some(a) and other.exact_value() is some(b) {
    return limited(a.add(b), max_bits)
  }

  approximate(@nearest_float().add(other.nearest_float()), @losses().union(other.losses()))
}

pub fn Number.sub(self, other: Number, max_bits: MaxBits = default_max_bits) -> Number
    fails Problem {
  @add(other.neg(), max_bits)
}

pub fn Number.mul(self, other: Number, max_bits: MaxBits = default_max_bits) -> Number
    fails Problem {
  if @form is :small(a) and other.form is :small(b) and a.checked_mul(b) is some(product) {
    return Number.from_int(product)
  }

  if @exact_value() is some(a) and other.exact_value() is some(b) {
    return limited(a.mul(b), max_bits)
  }

  approximate(@nearest_float().mul(other.nearest_float()), @losses().union(other.losses()))
}

// Fails if the divisor is zero, whether exact or approximate.
pub fn Number.div(self, divisor: Number, max_bits: MaxBits = default_max_bits) -> Number
    fails Problem {
  if @exact_value() is some(a) and divisor.exact_value() is some(b) {
    reciprocal = b.reciprocal() else fail Problem.division_by_zero
    return limited(a.mul(reciprocal), max_bits)
  }

  approximate(@nearest_float().div(divisor.nearest_float()), @losses().union(divisor.losses()))
}
