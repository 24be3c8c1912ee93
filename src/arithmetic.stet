// The four operations. Each tries Ints, then exact fractions, and uses floats only if it was given
// one.

part of number

pub fn Number.neg(self) -> Number {
  claim never panics
  claim if @is_exact() {
    result.is_exactly(-@top(), @bottom())
  } else {
    result.inherits(self, self) and result.rank() == -@rank()
  }

  match @form {
    :small(n) if n > Int.min_value() => Number.from_int(-n)
    :small(n) => simplest(Ratio.from_int(n).neg())
    :long(n) => simplest(Ratio.from_integer(n.neg()))
    :fraction(value) => simplest(value.neg())
    :approximate(value, losses) => approximate(value.neg(), losses)
  }
}

pub fn Number.abs(self) -> Number {
  claim never panics
  claim if @is_exact() {
    result.is_exactly(absolute(@top()), @bottom())
  } else {
    result.inherits(self, self) and result.rank() == absolute(@rank())
  }

  if @sign() < 0 { @neg() } else { self }
}

pub fn Number.add(self, other: Number, max_bits: MaxBits = default_max_bits) -> Number
    fails Problem {
  claim never panics except ["deep recursion"]
  spec n = @top() * other.bottom() + other.top() * @bottom()
  spec d = @bottom() * other.bottom()
  claim if @is_exact() and other.is_exact() {
    succeeds and result.is_reduced_outcome(n, d, max_bits) and result.is_nearest_to(n, d)
  } else if succeeds {
    result.inherits(self, other)
  } else {
    (fails :too_large) and (@is_extreme() or other.is_extreme())
  }

  if @form is :small(a) and other.form is :small(b) and a.checked_add(b) is some(sum) {
    proof ints_are_within_limit(sum, 1)
    return Number.from_int(sum)
  }

  if @exact_value() is some(a) and other.exact_value() is some(b) {
    sum = a.add(b)
    proof divisors.lowest_terms_are_unique(n, d, sum.top(), sum.bottom())
    proof float.equal_fractions_rank_alike(n, d, sum.top(), sum.bottom())
    return limited(sum, max_bits)
  }

  approximate(@nearest_float().add(other.nearest_float()), @losses().union(other.losses()))
}

pub fn Number.sub(self, other: Number, max_bits: MaxBits = default_max_bits) -> Number
    fails Problem {
  claim never panics except ["deep recursion"]
  spec n = @top() * other.bottom() - other.top() * @bottom()
  spec d = @bottom() * other.bottom()
  claim if @is_exact() and other.is_exact() {
    succeeds and result.is_reduced_outcome(n, d, max_bits) and result.is_nearest_to(n, d)
  } else if succeeds {
    result.inherits(self, other)
  } else {
    (fails :too_large) and (@is_extreme() or other.is_extreme())
  }

  @add(other.neg(), max_bits)
}

pub fn Number.mul(self, other: Number, max_bits: MaxBits = default_max_bits) -> Number
    fails Problem {
  claim never panics except ["deep recursion"]
  spec n = @top() * other.top()
  spec d = @bottom() * other.bottom()
  claim if @is_exact() and other.is_exact() {
    succeeds and result.is_reduced_outcome(n, d, max_bits) and result.is_nearest_to(n, d)
  } else if succeeds {
    result.inherits(self, other)
  } else {
    (fails :too_large) and (@is_extreme() or other.is_extreme())
  }

  if @form is :small(a) and other.form is :small(b) and a.checked_mul(b) is some(product) {
    proof ints_are_within_limit(product, 1)
    return Number.from_int(product)
  }

  if @exact_value() is some(a) and other.exact_value() is some(b) {
    product = a.mul(b)
    proof divisors.lowest_terms_are_unique(n, d, product.top(), product.bottom())
    proof float.equal_fractions_rank_alike(n, d, product.top(), product.bottom())
    return limited(product, max_bits)
  }

  approximate(@nearest_float().mul(other.nearest_float()), @losses().union(other.losses()))
}

// Fails if the divisor is zero, whether exact or approximate.
pub fn Number.div(self, divisor: Number, max_bits: MaxBits = default_max_bits) -> Number
    fails Problem {
  claim never panics except ["deep recursion"]
  spec n = @top() * divisor.bottom() * (if divisor.top() < 0 { -1 } else { 1 })
  spec d = @bottom() * absolute(divisor.top())
  claim if @is_exact() and divisor.is_exact() {
    if d == 0 {
      fails :division_by_zero
    } else {
      succeeds and result.is_reduced_outcome(n, d, max_bits) and result.is_nearest_to(n, d)
    }
  } else if divisor.sign() == 0 {
    fails :division_by_zero
  } else if succeeds {
    result.inherits(self, divisor)
  } else {
    (fails :too_large) and (@is_extreme() or divisor.is_extreme())
  }

  if @exact_value() is some(a) and divisor.exact_value() is some(b) {
    reciprocal = b.reciprocal() else fail Problem.division_by_zero
    quotient = a.mul(reciprocal)
    proof divisors.lowest_terms_are_unique(n, d, quotient.top(), quotient.bottom())
    proof float.equal_fractions_rank_alike(n, d, quotient.top(), quotient.bottom())
    return limited(quotient, max_bits)
  }

  approximate(@nearest_float().div(divisor.nearest_float()), @losses().union(divisor.losses()))
}
