// The terms that the claims on Number and Format are written in. None of this is compiled.

part of number

// An exact number's value is top() / bottom().
pub spec fn Number.top(self) -> Int {
  match @form {
    :small(n) => n
    :long(n) => n.value()
    :fraction(value) => value.top()
    :approximate(_, _) => 0
  }
}

pub spec fn Number.bottom(self) -> Int {
  if @form is :fraction(value) { value.bottom() } else { 1 }
}

// Where this number's nearest float comes among all the floats.
pub spec fn Number.rank(self) -> Int {
  if @form is :approximate(value, _) { value.rank() } else { float.nearest_rank(@top(), @bottom()) }
}

// The number's size is below 2^magnitude(), and unless it's zero, above a quarter of that.
pub spec fn Number.magnitude(self) -> Int {
  if @form is :approximate(value, _) {
    if value.is_zero() { 0 } else { value.exponent + float.precision }
  } else {
    fraction_magnitude(@top(), @bottom())
  }
}

// Whether the size is beyond about 10^(10^16), or that close to zero. No exact number in memory is.
pub spec fn Number.is_extreme(self) -> Bool { absolute(@magnitude()) > 1 << 55 }

spec fn fraction_magnitude(n: Int, d: Int) -> Int {
  big.bit_size(absolute(n)) - big.bit_size(d) + 1
}

// Whether a negative number to this power is real.
pub spec fn Number.suits_negative_base(self) -> Bool {
  if @form is :approximate(value, _) { value.is_whole() } else { @bottom() % 2 == 1 }
}

// Whether this is approximate and 2^53 or more in size, where floats skip the odd numbers.
pub spec fn Number.has_lost_last_digit(self) -> Bool {
  not @is_exact() and absolute(@rank()) >= float.nearest_rank(1 << 53, 1)
}

// Whether a negative number to this power is negative, if it's real.
pub spec fn Number.has_odd_top(self) -> Bool {
  if @form is :approximate(value, _) { value.is_odd() } else { @top() % 2 != 0 }
}

// Whether this is exact, with that numerator and denominator.
pub spec fn Number.is_exactly(self, top: Int, bottom: Int) -> Bool {
  @is_exact() and @top() == top and @bottom() == bottom
}

// Whether this is exact, with the value n / d.
pub spec fn Number.has_value(self, n: Int, d: Int) -> Bool {
  @is_exact() and @top() * d == n * @bottom()
}

// Whether this is less than the other. Both are exact.
pub spec fn Number.is_below(self, other: Number) -> Bool {
  @top() * other.bottom() < other.top() * @bottom()
}

pub spec fn Number.has_reason(self, reason: Reason) -> Bool {
  @form is :approximate(_, losses) and match reason {
    :float_operand => losses.float_operand
    :irrational => losses.irrational
    :size_limit => losses.size_limit
  }
}

// Whether this is approximate for that reason and no other.
pub spec fn Number.has_only(self, only: Reason) -> Bool {
  not @is_exact() and every reason: Reason { @has_reason(reason) == (reason == only) }
}

// Whether this is approximate, for just the reasons that a and b have.
pub spec fn Number.inherits(self, a: Number, b: Number) -> Bool {
  not @is_exact() and every reason: Reason {
    @has_reason(reason) == (a.has_reason(reason) or b.has_reason(reason))
  }
}

// Whether this is right for a true result of top / bottom, in lowest terms: it's exactly that if
// that's within the size limit, and otherwise it blames the limit.
pub spec fn Number.is_outcome(self, top: Int, bottom: Int, max_bits: Int) -> Bool {
  if fraction_bits(top, bottom) <= max_bits {
    @is_exactly(top, bottom)
  } else {
    @has_only(:size_limit)
  }
}

// The same, for a true result of n / d that may not be in lowest terms. d is positive.
pub spec fn Number.is_reduced_outcome(self, n: Int, d: Int, max_bits: Int) -> Bool {
  divisor = common_divisor(n, d)
  divisor > 0 and @is_outcome(n / divisor, d / divisor, max_bits)
}

// Whether this, if it's approximate, is the float that's nearest to n / d.
pub spec fn Number.is_nearest_to(self, n: Int, d: Int) -> Bool {
  @is_exact() or @rank() == float.nearest_rank(n, d)
}

// Whether this is right for text that spells `written`, which is none if it isn't a number.
spec fn Number.is_reading_of(self, written: WrittenNumber?, max_bits: Int) -> Bool {
  value = written else return false
  if value.is_float { return @has_only(:float_operand) }
  if value.has_long_side(max_bits) { return @has_only(:size_limit) }
  value.below.digits != 0 and @is_reduced_outcome(value.top(), value.bottom(), max_bits)
}

// Whether such text may fail with this problem.
spec fn is_refusal_of(problem: Problem, written: WrittenNumber?, max_bits: Int) -> Bool {
  value = written else return problem == :not_a_number
  if value.is_float or value.has_long_side(max_bits) {
    problem == :too_large or problem == :division_by_zero
  } else {
    problem == :division_by_zero and value.below.digits == 0
  }
}

// Whether this to the power `degree` is x. Both are exact.
pub spec fn Number.is_root_of(self, x: Number, degree: Int) -> Bool {
  (top, bottom) = (power(@top(), absolute(degree)), power(@bottom(), absolute(degree)))
  if degree > 0 {
    top * x.bottom() == x.top() * bottom
  } else {
    bottom * x.bottom() == x.top() * top
  }
}

// Whether this is right for a real root of the exact number x. If both of x's parts have whole
// roots, it's the outcome for those, upside down if the degree is negative. If not, it's
// irrational.
pub spec fn Number.is_root_outcome(self, x: Number, degree: Int, max_bits: Int) -> Bool {
  sign = if x.top() < 0 { -1 } else { 1 }
  (every root: Parts {
    if root.is_root_of(absolute(x.top()), x.bottom(), absolute(degree)) {
      if degree > 0 {
        @is_outcome(sign * root.top, root.bottom, max_bits)
      } else {
        @is_outcome(sign * root.bottom, root.top, max_bits)
      }
    }
  })
    and (@has_only(:irrational) or any root: Parts {
      root.is_root_of(absolute(x.top()), x.bottom(), absolute(degree))
    })
}

// The exact number x, rounded as this format asks.
spec fn Format.rounding_of(self, x: Number) -> Written {
  (n, d) = (x.top(), x.bottom())
  match @precision {
    :significant_digits(count) => to_digits(n, d, count, @rounding)
    :places(count) => if @is_scientific {
      to_digits(n, d, 1 + count, @rounding)
    } else {
      to_places(n, d, if @is_percent { count + 2 } else { count }, @rounding)
    }
  }
}
