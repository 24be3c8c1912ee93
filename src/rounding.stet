// Rounding. An exact number stays exact. An approximate one stays approximate, and is rounded as it
// prints, so ~0.3 doesn't go down to ~0.2 for being a hair under 3/10.

part of number

// Rounds to a whole number. By default, that's the nearest, and a half goes away from zero.
pub fn Number.round(self, rounding: Round = :half_up) -> Number {
  claim never panics except ["deep recursion", scientific.printed_decimal]
  claim if @is_exact() {
    result.is_exact()
      and result.bottom() == 1
      and big.is_rounded_quotient(result.top(), @top(), @bottom(), rounding)
  } else {
    result.inherits(self, self)
  }

  match @form {
    :small(_) | :long(_) => self
    :fraction(value) => simplest(value.round(rounding))
    :approximate(value, losses) => {
      whole = round_float(value, 0, rounding) catch _ { never }
      approximate(whole, losses)
    }
  }
}

pub fn Number.floor(self) -> Number {
  claim never panics except ["deep recursion", scientific.printed_decimal]
  claim if @is_exact() {
    result.is_exact()
      and result.bottom() == 1
      and result.top() * @bottom() <= @top() < (result.top() + 1) * @bottom()
  } else {
    result.inherits(self, self)
  }

  @round(:floor)
}

pub fn Number.ceil(self) -> Number {
  claim never panics except ["deep recursion", scientific.printed_decimal]
  claim if @is_exact() {
    result.is_exact()
      and result.bottom() == 1
      and (result.top() - 1) * @bottom() < @top() <= result.top() * @bottom()
  } else {
    result.inherits(self, self)
  }

  @round(:ceiling)
}

// Rounds to a number of decimal places. With -2, that's to a multiple of 100.
pub fn Number.round_to(
  self,
  places: Int,
  rounding: Round = :half_up,
  max_bits: MaxBits = default_max_bits,
) -> Number fails Problem {
  claim never panics except ["deep recursion", scientific.printed_decimal]

  // The true result is a whole number of steps, each of which is step_top / step_bottom.
  spec step_top = power(10, -places)
  spec step_bottom = power(10, places)
  spec steps = rounded(@top() * step_bottom, @bottom() * step_top, rounding)
  claim if @is_exact() {
    if succeeds {
      result.is_reduced_outcome(steps * step_top, step_bottom, max_bits)
    } else {
      reduced_bits(steps * step_top, step_bottom) > max_bits
    }
  }

  claim if succeeds and @is_exact() and float.is_in_f64_range(steps * step_top, step_bottom) {
    result.is_nearest_to(steps * step_top, step_bottom)
  }

  claim if succeeds and not @is_exact() { result.inherits(self, self) }
  claim if fails { (fails :too_large) and absolute(places) >= 1 << 46 }

  value = @exact_value()
    else return approximate(round_float(@nearest_float(), places, rounding), @losses())

  if scientific.ends_within(value, places) {
    proof decimal_laws.rounding_keeps_short_decimal(@top(), @bottom(), step_bottom, rounding)
    proof divisors.lowest_terms_are_unique(steps, step_bottom, value.top(), value.bottom())
    proof float.equal_fractions_rank_alike(steps, step_bottom, value.top(), value.bottom())
    return limited(value, max_bits)
  }

  // The result is within 10^-places of the value without being equal to it, so the product of their
  // denominators is at least 10^places. Here that's too long. It's also too close for a tie between
  // two floats to part them, which a low limit alone wouldn't ensure.
  if places > (max(max_bits, 3 * float.tie_places) + value.bits()) / 3 {
    proof decimal_laws.rounding_far_is_long(value.top(), value.bottom(), places, rounding)
    proof float.rounding_far_keeps_rank(value.top(), value.bottom(), places, steps)
    return approximate(@nearest_float(), Losses { size_limit: true })
  }

  from_scientific(scientific.round_ratio(value, places, rounding), max_bits)
}

fn round_float(x: Float, places: Int, rounding: Round) -> Float fails Problem {
  claim if fails { (fails :too_large) and absolute(places) >= 1 << 46 }

  decimal = scientific.printed_decimal(x)
  if decimal.round(places, rounding) is some(shorter) { shorter.to_float() } else { x }
}
