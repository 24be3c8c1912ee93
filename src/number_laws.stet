// Steps in the proofs about Number and Format. No caller relies on them, and none is compiled.

part of number

proof fn fractions_are_ordered(a: Int, b: Int, c: Int, d: Int, e: Int, f: Int) {
  require b > 0, d > 0, f > 0
  claim if a * d <= c * b and c * f <= e * d {
    a * f <= e * b and (a * f == e * b) == (a * d == c * b and c * f == e * d)
  }

  // The whole gap is the sum of the two smaller ones.
  prove (e * b - a * f) * d == (c * b - a * d) * f + (e * d - c * f) * b
}

// Two floats with the same value compare alike with each bound, whatever their reasons are.
proof fn reasons_are_ignored(a: Number, b: Number, lowest: Number, highest: Number) {
  require not a.is_exact(), not b.is_exact()
  claim if a.rank() == b.rank() {
    a.compare(lowest) == b.compare(lowest) and a.compare(highest) == b.compare(highest)
  }

  if a.form is :approximate(first, _) and b.form is :approximate(second, _) {
    prove (first.compare(second) == 0) == (a.rank() == b.rank())
  }
}

proof fn outcome_has_the_root(found: Number, x: Number, root: Number, degree: Int, max_bits: Int) {
  require x.is_exact(), root.is_exact(), degree != 0, found.is_root_outcome(x, degree, max_bits)
  require root.is_root_of(x, degree), root.top() >= 0 or degree % 2 != 0
  claim found.is_outcome(root.top(), root.bottom(), max_bits)

  form_is_simplest(x)
  form_is_simplest(root)

  // For a negative degree, it's the reciprocal that has x as its power.
  count = absolute(degree)
  power_laws.zero_and_one_are_fixed(count)
  size = absolute(root.top())
  parts = if degree > 0 {
    Parts { top: size, bottom: root.bottom() }
  } else {
    Parts { top: root.bottom(), bottom: size }
  }

  power_laws.sign_of_power(root.top(), count)
  big.power_is_nonnegative(size, count)
  prove parts.bottom > 0
  prove power(parts.top, count) * x.bottom() == absolute(x.top()) * power(parts.bottom, count)
  prove (root.top() < 0) == (x.top() < 0)
  divisors.signs_and_order_are_ignored(size, root.bottom())
  divisors.signs_and_order_are_ignored(x.top(), x.bottom())
  power_laws.powers_keep_lowest_terms(parts.top, parts.bottom, count)
  divisors.lowest_terms_are_unique(absolute(x.top()), x.bottom(), absolute(x.top()), x.bottom())
  divisors.lowest_terms_are_unique(
    absolute(x.top()),
    x.bottom(),
    power(parts.top, count),
    power(parts.bottom, count),
  )
  prove parts.is_root_of(absolute(x.top()), x.bottom(), count)
  prove root.top() == (if x.top() < 0 { -1 } else { 1 }) * size
}

// No size limit is too low for an Int, or for a fraction of two.
proof fn ints_are_within_limit(n: Int, d: Int) {
  require absolute(n) <= 1 << 63, 0 < d <= 1 << 63

  spec divisor = common_divisor(n, d)
  claim fraction_bits(n / divisor, d / divisor) <= 64
  claim divisor > 0 and (n / divisor) * d == n * (d / divisor)
  claim if d == 1 { divisor == 1 }

  divisors.parts_are_coprime(n, d)
  big.bit_size_at_most(absolute(n / common_divisor(n, d)), 64)
  big.bit_size_at_most(d / common_divisor(n, d), 64)
}

// Putting each side of a "/" in lowest terms first doesn't change the quotient.
proof fn reduced_sides_keep_quotient(
  written: WrittenNumber,
  numerator: Number,
  divisor: Number,
  max_bits: Int,
) {
  spec above = written.above
  spec below = written.below

  require numerator.is_exact(), numerator.is_reduced_outcome(above.top(), above.bottom(), max_bits)
  require divisor.is_exact(), divisor.is_reduced_outcome(below.top(), below.bottom(), max_bits)

  spec n = numerator.top() * divisor.bottom() * (if divisor.top() < 0 { -1 } else { 1 })
  spec d = numerator.bottom() * absolute(divisor.top())
  claim (below.digits == 0) == (d == 0)
  claim if d != 0 {
    common_divisor(written.top(), written.bottom()) > 0
      and written.top() / common_divisor(written.top(), written.bottom())
        == n / common_divisor(n, d)
      and written.bottom() / common_divisor(written.top(), written.bottom())
        == d / common_divisor(n, d)
  }

  divisors.parts_are_coprime(above.top(), above.bottom())
  divisors.parts_are_coprime(below.top(), below.bottom())
  (g, h) =
    (common_divisor(above.top(), above.bottom()), common_divisor(below.top(), below.bottom()))
  prove above.top() == g * numerator.top() and above.bottom() == g * numerator.bottom()
  prove below.top() == h * divisor.top() and below.bottom() == h * divisor.bottom()
  prove (below.digits < 0) == (divisor.top() < 0) and (below.digits == 0) == (divisor.top() == 0)
  if divisor.top() != 0 {
    prove written.top() == g * h * n and written.bottom() == g * h * d
    decimal_laws.equal_fractions_reduce_alike(n, d, written.top(), written.bottom())
  }
}

proof fn equal_fractions_chain(a: Int, b: Int, c: Int, d: Int, e: Int, f: Int) {
  require d > 0, a * d == c * b, e * d == c * f
  claim a * f == e * b
}

proof fn rounding_again_changes_nothing(format: Format, x: Number, stored: Number) {
  spec value = format.rounding_of(x)

  require x.is_exact(), stored.has_value(value.top(), value.bottom())

  claim format.rounding_of(stored) == value

  (n, d) = (stored.top(), stored.bottom())
  match format.kept_precision() {
    :places(_) => digit_laws.places_are_kept(n, d, value, format.rounding)
    :significant_digits(count) =>
      digit_laws.digits_are_kept(x.top(), x.bottom(), n, d, count, format.rounding)
  }
}
