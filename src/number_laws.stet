// Steps in the proofs about Number and Format. No caller relies on them, and none is compiled.

part of number

proof fn level_numbers_are_equal(a: Number, b: Number) {
  require b.is_exact(), a.has_value(b.top(), b.bottom())
  claim a == b

  divisors.lowest_terms_are_unique(a.top(), a.bottom(), b.top(), b.bottom())
  if a.form is :long(m) and b.form is :long(n) { m.equals_by_value(n) }
  if a.form is :fraction(m) and b.form is :fraction(n) {
    m.numerator.equals_by_value(n.numerator)
    m.denominator.equals_by_value(n.denominator)
  }
}

proof fn compare_is_transitive(a: Number, b: Number, c: Number) {
  claim if a.compare(b) returns first
      and b.compare(c) returns second
      and a.compare(c) returns across {
    if first <= 0 and second <= 0 { across == min(first, second) }
  }

  if a.printed_value(system.no_limit) returns some(x)
      and b.printed_value(system.no_limit) returns some(y)
      and c.printed_value(system.no_limit) returns some(z) {
    fractions_are_ordered(x.top(), x.bottom(), y.top(), y.bottom(), z.top(), z.bottom())
  }
}

proof fn fractions_are_ordered(a: Int, b: Int, c: Int, d: Int, e: Int, f: Int) {
  require b > 0, d > 0, f > 0
  claim if a * d <= c * b and c * f <= e * d {
    a * f <= e * b and (a * f == e * b) == (a * d == c * b and c * f == e * d)
  }

  // The whole gap is the sum of the two smaller ones.
  prove (e * b - a * f) * d == (c * b - a * d) * f + (e * d - c * f) * b
}

// The approximate half of `clamp_keeps_to_bounds`.
proof fn clamped_float_is_closest(x: Number, lowest: Number, highest: Number, rival: Number) {
  require not rival.is_exact()
  claim if x.clamp(lowest, highest) returns found
      and not found.is_exact()
      and rival.compare(lowest) >= 0
      and rival.compare(highest) <= 0 {
    found.compare(lowest) >= 0
      and found.compare(highest) <= 0
      and absolute(found.rank() - x.rank()) <= absolute(rival.rank() - x.rank())
  }

  // The rival is the float nearest to the pick, or one of its neighbors, or further off.
  if x.clamp(lowest, highest) returns found and not found.is_exact() {
    compare_is_total_order(lowest, highest, x)
    compare_is_total_order(highest, lowest, x)
    pick = if x.compare(lowest) < 0 { lowest } else if x.compare(highest) > 0 { highest } else { x }
    prove pick.compare(lowest) >= 0 and pick.compare(highest) <= 0
    prove pick.rank() == min(max(x.rank(), lowest.rank()), highest.rank())
    value = pick.nearest_float()
    nearest = approximate(value, found.losses())
    reasons_are_ignored(rival, nearest, lowest, highest)
    if pick.is_exact() {
      reasons_are_ignored(rival, approximate(value.neighbor(:up), found.losses()), lowest, highest)
      reasons_are_ignored(
        rival,
        approximate(value.neighbor(:down), found.losses()),
        lowest,
        highest,
      )
    } else {
      reasons_are_ignored(pick, nearest, lowest, highest)
    }

    if rival.compare(lowest) returns to_lowest
        and rival.compare(highest) returns to_highest
        and to_lowest >= 0
        and to_highest <= 0 {
      prove lowest.rank() <= rival.rank() <= highest.rank()
      prove min(pick.rank(), rival.rank()) <= found.rank() <= max(pick.rank(), rival.rank())
    }
  }
}

proof fn clamped_float_stays(x: Number, lowest: Number, highest: Number, once: Number) {
  require not once.is_exact(), x.clamp(lowest, highest) returns once
  claim if once.clamp(lowest, highest) returns again { again == once }

  if once.clamp(lowest, highest) returns again
      and once.form is :approximate(first, _)
      and again.form is :approximate(second, _) {
    clamp_keeps_to_bounds(x, lowest, highest, again)
    clamp_keeps_to_bounds(once, lowest, highest, once)
    prove first.compare(second) == 0
    prove every reason: Reason { once.has_reason(reason) == again.has_reason(reason) }
  }
}

// Two floats with the same value compare alike with each bound, whatever their reasons are.
proof fn reasons_are_ignored(a: Number, b: Number, lowest: Number, highest: Number) {
  require not a.is_exact(), not b.is_exact()
  claim if a.rank() == b.rank() {
    a.compare(lowest) == b.compare(lowest) and a.compare(highest) == b.compare(highest)
  }

  if a.form is :approximate(first, _) and b.form is :approximate(second, _) {
    prove (first.compare(second) == 0) == (a.rank() == b.rank())
  }
}

proof fn outcome_has_the_root(found: Number, x: Number, root: Number, degree: Int, max_bits: Int) {
  require x.is_exact(), root.is_exact(), degree != 0, found.is_root_outcome(x, degree, max_bits)
  require root.is_root_of(x, degree), root.top() >= 0 or degree % 2 != 0
  claim found.is_outcome(root.top(), root.bottom(), max_bits)

  form_is_simplest(x)
  form_is_simplest(root)

  // For a negative degree, it's the reciprocal that has x as its power.
  count = absolute(degree)
  power_laws.zero_and_one_are_fixed(count)
  size = absolute(root.top())
  parts = if degree > 0 {
    Parts { top: size, bottom: root.bottom() }
  } else {
    Parts { top: root.bottom(), bottom: size }
  }

  power_laws.sign_of_power(root.top(), count)
  big.power_is_nonnegative(size, count)
  prove parts.bottom > 0
  prove power(parts.top, count) * x.bottom() == absolute(x.top()) * power(parts.bottom, count)
  prove (root.top() < 0) == (x.top() < 0)
  divisors.signs_and_order_are_ignored(size, root.bottom())
  divisors.signs_and_order_are_ignored(x.top(), x.bottom())
  power_laws.powers_keep_lowest_terms(parts.top, parts.bottom, count)
  divisors.lowest_terms_are_unique(absolute(x.top()), x.bottom(), absolute(x.top()), x.bottom())
  divisors.lowest_terms_are_unique(
    absolute(x.top()),
    x.bottom(),
    power(parts.top, count),
    power(parts.bottom, count),
  )
  prove parts.is_root_of(absolute(x.top()), x.bottom(), count)
  prove root.top() == (if x.top() < 0 { -1 } else { 1 }) * size
}

// No size limit is too low for an Int, or for a fraction of two.
proof fn ints_are_within_limit(n: Int, d: Int) {
  require absolute(n) <= 1 << 63, 0 < d <= 1 << 63

  spec divisor = common_divisor(n, d)
  claim fraction_bits(n / divisor, d / divisor) <= 64
  claim divisor > 0 and (n / divisor) * d == n * (d / divisor)
  claim if d == 1 { divisor == 1 }

  divisors.parts_are_coprime(n, d)
  big.bit_size_at_most(absolute(n / common_divisor(n, d)), 64)
  big.bit_size_at_most(d / common_divisor(n, d), 64)
}

// Putting each side of a "/" in lowest terms first doesn't change the quotient.
proof fn reduced_sides_keep_quotient(
  written: WrittenNumber,
  numerator: Number,
  divisor: Number,
  max_bits: Int,
) {
  spec above = written.above
  spec below = written.below

  require numerator.is_exact(), numerator.is_reduced_outcome(above.top(), above.bottom(), max_bits)
  require divisor.is_exact(), divisor.is_reduced_outcome(below.top(), below.bottom(), max_bits)

  spec n = numerator.top() * divisor.bottom() * (if divisor.top() < 0 { -1 } else { 1 })
  spec d = numerator.bottom() * absolute(divisor.top())
  claim (below.digits == 0) == (d == 0)
  claim if d != 0 {
    common_divisor(written.top(), written.bottom()) > 0
      and written.top() / common_divisor(written.top(), written.bottom())
        == n / common_divisor(n, d)
      and written.bottom() / common_divisor(written.top(), written.bottom())
        == d / common_divisor(n, d)
  }

  divisors.parts_are_coprime(above.top(), above.bottom())
  divisors.parts_are_coprime(below.top(), below.bottom())
  (g, h) =
    (common_divisor(above.top(), above.bottom()), common_divisor(below.top(), below.bottom()))
  prove above.top() == g * numerator.top() and above.bottom() == g * numerator.bottom()
  prove below.top() == h * divisor.top() and below.bottom() == h * divisor.bottom()
  if divisor.top() != 0 {
    prove written.top() == g * h * n and written.bottom() == g * h * d
    decimal_laws.equal_fractions_reduce_alike(n, d, written.top(), written.bottom())
  }
}

// Text that spells just the value of x is read as x.
proof fn exact_text_reads_back(
  format: Format,
  text: Str,
  value: Written,
  x: Number,
  max_bits: MaxBits,
) {
  require x.has_value(value.top(), value.bottom()), as_seen(text) == text
  require written_in_field(text, format.marks()) is some(found)
    and not found.is_float
    and found.is_just(value)
  claim if fraction_bits(x.top(), x.bottom()) <= max_bits { format.read(text, max_bits) == x }

  if written_in_field(text, format.marks()) is some(written) {
    above = written.above
    divisors.lowest_terms_are_unique(above.top(), above.bottom(), x.top(), x.bottom())
    prove above.bits() == fraction_bits(x.top(), x.bottom()) and written.below.bits() == 1
    prove written.top() == above.top() and written.bottom() == above.bottom()
    if format.read(text, max_bits) returns found and found.is_exact() {
      equal_values_are_equal(found, x)
    }
  }
}

proof fn stored_number_has_same_figure(format: Format, x: Number, stored: Number, max_bits: Int) {
  spec value = format.rounding_of(x)

  require x.is_exact(), stored.is_exact()
  require stored.is_reduced_outcome(value.top(), value.bottom(), max_bits)

  claim stored.has_value(value.top(), value.bottom()) and format.rounding_of(stored) == value
  claim if format.rounded(x) returns first and format.rounded(stored) returns second {
    first == second
  }

  divisors.parts_are_coprime(value.top(), value.bottom())
  rounding_again_changes_nothing(format, x, stored)
  if format.rounded(x) returns first and format.rounded(stored) returns second {
    first.digits.equals_by_value(second.digits)
    first.exponent.equals_by_value(second.exponent)
  }
}

proof fn rounding_again_changes_nothing(format: Format, x: Number, stored: Number) {
  spec value = format.rounding_of(x)

  require x.is_exact(), stored.has_value(value.top(), value.bottom())

  claim format.rounding_of(stored) == value

  (n, d) = (stored.top(), stored.bottom())
  match format.kept_precision() {
    :places(_) => digit_laws.places_are_kept(n, d, value, format.rounding)
    :significant_digits(count) =>
      digit_laws.digits_are_kept(x.top(), x.bottom(), n, d, count, format.rounding)
  }
}
