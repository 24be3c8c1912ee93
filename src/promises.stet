// What callers are promised beyond each function's own claims: on exact values, order, bounds,
// roots, signs and formats. Read the `require` and `claim` lines. What follows them is only the
// proof, whose longer steps are in number_laws.stet. None of this is compiled.

part of number

// An exact number's kind is the simplest that holds its value, and its parts have no common factor.
pub proof fn form_is_simplest(x: Number) {
  require x.is_exact()
  claim x.bottom() > 0 and are_coprime(x.top(), x.bottom())
  claim (x.kind() == :fraction) == (x.top() % x.bottom() != 0)
  claim (x.kind() == :small_integer)
    == (x.bottom() == 1 and Int.min_value() <= x.top() <= Int.max_value())
}

// So it doesn't matter how an exact value was reached.
pub proof fn equal_values_are_equal(a: Number, b: Number) {
  require a.is_exact(), b.is_exact()
  claim (a == b) == (a.top() * b.bottom() == b.top() * a.bottom())

  if a.top() * b.bottom() == b.top() * a.bottom() {
    divisors.lowest_terms_are_unique(a.top(), a.bottom(), b.top(), b.bottom())
  }

  if a.form is :long(m) and b.form is :long(n) { m.equals_by_value(n) }
  if a.form is :fraction(m) and b.form is :fraction(n) {
    m.numerator.equals_by_value(n.numerator)
    m.denominator.equals_by_value(n.denominator)
  }
}

// `compare` is a total order, over exact and approximate numbers together.
pub proof fn compare_is_total_order(a: Number, b: Number, c: Number) {
  claim if a.compare(a) returns order { order == 0 }
  claim if a.compare(b) returns forward and b.compare(a) returns backward {
    -1 <= forward <= 1 and backward == -forward
  }

  claim if a.compare(b) returns first
      and b.compare(c) returns second
      and a.compare(c) returns across {
    if first <= 0 and second <= 0 { across == min(first, second) }
  }

  if a.printed_value(system.no_limit) returns some(x)
      and b.printed_value(system.no_limit) returns some(y)
      and c.printed_value(system.no_limit) returns some(z) {
    fractions_are_ordered(x.top(), x.bottom(), y.top(), y.bottom(), z.top(), z.bottom())
  }

  if a.is_exact() and b.is_exact() and c.is_exact() {
    fractions_are_ordered(a.top(), a.bottom(), b.top(), b.bottom(), c.top(), c.bottom())
  }
}

// Swapping the two numbers changes neither the value nor the reasons of `smaller` or `larger`.
pub proof fn swapping_changes_nothing(a: Number, b: Number) {
  claim if a.smaller(b) returns forward and b.smaller(a) returns backward { forward == backward }
  claim if a.larger(b) returns forward and b.larger(a) returns backward { forward == backward }

  if a.is_exact() and b.is_exact() { equal_values_are_equal(a, b) }
}

// Clamping a result again, to the same bounds, changes nothing. The second call can't fail, since
// `clamp` claims that only the bounds decide that.
pub proof fn clamping_again_changes_nothing(x: Number, lowest: Number, highest: Number) {
  claim if x.clamp(lowest, highest) returns once and once.clamp(lowest, highest) returns again {
    again == once
  }

  if x.clamp(lowest, highest) returns once and once.clamp(lowest, highest) returns again {
    if once.form is :approximate(first, _) and again.form is :approximate(second, _) {
      clamp_keeps_to_bounds(x, lowest, highest, again)
      clamp_keeps_to_bounds(once, lowest, highest, once)
      prove first.compare(second) == 0
      prove every reason: Reason { once.has_reason(reason) == again.has_reason(reason) }
    }
  }
}

// `smaller` and `larger` go no further inward than they must. No float that's on the right side of
// both numbers is closer than an approximate result.
pub proof fn no_float_is_closer(a: Number, b: Number, rival: Number) {
  require not (a.is_exact() and b.is_exact()), not rival.is_exact()
  claim if a.smaller(b) returns found and rival.compare(a) <= 0 and rival.compare(b) <= 0 {
    rival.rank() <= found.rank()
  }

  claim if a.larger(b) returns found and rival.compare(a) >= 0 and rival.compare(b) >= 0 {
    rival.rank() >= found.rank()
  }

  if a.smaller(b) returns found {
    reasons_are_ignored(rival, approximate(a.nearest_float(), found.losses()), a, b)
    reasons_are_ignored(rival, approximate(b.nearest_float(), found.losses()), a, b)
  }

  if a.larger(b) returns found {
    reasons_are_ignored(rival, approximate(a.nearest_float(), found.losses()), a, b)
    reasons_are_ignored(rival, approximate(b.nearest_float(), found.losses()), a, b)
  }
}

// An exact result is within its bounds. So is an approximate one if any float is, and then no such
// float is closer to the one that's nearest to x.
pub proof fn clamp_keeps_to_bounds(x: Number, lowest: Number, highest: Number, rival: Number) {
  require not rival.is_exact()
  claim if x.clamp(lowest, highest) returns found {
    if found.is_exact() {
      found.compare(lowest) >= 0 and found.compare(highest) <= 0
    } else if rival.compare(lowest) >= 0 and rival.compare(highest) <= 0 {
      found.compare(lowest) >= 0
        and found.compare(highest) <= 0
        and absolute(found.rank() - x.rank()) <= absolute(rival.rank() - x.rank())
    }
  }

  // The rival is the float nearest to the pick, or one of its neighbors, or further off.
  if x.clamp(lowest, highest) returns found and not found.is_exact() {
    compare_is_total_order(lowest, highest, x)
    compare_is_total_order(highest, lowest, x)
    pick = if x.compare(lowest) < 0 { lowest } else if x.compare(highest) > 0 { highest } else { x }
    prove pick.compare(lowest) >= 0 and pick.compare(highest) <= 0
    prove pick.rank() == min(max(x.rank(), lowest.rank()), highest.rank())
    value = pick.nearest_float()
    nearest = approximate(value, found.losses())
    reasons_are_ignored(rival, nearest, lowest, highest)
    if pick.is_exact() {
      reasons_are_ignored(rival, approximate(value.neighbor(:up), found.losses()), lowest, highest)
      reasons_are_ignored(
        rival,
        approximate(value.neighbor(:down), found.losses()),
        lowest,
        highest,
      )
    } else {
      reasons_are_ignored(pick, nearest, lowest, highest)
    }

    if rival.compare(lowest) >= 0 and rival.compare(highest) <= 0 {
      prove lowest.rank() <= rival.rank() <= highest.rank()
      prove min(pick.rank(), rival.rank()) <= found.rank() <= max(pick.rank(), rival.rank())
    }
  }
}

// A root that says it's exact gives back the number, so there's no exact square root of 2.
pub proof fn exact_root_is_true(x: Number, degree: Int, max_bits: MaxBits) {
  require Int.min_value() <= degree <= Int.max_value()
  claim if x.root(degree, max_bits) returns found and found.is_exact() {
    x.is_exact() and found.is_root_of(x, degree) and sign_of(found.top()) == sign_of(x.top())
  }

  if x.root(degree, max_bits) returns found and found.is_exact() {
    power_laws.zero_and_one_are_fixed(absolute(degree))
    power_laws.sign_of_power(found.top(), absolute(degree))
  }
}

// A root that is itself a fraction comes out exact within the size limit, and is never called
// irrational.
pub proof fn fraction_root_is_exact(x: Number, root: Number, degree: Int, max_bits: MaxBits) {
  require x.is_exact(), root.is_exact(), Int.min_value() <= degree <= Int.max_value(), degree != 0
  require root.is_root_of(x, degree), root.top() >= 0 or degree % 2 != 0
  claim if x.root(degree, max_bits) returns found {
    found.is_outcome(root.top(), root.bottom(), max_bits)
  }

  if x.root(degree, max_bits) returns found {
    outcome_has_the_root(found, x, root, degree, max_bits)
  }
}

// If a power has an answer, its sign is right for every whole number n that could have been rounded
// to give the exponent.
pub proof fn sign_is_never_guessed(base: Number, exponent: Number, n: Int, max_bits: MaxBits) {
  require not exponent.is_exact(), exponent.is_nearest_to(n, 1)
  claim if base.pow(exponent, max_bits) returns found {
    if base.sign() < 0 and n % 2 != 0 { found.sign() <= 0 } else { found.sign() >= 0 }
  }

  if exponent.form is :approximate(value, _) { float.short_integer_stays_odd(value, n) }
}

// Shown text with no ~ is the whole truth, and text with one never reads back as exact.
pub proof fn shown_text_reads_back(format: Format, x: Number, max_bits: MaxBits) {
  claim if format.show(x) returns text {
    if text.starts_with("~") {
      if format.read(text, max_bits) returns found { not found.is_exact() }
    } else {
      x.is_exact()
        and if fraction_bits(x.top(), x.bottom()) <= max_bits { format.read(text, max_bits) == x }
    }
  }

  if format.show(x) returns text
      and not text.starts_with("~")
      and written_in_field(text, format.marks()) is some(written) {
    (above, value) = (written.above, format.rounding_of(x))
    form_is_simplest(x)
    equal_fractions_chain(
      above.top(),
      above.bottom(),
      value.top(),
      value.bottom(),
      x.top(),
      x.bottom(),
    )
    divisors.lowest_terms_are_unique(above.top(), above.bottom(), x.top(), x.bottom())
    divisors.lowest_terms_are_unique(1, 1, 1, 1)
    prove above.bits() == fraction_bits(x.top(), x.bottom()) and written.below.bits() == 1
    prove written.top() == above.top() and written.bottom() == above.bottom()
    if format.read(text, max_bits) returns found and found.is_exact() {
      equal_values_are_equal(found, x)
    }
  }
}

// Showing an exact result of Round gives the same text, with no ~.
pub proof fn show_and_round_agree(format: Format, x: Number, max_bits: MaxBits) {
  claim if format.round(x, max_bits) returns stored
      and stored.is_exact()
      and format.show(x) returns text
      and format.show(stored) returns again {
    not again.starts_with("~") and (text == again or text.bytes == ['~'] + again.bytes)
  }

  if format.round(x, max_bits) returns stored and stored.is_exact() {
    value = format.rounding_of(x)
    divisors.parts_are_coprime(value.top(), value.bottom())
    rounding_again_changes_nothing(format, x, stored)

    // So it's the same figure that's written.
    if format.rounded(x) returns first and format.rounded(stored) returns second {
      first.digits.equals_by_value(second.digits)
      first.exponent.equals_by_value(second.exponent)
      prove first == second
    }
  }
}
