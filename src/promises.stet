// What callers are promised beyond each function's own claims: on exact values, order, bounds,
// roots, signs and formats. Read the `require` and `claim` lines. What follows them is only the
// proof, whose longer steps are in number_laws.stet. None of this is compiled.

part of number

// An exact number's kind is the simplest that holds its value, and its parts have no common factor.
pub proof fn form_is_simplest(x: Number) {
  require x.is_exact()
  claim x.bottom() > 0 and are_coprime(x.top(), x.bottom())
  claim (x.kind() == :fraction) == (x.top() % x.bottom() != 0)
  claim (x.kind() == :small_integer)
    == (x.bottom() == 1 and Int.min_value() <= x.top() <= Int.max_value())
}

// So it doesn't matter how an exact value was reached.
pub proof fn equal_values_are_equal(a: Number, b: Number) {
  require a.is_exact(), b.is_exact()
  claim (a == b) == (a.top() * b.bottom() == b.top() * a.bottom())

  if a.has_value(b.top(), b.bottom()) { level_numbers_are_equal(a, b) }
}

// `compare` is a total order, over exact and approximate numbers together.
pub proof fn compare_is_total_order(a: Number, b: Number, c: Number) {
  claim if a.compare(a) returns order { order == 0 }
  claim if a.compare(b) returns forward and b.compare(a) returns backward {
    -1 <= forward <= 1 and backward == -forward
  }

  claim if a.compare(b) returns first
      and b.compare(c) returns second
      and a.compare(c) returns across {
    if first <= 0 and second <= 0 { across == min(first, second) }
  }

  compare_is_transitive(a, b, c)
}

// Swapping the two numbers changes neither the value nor the reasons of `smaller` or `larger`.
pub proof fn swapping_changes_nothing(a: Number, b: Number) {
  claim if a.smaller(b) returns forward and b.smaller(a) returns backward { forward == backward }
  claim if a.larger(b) returns forward and b.larger(a) returns backward { forward == backward }

  if a.is_exact() and b.is_exact() { equal_values_are_equal(a, b) }
}

// Clamping a result again, to the same bounds, changes nothing. The second call can't fail, since
// `clamp` claims that only the bounds decide that.
pub proof fn clamping_again_changes_nothing(x: Number, lowest: Number, highest: Number) {
  claim if x.clamp(lowest, highest) returns once and once.clamp(lowest, highest) returns again {
    again == once
  }

  if x.clamp(lowest, highest) returns once and not once.is_exact() {
    clamped_float_stays(x, lowest, highest, once)
  }
}

// `smaller` and `larger` go no further inward than they must. No float that's on the right side of
// both numbers is closer than an approximate result.
pub proof fn no_float_is_closer(a: Number, b: Number, rival: Number) {
  require not (a.is_exact() and b.is_exact()), not rival.is_exact()
  claim if a.smaller(b) returns found and rival.compare(a) <= 0 and rival.compare(b) <= 0 {
    rival.rank() <= found.rank()
  }

  claim if a.larger(b) returns found and rival.compare(a) >= 0 and rival.compare(b) >= 0 {
    rival.rank() >= found.rank()
  }

  losses = a.losses().union(b.losses())
  reasons_are_ignored(rival, approximate(a.nearest_float(), losses), a, b)
  reasons_are_ignored(rival, approximate(b.nearest_float(), losses), a, b)
}

// An exact result is within its bounds. So is an approximate one if any float is, and then no such
// float is closer to the one that's nearest to x.
pub proof fn clamp_keeps_to_bounds(x: Number, lowest: Number, highest: Number, rival: Number) {
  require not rival.is_exact()
  claim if x.clamp(lowest, highest) returns found {
    if found.is_exact() {
      found.compare(lowest) >= 0 and found.compare(highest) <= 0
    } else if rival.compare(lowest) >= 0 and rival.compare(highest) <= 0 {
      found.compare(lowest) >= 0
        and found.compare(highest) <= 0
        and absolute(found.rank() - x.rank()) <= absolute(rival.rank() - x.rank())
    }
  }

  clamped_float_is_closest(x, lowest, highest, rival)
}

// A root that says it's exact gives back the number, so there's no exact square root of 2.
pub proof fn exact_root_is_true(x: Number, degree: Int, max_bits: MaxBits) {
  require Int.min_value() <= degree <= Int.max_value()
  claim if x.root(degree, max_bits) returns found and found.is_exact() {
    x.is_exact() and found.is_root_of(x, degree) and sign_of(found.top()) == sign_of(x.top())
  }

  if x.root(degree, max_bits) returns found and found.is_exact() {
    power_laws.zero_and_one_are_fixed(absolute(degree))
    power_laws.sign_of_power(found.top(), absolute(degree))
  }
}

// A root that is itself a fraction comes out exact within the size limit, and is never called
// irrational.
pub proof fn fraction_root_is_exact(x: Number, root: Number, degree: Int, max_bits: MaxBits) {
  require x.is_exact(), root.is_exact(), Int.min_value() <= degree <= Int.max_value(), degree != 0
  require root.is_root_of(x, degree), root.top() >= 0 or degree % 2 != 0
  claim if x.root(degree, max_bits) returns found {
    found.is_outcome(root.top(), root.bottom(), max_bits)
  }

  if x.root(degree, max_bits) returns found {
    outcome_has_the_root(found, x, root, degree, max_bits)
  }
}

// If a power has an answer, its sign is right for every whole number n that could have been rounded
// to give the exponent.
pub proof fn sign_is_never_guessed(base: Number, exponent: Number, n: Int, max_bits: MaxBits) {
  require not exponent.is_exact(), exponent.is_nearest_to(n, 1)
  claim if base.pow(exponent, max_bits) returns found {
    if base.sign() < 0 and n % 2 != 0 { found.sign() <= 0 } else { found.sign() >= 0 }
  }

  if exponent.form is :approximate(value, _) { float.short_integer_stays_odd(value, n) }
}

// Shown text with no ~ is the whole truth, and text with one never reads back as exact.
pub proof fn shown_text_reads_back(format: Format, x: Number, max_bits: MaxBits) {
  claim if format.show(x) returns text {
    if text.starts_with("~") {
      if format.read(text, max_bits) returns found { not found.is_exact() }
    } else {
      x.is_exact()
        and if fraction_bits(x.top(), x.bottom()) <= max_bits { format.read(text, max_bits) == x }
    }
  }

  if format.show(x) returns text and not text.starts_with("~") {
    exact_text_reads_back(format, text, format.rounding_of(x), x, max_bits)
  }
}

// Showing an exact result of Round gives the same text, with no ~.
pub proof fn show_and_round_agree(format: Format, x: Number, max_bits: MaxBits) {
  claim if format.round(x, max_bits) returns stored
      and stored.is_exact()
      and format.show(x) returns text
      and format.show(stored) returns again {
    not again.starts_with("~") and (text == again or text.bytes == ['~'] + again.bytes)
  }

  if format.round(x, max_bits) returns stored and stored.is_exact() {
    stored_number_has_same_figure(format, x, stored, max_bits)
  }
}
