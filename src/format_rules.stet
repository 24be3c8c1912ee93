// The terms that Format's claims are written in. None of this is compiled.

part of number

// The exact number x, rounded as this format asks.
spec fn Format.rounding_of(self, x: Number) -> Written {
  (n, d) = (x.top(), x.bottom())
  match @precision {
    :significant_digits(count) => to_digits(n, d, count, @rounding)
    :places(count) => if @is_scientific {
      to_digits(n, d, 1 + count, @rounding)
    } else {
      to_places(n, d, if @is_percent { count + 2 } else { count }, @rounding)
    }
  }
}

// Shown text with no ~ is the whole truth, and text with one never reads back as exact.
pub proof fn shown_text_reads_back(format: Format, x: Number, max_bits: MaxBits) {
  claim if format.show(x) returns text {
    if text.starts_with("~") {
      if format.read(text, max_bits) returns found { not found.is_exact() }
    } else {
      x.is_exact()
        and if fraction_bits(x.top(), x.bottom()) <= max_bits { format.read(text, max_bits) == x }
    }
  }

  if format.show(x) returns text
      and not text.starts_with("~")
      and written_in_field(text, format.marks()) is some(written) {
    (above, value) = (written.above, format.rounding_of(x))
    form_is_simplest(x)
    equal_fractions_chain(
      above.top(),
      above.bottom(),
      value.top(),
      value.bottom(),
      x.top(),
      x.bottom(),
    )
    divisors.lowest_terms_are_unique(above.top(), above.bottom(), x.top(), x.bottom())
    divisors.lowest_terms_are_unique(1, 1, 1, 1)
    prove above.bits() == fraction_bits(x.top(), x.bottom()) and written.below.bits() == 1
    prove written.top() == above.top() and written.bottom() == above.bottom()
    if format.read(text, max_bits) returns found and found.is_exact() {
      equal_values_are_equal(found, x)
    }
  }
}

proof fn equal_fractions_chain(a: Int, b: Int, c: Int, d: Int, e: Int, f: Int) {
  require d > 0, a * d == c * b, e * d == c * f
  claim a * f == e * b
}

// Showing an exact result of Round gives the same text, with no ~.
pub proof fn show_and_round_agree(format: Format, x: Number, max_bits: MaxBits) {
  claim if format.round(x, max_bits) returns stored
      and stored.is_exact()
      and format.show(x) returns text
      and format.show(stored) returns again {
    not again.starts_with("~") and (text == again or text.bytes == ['~'] + again.bytes)
  }

  if format.round(x, max_bits) returns stored and stored.is_exact() {
    value = format.rounding_of(x)
    divisors.parts_are_coprime(value.top(), value.bottom())
    rounding_again_changes_nothing(format, x, stored)

    // So it's the same figure that's written.
    if format.rounded(x) returns first and format.rounded(stored) returns second {
      first.digits.equals_by_value(second.digits)
      first.exponent.equals_by_value(second.exponent)
      prove first == second
    }
  }
}

proof fn rounding_again_changes_nothing(format: Format, x: Number, stored: Number) {
  spec value = format.rounding_of(x)

  require x.is_exact(), stored.has_value(value.top(), value.bottom())

  claim format.rounding_of(stored) == value

  (n, d) = (stored.top(), stored.bottom())
  match format.kept_precision() {
    :places(_) => digit_laws.places_are_kept(n, d, value, format.rounding)
    :significant_digits(count) =>
      digit_laws.digits_are_kept(x.top(), x.bottom(), n, d, count, format.rounding)
  }
}
