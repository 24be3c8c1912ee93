// Reading a number from text. `syntax.scan` finds its figures, and this file works out their value.

part of number

// Reads an integer, a decimal such as "0.1" or "6.02e23", or one of those over another, as in
// "-1/3". They're all exact, within the size limit. After a ~, the number is a float.
pub fn Number.parse(text: Str, max_bits: MaxBits = default_max_bits) -> Number fails Problem {
  claim never panics except ["deep recursion"]
  claim if succeeds and text.trim().starts_with("~") { result.has_only(:float_operand) }
  spec written = written_number(text, default_marks, 0)
  claim if succeeds { result.is_reading_of(written, max_bits) }
  claim if fails problem { is_refusal_of(problem, written, max_bits) }

  from_text(text, default_marks, max_bits, allows_percent: false)
}

// Reads text as `Number.parse` does, but with this format's marks. A final "%" means hundredths.
// The rest of the format is ignored, so nothing is rounded to it. The no-break spaces U+00A0 and
// U+202F count as plain ones, and the curly apostrophe U+2019 as a straight one.
pub fn Format.read(self, text: Str, max_bits: MaxBits = default_max_bits) -> Number fails Problem {
  claim never panics except ["deep recursion"]
  spec seen = as_seen(text)
  claim if succeeds and seen.trim().starts_with("~") { result.has_only(:float_operand) }
  spec written = written_in_field(seen, @marks())
  claim if succeeds { result.is_reading_of(written, max_bits) }
  claim if fails problem { is_refusal_of(problem, written, max_bits) }

  // Most text has nothing to replace, and needn't be copied.
  if text.bytes.is_ascii() {
    proof notation.ascii_is_as_seen(text)
    return from_text(text, @marks(), max_bits, allows_percent: true)
  }

  replaced = text.replace("\u{a0}", " ").replace("\u{202f}", " ").replace("\u{2019}", "'")
  from_text(replaced, @marks(), max_bits, allows_percent: true)
}

// The size limit, or a float's one rounding, applies to each figure, and then to their quotient.
fn from_text(text: Str, marks: Marks, max_bits: MaxBits, allows_percent: Bool) -> Number
    fails Problem {
  spec written = written_text(text, marks, allows_percent)
  claim if succeeds { result.is_reading_of(written, max_bits) }
  claim if fails problem { is_refusal_of(problem, written, max_bits) }

  figures = syntax.scan(text, marks, max_bits, allows_percent) else fail :not_a_number
  numerator = from_figure(figures.above, figures.is_float, max_bits)

  // With no "/", the divisor is 1.
  proof divisors.lowest_terms_are_unique(1, 1, 1, 1)
  below = figures.below else return numerator
  divisor = from_figure(below, figures.is_float, max_bits)
  proof if written is some(value) and numerator.is_exact() and divisor.is_exact() {
    reduced_sides_keep_quotient(value, numerator, divisor, max_bits)
  }

  numerator.div(divisor, max_bits)
}

fn from_figure(decimal: Scientific, is_float: Bool, max_bits: MaxBits) -> Number fails Problem {
  claim if succeeds and is_float { result.has_only(:float_operand) }
  claim if fails { fails :too_large }
  claim every written: Written {
    if not is_float and decimal.stands_for(written, max_bits) {
      if succeeds {
        result.is_reduced_outcome(written.top(), written.bottom(), max_bits)
      } else {
        written.bits() > max_bits
      }
    }
  } by {
    if decimal.top() * written.bottom() == written.top() * decimal.bottom() {
      decimal_laws.equal_fractions_reduce_alike(
        decimal.top(),
        decimal.bottom(),
        written.top(),
        written.bottom(),
      )
    }
  }

  if is_float {
    return approximate(decimal.to_float(), Losses { float_operand: true })
  }

  from_scientific(decimal, max_bits)
}
