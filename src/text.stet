// Numbers as text. An approximate one starts with ~, so that it isn't exact when it's read back.

part of number

// Such as "12", "-1/3", "~1.4142135623730951" or "~1e+100000".
Number is Shown {
  fn text(self) -> Text {
    claim never panics except ["deep recursion", scientific.shown]
    claim if not @is_exact() {
      result.starts_with("~")
    } else if @bottom() == 1 {
      result == signed_decimal(@top())
    } else {
      result == signed_decimal(@top()) + "/" + signed_decimal(@bottom())
    }

    match @form {
      :small(n) => "{n}"
      :long(n) => "{n}"
      :fraction(value) => "{value.numerator}/{value.denominator}"
      :approximate(value, _) => "~{scientific.float_text(value)}"
    }
  }
}

// The number's text, except that a fraction whose decimal digits end is written with them, so 5/4
// is "1.25". Nothing is rounded, so a third is still "1/3".
pub fn Number.decimal_text(self) -> Text {
  claim never panics except ["deep recursion", scientific.shown]

  if @form is :fraction(value) and scientific.decimal_text(value) is some(text) { return text }
  "{self}"
}

// Reads an integer, a decimal such as "0.1" or "6.02e23", or one of those over another, as in
// "-1/3". They're all exact, within the size limit. After a ~, the number is a float.
pub fn Number.parse(text: Str, max_bits: MaxBits = default_max_bits) -> Number fails Problem {
  claim never panics except ["deep recursion"]
  claim if succeeds and text.trim().starts_with("~") { result.has_only(:float_operand) }
  spec written = written_number(text, default_marks, 0)
  claim if succeeds { result.is_reading_of(written, max_bits) }
  claim if fails problem { is_refusal_of(problem, written, max_bits) }

  parse_with(text, default_marks, 0, max_bits)
}

// Multiplies what comes before any "/" by 10^shift, and only then rounds it or applies the limit.
fn parse_with(text: Str, marks: Marks, shift: i8, max_bits: MaxBits) -> Number fails Problem {
  claim if succeeds {
    result.is_reading_of(written_number(text, marks, shift), max_bits)
  }

  claim if fails problem {
    is_refusal_of(problem, written_number(text, marks, shift), max_bits)
  }

  trimmed = text.trim()
  is_float = trimmed.starts_with("~")
  (top, bottom) = trimmed.trim_prefix("~").cut('/')

  // "5 127/128" may be meant as a whole number and a fraction, even where spaces mark groups.
  if bottom is not none and top.trim().has(' ') { fail :not_a_number }

  // Both sides are read before either is worked out, which could fail for another reason.
  top_decimal = scientific.parse(top.trim(), marks, shift, max_bits) else fail :not_a_number

  // With no "/", the divisor is 1.
  proof divisors.lowest_terms_are_unique(1, 1, 1, 1)
  divisor_text = bottom else return from_parsed(top_decimal, is_float, max_bits)
  bottom_decimal = scientific.parse(divisor_text.trim(), marks, 0, max_bits) else fail :not_a_number
  numerator = from_parsed(top_decimal, is_float, max_bits)
  divisor = from_parsed(bottom_decimal, is_float, max_bits)

  // Putting each side in lowest terms first doesn't change the quotient.
  proof if written_number(text, marks, shift) is some(written)
      and numerator.is_exact()
      and divisor.is_exact() {
    (above, below) = (written.above, written.below)
    divisors.parts_are_coprime(above.top(), above.bottom())
    divisors.parts_are_coprime(below.top(), below.bottom())
    (g, h) =
      (common_divisor(above.top(), above.bottom()), common_divisor(below.top(), below.bottom()))
    prove above.top() == g * numerator.top() and above.bottom() == g * numerator.bottom()
    prove below.top() == h * divisor.top() and below.bottom() == h * divisor.bottom()
    prove (below.digits < 0) == (divisor.top() < 0) and (below.digits == 0) == (divisor.top() == 0)
    if divisor.top() != 0 {
      n = numerator.top() * divisor.bottom() * (if divisor.top() < 0 { -1 } else { 1 })
      d = numerator.bottom() * absolute(divisor.top())
      prove written.top() == g * h * n and written.bottom() == g * h * d
      decimal_laws.equal_fractions_reduce_alike(n, d, written.top(), written.bottom())
    }
  }

  numerator.div(divisor, max_bits)
}

fn from_parsed(decimal: Scientific, is_float: Bool, max_bits: MaxBits) -> Number fails Problem {
  claim if succeeds and is_float { result.has_only(:float_operand) }
  claim if fails { fails :too_large }
  claim every written: Written {
    if not is_float and decimal.stands_for(written, max_bits) {
      if succeeds {
        result.is_reduced_outcome(written.top(), written.bottom(), max_bits)
      } else {
        written.bits() > max_bits
      }
    }
  } by {
    if decimal.top() * written.bottom() == written.top() * decimal.bottom() {
      decimal_laws.equal_fractions_reduce_alike(
        decimal.top(),
        decimal.bottom(),
        written.top(),
        written.bottom(),
      )
    }
  }

  if is_float {
    return approximate(decimal.to_float(), Losses { float_operand: true })
  }

  from_scientific(decimal, max_bits)
}
