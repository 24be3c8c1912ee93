// Numbers as text. An approximate one starts with ~, so that it isn't exact when it's read back.

part of number

// Such as "12", "-1/3", "~1.4142135623730951" or "~1e+100000".
Number is Shown {
  fn text(self) -> Text {
    match @form {
      :small(n) => "{n}"
      :long(n) => "{n}"
      :fraction(value) => "{value.numerator}/{value.denominator}"
      :approximate(value, _) => "~{scientific.float_text(value)}"
    }
  }
}

// The number's text, except that a fraction whose decimal digits end is written with them, so 5/4
// is "1.25". Nothing is rounded, so a third is still "1/3".
pub fn Number.decimal_text(self) -> Text {
  if @form is :fraction(value) and scientific.decimal_text(value) is some(text) { return text }
  "{self}"
}

// Reads an integer, a decimal such as "0.1" or "6.02e23", or one of those over another, as in
// "-1/3". They're all exact, within the size limit. After a ~, the number is a float.
pub fn Number.parse(text: Str, max_bits: MaxBits = default_max_bits) -> Number fails Problem {
  claim if succeeds and text.trim().starts_with("~") { result.has_only(:float_operand) }

  trimmed = text.trim()
  is_float = trimmed.starts_with("~")
  (top, bottom) = trimmed.trim_prefix("~").cut('/')
  numerator = parse_decimal(top, is_float, max_bits)
  divisor = bottom else return numerator
  numerator.div(parse_decimal(divisor, is_float, max_bits), max_bits)
}

fn parse_decimal(text: Str, is_float: Bool, max_bits: MaxBits) -> Number fails Problem {
  claim if succeeds and is_float { result.has_only(:float_operand) }

  decimal = scientific.parse(text.trim(), max_bits) else fail :not_a_number
  if is_float {
    return approximate(decimal.to_float(), Losses { float_operand: true })
  }

  from_scientific(decimal, max_bits)
}

fn from_scientific(decimal: Scientific, max_bits: MaxBits) -> Number fails Problem {
  claim if succeeds {
    result.is_reduced_outcome(decimal.top(), decimal.bottom(), max_bits)
  } else {
    reduced_bits(decimal.top(), decimal.bottom()) > max_bits
  }

  proof divisors.parts_are_coprime(decimal.top(), decimal.bottom())
  if decimal.to_ratio(max_bits) is some(value) {
    proof divisors.lowest_terms_are_unique(
      decimal.top(),
      decimal.bottom(),
      value.top(),
      value.bottom(),
    )
    return simplest(value)
  }

  approximate(decimal.to_float(), Losses { size_limit: true })
}
