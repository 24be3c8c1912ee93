// How a number prints. An approximate one starts with ~, so that it isn't exact when it's read
// back.

part of number

// Such as "12", "-1/3", "~1.4142135623730951" or "~1e+100000".
Number is Shown {
  fn text(self) -> Text {
    claim never panics except ["deep recursion", scientific.printed_decimal]
    claim if not @is_exact() {
      result.starts_with("~")
    } else if @bottom() == 1 {
      result == signed_decimal(@top())
    } else {
      result == signed_decimal(@top()) + "/" + signed_decimal(@bottom())
    }

    match @form {
      :small(n) => "{n}"
      :long(n) => "{n}"
      :fraction(value) => "{value.numerator}/{value.denominator}"
      :approximate(value, _) => "~{scientific.float_text(value)}"
    }
  }
}

// The number's text, except that a fraction whose decimal digits end is written with them, so 5/4
// is "1.25". Nothing is rounded, so a third is still "1/3".
pub fn Number.decimal_text(self) -> Text {
  claim never panics except ["deep recursion", scientific.printed_decimal]

  if @form is :fraction(value) and scientific.decimal_text(value) is some(text) { return text }
  "{self}"
}
