// Why a call has no number to return.
pub table Problem  | message: Str {
  division_by_zero | "can't divide by zero"
  not_real         | "a negative number has no such root or power"
  too_large        | "the number is too large even to approximate"
  not_a_number     | "the text isn't a number"
  not_finite       | "an infinity or NaN isn't a number"
  unknown_sign     | "the exponent is too large to tell whether it's odd"
  crossed_bounds   | "the lowest bound is above the highest"
}

Problem is Shown {
  fn text(self) -> Text { @message }
}
