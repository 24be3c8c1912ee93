import ./syntax

type Shift = Int where -float.max_exponent + 1100 <= it <= float.max_exponent - 1100

fn reads_back(x: Float) -> Bool {
  figures = syntax.scan(float_text(x), default_marks, 64, allows_percent: false) else return false
  figures.above.to_float() == x and printed_decimal(x).to_float() == x
}

test "a float's text reads back as that float, at any size" (x: F64, shift: Shift) {
  if x.is_finite() {
    expect reads_back(float.scaled(x, 0)) and reads_back(float.scaled(x, shift))
  }
}

test "the text of a float at each edge of a range reads back as that float" {
  significand = F64(each(1 << 52, (1 << 52) + 1, (1 << 53) - 1)) * each(1.0, -1.0)
  exponent = each(-float.max_exponent, -1075, -1074, 971, 972, float.max_exponent)
  expect reads_back(float.scaled(significand, exponent))
}
