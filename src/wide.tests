fn operand(x: F64) -> Operand { Operand.from_float(float.scaled(x, 0)) }

fn over(numerator: Int, denominator: Int) -> Operand {
  Operand.of(Integer.from_int(numerator), Integer.from_int(denominator))
}

test "a square root is the one that the processor gives" (x: F64) {
  if x.is_finite() and x > 0.0 {
    expect power(operand(x), over(1, 2)).to_float().to_f64() == x.sqrt()
  }
}

test "a power is within one step of the standard library's" (x: F64, y: i16) {
  exponent = F64(y) / 64.0
  expected = x.abs().pow(exponent)
  if x.is_finite() and x != 0.0 and expected.is_finite() {
    found = power(operand(x), operand(exponent)).to_float().to_f64() else panic("infinite")
    expect expected.nextafter(0.0) <= found <= expected.nextafter(F64.infinity())
  }
}

test "a base very close to one keeps its precision" {
  n = Integer.from_int(10).pow(each(20, 300, 5000))
  exponent = Operand.from_integer(n)
  expect power(Operand.of(n.add_int(1), n), exponent).to_float().to_f64() == 2.718281828459045
  expect power(Operand.of(n.sub_int(1), n), exponent).to_float().to_f64() == 0.36787944117144233
}

test "a power of two comes out whole, up to the ends of the range" {
  twos = each(0, 1, -1, 1_000_000, float.max_exponent, -float.max_exponent + 52)
  expect power(over(2, 1), over(twos, 1)).to_float() == float.scaled(1.0, twos)
}

test "a power outside the range fails or is zero" {
  huge = Operand { ..over(1, 1), shift: each(61, 62, 63, 64, float.max_exponent) }
  expect power(over(3, 1), huge) fails :too_large
  expect power(over(1, 3), huge).to_float() == float.zero
  expect power(over(1, 1), huge).to_float().to_f64() == 1.0
  expect power(over(3, 1), Operand { ..huge, shift: -huge.shift }).to_float().to_f64() == 1.0
}
