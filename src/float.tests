// Checks a result against the processor's, unless that left the range where an F64 has 53 bits.
fn agrees(found: Float, expected: F64) -> Bool {
  is_normal = expected.is_finite() and expected.abs() > F64.smallest_normal()
  not is_normal or found.to_f64() == expected
}

test "arithmetic gives an F64's answers" (x: F64, y: F64) {
  if not x.is_finite() or not y.is_finite() {
    expect scaled(x + y, 0) fails :not_finite
    return
  }

  (a, b) = (scaled(x, 0), scaled(y, 0))
  expect a.to_f64() == x and a.neg().to_f64() == -x
  expect a.compare(b) == if x < y { -1 } else if x == y { 0 } else { 1 }
  expect agrees(a.add(b), x + y) and agrees(a.mul(b), x * y)
  if y == 0.0 { expect a.div(b) fails :division_by_zero } else { expect agrees(a.div(b), x / y) }
}

test "a quotient is rounded as an F64's is, at any length" (n: i32, d: i32, extra_bits: u16) {
  if d == 0 { return }
  (numerator, denominator) = (Integer.from_int(n), Integer.from_int(d))
  expected = F64(n) / F64(d)
  expect nearest(numerator.shl(extra_bits), denominator) == scaled(expected, extra_bits)
  expect nearest(numerator, denominator.shl(extra_bits)) == scaled(expected, -Int(extra_bits))
}

test "arithmetic carries on past an F64's range" {
  huge = scaled(1.5, 5000)
  expect huge.to_f64() is none
  expect huge.mul(scaled(2.0, -5000)).to_f64() == 3.0
  expect huge.add(huge) == scaled(3.0, 5000) and huge.add(huge.neg()) == zero
  expect huge.add(scaled(1.0, -max_exponent / 2)) == huge
}

test "past its own range, a float fails or becomes zero" {
  largest = scaled(1.0, max_exponent + 52)
  expect largest.add(largest) fails :too_large
  expect largest.mul(largest) fails :too_large
  expect largest.to_f64() is none

  smallest = scaled(1.0, -max_exponent + 52)
  expect smallest.sign() == 1 and smallest.to_f64() == 0.0
  expect smallest.div(scaled(2.0, 0)) == zero
}

test "an Int is rounded as an F64 is" (n: Int) { expect from_int(n).to_f64() == F64(n) }

test "a tie goes to the even neighbor, even if that has the next exponent" {
  n = each((1 << 53) - 1, (1 << 53) + 1, (1 << 53) + 3, (1 << 54) - 1, Int.max_value())
    * each(1, -1)
  expect from_int(n).to_f64() == F64(n)
    and from_int(Int.min_value()).to_f64() == F64(Int.min_value())
}

test "a float's neighbors are an F64's, on both sides of a power of two" {
  x = F64(each(1 << 52, (1 << 52) + 1, (1 << 53) - 1)) * each(1.0, -1.0)
  expect scaled(x, 0).neighbor(:up) == scaled(x.nextafter(F64.infinity()), 0)
  expect scaled(x, 0).neighbor(:down) == scaled(x.nextafter(-F64.infinity()), 0)
  expect zero.neighbor(:down) == scaled(-1.0, -max_exponent + 52)
}

test "a subnormal F64 keeps its value" {
  x = F64.from_bits(each(1, 3, (1 << 52) - 1, 1 << 52)) * each(1.0, -1.0)
  expect scaled(x, 0).to_f64() == x and scaled(x, 1074).to_f64() == x.ldexp(1074)
}

test "a sum is an F64's at every gap between the exponents" {
  x = F64(each(1 << 52, (1 << 52) + 1, (1 << 53) - 1))
  for gap in 0..=70 {
    for size in [1 << 52, (1 << 52) + 1, (1 << 53) - 1] {
      for y in [F64(size).ldexp(-gap), -F64(size).ldexp(-gap)] {
        expect scaled(x, 0).add(scaled(y, 0)) == scaled(x + y, 0)
        expect scaled(y, 0).add(scaled(x, 0)) == scaled(x + y, 0)
      }
    }
  }
}

test "a float is whole or odd just when its value is" (n: i32, twos: i8) {
  x = F64(n).ldexp(twos / 4)
  expect scaled(x, 0).is_whole() == (x.floor() == x)
  expect scaled(x, 0).is_odd() == (x - 2.0 * (x / 2.0).floor() == 1.0)
}
