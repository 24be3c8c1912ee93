import big { Integer }
import number { Kind, Number }
import ./samples { float, int, long_power, over }

test "a third times three is the integer one" {
  product = over(1, 3).mul(int(3))
  expect product == int(1) and product.kind() == :small_integer and product.to_int() == 1
}

test "integers grow past an Int and shrink back" {
  (largest, least) = (int(Int.max_value()), int(Int.min_value()))
  expect largest.add(int(1)).kind() == :long_integer
  expect largest.add(int(1)).sub(int(1)) == largest
  expect largest.mul(largest).div(largest) == largest
  expect least.neg() == long_power(2, 63) and least.neg().neg() == least
  expect least.abs() == least.div(int(-1))
  expect int(-1).sub(least) == largest
  expect over(Int.min_value(), Int.min_value()) == int(1)
}

test "the size limit applies to the result in lowest terms" {
  longest = long_power(2, 65_535)
  expect longest.is_exact() and int(1).div(longest).is_exact()
  expect longest.mul(over(3, 2)).is_exact() and longest.div(longest) == int(1)
  expect longest.add(longest).reasons() == [:size_limit]
  expect over(1, 2).div(longest).reasons() == [:size_limit]
  expect long_power(2, 65_536).reasons() == [:size_limit]
  expect longest.add(longest, max_bits: 65_537).is_exact()
}

test "a result past the size limit keeps its size, and stays approximate when it shrinks" {
  longest = long_power(2, 65_535)
  four = longest.mul(int(4)).div(longest)
  expect four.to_float() == 4.0 and four.reasons() == [:size_limit]
  expect four.to_int() is none and four.to_fraction() is none
}

test "a float makes every result approximate" {
  x = float(2.0)
  for result in [
    x,
    x.mul(int(0)),
    int(0).div(x),
    x.sub(x),
    x.div(x),
    x.add(over(1, 2)),
    x.neg().abs(),
  ] {
    expect result.kind() == :float and result.reasons() == [:float_operand]
  }

  expect x != int(2)
}

test "reasons add up, in any order" {
  (a, b) = (float(2.0), long_power(2, 70_000))
  expect a.mul(b).reasons() == [:float_operand, :size_limit] and a.mul(b) == b.mul(a)
}

test "there's no infinity, NaN or negative zero" {
  expect float(each(F64.infinity(), -F64.infinity(), F64.nan())) fails :not_finite
  expect each(int(0), int(1), float(1.0)).div(each(int(0), float(0.0))) fails :division_by_zero
  expect over(1, 0) fails :division_by_zero
  expect float(-0.0) == float(0.0)
  expect float(1e300).mul(float(1e300)).to_float() is none
}

test "numbers can be keys" {
  expect Set.of([over(2, 4), over(1, 2), float(0.5), int(1), over(3, 3)]).size == 3
}

type Operation = add | sub | mul | div

// The model never reduces its fraction, and only does so to say what's expected.
test "a chain of operations agrees with schoolbook fractions" (steps: List<(Operation, Int, Int)>) {
  max_bits = 200
  var found = int(1), top = Integer.from_int(1), bottom = Integer.from_int(1)
  for (operation, n, d) in steps {
    if d == 0 or (n == 0 and operation == :div) { continue }
    (found, top, bottom) = match operation {
      :add =>
        (found.add(over(n, d), max_bits), top.mul_int(d).add(bottom.mul_int(n)), bottom.mul_int(d))
      :sub =>
        (found.sub(over(n, d), max_bits), top.mul_int(d).sub(bottom.mul_int(n)), bottom.mul_int(d))
      :mul => (found.mul(over(n, d), max_bits), top.mul_int(n), bottom.mul_int(d))
      :div => (found.div(over(n, d), max_bits), top.mul_int(d), bottom.mul_int(n))
    }

    (numerator, denominator) = lowest_terms(top, bottom)
    expect found.to_float() == top.divide_to_float(bottom)
    if max(numerator.magnitude.bit_length(), denominator.magnitude.bit_length()) > max_bits {
      expect found.reasons() == [:size_limit]
      return
    }

    expect found.to_fraction() == (numerator, denominator) and found.reasons().is_empty()
    expect found.kind() == simplest_kind(numerator, denominator)
  }
}

fn lowest_terms(top: Integer, bottom: Integer) -> (Integer, Integer) {
  common = Integer.from_sign_and_magnitude(bottom.negative, top.magnitude.gcd(bottom.magnitude))
  (
    top.div_rounded(common, :down) else panic("zero"),
    bottom.div_rounded(common, :down) else panic("zero"),
  )
}

fn simplest_kind(numerator: Integer, denominator: Integer) -> Kind {
  if denominator.to_int() != 1 { return :fraction }
  if numerator.to_int() is none { :long_integer } else { :small_integer }
}

// A little past each end of an F64's range.
type DecimalExponent = Int where -350 <= it <= 320

test "an exact number gives the F64 that its text does" (digits: Int, exponent: DecimalExponent) {
  text = "{digits}e{exponent}"
  expected = if text.to_float() is some(x) and x.is_finite() { some(x) } else { none }
  expect Number.parse(text).to_float() == expected
}

test "an exact number is rounded once, at each end of an F64's range" {
  half_of_least = int(1).div(long_power(2, 1075))
  expect half_of_least.to_float() == 0.0
  expect half_of_least.add(int(1).div(long_power(2, 2000))).to_float() == 5e-324

  half_past_largest = long_power(2, 1024).sub(long_power(2, 970))
  expect half_past_largest.to_float() is none
  expect half_past_largest.sub(int(1)).to_float() == F64.max_value()
}
