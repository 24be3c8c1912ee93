import number { Number }
import ./samples { float, int, long_power, over }

// Whether Smaller and Larger give just these results, with a and b in either order.
fn sorts_to(a: Number, b: Number, lower: Number, higher: Number) -> Bool {
  a.smaller(b) == lower
    and b.smaller(a) == lower
    and a.larger(b) == higher
    and b.larger(a) == higher
}

fn just_over_a_third() -> Number { over(1, 3).add(int(1).div(long_power(10, 30))) }

test "smaller and larger go by value" {
  expect sorts_to(over(1, 3), Number.parse("0.33"), over(33, 100), over(1, 3))
  expect sorts_to(int(-2), over(-3, 2), int(-2), over(-3, 2))
  expect sorts_to(Number.parse("0.5"), over(1, 2), over(1, 2), over(1, 2))
}

test "they tell apart exact numbers that no float could" {
  long = long_power(2, 64)
  higher = long.larger(long.add(int(1)))
  expect "{higher}" == "18446744073709551617" and higher.kind() == :long_integer
  expect long.smaller(int(7)) == int(7) and long.smaller(int(7)).kind() == :small_integer
  expect sorts_to(just_over_a_third(), over(1, 3), over(1, 3), just_over_a_third())
}

test "an approximate number that's picked stays as it is" {
  higher = int(2).sqrt().larger(int(1))
  expect "{higher}" == "~1.4142135623730951" and higher.reasons() == [:irrational]

  lower = Number.parse("~0.2").smaller(Number.parse("~0.1"))
  expect "{lower}" == "~0.1" and lower.reasons() == [:float_operand]
  expect "{over(1, 3).larger(Number.parse("~5e347063955532709836"))}" == "~5e+347063955532709836"
}

test "a number past the default size limit comes through whole" {
  long = int(2).pow(int(70_000), max_bits: 100_000)
  expect long.is_exact() and sorts_to(long, int(1), int(1), long)

  // It's the float that costs it its exactness here, and not its size.
  expect long.larger(float(1.0)) == long.mul(float(1.0))
  expect long.larger(float(1.0)).reasons() == [:float_operand]
}

test "an exact number that's picked over an approximate one isn't called exact" {
  // The true answer is 2, so the exact 2.0000000000000001 would be wrong.
  square = int(2).sqrt().mul(int(2).sqrt())
  lower = square.smaller(Number.parse("2.0000000000000001"))
  expect "{square} {lower}" == "~2.0000000000000004 ~2" and lower.reasons() == [:irrational]

  // Nor does a wide gap make it safe. This ~0 is truly 1000.
  huge = int(3).pow(int(50_000))
  lost = huge.add(int(1000)).sub(huge)
  expect "{lost} {lost.larger(int(500))}" == "~0 ~500"
}

test "level numbers give the value that they share, with the reasons of both" {
  expect sorts_to(over(3, 10), float(0.3), float(0.3), float(0.3))

  root = int(2).sqrt()
  both = root.mul(float(1.0))
  expect both.reasons() == [:float_operand, :irrational]
  expect sorts_to(root, Number.parse("{root}"), both, both)
}
