import number { Number }
import ./samples { as_printed, float, int, long_power, nearest_float, over }

test "numbers of every kind are in one order" {
  huge = int(10).pow(int(1_000_000_000))

  // Each row is level, and less than the next.
  rows: List<List<Number>> = [
    [huge.neg()],
    [long_power(10, 400).neg(), Number.parse("~-1e400")],
    [int(Int.min_value())],
    [over(-1, 3)],
    [float(-1.0 / 3.0)],
    [int(0), float(0.0)],
    [int(1).div(huge)],
    [int(1).div(long_power(10, 400))],
    [over(3, 10), float(0.3)],
    [over(3, 10).add(int(1).div(long_power(10, 30)))],
    [float(0.1).add(float(0.2))],
    [int(1 << 53), float(F64(1 << 53))],
    [int((1 << 53) + 1)],
    [int(Int.max_value())],
    [long_power(2, 63)],
    [long_power(10, 23), float(1e23)],
    [long_power(2, 65_535)],
    [huge],
  ]

  for i, left_row in rows {
    for j, right_row in rows {
      expect left_row.all(left => right_row.all(right => left.compare(right) == (i - j).sign()))
    }
  }
}

// A float and its neighbors, each with the exact numbers that are hardest to tell from it.
fn close_numbers(significand: Int, exponent: Int) -> List<Number> {
  unit = int(2).pow(int(exponent))
  hair = unit.div(long_power(10, 30))
  var numbers = List<Number>()
  for step in -1..=1 {
    bits = int(significand + step).mul(unit)
    nearest = nearest_float(bits)
    printed = as_printed(nearest)
    halfway = bits.add(unit.div(int(2)))
    numbers.extend([nearest, bits, halfway, printed, printed.add(hair), printed.sub(hair)])
  }

  numbers
}

fn compare_as_printed(numbers: [Number]) -> Bool {
  printed = numbers.map(x => as_printed(x))
  for i, left in numbers {
    for j, right in numbers {
      if left.compare(right) != printed[i].compare(printed[j]) { return false }
    }
  }

  true
}

type Significand = Int where 1 << 52 <= it < 1 << 53
type Exponent = Int where -1500 <= it <= 1500

test "close numbers compare as their texts do" (
  significand: Significand,
  exponent: Exponent,
  is_negative: Bool,
) {
  set_time_limit(120s)
  expect compare_as_printed(
    close_numbers(if is_negative { -significand } else { significand }, exponent)
  )
}

test "close numbers compare as their texts do where the floats' spacing or printing changes" {
  significand = each(1 << 52, (1 << 53) - 1)
  exponent = each(-1127, -1126, -1075, -1074, -53, -52, 0, 1, 10, 11, 971, 972)
  expect compare_as_printed(close_numbers(significand, exponent))
}

test "exact numbers compare as their difference's sign" (a: Int, b: Int, c: Int, d: Int) {
  if b == 0 or d == 0 { return }
  expect over(a, b).compare(over(c, d)) == over(a, b).sub(over(c, d)).sign()
}

test "assume_exact takes the printed digits" {
  expect float(0.1).assume_exact() == over(1, 10) and float(-4.0).assume_exact() == int(-4)
  expect float(0.0).assume_exact() == int(0) and over(1, 3).assume_exact() == over(1, 3)
  expect int(10).pow(int(1_000_000_000)).assume_exact() is none
  expect int(10).pow(int(20_000)).assume_exact(max_bits: 70_000) == int(10).pow(int(20_000), 70_000)
}

test "assume_exact keeps a float's value" (x: F64) {
  if not x.is_finite() { return }
  exact = float(x).assume_exact() else panic("an F64 is well within the limit")
  expect exact.is_exact() and exact.to_float() == x and exact.compare(float(x)) == 0
  expect exact == as_printed(float(x))
}

test "assume_exact works right up to the size limit" {
  // 2^64 is about 1.8e19.
  expect float(1e19).assume_exact(64) == long_power(10, 19) and float(2e19).assume_exact(64) is none
  expect float(8e-20).assume_exact(64) == int(8).div(long_power(10, 20))
  expect float(5e-20).assume_exact(64) is none
  expect long_power(2, 63).assume_exact(64) is not none
    and long_power(2, 64).assume_exact(64) is none
}

test "a float counts as it prints, even where its bits are an exact number's" {
  (x, bits, printed) = (float(F64(1 << 60)), int(1 << 60), int(1_152_921_504_606_847_000))
  expect "{x}" == "~{printed}" and x.assume_exact() == printed
  expect x.compare(bits) == 1 and x.sub(bits) == float(0.0)
}
