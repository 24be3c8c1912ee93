// What README.md warns everyday users of, with each remedy that it gives.

import number { Number }
import ./samples { digits, float, int, money, over }

test "rounding in one direction turns a float's last bit into a whole step" {
  expect "{float(0.1).add(float(0.2)).round_to(2, :up)}" == "~0.31"
  expect "{float(4.35).mul(int(100)).floor()}" == "~434"

  floor = int(3).sqrt().mul(int(3).sqrt()).floor()
  expect "{floor}" == "~2" and floor.reasons() == [:irrational]
}

test "rounding up adds no step to an exact sum, or to a float that was rounded to the nearest" {
  expect Number.parse("0.1").add(Number.parse("0.2")).round_to(2, :up) == over(3, 10)
  expect "{float(0.1).add(float(0.2)).round_to(10).round_to(2, :up)}" == "~0.3"
}

// 1,000 at 5% a year, compounded daily, and rounded to cents under the default size limit.
fn balance_after(days: Int, max_bits: number.MaxBits = number.default_max_bits) -> Number {
  money().round(int(1000).mul(over(7301, 7300).pow(int(days), max_bits), max_bits))
}

test "daily interest passes the default size limit after 5,106 days" {
  (last_exact, next) = (balance_after(5106), balance_after(5107))
  expect last_exact == over(40_251, 20) and money().show(last_exact) == "2,012.55"
  expect next.reasons() == [:size_limit] and money().show(next) == "~2,012.83"
}

test "a higher size limit keeps daily interest exact for longer" {
  expect balance_after(5107, max_bits: 200_000) == over(201_283, 100)
}

test "a format can show more digits than a float has" {
  amount = Number.parse("123456789012345678.91")
  expect money().show(amount) == "123,456,789,012,345,678.91"
  expect money().show(amount.add(float(0.0))) == "~123,456,789,012,345,680.00"
}

test "a format with 15 significant digits shows none that the float lacks" {
  amount = Number.parse("123456789012345678.91").add(float(0.0))
  expect digits(15).show(amount) == "~123,456,789,012,346,000"
}

test "with an approximate operand, clamp isn't always larger and then smaller" {
  expect "{over(1, 3).clamp(float(0.0), int(1))}" == "~0.3333333333333333"

  raised = over(1, 3).larger(float(0.0))
  expect "{raised}" == "~0.33333333333333337" and raised.smaller(int(1)) == raised
}
