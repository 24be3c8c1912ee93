import number { Number, Problem }
import ./samples { float, int, long_power, money, nearest_float, over, with_float_operand }

// Whether Smaller and Larger give just these results, with a and b in either order.
fn sorts_to(a: Number, b: Number, lower: Number, higher: Number) -> Bool {
  a.smaller(b) == lower
    and b.smaller(a) == lower
    and a.larger(b) == higher
    and b.larger(a) == higher
}

fn just_over_a_third() -> Number { over(1, 3).add(int(1).div(long_power(10, 30))) }

test "smaller and larger go by value" {
  expect sorts_to(over(1, 3), Number.parse("0.33"), over(33, 100), over(1, 3))
  expect sorts_to(int(-2), over(-3, 2), int(-2), over(-3, 2))
  expect sorts_to(Number.parse("0.5"), over(1, 2), over(1, 2), over(1, 2))
}

test "smaller and larger tell apart exact numbers that no float could" {
  long = long_power(2, 64)
  higher = long.larger(long.add(int(1)))
  expect "{higher}" == "18446744073709551617" and higher.kind() == :long_integer
  expect long.smaller(int(7)) == int(7) and long.smaller(int(7)).kind() == :small_integer
  expect sorts_to(just_over_a_third(), over(1, 3), over(1, 3), just_over_a_third())
}

test "an approximate number that smaller or larger picks stays as it is" {
  higher = int(2).sqrt().larger(int(1))
  expect "{higher}" == "~1.4142135623730951" and higher.reasons() == [:irrational]

  lower = Number.parse("~0.2").smaller(Number.parse("~0.1"))
  expect "{lower}" == "~0.1" and lower.reasons() == [:float_operand]
  expect "{over(1, 3).larger(Number.parse("~5e347063955532709836"))}" == "~5e+347063955532709836"
}

test "a number past the default size limit comes through a floor or a cap whole" {
  long = int(2).pow(int(70_000), max_bits: 100_000)
  expect long.is_exact() and sorts_to(long, int(1), int(1), long)
  expect long.clamp(int(1), long.add(long, max_bits: 100_000)) == long
  expect int(1).clamp(long, long) == long

  // It's the float that costs it its exactness here, and not its size.
  expect long.smaller(Number.parse("~1e30000")) == nearest_float(long)
  expect long.larger(float(1.0)).reasons() == [:float_operand]

  // That float prints as a little less than the number, so Larger takes the next one.
  expect nearest_float(long).compare(long) < 0
  expect long.larger(float(1.0)) == long.mul(float(1.0 + F64.epsilon()))
}

test "an exact number that's picked over an approximate one isn't called exact" {
  // The true answer is 2, so the exact 2.0000000000000001 would be wrong.
  square = int(2).sqrt().mul(int(2).sqrt())
  lower = square.smaller(Number.parse("2.0000000000000001"))
  expect "{square} {lower}" == "~2.0000000000000004 ~2" and lower.reasons() == [:irrational]

  // Nor does a wide gap make it safe. This ~0 is truly 1000.
  huge = int(3).pow(int(50_000))
  lost = huge.add(int(1000)).sub(huge)
  expect "{lost} {lost.larger(int(500))}" == "~0 ~500"
}

test "smaller and larger of level numbers give their value, with the reasons of both" {
  expect sorts_to(over(3, 10), float(0.3), float(0.3), float(0.3))

  root = int(2).sqrt()
  both = with_float_operand(root)
  expect both.reasons() == [:float_operand, :irrational]
  expect sorts_to(root, Number.parse("{root}"), both, both)
}

test "a fee is 2.9%, but at least 0.30 and at most 25" {
  fees = ["5", "100", "1,234.50"].map(amount => {
    money().read(amount).mul(money().read("2.9%")).clamp(Number.parse("0.30"), int(25))
  })

  expect fees == [over(3, 10), over(29, 10), int(25)]
  expect fees.map(fee => money().show(fee)) == ["0.30", "2.90", "25.00"]
}

test "clamp counts both bounds as inside, and they may be level" {
  expect int(0).clamp(int(0), int(100)) == int(0) and int(100).clamp(int(0), int(100)) == int(100)
  expect over(-1, 1000).clamp(int(0), int(100)) == int(0)
  expect Number.parse("100.001").clamp(int(0), int(100)) == int(100)
  expect [3, 5, 7].all(n => int(n).clamp(int(5), int(5)) == int(5))
  expect int(1).clamp(float(0.3), over(3, 10)) == float(0.3)
}

test "crossed bounds fail, whatever the number is" {
  for n in [0, 5, 20] { expect int(n).clamp(int(10), int(1)) fails :crossed_bounds }
  expect over(1, 3).clamp(just_over_a_third(), over(1, 3)) fails :crossed_bounds
  expect "{Problem.crossed_bounds}" == "the lowest bound is above the highest"

  // These bounds have the same nearest float, but that doesn't uncross them.
  expect float(0.5).clamp(just_over_a_third(), over(1, 3)) fails :crossed_bounds
  expect int(0).clamp(over(1, 3), float(1.0 / 3.0)) fails :crossed_bounds
}

test "a clamped number has the reasons of all three operands" {
  root = int(2).sqrt()
  inside = root.clamp(int(1), int(2))
  expect "{inside}" == "~1.4142135623730951" and inside.reasons() == [:irrational]

  capped = root.clamp(int(0), int(1))
  expect "{capped}" == "~1" and capped.reasons() == [:irrational]
  expect int(1).clamp(int(0), float(2.0)) == float(1.0)
  expect int(9).clamp(float(0.0), int(2)) == float(2.0)
  expect root.clamp(float(0.0), int(10).pow(int(100_000))).reasons()
    == [:float_operand, :irrational, :size_limit]
}

fn clamped(x: Str, lowest: Str, highest: Str) -> Text {
  (low, high) = (Number.parse(lowest), Number.parse(highest))
  once = Number.parse(x).clamp(low, high)
  expect once.reasons() == [:float_operand] and once.clamp(low, high) == once
  "{once}"
}

// The nearest float is outside, so it's the next one inward.
test clamped {
  "~9000", "0", "25000/12"            => "~2083.333333333333"
  "~1e30", "0", "9223372036854775807" => "~9223372036854775000"
  "~0", "1/3", "1"                    => "~0.33333333333333337"
  "1/3", "1/3", "~1"                  => "~0.33333333333333337"
}

test "a capped amount doesn't show as more than its cap" {
  expect clamped("~1e30", "0", "999999999999999.99") == "~999999999999999.9"

  capped = float(1e30).clamp(int(0), Number.parse("999999999999999.99"))
  expect money().show(capped) == "~999,999,999,999,999.90"
}

test "smaller and larger don't pass an exact number that no float prints as" {
  root = int(2).sqrt()
  lower = each(root.smaller(over(5, 7)), over(5, 7).smaller(root))
  expect "{lower}" == "~0.7142857142857142" and lower.reasons() == [:irrational]
  expect "{float(0.0).larger(over(1, 3))}" == "~0.33333333333333337"
  expect "{float(-2.0).larger(over(-5, 7))}" == "~-0.7142857142857142"
}

test "a floor or a cap keeps the nearest float if that's inside" {
  expect "{int(2).sqrt().smaller(over(1, 3))}" == "~0.3333333333333333"
  expect clamped("~0.1", "0.30", "25") == "~0.3" and clamped("5", "0", "~100") == "~5"
}

test "clamp keeps the nearest float if no float is within the bounds" {
  expect clamped(each("~0", "~1"), "1/3", "1/3") == "~0.3333333333333333"
  expect clamped(each("~0", "~1"), "5/7", "5/7") == "~0.7142857142857143"
}

type Tens = Int where -1000 <= it <= 1000

test "no floor or cap passes an exact bound of any size, and none is far from it" (
  n: Int,
  d: Int,
  tens: Tens,
) {
  if n == 0 or d == 0 { return }
  bound = over(n, d).mul(int(10).pow(int(tens)))
  (above, below) = (Number.parse("~1e2000"), Number.parse("~-1e2000"))
  (capped, raised) = (above.smaller(bound), below.larger(bound))
  expect capped.compare(bound) <= 0 and raised.compare(bound) >= 0
  expect raised.sub(capped).div(bound).abs().compare(float(3e-16)) < 0
  expect above.clamp(below, bound) == capped and bound.clamp(below, bound) == capped
  expect below.clamp(bound, above) == raised and bound.clamp(bound, above) == raised
}

// Numbers of every kind, many of them level or with the same nearest float.
fn awkward_numbers() -> List<Number> {
  texts = [
    "~-5e347063955532709836", "-1e400", "~-1e400", "-2", "0", "~0", "~1e-347063955532709805", "0.3",
    "~0.3", "1/3", "~0.3333333333333333", "1152921504606846976", "~1152921504606846976",
    "1152921504606847001", "1e20000", "~1e20000",
  ]

  texts.map(text => Number.parse(text)) + [just_over_a_third(), int(2).sqrt()]
}

// Whether a result of Clamp is what Larger and then Smaller give. They start from x's nearest float
// if the result is approximate, and end up below the floor if no float is within the bounds.
fn is_floor_then_cap(found: Number, x: Number, lowest: Number, highest: Number) -> Bool {
  if found.is_exact() { return found == x.larger(lowest).smaller(highest) }

  chained = nearest_float(x).larger(lowest).smaller(highest)
  nearest = nearest_float(if x.compare(lowest) < 0 { lowest } else { highest })
  found.compare(if chained.compare(lowest) >= 0 { chained } else { nearest }) == 0
    and found.reasons() == x.larger(lowest).smaller(highest).reasons()
}

test "swapping the numbers of smaller or larger changes nothing, and nor does clamping again" {
  set_time_limit(120s)
  numbers = awkward_numbers()
  for a in numbers {
    for b in numbers {
      expect a.smaller(b) == b.smaller(a) and a.larger(b) == b.larger(a)
      for x in numbers {
        if a.compare(b) > 0 {
          expect x.clamp(a, b) fails :crossed_bounds
        } else {
          once = x.clamp(a, b)
          expect once.clamp(a, b) == once and is_floor_then_cap(once, x, a, b)
        }
      }
    }
  }
}
