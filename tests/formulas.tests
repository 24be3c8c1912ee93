// Whatever someone types into a formula, they get a number or a Problem.

import number { Number, Problem }

// Values at the edges of each form, and of the float's range.
const edges: List<Text> = [
  "0", "1", "-1", "2", "-1/3", "9223372036854775807", "-9223372036854775808", "1e19728",
  "-1e-19728", "1.0000000000000000000000001", "1e19729", "~0", "~-1", "~0.5", "~5e-324",
  "~1.7976931348623157e308", "~5e347063955532709836", "~-1e-347063955532709805",
]

type Operation = add | sub | mul | div | pow | root | round_to

fn apply(operation: Operation, x: Number, y: Number, count: Int, rounding: Round) -> Number
    fails Problem {
  match operation {
    :add => x.add(y)
    :sub => x.sub(y)
    :mul => x.mul(y)
    :div => x.div(y)
    :pow => x.pow(y)
    :root => x.root(count)
    :round_to => x.round_to(count, rounding)
  }
}

// Why the operation has no answer at any size, if it hasn't.
fn undefined(operation: Operation, x: Number, y: Number, count: Int) -> Problem? {
  match operation {
    :div if y.sign() == 0 => :division_by_zero
    :pow if x.sign() == 0 and y.sign() < 0 => :division_by_zero
    :pow if x.sign() < 0 and not has_odd_denominator(y) => :not_real
    :pow if x.sign() < 0 and not y.is_exact() and is_past_precision(y) => :unknown_sign
    :root if count == 0 or (x.sign() == 0 and count < 0) => :division_by_zero
    :root if x.sign() < 0 and count % 2 == 0 => :not_real
    else => none
  }
}

// A float only counts if it's whole.
fn has_odd_denominator(x: Number) -> Bool {
  if x.to_fraction() is some((_, bottom)) { bottom.magnitude.is_odd() } else { x.floor() == x }
}

fn is_past_precision(x: Number) -> Bool { x.abs().compare(Number.from_int(1 << 53)) >= 0 }

// Whether the result's size would be above both one and x's. test/edges.py works out just which of
// these are too large.
fn grows(operation: Operation, x: Number, y: Number) -> Bool {
  one = Number.from_int(1)
  match operation {
    :add => x.sign() * y.sign() > 0
    :sub => x.sign() * y.sign() < 0
    :mul => x.abs().compare(one) > 0 and y.abs().compare(one) > 0
    :div => x.abs().compare(y.abs()) > 0 and y.abs().compare(one) < 0
    :pow => x.abs().compare(one) * y.sign() > 0 and y.abs().compare(one) > 0
    :root | :round_to => false
  }
}

// Returns none if the operation fails as it should.
fn checked(operation: Operation, x: Number, y: Number, count: Int, rounding: Round) -> Number? {
  expected = undefined(operation, x, y, count)
  result = apply(operation, x, y, count, rounding) catch problem {
    expect problem == expected
      or (expected is none and problem == :too_large and grows(operation, x, y))
    return none
  }

  expect expected is none and is_consistent(result)
  result
}

// Everything that reads a number works on this one, and tells the same story.
fn is_consistent(x: Number) -> Bool {
  reread = Number.parse("{x}")
  reread.compare(x) == 0
    and reread.is_exact() == x.is_exact()
    and x.reasons().is_empty() == x.is_exact()
    and x.floor().compare(x) <= 0
    and x.ceil().compare(x) >= 0
    and x.compare(Number.from_int(0)) == x.sign()
    and (x.assume_exact() else x).compare(x) == 0
}

test "every operation copes with every pair of edge values" {
  set_time_limit(120s)
  operation = each(Operation.add, :sub, :mul, :div, :pow)
  values = edges.map(text => Number.parse(text))
  for x in values {
    for y in values {
      result = checked(operation, x, y, 0, :half_up) else continue
      expect result.reasons().size >= max(x.reasons().size, y.reasons().size)
    }
  }
}

test "roots and rounding cope with every edge value" {
  set_time_limit(120s)
  operation = each(Operation.root, :round_to)
  for text in edges {
    for count in [Int.min_value(), -20_000, -1, 0, 3, 20_000, Int.max_value()] {
      x = Number.parse(text)
      if operation == :round_to and count == Int.min_value() and x.sign() != 0 {
        expect x.round_to(count, :up) fails :too_large
      } else {
        _ = checked(operation, x, Number.from_int(0), count, :up)
      }
    }
  }
}

test "no formula loses a reason" (start: i8, steps: List<(Operation, i8, u8, Bool, Round)>) {
  set_time_limit(120s)
  var x = Number.from_int(start)
  for (operation, top, bottom, is_float, rounding) in steps {
    y = Number.parse("{if is_float { "~" } else { "" }}{top}/{Int(bottom) + 1}")
    result = checked(operation, x, y, top, rounding) else continue
    expect x.reasons().all(reason => result.reasons().has(reason))
    x = result
  }
}
