// Whatever someone types into a formula, they get a number or a Problem.

import number { Number, Problem }

// Values at the edges of each form, and of the float's range.
const edges: List<Text> = [
  "0", "1", "-1", "2", "-1/3", "9223372036854775807", "-9223372036854775808", "1e19728",
  "-1e-19728", "1.0000000000000000000000001", "1e19729", "~0", "~-1", "~0.5", "~5e-324",
  "~1.7976931348623157e308", "~5e347063955532709836", "~-1e-347063955532709805",
]

type Operation = add | sub | mul | div | pow | root | round_to

fn apply(operation: Operation, x: Number, y: Number, count: Int, rounding: Round) -> Number
    fails Problem {
  match operation {
    :add => x.add(y)
    :sub => x.sub(y)
    :mul => x.mul(y)
    :div => x.div(y)
    :pow => x.pow(y)
    :root => x.root(count)
    :round_to => x.round_to(count, rounding)
  }
}

// Everything that reads a number works on this one, and tells the same story.
fn is_consistent(x: Number) -> Bool {
  reread = Number.parse("{x}")
  reread.compare(x) == 0
    and reread.is_exact() == x.is_exact()
    and x.reasons().is_empty() == x.is_exact()
    and x.floor().compare(x) <= 0
    and x.ceil().compare(x) >= 0
    and x.compare(Number.from_int(0)) == x.sign()
    and (x.assume_exact() else x).compare(x) == 0
}

test "every operation copes with every pair of edge values" {
  set_time_limit(120s)
  operation = each(Operation.add, :sub, :mul, :div, :pow)
  values = edges.map(text => Number.parse(text))
  for x in values {
    for y in values {
      result = apply(operation, x, y, 0, :half_up) catch _ { continue }
      expect is_consistent(result)
      expect result.reasons().size >= max(x.reasons().size, y.reasons().size)
    }
  }
}

test "roots and rounding cope with every edge value" {
  set_time_limit(120s)
  operation = each(Operation.root, :round_to)
  for text in edges {
    for count in [Int.min_value(), -20_000, -1, 0, 3, 20_000, Int.max_value()] {
      result = apply(operation, Number.parse(text), Number.from_int(0), count, :up) catch _ {
        continue
      }

      expect is_consistent(result)
    }
  }
}

test "no formula loses a reason" (start: i8, steps: List<(Operation, i8, u8, Bool, Round)>) {
  set_time_limit(120s)
  var x = Number.from_int(start)
  for (operation, top, bottom, is_float, rounding) in steps {
    y = Number.parse("{if is_float { "~" } else { "" }}{top}/{Int(bottom) + 1}")
    result = apply(operation, x, y, top, rounding) catch _ { continue }
    expect x.reasons().all(reason => result.reasons().has(reason)) and is_consistent(result)
    x = result
  }
}
