// A program that uses the package: a few cells of a spreadsheet, each with what it holds.

import number { Number }

fn show(formula: Str, value: Number) {
  reasons = value.reasons().map(reason => reason.name).join(" and ")
  note = if value.is_exact() { "exact {value.kind()}" } else { "approximate: {reasons}" }
  Console.print("{formula} = {value.decimal_text()} ({note})")
}

fn main() {
  (two, three) = (Number.from_int(2), Number.from_int(3))
  third = Number.fraction(1, 3)
  show("1/3 * 3", third.mul(three))
  show("0.1 + 0.2", Number.parse("0.1").add(Number.parse("0.2")))
  show("2^100", two.pow(Number.from_int(100)))
  show("sqrt(4/9)", Number.fraction(4, 9).sqrt())

  balance = Number.from_int(1000).mul(Number.parse("1.05").pow(Number.from_int(30)))
  show("1000 * 1.05^30, in cents", balance.round_to(2))

  // There are three ways to lose exactness, and rounding doesn't bring it back.
  show("1/3 + a sensor's 0.25", third.add(Number.from_float(0.25)))
  show("round(sqrt(2)^2)", two.sqrt().pow(two).round())
  show("2^1000000", two.pow(Number.from_int(1_000_000)))

  _ = Number.from_int(-4).sqrt() catch problem { Console.print("sqrt(-4): {problem}") }
}
