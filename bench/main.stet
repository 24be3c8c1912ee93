// Times everyday calls, and the slowest ones that the default size limit allows.

import number { Format, Number }

fn time(name: Str, count: Int, call: fn(Int) -> Number fails number.Problem) {
  start = Clock.monotonic()
  var signs = 0
  for i in 1..=count { signs += call(i).sign() }
  elapsed = Clock.monotonic() - start
  Console.print(
    "{name.pad_end(28)}{(elapsed.micros() * 1000 / count).with_commas().pad_start(12)} ns ({signs})"
  )
}

fn main() {
  int = Number.from_int(7)
  third = Number.fraction(1, 3)
  float = Number.from_float(1.1)
  time("small add", 1_000_000, i => Number.from_int(i).add(int))
  time("small divide", 100_000, i => Number.from_int(i).div(int))
  time("fraction add", 100_000, i => Number.from_int(i).add(third))
  time("float multiply", 1_000_000, i => Number.from_int(i).mul(float))
  time("large Int times float", 1_000_000, i => Number.from_int(i + (1 << 60)).mul(float))
  time("fraction times float", 100_000, _ => third.mul(float))
  time("float add", 1_000_000, i => Number.from_int(i).add(float))
  time("small square", 100_000, i => Number.from_int(i).pow(Number.from_int(2)))
  time("irrational square root", 10_000, i => Number.from_int(i).sqrt())
  time("float power", 10_000, i => Number.from_int(i).pow(float))
  time("round to cents", 100_000, i => Number.fraction(i, 7).round_to(2))
  time("clamp a fraction", 100_000, i => Number.fraction(i, 7000).clamp(third, int))
  time("parse a price", 100_000, _ => Number.parse("1234.50"))

  money = Format(:places(2), group_mark: :comma)
  time("read a price", 100_000, _ => money.read("1,234.50"))
  time("show a price", 100_000, i => Number.from_int(money.show(Number.fraction(i, 7)).size))

  a = Number.fraction(3, 7).pow(Number.from_int(23_000)).add(third)
  b = Number.parse("1e19000").add(int).div(Number.from_int(7).pow(Number.from_int(23_001)))
  text = "{a}"
  digits = "0.{int.pow(Number.from_int(80_000), max_bits: 300_000)}"
  time("longest add", 10, _ => a.add(b))
  time("longest divide", 10, _ => a.div(b))
  time("longest plus short", 100, _ => a.add(Number.fraction(1, 11)))
  time("longest square root", 10, _ => a.sqrt())
  time("longest exponent", 10, _ => a.pow(b))
  time("longest rounding", 10, _ => a.round_to(43_000))
  time("longest clamp", 10, _ => a.clamp(b, a))
  time("longest parse", 10, _ => Number.parse(text))
  time("longest decimal", 10, _ => Number.parse(digits))

  finest = Format(:significant_digits(1000), group_mark: :comma)
  largest = Number.parse("1e19728").sub(int)
  time("longest show", 10, _ => Number.from_int(finest.show(largest).size))
  time("longest round in a format", 10, _ => finest.round(a))
}
