// Lets the scripts in test/ call the package. Each line of input is a size limit, an operation and
// its operands, and each line of output is the result's text, kind and reasons. In text that's
// shown or read in a format, _ stands for a space.

import io
import number { DecimalMark, Format, GroupMark, MaxBits, Number, Precision }
import system

// Such as "places 2 half_up point none percent plain".
fn format_from(words: [Str]) -> Format {
  count = words[1].to_int() else panic("bad count")
  precision: Precision = if words[0] == "places" {
    :places(count)
  } else {
    :significant_digits(count)
  }

  Format(
    precision,
    Round.from_name(words[2]) else panic("bad mode"),
    DecimalMark.from_name(words[3]) else panic("bad mark"),
    GroupMark.from_name(words[4]),
    words[5] == "percent",
    words[6] == "scientific",
  ) catch problem {
    panic("{problem}")
  }
}

fn apply(operation: Str, operands: [Str], max_bits: MaxBits) -> Number {
  if operation == "parse" { return Number.parse(operands[0], max_bits) }
  if operation == "read" {
    return format_from(operands[1..]).read(operands[0].replace("_", " "), max_bits)
  }

  x = Number.parse(operands[0])
  if operation == "round" { return format_from(operands[1..]).round(x, max_bits) }
  if operation == "round_to" {
    places = operands[1].to_int() else panic("bad places")
    return x.round_to(places, Round.from_name(operands[2]) else panic("bad mode"), max_bits)
  }

  y = Number.parse(operands[1])
  match operation {
    "add" => x.add(y, max_bits)
    "sub" => x.sub(y, max_bits)
    "mul" => x.mul(y, max_bits)
    "div" => x.div(y, max_bits)
    "pow" => x.pow(y, max_bits)
    "compare" => Number.from_int(x.compare(y))
    "smaller" => x.smaller(y)
    "larger" => x.larger(y)
    "clamp" => x.clamp(y, Number.parse(operands[2]))
    else => panic("bad operation")
  }
}

fn main() {
  for line in io.read_stdin(system.no_limit).utf8_lossy().lines() {
    words = line.words().list()
    max_bits = MaxBits.of(words[0].to_int() else panic("bad limit")) else panic("bad limit")
    if words[1] == "show" {
      Console.print(format_from(words[3..]).show(Number.parse(words[2])).replace(" ", "_"))
      continue
    }

    result = apply(words[1], words[2..], max_bits) catch problem {
      Console.print(problem.name)
      continue
    }

    Console.print(
      "{result} {result.kind()} {result.reasons().map(reason => reason.name).join(",")}"
    )
  }
}
