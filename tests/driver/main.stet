// Lets test/oracle.py call the package. Each line of input is a size limit, an operation and its
// operands, and each line of output is the result's text, kind and reasons.

import io
import number { MaxBits, Number }
import system

fn apply(operation: Str, operands: [Str], max_bits: MaxBits) -> Number {
  if operation == "parse" { return Number.parse(operands[0], max_bits) }

  x = Number.parse(operands[0])
  if operation == "round_to" {
    places = operands[1].to_int() else panic("bad places")
    return x.round_to(places, Round.from_name(operands[2]) else panic("bad mode"), max_bits)
  }

  y = Number.parse(operands[1])
  match operation {
    "add" => x.add(y, max_bits)
    "sub" => x.sub(y, max_bits)
    "mul" => x.mul(y, max_bits)
    "div" => x.div(y, max_bits)
    "pow" => x.pow(y, max_bits)
    "compare" => Number.from_int(x.compare(y))
    else => panic("bad operation")
  }
}

fn main() {
  for line in io.read_stdin(system.no_limit).utf8_lossy().lines() {
    words = line.words().list()
    max_bits = MaxBits.of(words[0].to_int() else panic("bad limit")) else panic("bad limit")
    result = apply(words[1], words[2..], max_bits) catch problem {
      Console.print(problem.name)
      continue
    }

    Console.print(
      "{result} {result.kind()} {result.reasons().map(reason => reason.name).join(",")}"
    )
  }
}
