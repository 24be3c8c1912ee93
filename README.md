# number
One number type for formula fields and rule editors. A `Number` moves among small integers, long integers, fractions and floats as needed, and always knows whether it's still exact.

Add it to a program with `stet add DIR local/number`, where DIR is this folder.

```stet
import local/number { Number }

fn main() {
  third = Number.fraction(1, 3)
  Console.print("{third.mul(Number.from_int(3))}")  // 1
  Console.print("{Number.parse("4/9").sqrt()}")  // 2/3
  Console.print(Number.parse("2.675").round_to(2).decimal_text())  // 2.68

  root = Number.from_int(2).sqrt()
  Console.print("{root} {root.reasons()}")  // ~1.4142135623730951 [irrational]
  Console.print("{root.mul(root).round()}")  // ~2
}
```
demo/main.stet is a longer tour. Build it with `stet build demo/main.stet -o tmp/demo`.

| To | Call |
|-|-|
| Make a number | `Number.from_int`, `from_integer` (a `big.Integer`), `fraction`, `from_float`, `parse` |
| Calculate | `add`, `sub`, `mul`, `div`, `neg`, `abs`, `pow`, `root`, `sqrt` |
| Round | `round`, `floor`, `ceil`, `round_to(places)`. A half goes away from zero, unless you pass another `Round` |
| Compare | `compare` and `sign` go by value. `==` also tells 2 from ~2, and one reason from another |
| Ask what it is | `is_exact`, `kind`, `reasons` |
| Get it out | `"{x}"`, `decimal_text`, `to_int`, `to_fraction`, `to_float` |
| Treat an approximate number as exact | `assume_exact`, which is the only way back |

An approximate number prints with a `~`, and carries the reasons of everything that went into it:
- `float_operand`: it came from an F64, or from text that starts with `~`.
- `irrational`: a root or a power wasn't a fraction.
- `size_limit`: the numerator or the denominator, in lowest terms, needed more than 65,536 bits (about 19,700 digits). Each call that can grow a number takes another limit as `max_bits`.

A float has an F64's precision, and a range of about 10^±(3 × 10^17). There's no infinity or NaN. A call with no answer fails with a `Problem`: `division_by_zero`, `not_real`, `too_large`, `not_finite` (from `from_float`) or `not_a_number` (from `parse`).

In bench/main.stet, adding small integers takes about 10 ns, small fractions 300 ns, and an irrational root 10 µs. The slowest call there, at the default size limit, takes about 40 ms.

## What's proved
These hold for every call that returns or fails. The terms that the claims use are in src/rules.stet.
- Every exact number is in lowest terms and has the simplest kind that holds it, so two with the same value are `==`.
- `add`, `sub`, `mul` and `div` of exact numbers give exactly the true result if it's within the size limit, and otherwise record `size_limit` alone. They fail only to divide by zero. `neg`, `abs`, `round`, `floor`, `ceil` and `compare` are right for exact numbers too.
- A root that is itself a fraction comes out exact within the size limit, for any positive degree. With exact numbers, a real power p/q is exactly the p-th power of the base's q-th root, if that root is a fraction and the result is within the limit. If the result is longer it records `size_limit`, and if there's no such root `irrational`, unless it fails.
- Arithmetic, powers, roots and rounding with an approximate operand give an approximate result, with just the operands' reasons. `from_float`, and `parse` of text with a `~`, record `float_operand`. A number has reasons exactly when it isn't exact.

## What's only tested
- The value of every approximate number, and comparing one. Powers are checked to a relative error of 2^-52.
- The values that `round_to`, `parse`, `assume_exact` and `to_float` give, that the first two blame the size limit only when they have to, and printing.
- That no call panics or runs away, and that an approximate power fails only when it should.

test/oracle.py compares about 17,000 results with Python's fractions and decimals, up to the size limit.
