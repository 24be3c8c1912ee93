# number
This package gives formula fields and rule editors one number type, for people who never think about types. A `Number` moves among small integers, long integers, fractions and floats as needed. It stays exact wherever it can, so 0.1 + 0.2 is 0.3 and a third times three is 1. Where it can't, it says so, and prints with a `~`.

Add it to a program with `stet add DIR local/number`, where DIR is this folder.

## A field, from typed text to a shown result
A field reads what someone typed, calculates, and shows either the result or what went wrong. This program splits a bill and its 8.25% tax among some people.

```stet
import local/number { Format, Number }

fn share(money: Format, bill: Str, people: Str) -> Number {
  price = money.read(bill)
  with_tax = price.add(price.mul(money.read("8.25%")))
  with_tax.div(money.read(people))
}

fn main() {
  money = Format(:places(2), group_mark: :comma)
  for (bill, people) in [("4,800", "3"), ("1,234.50", "1"), ("12,34", "2"), ("100", "0")] {
    amount = share(money, bill, people) catch problem {
      Console.print("{bill} among {people}: {problem}")
      continue
    }

    Console.print("{bill} among {people}: {money.show(amount)}")
  }
}
```
```text
4,800 among 3: 1,732.00
1,234.50 among 1: ~1,336.35
12,34 among 2: the text isn't a number
100 among 0: can't divide by zero
```

Reading and calculating fail with a `Problem` when they have no answer, so one `catch` covers the whole formula, and the problem prints as a message for the person who typed it. The second result has a `~` because showing it rounded the exact 1,336.34625. To store or charge the amount that was shown, call `money.round(amount)`, which gives exactly 1,336.35.

**Fill a field from `show`,** in the format that will read it, and not from `"{x}"` or `decimal_text`. Text can't always say which marks it was written with: 9/8's `decimal_text` is "1.125", and with points for groups `read` takes that as the exact 1125.

demo/main.stet is a longer tour. Build it with `stet build demo/main.stet -o tmp/demo`.

## Calculating
| To | Call |
|-|-|
| Make a number | `Number.from_int`, `from_integer` (a `big.Integer`), `fraction`, `from_float`, `parse` |
| Calculate | `add`, `sub`, `mul`, `div`, `neg`, `abs`, `pow`, `root`, `sqrt` |
| Round | `round`, `floor`, `ceil`, `round_to(places)`. A half goes away from zero, unless you pass another `Round` |
| Compare | `compare` and `sign` go by value. `==` also tells 2 from ~2, and one reason from another |
| Put a floor or a cap on it | `smaller`, `larger`, `clamp(lowest, highest)` |
| Ask what it is | `is_exact`, `kind`, `reasons` |
| Get it out | `"{x}"`, `decimal_text`, `to_float`, and `to_int` and `to_fraction`, which return none for any approximate number |
| Use a field's format | `Format(…)`, and its `show`, `round` and `read` |
| Treat an approximate number as exact | `assume_exact`, which is the only way back |

```stet
import local/number { Number }

fn main() {
  third = Number.fraction(1, 3)
  Console.print("{third.mul(Number.from_int(3))}")
  Console.print("{Number.parse("4/9").sqrt()}")
  Console.print(Number.parse("2.675").round_to(2).decimal_text())

  root = Number.from_int(2).sqrt()
  Console.print("{root} {root.reasons()}")
  Console.print("{root.mul(root).round()}")
}
```
```text
1
2/3
2.68
~1.4142135623730951 [irrational]
~2
```

`parse` reads an integer, a decimal such as "0.1" or "6.02e23", or one of those over another, as in "-1/3". All of them are exact. A number becomes approximate for only three reasons, and it carries the reasons of everything that went into it:
- `float_operand` means that it came from an F64, or from text that starts with `~`.
- `irrational` means that a root or a power wasn't a fraction.
- `size_limit` means that the numerator or the denominator, in lowest terms, needed more than 65,536 bits (about 19,700 digits), so 10^100000 is `~1e+100000`. Each call that can grow a number takes another limit as `max_bits`, and so do `parse`, `read` and `from_integer`.

An approximate number is a float with an F64's precision, and a range of about 10^±(3 × 10^17). There's no infinity or NaN. A call fails instead, with one of these.

| `Problem` | When |
|-|-|
| `not_a_number` | `read` or `parse` was given text that isn't a number. |
| `division_by_zero` | A divisor or a root's degree is zero, or zero has a negative power or degree. |
| `not_real` | A negative number has no such root or power. It does have odd roots, so -8 to the power 1/3 is -2. |
| `too_large` | The result is beyond even a float's range. |
| `crossed_bounds` | `clamp` was given a lowest bound that's above the highest. |
| `not_finite` | `from_float` was given an infinity or NaN. |
| `unknown_sign` | `pow` can't tell whether a huge exponent is odd, as "Far corners" explains. |

## Formats
A `Format` says how a field shows, rounds and reads its numbers. `Format(…)` takes these arguments.

| Argument | Choices | Default |
|-|-|-|
| `precision` | `:places(0)` to `:places(1000)`, or `:significant_digits(1)` to `:significant_digits(1000)` | |
| `rounding` | Any `Round` | `:half_up` |
| `decimal_mark` | `:point` or `:comma` | `:point` |
| `group_mark` | `none`, `:comma`, `:point`, `:apostrophe` or `:space`, but not the decimal mark | `none` |
| `is_percent` | Whether 1/8 shows as `12.5%` | `false` |
| `is_scientific` | Whether 123000 shows as `1.23e+5`. Places then count the digits after that mark | `false` |

Asking for any other format fails with a `FormatProblem`: `bad_precision` or `same_marks`.

- `show` rounds once, fills out the places or digits with zeros, and never fails. The text starts with `~` just when the number is approximate or the rounding changed it. An approximate number gets an exponent in any format if its rounded figure is 10^21 or more in size, or below 10^-21 and not zero, as in `~1.2345e+25`.
- `round` gives the value that `show` writes, so that a field can store what it shows. An exact number stays exact within the size limit. An approximate one keeps its reasons and becomes the nearest float, or fails with `too_large` if it was rounded up out of a float's range.
- `read` takes what `parse` does, but with the format's marks, and doesn't round. Group marks are optional, but have to be in the right places, so with commas for groups "1,5" and "0,125" are `not_a_number`. A final "%" means hundredths in any format, and can't go with a "/".
- `read` refuses group marks in a figure that has an exponent, as in "1.234e+25" with points for groups, and spaces as group marks before a "/", as in "5 127/128" or "1 000 / 3". Each side of a "/" is its own figure.
- In every format, `read` takes the no-break spaces U+00A0 and U+202F as a plain space, and the curly apostrophe U+2019 as a straight one, so pasted French or Swiss amounts can be read. `show` writes the plain ones, and `parse` takes none of the three.

## Floors and caps
`a.smaller(b)` and `a.larger(b)` give the lower and the higher of two values, in `compare`'s order, and never fail. `x.clamp(lowest, highest)` gives the bound that x is beyond, or else x's own value. None of them takes a size limit.

```stet
import local/number { Format, Number }

fn main() {
  // The fee is 2.9%, but at least 0.30 and at most 25.
  money = Format(:places(2), group_mark: :comma)
  for amount in ["5", "100", "1,234.50"] {
    fee = money.read(amount).mul(money.read("2.9%")).clamp(money.read("0.30"), money.read("25"))
    Console.print(money.show(fee))
  }
}
```
```text
0.30
2.90
25.00
```

- Both bounds count as inside, and they may be level. If the lowest is above the highest, `clamp` fails with `crossed_bounds`, whatever x is.
- If any operand is approximate, even one that isn't picked, the result is approximate too, since that operand's error may have decided it. So the smaller of the square root of 2 and 1 is `~1`.
- That result is the float nearest to the pick, unless `compare` puts that one above either number for `smaller`, below either for `larger`, or outside the bounds for `clamp`. Then it's the next float inward, so `~0` clamped between 1/3 and 1 is `~0.33333333333333337`.
- If no float lies within `clamp`'s bounds, the result is the float nearest to the pick, which is just outside them: with 1/3 for both bounds, `~0` gives `~0.3333333333333333`. For an exact result, call `assume_exact` on the operands first.
- With an approximate operand, `clamp` isn't always `larger` and then `smaller`. 1/3 clamped between `~0` and 1 is `~0.3333333333333333`, which is the nearest float. But the larger of 1/3 and `~0` mustn't be below 1/3, so it's `~0.33333333333333337`, and so is the smaller of that and 1.

## Three everyday surprises
**Rounding in one direction turns a float's last bit into a whole step.** `~0.1` + `~0.2` is a hair over 0.3, so rounded up to 2 places it's `~0.31`. The floor of `~4.35` × 100 is `~434`. It needs no float operand: the square root of 3, times itself, has the floor `~2`. Where you can, read amounts from text and not from an F64, since the exact 0.1 + 0.2 rounds up to 3/10. Otherwise round to the nearest first, at more places than you need. `sum.round_to(10).round_to(2, :up)` is `~0.3`.

**Daily interest passes the default size limit in about 14 years.** At 5% a year, each day multiplies a balance by 7301/7300, and makes its fraction longer. After 5,106 days, 1,000 still rounds to exactly 2,012.55. A day later it has the reason `size_limit`, and shows as `~2,012.83` even after a format's `round`. To keep it exact for longer, pass a higher limit to each call that builds it. With `max_bits: 200_000` on the power and the product, that day's balance rounds to exactly 2,012.83.

**A format can show more digits than a float has.** A float holds about 16 digits, and `show` fills out the rest with zeros. 123,456,789,012,345,678.91 shows in full, but with `~0` added it shows as `~123,456,789,012,345,680.00`. The `~` doesn't say how many of the digits are wrong. Keep long amounts exact, or if `is_exact` is false, show the number in a format with fewer significant digits, such as `:significant_digits(15)`.

## How long a call takes
In bench/main.stet, adding small integers takes about 10 ns, small fractions 300 ns, showing a price 1 µs, and an irrational root 10 µs. The slowest call there, on numbers within the default size limit, takes about 40 ms.

Time grows with the operands' length too, whatever limit the call is given, since the exact result is worked out before the limit is applied. 1.1^1000000, made under a limit of 4 million bits, has been timed at 16 s to 29 s to multiply by itself, and is no quicker at the default limit than at that one.

Time and memory also grow with the `max_bits` that you pass. For `parse` and `read` they grow with the text, so limit the length of text from outside. At the default limit, a million bytes take up to about 0.2 s. With a limit of 4 million bits, a million digits take about 13 s.

## Far corners
- A float is compared, rounded and made exact as the decimal that it prints as, so `~0.3` is level with 3/10. But the float 2^60, which prints as `~1152921504606847000`, is above the exact 2^60, though their difference is `~0`.
- A result that's too close to zero, such as (1/2)^(10^19), becomes `~0`, and gains no reason for that if it was already approximate. It counts as zero from then on, so dividing by it fails with `division_by_zero`, its `ceil` is `~0`, and 0 to its power is `~1`.
- Text with a "/" is a division, and the size limit applies to each side, so "1e20000/1e19999" is `~9.999999999999998` and not the exact 10.
- Within about 2^-120 of a tie between two floats, relative to its size, a power, or text or a rounded number outside an F64's range, may give either of them.
- A negative base to an approximate exponent of 2^53 or more in size, positive or negative, fails with `unknown_sign`, since the exponent has lost the digit that says whether it's odd. It fails that way even where the result would be too large or `~0`. An exact exponent has no such limit. A smaller approximate exponent is taken at the value that it has, so an error that it picked up earlier can still flip the sign: (3^50000 + 1) - 3^50000 is `~0`, and -1 to that power is `~1`.

## What's proved, and what's only tested
Stet's prover has checked these for every input:
- Arithmetic, powers, roots and rounding on exact numbers give the true answer in its simplest form, if that's a fraction within the size limit. If it isn't, the result is marked as approximate, with the reason, or the call fails.
- Calculating with an approximate number never gives an exact one.
- Reading text without a `~` gives just the value that it spells, within the size limit, and text that isn't a number is refused. Shown text with no `~` reads back as the very number, within that limit.
- `compare` puts all numbers in one order, and a floor or a cap isn't passed, unless `clamp` needs a float and none lies within its bounds.
- Every call ends, and none crashes, apart from running out of memory or stack, and six internal checks that have only been tested.

The main things that are only tested are the digits of most approximate results, how shown text looks, and speed. The rest of this page gives the exact statements and their exceptions.

### What's proved, in full
Each function's claims are at its top, and the promises that take more than one call are in src/promises.stet. The terms that they use are in src/terms.stet, and the meaning of a number's text is in src/notation.stet. The proofs rely on the claims of Stet's `big` and std.

Two gaps run through these rules:
- Each float stands for a short decimal, called "its decimal" below. That this is the decimal that it prints as, or is even close to the float, is only tested.
- The rules for formats go by the choices that a `Format` holds. That it holds the ones you passed, and that each mark is the character that it's named for, is only tested.

#### Exact numbers
- Every exact number is in lowest terms and has the simplest kind that holds it, so two with the same value are `==`. `"{x}"` writes just that numerator and denominator.
- `add`, `sub`, `mul`, `div` and `round_to` give exactly the true result if it's within the size limit, and otherwise record `size_limit` alone, or fail as "Failures" says. `neg`, `abs`, `round`, `floor`, `ceil` and `compare` always give the true result.
- `parse` of text without a `~` gives exactly the value that the text spells, if that and each side of a "/" are within the limit. Otherwise it records `size_limit` alone, or fails.
- A root that says it's exact is a true root, for any degree, positive or negative. One that's a fraction comes out exact within the limit, and records `size_limit` past it. Any other records `irrational`.
- A real power p/q is exactly the p-th power of the base's q-th root, if that root is a fraction and the result is within the limit. A longer result records `size_limit`, and one whose root isn't a fraction records `irrational`. Either may fail instead, as "Failures" says.
- `assume_exact` leaves an exact number as it is, and turns an approximate one into exactly its decimal. It returns none just when the result would be past the limit.

#### Approximate numbers
- Arithmetic, powers, roots and rounding with an approximate operand give an approximate result, with just the operands' reasons. `from_float`, and `parse` of text with a `~`, record `float_operand`. A number has reasons exactly when it isn't exact, and then `"{x}"` starts with `~`.
- Where `add`, `sub`, `mul`, `div` or `from_integer` passes the size limit, it gives the float that's nearest to the true result. So do `round_to` and a format's `round` of an exact number, at every limit, if the rounded value is in an F64's range.
- `neg` and `abs` of a float are right.
- `pow` never gives the wrong sign, though it may give `~0`. That holds even if the exponent is a whole number that was rounded to a float. It doesn't cover errors that the operands picked up in earlier steps.
- `compare` is a total order over exact and approximate numbers together. It goes by each number's nearest float. If those are the same, it goes by value, where a float counts as its decimal.

#### Floors and caps
- With exact operands, `smaller`, `larger` and `clamp` give exactly the right one, however long it is. Otherwise they give a float, with just the reasons of all the operands.
- Swapping the two numbers never changes the result of `smaller` or `larger`, and clamping a result again, to the same bounds, changes nothing.
- By `compare`, `smaller` is never above either number, and `larger` is never below either. An approximate result is the closest float for which that holds.
- By `compare`, the result of `clamp` is within its bounds if every operand is exact, or if any float is within them. An approximate result is then the one among those floats that's closest to x's nearest float. If there's none, it's the float nearest to the pick.

#### Formats
- `Format(…)` succeeds just for a precision in range and two different marks.
- Shown text with no `~`, read in the same format, is the very number that was shown, if that's within the size limit. Text with a `~` never reads back as exact.
- If `round` gives an exact result, that result shows as the same text as the original number, but with no `~`.
- For an exact number, `show` writes text that spells the true value, rounded once as the format asks. `round` gives exactly that if it's within the size limit, and otherwise records `size_limit` alone or fails. For an approximate number, `round` keeps just its reasons.
- Shown text starts with `~` just when the number is approximate or the rounding changed it, and `read` never calls it `not_a_number`.
- Every rule here for `parse` holds for `read` too, with the format's marks and a final "%", once no-break spaces and curly apostrophes are taken as plain ones. `read` refuses group marks beside an exponent, and spaces within the figure before a "/".

#### Failures
- Arithmetic, powers and roots fail with `division_by_zero` just for a zero divisor or degree, or zero to a negative power or degree. They fail with `not_real` just for a negative number's even root, or its power by an even denominator or an approximate exponent that isn't whole. Telling whether an approximate exponent is whole is only tested.
- `pow` fails with `unknown_sign` just for a negative base and an approximate exponent of 2^53 or more in size. Roots never do.
- Their only other failure is `too_large`. The four operations and roots give it only for an approximate operand whose size is outside about 10^±(10^16). With a base between 2^-65,535 and 2^65,535 in size, a power gives it only for an exponent larger than 2^39.
- `clamp` fails just when `compare` puts the lowest above the highest, and then with `crossed_bounds`.
- `round_to` fails only with `too_large`, and only for 2^46 places or more, either way.
- A format's `round` fails only with `too_large`, for an exact result that's past the size limit, or an approximate number whose size is outside about 10^±(10^13).
- `parse` fails with `not_a_number` just for text that isn't a number. For text that is, it can only fail with `too_large` or `division_by_zero`. `from_float` fails just for an infinity or NaN.

#### No crash, no endless loop
- Every call ends.
- No call panics, overflows or indexes out of range, apart from running out of memory or stack (`big` recurses), and six checks that are made at run time:
  - Two in `whole.estimate_root`, that an F64's `log2` and `exp2` gave a usable first guess. Powers and roots reach them.
  - Four in `scientific.printed_decimal`, that a float has a short decimal. Printing, showing, rounding, comparing, `smaller`, `larger`, `clamp` and `assume_exact` reach them.

`stet add` doesn't use the proofs, so it still reports a few guards and three loops. The `must` lines in number.stet make `stet prove` fail unless it rules those out.

### What's only tested, in full
- The value of any other approximate result, and of `to_float` and `decimal_text`. The scripts check for the very float where an F64 has all 53 bits, and elsewhere to a relative error of 2^-52. Powers are also checked for the very float at and near a tie.
- That a float's text reads back as that float, and that rounding treats a float as it prints.
- That `parse` and `read` succeed for text with a `~`, or past the size limit, and that a format's `round` succeeds past that limit.
- How shown text looks: which marks it has, the zeros that fill it out, and whether it has groups, a "%" or an exponent. The figure that's shown for an approximate number is only tested too.
- Just where `too_large` begins, which is far beyond the bounds above, and that a result too close to zero becomes `~0`.
- That those six checks never fail.
- That a call is quick. No proof limits its time or memory.

test/oracle.py compares about 24,000 results with Python's fractions and decimals, up to the size limit. test/edges.py does so for the answer or the Problem of every pair of 33 edge values, and for texts of millions of digits. test/formats.py compares about 41,000 answers of `show`, `round` and `read` with a model in Python. test/readme.py runs the examples on this page.
