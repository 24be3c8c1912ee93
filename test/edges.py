#!/usr/bin/env python3
"""Works out the answer or the Problem for every pair of edge values, out to the ends of a float's range."""

import decimal
import operator
from decimal import Decimal
from fractions import Fraction

from answers import context, float_for, just, outcome
from driver import LIMIT, expect, run_cases

TWO = Decimal(2)
TOO_LARGE, SMALLEST = TWO ** (2**60 + 53), TWO ** (-(2**60) + 52)
ARITHMETIC = {"add": operator.add, "sub": operator.sub, "mul": operator.mul, "div": operator.truediv}

EDGES = """
    0 1 -1 2 -2 1/2 -1/3 3/2 9223372036854775807 -9223372036854775808 1e19728 -1e-19728
    1.0000000000000000000000001 0.9999999999999999999999999 1152921504606847028 -1152921504606846925
    1e19729 ~0 ~1 ~-1 ~0.5 ~-3 ~5e-324 ~1.7976931348623157e308 ~9007199254740991 ~9007199254740994
    ~-9007199254740991 ~9007199254740992 ~-9007199254740992
    ~5e347063955532709836 ~-5e347063955532709836 ~-1e-347063955532709805 ~3e173531977766354918
""".split()


def nearest_float(x):
    if x == 0:
        return x
    unit = TWO ** (int((abs(x).ln() / TWO.ln()).to_integral_value(decimal.ROUND_FLOOR)) - 52)
    return (x / unit).to_integral_value() * unit


class Operand:
    def __init__(self, text):
        self.reasons = {"float_operand"} if text[0] == "~" else {"size_limit"} if text == "1e19729" else set()
        self.exact = None if self.reasons else Fraction(text)
        top, _, bottom = text.lstrip("~").partition("/")
        written = Decimal(top) / Decimal(bottom or 1)

        # Below 2^64, 60 digits hold any of these floats that's whole, and drop the division's error.
        self.rounded = context(60).plus(nearest_float(written))
        self.value = self.rounded if self.reasons else written


def within_range(value, reasons):
    """An approximate result, which fails above a float's range and is zero below it."""
    if abs(value) >= TOO_LARGE * (1 - TWO**-54):
        return just("too_large")
    return float_for(0 if abs(value) < SMALLEST * (1 - TWO**-54) else value, *reasons)


def arithmetic(name, x, y):
    if name == "div" and y.value == 0:
        return just("division_by_zero")
    if x.reasons or y.reasons:
        return within_range(ARITHMETIC[name](x.rounded, y.rounded), x.reasons | y.reasons)
    return outcome(ARITHMETIC[name](x.exact, y.exact), LIMIT)


def whole_root(n, degree):
    if n <= 1 or degree == 1:
        return n
    if degree > n.bit_length():
        return None
    root = 1 << -(-n.bit_length() // degree)
    while (lower := ((degree - 1) * root + n // root ** (degree - 1)) // degree) < root:
        root = lower
    return root if root**degree == n else None


def power(x, y):
    if x.value == 0 and y.value < 0:
        return just("division_by_zero")
    if y.reasons:
        is_real = y.value == y.value.to_integral_value()
        is_odd = abs(y.value) < 2**53 and y.value % 2 != 0
    else:
        is_real, is_odd = y.exact.denominator % 2 == 1, y.exact.numerator % 2 == 1
    if x.value < 0 and not is_real:
        return just("not_real")
    if x.value < 0 and y.reasons and abs(y.value) >= 2**53:
        return just("unknown_sign")

    sign = -1 if x.value < 0 and is_odd else 1
    if x.value == 0:
        estimate = Decimal(y.value == 0)
    else:
        # Past 2^60, either way, the result is far outside a float's range.
        estimate = sign * max(-(TWO**60), min(abs(x.value).ln() * y.value, TWO**60)).exp()
    if x.reasons or y.reasons:
        return within_range(estimate, x.reasons | y.reasons)

    top, bottom = (whole_root(part, y.exact.denominator) for part in abs(x.exact).as_integer_ratio())
    if top is None or bottom is None:
        return within_range(estimate, {"irrational"})
    if (max(top, bottom).bit_length() - 1) * abs(y.exact.numerator) > LIMIT:
        return within_range(estimate, {"size_limit"})
    return outcome(sign * Fraction(top, bottom) ** y.exact.numerator, LIMIT)


operands = {text: Operand(text) for text in EDGES}
for left, x in operands.items():
    for right, y in operands.items():
        for name in ARITHMETIC:
            expect(f"{LIMIT} {name} {left} {right}", arithmetic(name, x, y))
        expect(f"{LIMIT} pow {left} {right}", power(x, y))

# Each part of a number's text, at a length where quadratic work would take far too long.
LONG = 5_000_000
for text, is_right in [
    ("1e" + "7" * LONG, just("too_large")),
    ("1e-" + "7" * LONG, float_for(0, "size_limit")),
    ("1e" + "0" * LONG + "2", outcome(Fraction(100), LIMIT)),
    ("0" * LONG + "1" + "0" * LONG + f"e-{LONG}", outcome(Fraction(1), LIMIT)),
    ("7" * LONG + "/" + "1" * LONG, float_for(Decimal(7), "size_limit")),
    ("~" + "9" * LONG, float_for(Decimal(10) ** LONG, "float_operand")),
    ("7" * LONG + "x", just("not_a_number")),
]:
    expect(f"{LIMIT} parse {text}", is_right)

run_cases()
