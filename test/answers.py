"""The checks of an answer from tests/driver. Each returns a function that judges the answer's words."""

import decimal
import math
import sys
from decimal import Decimal
from fractions import Fraction


def context(digits, rounding=decimal.ROUND_HALF_EVEN):
    """Decimal arithmetic with more range than the package's floats have."""
    return decimal.Context(prec=digits, rounding=rounding, Emax=decimal.MAX_EMAX, Emin=decimal.MIN_EMIN)


def to_decimal(x):
    # Converting all of a long number would take Decimal far longer.
    shift = 450 - x.numerator.bit_length() + x.denominator.bit_length()
    with decimal.localcontext(context(120)):
        return math.floor(x * Fraction(2) ** shift) * Decimal(2) ** -shift


def just(text):
    """A Problem's name, or what a format shows."""
    return lambda words: words == [text]


def outcome(x, limit):
    """The Fraction x in its simplest kind if it's within the size limit, and otherwise its float."""
    if max(x.numerator.bit_length(), x.denominator.bit_length()) > limit:
        return float_for(x, "size_limit")
    if x.denominator > 1:
        kind = "fraction"
    else:
        kind = "small_integer" if -(2**63) <= x < 2**63 else "long_integer"
    return lambda words: words == [str(x), kind]


def any_float(*reasons):
    """An approximate number with just these reasons, whatever its value."""
    return lambda words: words[1:] == ["float", ",".join(sorted(reasons))] and words[0].startswith("~")


def float_for(value, *reasons):
    """The float nearest to a Fraction, a Decimal or a float, with just these reasons.

    Python can say which float that is only where an F64 has all 53 bits. Elsewhere the text has to
    be within a step of the value: half a step for the rounding, and half for the printing.
    """
    true = to_decimal(value) if isinstance(value, Fraction) else Decimal(value)

    def is_right(words):
        if not any_float(*reasons)(words):
            return False
        printed = words[0][1:]
        with decimal.localcontext(context(120)):
            is_near = abs(Decimal(printed) - true) <= abs(true) * Decimal(2) ** -52
        is_in_range = sys.float_info.min <= true.copy_abs() <= sys.float_info.max
        return is_near and (not is_in_range or float(printed) == float(value))

    return is_right
