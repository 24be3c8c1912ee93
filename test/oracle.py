#!/usr/bin/env python3
"""Compares the built package with Python's fractions and decimals, up to the size limit."""

import decimal
import itertools
import math
import random
import sys
from decimal import Decimal
from fractions import Fraction

import driver

if hasattr(sys, "set_int_max_str_digits"):
    sys.set_int_max_str_digits(0)
decimal.setcontext(decimal.Context(prec=120, Emax=decimal.MAX_EMAX, Emin=decimal.MIN_EMIN))
rng = random.Random(1)
LIMIT = 65536

# Each case is a line for the driver, and a check of the words in its answer.
cases = []


def bits(x):
    return max(x.numerator.bit_length(), x.denominator.bit_length())


def to_decimal(x):
    # Converting all of a long number would take Decimal far longer.
    shift = 450 - x.numerator.bit_length() + x.denominator.bit_length()
    return math.floor(x * Fraction(2) ** shift) * Decimal(2) ** -shift


def near(value, reason):
    """Half a step for the rounding, and half a step for the printing."""
    return lambda words: (
        words[1:] == ["float", reason]
        and words[0].startswith("~")
        and abs(Decimal(words[0][1:]) - value) <= abs(value) * Decimal(2) ** -52
    )


def exactly(x, limit, is_nearest=False):
    if bits(x) > limit and is_nearest and sys.float_info.min <= abs(x) <= sys.float_info.max:
        return same_float(float(x), "size_limit")
    if bits(x) > limit:
        return near(to_decimal(x), "size_limit")
    if x.denominator > 1:
        kind = "fraction"
    else:
        kind = "small_integer" if -(2**63) <= x < 2**63 else "long_integer"
    return lambda words: words == [str(x), kind]


def same_float(x, reason="float_operand"):
    return lambda words: words[1:] == ["float", reason] and float(words[0][1:]) == x


def whole(length):
    edge = 2 ** rng.randint(1, length - 1) + rng.randint(-1, 1)
    return rng.choice([edge, rng.getrandbits(length) or 1, rng.randint(1, 12)])


def fraction(length):
    return Fraction(whole(length) * rng.choice([1, -1]), rng.choice([1, whole(length), whole(length)]))


def add_arithmetic(length, limit):
    # A shared factor gives the results something to cancel.
    common = whole(length // 2)
    x, y = fraction(length // 2) / common, fraction(length // 2) * Fraction(common) ** rng.choice([1, -1])
    for name, result in [("add", x + y), ("sub", x - y), ("mul", x * y), ("div", x / y)]:
        cases.append((f"{limit} {name} {x} {y}", exactly(result, limit)))
    cases.append((f"{limit} compare {x} {y}", exactly(Fraction((x > y) - (x < y)), limit)))


def add_floats():
    x, y = fraction(80), rng.uniform(-1, 1) * 10.0 ** rng.randint(-30, 30)
    for name, result in [("add", x + y), ("sub", x - y), ("mul", x * y), ("div", x / y)]:
        cases.append((f"{LIMIT} {name} {x} ~{y!r}", same_float(result)))

    exponent = rng.uniform(-1, 1) * 10.0 ** rng.randint(-5, 14)
    expected = Decimal(abs(y)) ** Decimal(exponent)
    cases.append((f"{LIMIT} pow ~{abs(y)!r} ~{exponent!r}", near(expected, "float_operand")))


def add_powers(length, degree, limit):
    root, count = abs(fraction(length)), rng.choice([1, -1, rng.randint(-9, 9)])
    cases.append((f"{limit} pow {root**degree} {count}/{degree}", exactly(root**count, limit)))

    # Twice a perfect power isn't one.
    exponent = Fraction(count * degree + 1, degree)
    expected = to_decimal(2 * root**degree) ** to_decimal(exponent)
    cases.append((f"{limit} pow {2 * root**degree} {exponent}", near(expected, "irrational")))


def add_huge_power():
    n = rng.randint(2, 10 ** rng.randint(1, 30))
    base, exponent = Fraction(n + rng.choice([1, -1]), n), n * rng.randint(LIMIT, 10**15)
    cases.append((f"{LIMIT} pow {base} {exponent}", near(to_decimal(base) ** exponent, "size_limit")))


def add_rounding(x, places, limit):
    step = Fraction(10) ** -places
    for mode, to_whole in [("floor", math.floor), ("ceiling", math.ceil), ("half_even", round)]:
        cases.append((f"{limit} round_to {x} {places} {mode}", exactly(to_whole(x / step) * step, limit, is_nearest=True)))


def add_parsing(length, limit):
    text = f"{whole(length)}.{whole(length)}e{rng.randint(-length, length)}"
    cases.append((f"{limit} parse {text}", exactly(Fraction(text), limit)))


def add_bounds(texts):
    """Picks among three numbers, each taken as it's written."""
    x, low, high = (Fraction(text.lstrip("~")) for text in texts)

    def picked(value, operands, is_inside):
        if not any("~" in text for text in operands):
            return exactly(value, LIMIT)
        nearest = float(value)
        choices = [nearest, math.nextafter(nearest, -math.inf), math.nextafter(nearest, math.inf)]
        return same_float(next((y for y in choices if is_inside(Fraction(repr(y)))), nearest))

    pair = f"{texts[0]} {texts[1]}"
    cases.append((f"{LIMIT} smaller {pair}", picked(min(x, low), texts[:2], lambda y: y <= x and y <= low)))
    cases.append((f"{LIMIT} larger {pair}", picked(max(x, low), texts[:2], lambda y: y >= x and y >= low)))
    clamped = picked(sorted([x, low, high])[1], texts, lambda y: low <= y <= high)
    cases.append((f"{LIMIT} clamp {' '.join(texts)}", clamped if low <= high else lambda words: words == ["crossed_bounds"]))


def hard_to_order():
    x = fraction(80)
    printed = repr(float(x))
    close = [x, x + x / 10**30, Fraction(float(x)), printed, f"~{printed}"]
    return [str(y) for y in rng.choices(close + [fraction(80), fraction(80), f"~{float(fraction(80))!r}"], k=3)]


for _ in range(1000):
    limit = rng.choice([64, 100, 256, LIMIT])
    length = rng.choice([8, 64, 128, 300, 1000])
    add_arithmetic(length, limit)
    add_floats()
    add_powers(length, rng.randint(2, 9), limit)
    add_huge_power()
    add_rounding(fraction(length), rng.randint(-100, 100), limit)
    add_parsing(length, limit)

for _ in range(8):
    add_arithmetic(LIMIT, LIMIT)
    degree = rng.choice([2, 3, 50, 5000])
    add_powers((LIMIT - 1) // degree, degree, LIMIT)
    add_rounding(fraction(LIMIT), rng.randint(-45000, 45000), LIMIT)
    add_parsing(LIMIT // 2, LIMIT)

# Ties between two floats, and the short fractions that come closest to them.
for _ in range(1000):
    twos = rng.choice([53, rng.randint(1, 200), rng.randint(1, 1070)])
    tie = Fraction(rng.choice([1, -1]) * (rng.randrange(2**53, 2**54) | 1), 2**twos)
    x = rng.choice([tie, tie.limit_denominator(2 ** rng.randint(max(twos - 50, 1), twos))])
    add_rounding(x, rng.randint(twos // 3, twos + 30), rng.choice([64, 65, 128, 1000]))

for _ in range(1000):
    add_bounds(hard_to_order())

# Bounds with one float between them or none, around a power of two, where the floats' spacing changes.
for sign in [1, -1]:
    around = [str(sign * (2**70 + steps * 2**16)) for steps in range(-5, 7)]
    for low, high in itertools.product(around, repeat=2):
        add_bounds([rng.choice(["~0", "~1e30", "~-1e30"]), low, high])

for _ in range(8):
    longest = [str(Fraction(rng.getrandbits(LIMIT), rng.getrandbits(LIMIT))) for _ in range(3)]
    add_bounds(longest)
    add_bounds([rng.choice(["~0", "~1e30"]), *longest[1:]])

cases.append((f"{LIMIT} parse 0.{'3' * 10_000_000}", near(Decimal(1) / 3, "size_limit")))

driver.check(cases)
