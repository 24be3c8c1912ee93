#!/usr/bin/env python3
"""Compares the built package with Python's fractions and decimals, up to the size limit."""

import itertools
import math
from decimal import Decimal
from fractions import Fraction

from answers import float_for, just, outcome, to_decimal
from driver import LIMIT, expect, rng, run_cases


def whole(length):
    edge = 2 ** rng.randint(1, length - 1) + rng.randint(-1, 1)
    return rng.choice([edge, rng.getrandbits(length) or 1, rng.randint(1, 12)])


def fraction(length):
    return Fraction(whole(length) * rng.choice([1, -1]), rng.choice([1, whole(length), whole(length)]))


def add_arithmetic(length, limit):
    # A shared factor gives the results something to cancel.
    common = whole(length // 2)
    x, y = fraction(length // 2) / common, fraction(length // 2) * Fraction(common) ** rng.choice([1, -1])
    for name, result in [("add", x + y), ("sub", x - y), ("mul", x * y), ("div", x / y)]:
        expect(f"{limit} {name} {x} {y}", outcome(result, limit))
    expect(f"{limit} compare {x} {y}", outcome(Fraction((x > y) - (x < y)), limit))


def add_floats():
    x, y = fraction(80), rng.uniform(-1, 1) * 10.0 ** rng.randint(-30, 30)
    for name, result in [("add", x + y), ("sub", x - y), ("mul", x * y), ("div", x / y)]:
        expect(f"{LIMIT} {name} {x} ~{y!r}", float_for(result, "float_operand"))

    exponent = rng.uniform(-1, 1) * 10.0 ** rng.randint(-5, 14)
    expected = Decimal(abs(y)) ** Decimal(exponent)
    expect(f"{LIMIT} pow ~{abs(y)!r} ~{exponent!r}", float_for(expected, "float_operand"))


def add_powers(length, degree, limit):
    root, count = abs(fraction(length)), rng.choice([1, -1, rng.randint(-9, 9)])
    expect(f"{limit} pow {root**degree} {count}/{degree}", outcome(root**count, limit))

    # Twice a perfect power isn't one.
    exponent = Fraction(count * degree + 1, degree)
    expected = to_decimal(2 * root**degree) ** to_decimal(exponent)
    expect(f"{limit} pow {2 * root**degree} {exponent}", float_for(expected, "irrational"))


def add_huge_power():
    n = rng.randint(2, 10 ** rng.randint(1, 30))
    base, exponent = Fraction(n + rng.choice([1, -1]), n), n * rng.randint(LIMIT, 10**15)
    expect(f"{LIMIT} pow {base} {exponent}", float_for(to_decimal(base) ** exponent, "size_limit"))


def add_rounding(x, places, limit):
    step = Fraction(10) ** -places
    for mode, to_whole in [("floor", math.floor), ("ceiling", math.ceil), ("half_even", round)]:
        expect(f"{limit} round_to {x} {places} {mode}", outcome(to_whole(x / step) * step, limit))


def add_parsing(length, limit):
    text = f"{whole(length)}.{whole(length)}e{rng.randint(-length, length)}"
    expect(f"{limit} parse {text}", outcome(Fraction(text), limit))


def add_bounds(texts):
    """Picks among three numbers, each taken as it's written."""
    x, low, high = (Fraction(text.lstrip("~")) for text in texts)

    def picked(value, operands, is_inside):
        if not any("~" in text for text in operands):
            return outcome(value, LIMIT)
        nearest = float(value)
        choices = [nearest, math.nextafter(nearest, -math.inf), math.nextafter(nearest, math.inf)]
        return float_for(next((y for y in choices if is_inside(Fraction(repr(y)))), nearest), "float_operand")

    pair = f"{texts[0]} {texts[1]}"
    expect(f"{LIMIT} smaller {pair}", picked(min(x, low), texts[:2], lambda y: y <= x and y <= low))
    expect(f"{LIMIT} larger {pair}", picked(max(x, low), texts[:2], lambda y: y >= x and y >= low))
    clamped = picked(sorted([x, low, high])[1], texts, lambda y: low <= y <= high)
    expect(f"{LIMIT} clamp {' '.join(texts)}", clamped if low <= high else just("crossed_bounds"))


def hard_to_order():
    x = fraction(80)
    printed = repr(float(x))
    close = [x, x + x / 10**30, Fraction(float(x)), printed, f"~{printed}"]
    return [str(y) for y in rng.choices(close + [fraction(80), fraction(80), f"~{float(fraction(80))!r}"], k=3)]


for _ in range(1000):
    limit = rng.choice([64, 100, 256, LIMIT])
    length = rng.choice([8, 64, 128, 300, 1000])
    add_arithmetic(length, limit)
    add_floats()
    add_powers(length, rng.randint(2, 9), limit)
    add_huge_power()
    add_rounding(fraction(length), rng.randint(-100, 100), limit)
    add_parsing(length, limit)

for _ in range(8):
    add_arithmetic(LIMIT, LIMIT)
    degree = rng.choice([2, 3, 50, 5000])
    add_powers((LIMIT - 1) // degree, degree, LIMIT)
    add_rounding(fraction(LIMIT), rng.randint(-45000, 45000), LIMIT)
    add_parsing(LIMIT // 2, LIMIT)

# Ties between two floats, and the short fractions that come closest to them.
for _ in range(1000):
    twos = rng.choice([53, rng.randint(1, 200), rng.randint(1, 1070)])
    tie = Fraction(rng.choice([1, -1]) * (rng.randrange(2**53, 2**54) | 1), 2**twos)
    x = rng.choice([tie, tie.limit_denominator(2 ** rng.randint(max(twos - 50, 1), twos))])
    add_rounding(x, rng.randint(twos // 3, twos + 30), rng.choice([64, 65, 128, 1000]))

for _ in range(1000):
    add_bounds(hard_to_order())

# Bounds with one float between them or none, around a power of two, where the floats' spacing changes.
for sign in [1, -1]:
    around = [str(sign * (2**70 + steps * 2**16)) for steps in range(-5, 7)]
    for low, high in itertools.product(around, repeat=2):
        add_bounds([rng.choice(["~0", "~1e30", "~-1e30"]), low, high])

for _ in range(8):
    longest = [str(Fraction(rng.getrandbits(LIMIT), rng.getrandbits(LIMIT))) for _ in range(3)]
    add_bounds(longest)
    add_bounds([rng.choice(["~0", "~1e30"]), *longest[1:]])

expect(f"{LIMIT} parse 0.{'3' * 10_000_000}", float_for(Decimal(1) / 3, "size_limit"))

run_cases()
