#!/usr/bin/env python3
"""Compares a format's Show, Round and Read with a model that uses Python's decimals and a regex."""

import decimal
import itertools
import re
from dataclasses import dataclass
from decimal import Decimal
from fractions import Fraction

from answers import any_float, context, float_for, just, outcome
from driver import LIMIT, expect, rng, run_cases

MODES = ["up", "down", "ceiling", "floor", "half_up", "half_down", "half_even"]
MARKS = {"none": "", "point": ".", "comma": ",", "apostrophe": "'", "space": "_"}
MARK_PAIRS = [(mark, group) for mark in ["point", "comma"] for group in MARKS if group != mark]

# The model writes out figures of over 20,000 digits.
decimal.setcontext(context(50_000))


@dataclass
class Format:
    kind: str
    count: int
    mode: str = "half_up"
    mark: str = "point"
    group: str = "none"
    is_percent: bool = False
    is_scientific: bool = False

    def __str__(self):
        flags = f"{'percent' if self.is_percent else 'plain'} {'scientific' if self.is_scientific else 'plain'}"
        return f"{self.kind} {self.count} {self.mode} {self.mark} {self.group} {flags}"

    def figure(self, value):
        value = value.scaleb(2 * self.is_percent)
        rounding = f"ROUND_{self.mode.upper()}"
        if self.kind == "digits" or self.is_scientific:
            return context(self.count + (self.kind == "places"), rounding).plus(value)
        if value.as_tuple().exponent >= -self.count:
            return value
        return value.quantize(Decimal(1).scaleb(-self.count), rounding)

    def text(self, figure, is_float):
        figure = figure or Decimal(0)
        if self.is_scientific:
            digits = f"{figure:.{self.count - (self.kind == 'digits')}e}"
            text = digits if figure else digits.partition("e")[0] + "e+0"
        elif is_float and figure and not Decimal("1e-21") <= abs(figure) < Decimal("1e21"):
            text = f"{figure.normalize():e}"
        else:
            places = self.count if self.kind == "places" else max(self.count - 1 - figure.adjusted(), 0)
            text = f"{figure:,.{places}f}"
        return text.translate({ord("."): MARKS[self.mark], ord(","): MARKS[self.group]}) + "%" * self.is_percent

    def read(self, text):
        """Returns the value, or the Problem."""
        text = text.translate({0xA0: "_", 0x202F: "_", 0x2019: "'"})
        mark, group = re.escape(MARKS[self.mark]), re.escape(MARKS[self.group])
        side = rf"_*([+-]?(?={mark}?\d)(?:[1-9]\d?\d?(?:{group}\d\d\d)+|\d*)(?:{mark}\d*)?(?:[eE][+-]?\d+)?)_*"
        found = re.fullmatch(rf"_*~?{side}(?:/{side}|(%)_*)?", text)
        if not found:
            return "not_a_number"
        figures = [found[1], found[2] or ""]
        if group and any("e" in figure.lower() and MARKS[self.group] in figure for figure in figures):
            return "not_a_number"
        if found[2] and "_" in found[1]:
            return "not_a_number"
        top, bottom = (
            Fraction(part.replace(MARKS[self.group], "").replace(",", "."))
            for part in [found[1], found[2] or ("100" if found[3] else "1")]
        )
        return top / bottom if bottom else "division_by_zero"


def add_exact(x, format, limit):
    # ROUND_05UP keeps enough for any shorter rounding to come out as if it were the only one.
    digits = max(x.numerator.bit_length() - x.denominator.bit_length(), 0) // 3 + 1010
    figure = format.figure(context(digits, decimal.ROUND_05UP).divide(x.numerator, x.denominator))
    value, text = Fraction(figure.scaleb(-2 * format.is_percent)), format.text(figure, False)
    expect(f"{limit} show {x} {format}", just("~" * (value != x) + text))
    expect(f"{limit} round {x} {format}", outcome(value, limit))
    expect(f"{limit} read {text} {format}", outcome(value, limit))


def add_float(printed, format):
    figure = format.figure(Decimal(printed))
    text = "~" + format.text(figure, True)
    is_right = float_for(figure.scaleb(-2 * format.is_percent), "float_operand")
    expect(f"{LIMIT} show ~{printed} {format}", just(text))
    expect(f"{LIMIT} round ~{printed} {format}", is_right)
    expect(f"{LIMIT} read {text} {format}", is_right)


def add_reading(text, format):
    value = format.read(text)
    if isinstance(value, str):
        is_right = just(value)
    elif "~" not in text:
        is_right = outcome(value, LIMIT)
    elif "/" in text:
        # Each side is rounded before the division, so the result needn't be the nearest float.
        is_right = any_float("float_operand")
    else:
        is_right = float_for(value, "float_operand")
    expect(f"{LIMIT} read {text} {format}", is_right)


def any_format():
    kind = rng.choice(["places", "digits"])
    count = max(rng.choice([0, 1, 2, 3, rng.randint(0, 30), rng.randint(0, 1000), 1000]), int(kind == "digits"))
    return Format(kind, count, rng.choice(MODES), *rng.choice(MARK_PAIRS), rng.random() < 0.3, rng.random() < 0.3)


def whole(length):
    """Often a tie, or about to carry."""
    ten = 10 ** rng.randint(1, length)
    return rng.choice([1, ten - 1, ten - 5, ten + 1, rng.randrange(ten), rng.randrange(ten) // 10 * 10 + 5])


for _ in range(2000):
    sign, length = rng.choice([1, -1]), rng.choice([3, 8, 40])
    x = Fraction(sign * whole(length), rng.choice([1, 3, whole(length) or 1])) * Fraction(10) ** rng.randint(-25, 25)
    add_exact(x, any_format(), rng.choice([64, 256, LIMIT]))
    add_float(repr(float(x)), any_format())

    # Up to 15 digits print as they were typed, at any size.
    exponent = rng.choice([rng.randint(-1100, 1100), rng.randint(-(3 * 10**17), 3 * 10**17)])
    add_float(f"{sign * whole(14)}e{exponent}", any_format())

# Every short run of the pieces that grouping turns on, and longer runs of all the pieces.
for mark, group in MARK_PAIRS:
    format = Format("places", 0, mark=mark, group=group)
    for pieces in itertools.product(["", "0", "1", "234", MARKS[mark], MARKS[group]], repeat=4):
        add_reading("".join(pieces) + rng.choice(["5", "567"]), format)
    for _ in range(1000):
        pieces = [*"10.,'_/%~-+", "12", "345", MARKS[mark], *[MARKS[group] + "678"] * 4, "e1_", "E-2%"]
        add_reading("".join(rng.choices(pieces, k=rng.randint(1, 6))) or "_", format)
    for top, bottom in itertools.product(["1", "1_234", "1,234", "1.234", "1'234"], repeat=2):
        for top_exponent, bottom_exponent in itertools.product(["", "e2"], repeat=2):
            add_reading(f"{top}{top_exponent}_/_{bottom}{bottom_exponent}", format)

# The same pieces as they're pasted, beside some that look alike and aren't taken.
for mark, group in MARK_PAIRS:
    for _ in range(500):
        pieces = [*"1/%~\u00a0\u202f\u2019\u2009\u2018", "12", MARKS[mark], *(f"{gap}678" for gap in "_\u00a0\u202f'\u2019")]
        add_reading("".join(rng.choices(pieces, k=rng.randint(1, 4))), Format("places", 0, mark=mark, group=group))

# The longest numbers at the size limit, and texts where quadratic work would take far too long.
LONGEST = 2**LIMIT - 1
for x in [Fraction(LONGEST), Fraction(-1, LONGEST), Fraction(LONGEST, 7**23000)]:
    for kind, is_scientific in itertools.product(["places", "digits"], [False, True]):
        add_exact(x, Format(kind, 1000, "up", "comma", "space", True, is_scientific), LIMIT)

MONEY, GROUPS = Format("places", 2, group="comma"), 2_000_000
expect(f"{LIMIT} read 1{',000' * GROUPS}% {MONEY}", float_for(Decimal(1).scaleb(3 * GROUPS - 2), "size_limit"))
expect(f"{LIMIT} read 1{'000' * GROUPS}e-{3 * GROUPS}% {MONEY}", outcome(Fraction(1, 100), LIMIT))
expect(f"{LIMIT} read 1{',000' * GROUPS}e-{3 * GROUPS}% {MONEY}", just("not_a_number"))
expect(f"{LIMIT} read 1{',000' * GROUPS},00 {MONEY}", just("not_a_number"))

FRENCH, PASTED = Format("places", 2, mark="comma", group="space"), "\u00a0000\u202f000" * (GROUPS // 2)
expect(f"{LIMIT} read 1{PASTED} {FRENCH}", float_for(Decimal(1).scaleb(3 * GROUPS), "size_limit"))

run_cases()
