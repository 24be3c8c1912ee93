// Short ways to make numbers and formats, for the other tests.

import big { Integer }
import number { Format, Number }

pub fn int(n: Int) -> Number { Number.from_int(n) }

pub fn over(numerator: Int, denominator: Int) -> Number { Number.fraction(numerator, denominator) }

pub fn float(x: F64) -> Number { Number.from_float(x) }

pub fn long_power(base: Int, exponent: Size) -> Number {
  Number.from_integer(Integer.from_int(base).pow(exponent))
}

// The float nearest to x, with `float_operand` among its reasons. An exact number is rounded to the
// nearest float when it meets one, and multiplying by ~1 changes nothing more.
pub fn nearest_float(x: Number) -> Number { x.mul(float(1.0)) }

// An approximate number as it is, but with `float_operand` added to its reasons.
pub fn with_float_operand(x: Number) -> Number {
  require not x.is_exact()

  nearest_float(x)
}

// The exact number that x's text spells.
pub fn as_printed(x: Number) -> Number { Number.parse("{x}".trim_prefix("~")) }

pub fn money() -> Format { Format(:places(2), group_mark: :comma) }

pub fn euro() -> Format { Format(:places(2), decimal_mark: :comma, group_mark: :point) }

pub fn french() -> Format { Format(:places(2), decimal_mark: :comma, group_mark: :space) }

pub fn swiss() -> Format { Format(:places(2), group_mark: :apostrophe) }

pub fn percent(places: Int) -> Format { Format(:places(places), is_percent: true) }

pub fn digits(count: Int) -> Format { Format(:significant_digits(count), group_mark: :comma) }

pub fn scientific(places: Int) -> Format { Format(:places(places), is_scientific: true) }
