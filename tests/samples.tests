// Short ways to make numbers, for the other tests.

import big { Integer }
import number { Number }

pub fn int(n: Int) -> Number { Number.from_int(n) }

pub fn over(numerator: Int, denominator: Int) -> Number { Number.fraction(numerator, denominator) }

pub fn float(x: F64) -> Number { Number.from_float(x) }

pub fn long_power(base: Int, exponent: Size) -> Number {
  Number.from_integer(Integer.from_int(base).pow(exponent))
}

// The exact number that x's text spells.
pub fn as_printed(x: Number) -> Number { Number.parse("{x}".trim_prefix("~")) }
