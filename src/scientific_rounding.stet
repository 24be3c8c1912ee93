// Rounding a decimal or a fraction, to places or to significant digits.

part of scientific

// Rounds to a number of decimal places, or returns none if it has no more than that.
pub fn Scientific.round(self, places: Int, rounding: Round) -> Scientific? {
  extra_places = @exponent.add_int(places).neg()
  if extra_places.sign() <= 0 { return none }
  Scientific {
    digits: drop_digits(Ratio.from_integer(@digits), extra_places, rounding),
    exponent: Integer.from_int(places).neg(),
  }
}

// Rounds to a number of decimal places. If that's positive, the work grows with it.
pub fn round_ratio(value: Ratio, places: Int, rounding: Round) -> Scientific {
  require places <= Size.largest()
  claim result.exponent.value() == -places
  claim result.digits.value()
    == rounded(value.top() * power(10, places), value.bottom() * power(10, -places), rounding)

  exponent = Integer.from_int(places).neg()
  digits = if places < 0 {
    drop_digits(value, exponent, rounding)
  } else {
    rounded_quotient(value.numerator.mul(power_of_ten(places)), value.denominator, rounding)
  }

  proof decimal_laws.rounding_is_unique(
    digits.value(),
    value.top() * power(10, places),
    value.bottom() * power(10, -places),
    rounding,
  )
  Scientific { digits, exponent }
}

// Rounds to a number of significant digits. The result has just that many, unless it's zero.
pub fn round_to_digits(value: Ratio, count: Int, rounding: Round) -> Scientific {
  proved require 1 <= count <= Size.max_items()
  claim result.written() == to_digits(value.top(), value.bottom(), count, rounding)
  claim absolute(result.exponent.value())
    <= count + absolute(leading_place(value.top(), value.bottom())) + 1
  claim absolute(leading_place(value.top(), value.bottom())) <= Size.max_items()

  rounded_value = round_ratio(value, count - 1 - leading_place_of_ratio(value), rounding)
  proof {
    digit_laws.size_gives_length(absolute(rounded_value.digits.value()), count)
    if value.top() != 0 {
      digit_laws.rounding_keeps_length(value.top(), value.bottom(), count, rounding)
    }
  }

  if digit_count(rounded_value.digits) <= count { return rounded_value }

  // Rounding carried into a new digit, as from 9.995 to 10.00, so the last 0 is one too many.
  Scientific {
    digits: quotient(rounded_value.digits, Integer.from_int(10)),
    exponent: rounded_value.exponent.add_int(1),
  }
}

// The power of ten that a fraction's first significant digit stands for, which is 0 for zero.
fn leading_place_of_ratio(value: Ratio) -> Int {
  claim result == leading_place(value.top(), value.bottom())
    and absolute(result) <= Size.max_items()

  if value.is_zero() { return 0 }

  // The parts' lengths can be one off.
  place = digit_count(value.numerator) - digit_count(value.denominator)
  top = value.numerator.abs().mul(power_of_ten(max(-place, 0)))
  bottom = value.denominator.mul(power_of_ten(max(place, 0)))
  proof {
    digit_laws.lengths_give_place(value.top(), value.bottom())
    digit_laws.leading_place_is_unique(
      value.top(),
      value.bottom(),
      if top.value() >= bottom.value() { place } else { place - 1 },
    )
  }

  if top.compare(bottom) >= 0 { place } else { place - 1 }
}

// Rounds value / 10^count to a whole number.
fn drop_digits(value: Ratio, count: Integer, rounding: Round) -> Integer {
  proved require count.value() >= 0
  claim big.is_rounded_quotient(
    result.value(),
    value.top(),
    value.bottom() * power(10, count.value()),
    rounding,
  )

  // Once the quotient is under a tenth, a smaller one rounds the same way.
  enough = bit_length(value.numerator) + 1
  dropped = if count.to_int() is some(n) and n < enough { n } else { enough }
  digits = rounded_quotient(value.numerator, value.denominator.mul(power_of_ten(dropped)), rounding)
  proof if dropped != count.value() {
    big.bit_size_upper_bound(absolute(value.top()))
    power_laws.power_grows(2, 10, enough)
    big.exponents_add(10, enough, count.value() - enough)
    decimal_laws.small_quotients_round_alike(
      digits.value(),
      value.top(),
      value.bottom() * power(10, enough),
      value.bottom() * power(10, count.value()),
      rounding,
    )
  }

  digits
}

// Whether the value can be written with this many digits after the point.
pub fn ends_within(value: Ratio, places: Int) -> Bool {
  claim result == (places >= 0 and power(10, places) % value.bottom() == 0)

  if places < 0 { return false }

  // A denominator has fewer factors of two, or of five, than it has bits.
  proof if places >= big.bit_size(value.bottom()) {
    decimal_laws.few_places_are_enough(value.bottom(), places)
  }

  scale = power_of_ten(min(places, bit_length(value.denominator)))
  quotient(scale, value.denominator).mul(value.denominator).compare(scale) == 0
}
