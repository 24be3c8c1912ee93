// Decimal numbers with an exponent of any size, and the ways between them, fractions and floats.

import big { Integer, power }
import ./decimal_laws { rounded }
import ./digit_laws { leading_place, to_digits }
import ./divisors { absolute }
import ./float { Float }
import ./marks { Marks, in_groups, default_marks }
import ./notation { Written }
import ./power_laws
import ./problem { Problem }
import ./ratio { Ratio, reduced_bits }
import ./spelling_laws { spells, spells_as_mantissa }
import ./whole { bit_length, quotient, rounded_quotient }
import ./wide { Operand }

// The number digits * 10^exponent.
pub data Scientific { digits: Integer, exponent: Integer }

// The value is top() / bottom(), which may not be in lowest terms.
pub spec fn Scientific.top(self) -> Int { @digits.value() * power(10, @exponent.value()) }

pub spec fn Scientific.bottom(self) -> Int { power(10, -@exponent.value()) }

pub spec fn Scientific.written(self) -> Written {
  Written { digits: @digits.value(), exponent: @exponent.value() }
}

// No F64, and no point halfway between two, needs this many decimal places or digits.
pub const f64_digits = 1100

// log10(2) * 2^64.
const log10_of_2 = 0x4d10_4d42_7de7_fbcc

pub fn power_of_ten(exponent: Size) -> Integer { Integer.from_int(10).pow(exponent) }

// Zero has one digit.
fn digit_count(n: Integer) -> Size {
  claim result == decimal(absolute(n.value())).size and 1 <= result <= Size.max_items()

  n.magnitude.decimal().size
}

// The power of ten that the first significant digit stands for, which is 0 for zero.
pub fn Scientific.first_digit_place(self) -> Integer {
  if @digits.is_zero() { Integer.from_int(0) } else { @exponent.add_int(digit_count(@digits) - 1) }
}

// Returns this times 10^count.
pub fn Scientific.shifted(self, count: Integer) -> Scientific {
  Scientific { digits: @digits, exponent: @exponent.add(count) }
}

// Returns the value, unless it has more than `max_bits` bits in lowest terms.
pub fn Scientific.to_ratio(self, max_bits: Size) -> Ratio? {
  proved require max_bits >= 1
  claim (result is not none) == (reduced_bits(@top(), @bottom()) <= max_bits)
  claim if result is some(value) { value.has_value(@top(), @bottom()) }

  if @digits.is_zero() { return Ratio.from_int(0) }

  // Each power of ten adds more than three bits, and no more can cancel than the digits have.
  proof decimal_laws.far_exponent_is_long(@digits.value(), @exponent.value())
  (top, bottom) = try @as_fraction((max_bits + bit_length(@digits)) / 3)
  value = ratio.reduced(top, bottom)
  proof divisors.lowest_terms_are_unique(@top(), @bottom(), value.top(), value.bottom())
  if value.bits() <= max_bits { value } else { none }
}

pub fn Scientific.equals(self, value: Ratio) -> Bool {
  claim result == value.has_value(@top(), @bottom())

  proof if value.has_value(@top(), @bottom()) {
    divisors.lowest_terms_are_unique(@top(), @bottom(), value.top(), value.bottom())
  }

  same = @to_ratio(value.bits()) else return false
  same.compare(value) == 0
}

// Returns the nearest float. With a far exponent, a value that's a hair from halfway between two
// may give either.
pub fn Scientific.to_float(self) -> Float fails Problem {
  claim if fails {
    (fails :too_large) and absolute(@exponent.value()) >= 1 << 46
  }

  claim if float.is_in_f64_range(@top(), @bottom()) {
    succeeds and result.rank() == float.nearest_rank(@top(), @bottom())
  }

  if @digits.is_zero() { return float.zero }
  proof decimal_laws.far_exponent_is_far(@digits.value(), @exponent.value())

  // Past this exponent, the value can't be halfway between two floats.
  if @as_fraction(f64_digits + bit_length(@digits)) is some((top, bottom)) {
    return float.nearest(top, bottom)
  }

  times_power_of_ten(Operand.from_integer(@digits), @exponent).to_float()
}

// Returns a numerator and a denominator, unless the exponent is further from zero than `reach`.
fn Scientific.as_fraction(self, reach: Size) -> (Integer, Integer)? {
  claim (result is not none) == (absolute(@exponent.value()) <= reach)
  claim if result is some((top, bottom)) { top.value() == @top() and bottom.value() == @bottom() }

  count = try @exponent.abs().to_int()
  if count > reach { return none }
  scale = power_of_ten(count)
  if @exponent.negative { (@digits, scale) } else { (@digits.mul(scale), Integer.from_int(1)) }
}

fn times_power_of_ten(x: Operand, exponent: Integer) -> wide.Wide fails Problem {
  claim if succeeds { absolute(result.shift) <= 3 << 61 } else { fails :too_large }
  claim if absolute(exponent.value()) < 1 << 46 {
    succeeds and result.magnitude() <= x.magnitude() + (1 << 59) + 200
  }

  proof if absolute(exponent.value()) < 1 << 46 {
    big.bit_size_at_most(absolute(exponent.value()), 46)
  }

  x.rounded()
    .mul(wide.power(Operand.from_integer(Integer.from_int(10)), Operand.from_integer(exponent)))
}

// Rounds to a number of decimal places, or returns none if it has no more than that.
pub fn Scientific.round(self, places: Int, rounding: Round) -> Scientific? {
  extra_places = @exponent.add_int(places).neg()
  if extra_places.sign() <= 0 { return none }
  Scientific {
    digits: drop_digits(Ratio.from_integer(@digits), extra_places, rounding),
    exponent: Integer.from_int(places).neg(),
  }
}

// Rounds to a number of decimal places. If that's positive, the work grows with it.
pub fn round_ratio(value: Ratio, places: Int, rounding: Round) -> Scientific {
  require places <= Size.largest()
  claim result.exponent.value() == -places
  claim result.digits.value()
    == rounded(value.top() * power(10, places), value.bottom() * power(10, -places), rounding)

  exponent = Integer.from_int(places).neg()
  digits = if places < 0 {
    drop_digits(value, exponent, rounding)
  } else {
    rounded_quotient(value.numerator.mul(power_of_ten(places)), value.denominator, rounding)
  }

  proof decimal_laws.rounding_is_unique(
    digits.value(),
    value.top() * power(10, places),
    value.bottom() * power(10, -places),
    rounding,
  )
  Scientific { digits, exponent }
}

// Rounds to a number of significant digits. The result has just that many, unless it's zero.
pub fn round_to_digits(value: Ratio, count: Int, rounding: Round) -> Scientific {
  proved require 1 <= count <= Size.max_items()
  claim result.written() == to_digits(value.top(), value.bottom(), count, rounding)
  claim absolute(result.exponent.value())
    <= count + absolute(leading_place(value.top(), value.bottom())) + 1
  claim absolute(leading_place(value.top(), value.bottom())) <= Size.max_items()

  rounded_value = round_ratio(value, count - 1 - first_digit_place(value), rounding)
  proof {
    digit_laws.size_gives_length(absolute(rounded_value.digits.value()), count)
    if value.top() != 0 {
      digit_laws.rounding_keeps_length(value.top(), value.bottom(), count, rounding)
    }
  }

  if digit_count(rounded_value.digits) <= count { return rounded_value }

  // Rounding carried into a new digit, as from 9.995 to 10.00, so the last 0 is one too many.
  Scientific {
    digits: quotient(rounded_value.digits, Integer.from_int(10)),
    exponent: rounded_value.exponent.add_int(1),
  }
}

// The power of ten that a fraction's first significant digit stands for, which is 0 for zero.
fn first_digit_place(value: Ratio) -> Int {
  claim result == leading_place(value.top(), value.bottom())
    and absolute(result) <= Size.max_items()

  if value.is_zero() { return 0 }

  // The parts' lengths can be one off.
  place = digit_count(value.numerator) - digit_count(value.denominator)
  top = value.numerator.abs().mul(power_of_ten(max(-place, 0)))
  bottom = value.denominator.mul(power_of_ten(max(place, 0)))
  proof {
    digit_laws.lengths_give_place(value.top(), value.bottom())
    digit_laws.leading_place_is_unique(
      value.top(),
      value.bottom(),
      if top.value() >= bottom.value() { place } else { place - 1 },
    )
  }

  if top.compare(bottom) >= 0 { place } else { place - 1 }
}

// Rounds value / 10^count to a whole number.
fn drop_digits(value: Ratio, count: Integer, rounding: Round) -> Integer {
  proved require count.value() >= 0
  claim big.is_rounded_quotient(
    result.value(),
    value.top(),
    value.bottom() * power(10, count.value()),
    rounding,
  )

  // Once the quotient is under a tenth, a smaller one rounds the same way.
  enough = bit_length(value.numerator) + 1
  dropped = if count.to_int() is some(n) and n < enough { n } else { enough }
  digits = rounded_quotient(value.numerator, value.denominator.mul(power_of_ten(dropped)), rounding)
  proof if dropped != count.value() {
    big.bit_size_upper_bound(absolute(value.top()))
    power_laws.power_grows(2, 10, enough)
    big.exponents_add(10, enough, count.value() - enough)
    decimal_laws.small_quotients_round_alike(
      digits.value(),
      value.top(),
      value.bottom() * power(10, enough),
      value.bottom() * power(10, count.value()),
      rounding,
    )
  }

  digits
}

// Whether the value can be written with this many digits after the point.
pub fn ends_within(value: Ratio, places: Int) -> Bool {
  claim result == (places >= 0 and power(10, places) % value.bottom() == 0)

  if places < 0 { return false }

  // A denominator has fewer factors of two, or of five, than it has bits.
  proof if places >= big.bit_size(value.bottom()) {
    decimal_laws.few_places_are_enough(value.bottom(), places)
  }

  scale = power_of_ten(min(places, bit_length(value.denominator)))
  quotient(scale, value.denominator).mul(value.denominator).compare(scale) == 0
}

// The decimal that x prints as: a short one whose nearest float is x.
pub fn shown(x: Float) -> Scientific {
  claim absolute(result.digits.value()) <= power(2, 80)
  claim absolute(result.exponent.value()) <= absolute(x.exponent) / 3 + 400

  // Those bounds are loose. They only have to show that `compare` can afford the exact value.
  proof big.exponents_add(2, 60, 20)
  proof big.power_of_two_is_shift(60)
  proof big.power_of_two_is_shift(64)
  if x.to_normal_f64() is some(plain) {
    (digits, exponent) = plain.decimal_digits() else panic("it's finite")
    return Scientific { digits: Integer.from_int(digits), exponent: Integer.from_int(exponent) }
  }

  // Take about 20 digits, of which 17 always tell two floats apart, and drop as many as will go.
  exponent = Integer.from_int(x.exponent).mul_int(log10_of_2).shr(64).sub_int(4)
  scaled = times_power_of_ten(Operand.from_float(x), exponent.neg()) catch _ {
    panic("the power is about the size of 1 / x")
  }

  all_digits = scaled.whole_part(80) else panic("it has about 20 digits")
  for dropped in reverse 0..22 {
    digits = rounded_quotient(all_digits, power_of_ten(dropped), :half_even)
    candidate = Scientific { digits, exponent: exponent.add_int(dropped) }

    // Rounding up can take the largest floats out of range.
    if (candidate.to_float() catch _ { continue }) == x { return candidate }
  }

  panic("20 digits tell any two floats apart")
}

// The text of x, in the style of an F64's.
pub fn float_text(x: Float) -> Text {
  if x.to_normal_f64() is some(plain) { return "{plain}" }

  shown(x).exponent_text(0, default_marks)
}

// Writes a fraction as a decimal, or returns none if its digits never end.
pub fn decimal_text(value: Ratio) -> Text? {
  places = bit_length(value.denominator)
  if not ends_within(value, places) { return none }
  with_point(round_ratio(value, places, :down).digits, places, 0, default_marks)
}

// Writes this with one digit before the decimal mark, and an exponent.
pub fn Scientific.exponent_text(self, min_places: Size, marks: Marks) -> Text {
  claim spells(result, marks, @written())

  place = @first_digit_place()
  mantissa = with_point(@digits, digit_count(@digits) - 1, min_places, marks)
  text = "{mantissa}e{if place.negative { "" } else { "+" }}{place}"
  proof spelling_laws.exponent_scales(
    text,
    marks,
    mantissa,
    Written { digits: @digits.value(), exponent: 1 - decimal(absolute(@digits.value())).size },
    place.value(),
  )
  text
}

// Writes this out in full, so the text grows with the exponent.
pub fn Scientific.full_text(self, min_places: Size, marks: Marks) -> Text {
  proved require @digits.is_zero() or absolute(@exponent.value()) <= Size.largest()
  claim spells(result, marks, @written())

  exponent = if @digits.is_zero() { 0 } else { @exponent.to_int() else never }
  text =
    with_point(@digits.mul(power_of_ten(max(exponent, 0))), max(-exponent, 0), min_places, marks)
  proof spelling_laws.mantissa_alone_spells(text, marks, Written {
    digits: @digits.value(),
    exponent,
  })

  text
}

// Writes digits / 10^places, with zeros at the end of its fraction only to fill out `min_places`.
fn with_point(digits: Integer, places: Size, min_places: Size, marks: Marks) -> Text {
  claim spells_as_mantissa(result, marks, Written { digits: digits.value(), exponent: -places })

  spec size = absolute(digits.value())
  claim if decimal(size).size == places + 1 { not notation.has_group_mark(result, marks) }

  proof spelling_laws.each_digit_is_a_character(decimal(size))
  padded = digits.magnitude.decimal().pad_start(places + 1, '0')
  point = padded.size - places
  sign = if digits.negative { "-" } else { "" }
  whole_part = in_groups(padded[..point], marks)
  fraction = without_last_zeros(padded[point..])
  var text = "{sign}{whole_part}"
  if max(fraction.size, min_places) > 0 { text.push(marks.decimal.byte) }
  text.add(fraction)
  text.add("0".repeat(min_places - fraction.size))

  // Zeros were added at the start, and added or dropped at the end.
  proof {
    filled = fraction.bytes + repeated_byte('0', max(min_places - fraction.size, 0))
    all = padded.bytes[..point] + filled
    decimal_back(size)
    notation.leading_zeros_add_nothing(padded, padded.size - decimal(size).size)
    prove value_of_digits(padded, 10) == size
    spelling_laws.last_zeros_keep_level(all, padded, point + fraction.size, point)
    spelling_laws.parts_make_mantissa(
      text,
      marks,
      digits.negative,
      whole_part,
      padded.bytes[..point],
      filled,
    )
  }

  text
}

pub fn without_last_zeros(digits: Str) -> Str {
  claim result.size <= digits.size and result == digits.bytes[..result.size]
  claim result.size == 0 or result[result.size - 1] != '0'
  claim every i in result.size..digits.size { digits[i] == '0' }

  last = digits.bytes.find_last_where(digit => digit != '0') else return ""
  digits[..last + 1]
}

// Whether this has the written value, or else both are past the size limit.
pub spec fn Scientific.stands_for(self, written: Written, max_bits: Int) -> Bool {
  @top() * written.bottom() == written.top() * @bottom()
    or (reduced_bits(@top(), @bottom()) > max_bits and written.bits() > max_bits)
}
