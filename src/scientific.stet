// Decimal numbers with an exponent of any size. This file converts between them, fractions and
// floats, and its two parts round them and write them.

part scientific_rounding
part scientific_writing

import big { Integer, power }
import ./decimal_laws { rounded }
import ./digit_laws { leading_place, to_digits }
import ./divisors { absolute }
import ./float { Float }
import ./marks { Marks, default_marks }
import ./notation { Written, are_digits }
import ./power_laws
import ./problem { Problem }
import ./ratio { Ratio, reduced_bits }
import ./spelling_laws { spells, spells_as_mantissa, spells_in_groups }
import ./whole { bit_length, quotient, rounded_quotient }
import ./wide { Operand }

// The number digits * 10^exponent.
pub data Scientific { digits: Integer, exponent: Integer }

// The value is top() / bottom(), which may not be in lowest terms.
pub spec fn Scientific.top(self) -> Int { @digits.value() * power(10, @exponent.value()) }

pub spec fn Scientific.bottom(self) -> Int { power(10, -@exponent.value()) }

pub spec fn Scientific.written(self) -> Written {
  Written { digits: @digits.value(), exponent: @exponent.value() }
}

// Whether this has the written value, or else both are past the size limit.
pub spec fn Scientific.stands_for(self, written: Written, max_bits: Int) -> Bool {
  @top() * written.bottom() == written.top() * @bottom()
    or (reduced_bits(@top(), @bottom()) > max_bits and written.bits() > max_bits)
}

// How far an exponent may go beyond the digits' length in bits, and still have `to_float` divide
// exactly. That covers every decimal in an F64's range, which ends at about 2^-1075 and 2^1024.
const exact_reach = 1100

// log10(2) * 2^64.
const log10_of_2 = 0x4d10_4d42_7de7_fbcc

pub fn power_of_ten(exponent: Size) -> Integer { Integer.from_int(10).pow(exponent) }

// Zero has one digit.
fn digit_count(n: Integer) -> Size {
  claim result == decimal(absolute(n.value())).size and 1 <= result <= Size.max_items()

  n.magnitude.decimal().size
}

// The power of ten that the first significant digit stands for, which is 0 for zero.
pub fn Scientific.first_digit_place(self) -> Integer {
  if @digits.is_zero() { Integer.from_int(0) } else { @exponent.add_int(digit_count(@digits) - 1) }
}

// Returns this times 10^count.
pub fn Scientific.shifted(self, count: Integer) -> Scientific {
  Scientific { digits: @digits, exponent: @exponent.add(count) }
}

// Returns the value, unless it has more than `max_bits` bits in lowest terms.
pub fn Scientific.to_ratio(self, max_bits: Size) -> Ratio? {
  proved require max_bits >= 1
  claim (result is not none) == (reduced_bits(@top(), @bottom()) <= max_bits)
  claim if result is some(value) { value.has_value(@top(), @bottom()) }

  if @digits.is_zero() { return Ratio.from_int(0) }

  // Each power of ten adds more than three bits, and no more can cancel than the digits have.
  proof decimal_laws.far_exponent_is_long(@digits.value(), @exponent.value())
  (top, bottom) = try @as_fraction((max_bits + bit_length(@digits)) / 3)
  value = ratio.reduced(top, bottom)
  proof divisors.lowest_terms_are_unique(@top(), @bottom(), value.top(), value.bottom())
  if value.bits() <= max_bits { value } else { none }
}

pub fn Scientific.equals(self, value: Ratio) -> Bool {
  claim result == value.has_value(@top(), @bottom())

  proof if value.has_value(@top(), @bottom()) {
    divisors.lowest_terms_are_unique(@top(), @bottom(), value.top(), value.bottom())
  }

  same = @to_ratio(value.bits()) else return false
  same.compare(value) == 0
}

// Returns the nearest float. With a far exponent, a value that's a hair from halfway between two
// may give either.
pub fn Scientific.to_float(self) -> Float fails Problem {
  claim if fails {
    (fails :too_large) and absolute(@exponent.value()) >= 1 << 46
  }

  claim if float.is_in_f64_range(@top(), @bottom()) {
    succeeds and result.rank() == float.nearest_rank(@top(), @bottom())
  }

  if @digits.is_zero() { return float.zero }
  proof decimal_laws.far_exponent_is_far(@digits.value(), @exponent.value())

  // Past this exponent, the value can't be halfway between two floats.
  if @as_fraction(exact_reach + bit_length(@digits)) is some((top, bottom)) {
    return float.nearest(top, bottom)
  }

  times_power_of_ten(Operand.from_integer(@digits), @exponent).to_float()
}

// Returns a numerator and a denominator, unless the exponent is further from zero than `reach`.
fn Scientific.as_fraction(self, reach: Size) -> (Integer, Integer)? {
  claim (result is not none) == (absolute(@exponent.value()) <= reach)
  claim if result is some((top, bottom)) { top.value() == @top() and bottom.value() == @bottom() }

  count = try @exponent.abs().to_int()
  if count > reach { return none }
  scale = power_of_ten(count)
  if @exponent.negative { (@digits, scale) } else { (@digits.mul(scale), Integer.from_int(1)) }
}

fn times_power_of_ten(x: Operand, exponent: Integer) -> wide.Wide fails Problem {
  claim if succeeds { absolute(result.shift) <= 3 << 61 } else { fails :too_large }
  claim if absolute(exponent.value()) < 1 << 46 {
    succeeds and result.magnitude() <= x.magnitude() + (1 << 59) + 200
  }

  proof if absolute(exponent.value()) < 1 << 46 {
    big.bit_size_at_most(absolute(exponent.value()), 46)
  }

  x.rounded()
    .mul(wide.power(Operand.from_integer(Integer.from_int(10)), Operand.from_integer(exponent)))
}

// The decimal that x prints as: a short one whose nearest float is x.
pub fn printed_decimal(x: Float) -> Scientific {
  claim absolute(result.digits.value()) <= power(2, 80)
  claim absolute(result.exponent.value()) <= absolute(x.exponent) / 3 + 400

  // Those bounds are loose. They only have to show that `compare` can afford the exact value.
  proof big.exponents_add(2, 60, 20)
  proof big.power_of_two_is_shift(60)
  proof big.power_of_two_is_shift(64)
  if x.to_normal_f64() is some(normal) {
    (digits, exponent) = normal.decimal_digits() else panic("it's finite")
    return Scientific { digits: Integer.from_int(digits), exponent: Integer.from_int(exponent) }
  }

  // Take about 20 digits, of which 17 always tell two floats apart, and drop as many as will go.
  exponent = Integer.from_int(x.exponent).mul_int(log10_of_2).shr(64).sub_int(4)
  scaled = times_power_of_ten(Operand.from_float(x), exponent.neg()) catch _ {
    panic("the power is about the size of 1 / x")
  }

  all_digits = scaled.whole_part(80) else panic("it has about 20 digits")
  for dropped in reverse 0..22 {
    digits = rounded_quotient(all_digits, power_of_ten(dropped), :half_even)
    candidate = Scientific { digits, exponent: exponent.add_int(dropped) }

    // Rounding up can take the largest floats out of range.
    if (candidate.to_float() catch _ { continue }) == x { return candidate }
  }

  panic("20 digits tell any two floats apart")
}
