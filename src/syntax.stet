// Takes a number's text apart. This file alone decides which text is a number:
//
//   text   = ["~"] figure ["%"]  or  ["~"] figure "/" figure
//   figure = [sign] digits [decimal mark, digits] ["e", [sign] digits]
//
// There may be spaces around a figure, and its digits on one side of the decimal mark may be left
// out. Those before that mark may be in groups, except where that could be misread.

import big { Integer, power }
import system
import ./decimal_laws
import ./float
import ./marks { GroupMark, Marks }
import ./notation {
  Written, WrittenNumber, are_digits, ungrouped, unsigned, written_decimal, written_integer,
  written_text,
}
import ./scientific { Scientific, without_last_zeros }

// What a number's text holds. `below` is the figure after a "/", and a "%" is already in `above`.
pub data Figures { is_float: Bool, above: Scientific, below: Scientific? }

pub spec fn Figures.stand_for(self, written: WrittenNumber, max_bits: Int) -> Bool {
  @is_float == written.is_float
    and @above.stands_for(written.above, max_bits)
    and if @below is some(below) {
      below.stands_for(written.below, max_bits)
    } else {
      written.below == Written { digits: 1, exponent: 0 }
    }
}

// Returns none if the text isn't a number. No value is worked out here, so a figure that's too
// large can't hide a mistake that comes after it.
pub fn scan(text: Str, marks: Marks, max_bits: Size, allows_percent: Bool) -> Figures? {
  spec expected = written_text(text, marks, allows_percent)
  claim (result is none) == (expected is none)
  claim if result is some(figures) and expected is some(written) {
    figures.stand_for(written, max_bits)
  }

  trimmed = text.trim()
  is_percent = allows_percent and trimmed.ends_with("%")
  body = if is_percent { trimmed.trim_suffix("%").trim() } else { trimmed }
  is_float = body.starts_with("~")
  (top, bottom) = body.trim_prefix("~").cut('/')

  // "1/2%" doesn't say what the "%" applies to. "5 127/128" may be meant as a whole number and a
  // fraction, even where spaces mark groups.
  if bottom is not none and (is_percent or top.trim().has(' ')) { return none }

  above = try scan_figure(top.trim(), marks, if is_percent { -2 } else { 0 }, max_bits)
  divisor = bottom else return Figures { is_float, above, below: none }
  Figures { is_float, above, below: try scan_figure(divisor.trim(), marks, 0, max_bits) }
}

// Reads text such as "12", "-.5" or "6.02e23", and multiplies it by 10^shift.
fn scan_figure(text: Str, marks: Marks, shift: i8, max_bits: Size) -> Scientific? {
  claim (result is none) == (written_decimal(text, marks, shift) is none)
  claim if result is some(decimal) and written_decimal(text, marks, shift) is some(written) {
    decimal.stands_for(written, max_bits)
  }

  lower = text.lower_ascii()
  (mantissa, exponent_text) = lower.cut('e')
  exponent = if exponent_text is some(after_e) {
    try scan_integer(after_e)
  } else {
    Integer.from_int(0)
  }

  (is_negative, unsigned_mantissa) = split_sign(mantissa)
  (before_point, after_point) = unsigned_mantissa.cut(marks.decimal.byte)
  fraction = after_point else ""

  // In "1.234e+25", the point is surely a decimal mark, whatever this format uses it for.
  if exponent_text is not none and marks.group is some(mark) and mantissa.has(mark.byte) {
    return none
  }

  var digits = try without_groups(before_point, marks.group)
  digits.add(fraction)
  if digits.is_empty() or not digits.bytes.all(byte => byte.is_digit()) { return none }
  from_digits(is_negative, digits, exponent.add_int(Int(shift) - fraction.size), max_bits)
}

// Takes the group marks out of what comes before a decimal mark. Returns none if there are some,
// and it isn't just what `show` would write, so that "1,5" and "0,125" aren't taken as whole.
fn without_groups(text: Str, group: GroupMark?) -> Text? {
  claim (result is none) == (ungrouped(text, group) is none)
  claim if result is some(digits) and ungrouped(text, group) is some(expected) {
    digits == expected
  }

  mark = group else return text
  if not text.has(mark.byte) { return text }
  proof notation.groups_by_position(text, mark.byte)
  if text.size % 4 == 0 or text[0] == '0' { return none }

  var digits = ""
  for at, byte in text.bytes {
    invariant digits == text.bytes[..at].filter(kept => kept != mark.byte)
    invariant every i in 0..at {
      if (text.size - i) % 4 == 0 { text[i] == mark.byte } else { '0' <= text[i] <= '9' }
    }

    if (text.size - at) % 4 == 0 {
      if byte != mark.byte { return none }
    } else {
      if not byte.is_digit() { return none }
      digits.push(byte)
    }
  }

  digits
}

// `big` has one of these, but only claims to read text that it would write.
fn scan_integer(text: Str) -> Integer? {
  claim (result is none) == (written_integer(text) is none)
  claim if result is some(n) { written_integer(text) == some(n.value()) }

  (is_negative, digits) = split_sign(text)
  Integer.from_sign_and_magnitude(is_negative, try big.Nat.parse_decimal(digits, system.no_limit))
}

// Returns whether the text starts with a minus, and what follows its sign if it has one.
fn split_sign(text: Str) -> (Bool, Str) {
  claim result.0 == (text.size > 0 and text[0] == '-') and result.1 == unsigned(text)

  if text.strip_prefix("-") is some(rest) { (true, rest) } else { (false, text.trim_prefix("+")) }
}

// If there are too many digits for the value to fit in `max_bits`, the last ones are replaced by a
// single 1. That's still too long to be exact, and it keeps the time in proportion to the text.
// Outside an F64's range, a tie between two floats can have more digits than are kept.
fn from_digits(is_negative: Bool, digits: Str, exponent: Integer, max_bits: Size) -> Scientific {
  proved require are_digits(digits)

  spec sign = if is_negative { -1 } else { 1 }
  spec written = Written { digits: sign * value_of_digits(digits, 10), exponent: exponent.value() }
  claim result.stands_for(written, max_bits)

  leading_zeros = digits.skip(0, "0")
  significant = without_last_zeros(digits[leading_zeros..])
  if significant.is_empty() {
    proof notation.leading_zeros_add_nothing(digits, digits.size)
    return Scientific { digits: Integer.from_int(0), exponent }
  }

  max_digits = max(max_bits, float.tie_digits)
  is_cut = significant.size > max_digits
  kept = if is_cut { "{significant[..max_digits]}1" } else { significant }
  magnitude = big.Nat.parse_decimal(kept, system.no_limit) else never
  decimal = Scientific {
    digits: Integer.from_sign_and_magnitude(is_negative, magnitude),
    exponent: exponent.add_int(digits.size - leading_zeros - kept.size),
  }

  // The significant digits have the written value. If they were cut, both are too many.
  proof {
    zeros = digits.size - leading_zeros - significant.size
    all = Written {
      digits: sign * value_of_digits(significant, 10),
      exponent: exponent.value() + zeros,
    }

    notation.leading_zeros_add_nothing(digits, leading_zeros)
    notation.last_zeros_scale(digits.bytes[leading_zeros..], significant.size)
    prove written.digits == all.digits * power(10, zeros)
    decimal_laws.zeros_move_to_exponent(all.digits, zeros, written.exponent)
    prove all.top() * written.bottom() == written.top() * all.bottom()
    if is_cut {
      notation.first_digit_counts(significant)
      notation.first_digit_counts(kept)
      prove value_of_digits(significant, 10) % 10 != 0 and value_of_digits(kept, 10) % 10 != 0
      decimal_laws.many_digits_are_long(all.digits, all.exponent, significant.size - 1)
      decimal_laws.many_digits_are_long(
        decimal.digits.value(),
        decimal.exponent.value(),
        max_digits,
      )
      decimal_laws.equal_fractions_reduce_alike(
        all.top(),
        all.bottom(),
        written.top(),
        written.bottom(),
      )
    }
  }

  decimal
}
