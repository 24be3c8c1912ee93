// What a decimal's text means, for the claims on `parse` and on a format. None of this is compiled.
//
// It's written apart from the code that reads text, so that one slip can't change both.

import big { power }
import ./divisors { absolute }
import ./marks { GroupMark, Marks }
import ./ratio { reduced_bits }

// The number digits * 10^exponent, which is top() / bottom().
pub spec data Written { digits: Int, exponent: Int }

pub spec fn Written.top(self) -> Int { @digits * power(10, @exponent) }

pub spec fn Written.bottom(self) -> Int { power(10, -@exponent) }

// Whether the value is n / d.
pub spec fn Written.has_value(self, n: Int, d: Int) -> Bool { @top() * d == n * @bottom() }

// The bits that the value needs, in lowest terms.
pub spec fn Written.bits(self) -> Int { reduced_bits(@top(), @bottom()) }

// One decimal over another, which is 1 if the text has no "/".
pub spec data WrittenNumber { is_float: Bool, above: Written, below: Written }

// The value is top() / bottom(), where bottom() isn't negative.
pub spec fn WrittenNumber.top(self) -> Int {
  @above.top() * @below.bottom() * (if @below.digits < 0 { -1 } else { 1 })
}

pub spec fn WrittenNumber.bottom(self) -> Int { @above.bottom() * absolute(@below.top()) }

// Whether either side of the "/" is past the size limit.
pub spec fn WrittenNumber.has_long_side(self, max_bits: Int) -> Bool {
  max(@above.bits(), @below.bits()) > max_bits
}

// Whether this is a single decimal, with that value.
pub spec fn WrittenNumber.is_just(self, value: Written) -> Bool {
  @below == Written { digits: 1, exponent: 0 } and @above.has_value(value.top(), value.bottom())
}

// A decimal, or two with a "/" between them, and perhaps a ~ in front. Each may have spaces around
// it, but the first of two has none inside. The first is multiplied by 10^shift. Returns none for
// any other text.
pub spec fn written_number(text: [u8], marks: Marks, shift: Int) -> WrittenNumber? {
  trimmed = text.trim()
  is_float = trimmed.starts_with("~")
  (before, after) = trimmed[if is_float { 1 } else { 0 }..].cut('/')
  above = try written_decimal(before.trim(), marks, shift)
  below = if after is some(divisor) {
    if before.trim().has(' ') { return none }
    try written_decimal(divisor.trim(), marks, 0)
  } else {
    Written { digits: 1, exponent: 0 }
  }

  WrittenNumber { is_float, above, below }
}

// The same in a field, where a final "%" means hundredths, and can't go with a "/".
pub spec fn written_in_field(text: [u8], marks: Marks) -> WrittenNumber? {
  trimmed = text.trim()
  if not trimmed.ends_with("%") { return written_number(text, marks, 0) }
  if trimmed.has('/') { none } else { written_number(trimmed[..trimmed.size - 1], marks, -2) }
}

pub spec fn written_text(text: [u8], marks: Marks, allows_percent: Bool) -> WrittenNumber? {
  if allows_percent { written_in_field(text, marks) } else { written_number(text, marks, 0) }
}

// How text looks to a person, who can't tell a no-break space from a plain one, or a curly
// apostrophe from a straight one.
pub spec fn as_seen(text: [u8]) -> [u8] {
  text.replace("\u{a0}", " ").replace("\u{202f}", " ").replace("\u{2019}", "'")
}

// A sign, digits with at most one decimal mark among them, and an exponent after an e or an E. Only
// the digits have to be there, and they can be in groups only if there's no exponent. The value is
// multiplied by 10^shift. Returns none for any other text.
pub spec fn written_decimal(text: [u8], marks: Marks, shift: Int) -> Written? {
  (mantissa, exponent_text) = text.map(byte => byte.lower_ascii()).cut('e')
  if exponent_text is not none and has_group_mark(mantissa, marks) { return none }
  exponent = if exponent_text is some(after_e) { try written_integer(after_e) } else { 0 }
  written = try written_mantissa(mantissa, marks)
  Written { digits: written.digits, exponent: written.exponent + exponent + shift }
}

// What comes before any exponent.
pub spec fn written_mantissa(mantissa: [u8], marks: Marks) -> Written? {
  (before_point, after_point) = unsigned(mantissa).cut(marks.decimal.byte)
  whole_part = try ungrouped(before_point, marks.group)
  fraction = after_point else []
  if not are_digits(whole_part + fraction) { return none }
  Written {
    digits: with_sign_of(mantissa, value_of_digits(whole_part + fraction, 10)),
    exponent: -fraction.size,
  }
}

pub spec fn has_group_mark(text: [u8], marks: Marks) -> Bool {
  marks.group is some(mark) and text.has(mark.byte)
}

// The text without its group marks. Returns none if it has any, and isn't in proper groups.
pub spec fn ungrouped(text: [u8], group: GroupMark?) -> [u8]? {
  mark = group else return text
  if not text.has(mark.byte) { return text }
  if are_groups(text, mark.byte) { text.filter(byte => byte != mark.byte) } else { none }
}

// One to three digits that don't start with 0, and then a mark and three digits, any number of
// times.
pub spec fn are_groups(text: [u8], mark: u8) -> Bool {
  decreases text.size

  if text.size <= 3 { return are_digits(text) and text[0] != '0' }
  last = text.size - 4
  are_groups(text[..last], mark) and text[last] == mark and are_digits(text[last + 1..])
}

pub spec fn written_integer(text: [u8]) -> Int? {
  if not are_digits(unsigned(text)) { return none }
  with_sign_of(text, value_of_digits(unsigned(text), 10))
}

pub spec fn are_digits(text: [u8]) -> Bool {
  text.size > 0 and every byte in text { '0' <= byte <= '9' }
}

pub spec fn unsigned(text: [u8]) -> [u8] {
  if text.size > 0 and (text[0] == '+' or text[0] == '-') { text[1..] } else { text }
}

spec fn with_sign_of(text: [u8], n: Int) -> Int {
  if text.size > 0 and text[0] == '-' { -n } else { n }
}

// Counting from the right, proper groups have a mark in every fourth place, and digits in the rest.
pub proof fn groups_by_position(text: [u8], mark: u8) {
  decreases text.size
  claim are_groups(text, mark)
    == (text.size % 4 != 0 and text[0] != '0' and every i in 0..text.size {
      if (text.size - i) % 4 == 0 { text[i] == mark } else { '0' <= text[i] <= '9' }
    })

  if text.size > 3 { groups_by_position(text[..text.size - 4], mark) }
}

pub proof fn ascii_is_as_seen(text: [u8]) {
  require every byte in text { byte < 128 }
  claim as_seen(text) == text
}

pub proof fn leading_zeros_add_nothing(digits: [u8], count: Int) {
  require 0 <= count <= digits.size, every i in 0..count { digits[i] == '0' }
  decreases digits.size
  claim value_of_digits(digits[count..], 10) == value_of_digits(digits, 10)

  if digits.size > 0 {
    leading_zeros_add_nothing(digits[..digits.size - 1], min(count, digits.size - 1))
  }
}

pub proof fn last_zeros_scale(digits: [u8], end: Int) {
  require 0 <= end <= digits.size, every i in end..digits.size { digits[i] == '0' }
  decreases digits.size
  claim value_of_digits(digits, 10)
    == value_of_digits(digits[..end], 10) * power(10, digits.size - end)

  if digits.size > end { last_zeros_scale(digits[..digits.size - 1], end) }
}

pub proof fn first_digit_counts(digits: [u8]) {
  require are_digits(digits), digits[0] != '0'
  decreases digits.size
  claim value_of_digits(digits, 10) >= power(10, digits.size - 1)

  if digits.size > 1 { first_digit_counts(digits[..digits.size - 1]) }
}
