// Why the text that's written for a decimal spells that decimal. None of this is compiled.

import big { power }
import ./decimal_laws
import ./marks { Marks }
import ./notation {
  Written, are_digits, ungrouped, written_decimal, written_in_field, written_mantissa,
}

// Whether the two have the same value. Only the gap between their exponents matters.
pub spec fn is_level(a: Written, b: Written) -> Bool {
  a.digits * power(10, a.exponent - b.exponent) == b.digits * power(10, b.exponent - a.exponent)
}

pub proof fn level_means_equal(a: Written, b: Written) {
  require is_level(a, b)
  claim a.has_value(b.top(), b.bottom())

  (high, low) = if a.exponent >= b.exponent { (a, b) } else { (b, a) }
  decimal_laws.zeros_move_to_exponent(high.digits, high.exponent - low.exponent, low.exponent)
}

spec fn is_in_mantissa(byte: u8) -> Bool {
  '0' <= byte <= '9' or byte == '-' or byte == '.' or byte == ',' or byte == '\'' or byte == ' '
}

// Whether the text has nothing that a reader would trim, or take for a ~, a "/" or a "%".
pub spec fn is_bare(text: [u8]) -> Bool {
  text.size > 0
    and (text[0] == '-' or '0' <= text[0] <= '9')
    and '0' <= text[text.size - 1] <= '9'
    and every byte in text { is_in_mantissa(byte) or byte == 'e' or byte == '+' }
}

pub spec fn spells_as_mantissa(text: [u8], marks: Marks, value: Written) -> Bool {
  is_bare(text)
    and not text.has('e')
    and written_mantissa(text, marks) is some(written)
    and written.exponent <= 0
    and is_level(written, value)
}

pub spec fn spells(text: [u8], marks: Marks, value: Written) -> Bool {
  is_bare(text) and written_decimal(text, marks, 0) is some(written) and is_level(written, value)
}

// Whether the text is those digits, in proper groups if it has any.
pub spec fn spells_in_groups(text: [u8], marks: Marks, digits: [u8]) -> Bool {
  text.size > 0
    and '0' <= text[0] <= '9'
    and '0' <= text[text.size - 1] <= '9'
    and (every byte in text {
      '0' <= byte <= '9' or (marks.group is some(mark) and byte == mark.byte)
    })
    and ungrouped(text, marks.group) is some(found)
    and found == digits
}

pub proof fn each_digit_is_a_character(digits: [u8]) {
  require every byte in digits { '0' <= byte <= '9' }
  decreases digits.size
  claim digits.char_count() == digits.size

  if digits.size > 0 { each_digit_is_a_character(digits[..digits.size - 1]) }
}

pub proof fn parts_make_mantissa(
  text: [u8],
  marks: Marks,
  is_negative: Bool,
  groups: [u8],
  whole: [u8],
  fraction: [u8],
) {
  require spells_in_groups(groups, marks, whole), are_digits(whole + fraction)
  require text
    == (if is_negative { ['-'] } else { [] })
      + groups
      + (if fraction.size == 0 { [] } else { [marks.decimal.byte] + fraction })

  spec size = value_of_digits(whole + fraction, 10)
  claim is_bare(text) and not text.has('e')
  claim written_mantissa(text, marks)
    == some(Written { digits: if is_negative { -size } else { size }, exponent: -fraction.size })

  prove not groups.has(marks.decimal.byte)
  prove notation.unsigned(text)
    == if fraction.size == 0 { groups } else { groups + [marks.decimal.byte] + fraction }
}

// Digits that differ only in the zeros at their ends are level, if their first digits line up.
pub proof fn last_zeros_keep_level(a: [u8], b: [u8], common: Int, point: Int) {
  require 0 <= common <= min(a.size, b.size), a[..common] == b[..common]
  require every i in common..a.size { a[i] == '0' }
  require every i in common..b.size { b[i] == '0' }
  claim is_level(
    Written { digits: value_of_digits(a, 10), exponent: point - a.size },
    Written { digits: value_of_digits(b, 10), exponent: point - b.size },
  )

  notation.last_zeros_scale(a, common)
  notation.last_zeros_scale(b, common)
  big.exponents_add(10, min(a.size, b.size) - common, max(a.size, b.size) - min(a.size, b.size))
}

pub proof fn mantissa_alone_spells(text: [u8], marks: Marks, value: Written) {
  require spells_as_mantissa(text, marks, Written {
    digits: value.top(),
    exponent: min(value.exponent, 0),
  })

  claim spells(text, marks, value)

  if value.exponent > 0 and written_mantissa(text, marks) is some(written) {
    big.exponents_add(10, value.exponent, -written.exponent)
  }
}

pub proof fn exponent_scales(
  text: [u8],
  marks: Marks,
  mantissa: [u8],
  value: Written,
  exponent: Int,
) {
  spec exponent_text = if exponent < 0 {
    ['-'] + decimal(-exponent)
  } else {
    ['+'] + decimal(exponent)
  }

  require spells_as_mantissa(mantissa, marks, value), text == mantissa + ['e'] + exponent_text
  require not notation.has_group_mark(mantissa, marks)

  claim spells(text, marks, Written { digits: value.digits, exponent: value.exponent + exponent })

  size = max(exponent, -exponent)
  decimal_back(size)
  prove text.map(byte => byte.lower_ascii()) == text
}

// A ~ in front makes it a float, and a "%" after it makes it hundredths.
pub proof fn field_text_spells(
  text: [u8],
  marks: Marks,
  figure: [u8],
  value: Written,
  is_float: Bool,
  is_percent: Bool,
) {
  spec shift = if is_percent { 2 } else { 0 }

  require spells(figure, marks, Written { digits: value.digits, exponent: value.exponent + shift })
  require text
    == (if is_float { ['~'] } else { [] }) + figure + (if is_percent { ['%'] } else { [] })

  claim text.starts_with("~") == is_float and text.trim() == text and notation.as_seen(text) == text
  claim written_in_field(text, marks) is some(written)
    and written.is_float == is_float
    and written.is_just(value)

  before = (if is_float { ['~'] } else { [] }) + figure
  prove text.trim() == text and before.trim() == before and figure.trim() == figure
  prove text.ends_with("%") == is_percent and not text.has('/') and not figure.has('/')
  prove before.starts_with("~") == is_float
  notation.ascii_is_as_seen(text)
  cut_join(figure, '/', [])
  if written_decimal(figure, marks, -shift) is some(above) { level_means_equal(above, value) }
}
