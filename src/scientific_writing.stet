// Writing a decimal as text, in full or with an exponent. Reading it is in syntax.stet.

part of scientific

// The text of x, in the style of an F64's.
pub fn float_text(x: Float) -> Text {
  if x.to_normal_f64() is some(normal) { return "{normal}" }

  printed_decimal(x).exponent_text(0, default_marks)
}

// Writes a fraction as a decimal, or returns none if its digits never end.
pub fn decimal_text(value: Ratio) -> Text? {
  places = bit_length(value.denominator)
  if not ends_within(value, places) { return none }
  with_point(round_ratio(value, places, :down).digits, places, 0, default_marks)
}

// Writes this with one digit before the decimal mark, and an exponent.
pub fn Scientific.exponent_text(self, min_places: Size, marks: Marks) -> Text {
  claim spells(result, marks, @written())

  place = @first_digit_place()
  mantissa = with_point(@digits, digit_count(@digits) - 1, min_places, marks)
  text = "{mantissa}e{if place.negative { "" } else { "+" }}{place}"
  proof spelling_laws.exponent_scales(
    text,
    marks,
    mantissa,
    Written { digits: @digits.value(), exponent: 1 - decimal(absolute(@digits.value())).size },
    place.value(),
  )
  text
}

// Writes this out in full, so the text grows with the exponent.
pub fn Scientific.full_text(self, min_places: Size, marks: Marks) -> Text {
  proved require @digits.is_zero() or absolute(@exponent.value()) <= Size.largest()
  claim spells(result, marks, @written())

  exponent = if @digits.is_zero() { 0 } else { @exponent.to_int() else never }
  text =
    with_point(@digits.mul(power_of_ten(max(exponent, 0))), max(-exponent, 0), min_places, marks)
  proof spelling_laws.mantissa_alone_spells(text, marks, Written {
    digits: @digits.value(),
    exponent,
  })

  text
}

// Writes digits / 10^places, with zeros at the end of its fraction only to fill out `min_places`.
fn with_point(digits: Integer, places: Size, min_places: Size, marks: Marks) -> Text {
  claim spells_as_mantissa(result, marks, Written { digits: digits.value(), exponent: -places })

  spec size = absolute(digits.value())
  claim if decimal(size).size == places + 1 { not notation.has_group_mark(result, marks) }

  proof spelling_laws.each_digit_is_a_character(decimal(size))
  padded = digits.magnitude.decimal().pad_start(places + 1, '0')
  point = padded.size - places
  sign = if digits.negative { "-" } else { "" }
  whole_part = in_groups(padded[..point], marks)
  fraction = without_last_zeros(padded[point..])
  var text = "{sign}{whole_part}"
  if max(fraction.size, min_places) > 0 { text.push(marks.decimal.byte) }
  text.add(fraction)
  text.add("0".repeat(min_places - fraction.size))

  // Zeros were added at the start, and added or dropped at the end.
  proof {
    filled = fraction.bytes + repeated_byte('0', max(min_places - fraction.size, 0))
    all = padded.bytes[..point] + filled
    decimal_back(size)
    notation.leading_zeros_add_nothing(padded, padded.size - decimal(size).size)
    prove value_of_digits(padded, 10) == size
    spelling_laws.last_zeros_keep_level(all, padded, point + fraction.size, point)
    spelling_laws.parts_make_mantissa(
      text,
      marks,
      digits.negative,
      whole_part,
      padded.bytes[..point],
      filled,
    )
  }

  text
}

// Puts the mark, if there is one, between groups of three digits, counting from the right.
fn in_groups(digits: Str, marks: Marks) -> Text {
  proved require are_digits(digits) and (digits.size == 1 or digits[0] != '0')
  claim spells_in_groups(result, marks, digits)
  claim if digits.size == 1 { are_digits(result) }

  mark = marks.group else return digits
  var text = ""
  spec size = digits.size + (digits.size - 1) / 3
  for at, digit in digits.bytes {
    invariant text.size
      == if at == 0 { 0 } else { size - (digits.size - at) - (digits.size - at) / 3 }
    invariant text.bytes.filter(byte => byte != mark.byte) == digits.bytes[..at]
    invariant every i in 0..text.size {
      if (size - i) % 4 == 0 { text[i] == mark.byte } else { '0' <= text[i] <= '9' }
    }

    if at > 0 and (digits.size - at) % 3 == 0 { text.push(mark.byte) }
    text.push(digit)
  }

  proof notation.groups_by_position(text, mark.byte)
  text
}

pub fn without_last_zeros(digits: Str) -> Str {
  claim result.size <= digits.size and result == digits.bytes[..result.size]
  claim result.size == 0 or result[result.size - 1] != '0'
  claim every i in result.size..digits.size { digits[i] == '0' }

  last = digits.bytes.find_last_where(digit => digit != '0') else return ""
  digits[..last + 1]
}
