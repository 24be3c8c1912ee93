// The marks that go between a number's digits.

import ./notation { are_digits }

pub table DecimalMark | byte: Ascii {
  point               | '.'
  comma               | ','
}

pub table GroupMark | byte: Ascii {
  comma             | ','
  point             | '.'
  apostrophe        | '\''
  space             | ' '
}

pub data Marks { decimal: DecimalMark, group: GroupMark? } where are_distinct(decimal, group)

// The marks of a number's own text.
pub const plain_marks = Marks { decimal: :point, group: none }

pub fn are_distinct(decimal: DecimalMark, group: GroupMark?) -> Bool {
  if group is some(mark) { mark.byte != decimal.byte } else { true }
}

// Puts the mark, if there is one, between groups of three digits, counting from the right.
pub fn in_groups(digits: Str, group: GroupMark?) -> Text {
  proved require are_digits(digits)

  mark = group else return digits
  var text = ""
  for at, digit in digits.bytes {
    if at > 0 and (digits.size - at) % 3 == 0 { text.push(mark.byte) }
    text.push(digit)
  }

  text
}
