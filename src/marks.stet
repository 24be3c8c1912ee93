// The marks that go between a number's digits.

import ./notation { are_digits }
import ./spelling_laws { spells_in_groups }

pub table DecimalMark | byte: Ascii {
  point               | '.'
  comma               | ','
}

pub table GroupMark | byte: Ascii {
  comma             | ','
  point             | '.'
  apostrophe        | '\''
  space             | ' '
}

pub data Marks { decimal: DecimalMark, group: GroupMark? } where are_distinct(decimal, group)

// The marks of text that has no format, which `Number.parse` reads and a number prints as.
pub const default_marks = Marks { decimal: :point, group: none }

pub fn are_distinct(decimal: DecimalMark, group: GroupMark?) -> Bool {
  if group is some(mark) { mark.byte != decimal.byte } else { true }
}

// Puts the mark, if there is one, between groups of three digits, counting from the right.
pub fn in_groups(digits: Str, marks: Marks) -> Text {
  proved require are_digits(digits) and (digits.size == 1 or digits[0] != '0')
  claim spells_in_groups(result, marks, digits)
  claim if digits.size == 1 { are_digits(result) }

  mark = marks.group else return digits
  var text = ""
  spec size = digits.size + (digits.size - 1) / 3
  for at, digit in digits.bytes {
    invariant text.size
      == if at == 0 { 0 } else { size - (digits.size - at) - (digits.size - at) / 3 }
    invariant text.bytes.filter(byte => byte != mark.byte) == digits.bytes[..at]
    invariant every i in 0..text.size {
      if (size - i) % 4 == 0 { text[i] == mark.byte } else { '0' <= text[i] <= '9' }
    }

    if at > 0 and (digits.size - at) % 3 == 0 { text.push(mark.byte) }
    text.push(digit)
  }

  proof notation.groups_by_position(text, mark.byte)
  text
}
