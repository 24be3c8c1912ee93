// The marks that go between a number's digits.

pub table DecimalMark | byte: Ascii {
  point               | '.'
  comma               | ','
}

pub table GroupMark | byte: Ascii {
  comma             | ','
  point             | '.'
  apostrophe        | '\''
  space             | ' '
}

pub data Marks { decimal: DecimalMark, group: GroupMark? } where are_distinct(decimal, group)

// The marks of text that has no format, which `Number.parse` reads and a number prints as.
pub const default_marks = Marks { decimal: :point, group: none }

pub fn are_distinct(decimal: DecimalMark, group: GroupMark?) -> Bool {
  if group is some(mark) { mark.byte != decimal.byte } else { true }
}
