import number { DecimalMark, Format, GroupMark, Precision }

test "a format has 0 to 1,000 places, or 1 to 1,000 significant digits" {
  allowed =
    each(Precision.places(0), :places(1000), :significant_digits(1), :significant_digits(1000))
  expect Format(allowed).precision == allowed
  expect Format(:places(each(-1, 1001))) fails :bad_precision
  expect Format(:significant_digits(each(0, 1001))) fails :bad_precision
}

test "a format's group mark must differ from its decimal mark" {
  (decimal_mark, group_mark) = (each(DecimalMark.all), each(GroupMark.all))
  if decimal_mark.name == group_mark.name {
    expect Format(:places(2), decimal_mark: decimal_mark, group_mark: group_mark) fails :same_marks
  } else {
    format = Format(:places(2), decimal_mark: decimal_mark, group_mark: group_mark)
    expect format.decimal_mark == decimal_mark and format.group_mark == group_mark
  }
}

test "by default a format rounds a half away from zero, and has a point and nothing more" {
  expect Format(:places(2)) == Format(:places(2), :half_up, :point, none, false, false)
}
