import number { FormatProblem, Problem }

test "a Problem prints as a message for the person who typed the formula" {
  expect "{Problem.division_by_zero}" == "can't divide by zero"
  expect "{Problem.too_large}" == "the number is too large even to approximate"
  expect "{Problem.not_a_number}" == "the text isn't a number"
  expect "{Problem.not_finite}" == "an infinity or NaN isn't a number"
}

test "a FormatProblem prints as the rule that was broken" {
  expect "{FormatProblem.bad_precision}"
    == "a format has 0 to 1,000 places, or 1 to 1,000 significant digits"
  expect "{FormatProblem.same_marks}" == "the group mark must differ from the decimal mark"
}
