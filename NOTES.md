# Notes

## Open questions
None.

## Rules that must always hold
1. A result that says it's exact is the true answer.
2. An exact result takes the simplest form that holds it, so a third times three is the integer one.
3. Exactness is given up only for a float operand, an irrational result or the size limit, and the value records which.
4. A root that is itself a fraction comes out exact, within the size limit.
5. An approximate value never becomes exact unless I ask for that by name.
6. No formula crashes my program or runs away with its time or memory. I get a number, or I'm told why there's none.
7. A power never guesses its sign from digits that were lost. If the exponent is too large to tell, I'm told so. This covers the rounding of the exponent itself, and not errors from earlier steps.
8. Shown text with no `~` is the whole truth: read in the same format, within the size limit, it's the very number that I showed. Text with a `~` never reads back as exact.
9. Show and Round agree. Showing an exact result of Round gives the same text, with no `~`.
10. Swapping the two numbers never changes the value that Smaller or Larger gives.
11. Clamping a result again, to the same bounds, changes nothing.
12. By comparing, Smaller is never above either number, and Larger is never below either. Clamp's result is within its bounds whenever they have a float between them, or every operand is exact.
13. An exact number rounded to places, with a result past the size limit but in an F64's range, becomes the float nearest to that result.

## Other rules
- The default size limit is 65,536 bits, and a number past it becomes a float with the wide exponent, so 10^100000 is `~1e+100000`.
- A value records the reasons of all its operands.
- The text "0.1" is exact. Only an F64, or text that starts with `~`, is a float operand.
- A float is compared, rounded and made exact as the decimal that it prints as, even where that puts the float 2^60 above the exact 2^60.
- A result that's too close to zero becomes `~0`, gains no reason for that if it was already approximate, and counts as zero from then on. So its `ceil` is `~0`, and 0 to its power is `~1`.
- Text with a "/" is a division, and the size limit applies to each side.
- Within about 2^-120 of a tie, relative to its size, a power, or text or a rounded number outside an F64's range, may give either neighboring float. Otherwise each gives the nearest, and a power that's just on a tie gives the even one.
- Zero to the power zero is one.
- A negative number has real odd roots, so -8 to the power 1/3 is -2. Its even roots fail, and so does an approximate exponent that isn't whole.
- A negative base to an approximate exponent of 2^53 or more in size fails with `unknown_sign`, even where the result would be too large or `~0`. A smaller approximate exponent is taken at the value that it has.
- An exact zero times an approximate number is `~0`, and an approximate number to the power zero is `~1`.
- A result that's both irrational and very long records only `irrational`.
- No Number is a negative zero, though `to_float` gives one for a negative number that's too close to zero for an F64.
- A subnormal F64 gets all 53 bits, so 5e-324 prints, compares and rounds as `~4.9406564584124654e-324`.
- Where an exact number meets a float in `add`, `sub`, `mul` or `div`, it's first rounded to the nearest float.
- The size limit applies to what comes in by `parse`, `read` or `from_integer` too.
- An approximate number's text doesn't keep its reasons, so it reads back with `float_operand` alone.
- `to_int` and `to_fraction` return none for an approximate number, even a whole one.
- A format has 0 to 1,000 places or 1 to 1,000 significant digits, and its two marks differ. Asking for any other fails with a `FormatProblem`.
- Show rounds once, after percent has multiplied by 100, and fills out the places or digits with zeros. In scientific, places count the digits after the mark.
- Shown text starts with `~` just when the number is approximate or the rounding changed it.
- A figure of zero has no minus sign, its first 0 counts as significant, and its exponent is e+0.
- Outside scientific, an approximate number gets an exponent, and loses the zeros at the end of its digits, if its rounded figure is 10^21 or more in size, or below 10^-21 and not zero. In percent, that goes by the figure before the "%". An exact number is always written out.
- Round gives the value that Show writes: exact within the size limit for an exact number, and otherwise the nearest float.
- Rounding one of the very largest floats up can leave a float's range. Show still writes that figure, but Round, and Read of that text, fail with `too_large`.
- Read uses only a format's marks. Group marks are optional, and come only before the decimal mark. The first group has one to three digits and doesn't start with 0, and every other has three.
- For Read, each side of a "/" is its own figure. A figure with an exponent can't have group marks, and the one before a "/" can't have spaces as group marks.
- Show writes ASCII's space and apostrophe. In every format, Read takes U+00A0 and U+202F as that space, wherever they stand, and U+2019 as that apostrophe. Any other character outside ASCII is `not_a_number`, as these three are for `parse`.
- For Read, a final "%" means hundredths in any format, and may follow any whitespace that `parse` skips. The size limit, or a float's one rounding, applies after that. Text with both "%" and "/" is `not_a_number`.
- Smaller, Larger and Clamp pick by `compare`, and take no size limit. If any operand is approximate, even a bound that isn't reached, the result is approximate, with the reasons of all the operands. It's the float nearest to the pick if that's inside, and otherwise the next float inward. If no float lies within Clamp's bounds, it's the nearest.
- Clamp includes both bounds, which may be level. If the lowest is above the highest, by `compare`, it fails with the Problem `crossed_bounds`, whatever the number is. That's its only failure, and Smaller and Larger have none.
