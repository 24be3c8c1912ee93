# Notes

## Open questions
None.

## Rules that must always hold
1. A result that says it's exact is the true answer, in the simplest form that holds it.
2. Exactness is given up only for a float operand, an irrational result or the size limit, and the value records which. So a root that is itself a fraction comes out exact, within that limit.
3. An approximate value never becomes exact unless I ask for that by name.
4. No formula crashes my program or runs away with its time or memory. I get a number, or I'm told why there's none.
5. A power never guesses its sign from digits that were lost. If the exponent is too large to tell, I'm told so. This covers the rounding of the exponent itself, and not errors from earlier steps.
6. Shown text with no `~` is the whole truth: read in the same format, within the size limit, it's the very number that I showed. Text with a `~` never reads back as exact.
7. Show and Round agree. Showing an exact result of Round gives the same text, with no `~`.
8. By comparing, Smaller is never above either number, and Larger is never below either. Swapping the two numbers never changes the value that either gives.
9. Clamp's result is within its bounds whenever they have a float between them, or every operand is exact. Clamping it again, to the same bounds, changes nothing.
10. An exact number rounded to places, with a result past the size limit but in an F64's range, becomes the float nearest to that result.

## Other rules
These are the ones that neither SPEC.md nor README.md gives.

### Calculating
- Zero to the power zero is one.
- Where an exact number meets a float in `add`, `sub`, `mul` or `div`, it's first rounded to the nearest float.
- An exact zero times an approximate number is `~0`, and an approximate number to the power zero is `~1`.
- A result that's both irrational and past the size limit records only `irrational`.
- Apart from README.md's exception next to a tie, an approximate power, text or rounded number gives the nearest float. A power that's just on a tie gives the even one.
- No Number is a negative zero, though `to_float` gives one for a negative number that's too close to zero for an F64.
- A subnormal F64 gets all 53 bits, so 5e-324 prints, compares and rounds as `~4.9406564584124654e-324`.

### Showing
- In percent, Show's one rounding comes after multiplying by 100, and it's the figure before the "%" that decides whether there's an exponent.
- A figure of zero has no minus sign, its first 0 counts as significant, and its exponent is e+0.
- Outside scientific, an exact number is always written out, and an approximate one that gets an exponent loses the zeros at the end of its digits.
- Show still writes a figure that was rounded up out of a float's range, but Read of that text fails with `too_large`.

### Reading
- An approximate number's text doesn't keep its reasons, so it reads back with `float_operand` alone.
- Group marks come only before the decimal mark. The first group has one to three digits and doesn't start with 0, and every other has three.
- Read takes the no-break spaces and the curly apostrophe as plain ones wherever they stand. Any other character outside ASCII is `not_a_number`.
- A final "%" may follow any whitespace that `parse` skips. The size limit, or a float's one rounding, applies after taking hundredths.
- Text that's wrongly written is `not_a_number`, even if it also divides by zero or is too large.
