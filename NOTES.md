# Notes

## Open questions
SPEC.md doesn't settle these. Each has the answer that the package gives today.

- **How large is the size limit?** It's 65,536 bits (about 19,700 digits) for each of the numerator and the denominator, in lowest terms. A caller can pass another to each call.
- **What is an integer past the limit, when no F64 can hold it?** A float here has an F64's 53 bits and a far wider exponent, so 10^100000 is `~1e+100000` and not an infinity.
- **Which reason does a value record when its operands have different ones?** All of them.
- **Is the text "0.1" a float?** No, it's exactly 1/10. Only an F64, or text that starts with `~`, is a float operand.
- **Is the float 0.3 less than 3/10?** Not here, though its bits are. When a float is compared, rounded or made exact, it stands for the decimal that it prints as, since that's all that its user sees. The price is that the float 2^60, which prints as 1152921504606847000, is more than the exact 2^60.

## Rules that must always hold
1. A result that says it's exact is the true answer.
2. An exact result takes the simplest form that holds it, so a third times three is the integer one.
3. Exactness is given up only for a float operand, an irrational result or the size limit, and the value records which.
4. A root that is itself a fraction comes out exact, within the size limit.
5. An approximate value never becomes exact unless I ask for that by name.
6. No formula crashes my program or runs away with its time or memory. I get a number, or I'm told why there's none.

## Other rules
- Zero to the power zero is one.
- A negative number has real odd roots, so -8 to the power 1/3 is -2. Its even roots fail, and so does an approximate exponent that isn't whole.
- An approximate exponent of 2^53 or more counts as even, since its last digits are unknown.
- An exact zero times an approximate number is `~0`, and an approximate number to the power zero is `~1`.
- A result that's both irrational and very long records only `irrational`.
- A float that's too close to zero for its range becomes `~0`, and one that's too large fails. There's no negative zero.
- A value that became `~0` counts as zero from then on, so dividing by it fails with `division_by_zero`.
- Where an exact number meets a float in `add`, `sub`, `mul` or `div`, it's first rounded to the nearest float.
- The size limit applies to what comes in by `parse` or `from_integer` too, and to each side of a "/" in text.
- An approximate number's text doesn't keep its reasons, so it reads back with `float_operand` alone.
- `to_int` and `to_fraction` return none for an approximate number, even a whole one.
