# Notes

## Open questions
SPEC.md doesn't settle these. Each has the answer that the package gives today.

- **How large is the size limit?** It's 65,536 bits (about 19,700 digits) for each of the numerator and the denominator, in lowest terms. A caller can pass another to each call.
- **What is an integer past the limit, when no F64 can hold it?** A float here has an F64's 53 bits and a far wider exponent, so 10^100000 is `~1e+100000` and not an infinity.
- **Which reason does a value record when its operands have different ones?** All of them.
- **Is the text "0.1" a float?** No, it's exactly 1/10. Only an F64, or text that starts with `~`, is a float operand.
- **Is the float 0.3 less than 3/10?** Not here, though its bits are. When a float is compared, rounded or made exact, it stands for the decimal that it prints as, since that's all that its user sees. The price is that the float 2^60, which prints as 1152921504606847000, is more than the exact 2^60, though their difference is `~0`.
- **Should a result that's too close to zero fail, as one that's too large does?** Here it becomes `~0`, as (1/2)^(10^19) does, and counts as zero from then on. So dividing by it fails with `division_by_zero`, its `ceil` is `~0`, and 0 to its power is `~1`. A float that ends up there doesn't gain the reason `size_limit`.
- **What sign has a negative number to an approximate power of 2^53 or more?** The exponent's last digits are unknown, and it counts as even, as an F64's would. So (-1)^(3^50000) is `~1`, where the truth is -1. It could fail instead.
- **Is text with a "/" one fraction, or a division?** A division, so the size limit applies to each side, and "1e20000/1e19999" is `~9.999999999999998`. Reading it as the exact 10 would take work that the limit doesn't bound.
- **Must a power, or parsed text, always give the nearest float?** It does, with a tie going to the even one, except within about 2^-120 of a tie, relative to its size. There, a power that isn't quite a tie, or text outside an F64's range, may give either neighbor. Settling those would also take work that the limit doesn't bound.

## Rules that must always hold
1. A result that says it's exact is the true answer.
2. An exact result takes the simplest form that holds it, so a third times three is the integer one.
3. Exactness is given up only for a float operand, an irrational result or the size limit, and the value records which.
4. A root that is itself a fraction comes out exact, within the size limit.
5. An approximate value never becomes exact unless I ask for that by name.
6. No formula crashes my program or runs away with its time or memory. I get a number, or I'm told why there's none.

## Other rules
- Zero to the power zero is one.
- A negative number has real odd roots, so -8 to the power 1/3 is -2. Its even roots fail, and so does an approximate exponent that isn't whole.
- An exact zero times an approximate number is `~0`, and an approximate number to the power zero is `~1`.
- A result that's both irrational and very long records only `irrational`.
- No Number is a negative zero, though `to_float` gives one for a negative number that's too close to zero for an F64.
- A subnormal F64 gets all 53 bits, so 5e-324 prints, compares and rounds as `~4.9406564584124654e-324`.
- Where an exact number meets a float in `add`, `sub`, `mul` or `div`, it's first rounded to the nearest float.
- The size limit applies to what comes in by `parse` or `from_integer` too.
- An approximate number's text doesn't keep its reasons, so it reads back with `float_operand` alone.
- `to_int` and `to_fraction` return none for an approximate number, even a whole one.
