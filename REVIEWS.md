# Reviews

## 2027-01-08, at f30bd8f
I found one small bug, which needs a size limit below the default. No exact result was wrong, and nothing panicked.

### What I tried
All of it went through a throwaway program that took the package by `stet add`.
- About 290,000 answers against Python's fractions and decimals, at limits of 64, 65, 128 and 65,536 bits. They covered arithmetic, powers, rounding, `compare`, floors and caps, `assume_exact`, `from_float`, `to_float` and both kinds of text. Many operands were on or beside a tie between two floats, or at the ends of an F64's range.
- 15,000 floats with exponents up to 3 × 10^17, printed and read back.
- The least and greatest Int as places or a degree, towers of powers, formats at the ends of a float's range, odd text, and README.md's examples.
- Times for the longest numbers, for text of up to 50 MB, and with the limit raised to 4 million bits.

### Bugs
1. **Under a low size limit, `round_to` can give the wrong neighboring float.**
   - Input: `Number.parse("9007199254740993/9007199254740992").round_to(40, :up, max_bits: 64)`. The number is 1 + 2^-53, and `:half_up` does the same.
   - Right answer: `~1.0000000000000002`. The rounded value is 1.0000000000000001110223024625156540423632, which is above the tie. NOTES.md lets a rounded number miss the nearest float only outside an F64's range. At the same limit, `parse` of that value and a 40-place format's `round` both give the right answer.
   - It gave `~1`, with `size_limit`, which is below the number that was rounded up. With 39 places it's right. I saw the same at limits of 65 and 128, and never at the default.

### For the owner to decide
README.md or NOTES.md names each of these, and each could hurt a user.
1. **A cap can be passed when any operand is approximate** (the open question in NOTES.md). The ticket says that a number above the highest gives the highest. But `~1e30` clamped between 0 and 999,999,999,999,999.99 shows at 2 places as `~1,000,000,000,000,000.00`. With the greatest Int as the cap it's `~9223372036854776000`, which no Int holds. The square root of 2 capped at 5/7 compares above 5/7. And an exact 5 clamped between 0 and `~100` is `~5`, so its `to_int` is none.
2. **A raised limit makes long fractions slow.** At 4 million bits, `parse` of a decimal with 100,000 digits took 0.14 s, and one with a million took 13 s. Multiplying 1.1^1000000 by itself took 28 s. README.md's rate for text holds only at the default limit, and now says so.
3. **A fraction's text can lose a short exact value.** "1e20000/1e19999" is `~9.999999999999998`, whose floor is `~9`, though the value is 10.
4. **An exponent that lost its digits earlier still gives a sign.** -1 to the power (3^50000 + 1) - 3^50000 is `~1`, where the truth is -1.
5. **A result that's too close to zero counts as zero.** For x = (1/2)^(10^19), the ceiling is `~0` and not 1, 0^x is `~1` and not 0, and 1/x fails with `division_by_zero`.
6. **`compare` and `sub` can disagree.** 2^60 times `~1` compares above the exact 2^60, though their difference is `~0`. Its `assume_exact` is 24 too high.
7. **Pasted numbers can be refused.** With spaces for groups, "1 234,50" is `not_a_number` if the space is a no-break one, as French formatting writes it. So is "1’234.50" with a curly apostrophe. But "1 100/200", which may be meant as one and a half, is read as 11/2.

## 2027-01-08, a second look, at 0cd58e0
I found no new bug. The bug in `round_to` above is still there.

### What I tried
The review above checked single answers, so this one looked at chains of calls, and at the package inside a caller. It used two throwaway programs that took the package by `stet add`.
- 125,000 random formulas of up to seven levels, against a new model in Python, at limits of 64, 100, 256 and 65,536 bits. A fifth of them ran in a `--dev` build. After each of about 620,000 steps I compared the value, kind, reasons, `to_float`, `to_int` and the text in a random format. Their floats stayed between 10^-300 and 10^300.
- Input built from a known answer: 3,000 roots of perfect powers near the size limit, with degrees up to about 60,000, and their neighbors; 20,000 powers and roots that land on a tie between two floats; 30,000 roundings of floats with exponents up to 3 × 10^17; and the longest fractions, built to be hard to reduce.
- Out and back: 20,000 F64s, many of them subnormal, through text, formats and `assume_exact`, and 3,000 fractions through `decimal_text`.
- Long calculations, such as 20,000 periods of interest, a sum of 60,000 fractions and 100,000 factorial. None took over half a second. An exponent of 16 million digits took 0.9 s to parse.
- In a caller: 4,000 tasks that share one number, a sort of 50,000 exact and approximate numbers with many ties, text from one format read in another, `stet prove deps` and `stet release`.

I didn't try a JavaScript or WebAssembly build.

### For the owner to decide
These are in addition to the seven above. Each follows from README.md or NOTES.md, and each could hurt a user.
1. **The package's own text can be read 1,000 times too large.** 9/8's `decimal_text` is "1.125", and a format with a decimal comma and points for groups reads that as the exact 1125. It reads "1.234e+25" as 1.234 × 10^28. "1.25" is refused, so a caller who fills a field from `decimal_text` gets a wrong value only when there are just three places.
2. **Rounding in one direction turns a float's last bit into a whole step.** `~0.1` + `~0.2`, rounded up to cents, is `~0.31`. The floor of `~4.35` × 100 is `~434`. It needs no float operand: the square root of 3, times itself, has the floor `~2`.
3. **Everyday interest passes the default size limit.** 1,000 at 5% a year, compounded daily, is exact for 5,106 days, which is about 14 years. A day later it's `~2,012.83` even after a format's `round`, and `to_int` of its cents is none.
4. **A format shows more digits than a float has.** The square root of 2 at 20 places is `~1.41421356237309510000`, where the true digits end in 09504880. 123,456,789,012,345,678.91 plus `~0` shows as `~123,456,789,012,345,680.00`. The `~` doesn't say how many of the digits are wrong.
5. **A call at the default limit can be slow, if its operands were made under a raised one.** With 1.1^1000000 made at 4 million bits, multiplying it by itself at the default limit took 13 s, just to give a float. README.md says only that time grows with the `max_bits` that you pass.
