// The facts about decimals that the proofs rely on. None of this is compiled.
//
// `power` is 1 for a negative exponent, so digits * 10^e is always the fraction
// digits * power(10, e) / power(10, -e).

import big { bit_size, power }
import ./divisors { absolute, common_divisor }
import ./power_laws
import ./ratio { fraction_bits, reduced_bits }

// Each power of ten adds more than three bits.
pub proof fn tens_need_bits(count: Int, a: Int, b: Int) {
  require count >= 0, a >= 0, b >= 0, power(10, count) <= a * b
  claim 3 * count < bit_size(a) + bit_size(b)

  big.bit_size_upper_bound(a)
  big.bit_size_upper_bound(b)
  big.exponents_add(2, bit_size(a), bit_size(b))
  prove a * b < power(2, bit_size(a)) * power(2, bit_size(b))
  power_laws.power_is_long(10, count)
  prove bit_size(10) == 4
  big.bit_size_at_most(power(10, count), bit_size(a) + bit_size(b))
}

// No more of a power of ten can cancel than the digits have.
pub proof fn far_exponent_is_long(digits: Int, exponent: Int) {
  require digits != 0
  claim reduced_bits(digits * power(10, exponent), power(10, -exponent))
    > 3 * absolute(exponent) - bit_size(absolute(digits))

  (n, d) = (digits * power(10, exponent), power(10, -exponent))
  divisors.parts_are_coprime(n, d)
  (top, bottom) = (n / common_divisor(n, d), d / common_divisor(n, d))
  prove top * d == n * bottom
  if exponent >= 0 {
    prove absolute(top) == absolute(digits) * power(10, exponent) * bottom
    tens_need_bits(exponent, absolute(digits), absolute(top))
  } else {
    prove absolute(top) * d == absolute(digits) * bottom and top != 0
    tens_need_bits(-exponent, absolute(digits), bottom)
  }
}
