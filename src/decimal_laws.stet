// The facts about decimals that the proofs rely on. None of this is compiled.
//
// `power` is 1 for a negative exponent, so digits * 10^e is always the fraction
// digits * power(10, e) / power(10, -e).

import big { bit_size, is_rounded_quotient, power }
import ./divisors { absolute, are_coprime, common_divisor }
import ./power_laws
import ./ratio { fraction_bits, reduced_bits }

// Each power of ten adds more than three bits.
pub proof fn tens_need_bits(count: Int, a: Int, b: Int) {
  require count >= 0, a >= 0, b >= 0, power(10, count) <= a * b
  claim 3 * count < bit_size(a) + bit_size(b)

  big.bit_size_upper_bound(a)
  big.exponents_add(2, bit_size(a), bit_size(b))
  power_laws.power_is_long(10, count)
  big.bit_size_at_most(power(10, count), bit_size(a) + bit_size(b))
}

// No more of a power of ten can cancel than the digits have.
pub proof fn far_exponent_is_long(digits: Int, exponent: Int) {
  require digits != 0
  claim reduced_bits(digits * power(10, exponent), power(10, -exponent))
    > 3 * absolute(exponent) - bit_size(absolute(digits))

  (n, d) = (digits * power(10, exponent), power(10, -exponent))
  divisors.parts_are_coprime(n, d)
  (top, bottom) = (n / common_divisor(n, d), d / common_divisor(n, d))
  if exponent >= 0 {
    tens_need_bits(exponent, absolute(digits), absolute(top))
  } else {
    prove absolute(top) * d == absolute(digits) * bottom and top != 0
    tens_need_bits(-exponent, absolute(digits), bottom)
  }
}

// An exponent that outweighs the digits takes the value that far from 1, in bits.
pub proof fn far_exponent_is_far(digits: Int, exponent: Int) {
  require digits != 0
  claim absolute(bit_size(absolute(digits * power(10, exponent))) - bit_size(power(10, -exponent)))
    >= absolute(exponent) - bit_size(absolute(digits))

  if exponent >= 0 {
    tens_need_bits(exponent, absolute(digits * power(10, exponent)), 1)
  }
}

// Each power of ten has a factor of two, and is more than three bits long.
pub proof fn tens_hold_twos(count: Int, twos: Int, d: Int) {
  require 0 <= twos <= count, d > 0, twos + bit_size(d) <= 3 * count
  claim power(10, count) % power(2, twos) == 0 and power(2, twos) * d <= power(10, count)

  power_laws.bases_multiply(2, 5, count)
  big.exponents_add(2, twos, count - twos)
  big.bit_size_upper_bound(d)
  big.exponents_add(2, twos, bit_size(d))
  power_laws.exponents_multiply(2, 3, count)
  power_laws.power_grows(8, 10, count)
}

// Each power of ten adds at most four bits.
pub proof fn near_exponent_is_short(digits: Int, exponent: Int, bits: Int) {
  require bits >= 0, absolute(digits) <= power(2, bits)
  claim reduced_bits(digits * power(10, exponent), power(10, -exponent))
    <= bits + 4 * absolute(exponent) + 1

  (n, d) = (digits * power(10, exponent), power(10, -exponent))
  count = absolute(exponent)
  power_laws.power_grows(10, 16, count)
  power_laws.exponents_multiply(2, 4, count)
  big.exponents_add(2, bits, 4 * count)
  big.bit_size_at_most(absolute(n / common_divisor(n, d)), bits + 4 * count + 1)
  big.bit_size_at_most(d / common_divisor(n, d), bits + 4 * count + 1)
}

// n / d, rounded to a whole number. d is positive.
pub spec fn rounded(n: Int, d: Int, rounding: Round) -> Int {
  opaque

  require d > 0
  claim is_rounded_quotient(result, n, d, rounding)

  below = n.floor_div(d)
  if is_rounded_quotient(below, n, d, rounding) { below } else { below + 1 }
}

pub proof fn rounding_is_unique(quotient: Int, n: Int, d: Int, rounding: Round) {
  require d > 0, is_rounded_quotient(quotient, n, d, rounding)
  claim quotient == rounded(n, d, rounding)
}

// Once a quotient is under a half, a smaller one rounds the same way.
pub proof fn small_quotients_round_alike(
  quotient: Int,
  n: Int,
  d: Int,
  larger: Int,
  rounding: Round,
) {
  require 2 * absolute(n) < d <= larger, is_rounded_quotient(quotient, n, d, rounding)
  claim is_rounded_quotient(quotient, n, larger, rounding)
}

// A value that can be written with that many places is its own rounding.
pub proof fn rounding_keeps_short_decimal(n: Int, d: Int, scale: Int, rounding: Round) {
  require d > 0, scale > 0, scale % d == 0
  claim rounded(n * scale, d, rounding) * d == n * scale

  prove scale == (scale / d) * d
}

// Otherwise the rounded value is within 10^-places of n / d without being equal to it, so the
// product of their denominators is at least 10^places.
pub proof fn rounding_far_is_long(n: Int, d: Int, places: Int, rounding: Round) {
  require d > 0, places >= 0, are_coprime(n, d), power(10, places) % d != 0

  spec scale = power(10, places)
  claim reduced_bits(rounded(n * scale, d, rounding), scale) > 3 * places - bit_size(d)

  units = rounded(n * scale, d, rounding)
  error = units * d - n * scale
  if error == 0 { divisors.coprime_factor_cancels(d, n, scale, units) }
  prove 0 < absolute(error) < d
  divisors.parts_are_coprime(units, scale)
  common = common_divisor(units, scale)
  (top, bottom) = (units / common, scale / common)
  prove error == common * (top * d - n * bottom)
  prove absolute(top * d - n * bottom) >= 1
  tens_need_bits(places, d, bottom)
}

// A denominator has fewer factors of two, or of five, than it has bits.
pub proof fn few_places_are_enough(d: Int, places: Int) {
  require d > 0, places >= bit_size(d)
  claim (power(10, places) % d == 0) == (power(10, bit_size(d)) % d == 0)

  if power(10, places) % d == 0 { divides_short_power(d, places, power(10, places) / d) }
}

proof fn divides_short_power(d: Int, places: Int, part: Int) {
  require d > 0, places >= 0, power(10, places) == d * part
  decreases d
  claim power(10, bit_size(d)) % d == 0

  // Take a factor of two or five out of d, which saves at least a bit, or else d is one.
  if d % 2 == 0 or d % 5 == 0 {
    factor = if d % 2 == 0 { 2 } else { 5 }
    rest = d / factor
    prove d == factor * rest and 0 < rest <= d / 2
    divides_short_power(rest, places, part * factor)
    big.bit_size_is_monotonic(rest, d / 2)
    spare = bit_size(d) - 1 - bit_size(rest)
    big.exponents_add(10, bit_size(rest), spare)
    times = power(10, bit_size(rest)) / rest
    prove power(10, bit_size(rest)) == rest * times
    prove power(10, bit_size(d)) == 10 * (rest * times * power(10, spare))
    prove power(10, bit_size(d)) == d * ((10 / factor) * times * power(10, spare))
    divisors.divides_exactly(d, (10 / factor) * times * power(10, spare))
  } else {
    coprime_to_prime(d, 2)
    coprime_to_prime(d, 5)
    divisors.product_is_coprime(2, 5, d)
    power_laws.power_is_coprime(10, d, places)
    divisors.coprime_means_no_common_factor(power(10, places), d, d, part, 1)
  }
}

proof fn coprime_to_prime(n: Int, prime: Int) {
  require n >= 0, prime == 2 or prime == 5, n % prime != 0
  claim are_coprime(prime, n) and are_coprime(n, prime)

  inverse = if prime == 5 and (n % 5 == 2 or n % 5 == 3) { 5 - n % 5 } else { n % prime }
  divisors.coprime_by_weights(n, prime, inverse, -(n * inverse / prime))
}

// Moving zeros from the digits to the exponent doesn't change the value.
pub proof fn zeros_move_to_exponent(digits: Int, zeros: Int, exponent: Int) {
  require zeros >= 0
  claim digits * power(10, exponent + zeros) * power(10, -exponent)
    == digits * power(10, zeros) * power(10, exponent) * power(10, -exponent - zeros)

  if exponent >= 0 {
    big.exponents_add(10, exponent, zeros)
  } else if exponent + zeros >= 0 {
    big.exponents_add(10, exponent + zeros, -exponent)
  }
}

// Digits that don't end in a zero can cancel the twos of a power of ten, or its fives, but not
// both. So whatever the exponent, more than `count` of them need more than `count` bits.
pub proof fn many_digits_are_long(digits: Int, exponent: Int, count: Int) {
  require count >= 0, absolute(digits) >= power(10, count), digits % 10 != 0
  claim reduced_bits(digits * power(10, exponent), power(10, -exponent)) > count

  (n, d) = (digits * power(10, exponent), power(10, -exponent))
  divisors.parts_are_coprime(n, d)
  (top, bottom) = (absolute(n / common_divisor(n, d)), d / common_divisor(n, d))
  prove (n / common_divisor(n, d)) * d == n * bottom
  prove top * d == absolute(digits) * power(10, exponent) * bottom
  if reduced_bits(n, d) <= count {
    power_laws.short_is_small(top, count)
    power_laws.short_is_small(bottom, count)
    power_laws.power_grows(2, 10, count)
    if exponent < 0 {
      // The denominator keeps all of one prime, so there are fewer than `count` places.
      places = -exponent
      (kept, other) = if digits % 2 != 0 { (2, 5) } else { (5, 2) }
      power_laws.bases_multiply(kept, other, places)
      coprime_to_prime(absolute(digits), kept)
      power_laws.power_is_coprime(kept, absolute(digits), places)

      // This restates top * d == digits * bottom, with the power of ten in its two parts.
      prove absolute(digits) * bottom == power(kept, places) * (top * power(other, places))
      divisors.coprime_factor_cancels(
        power(kept, places),
        absolute(digits),
        bottom,
        top * power(other, places),
      )
      rest = bottom / power(kept, places)
      prove bottom == rest * power(kept, places) and rest >= 1
      if places >= count { big.power_of_two_is_monotonic(count, places) }
      divisors.cancel(power(kept, places), top * power(other, places), absolute(digits) * rest)
      power_laws.power_grows(other, 5, places)
      big.exponents_add(5, places, count - places)
      prove absolute(digits) <= top * power(5, count)
      power_laws.bases_multiply(2, 5, count)
    }
  }
}

// Fractions with the same value have the same lowest terms.
pub proof fn equal_fractions_reduce_alike(n: Int, d: Int, other_n: Int, other_d: Int) {
  require d > 0, other_d > 0, n * other_d == other_n * d
  claim common_divisor(n, d) > 0 and common_divisor(other_n, other_d) > 0
  claim n / common_divisor(n, d) == other_n / common_divisor(other_n, other_d)
  claim d / common_divisor(n, d) == other_d / common_divisor(other_n, other_d)

  divisors.parts_are_coprime(n, d)
  (top, bottom) = (n / common_divisor(n, d), d / common_divisor(n, d))
  divisors.lowest_terms_are_unique(other_n, other_d, top, bottom)
}
