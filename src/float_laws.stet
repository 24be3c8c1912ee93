// What it means to round a fraction to a float, and why that keeps an order. None of this is
// compiled.

import big { bit_size, power }
import ./decimal_laws { rounded }
import ./power_laws

// Whether n / d, divided by 2^exponent, has 53 bits before the point.
pub spec fn is_scale(exponent: Int, n: Int, d: Int) -> Bool {
  unit = d * power(2, exponent)
  (1 << 52) * unit <= n * power(2, -exponent) < (1 << 53) * unit
}

// That exponent, for a positive fraction.
pub spec fn scale(n: Int, d: Int) -> Int {
  opaque

  require n > 0, d > 0
  claim is_scale(result, n, d) and result >= bit_size(n) - bit_size(d) - 53

  shift = bit_size(n) - bit_size(d)
  proof lengths_give_scale(n, d)
  if is_scale(shift - 52, n, d) { shift - 52 } else { shift - 53 }
}

// The place of a positive fraction's nearest float, where neighbors are one apart. A significand
// that's rounded up to 2^53 has the same place as 2^52 with the next exponent.
pub spec fn nearest_place(n: Int, d: Int) -> Int {
  require n > 0, d > 0

  exponent = scale(n, d)
  exponent * (1 << 52) + rounded(n * power(2, -exponent), d * power(2, exponent), :half_even)
}

// The lengths of the parts leave just two exponents to choose from.
pub proof fn lengths_give_scale(n: Int, d: Int) {
  require n > 0, d > 0

  spec shift = bit_size(n) - bit_size(d)
  claim is_scale(shift - 52, n, d) or is_scale(shift - 53, n, d)

  big.bit_size_lower_bound(n)
  big.bit_size_upper_bound(d)
  exponent = shift - 52
  (up, down) = (power(2, -exponent), power(2, exponent))
  (low_n, low_d) = (power(2, bit_size(n) - 1), power(2, bit_size(d) - 1))
  big.exponents_add(2, bit_size(n) - 1, max(-exponent, 0))
  big.exponents_add(2, bit_size(d) - 1, max(exponent, 0))
  big.exponents_add(2, bit_size(d) - 1 + max(exponent, 0), 52)
  prove low_n * up == (1 << 52) * (low_d * down)
  prove low_n * up <= n * up < 2 * (low_n * up)
}

// A larger fraction never has a lower exponent.
proof fn scale_grows(e: Int, n: Int, d: Int, other_e: Int, other_n: Int, other_d: Int) {
  require n > 0, d > 0, other_n > 0, other_d > 0, n * other_d <= other_n * d
  require is_scale(e, n, d), is_scale(other_e, other_n, other_d)
  claim e <= other_e

  if e > other_e {
    (up, down) = (power(2, -e), power(2, e))
    (other_up, other_down) = (power(2, -other_e), power(2, other_e))
    big.power_of_two_is_monotonic(max(-e, 0) + max(other_e, 0) + 1, max(e, 0) + max(-other_e, 0))

    // The first unit would be at least twice the second, which makes the first fraction the larger.
    prove 2 * (up * other_down) <= down * other_up
    prove (1 << 52) * (d * down) * (other_d * other_up) <= (n * up) * (other_d * other_up)
    prove (n * other_d) * (up * other_up) <= (other_n * d) * (up * other_up)
    prove (other_n * other_up) * (d * up) < (1 << 53) * (other_d * other_down) * (d * up)
    prove 2 * (up * other_down) * (d * other_d) <= (down * other_up) * (d * other_d)
  }
}

pub proof fn scale_is_unique(exponent: Int, n: Int, d: Int) {
  require n > 0, d > 0, is_scale(exponent, n, d)
  claim exponent == scale(n, d)

  scale_grows(exponent, n, d, scale(n, d), n, d)
  scale_grows(scale(n, d), n, d, exponent, n, d)
}

pub proof fn significand_is_in_range(exponent: Int, n: Int, d: Int) {
  require d > 0, is_scale(exponent, n, d)
  claim 1 << 52 <= rounded(n * power(2, -exponent), d * power(2, exponent), :half_even) <= 1 << 53
}

// Rounding to a float can make a tie, but never reverses an order.
pub proof fn nearest_keeps_order(n: Int, d: Int, other_n: Int, other_d: Int) {
  require n > 0, d > 0, other_n > 0, other_d > 0, n * other_d <= other_n * d
  claim nearest_place(n, d) <= nearest_place(other_n, other_d)

  (e, other_e) = (scale(n, d), scale(other_n, other_d))
  scale_grows(e, n, d, other_e, other_n, other_d)
  significand_is_in_range(e, n, d)
  if e == other_e {
    (up, down) = (power(2, -e), power(2, e))
    rounding_keeps_order(n * up, d * down, other_n * up, other_d * down)
  }
}

proof fn rounding_keeps_order(n: Int, d: Int, other_n: Int, other_d: Int) {
  require d > 0, other_d > 0, n * other_d <= other_n * d
  claim rounded(n, d, :half_even) <= rounded(other_n, other_d, :half_even)

  // Otherwise both would be the tie between two neighbors, and only one of those is even.
  (q, other_q) = (rounded(n, d, :half_even), rounded(other_n, other_d, :half_even))
  if q > other_q { prove (2 * q - 1) * d * other_d <= 2 * n * other_d }
}

// Floats and their ties are whole numbers of half steps. If n / d is one of those, it's a whole
// number of parts too. If not, it's more than a part from each. So a number of parts that's within
// one of n / d has the same nearest float.
pub proof fn close_fractions_round_alike(n: Int, d: Int, count: Int, parts: Int) {
  require n > 0, d > 0, count > 0, parts > 0, -d < count * d - n * parts < d

  spec exponent = scale(count, parts)
  spec up = power(2, -exponent)

  require parts % (2 * up) == 0, 2 * up * d <= parts

  claim nearest_place(n, d) == nearest_place(count, parts)

  down = power(2, exponent)
  halves = 2 * up * n / (d * down)
  if 2 * up * n == halves * (d * down) {
    share = parts / (2 * up)
    prove n * parts == halves * down * share * d
    prove count == halves * down * share
    nearest_keeps_order(n, d, count, parts)
    nearest_keeps_order(count, parts, n, d)
  } else {
    // Both are strictly between the same two half steps.
    halves_settle_rounding(halves, n * up, d * down)
    halves_settle_rounding(halves, count * up, parts * down)
    scale_is_unique(exponent, n, d)
  }
}

proof fn halves_settle_rounding(halves: Int, n: Int, d: Int) {
  require d > 0, halves >= 0, halves * d < 2 * n < (halves + 1) * d
  claim rounded(n, d, :half_even) == (halves + 1) / 2
  claim ((1 << 52) * d <= n < (1 << 53) * d) == (1 << 53 <= halves < 1 << 54)
}
