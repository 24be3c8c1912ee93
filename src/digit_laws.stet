// What it means to round to places or to significant digits. None of this is compiled.

import big { power }
import ./decimal_laws { rounded }
import ./divisors { absolute }
import ./notation { Written, are_digits }

// Whether n / d is at least 10^place in size. d is positive.
pub spec fn reaches(n: Int, d: Int, place: Int) -> Bool {
  absolute(n) * power(10, -place) >= d * power(10, place)
}

// The power of ten that the first significant digit of n / d stands for. Zero's is its first 0.
pub spec fn leading_place(n: Int, d: Int) -> Int {
  opaque

  require d > 0
  claim if n == 0 { result == 0 } else { reaches(n, d, result) and not reaches(n, d, result + 1) }

  if n == 0 { return 0 }
  proof lengths_give_place(n, d)
  gap = decimal(absolute(n)).size - decimal(d).size
  if reaches(n, d, gap) { gap } else { gap - 1 }
}

pub spec fn to_places(n: Int, d: Int, places: Int, rounding: Round) -> Written {
  require d > 0

  Written {
    digits: rounded(n * power(10, places), d * power(10, -places), rounding),
    exponent: -places,
  }
}

// If rounding carries into a new digit, the 0 at the end is left off.
pub spec fn to_digits(n: Int, d: Int, count: Int, rounding: Round) -> Written {
  require d > 0

  near = to_places(n, d, count - 1 - leading_place(n, d), rounding)
  if absolute(near.digits) == power(10, count) {
    Written { digits: near.digits / 10, exponent: near.exponent + 1 }
  } else {
    near
  }
}

pub proof fn length_gives_size(n: Int) {
  require n >= 0
  decreases n
  claim are_digits(decimal(n)) and n < power(10, decimal(n).size)
  claim if n > 0 {
    n >= power(10, decimal(n).size - 1) and decimal(n)[0] != '0'
  } else {
    decimal(n).size == 1
  }

  if n >= 10 { length_gives_size(n / 10) }
}

pub proof fn size_gives_length(n: Int, count: Int) {
  require n >= 0, count >= 1
  decreases count
  claim (decimal(n).size <= count) == (n < power(10, count))

  if count > 1 { size_gives_length(n / 10, count - 1) }
}

// Multiplying a fraction by 10^shift moves each of its digits that many places.
proof fn shift_moves_place(n: Int, d: Int, place: Int, shift: Int) {
  require d > 0
  claim reaches(n, d, place) == reaches(n * power(10, shift), d * power(10, -shift), place + shift)

  (up, down) =
    (power(10, shift) * power(10, -place - shift), power(10, -shift) * power(10, place + shift))
  powers_add(place, shift)
  order_is_kept(absolute(n), d, power(10, -place), power(10, place), up, down)
}

// 10^a * 10^b is 10^(a + b), whatever their signs.
pub proof fn powers_add(a: Int, b: Int) {
  claim power(10, a) * power(10, b) * power(10, -a - b)
    == power(10, -a) * power(10, -b) * power(10, a + b)

  big.exponents_add(10, max(a, 0), max(b, 0))
  big.exponents_add(10, max(a, 0) + max(b, 0), max(-a - b, 0))
  big.exponents_add(10, max(-a, 0), max(-b, 0))
  big.exponents_add(10, max(-a, 0) + max(-b, 0), max(a + b, 0))
}

// Weights that are in the same proportion put n and d in the same order.
proof fn order_is_kept(n: Int, d: Int, p: Int, q: Int, other_p: Int, other_q: Int) {
  require p > 0, q > 0, other_p > 0, other_q > 0, other_p * q == other_q * p
  claim (n * p >= d * q) == (n * other_p >= d * other_q)
}

// The difference in the parts' lengths is the leading place, or one too high.
pub proof fn lengths_give_place(n: Int, d: Int) {
  require n != 0, d > 0

  spec gap = decimal(absolute(n)).size - decimal(d).size
  claim reaches(n, d, gap - 1) and not reaches(n, d, gap + 1)

  (top_size, bottom_size) = (decimal(absolute(n)).size, decimal(d).size)
  length_gives_size(absolute(n))
  length_gives_size(d)
  powers_add(gap - 1, bottom_size)
  order_is_kept(
    absolute(n),
    d,
    power(10, 1 - gap),
    power(10, gap - 1),
    power(10, bottom_size),
    power(10, top_size - 1),
  )
  order_is_kept(
    absolute(n),
    d,
    power(10, -1 - gap),
    power(10, gap + 1),
    power(10, bottom_size - 1),
    power(10, top_size),
  )
}

pub proof fn leading_place_is_unique(n: Int, d: Int, place: Int) {
  require d > 0, reaches(n, d, place), not reaches(n, d, place + 1)
  claim leading_place(n, d) == place

  // Of two such places, the higher would show that the one above the lower is reached.
  found = leading_place(n, d)
  if found < place { lower_place_is_reached(n, d, found + 1, place) }
  if found > place { lower_place_is_reached(n, d, place + 1, found) }
}

proof fn lower_place_is_reached(n: Int, d: Int, low: Int, high: Int) {
  require d > 0, low <= high, reaches(n, d, high)
  decreases high - low
  claim reaches(n, d, low)

  if low < high { lower_place_is_reached(n, d, low, high - 1) }
}

pub proof fn short_integer_has_low_place(n: Int) {
  require absolute(n) <= power(2, 80)
  claim 0 <= leading_place(n, 1) < 25

  place = leading_place(n, 1)
  if place >= 25 { lower_place_is_reached(n, 1, 25, place) }
}

// Rounding to significant digits gives just that many, or else carries to a power of ten.
pub proof fn rounding_keeps_length(n: Int, d: Int, count: Int, rounding: Round) {
  require n != 0, d > 0, count >= 1

  spec places = count - 1 - leading_place(n, d)
  claim power(10, count - 1)
    <= absolute(to_places(n, d, places, rounding).digits)
    <= power(10, count)

  shift_moves_place(n, d, leading_place(n, d), places)
  shift_moves_place(n, d, leading_place(n, d) + 1, places)
  rounding_stays_between(
    n * power(10, places),
    d * power(10, -places),
    power(10, count - 1),
    power(10, count),
    rounding,
  )
}

proof fn rounding_stays_between(n: Int, d: Int, low: Int, high: Int, rounding: Round) {
  require d > 0, d * low <= absolute(n) <= d * high
  claim low <= absolute(rounded(n, d, rounding)) <= high
}

// A value that has no more places is its own rounding.
pub proof fn places_are_kept(n: Int, d: Int, value: Written, rounding: Round) {
  require d > 0, value.has_value(n, d)
  claim to_places(n, d, -value.exponent, rounding) == value
}

// So is a value that has been rounded to that many significant digits.
pub proof fn digits_are_kept(
  first_n: Int,
  first_d: Int,
  n: Int,
  d: Int,
  count: Int,
  rounding: Round,
) {
  require first_d > 0, d > 0, count >= 1

  spec value = to_digits(first_n, first_d, count, rounding)

  require value.has_value(n, d)

  claim to_digits(n, d, count, rounding) == value

  places_are_kept(n, d, value, rounding)
  if first_n == 0 {
    prove value.digits == 0 and n == 0
  } else {
    rounding_keeps_length(first_n, first_d, count, rounding)

    // It has just `count` digits, so it's rounded again at the place where they end.
    prove power(10, count - 1) <= absolute(value.digits) < power(10, count)
    digits_give_place(n, d, value, count - 1)
    digits_give_place(n, d, value, count)
    leading_place_is_unique(n, d, value.exponent + count - 1)
  }
}

proof fn digits_give_place(n: Int, d: Int, value: Written, place: Int) {
  require d > 0, place >= 0, value.has_value(n, d)
  claim reaches(n, d, value.exponent + place) == (absolute(value.digits) >= power(10, place))

  shift_moves_place(n, d, value.exponent + place, -value.exponent)
}
