// What fractions need from whole numbers.

import big { Integer, bit_size, power }
import ./divisors { absolute, common_divisor }
import ./power_laws { Natural }

// The number of bits in n, not counting its sign.
pub fn bit_length(n: Integer) -> Int {
  claim result == bit_size(absolute(n.value())) and 0 <= result <= 1 << 54

  n.magnitude.bit_length()
}

// The greatest common divisor, which is never negative. `big` has one that's about as fast, but it
// isn't proved, and lowest terms depend on it.
pub fn gcd(a: Integer, b: Integer) -> Integer {
  claim result.value() == common_divisor(a.value(), b.value())

  proof divisors.signs_and_order_are_ignored(a.value(), b.value())
  var x = a.abs(), y = b.abs()
  while not y.is_zero() {
    decreases y.value()

    // The pair shrinks, and keeps its common divisors.
    invariant x.value() >= 0 and y.value() >= 0
    invariant common_divisor(x.value(), y.value()) == common_divisor(a.value(), b.value())

    if x.to_int() is some(short_x) and y.to_int() is some(short_y) {
      return Integer.from_int(short_gcd(short_x, short_y))
    }

    (x, y) = shorten(x, y)
  }

  proof divisors.is_greatest(x.value(), 0, x.value(), 1, 0, 1, 0)
  x
}

fn short_gcd(a: Int, b: Int) -> Int {
  require a >= 0, b >= 0
  claim result == common_divisor(a, b)

  var x = a, y = b
  while y != 0 {
    // Each step keeps the common divisors.
    invariant x >= 0 and y >= 0 and common_divisor(x, y) == common_divisor(a, b)

    (x, y) = (y, x % y)
  }

  x
}

// Returns a smaller pair with the same common divisors, by Lehmer's method: run Euclid's algorithm
// on just the leading bits, and then apply all of those steps to the whole numbers at once.
fn shorten(x: Integer, take y: Integer) -> (Integer, Integer) {
  proved require x.value() >= 0 and y.value() > 0
  claim result.0.value() >= 0 and 0 <= result.1.value() < (old y).value()
  claim common_divisor(result.0.value(), result.1.value())
    == common_divisor(x.value(), (old y).value())

  dropped = max(max(bit_length(x), bit_length(y)) - 126, 0)
  (leading_x, leading_y) = (leading_bits(x, dropped), leading_bits(y, dropped))
  Steps { p, q, r, s } = leading_steps(leading_x, leading_y)
  (first, second) = if q != 0 {
    proof divisors.reversible_step(x.value(), y.value(), p, q, r, s)
    proof steps_make_progress(x.value(), y.value(), leading_x, leading_y, power(2, dropped), r, s)
    (x.mul_int(p).add(y.mul_int(q)), x.mul_int(r).add(y.mul_int(s)))
  } else {
    // The leading bits didn't settle even one step, so it takes a full division.
    division = x.div_rem_floor(y) else never
    proof divisors.reversible_step(x.value(), y.value(), 0, 1, 1, -division.quotient.value())
    (y, division.remainder)
  }

  proof divisors.signs_and_order_are_ignored(first.value(), second.value())
  (first.abs(), second.abs())
}

fn leading_bits(n: Integer, dropped: Size) -> i128 {
  proved require n.value() >= 0 and bit_size(n.value()) <= dropped + 126
  claim 0 <= result < 1 << 126
  claim result * power(2, dropped) <= n.value() < (result + 1) * power(2, dropped)

  leading = n.shr(dropped)
  proof {
    power_laws.short_is_small(n.value(), dropped + 126)
    big.exponents_add(2, 126, dropped)
  }

  leading.to_i128() else never
}

// Some steps of Euclid's algorithm, which take x and y to p * x + q * y and r * x + s * y.
data Steps { p: Int, q: Int, r: Int, s: Int }

// Stops while the factors still fit in an Int. Any further, and the bits that were dropped would
// outweigh what's left.
fn leading_steps(leading_x: i128, leading_y: i128) -> Steps {
  proved require 0 <= leading_x < 1 << 126 and 0 <= leading_y < 1 << 126
  claim absolute(result.p * result.s - result.q * result.r) == 1
  claim result.q == 0 or leaves_room(leading_x, leading_y, result.r, result.s)

  var x = leading_x, y = leading_y, p = 1, q = 0, r = 0, s = 1
  spec var sign = 1
  while y >= i128(1) << 64 {
    decreases y

    // So the steps can be undone, whether or not they were the right ones for the whole numbers.
    invariant (sign == 1 or sign == -1) and p * s - q * r == sign

    // The factors' signs alternate, so their sizes only grow as x and y shrink.
    invariant if sign == 1 {
      p >= 1 and q <= 0 and r <= 0 and s >= 1
    } else {
      p <= 0 and q >= 0 and r >= 1 and s <= 0
    }

    invariant x >= 0 and y >= 0 and y == r * leading_x + s * leading_y
    invariant x == p * leading_x + q * leading_y
    invariant leading_x == absolute(s) * x + absolute(q) * y
    invariant leading_y == absolute(r) * x + absolute(p) * y
    invariant if r == 0 { p == 1 and q == 0 and s == 1 } else { x >= 1 << 64 and y < x }

    times = Int(x / y)
    prove times >= 0 and (r == 0 or times >= 1)

    // The new factors times y are at most the leading bits, and y is at least 2^64, so they fit.
    prove absolute(q) + times * absolute(s) < 1 << 62
      and absolute(p) + times * absolute(r) < 1 << 62
    (x, y) = (y, x - y * times)
    (p, q, r, s) = (r, s, p - times * r, q - times * s)
    spec sign = -sign
  }

  Steps { p, q, r, s }
}

// Whether r * x + s * y would still be between -y and y if x and y were each up to one larger.
spec fn leaves_room(x: Int, y: Int, r: Int, s: Int) -> Bool {
  min(r, s) <= 0 < max(r, s) and 0 <= r * x + s * y <= y - max(r, s) and -min(r, s) <= y
}

// So the bits that were dropped can't stop y from shrinking.
proof fn steps_make_progress(
  x: Int,
  y: Int,
  leading_x: Int,
  leading_y: Int,
  unit: Int,
  r: Int,
  s: Int,
) {
  require y > 0, unit > 0, leaves_room(leading_x, leading_y, r, s)
  require leading_x * unit <= x < (leading_x + 1) * unit,
    leading_y * unit <= y < (leading_y + 1) * unit
  claim absolute(r * x + s * y) < y

  error = r * (x - leading_x * unit) + s * (y - leading_y * unit)
  prove min(r, s) * (unit - 1) <= error <= max(r, s) * (unit - 1)
}

// Divides, and rounds toward zero.
pub fn quotient(dividend: Integer, divisor: Integer) -> Integer {
  proved require divisor.value() > 0
  claim result.value() == dividend.value() / divisor.value()

  division = dividend.div_rem_truncated(divisor) else never
  division.quotient
}

pub fn rounded_quotient(dividend: Integer, divisor: Integer, rounding: Round) -> Integer {
  proved require divisor.value() > 0

  dividend.div_rounded(divisor, rounding) else never
}

// Returns the whole number whose power `degree` is n, if there is one.
pub fn exact_root(n: Integer, degree: Integer) -> Integer? {
  require not n.negative, not degree.negative and not degree.is_zero()

  claim if result is some(root) {
    root.value() >= 0 and power(root.value(), degree.value()) == n.value()
  }

  claim every root: Natural {
    if power(root.value, degree.value()) == n.value() { result is not none }
  } by {
    if root.value >= 2 { power_laws.power_is_long(root.value, degree.value()) }
  }

  proof power_laws.zero_and_one_are_fixed(degree.value())
  if bit_length(n) <= 1 or degree.to_int() == 1 { return n }

  // Any other root is at least 2, so its power has more bits than the degree.
  if degree.compare(Integer.from_int(bit_length(n))) >= 0 { return none }
  short_degree = degree.to_int() else never
  root = floor_root(n, short_degree)
  prove every other: Natural {
    if power(other.value, short_degree) == n.value() { other.value == root.value() }
  } by {
    if other.value < root.value() {
      power_laws.power_grows(other.value, root.value(), short_degree)
    }

    if other.value > root.value() {
      power_laws.power_grows(root.value() + 1, other.value, short_degree)
    }
  }

  if root.pow(short_degree).compare(n) == 0 { root } else { none }
}

// Newton's method. A step from anywhere lands on or above the answer, and from above it goes down.
fn floor_root(n: Integer, degree: Size) -> Integer {
  proved require n.value() >= 1 and degree >= 1
  claim result.value() >= 1
  claim power(result.value(), degree) <= n.value() < power(result.value() + 1, degree)

  var root = newton_step(n, degree, estimate_root(n, degree))
  loop {
    decreases root.value()

    // The root is never below the answer.
    invariant root.value() >= 1 and n.value() < power(root.value() + 1, degree)

    next = newton_step(n, degree, root)
    if next.compare(root) >= 0 { return root }
    root = next
  }
}

fn newton_step(n: Integer, degree: Size, guess: Integer) -> Integer {
  proved require n.value() >= 1 and degree >= 1 and guess.value() >= 1
  claim result.value() >= 1 and n.value() < power(result.value() + 1, degree)
  claim if result.value() >= guess.value() { power(guess.value(), degree) <= n.value() }

  sum = guess.mul_int(degree - 1).add(quotient(n, guess.pow(degree - 1)))
  proof {
    (x, lower) = (guess.value(), power(guess.value(), degree - 1))
    above = sum.value() / degree + 1
    prove degree * above - (degree - 1) * x >= n.value() / lower + 1
    power_laws.curve_is_above_tangent(x, above, degree)
    power_laws.zero_and_one_are_fixed(degree)
    prove if above > x { n.value() / lower >= x }
  }

  quotient(sum, Integer.from_int(degree))
}

// A guess that's close and rounded up. From a rough one, the steps would be as many as the degree.
fn estimate_root(n: Integer, degree: Size) -> Integer {
  proved require n.value() >= 1
  claim result.value() >= 1

  dropped = max(bit_length(n) - 64, 0)
  leading = F64(leading_bits(n, dropped))
  root_log = (leading.log2() + F64(dropped)) / F64(degree)
  shift = max((root_log.to_int(0, 1 << 55) else panic("it's at most n's length")) - 52, 0)
  top = Integer.from_float((root_log - F64(shift)).exp2()) else panic("the top has 53 bits")
  top.abs().add_int(1).shl(shift)
}
