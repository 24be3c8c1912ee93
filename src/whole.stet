// What fractions need from whole numbers.

import big { Integer, bit_size, power }
import ./divisors { absolute, common_divisor }
import ./power_laws { Natural }

// The number of bits in n, not counting its sign.
pub fn bit_length(n: Integer) -> Int {
  claim result == bit_size(absolute(n.value())) and 0 <= result <= 1 << 54

  n.magnitude.bit_length()
}

// The greatest common divisor, which is never negative. `big` has one that's about as fast, but it
// isn't proved, and lowest terms depend on it.
pub fn gcd(a: Integer, b: Integer) -> Integer {
  claim result.value() == common_divisor(a.value(), b.value())

  proof divisors.signs_and_order_are_ignored(a.value(), b.value())
  var x = a.abs(), y = b.abs()
  while not y.is_zero() {
    // The pair shrinks, and keeps its common divisors.
    invariant common_divisor(x.value(), y.value()) == common_divisor(a.value(), b.value())

    if x.to_int() is some(short_x) and y.to_int() is some(short_y) {
      return Integer.from_int(short_gcd(short_x, short_y))
    }

    (x, y) = shorten(x, y)
  }

  proof divisors.is_greatest(x.value(), 0, x.value(), 1, 0, 1, 0)
  x
}

fn short_gcd(a: Int, b: Int) -> Int {
  require a >= 0, b >= 0
  claim result == common_divisor(a, b)

  var x = a, y = b
  while y != 0 {
    invariant x >= 0 and y >= 0 and common_divisor(x, y) == common_divisor(a, b)

    (x, y) = (y, x % y)
  }

  x
}

// Returns a smaller pair with the same common divisors, by Lehmer's method: run Euclid's algorithm
// on just the leading bits, and then apply all of those steps to the whole numbers at once.
fn shorten(x: Integer, take y: Integer) -> (Integer, Integer) {
  claim result.0.value() >= 0 and result.1.value() >= 0
  claim common_divisor(result.0.value(), result.1.value())
    == common_divisor(x.value(), (old y).value())

  dropped = max(max(bit_length(x), bit_length(y)) - 126, 0)
  Steps { p, q, r, s } = leading_steps(leading_bits(x, dropped), leading_bits(y, dropped))
  (first, second) = if q != 0 {
    proof divisors.reversible_step(x.value(), y.value(), p, q, r, s)
    (x.mul_int(p).add(y.mul_int(q)), x.mul_int(r).add(y.mul_int(s)))
  } else {
    // The leading bits didn't settle even one step, so it takes a full division.
    division = x.div_rem_floor(y) else panic("y isn't zero")
    proof divisors.reversible_step(x.value(), y.value(), 0, 1, 1, -division.quotient.value())
    (y, division.remainder)
  }

  proof divisors.signs_and_order_are_ignored(first.value(), second.value())
  (first.abs(), second.abs())
}

fn leading_bits(n: Integer, dropped: Size) -> i128 {
  n.shr(dropped).to_i128() else panic("no more than 126 bits are left")
}

// Some steps of Euclid's algorithm, which take x and y to p * x + q * y and r * x + s * y.
data Steps { p: Int, q: Int, r: Int, s: Int }

// Stops while the factors still fit in an Int. Any further, and the bits that were dropped would
// outweigh what's left.
fn leading_steps(leading_x: i128, leading_y: i128) -> Steps {
  claim absolute(result.p * result.s - result.q * result.r) == 1

  var x = leading_x, y = leading_y, p = 1, q = 0, r = 0, s = 1
  while y >= i128(1) << 64 {
    // So the steps can be undone, whether or not they were the right ones for the whole numbers.
    invariant p * s - q * r == 1 or p * s - q * r == -1

    times = Int(x / y)
    (x, y) = (y, x - y * times)
    (p, q, r, s) = (r, s, p - times * r, q - times * s)
  }

  Steps { p, q, r, s }
}

// Divides, and rounds toward zero.
pub fn quotient(dividend: Integer, divisor: Integer) -> Integer {
  claim if divisor.value() > 0 { result.value() == dividend.value() / divisor.value() }

  division = dividend.div_rem_truncated(divisor) else panic("the divisor is never zero")
  division.quotient
}

pub fn rounded_quotient(dividend: Integer, divisor: Integer, rounding: Round) -> Integer {
  dividend.div_rounded(divisor, rounding) else panic("the divisor is never zero")
}

// Returns the whole number whose power `degree` is n, if there is one.
pub fn exact_root(n: Integer, degree: Integer) -> Integer? {
  require not n.negative, not degree.negative and not degree.is_zero()

  claim if result is some(root) {
    root.value() >= 0 and power(root.value(), degree.value()) == n.value()
  }

  claim every root: Natural {
    if power(root.value, degree.value()) == n.value() { result is not none }
  } by {
    if root.value >= 2 { power_laws.power_is_long(root.value, degree.value()) }
  }

  proof power_laws.zero_and_one_are_fixed(degree.value())
  if bit_length(n) <= 1 or degree.to_int() == 1 { return n }

  // Any other root is at least 2, so its power has more bits than the degree.
  if degree.compare(Integer.from_int(bit_length(n))) >= 0 { return none }
  short_degree = degree.to_int() else panic("the degree is less than a length")
  root = floor_root(n, short_degree)
  prove every other: Natural {
    if power(other.value, short_degree) == n.value() { other.value == root.value() }
  } by {
    if other.value < root.value() {
      power_laws.power_grows(other.value, root.value(), short_degree)
    }

    if other.value > root.value() {
      power_laws.power_grows(root.value() + 1, other.value, short_degree)
    }
  }

  if root.pow(short_degree).compare(n) == 0 { root } else { none }
}

// Newton's method. A step from anywhere lands on or above the answer, and from above it goes down.
fn floor_root(n: Integer, degree: Size) -> Integer {
  proved require n.value() >= 1 and degree >= 1
  claim result.value() >= 1
  claim power(result.value(), degree) <= n.value() < power(result.value() + 1, degree)

  var root = newton_step(n, degree, estimate_root(n, degree))
  loop {
    decreases root.value()

    // The root is never below the answer.
    invariant root.value() >= 1 and n.value() < power(root.value() + 1, degree)

    next = newton_step(n, degree, root)
    if next.compare(root) >= 0 { return root }
    root = next
  }
}

fn newton_step(n: Integer, degree: Size, guess: Integer) -> Integer {
  proved require n.value() >= 1 and degree >= 1 and guess.value() >= 1
  claim result.value() >= 1 and n.value() < power(result.value() + 1, degree)
  claim if result.value() >= guess.value() { power(guess.value(), degree) <= n.value() }

  sum = guess.mul_int(degree - 1).add(quotient(n, guess.pow(degree - 1)))
  proof {
    (x, lower) = (guess.value(), power(guess.value(), degree - 1))
    above = sum.value() / degree + 1
    prove n.value() / lower >= 0
      and (n.value() / lower) * lower <= n.value() < (n.value() / lower + 1) * lower
    prove degree * above - (degree - 1) * x >= n.value() / lower + 1
    prove (degree * above - (degree - 1) * x) * lower >= (n.value() / lower + 1) * lower
    power_laws.curve_is_above_tangent(x, above, degree)
    power_laws.zero_and_one_are_fixed(degree)
    prove if above > x { n.value() / lower >= x }
  }

  quotient(sum, Integer.from_int(degree))
}

// A guess that's close and rounded up. From a rough one, the steps would be as many as the degree.
fn estimate_root(n: Integer, degree: Size) -> Integer {
  claim result.value() >= 1

  dropped = max(bit_length(n) - 64, 0)
  leading = n.shr(dropped).to_float() else panic("64 bits fit in a float")
  root_log = (leading.log2() + F64(dropped)) / F64(degree)
  shift = max((root_log.to_int() else panic("n is positive")) - 52, 0)
  top = Integer.from_float((root_log - F64(shift)).exp2()) else panic("the top has 53 bits")
  top.abs().add_int(1).shl(shift)
}
