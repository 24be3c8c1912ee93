// The terms that Number's claims are written in. None of this is compiled.

part of number

// An exact number's value is top() / bottom().
pub spec fn Number.top(self) -> Int {
  match @form {
    :small(n) => n
    :long(n) => n.value()
    :fraction(value) => value.top()
    :approximate(_, _) => 0
  }
}

pub spec fn Number.bottom(self) -> Int {
  if @form is :fraction(value) { value.bottom() } else { 1 }
}

// Where this number's nearest float comes among all the floats.
pub spec fn Number.rank(self) -> Int {
  if @form is :approximate(value, _) { value.rank() } else { float.nearest_rank(@top(), @bottom()) }
}

// The number's size is below 2^magnitude(), and unless it's zero, above a quarter of that.
pub spec fn Number.magnitude(self) -> Int {
  if @form is :approximate(value, _) {
    if value.is_zero() { 0 } else { value.exponent + float.precision }
  } else {
    fraction_magnitude(@top(), @bottom())
  }
}

// Whether the size is beyond about 10^(10^16), or that close to zero. No exact number in memory is.
pub spec fn Number.is_extreme(self) -> Bool { absolute(@magnitude()) > 1 << 55 }

spec fn fraction_magnitude(n: Int, d: Int) -> Int {
  big.bit_size(absolute(n)) - big.bit_size(d) + 1
}

// Whether a negative number to this power is real.
pub spec fn Number.suits_negative_base(self) -> Bool {
  if @form is :approximate(value, _) { value.is_whole() } else { @bottom() % 2 == 1 }
}

// Whether this is approximate and 2^53 or more in size, where floats skip the odd numbers.
pub spec fn Number.has_lost_last_digit(self) -> Bool {
  not @is_exact() and absolute(@rank()) >= float.nearest_rank(1 << 53, 1)
}

// Whether a negative number to this power is negative, if it's real.
pub spec fn Number.has_odd_top(self) -> Bool {
  if @form is :approximate(value, _) { value.is_odd() } else { @top() % 2 != 0 }
}

// Whether this is exact, with that numerator and denominator.
pub spec fn Number.is_exactly(self, top: Int, bottom: Int) -> Bool {
  @is_exact() and @top() == top and @bottom() == bottom
}

// Whether this is exact, with the value n / d.
pub spec fn Number.has_value(self, n: Int, d: Int) -> Bool {
  @is_exact() and @top() * d == n * @bottom()
}

// Whether this is less than the other. Both are exact.
pub spec fn Number.is_below(self, other: Number) -> Bool {
  @top() * other.bottom() < other.top() * @bottom()
}

pub spec fn Number.has_reason(self, reason: Reason) -> Bool {
  @form is :approximate(_, losses) and match reason {
    :float_operand => losses.float_operand
    :irrational => losses.irrational
    :size_limit => losses.size_limit
  }
}

// Whether this is approximate for that reason and no other.
pub spec fn Number.has_only(self, only: Reason) -> Bool {
  not @is_exact() and every reason: Reason { @has_reason(reason) == (reason == only) }
}

// Whether this is approximate, for just the reasons that a and b have.
pub spec fn Number.inherits(self, a: Number, b: Number) -> Bool {
  not @is_exact() and every reason: Reason {
    @has_reason(reason) == (a.has_reason(reason) or b.has_reason(reason))
  }
}

// Whether this is right for a true result of top / bottom, in lowest terms: it's exactly that if
// that's within the size limit, and otherwise it blames the limit.
pub spec fn Number.is_outcome(self, top: Int, bottom: Int, max_bits: Int) -> Bool {
  if fraction_bits(top, bottom) <= max_bits {
    @is_exactly(top, bottom)
  } else {
    @has_only(:size_limit)
  }
}

// The same, for a true result of n / d that may not be in lowest terms. d is positive.
pub spec fn Number.is_reduced_outcome(self, n: Int, d: Int, max_bits: Int) -> Bool {
  divisor = common_divisor(n, d)
  divisor > 0 and @is_outcome(n / divisor, d / divisor, max_bits)
}

// Whether this, if it's approximate, is the float that's nearest to n / d.
pub spec fn Number.is_nearest_to(self, n: Int, d: Int) -> Bool {
  @is_exact() or @rank() == float.nearest_rank(n, d)
}

// Whether this is right for text that spells `written`, which is none if it isn't a number.
spec fn Number.is_reading_of(self, written: WrittenNumber?, max_bits: Int) -> Bool {
  value = written else return false
  if value.is_float { return @has_only(:float_operand) }
  if value.has_long_side(max_bits) { return @has_only(:size_limit) }
  value.below.digits != 0 and @is_reduced_outcome(value.top(), value.bottom(), max_bits)
}

// Whether such text may fail with this problem.
spec fn is_refusal_of(problem: Problem, written: WrittenNumber?, max_bits: Int) -> Bool {
  value = written else return problem == :not_a_number
  if value.is_float or value.has_long_side(max_bits) {
    problem == :too_large or problem == :division_by_zero
  } else {
    problem == :division_by_zero and value.below.digits == 0
  }
}

// Whether this is right for a real root of the exact number x. If both of x's parts have whole
// roots, it's the outcome for those, upside down if the degree is negative. If not, it's
// irrational.
pub spec fn Number.is_root_outcome(self, x: Number, degree: Int, max_bits: Int) -> Bool {
  sign = if x.top() < 0 { -1 } else { 1 }
  (every root: Parts {
    if root.is_root_of(absolute(x.top()), x.bottom(), absolute(degree)) {
      if degree > 0 {
        @is_outcome(sign * root.top, root.bottom, max_bits)
      } else {
        @is_outcome(sign * root.bottom, root.top, max_bits)
      }
    }
  })
    and (@has_only(:irrational) or any root: Parts {
      root.is_root_of(absolute(x.top()), x.bottom(), absolute(degree))
    })
}

// An exact number's kind is the simplest that holds its value, and its parts have no common factor.
pub proof fn form_is_simplest(x: Number) {
  require x.is_exact()
  claim x.bottom() > 0 and are_coprime(x.top(), x.bottom())
  claim (x.kind() == :fraction) == (x.top() % x.bottom() != 0)
  claim (x.kind() == :small_integer)
    == (x.bottom() == 1 and Int.min_value() <= x.top() <= Int.max_value())
}

// So it doesn't matter how an exact value was reached.
pub proof fn equal_values_are_equal(a: Number, b: Number) {
  require a.is_exact(), b.is_exact()
  claim (a == b) == (a.top() * b.bottom() == b.top() * a.bottom())

  if a.top() * b.bottom() == b.top() * a.bottom() {
    divisors.lowest_terms_are_unique(a.top(), a.bottom(), b.top(), b.bottom())
  }

  if a.form is :long(m) and b.form is :long(n) { m.equals_by_value(n) }
  if a.form is :fraction(m) and b.form is :fraction(n) {
    m.numerator.equals_by_value(n.numerator)
    m.denominator.equals_by_value(n.denominator)
  }
}

// `compare` is a total order, over exact and approximate numbers together.
pub proof fn compare_is_total_order(a: Number, b: Number, c: Number) {
  claim if a.compare(a) returns order { order == 0 }
  claim if a.compare(b) returns forward and b.compare(a) returns backward {
    -1 <= forward <= 1 and backward == -forward
  }

  claim if a.compare(b) returns first
      and b.compare(c) returns second
      and a.compare(c) returns across {
    if first <= 0 and second <= 0 { across == min(first, second) }
  }

  if a.printed_value(system.no_limit) returns some(x)
      and b.printed_value(system.no_limit) returns some(y)
      and c.printed_value(system.no_limit) returns some(z) {
    fractions_are_ordered(x.top(), x.bottom(), y.top(), y.bottom(), z.top(), z.bottom())
  }

  if a.is_exact() and b.is_exact() and c.is_exact() {
    fractions_are_ordered(a.top(), a.bottom(), b.top(), b.bottom(), c.top(), c.bottom())
  }
}

proof fn fractions_are_ordered(a: Int, b: Int, c: Int, d: Int, e: Int, f: Int) {
  require b > 0, d > 0, f > 0
  claim if a * d <= c * b and c * f <= e * d {
    a * f <= e * b and (a * f == e * b) == (a * d == c * b and c * f == e * d)
  }

  // The whole gap is the sum of the two smaller ones.
  prove (e * b - a * f) * d == (c * b - a * d) * f + (e * d - c * f) * b
}

// Swapping the two numbers changes neither the value nor the reasons of `smaller` or `larger`.
pub proof fn swapping_changes_nothing(a: Number, b: Number) {
  claim if a.smaller(b) returns forward and b.smaller(a) returns backward { forward == backward }
  claim if a.larger(b) returns forward and b.larger(a) returns backward { forward == backward }

  if a.is_exact() and b.is_exact() { equal_values_are_equal(a, b) }
}

// Clamping a result again, to the same bounds, changes nothing. The second call can't fail, since
// `clamp` claims that only the bounds decide that.
pub proof fn clamping_again_changes_nothing(x: Number, lowest: Number, highest: Number) {
  claim if x.clamp(lowest, highest) returns once and once.clamp(lowest, highest) returns again {
    again == once
  }

  if x.clamp(lowest, highest) returns once and once.clamp(lowest, highest) returns again {
    if once.form is :approximate(first, _) and again.form is :approximate(second, _) {
      clamp_keeps_to_bounds(x, lowest, highest, again)
      clamp_keeps_to_bounds(once, lowest, highest, once)
      prove first.compare(second) == 0
      prove every reason: Reason { once.has_reason(reason) == again.has_reason(reason) }
    }
  }
}

// `smaller` and `larger` go no further inward than they must. No float that's on the right side of
// both numbers is closer than an approximate result.
pub proof fn no_float_is_closer(a: Number, b: Number, rival: Number) {
  require not (a.is_exact() and b.is_exact()), not rival.is_exact()
  claim if a.smaller(b) returns found and rival.compare(a) <= 0 and rival.compare(b) <= 0 {
    rival.rank() <= found.rank()
  }

  claim if a.larger(b) returns found and rival.compare(a) >= 0 and rival.compare(b) >= 0 {
    rival.rank() >= found.rank()
  }

  if a.smaller(b) returns found {
    reasons_are_ignored(rival, approximate(a.nearest_float(), found.losses()), a, b)
    reasons_are_ignored(rival, approximate(b.nearest_float(), found.losses()), a, b)
  }

  if a.larger(b) returns found {
    reasons_are_ignored(rival, approximate(a.nearest_float(), found.losses()), a, b)
    reasons_are_ignored(rival, approximate(b.nearest_float(), found.losses()), a, b)
  }
}

// An exact result is within its bounds. So is an approximate one if any float is, and then no such
// float is closer to the one that's nearest to x.
pub proof fn clamp_keeps_to_bounds(x: Number, lowest: Number, highest: Number, rival: Number) {
  require not rival.is_exact()
  claim if x.clamp(lowest, highest) returns found {
    if found.is_exact() {
      found.compare(lowest) >= 0 and found.compare(highest) <= 0
    } else if rival.compare(lowest) >= 0 and rival.compare(highest) <= 0 {
      found.compare(lowest) >= 0
        and found.compare(highest) <= 0
        and absolute(found.rank() - x.rank()) <= absolute(rival.rank() - x.rank())
    }
  }

  // The rival is the float nearest to the pick, or one of its neighbors, or further off.
  if x.clamp(lowest, highest) returns found and not found.is_exact() {
    compare_is_total_order(lowest, highest, x)
    compare_is_total_order(highest, lowest, x)
    pick = if x.compare(lowest) < 0 { lowest } else if x.compare(highest) > 0 { highest } else { x }
    prove pick.compare(lowest) >= 0 and pick.compare(highest) <= 0
    prove pick.rank() == min(max(x.rank(), lowest.rank()), highest.rank())
    value = pick.nearest_float()
    nearest = approximate(value, found.losses())
    reasons_are_ignored(rival, nearest, lowest, highest)
    if pick.is_exact() {
      reasons_are_ignored(rival, approximate(value.neighbor(:up), found.losses()), lowest, highest)
      reasons_are_ignored(
        rival,
        approximate(value.neighbor(:down), found.losses()),
        lowest,
        highest,
      )
    } else {
      reasons_are_ignored(pick, nearest, lowest, highest)
    }

    if rival.compare(lowest) >= 0 and rival.compare(highest) <= 0 {
      prove lowest.rank() <= rival.rank() <= highest.rank()
      prove min(pick.rank(), rival.rank()) <= found.rank() <= max(pick.rank(), rival.rank())
    }
  }
}

// Two floats with the same value compare alike with each bound, whatever their reasons are.
proof fn reasons_are_ignored(a: Number, b: Number, lowest: Number, highest: Number) {
  require not a.is_exact(), not b.is_exact()
  claim if a.rank() == b.rank() {
    a.compare(lowest) == b.compare(lowest) and a.compare(highest) == b.compare(highest)
  }

  if a.form is :approximate(first, _) and b.form is :approximate(second, _) {
    prove (first.compare(second) == 0) == (a.rank() == b.rank())
  }
}

// Whether this to the power `degree` is x. Both are exact.
pub spec fn Number.is_root_of(self, x: Number, degree: Int) -> Bool {
  (top, bottom) = (power(@top(), absolute(degree)), power(@bottom(), absolute(degree)))
  if degree > 0 {
    top * x.bottom() == x.top() * bottom
  } else {
    bottom * x.bottom() == x.top() * top
  }
}

// A root that says it's exact gives back the number, so there's no exact square root of 2.
pub proof fn exact_root_is_true(x: Number, degree: Int, max_bits: MaxBits) {
  require Int.min_value() <= degree <= Int.max_value()
  claim if x.root(degree, max_bits) returns found and found.is_exact() {
    x.is_exact() and found.is_root_of(x, degree) and sign_of(found.top()) == sign_of(x.top())
  }

  if x.root(degree, max_bits) returns found and found.is_exact() {
    power_laws.zero_and_one_are_fixed(absolute(degree))
    power_laws.sign_of_power(found.top(), absolute(degree))
  }
}

// A root that is itself a fraction comes out exact within the size limit, and is never called
// irrational.
pub proof fn fraction_root_is_exact(x: Number, root: Number, degree: Int, max_bits: MaxBits) {
  require x.is_exact(), root.is_exact(), Int.min_value() <= degree <= Int.max_value(), degree != 0
  require root.is_root_of(x, degree), root.top() >= 0 or degree % 2 != 0
  claim if x.root(degree, max_bits) returns found {
    found.is_outcome(root.top(), root.bottom(), max_bits)
  }

  if x.root(degree, max_bits) returns found {
    outcome_has_the_root(found, x, root, degree, max_bits)
  }
}

proof fn outcome_has_the_root(found: Number, x: Number, root: Number, degree: Int, max_bits: Int) {
  require x.is_exact(), root.is_exact(), degree != 0, found.is_root_outcome(x, degree, max_bits)
  require root.is_root_of(x, degree), root.top() >= 0 or degree % 2 != 0
  claim found.is_outcome(root.top(), root.bottom(), max_bits)

  form_is_simplest(x)
  form_is_simplest(root)

  // For a negative degree, it's the reciprocal that has x as its power.
  count = absolute(degree)
  power_laws.zero_and_one_are_fixed(count)
  size = absolute(root.top())
  parts = if degree > 0 {
    Parts { top: size, bottom: root.bottom() }
  } else {
    Parts { top: root.bottom(), bottom: size }
  }

  power_laws.sign_of_power(root.top(), count)
  big.power_is_nonnegative(size, count)
  prove parts.bottom > 0
  prove power(parts.top, count) * x.bottom() == absolute(x.top()) * power(parts.bottom, count)
  prove (root.top() < 0) == (x.top() < 0)
  divisors.signs_and_order_are_ignored(size, root.bottom())
  divisors.signs_and_order_are_ignored(x.top(), x.bottom())
  power_laws.powers_keep_lowest_terms(parts.top, parts.bottom, count)
  divisors.lowest_terms_are_unique(absolute(x.top()), x.bottom(), absolute(x.top()), x.bottom())
  divisors.lowest_terms_are_unique(
    absolute(x.top()),
    x.bottom(),
    power(parts.top, count),
    power(parts.bottom, count),
  )
  prove parts.is_root_of(absolute(x.top()), x.bottom(), count)
  prove root.top() == (if x.top() < 0 { -1 } else { 1 }) * size
}

// If a power has an answer, its sign is right for every whole number n that could have been rounded
// to give the exponent.
pub proof fn sign_is_never_guessed(base: Number, exponent: Number, n: Int, max_bits: MaxBits) {
  require not exponent.is_exact(), exponent.is_nearest_to(n, 1)
  claim if base.pow(exponent, max_bits) returns found {
    if base.sign() < 0 and n % 2 != 0 { found.sign() <= 0 } else { found.sign() >= 0 }
  }

  if exponent.form is :approximate(value, _) { float.short_integer_stays_odd(value, n) }
}

// No size limit is too low for an Int, or for a fraction of two.
proof fn ints_are_within_limit(n: Int, d: Int) {
  require absolute(n) <= 1 << 63, 0 < d <= 1 << 63

  spec divisor = common_divisor(n, d)
  claim fraction_bits(n / divisor, d / divisor) <= 64
  claim divisor > 0 and (n / divisor) * d == n * (d / divisor)
  claim if d == 1 { divisor == 1 }

  divisors.parts_are_coprime(n, d)
  big.bit_size_at_most(absolute(n / common_divisor(n, d)), 64)
  big.bit_size_at_most(d / common_divisor(n, d), 64)
}

// Putting each side of a "/" in lowest terms first doesn't change the quotient.
proof fn reduced_sides_keep_quotient(
  written: WrittenNumber,
  numerator: Number,
  divisor: Number,
  max_bits: Int,
) {
  spec above = written.above
  spec below = written.below

  require numerator.is_exact(), numerator.is_reduced_outcome(above.top(), above.bottom(), max_bits)
  require divisor.is_exact(), divisor.is_reduced_outcome(below.top(), below.bottom(), max_bits)

  spec n = numerator.top() * divisor.bottom() * (if divisor.top() < 0 { -1 } else { 1 })
  spec d = numerator.bottom() * absolute(divisor.top())
  claim (below.digits == 0) == (d == 0)
  claim if d != 0 {
    common_divisor(written.top(), written.bottom()) > 0
      and written.top() / common_divisor(written.top(), written.bottom())
        == n / common_divisor(n, d)
      and written.bottom() / common_divisor(written.top(), written.bottom())
        == d / common_divisor(n, d)
  }

  divisors.parts_are_coprime(above.top(), above.bottom())
  divisors.parts_are_coprime(below.top(), below.bottom())
  (g, h) =
    (common_divisor(above.top(), above.bottom()), common_divisor(below.top(), below.bottom()))
  prove above.top() == g * numerator.top() and above.bottom() == g * numerator.bottom()
  prove below.top() == h * divisor.top() and below.bottom() == h * divisor.bottom()
  prove (below.digits < 0) == (divisor.top() < 0) and (below.digits == 0) == (divisor.top() == 0)
  if divisor.top() != 0 {
    prove written.top() == g * h * n and written.bottom() == g * h * d
    decimal_laws.equal_fractions_reduce_alike(n, d, written.top(), written.bottom())
  }
}
