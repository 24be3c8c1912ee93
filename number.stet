// One number type that moves among small integers, long integers, fractions and floats as needed,
// and always knows whether it is still exact.

pub module

must only panic explicitly
must terminate

part src/arithmetic
part src/bounds
part src/format
part src/number_laws
part src/powers
part src/promises
part src/reading
part src/rounding
part src/terms
part src/text

import big { Integer, power }
import system
import ./src/decimal_laws { rounded }
import ./src/digit_laws { to_digits, to_places }
import ./src/divisors { absolute, are_coprime, common_divisor, sign_of }
import ./src/float { Float }
import ./src/marks { Marks, default_marks }
import ./src/notation {
  Written, WrittenNumber, as_seen, written_in_field, written_number, written_text,
}
import ./src/power_laws { Parts }
import ./src/problem
import ./src/ratio { Ratio, fraction_bits, reduced_bits }
import ./src/scientific { Scientific }
import ./src/spelling_laws
import ./src/syntax
import ./src/whole
import ./src/wide { Operand }

pub type Problem = problem.Problem

// The size limit: the most bits that an exact result may have in its numerator, and in its
// denominator. Every Int fits under the lowest limit, and no memory holds a number at the highest.
pub type MaxBits = Int where 64 <= it <= 1 << 48

// About 19,700 digits. At this limit, no calculation takes more than some tens of milliseconds,
// unless its operands were made under a higher one.
pub const default_max_bits = 65_536

// The form that a number has. A small integer is one that fits in an Int.
pub type Kind = small_integer | long_integer | fraction | float

// Why exactness was given up.
pub type Reason = float_operand | irrational | size_limit

// == is true for two exact numbers with the same value, and for two approximate ones with the same
// value and reasons. To go by value alone, use `compare`.
pub type Number { form: Form }
  claim match @form {
    :small(_) => true
    :long(n) => n.value() < Int.min_value() or n.value() > Int.max_value()
    :fraction(value) => value.bottom() > 1
    :approximate(_, losses) => losses != Losses {}
  }

Number is Equal

type Form = small(Int) | long(Integer) | fraction(Ratio) | approximate(Float, Losses)

// A set of reasons.
data Losses { float_operand: Bool = false, irrational: Bool = false, size_limit: Bool = false }

pub fn Number.from_int(n: Int) -> Number {
  claim result.is_exactly(n, 1)

  Number { form: :small(n) }
}

pub fn Number.from_integer(take n: Integer, max_bits: MaxBits = default_max_bits) -> Number {
  claim never panics except ["deep recursion"]
  claim result.is_outcome((old n).value(), 1, max_bits)
  claim result.is_nearest_to((old n).value(), 1)

  limited(Ratio.from_integer(n), max_bits)
}

// For a fraction of long integers, divide one by the other.
pub fn Number.fraction(numerator: Int, denominator: Int) -> Number fails Problem {
  claim never panics except ["deep recursion"]
  claim if denominator == 0 { fails :division_by_zero } else { succeeds }
  claim if succeeds {
    result.is_exact() and result.top() * denominator == numerator * result.bottom()
  }

  proof if denominator > 0 { ints_are_within_limit(numerator, denominator) }
  proof if denominator < 0 { ints_are_within_limit(-numerator, -denominator) }
  Number.from_int(numerator).div(Number.from_int(denominator))
}

// The result is approximate even if x is whole, since nothing says that x wasn't rounded.
pub fn Number.from_float(x: F64) -> Number fails Problem {
  claim never panics
  claim if x.is_finite() { succeeds and result.has_only(:float_operand) } else { fails :not_finite }

  approximate(float.scaled(x, 0), Losses { float_operand: true })
}

pub fn Number.is_exact(self) -> Bool { @form is not :approximate(_, _) }

pub fn Number.kind(self) -> Kind {
  match @form {
    :small(_) => :small_integer
    :long(_) => :long_integer
    :fraction(_) => :fraction
    :approximate(_, _) => :float
  }
}

// Each reason that applied to this number or to any that went into it, in Reason's order. An exact
// number has none.
pub fn Number.reasons(self) -> List<Reason> {
  claim never panics
  claim every reason: Reason { result.has(reason) == @has_reason(reason) }
  claim result.is_empty() == @is_exact()

  losses = @losses()
  Reason.all.filter(reason => losses.has(reason))
}

// Returns -1, 0 or 1.
pub fn Number.sign(self) -> Int {
  claim never panics
  claim if @is_exact() {
    result == if @top() < 0 { -1 } else if @top() == 0 { 0 } else { 1 }
  } else {
    result == sign_of(@rank())
  }

  match @form {
    :small(n) => n.sign()
    :long(n) => n.sign()
    :fraction(value) => value.numerator.sign()
    :approximate(value, _) => value.sign()
  }
}

// Returns -1, 0 or 1, as this is less than, equal to or greater than the other. A float counts as
// the decimal that it prints as, so ~0.1 is level with 1/10. This is a total order.
pub fn Number.compare(self, other: Number) -> Int {
  claim never panics except ["deep recursion", scientific.printed_decimal]
  spec difference = @top() * other.bottom() - other.top() * @bottom()
  claim if @is_exact() and other.is_exact() {
    result == if difference < 0 { -1 } else if difference == 0 { 0 } else { 1 }
  }

  // Every number goes by its nearest float first, and then by the value that it prints as.
  claim if @rank() != other.rank() {
    result == if @rank() < other.rank() { -1 } else { 1 }
  } else if @is_exact() != other.is_exact() {
    @printed_value(system.no_limit) is some(a)
      and other.printed_value(system.no_limit) is some(b)
      and result == sign_of(a.top() * b.bottom() - b.top() * a.bottom())
  } else if not @is_exact() {
    result == 0
  }

  proof if @is_exact() and other.is_exact() {
    float.ranks_keep_order(@top(), @bottom(), other.top(), other.bottom())
    float.ranks_keep_order(other.top(), other.bottom(), @top(), @bottom())
  }

  if @form is :small(a) and other.form is :small(b) {
    return if a < b { -1 } else if a == b { 0 } else { 1 }
  }

  if @exact_value() is some(a) and other.exact_value() is some(b) { return a.compare(b) }

  // Rounding to a float can make a tie, but never reverses an order.
  order = @nearest_float().compare(other.nearest_float())
  if order != 0 or not (@is_exact() or other.is_exact()) { return order }

  // The float is about as long as the exact number.
  a = @printed_value(system.no_limit) else never
  b = other.printed_value(system.no_limit) else never
  a.compare(b)
}

// Takes an approximate number to be exactly the decimal that it prints as, so ~0.1 gives 1/10. This
// is the only way back to exactness. Returns none if the result would be past the size limit.
pub fn Number.assume_exact(self, max_bits: MaxBits = default_max_bits) -> Number? {
  claim never panics except ["deep recursion", scientific.printed_decimal]
  claim if @is_exact() {
    (result is not none) == (fraction_bits(@top(), @bottom()) <= max_bits)
      and if result is some(same) { same.is_exactly(@top(), @bottom()) }
  }

  claim if @form is :approximate(value, _) and scientific.printed_decimal(value) returns decimal {
    (result is not none) == (reduced_bits(decimal.top(), decimal.bottom()) <= max_bits)
      and if result is some(exact) { exact.has_value(decimal.top(), decimal.bottom()) }
  }

  simplest(try @printed_value(max_bits))
}

// Returns none unless this is an exact integer that fits.
pub fn Number.to_int(self) -> Int? {
  claim never panics
  claim (result is not none) == (@kind() == :small_integer)
  claim if result is some(n) { @is_exactly(n, 1) }

  if @form is :small(n) { n } else { none }
}

// Returns the numerator and the positive denominator, in lowest terms, or none if this is
// approximate.
pub fn Number.to_fraction(self) -> (Integer, Integer)? {
  claim never panics
  claim (result is not none) == @is_exact()
  claim if result is some((top, bottom)) { @is_exactly(top.value(), bottom.value()) }

  value = try @exact_value()
  (value.numerator, value.denominator)
}

// Returns the nearest F64, or none if that would be infinite.
pub fn Number.to_float(self) -> F64? {
  claim never panics except ["deep recursion"]

  if @form is :approximate(value, _) { return value.to_f64() }
  value = try @exact_value()
  value.numerator.divide_to_float(value.denominator)
}

fn Number.exact_value(self) -> Ratio? {
  claim (result is not none) == @is_exact()
  claim if result is some(value) { @is_exactly(value.top(), value.bottom()) }

  match @form {
    :small(n) => Ratio.from_int(n)
    :long(n) => Ratio.from_integer(n)
    :fraction(value) => value
    :approximate(_, _) => none
  }
}

// The value that this prints as, unless it's longer than `max_bits`.
fn Number.printed_value(self, max_bits: Size) -> Ratio? {
  proved require max_bits >= 1
  claim if max_bits == system.no_limit and (@is_exact() or not @is_extreme()) { result is not none }

  claim if @is_exact() and result is some(value) { @is_exactly(value.top(), value.bottom()) }

  if @form is :approximate(value, _) {
    decimal = scientific.printed_decimal(value)
    proof decimal_laws.near_exponent_is_short(decimal.digits.value(), decimal.exponent.value(), 80)
    return decimal.to_ratio(max_bits)
  }

  value = try @exact_value()
  if value.bits() <= max_bits { value } else { none }
}

fn Number.nearest_float(self) -> Float {
  claim result.rank() == @rank() and result.is_zero() == (@sign() == 0)
  claim if @is_exact() { absolute(result.exponent) <= (1 << 54) + float.precision }

  match @form {
    :small(n) => float.from_int(n)
    :long(n) => float.nearest(n, Integer.from_int(1))
    :fraction(value) => float.nearest(value.numerator, value.denominator)
    :approximate(value, _) => value
  }
}

fn Number.losses(self) -> Losses {
  if @form is :approximate(_, losses) { losses } else { Losses {} }
}

fn Losses.has(self, reason: Reason) -> Bool {
  match reason {
    :float_operand => @float_operand
    :irrational => @irrational
    :size_limit => @size_limit
  }
}

fn Losses.union(self, other: Losses) -> Losses {
  Losses {
    float_operand: @float_operand or other.float_operand,
    irrational: @irrational or other.irrational,
    size_limit: @size_limit or other.size_limit,
  }
}

fn approximate(value: Float, losses: Losses) -> Number {
  proved require losses != Losses {}

  Number { form: :approximate(value, losses) }
}

// An exact value, in the simplest form that holds it.
fn simplest(take value: Ratio) -> Number {
  claim result.is_exactly((old value).top(), (old value).bottom())

  if not value.is_whole() { return Number { form: :fraction(value) } }
  Number {
    form: if value.numerator.to_int() is some(n) { :small(n) } else { :long(value.numerator) },
  }
}

// An exact value if it's within the size limit, and otherwise the nearest float.
fn limited(take value: Ratio, max_bits: MaxBits) -> Number {
  claim result.is_outcome((old value).top(), (old value).bottom(), max_bits)
  claim result.is_nearest_to((old value).top(), (old value).bottom())

  if value.bits() <= max_bits { return simplest(value) }
  approximate(float.nearest(value.numerator, value.denominator), Losses { size_limit: true })
}

// The same for a decimal, which can be too large even for a float.
fn from_scientific(decimal: Scientific, max_bits: MaxBits) -> Number fails Problem {
  claim if succeeds {
    result.is_reduced_outcome(decimal.top(), decimal.bottom(), max_bits)
  } else {
    (fails :too_large) and reduced_bits(decimal.top(), decimal.bottom()) > max_bits
  }

  claim if float.is_in_f64_range(decimal.top(), decimal.bottom()) {
    succeeds and result.is_nearest_to(decimal.top(), decimal.bottom())
  }

  if decimal.to_ratio(max_bits) is some(value) {
    proof divisors.lowest_terms_are_unique(
      decimal.top(),
      decimal.bottom(),
      value.top(),
      value.bottom(),
    )
    return simplest(value)
  }

  approximate(decimal.to_float(), Losses { size_limit: true })
}
