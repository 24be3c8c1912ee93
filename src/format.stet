// How a field shows and rounds its numbers. `Format.read` is in reading.stet.

part of number

pub type DecimalMark = marks.DecimalMark
pub type GroupMark = marks.GroupMark

// In a scientific format, places count the digits after the decimal mark.
pub type Precision = places(Int) | significant_digits(Int)

// The most places, or significant digits, that a format can have.
pub const max_precision = 1000

// An approximate figure is written out in full from 10^-21 up to 10^21, not counting the latter.
const full_text_reach = 21

// Why there's no such format.
pub table FormatProblem | message: Str {
  bad_precision         | "a format has 0 to 1,000 places, or 1 to 1,000 significant digits"
  same_marks            | "the group mark must differ from the decimal mark"
}

FormatProblem is Shown {
  fn text(self) -> Text { @message }
}

pub type Format {
  pub readonly precision: Precision,
  pub readonly rounding: Round,
  pub readonly decimal_mark: DecimalMark,
  pub readonly group_mark: GroupMark?,
  pub readonly is_percent: Bool,
  pub readonly is_scientific: Bool,
} where precision.is_allowed() and marks.are_distinct(decimal_mark, group_mark)

Format is Equal

// For money, that might be `Format(:places(2), group_mark: :comma)`.
pub fn Format.new(
  precision: Precision,
  rounding: Round = :half_up,
  decimal_mark: DecimalMark = :point,
  group_mark: GroupMark? = none,
  is_percent: Bool = false,
  is_scientific: Bool = false,
) -> Format fails FormatProblem {
  claim never panics
  claim succeeds
    == (match precision {
      :places(count) => 0 <= count <= 1000
      :significant_digits(count) => 1 <= count <= 1000
    }
      and not (decimal_mark == :point and group_mark == :point)
      and not (decimal_mark == :comma and group_mark == :comma))

  if not precision.is_allowed() { fail :bad_precision }
  if not marks.are_distinct(decimal_mark, group_mark) { fail :same_marks }
  Format { precision, rounding, decimal_mark, group_mark, is_percent, is_scientific }
}

// Writes x, rounded once. The text starts with ~ unless it's the whole truth about x.
pub fn Format.show(self, x: Number) -> Text {
  claim never panics except ["deep recursion", scientific.printed_decimal]
  spec true_result = @rounding_of(x)
  claim result.starts_with("~") != x.has_value(true_result.top(), true_result.bottom())
  claim result.trim() == result and as_seen(result) == result
  claim written_in_field(result, @marks()) is some(written)
    and written.is_float == result.starts_with("~")
    and if x.is_exact() { written.is_just(true_result) }

  decimal = @rounded(x)
  is_whole_truth = x.exact_value() is some(value) and decimal.equals(value)
  figure = decimal.shifted(Integer.from_int(if @is_percent { 2 } else { 0 }))
  bare = @figure_text(figure, x.is_exact())
  text = "{if is_whole_truth { "" } else { "~" }}{bare}{if @is_percent { "%" } else { "" }}"
  proof spelling_laws.field_text_spells(
    text,
    @marks(),
    bare,
    decimal.written(),
    not is_whole_truth,
    @is_percent,
  )
  text
}

// Returns the value that this format shows for x. An exact number stays exact within the size
// limit, and an approximate one keeps its reasons and becomes the nearest float.
pub fn Format.round(self, x: Number, max_bits: MaxBits = default_max_bits) -> Number fails Problem {
  claim never panics except ["deep recursion", scientific.printed_decimal]
  spec true_result = @rounding_of(x)
  claim if x.is_exact() {
    if succeeds {
      result.is_reduced_outcome(true_result.top(), true_result.bottom(), max_bits)
    } else {
      true_result.bits() > max_bits
    }
  } else if succeeds {
    result.inherits(x, x)
  } else {
    absolute(x.magnitude()) >= 1 << 46
  }

  claim if succeeds
      and x.is_exact()
      and float.is_in_f64_range(true_result.top(), true_result.bottom()) {
    result.is_nearest_to(true_result.top(), true_result.bottom())
  }

  claim if fails { fails :too_large }

  decimal = @rounded(x)
  if x.is_exact() { return from_scientific(decimal, max_bits) }
  approximate(decimal.to_float(), x.losses())
}

// Rounds once, from the true value or the decimal that a float prints as. Percent moves where that
// happens, but the result isn't multiplied by 100.
fn Format.rounded(self, x: Number) -> Scientific {
  claim if x.is_exact() {
    result.written() == @rounding_of(x) and absolute(result.exponent.value()) <= 1 << 49
  }

  claim if not x.is_exact() {
    absolute(result.exponent.value()) <= absolute(x.magnitude()) / 3 + 2000
  }

  if x.exact_value() is some(value) {
    return match @kept_precision() {
      :places(count) => scientific.round_ratio(value, count, @rounding)
      :significant_digits(count) => scientific.round_to_digits(value, count, @rounding)
    }
  }

  // A float's exponent can be far too large to work out its value as a fraction.
  decimal = scientific.printed_decimal(x.nearest_float())
  proof digit_laws.short_integer_has_low_place(decimal.digits.value())
  match @kept_precision() {
    :places(count) => decimal.round(count, @rounding) else decimal
    :significant_digits(count) => scientific.round_to_digits(
      Ratio.from_integer(decimal.digits),
      count,
      @rounding,
    ).shifted(decimal.exponent)
  }
}

// How much of the number itself is kept, where `precision` is about the figure that's written.
fn Format.kept_precision(self) -> Precision {
  match @precision {
    :places(count) if @is_scientific => :significant_digits(count + 1)
    :places(count) if @is_percent => :places(count + 2)
    else => @precision
  }
}

fn Format.figure_text(self, figure: Scientific, is_exact: Bool) -> Text {
  proved require absolute(figure.exponent.value()) <= if is_exact { 1 << 50 } else { 1 << 60 }
  claim spelling_laws.spells(result, @marks(), figure.written())

  if @is_scientific {
    return figure.exponent_text(@precision.places_after(0), @marks())
  }

  // In full, a float could have more zeros than memory holds.
  place = figure.first_digit_place().to_int() else never
  if not is_exact and not -full_text_reach <= place < full_text_reach {
    return figure.exponent_text(0, @marks())
  }

  figure.full_text(@precision.places_after(place), @marks())
}

fn Format.marks(self) -> Marks { Marks { decimal: @decimal_mark, group: @group_mark } }

// How many digits follow the decimal mark, if the first significant one stands for 10^first_place.
fn Precision.places_after(self, first_place: Int) -> Size {
  proved require @is_allowed() and absolute(first_place) <= 1 << 51

  match self {
    :places(count) => count
    :significant_digits(count) => max(count - 1 - first_place, 0)
  }
}

fn Precision.is_allowed(self) -> Bool {
  match self {
    :places(count) => 0 <= count <= max_precision
    :significant_digits(count) => 1 <= count <= max_precision
  }
}
