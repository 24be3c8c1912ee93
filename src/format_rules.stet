// The terms that Format's claims are written in. None of this is compiled.

part of number

// The exact number x, rounded as this format asks.
spec fn Format.rounding_of(self, x: Number) -> Written {
  (n, d) = (x.top(), x.bottom())
  match @precision {
    :significant_digits(count) => to_digits(n, d, count, @rounding)
    :places(count) => if @is_scientific {
      to_digits(n, d, 1 + count, @rounding)
    } else {
      to_places(n, d, if @is_percent { count + 2 } else { count }, @rounding)
    }
  }
}
