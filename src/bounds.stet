// Floors and caps. Each call picks one of its operands, in `compare`'s order. If any of them is
// approximate then so is the result, since that one's error may have decided the pick.

part of number

// Returns the lower of the two values. If either is approximate, it's the nearest float to that.
pub fn Number.smaller(self, other: Number) -> Number {
  picked(if @compare(other) <= 0 { self } else { other }, @losses().union(other.losses()))
}

// Returns the higher of the two values. If either is approximate, it's the nearest float to that.
pub fn Number.larger(self, other: Number) -> Number {
  picked(if @compare(other) >= 0 { self } else { other }, @losses().union(other.losses()))
}

// The result of picking x from among operands that have these losses between them.
fn picked(take x: Number, losses: Losses) -> Number {
  if losses == Losses {} { x } else { approximate(x.nearest_float(), losses) }
}
