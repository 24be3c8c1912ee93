// Floors and caps. Each call picks one of its operands, in `compare`'s order. If any of them is
// approximate then so is the result, since that one's error may have decided the pick.

part of number

// Returns the lower of the two values. If either is approximate, it's the nearest float to that.
pub fn Number.smaller(self, other: Number) -> Number {
  claim never panics except ["deep recursion", scientific.shown]
  claim result.compare(self) <= 0 and result.compare(other) <= 0
  claim if @is_exact() and other.is_exact() {
    result == if other.is_below(self) { other } else { self }
  } else {
    result.inherits(self, other)
  }

  picked(if @compare(other) <= 0 { self } else { other }, @losses().union(other.losses()))
}

// Returns the higher of the two values. If either is approximate, it's the nearest float to that.
pub fn Number.larger(self, other: Number) -> Number {
  claim never panics except ["deep recursion", scientific.shown]
  claim result.compare(self) >= 0 and result.compare(other) >= 0
  claim if @is_exact() and other.is_exact() {
    result == if @is_below(other) { other } else { self }
  } else {
    result.inherits(self, other)
  }

  picked(if @compare(other) >= 0 { self } else { other }, @losses().union(other.losses()))
}

// Returns the bound that this is beyond, or else its own value. If any of the three is approximate,
// it's the nearest float to that. Fails if `lowest` is above `highest`.
pub fn Number.clamp(self, lowest: Number, highest: Number) -> Number fails Problem {
  claim never panics except ["deep recursion", scientific.shown]
  claim if lowest.compare(highest) > 0 { fails :crossed_bounds } else { succeeds }
  claim if succeeds {
    if @is_exact() and lowest.is_exact() and highest.is_exact() {
      result
        == if @is_below(lowest) { lowest } else if highest.is_below(self) { highest } else { self }
    } else {
      not result.is_exact()
        and (result.rank() == min(max(@rank(), lowest.rank()), highest.rank())
          or (result.compare(lowest) >= 0 and result.compare(highest) <= 0))
        and every reason: Reason {
          result.has_reason(reason)
            == (@has_reason(reason) or lowest.has_reason(reason) or highest.has_reason(reason))
        }
    }
  }

  if lowest.compare(highest) > 0 { fail :crossed_bounds }

  losses = @losses().union(lowest.losses()).union(highest.losses())
  if @compare(lowest) < 0 { return picked(lowest, losses) }
  picked(if @compare(highest) > 0 { highest } else { self }, losses)
}

// The result of picking x from among operands that have these losses between them.
fn picked(take x: Number, losses: Losses) -> Number {
  if losses == Losses {} { x } else { approximate(x.nearest_float(), losses) }
}
