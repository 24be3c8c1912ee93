// Floors and caps. Each call picks one of its operands, in `compare`'s order. If any of them is
// approximate then so is the result, since that one's error may have decided the pick. It's the
// float nearest to the pick, or the next one inward if that one compares as outside.

part of number

// Returns the lower of the two values. If either is approximate, it's the highest float that isn't
// above either.
pub fn Number.smaller(self, other: Number) -> Number {
  claim never panics except ["deep recursion", scientific.printed_decimal]
  claim result.compare(self) <= 0 and result.compare(other) <= 0
  claim if @is_exact() and other.is_exact() {
    result == if other.is_below(self) { other } else { self }
  } else {
    result.inherits(self, other)
  }

  picked(if @compare(other) <= 0 { self } else { other }, @losses().union(other.losses()), -1)
}

// Returns the higher of the two values. If either is approximate, it's the lowest float that isn't
// below either.
pub fn Number.larger(self, other: Number) -> Number {
  claim never panics except ["deep recursion", scientific.printed_decimal]
  claim result.compare(self) >= 0 and result.compare(other) >= 0
  claim if @is_exact() and other.is_exact() {
    result == if @is_below(other) { other } else { self }
  } else {
    result.inherits(self, other)
  }

  picked(if @compare(other) >= 0 { self } else { other }, @losses().union(other.losses()), 1)
}

// Returns the bound that this is beyond, or else its own value. If any of the three is approximate,
// it's the float nearest to that, or the next one inward if only that one is within the bounds.
// Fails if `lowest` is above `highest`.
pub fn Number.clamp(self, lowest: Number, highest: Number) -> Number fails Problem {
  claim never panics except ["deep recursion", scientific.printed_decimal]
  claim if lowest.compare(highest) > 0 { fails :crossed_bounds } else { succeeds }
  claim if succeeds {
    if @is_exact() and lowest.is_exact() and highest.is_exact() {
      result
        == if @is_below(lowest) { lowest } else if highest.is_below(self) { highest } else { self }
    } else {
      not result.is_exact()
        and (result.rank() == min(max(@rank(), lowest.rank()), highest.rank())
          or (result.compare(lowest) >= 0 and result.compare(highest) <= 0))
        and every reason: Reason {
          result.has_reason(reason)
            == (@has_reason(reason) or lowest.has_reason(reason) or highest.has_reason(reason))
        }
    }
  }

  if lowest.compare(highest) > 0 { fail :crossed_bounds }

  losses = @losses().union(lowest.losses()).union(highest.losses())
  pick = match @side_of(lowest, highest) {
    -1 => lowest
    1 => highest
    else => self
  }

  if losses == Losses {} { return pick }

  value = pick.nearest_float()
  nearest = approximate(value, losses)
  side = if pick.is_exact() { nearest.side_of(lowest, highest) } else { 0 }
  if side == 0 { return nearest }

  // If this one is outside too, there's no float between the bounds.
  inward = approximate(value.neighbor(-side), losses)
  if inward.side_of(lowest, highest) == 0 { inward } else { nearest }
}

// Returns -1, 0 or 1, as this is below, within or above the bounds.
fn Number.side_of(self, lowest: Number, highest: Number) -> Int {
  if @compare(lowest) < 0 { -1 } else if @compare(highest) > 0 { 1 } else { 0 }
}

// The result of picking x from among operands that have these losses between them. A float may
// differ from x only in the direction `inward`.
fn picked(take x: Number, losses: Losses, inward: float.Direction) -> Number {
  if losses == Losses {} { return x }

  value = x.nearest_float()
  nearest = approximate(value, losses)
  is_outside = x.is_exact() and nearest.compare(x) == -inward
  if is_outside { approximate(value.neighbor(inward), losses) } else { nearest }
}
