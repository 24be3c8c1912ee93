// Floors and caps. Each call picks one of its operands, in `compare`'s order. If any of them is
// approximate then so is the result, since that one's error may have decided the pick. It's the
// float nearest to the pick, or the next one inward if that one compares as outside.

part of number

// Returns the lower of the two values. If either is approximate, it's the highest float that isn't
// above either, as `no_float_is_closer` promises.
pub fn Number.smaller(self, other: Number) -> Number {
  claim never panics except ["deep recursion", scientific.printed_decimal]
  claim result.compare(self) <= 0 and result.compare(other) <= 0
  claim if @is_exact() and other.is_exact() {
    result == if other.is_below(self) { other } else { self }
  } else {
    result.inherits(self, other)
  }

  pick = if @compare(other) <= 0 { self } else { other }
  losses = @losses().union(other.losses())
  if losses == Losses {} { pick } else { Bounds { highest: pick }.float_for(pick, losses) }
}

// Returns the higher of the two values. If either is approximate, it's the lowest float that isn't
// below either, as `no_float_is_closer` promises.
pub fn Number.larger(self, other: Number) -> Number {
  claim never panics except ["deep recursion", scientific.printed_decimal]
  claim result.compare(self) >= 0 and result.compare(other) >= 0
  claim if @is_exact() and other.is_exact() {
    result == if @is_below(other) { other } else { self }
  } else {
    result.inherits(self, other)
  }

  pick = if @compare(other) >= 0 { self } else { other }
  losses = @losses().union(other.losses())
  if losses == Losses {} { pick } else { Bounds { lowest: pick }.float_for(pick, losses) }
}

// Returns the bound that this is beyond, or else its own value. If any of the three is approximate,
// it's the float nearest to that, or the next one inward if only that one is within the bounds.
// Fails if `lowest` is above `highest`.
pub fn Number.clamp(self, lowest: Number, highest: Number) -> Number fails Problem {
  claim never panics except ["deep recursion", scientific.printed_decimal]
  claim if lowest.compare(highest) > 0 { fails :crossed_bounds } else { succeeds }
  claim if succeeds {
    if @is_exact() and lowest.is_exact() and highest.is_exact() {
      result
        == if @is_below(lowest) { lowest } else if highest.is_below(self) { highest } else { self }
    } else {
      not result.is_exact() and every reason: Reason {
        result.has_reason(reason)
          == (@has_reason(reason) or lowest.has_reason(reason) or highest.has_reason(reason))
      }
    }
  }

  // A float is the one nearest to the pick, or a neighbor of that one that's within the bounds.
  // `clamp_keeps_to_bounds` says which: it's inside if any float is, and none inside is closer.
  spec nearest = min(max(@rank(), lowest.rank()), highest.rank())
  claim if succeeds and not result.is_exact() and result.rank() != nearest {
    float.is_neighbor_of(result.rank(), nearest)
      and result.compare(lowest) >= 0
      and result.compare(highest) <= 0
  }

  if lowest.compare(highest) > 0 { fail :crossed_bounds }

  pick = if @compare(lowest) < 0 { lowest } else if @compare(highest) > 0 { highest } else { self }
  losses = @losses().union(lowest.losses()).union(highest.losses())
  if losses == Losses {} { pick } else { Bounds { lowest, highest }.float_for(pick, losses) }
}

// What a result mustn't pass. `smaller` and `larger` have only one bound, which is their pick.
data Bounds { lowest: read Number? = none, highest: read Number? = none }

// The float nearest to the pick, or the next one inward if only that one is within the bounds.
fn Bounds.float_for(self, pick: Number, losses: Losses) -> Number {
  proved require losses != Losses {}

  value = pick.nearest_float()
  nearest = approximate(value, losses)
  if not pick.is_exact() { return nearest }

  // A step that passes the other bound shows that there's no float between the two.
  if @is_too_low(nearest) {
    next = approximate(value.neighbor(:up), losses)
    if not @is_too_high(next) { return next }
  } else if @is_too_high(nearest) {
    next = approximate(value.neighbor(:down), losses)
    if not @is_too_low(next) { return next }
  }

  nearest
}

fn Bounds.is_too_low(self, x: Number) -> Bool { @lowest is some(bound) and x.compare(bound) < 0 }

fn Bounds.is_too_high(self, x: Number) -> Bool { @highest is some(bound) and x.compare(bound) > 0 }
