// Measures how far a pin is from its channel's trend, and how much of that could be rounding.

// A pin on a determined channel may miss by this share of the numbers that determine it, so that
// rounding alone doesn't get it refused.
const relative_tolerance = 1e-12

// A correlation of exactly 1 or -1 isn't rounded, so one pin excuses only this much more of itself
// in the other.
pub const lockstep_doubt = 1e-14

// A pin's value, with its channel's starting value and settings, and the ticks since the start.
pub data Target { value: F64, origin: F64, drift: F64, volatility: F64, elapsed: F64 }

// Says whether a channel that only drifts would miss the pin, by more than rounding explains.
pub fn Target.is_off_line(self) -> Bool { @offset().abs() > @tolerance() }

pub fn Target.offset(self) -> F64 { @value - (@origin + @drift * @elapsed) }
pub fn Target.deviation(self) -> F64 { @volatility * @elapsed.sqrt() }

// Returns how far rounding could move a pin from the value that it was meant to have.
pub fn Target.tolerance(self) -> F64 {
  movement = @drift.abs() * @elapsed + @deviation()
  relative_tolerance * (@value.abs() + @origin.abs() + movement)
}

// A distance, and how much of it could be rounding.
pub data Measure { amount: F64, tolerance: F64 }

fn Measure.less(self, other: Measure, weight: F64) -> Measure {
  Measure { ..self, amount: @amount - weight * other.amount }
}

fn Measure.allowing_for(self, other: Measure, share: F64, doubt: F64) -> Measure {
  tolerance = @tolerance + share.abs() * other.tolerance + doubt * other.amount.abs()
  Measure { ..self, tolerance }
}

fn Measure.widened(self, room: F64) -> Measure { Measure { ..self, tolerance: @tolerance + room } }

fn Measure.divided_by(self, deviation: F64) -> Measure {
  Measure { ..self, amount: @amount / deviation }
}

// How far the factors have to move to meet a pin, in units of its channel's volatility.
pub data Demand {
  // The distance from the channel's trend.
  offset: Measure,
  // The offset is the rise from the starting value, less the drift so far. These are kept apart
  // too, since a long drift would round away the difference between two pins.
  rise: Measure,
  drift: F64,
}

pub fn Demand.of(target: Target) -> Demand {
  volatility = target.volatility
  magnitude = target.value.abs() + target.origin.abs() + target.deviation()
  Demand {
    offset: Measure {
      amount: target.offset() / volatility,
      tolerance: target.tolerance() / volatility,
    },
    rise: Measure {
      amount: (target.value - target.origin) / volatility,
      tolerance: relative_tolerance * magnitude / volatility,
    },
    drift: target.drift * target.elapsed / volatility,
  }
}

pub fn Demand.is_within(self, limit: F64) -> Bool {
  @offset.amount.abs() + @offset.tolerance <= limit
}

// Returns what's still to be met, if this channel follows another's demand with this weight.
pub fn Demand.less(self, other: Demand, weight: F64) -> Demand {
  Demand {
    offset: @offset.less(other.offset, weight),
    rise: @rise.less(other.rise, weight),
    drift: @drift - weight * other.drift,
  }
}

// Adds the tolerances of a pin that forces this one with this share, and `doubt` of that pin's own
// demand.
pub fn Demand.allowing_for(self, other: Demand, share: F64, doubt: F64) -> Demand {
  Demand {
    ..self,
    offset: @offset.allowing_for(other.offset, share, doubt),
    rise: @rise.allowing_for(other.rise, share, doubt),
  }
}

// Adds this much to both tolerances.
pub fn Demand.widened(self, room: F64) -> Demand {
  Demand { ..self, offset: @offset.widened(room), rise: @rise.widened(room) }
}

// Scales the distances, and leaves the tolerances as they are.
pub fn Demand.divided_by(self, deviation: F64) -> Demand {
  Demand {
    offset: @offset.divided_by(deviation),
    rise: @rise.divided_by(deviation),
    drift: @drift / deviation,
  }
}

// Says whether rounding could explain the whole demand. Drift that has cancelled out explains
// nothing, so the rise must also be within reach of the drift that's left. That's doubled to leave
// room for its own rounding. If it has overflowed, the offset alone decides.
pub fn Demand.is_negligible(self) -> Bool {
  not (@offset.amount.abs() > @offset.tolerance
    or @rise.amount.abs() > @rise.tolerance + 2.0 * @drift.abs())
}

// Says whether two pins at one tick conflict, if their channels' correlation is `sign`, 1 or -1.
// A channel with no volatility follows no other.
pub fn pull_apart(leader: Target, follower: Target, sign: F64) -> Bool {
  if leader.volatility == 0.0 or follower.volatility == 0.0 { return false }
  lead = Demand.of(leader)
  not Demand.of(follower).less(lead, sign).allowing_for(lead, sign, lockstep_doubt).is_negligible()
}
