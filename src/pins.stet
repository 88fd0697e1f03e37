// Finds conflicts among pins, and turns pins into constraints on the factors.
import math { dot }
import ./bridge { Motion, distance }
import ./factors { Constraint }
import ./gaussian { add_scaled }
import ./setup { Pin, Settings, SetupError, max_magnitude }

// A channel is determined if other pins leave less than this share of its standard deviation. That
// much can be left by rounding in the loadings.
const negligible_deviation = 1e-9

// A pin on a determined channel may miss by this share of the numbers that determine it, so that
// rounding alone doesn't get it refused.
const relative_tolerance = 1e-12

// Rounding in the loadings can change how closely one channel follows another by this much.
const weight_tolerance = 1e-14

// Each channel's average course before any later pin is considered: its starting value plus drift.
pub data Trend { start: Int, origins: List<F64>, drifts: List<F64> }
  where origins.size == drifts.size

// A channel starts at zero unless it's pinned at the first tick.
pub fn Trend.new(settings: Settings) -> Trend {
  proved require settings.is_in_range()

  claim result.start == settings.start and result.origins.size == settings.channels.size

  var origins = List.filled(settings.channels.size, 0.0)
  for pin in settings.pins {
    if pin.tick == settings.start { origins[pin.channel] = pin.value }
  }

  Trend { start: settings.start, origins, drifts: settings.channels.map(channel => channel.drift) }
}

pub fn Trend.elapsed(self, tick: Int) -> F64 {
  proved require @start <= tick

  F64(distance(@start, tick))
}

pub fn Trend.value(self, tick: Int, channel: Size) -> F64 {
  require channel < @origins.size
  proved require @start <= tick

  @origins[channel] + @drifts[channel] * @elapsed(tick)
}

pub spec fn agree(pins: [Pin]) -> Bool {
  every a in pins {
    every b in pins {
      if a.tick == b.tick and a.channel == b.channel { a.value == b.value }
    }
  }
}

// Refuses two pins that give one channel different values at one tick.
pub fn check_agreement(pins: [Pin]) fails SetupError {
  proved require every pin in pins { pin.value.is_finite() }

  claim succeeds == agree(pins)

  var seen = Map<(Int, Int), Pin>()
  for done, pin in pins {
    invariant every place, kept in seen {
      place == (kept.tick, kept.channel) and any other in pins { identical(other, kept) }
    }

    invariant every other in pins[..done] {
      seen.get((other.tick, other.channel)) is some(kept) and kept.value == other.value
    }

    if seen.get((pin.tick, pin.channel)) is some(earlier) and earlier.value != pin.value {
      fail :conflicting_pins(earlier, pin)
    }

    seen[(pin.tick, pin.channel)] = pin
  }
}

// Returns orthogonal constraints for the pins of one tick after the start, by the Gram-Schmidt
// process. A channel that has no volatility, or that moves in lockstep with the channels already
// pinned, adds no constraint, and its pin is refused if it's anywhere else.
//
// Pins at different ticks never conflict, since the factors can go anywhere within one tick.
pub fn constraints(pins: [Pin], trend: Trend, motion: Motion) -> List<Constraint> fails SetupError {
  require trend.origins.size == motion.volatilities.size
  proved require every pin in pins {
    trend.start <= pin.tick and 0 <= pin.channel < trend.origins.size
  }

  claim if succeeds {
    result.all(constraint => constraint.direction.size == trend.origins.size)
  }

  claim never fails :conflicting_pins(_, _)

  var found = List<Constraint>(), demands = List<Demand>()
  for pin in pins {
    volatility = motion.volatilities[pin.channel]
    if volatility == 0.0 {
      offset = pin.value - trend.value(pin.tick, pin.channel)
      if offset.abs() > tolerance(pin, trend, volatility) { fail :unreachable_pin(pin) }
      continue
    }

    var direction = copy motion.loadings[pin.channel], demand = Demand.of(pin, trend, volatility)
    if not (demand.offset.abs() + demand.tolerance <= max_magnitude) {
      fail :too_large(pin.channel)
    }

    for i, earlier in found {
      overlap = dot(direction, earlier.direction)
      add_scaled(edit direction, earlier.direction, -overlap)
      demand = demand.less(demands[i], overlap)
    }

    deviation = dot(direction, direction).sqrt()
    if deviation > negligible_deviation {
      found.push(Constraint {
        direction: direction.map(x => x / deviation),
        value: demand.offset / deviation,
      })

      demands.push(demand.divided_by(deviation))
    } else if not demand.is_negligible() {
      fail :unreachable_pin(pin)
    }
  }

  found
}

// How far the factors have to move to meet a pin, in units of its channel's volatility.
type Demand {
  // The distance from the channel's trend, and how much of that could be rounding.
  offset: F64,
  tolerance: F64,
  // The offset is the rise from the starting value, less the drift so far. These are kept apart
  // too, since a long drift would round away the difference between two pins.
  rise: F64,
  drift: F64,
  rise_tolerance: F64,
}

fn Demand.of(pin: Pin, trend: Trend, volatility: F64) -> Demand {
  require 0 <= pin.channel < trend.origins.size
  proved require trend.start <= pin.tick

  (origin, elapsed) = (trend.origins[pin.channel], trend.elapsed(pin.tick))
  magnitude = pin.value.abs() + origin.abs() + volatility * elapsed.sqrt()
  Demand {
    offset: (pin.value - trend.value(pin.tick, pin.channel)) / volatility,
    tolerance: tolerance(pin, trend, volatility) / volatility,
    rise: (pin.value - origin) / volatility,
    drift: trend.drifts[pin.channel] * elapsed / volatility,
    rise_tolerance: relative_tolerance * magnitude / volatility,
  }
}

// Returns what's still to be met, if this channel follows another's demand with this weight.
fn Demand.less(self, other: Demand, weight: F64) -> Demand {
  // A weight that should be zero is often a speck of rounding, so all of a tiny one is in doubt.
  doubt = min(2.0 * weight.abs(), weight_tolerance)
  Demand {
    offset: @offset - weight * other.offset,
    tolerance: @tolerance + weight.abs() * other.tolerance + doubt * other.offset.abs(),
    rise: @rise - weight * other.rise,
    drift: @drift - weight * other.drift,
    rise_tolerance: @rise_tolerance
      + weight.abs() * other.rise_tolerance
      + doubt * other.rise.abs(),
  }
}

fn Demand.divided_by(self, deviation: F64) -> Demand {
  Demand {
    offset: @offset / deviation,
    tolerance: @tolerance / deviation,
    rise: @rise / deviation,
    drift: @drift / deviation,
    rise_tolerance: @rise_tolerance / deviation,
  }
}

// Says whether rounding could explain the whole demand. Drift that has cancelled out explains
// nothing, so the rise must also be within reach of the drift that's left. That's doubled to leave
// room for its own rounding. If it has overflowed, the offset alone decides.
fn Demand.is_negligible(self) -> Bool {
  not (@offset.abs() > @tolerance or @rise.abs() > @rise_tolerance + 2.0 * @drift.abs())
}

// Returns how far rounding could move a pin from the value that it was meant to have.
fn tolerance(pin: Pin, trend: Trend, volatility: F64) -> F64 {
  require 0 <= pin.channel < trend.origins.size
  proved require trend.start <= pin.tick

  elapsed = trend.elapsed(pin.tick)
  movement = trend.drifts[pin.channel].abs() * elapsed + volatility * elapsed.sqrt()
  relative_tolerance * (pin.value.abs() + trend.origins[pin.channel].abs() + movement)
}
