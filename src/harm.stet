// Pins that no path could meet, described apart from the code that refuses them. Each miss is twice
// what NOTES.md allows for rounding.
import ./demand { Demand, Measure, Target, lockstep_doubt, pull_apart }

// The prover only follows floats that have a range.
pub spec fn is_moderate(pin: Target) -> Bool {
  pin.value.abs() <= 1e20
    and pin.origin.abs() <= 1e20
    and pin.drift.abs() <= 1e20
    and (pin.volatility == 0.0 or 1e-15 <= pin.volatility <= 1e20)
    and 1.0 <= pin.elapsed <= 2e19
}

// The channel has no volatility, and its drift doesn't take it to the pin.
pub spec fn leaves_line(pin: Target) -> Bool {
  moved = pin.drift * pin.elapsed
  limit = 2e-12 * (pin.value.abs() + pin.origin.abs() + moved.abs()) + 1e-30
  is_moderate(pin) and pin.volatility == 0.0 and (pin.value - pin.origin - moved).abs() > limit
}

// Two channels have a correlation of 1 or -1, and their pins need different random motions.
pub spec fn break_step(a: Target, b: Target, sign: F64) -> Bool {
  is_moderate(a)
    and is_moderate(b)
    and a.volatility > 0.0
    and b.volatility > 0.0
    and sign.abs() == 1.0
    and (motions_differ(a, b, sign) or rises_differ(a, b, sign))
}

spec fn motions_differ(a: Target, b: Target, sign: F64) -> Bool {
  (motion(b) - sign * motion(a)).abs() > 2e-12 * (scale_with_drift(a) + scale_with_drift(b))
}

// If the drifts cancel, they're no excuse, however far they've gone.
spec fn rises_differ(a: Target, b: Target, sign: F64) -> Bool {
  drifted(b) == sign * drifted(a)
    and (rise(b) - sign * rise(a)).abs() > 2e-12 * (scale(a) + scale(b))
}

// These are all measured in volatilities.
spec fn motion(pin: Target) -> F64 {
  (pin.value - (pin.origin + pin.drift * pin.elapsed)) / pin.volatility
}

spec fn rise(pin: Target) -> F64 { (pin.value - pin.origin) / pin.volatility }
spec fn drifted(pin: Target) -> F64 { pin.drift * pin.elapsed / pin.volatility }

spec fn scale(pin: Target) -> F64 {
  (pin.value.abs() + pin.origin.abs()) / pin.volatility + pin.elapsed.sqrt()
}

spec fn scale_with_drift(pin: Target) -> F64 {
  (pin.value.abs() + pin.origin.abs() + pin.drift.abs() * pin.elapsed) / pin.volatility
    + pin.elapsed.sqrt()
}

// The definitions do cover real conflicts, including one that was once accepted.
pub proof fn examples_are_covered() {
  spec far = Target {
    value: 0.0,
    origin: 0.0,
    drift: 1.0,
    volatility: 1.0,
    elapsed: 1125899906842624.0,
  }

  claim break_step(far, Target { ..far, value: 100.0 }, 1.0)
  claim leaves_line(Target { ..far, volatility: 0.0 })
}

pub proof fn leaving_is_noticed(pin: Target) {
  require leaves_line(pin)

  claim pin.is_off_line()

  spec moved = pin.drift * pin.elapsed
  prove 1.0 <= pin.elapsed.sqrt() <= 5e9
  prove pin.volatility * pin.elapsed.sqrt() == 0.0
  prove moved.abs() <= 3e39
  prove pin.drift.abs() * pin.elapsed <= 1.01 * moved.abs() + 1e-40 by { cases pin.drift >= 0.0 }
  prove pin.tolerance() <= 1.1e-12 * (pin.value.abs() + pin.origin.abs() + moved.abs()) + 1e-40
  prove pin.offset().abs() >= 1.9e-12 * (pin.value.abs() + pin.origin.abs() + moved.abs()) + 1e-31
}

pub proof fn breaking_is_noticed(a: Target, b: Target, sign: F64) {
  require break_step(a, b, sign)

  claim pull_apart(a, b, sign)

  demand_is_in_scale(a)
  demand_is_in_scale(b)
  spec (one, other) = (Demand.of(a), Demand.of(b))
  spec left = other.less(one, sign).allowing_for(one, sign, lockstep_doubt)
  tolerances_add(one.offset, other.offset, sign, scale_with_drift(a), scale_with_drift(b))
  tolerances_add(one.rise, other.rise, sign, scale(a), scale(b))
  prove left.offset.tolerance <= 2e-12 * (scale_with_drift(a) + scale_with_drift(b))
  prove 0.0 <= left.rise.tolerance <= 2e-12 * (scale(a) + scale(b))
  prove if motions_differ(a, b, sign) { left.offset.amount.abs() > left.offset.tolerance }
  prove if rises_differ(a, b, sign) { left.drift == 0.0 }
  prove if rises_differ(a, b, sign) {
    left.rise.amount.abs() > left.rise.tolerance + 2.0 * left.drift.abs()
  }
}

pub proof fn moderate_pin_is_in_reach(pin: Target) {
  require is_moderate(pin) and pin.volatility > 0.0

  claim Demand.of(pin).is_within(1e300)

  // Both parts of the demand are limited by the pin's scale, which is far below 1e300.
  demand_is_in_scale(pin)
  spec demand = Demand.of(pin)
  sum_is_small(demand.offset, scale_with_drift(pin))
}

proof fn sum_is_small(measure: Measure, size: F64) {
  require is_in_scale(measure, size)

  claim measure.amount.abs() + measure.tolerance <= 1e56
}

proof fn demand_is_in_scale(pin: Target) {
  require is_moderate(pin) and pin.volatility > 0.0

  spec demand = Demand.of(pin)

  claim is_in_scale(demand.offset, scale_with_drift(pin))
  claim is_in_scale(demand.rise, scale(pin))
  claim demand.drift.abs() <= 1e55
}

spec fn is_in_scale(measure: Measure, size: F64) -> Bool {
  1.0 <= size <= 1e55
    and measure.amount.abs() <= 1.01 * size
    and 0.0 <= measure.tolerance <= 1.01e-12 * size
}

proof fn tolerances_add(one: Measure, other: Measure, sign: F64, size: F64, other_size: F64) {
  require sign.abs() == 1.0
  require is_in_scale(one, size)
  require 1.0 <= other_size <= 1e55 and 0.0 <= other.tolerance <= 1.01e-12 * other_size

  claim 0.0
    <= other.tolerance + sign.abs() * one.tolerance + lockstep_doubt * one.amount.abs()
    <= 2e-12 * (size + other_size)
}
