// Refuses the pins that can be seen to be impossible one or two at a time. These checks go by the
// user's own numbers, so rounding in the loadings doesn't blur them, and they can be proved.
import ./correlation { is_square }
import ./demand { Demand, Target, pull_apart }
import ./harm
import ./pins { Trend }
import ./setup { Pin, Settings, SetupError, max_magnitude }

// Refuses a pin that takes a channel with no volatility off its line, or that's so many
// volatilities from its channel's trend that the factors would overflow.
pub fn check_each(settings: Settings, trend: Trend) fails SetupError {
  proved require settings.is_in_range() and trend.is_of(settings)

  claim succeeds == are_each_in_reach(settings, trend)
  claim if settings.is_ordinary() { succeeds }
  claim never fails :conflicting_pins(_, _)

  for pin in settings.pins {
    if pin.tick == settings.start { continue }
    target = trend.target(pin)
    prove settings.starts_at(pin.channel, target.origin)
    prove if settings.is_ordinary() { Demand.of(target).is_within(max_magnitude) } by {
      harm.moderate_pin_is_in_reach(target)
    }

    if target.volatility == 0.0 {
      if target.is_off_line() { fail :unreachable_pin(pin) }
    } else if not Demand.of(target).is_within(max_magnitude) {
      fail :too_large(pin.channel)
    }
  }
}

pub spec fn are_each_in_reach(settings: Settings, trend: Trend) -> Bool {
  require settings.is_in_range() and trend.is_of(settings)

  every pin in settings.pins {
    pin.tick == settings.start or is_within_reach(trend.target(pin))
  }
}

spec fn is_within_reach(target: Target) -> Bool {
  if target.volatility == 0.0 {
    not target.is_off_line()
  } else {
    Demand.of(target).is_within(max_magnitude)
  }
}

// Refuses two pins that pull apart channels whose correlation is exactly 1 or -1.
pub fn check_lockstep(settings: Settings, trend: Trend) fails SetupError {
  proved require settings.is_in_range() and trend.is_of(settings) and pins.agree(settings.pins)
  proved require if settings.correlation is some(rows) { is_square(rows, settings.channels.size) }

  claim if succeeds { are_in_step(settings, trend) }
  claim if settings.is_ordinary() { succeeds }
  claim never fails :conflicting_pins(_, _)

  matrix = settings.correlation else return
  if not has_lockstep(matrix) { return }

  var values = Map<(Int, Int), F64>()
  for done, pin in settings.pins {
    invariant every earlier in settings.pins[..done] {
      values.get((earlier.tick, earlier.channel)) is some(value) and value == earlier.value
    }

    invariant every place, _ in values {
      any earlier in settings.pins { place == (earlier.tick, earlier.channel) }
    }

    values[(pin.tick, pin.channel)] = pin.value
  }

  for follower in settings.pins {
    if follower.tick == settings.start { continue }
    for channel in 0..follower.channel {
      invariant every leader in settings.pins {
        if leader.channel < channel { keep_step(leader, follower, settings, trend) }
      }

      sign = matrix[follower.channel][channel]
      if sign.abs() != 1.0 { continue }
      value = values.get((follower.tick, channel)) else continue
      pinned = Pin { tick: follower.tick, channel, value }
      if pull_apart(trend.target(pinned), trend.target(follower), sign) {
        fail :unreachable_pin(follower)
      }
    }
  }
}

// Says whether any entry below the diagonal is 1 or -1.
fn has_lockstep(matrix: [List<F64>]) -> Bool {
  proved require is_square(matrix, matrix.size)

  claim result or every row in 0..matrix.size {
    every column in 0..row { matrix[row][column].abs() != 1.0 }
  }

  for row, entries in matrix {
    if entries[..row].any(entry => entry.abs() == 1.0) { return true }
  }

  false
}

pub spec fn are_in_step(settings: Settings, trend: Trend) -> Bool {
  require settings.is_in_range() and trend.is_of(settings)

  every follower in settings.pins {
    every leader in settings.pins { keep_step(leader, follower, settings, trend) }
  }
}

spec fn keep_step(leader: Pin, follower: Pin, settings: Settings, trend: Trend) -> Bool {
  require trend.start <= follower.tick
    and 0 <= leader.channel
    and follower.channel < trend.origins.size

  if follower.tick == settings.start { return true }
  if leader.tick != follower.tick or leader.channel >= follower.channel { return true }
  sign = settings.correlation_of(follower.channel, leader.channel) else return true
  sign.abs() != 1.0 or not pull_apart(trend.target(leader), trend.target(follower), sign)
}
