// Measures pins against their channels' trends, and finds those that disagree.
import ./demand { Target }
import ./point { distance }
import ./setup { Channel, Pin, Settings, SetupError }

// Each channel's average course before any later pin is considered: its starting value plus drift.
pub data Trend { start: Int, origins: List<F64>, channels: List<Channel> }
  where origins.size == channels.size

// A channel starts at zero unless it's pinned at the first tick.
pub fn Trend.new(settings: Settings) -> Trend {
  proved require settings.is_in_range()

  claim result.start == settings.start and result.origins.size == settings.channels.size
  claim result.is_of(settings)

  var origins = List.filled(settings.channels.size, 0.0)
  for pin in settings.pins {
    if pin.tick == settings.start { origins[pin.channel] = pin.value }
  }

  Trend { start: settings.start, origins, channels: settings.channels }
}

pub spec fn Trend.is_of(self, settings: Settings) -> Bool {
  @start == settings.start
    and identical(@channels, settings.channels)
    and every channel, origin in @origins { settings.starts_at(channel, origin) }
}

pub fn Trend.elapsed(self, tick: Int) -> F64 {
  proved require @start <= tick

  F64(distance(@start, tick))
}

pub fn Trend.value(self, tick: Int, channel: Size) -> F64 {
  require channel < @origins.size
  proved require @start <= tick

  @origins[channel] + @channels[channel].drift * @elapsed(tick)
}

pub fn Trend.target(self, pin: Pin) -> Target {
  require 0 <= pin.channel < @origins.size
  proved require @start <= pin.tick

  channel = @channels[pin.channel]
  Target {
    // A repeated pin may be 0.0 in one place and -0.0 in another, and must get the same verdict.
    value: if pin.value == 0.0 { 0.0 } else { pin.value },
    origin: @origins[pin.channel],
    drift: channel.drift,
    volatility: channel.volatility,
    elapsed: @elapsed(pin.tick),
  }
}

pub spec fn agree(pins: [Pin]) -> Bool {
  every a in pins {
    every b in pins {
      if a.tick == b.tick and a.channel == b.channel { a.value == b.value }
    }
  }
}

// Refuses two pins that give one channel different values at one tick.
pub fn check_agreement(pins: [Pin]) fails SetupError {
  proved require every pin in pins { pin.value.is_finite() }

  claim succeeds == agree(pins)

  var seen = Map<(Int, Int), Pin>()
  for done, pin in pins {
    invariant every place, kept in seen {
      place == (kept.tick, kept.channel) and any other in pins { identical(other, kept) }
    }

    invariant every other in pins[..done] {
      seen.get((other.tick, other.channel)) is some(kept) and kept.value == other.value
    }

    if seen.get((pin.tick, pin.channel)) is some(earlier) and earlier.value != pin.value {
      fail :conflicting_pins(earlier, pin)
    }

    seen[(pin.tick, pin.channel)] = pin
  }
}
