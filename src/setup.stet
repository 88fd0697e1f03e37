// What a user says about a path, and the reasons that it can be refused.
import ./point { distance }

// An F64 reaches 1.8e308. The rest is room for the path to wander between its anchors and past its
// end, which is at most a few dozen times this, and for the difference of two values.
pub const max_magnitude = 1e300

// Over n ticks, a channel moves by drift * n on average, with a standard deviation of
// volatility * sqrt(n).
pub data Channel { drift: F64 = 0.0, volatility: F64 = 1.0 }

// A value that one channel must have at one tick.
pub data Pin { tick: Int, channel: Int = 0, value: F64 }

// The path has a value at every tick from start to end, including both.
pub data Settings {
  seed: u64,
  start: Int = 0,
  end: Int,
  channels: List<Channel> = [Channel {}],
  // This has a row and a column for each channel. Without it, the channels are independent.
  correlation: List<List<F64>>? = none,
  // These may be in any order. A channel starts at zero unless it's pinned at the start.
  pins: List<Pin> = [],
  // This carries the path on past its end, up to the largest tick, and changes nothing before that.
  runs_on: Bool = false,
}

// Each Int is a channel's position.
pub type SetupError =
  | backward_span
  | no_channels
  | bad_drift(Int)
  | bad_volatility(Int)
  | correlation_shape
  | bad_correlation(Int, Int)
  | impossible_correlations
  | pin_outside_span(Pin)
  | pin_on_missing_channel(Pin)
  | bad_pin_value(Pin)
  | conflicting_pins(Pin, Pin)
  | unreachable_pin(Pin)
  | too_large(Int)

pub SetupError is Shown {
  fn text(self) -> Text {
    match self {
      :backward_span => "the span ends before it starts"
      :no_channels => "a path needs at least one channel"
      :bad_drift(channel) => "channel {channel}'s drift isn't a finite number"
      :bad_volatility(channel) => "channel {channel}'s volatility is negative or isn't finite"
      :correlation_shape => "the correlation matrix needs a row and a column for each channel"
      :bad_correlation(row, column) =>
        "correlation [{row}][{column}] must be from -1 to 1, symmetric, and 1 on the diagonal"
      :impossible_correlations => "the correlation matrix isn't positive semidefinite"
      :pin_outside_span(pin) => "{describe(pin)} is outside the span"
      :pin_on_missing_channel(pin) => "{describe(pin)} names a channel that the path doesn't have"
      :bad_pin_value(pin) => "{describe(pin)} isn't a finite number"
      :conflicting_pins(first, second) => "{describe(first)} conflicts with one to {second.value}"
      :unreachable_pin(pin) =>
        "{describe(pin)} conflicts with the value that the drift and the other pins force there"
      :too_large(channel) => "channel {channel}'s values would come too close to overflowing"
    }
  }
}

fn describe(pin: Pin) -> Text {
  "the pin of channel {pin.channel} to {pin.value} at tick {pin.tick}"
}

// Returns the last tick that a query may name.
pub fn Settings.last_tick(self) -> Int {
  if @runs_on { Int.max_value() } else { @end }
}

// Refuses the mistakes that show without working anything out.
pub fn Settings.validate(self) fails SetupError {
  claim if succeeds { @is_in_range() and @has_sound_channels() }
  claim if @is_ordinary() { succeeds }
  claim never fails :conflicting_pins(_, _)

  if @end < @start { fail :backward_span }
  if @channels.is_empty() { fail :no_channels }
  length = F64(distance(@start, @last_tick()))
  for position, channel in @channels {
    if not channel.drift.is_finite() { fail :bad_drift(position) }
    if not (0.0 <= channel.volatility < F64.infinity()) { fail :bad_volatility(position) }
    if channel.movement(length) > max_magnitude { fail :too_large(position) }
  }

  for pin in @pins {
    if not (@start <= pin.tick <= @end) { fail :pin_outside_span(pin) }
    if not (0 <= pin.channel < @channels.size) { fail :pin_on_missing_channel(pin) }
    if not pin.value.is_finite() { fail :bad_pin_value(pin) }
    if pin.value.abs() > max_magnitude { fail :too_large(pin.channel) }
  }
}

// Returns the drift over this many ticks, plus one standard deviation.
fn Channel.movement(self, length: F64) -> F64 {
  claim if @drift.abs() <= 1e20 and 0.0 <= @volatility <= 1e20 and 0.0 <= length <= 2e19 {
    result <= 1e45
  }

  @drift.abs() * length + @volatility * length.sqrt()
}

pub spec fn Settings.is_in_range(self) -> Bool {
  @start <= @end and @channels.size >= 1 and every pin in @pins {
    @start <= pin.tick <= @end and 0 <= pin.channel < @channels.size and pin.value.is_finite()
  }
}

pub spec fn Settings.has_sound_channels(self) -> Bool {
  every channel in @channels {
    channel.drift.is_finite() and channel.volatility.is_finite() and channel.volatility >= 0.0
  }
}

// The numbers are moderate, and no pin after the start is on a channel that something else could
// force. The limits are only there because the prover needs ranges.
pub spec fn Settings.is_ordinary(self) -> Bool {
  @is_in_range()
    and @has_float_distances()
    and @channels.all(channel => channel.drift.abs() <= 1e20 and 0.0 <= channel.volatility <= 1e20)
    and @pins.all(pin => pin.value.abs() <= 1e20)
    and every pin in @pins {
      pin.tick == @start or (@channels[pin.channel].volatility >= 1e-15 and @is_free(pin))
    }
}

// This is true of any settings, but the prover can't follow the conversion of a u64 to a float.
pub spec fn Settings.has_float_distances(self) -> Bool {
  require @is_in_range()

  0.0 <= F64(distance(@start, @last_tick())) <= 2e19 and every pin in @pins {
    pin.tick == @start or 1.0 <= F64(distance(@start, pin.tick)) <= 2e19
  }
}

// The channels are independent, or no other one is pinned at this tick.
pub spec fn Settings.is_free(self, pin: Pin) -> Bool {
  @correlation is none
    or every other in @pins { other.tick != pin.tick or other.channel == pin.channel }
}

// A channel starts at the value of its pin at the first tick, or else at zero.
pub spec fn Settings.starts_at(self, channel: Int, origin: F64) -> Bool {
  if any pin in @pins { pin.tick == @start and pin.channel == channel } {
    any pin in @pins {
      pin.tick == @start and pin.channel == channel and pin.value == origin
    }
  } else {
    origin == 0.0
  }
}

pub spec fn Settings.correlation_of(self, row: Int, column: Int) -> F64? {
  (try (try @correlation).get(row)).get(column)
}
