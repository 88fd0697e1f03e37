// What a user says about a path, and the reasons that it can be refused.

// Over n ticks, a channel moves by drift * n on average, with a standard deviation of
// volatility * sqrt(n).
pub data Channel { drift: F64 = 0.0, volatility: F64 = 1.0 }

// The path has a value at every tick from start to end, including both.
pub data Settings { seed: u64, start: Int = 0, end: Int, channels: List<Channel> = [Channel {}] }

// A case that holds one Int holds a channel's position.
pub type SetupError =
  | backward_span
  | no_channels
  | bad_drift(Int)
  | bad_volatility(Int)
  | too_large(Int)

pub SetupError is Shown {
  fn text(self) -> Text {
    match self {
      :backward_span => "the span ends before it starts"
      :no_channels => "a path needs at least one channel"
      :bad_drift(channel) => "channel {channel}'s drift isn't a finite number"
      :bad_volatility(channel) => "channel {channel}'s volatility is negative or isn't finite"
      :too_large(channel) => "channel {channel}'s values would come too close to overflowing"
    }
  }
}

// Refuses the mistakes that show without working anything out.
pub fn Settings.validate(self) fails SetupError {
  if @end < @start { fail :backward_span }
  if @channels.is_empty() { fail :no_channels }
  for position, channel in @channels {
    if not channel.drift.is_finite() { fail :bad_drift(position) }
    if not (0.0 <= channel.volatility < F64.infinity()) { fail :bad_volatility(position) }
  }
}
