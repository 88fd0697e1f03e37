// What a user says about a path, and the reasons that it can be refused.

// Over n ticks, a channel moves by drift * n on average, with a standard deviation of
// volatility * sqrt(n).
pub data Channel { drift: F64 = 0.0, volatility: F64 = 1.0 }

// The path has a value at every tick from start to end, including both.
pub data Settings {
  seed: u64,
  start: Int = 0,
  end: Int,
  channels: List<Channel> = [Channel {}],
  // This has a row and a column for each channel. Without it, the channels are independent.
  correlation: List<List<F64>>? = none,
}

// Each Int is a channel's position.
pub type SetupError =
  | backward_span
  | no_channels
  | bad_drift(Int)
  | bad_volatility(Int)
  | correlation_shape
  | bad_correlation(Int, Int)
  | impossible_correlations
  | too_large(Int)

pub SetupError is Shown {
  fn text(self) -> Text {
    match self {
      :backward_span => "the span ends before it starts"
      :no_channels => "a path needs at least one channel"
      :bad_drift(channel) => "channel {channel}'s drift isn't a finite number"
      :bad_volatility(channel) => "channel {channel}'s volatility is negative or isn't finite"
      :correlation_shape => "the correlation matrix needs a row and a column for each channel"
      :bad_correlation(row, column) =>
        "correlation [{row}][{column}] must be from -1 to 1, symmetric, and 1 on the diagonal"
      :impossible_correlations => "the correlation matrix isn't positive semidefinite"
      :too_large(channel) => "channel {channel}'s values would come too close to overflowing"
    }
  }
}

// Refuses the mistakes that show without working anything out.
pub fn Settings.validate(self) fails SetupError {
  if @end < @start { fail :backward_span }
  if @channels.is_empty() { fail :no_channels }
  for position, channel in @channels {
    if not channel.drift.is_finite() { fail :bad_drift(position) }
    if not (0.0 <= channel.volatility < F64.infinity()) { fail :bad_volatility(position) }
  }
}
