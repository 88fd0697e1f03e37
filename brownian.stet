// A Brownian path that gives the same answers whichever ticks are queried, in whatever order.
//
//     path = RandomPath.new(Settings { seed: 7, end: 1_000_000 })
//     step = path.increment(0, 1000)
//     first_half = path.increment(0, 500)  // This is part of the same motion.

pub module

import ./src/anchors
import ./src/bridge { Motion, Point }
import ./src/correlation
import ./src/setup

pub type Channel = setup.Channel
pub type Pin = setup.Pin
pub type Settings = setup.Settings
pub type SetupError = setup.SetupError

pub type QueryError = outside_span(Int) | no_such_channel(Int)

pub QueryError is Shown {
  fn text(self) -> Text {
    match self {
      :outside_span(tick) => "tick {tick} is outside the path's span"
      :no_such_channel(channel) => "the path has no channel {channel}"
    }
  }
}

pub type RandomPath {
  pub readonly start: Int,
  pub readonly end: Int,
  motion: Motion,
  anchors: List<Point>,
}

pub fn RandomPath.new(settings: Settings) -> RandomPath fails SetupError {
  settings.validate()
  motion = Motion {
    seed: settings.seed,
    volatilities: settings.channels.map(channel => channel.volatility),
    loadings: correlation.loadings(settings.correlation, settings.channels.size),
  }

  RandomPath {
    start: settings.start,
    end: settings.end,
    anchors: anchors.draw(settings, motion),
    motion,
  }
}

pub fn RandomPath.channel_count(self) -> Size { @motion.volatilities.size }

// Returns every channel's value at a tick.
pub fn RandomPath.values(self, tick: Int) -> List<F64> fails QueryError {
  if not (@start <= tick <= @end) { fail :outside_span(tick) }

  next = @anchors.partition_point(anchor => anchor.tick < tick)
  if @anchors[next].tick == tick { return @anchors[next].values }

  var left = @anchors[next - 1], right = @anchors[next]
  loop {
    point = @motion.split(left, right)
    if point.tick == tick { return point.values }
    if tick < point.tick { right = point } else { left = point }
  }
}

// Returns one channel's value at a tick.
pub fn RandomPath.value(self, tick: Int, channel: Int = 0) -> F64 fails QueryError {
  if not (0 <= channel < @channel_count()) { fail :no_such_channel(channel) }
  @values(tick)[channel]
}

// Returns each channel's value at `to`, less its value at `from`. Either tick may be the earlier.
pub fn RandomPath.increments(self, from: Int, to: Int) -> List<F64> fails QueryError {
  before = @values(from)
  after = @values(to)
  List.filled_by(before.size, channel => after[channel] - before[channel])
}

// Returns one channel's value at `to`, less its value at `from`.
pub fn RandomPath.increment(self, from: Int, to: Int, channel: Int = 0) -> F64 fails QueryError {
  before = @value(from, channel)
  @value(to, channel) - before
}
