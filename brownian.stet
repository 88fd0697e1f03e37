// A Brownian path that gives the same answers whichever ticks are queried, in whatever order.
//
//     var path = RandomPath.new(Settings { seed: 7, end: 1_000_000 })
//     step = path.increment(0, 1000)
//     first_half = path.increment(0, 500)  // This is part of the same motion.

pub module

import ./src/crossing { Barrier }
import ./src/outline { Outline }
import ./src/setup
import ./src/tree { Tree }

pub type Channel = setup.Channel
pub type Pin = setup.Pin
pub type Settings = setup.Settings
pub type SetupError = setup.SetupError

pub type QueryError = outside_span(Int) | no_such_channel(Int) | nan_threshold

pub QueryError is Shown {
  fn text(self) -> Text {
    match self {
      :outside_span(tick) => "tick {tick} is outside the path's span"
      :no_such_channel(channel) => "the path has no channel {channel}"
      :nan_threshold => "the threshold isn't a number"
    }
  }
}

pub type RandomPath { pub readonly start: Int, pub readonly end: Int, tree: Tree }

// The cache holds at most `cache_size` points. It only affects speed, and 0 turns it off.
pub fn RandomPath.new(settings: Settings, cache_size: Size = 1024) -> RandomPath fails SetupError {
  RandomPath {
    start: settings.start,
    end: settings.end,
    tree: Tree.new(Outline.new(settings), cache_size),
  }
}

pub fn RandomPath.channel_count(self) -> Size { @tree.outline.motion.volatilities.size }

// Returns how many midpoints the queries so far have had to work out. Use it to tune `cache_size`.
pub fn RandomPath.splits(self) -> Int { @tree.splits }

// Empties the cache. No answer changes.
pub fn RandomPath.forget(edit self) { @tree.forget() }

// Returns every channel's value at a tick.
pub fn RandomPath.values(edit self, tick: Int) -> List<F64> fails QueryError {
  @check_tick(tick)
  @tree.find(tick).values
}

// Returns one channel's value at a tick.
pub fn RandomPath.value(edit self, tick: Int, channel: Int = 0) -> F64 fails QueryError {
  @check_channel(channel)
  @values(tick)[channel]
}

// Returns each channel's value at `to`, less its value at `from`. Either tick may be the earlier.
pub fn RandomPath.increments(edit self, from: Int, to: Int) -> List<F64> fails QueryError {
  before = @values(from)
  after = @values(to)
  List.filled_by(before.size, channel => after[channel] - before[channel])
}

// Returns one channel's value at `to`, less its value at `from`.
pub fn RandomPath.increment(edit self, from: Int, to: Int, channel: Int = 0) -> F64
    fails QueryError {
  before = @value(from, channel)
  @value(to, channel) - before
}

// Returns the chance that a channel touched the threshold, from above or below, at any moment from
// one tick to the other. It's conditioned on the values at those two ticks and at the pinned ticks
// between them, so ask about shorter intervals for a sharper answer. Either tick may be the
// earlier.
pub fn RandomPath.crossing_chance(
  edit self,
  from: Int,
  to: Int,
  threshold: F64,
  channel: Int = 0,
) -> F64 fails QueryError {
  @check_channel(channel)
  @check_tick(from)
  @check_tick(to)
  if threshold.is_nan() { fail :nan_threshold }

  first = @tree.find(min(from, to))
  last = @tree.find(max(from, to))
  barrier = Barrier { channel, threshold, volatility: @tree.outline.motion.volatilities[channel] }
  barrier.chance(first, last, @tree.outline.anchors)
}

fn RandomPath.check_tick(self, tick: Int) fails QueryError {
  if not (@start <= tick <= @end) { fail :outside_span(tick) }
}

fn RandomPath.check_channel(self, channel: Int) fails QueryError {
  if not (0 <= channel < @channel_count()) { fail :no_such_channel(channel) }
}
