// A Brownian path that gives the same answers whichever ticks are queried, in whatever order.
//
//     var path = RandomPath.new(Settings { seed: 7, end: 1_000_000 })
//     step = path.increment(0, 1000)
//     first_half = path.increment(0, 500)  // This is part of the same motion.

pub module

// These cover every call, including `new` on any settings at all.
must not panic
must terminate

import ./src/anchors { check_drawn }
import ./src/bridge { Motion }
import ./src/ceiling
import ./src/correlation
import ./src/crossing { Barrier }
import ./src/extremes
import ./src/halving { halvings }
import ./src/hits
import ./src/outline { Outline }
import ./src/pins
import ./src/route { Route }
import ./src/setup
import ./src/tree { Tree, is_bounded }

pub type Channel = setup.Channel
pub type Extreme = extremes.Extreme
pub type Hit = hits.Hit
pub type Limit = hits.Limit
pub type Pin = setup.Pin
pub type Settings = setup.Settings
pub type SetupError = setup.SetupError
pub type Side = ceiling.Side

pub type QueryError = outside_span(Int) | no_such_channel(Int) | nan_threshold

pub QueryError is Shown {
  fn text(self) -> Text {
    match self {
      :outside_span(tick) => "tick {tick} is outside the path's span"
      :no_such_channel(channel) => "the path has no channel {channel}"
      :nan_threshold => "the threshold isn't a number"
    }
  }
}

pub type RandomPath { pub readonly start: Int, pub readonly end: Int, last_tick: Int, tree: Tree }
  where start == tree.outline.start()
    and end == tree.outline.end()
    and last_tick == tree.outline.last_tick()
  // No query changes the path, and nor does forgetting.
  claim every pub method { @is_same_path(old self) }

// The cache holds at most `cache_size` points. It only affects speed, and 0 turns it off.
pub fn RandomPath.new(settings: Settings, cache_size: Size = 1024) -> RandomPath fails SetupError {
  claim if succeeds { result.is_path_of(settings) }
  claim if succeeds {
    result.start == settings.start and result.end == settings.end
  }

  claim if succeeds {
    every tick: Int {
      result.covers(tick)
        == (settings.start <= tick <= if settings.runs_on { Int.max_value() } else { settings.end })
    }
  }

  claim if succeeds { result.channel_count() == settings.channels.size }
  claim if succeeds {
    every pin in settings.pins {
      result.start <= pin.tick <= result.end
        and result.is_given(pin.tick)
        and result.has_channel(pin.channel)
        and result.values_at(pin.tick)[pin.channel] == pin.value
    }
  }

  // A crossing chance that passes the end doesn't take it as given, unless it's pinned.
  claim if succeeds and result.covers(settings.end + 1) and result.is_given(settings.end) {
    settings.pins.any(pin => pin.tick == settings.end)
  }

  // Two pins that disagree are always refused, and no others are blamed for that.
  claim if not pins.agree(settings.pins) { fails }
  claim if fails :conflicting_pins(_, _) { not pins.agree(settings.pins) }

  claim if succeeds { settings.has_sound_channels() }

  // Ordinary settings are accepted, unless the matrix is refused or a drawn value is beyond 1e300.
  // That no value is drawn so large from them is only tested.
  claim if fails and settings.is_ordinary() and pins.agree(settings.pins) {
    check_drawn failed _ or (settings.correlation is not none and correlation.loadings failed _)
  }

  tree = Tree.new(Outline.new(settings), cache_size)
  RandomPath {
    start: tree.outline.start(),
    end: tree.outline.end(),
    last_tick: tree.outline.last_tick(),
    tree,
  }
}

pub fn RandomPath.channel_count(self) -> Size { @tree.outline.motion.volatilities.size }

// Returns how many midpoints the queries so far have had to work out. Use it to tune `cache_size`.
pub fn RandomPath.splits(self) -> Int { @tree.splits }

// Empties the cache. No answer changes.
pub fn RandomPath.forget(edit self) { @tree.forget() }

// Returns every channel's value at a tick.
pub fn RandomPath.values(edit self, tick: Int) -> List<F64> fails QueryError {
  claim succeeds == @covers(tick)
  claim if succeeds { identical(result, @values_at(tick)) }
  claim if succeeds { result.size == @channel_count() }
  claim @splits() - (old self).splits() <= @depth_at(tick)
  claim Motion.split.calls.size <= @depth_at(tick) and Outline.anchor.calls.size <= @depth() + 3

  @check_tick(tick)
  @tree.find(tick).values
}

// Returns one channel's value at a tick.
pub fn RandomPath.value(edit self, tick: Int, channel: Int = 0) -> F64 fails QueryError {
  claim succeeds == (@covers(tick) and @has_channel(channel))
  claim if succeeds { identical(result, @values_at(tick)[channel]) }
  claim @splits() - (old self).splits() <= @depth_at(tick)
  claim Motion.split.calls.size <= @depth_at(tick) and Outline.anchor.calls.size <= @depth() + 3

  @check_channel(channel)
  @values(tick)[channel]
}

// Returns each channel's value at `to`, less its value at `from`. Either tick may be the earlier.
pub fn RandomPath.increments(edit self, from: Int, to: Int) -> List<F64> fails QueryError {
  claim succeeds == (@covers(from) and @covers(to))
  claim if succeeds {
    result.size == @channel_count() and every channel, increment in result {
      identical(increment, @values_at(to)[channel] - @values_at(from)[channel])
    }
  }

  claim @splits() - (old self).splits() <= @depth_at(from) + @depth_at(to)
  claim Motion.split.calls.size <= @depth_at(from) + @depth_at(to)
    and Outline.anchor.calls.size <= 2 * @depth() + 6

  before = @values(from)
  after = @values(to)
  List.filled_by(before.size, channel => after[channel] - before[channel])
}

// Returns one channel's value at `to`, less its value at `from`.
pub fn RandomPath.increment(edit self, from: Int, to: Int, channel: Int = 0) -> F64
    fails QueryError {
  claim succeeds == (@covers(from) and @covers(to) and @has_channel(channel))
  claim if succeeds {
    identical(result, @values_at(to)[channel] - @values_at(from)[channel])
  }

  claim @splits() - (old self).splits() <= @depth_at(from) + @depth_at(to)
  claim Motion.split.calls.size <= @depth_at(from) + @depth_at(to)
    and Outline.anchor.calls.size <= 2 * @depth() + 6

  before = @value(from, channel)
  @value(to, channel) - before
}

// Returns the chance that a channel touched the threshold, from above or below, at any moment from
// one tick to the other. It's conditioned on the values at those two ticks and at the pinned ticks
// between them, so ask about shorter intervals for a sharper answer. Either tick may be the
// earlier.
pub fn RandomPath.crossing_chance(
  edit self,
  from: Int,
  to: Int,
  threshold: F64,
  channel: Int = 0,
) -> F64 fails QueryError {
  claim succeeds
    == (@covers(from) and @covers(to) and @has_channel(channel) and not threshold.is_nan())

  // It's never outside 0 to 1. That it's never a NaN either is only tested.
  claim if succeeds { not (result < 0.0 or result > 1.0) }
  tested claim if succeeds { 0.0 <= result <= 1.0 }

  // A crossing is certain if the path is known on both sides of the threshold, or on it.
  claim every low: Int {
    every high: Int {
      if succeeds
          and @is_known(low, from, to)
          and @is_known(high, from, to)
          and @values_at(low)[channel] <= threshold <= @values_at(high)[channel] {
        result == 1.0
      }
    }
  }

  claim @splits() - (old self).splits() <= @depth_at(from) + @depth_at(to)
  claim Motion.split.calls.size <= @depth_at(from) + @depth_at(to)
    and Outline.anchor.calls.size <= 4 * @depth() + 8

  @check_channel(channel)
  @check_tick(from)
  @check_tick(to)
  if threshold.is_nan() { fail :nan_threshold }

  first = @tree.find(min(from, to))
  last = @tree.find(max(from, to))
  barrier = Barrier { channel, threshold, volatility: @tree.outline.motion.volatilities[channel] }
  barrier.chance(first, @tree.outline.anchors_between(min(from, to), max(from, to)), last)
}

// Returns the first tick at which any of the limits is reached, going from `from` to `to` and
// including both, or none if there isn't one. It goes backward if `to` is the earlier. If several
// limits are reached at that tick, the earliest in the list wins.
pub fn RandomPath.first_hit(edit self, from: Int, to: Int, limits: [Limit]) -> Hit?
    fails QueryError {
  claim succeeds
    == (@covers(from)
      and @covers(to)
      and limits.all(limit => @has_channel(limit.channel) and not limit.level.is_nan()))
  claim if succeeds and result is some(hit) {
    is_between(hit.tick, from, to)
      and 0 <= hit.position < limits.size
      and @reaches(limits[hit.position], hit.tick)
      and identical(hit.value, @values_at(hit.tick)[limits[hit.position].channel])
      and every earlier in 0..hit.position { not @reaches(limits[earlier], hit.tick) }
  }

  // No tick that reaches a limit is passed over.
  claim if succeeds and @is_bounded() {
    every tick: Int {
      every limit in limits {
        if is_between(tick, from, to) and @reaches(limit, tick) {
          result is some(hit) and not is_nearer(tick, hit.tick, from)
        }
      }
    }
  }

  for limit in limits { @check_channel(limit.channel) }
  @check_tick(from)
  @check_tick(to)
  if limits.any(limit => limit.level.is_nan()) { fail :nan_threshold }

  hits.first(edit @tree, Route { from, to }, limits)
}

// Returns a channel's highest value from one tick to the other, including both. Either tick may be
// the earlier. Of equal values, the one nearest `from` wins.
pub fn RandomPath.highest(edit self, from: Int, to: Int, channel: Int = 0) -> Extreme
    fails QueryError {
  claim succeeds == (@covers(from) and @covers(to) and @has_channel(channel))
  claim if succeeds {
    is_between(result.tick, from, to) and identical(result.value, @values_at(result.tick)[channel])
  }

  claim if succeeds and @is_bounded() {
    every tick: Int {
      value = @values_at(tick)[channel]
      if is_between(tick, from, to) {
        value < result.value or (value == result.value and not is_nearer(tick, result.tick, from))
      }
    }
  }

  @extreme(Route { from, to }, channel, :at_or_above)
}

// Returns a channel's lowest value, in the same way.
pub fn RandomPath.lowest(edit self, from: Int, to: Int, channel: Int = 0) -> Extreme
    fails QueryError {
  claim succeeds == (@covers(from) and @covers(to) and @has_channel(channel))
  claim if succeeds {
    is_between(result.tick, from, to) and identical(result.value, @values_at(result.tick)[channel])
  }

  claim if succeeds and @is_bounded() {
    every tick: Int {
      value = @values_at(tick)[channel]
      if is_between(tick, from, to) {
        value > result.value or (value == result.value and not is_nearer(tick, result.tick, from))
      }
    }
  }

  @extreme(Route { from, to }, channel, :at_or_below)
}

fn RandomPath.extreme(edit self, route: Route, channel: Int, side: Side) -> Extreme
    fails QueryError {
  @check_channel(channel)
  @check_tick(route.from)
  @check_tick(route.to)
  extremes.find(edit @tree, extremes.Contest { route, channel, side })
}

fn RandomPath.check_tick(self, tick: Int) fails QueryError {
  if not (@start <= tick <= @last_tick) { fail :outside_span(tick) }
}

fn RandomPath.check_channel(self, channel: Int) fails QueryError {
  if not (0 <= channel < @channel_count()) { fail :no_such_channel(channel) }
}

// The claims above are written in terms of these definitions, which are never compiled.

pub spec fn RandomPath.covers(self, tick: Int) -> Bool { @start <= tick <= @last_tick }
pub spec fn RandomPath.has_channel(self, channel: Int) -> Bool { 0 <= channel < @channel_count() }

// The path's values at a tick. They come from its outline, and owe nothing to its cache.
pub spec fn RandomPath.values_at(self, tick: Int) -> [F64] { @tree.outline.point_at(tick).values }

// A crossing chance takes these ticks' values as given: its own two, and the pinned ones between.
pub spec fn RandomPath.is_known(self, tick: Int, from: Int, to: Int) -> Bool {
  tick == from or tick == to or (min(from, to) < tick < max(from, to) and @is_given(tick))
}

pub spec fn RandomPath.reaches(self, limit: Limit, tick: Int) -> Bool {
  @has_channel(limit.channel) and match limit.side {
    :at_or_above => @values_at(tick)[limit.channel] >= limit.level
    :at_or_below => @values_at(tick)[limit.channel] <= limit.level
  }
}

// No value is a NaN, or passes the bound that lets a search skip a stretch. That's only tested.
pub spec fn RandomPath.is_bounded(self) -> Bool { is_bounded(@tree.outline) }

pub spec fn is_between(tick: Int, from: Int, to: Int) -> Bool {
  min(from, to) <= tick <= max(from, to)
}

pub spec fn is_nearer(tick: Int, other: Int, from: Int) -> Bool {
  (tick - from).abs() < (other - from).abs()
}

// The path has a pin at this tick, on any channel, or its span ends there and it goes no farther.
pub spec fn RandomPath.is_given(self, tick: Int) -> Bool { @tree.outline.is_given(tick) }

// An older name for `is_given`, which importers' claims may use.
pub spec fn RandomPath.is_anchored(self, tick: Int) -> Bool { @is_given(tick) }

pub spec fn RandomPath.is_same_path(self, other: RandomPath) -> Bool {
  identical(@tree.outline, other.tree.outline)
}

internal spec fn RandomPath.outline(self) -> Outline { @tree.outline }

pub spec fn RandomPath.is_path_of(self, settings: Settings) -> Bool {
  Outline.new(settings) returns outline and identical(@tree.outline, outline)
}

// The base-2 logarithm of the span's length, rounded up.
pub spec fn RandomPath.depth(self) -> Int { halvings(@end - @start) }

// For a tick past the end, the span counts as reaching the last tick that the path covers.
pub spec fn RandomPath.depth_at(self, tick: Int) -> Int {
  if tick <= @end { @depth() } else { halvings(@last_tick - @start) }
}
