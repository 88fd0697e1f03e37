// The lines that the anchors' random motion is measured from. An anchor is only as precise as its
// distance from them, so a path with large numbers needs lines that go through its pins.
//
// A line may only bend at a knot, which is a pin that leaves no correlated channel unpinned at its
// tick. The motion between two knots is a bridge, and starts afresh after the last, so bending
// there changes nothing but the rounding.
import ./bridge { distance }
import ./correlation { is_square }
import ./demand { Target }
import ./pins { Trend }
import ./setup { Pin, Settings }

// A number that's this many times one tick's motion is rounded by about 1e-5 of that motion. A path
// with no larger ones goes without knots, which would change the last digits of a seed's values.
const large = 1e11

pub type Course {
  pub readonly trend: Trend,
  // Each channel's knots, in order.
  knots: Map<Int, List<Pin>> = Map(),
  // The ticks at which the correlated channels have knots.
  shared_ticks: Set<Int> = Set(),
}

pub fn Course.new(settings: Settings, trend: Trend) -> Course {
  require trend.origins.size == settings.channels.size
  proved require settings.is_in_range() and trend.start == settings.start
  proved require if settings.correlation is some(matrix) {
    is_square(matrix, settings.channels.size)
  }

  claim identical(result.trend, trend)

  if not settings.pins.any(pin => is_large(trend.target(pin))) { return Course { trend } }

  correlated = correlated_channels(settings)
  places = Set.of(settings.pins.map(pin => (pin.tick, pin.channel)))
  var knots = Map<Int, List<Pin>>(), shared_ticks = Set<Int>()
  for pin in settings.pins.sorted_by(pin => pin.tick) {
    if correlated.has(pin.channel) {
      if not correlated.all(channel => places.has((pin.tick, channel))) { continue }
      shared_ticks.add(pin.tick)
    }

    knots.get_or_insert(pin.channel, []).push(pin)
  }

  Course { trend, knots, shared_ticks }
}

fn is_large(pin: Target) -> Bool {
  step = if pin.volatility == 0.0 { pin.drift.abs() } else { pin.volatility }
  step > 0.0 and pin.value.abs() + pin.origin.abs() + pin.drift.abs() * pin.elapsed > large * step
}

// Returns the channels that share some of their random motion with another.
fn correlated_channels(settings: Settings) -> Set<Int> {
  proved require if settings.correlation is some(matrix) {
    is_square(matrix, settings.channels.size)
  }

  var correlated = Set<Int>()
  matrix = settings.correlation else return correlated
  for i, a in settings.channels {
    for j, b in settings.channels {
      if i != j and a.volatility > 0.0 and b.volatility > 0.0 and matrix[i][j] != 0.0 {
        correlated.extend([i, j])
      }
    }
  }

  correlated
}

// Says whether the correlated channels are all pinned to their lines at this tick.
pub fn Course.is_shared_knot(self, tick: Int) -> Bool { @shared_ticks.has(tick) }

pub fn Course.value(self, tick: Int, channel: Size) -> F64 {
  require channel < @trend.origins.size
  proved require @trend.start <= tick

  knots = @knots.get(channel) else return @trend.value(tick, channel)
  next = knots.partition_point(knot => knot.tick <= tick)
  before = knots.get(next - 1)
    else Pin { tick: @trend.start, channel, value: @trend.origins[channel] }
  since = ticks_between(before.tick, tick)
  after = knots.get(next) else return before.value + @trend.channels[channel].drift * since

  // The farther knot may be so large that it would round away the nearer one.
  until = ticks_between(tick, after.tick)
  rise = after.value - before.value
  if since <= until {
    before.value + rise * (since / (since + until))
  } else {
    after.value - rise * (until / (since + until))
  }
}

fn ticks_between(a: Int, b: Int) -> F64 { F64(distance(min(a, b), max(a, b))) }
