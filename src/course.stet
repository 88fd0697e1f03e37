// The lines that a path with large numbers measures its anchors' random motion from. An anchor is
// only as precise as its distance from them, so they go through the pins wherever they can.
//
// A line may only bend at a knot, which is a pin that leaves no correlated channel unpinned at its
// tick. The motion between two knots is a bridge, and starts afresh after the last, so bending
// there changes nothing but the rounding.
import ./correlation { is_square }
import ./pins { Trend }
import ./point { distance }
import ./real { Real, Wide }
import ./setup { Pin, Settings }

pub type Course {
  pub readonly trend: Trend,
  // Each channel's knots, in order.
  knots: List<List<Pin>>,
  // The ticks at which the correlated channels have knots.
  shared_ticks: Set<Int>,
} where knots.size == trend.origins.size

pub fn Course.new(settings: Settings, trend: Trend) -> Course {
  require trend.origins.size == settings.channels.size
  proved require settings.is_in_range() and trend.start == settings.start
  proved require if settings.correlation is some(matrix) {
    is_square(matrix, settings.channels.size)
  }

  claim identical(result.trend, trend)

  correlated = correlated_channels(settings)
  places = Set.of(settings.pins.map(pin => (pin.tick, pin.channel)))
  var knots = List.filled(settings.channels.size, List<Pin>()), shared_ticks = Set<Int>()
  for pin in settings.pins.sorted_by(pin => pin.tick) {
    if correlated.has(pin.channel) {
      if not correlated.all(channel => places.has((pin.tick, channel))) { continue }
      shared_ticks.add(pin.tick)
    }

    knots[pin.channel].push(pin)
  }

  Course { trend, knots, shared_ticks }
}

// Returns lines with no knots, which are what a path in F64s is measured from.
pub fn Course.straight(trend: Trend) -> Course {
  claim identical(result.trend, trend)

  Course { trend, knots: List.filled(trend.origins.size, List<Pin>()), shared_ticks: Set() }
}

// Returns the channels that share some of their random motion with another.
pub fn correlated_channels(settings: Settings) -> Set<Int> {
  proved require if settings.correlation is some(matrix) {
    is_square(matrix, settings.channels.size)
  }

  var correlated = Set<Int>()
  matrix = settings.correlation else return correlated
  for i, a in settings.channels {
    for j, b in settings.channels {
      if i != j and a.volatility > 0.0 and b.volatility > 0.0 and matrix[i][j] != 0.0 {
        correlated.extend([i, j])
      }
    }
  }

  correlated
}

// Says whether the correlated channels are all pinned to their lines at this tick.
pub fn Course.is_shared_knot(self, tick: Int) -> Bool { @shared_ticks.has(tick) }

pub fn Course.value(self, tick: Int, channel: Size) -> Wide {
  require channel < @trend.origins.size

  knots = @knots[channel]
  next = knots.partition_point(knot => knot.tick <= tick)
  before = knots.get(next - 1)
    else Pin { tick: @trend.start, channel, value: @trend.origins[channel] }
  (from, since) = (Wide.of(before.value), ticks_between(before.tick, tick))
  after =
    knots.get(next) else return from.plus(Wide.of(@trend.channels[channel].drift).times(since))

  // The farther knot may be so large that it would round away the nearer one.
  (to, until) = (Wide.of(after.value), ticks_between(tick, after.tick))
  (rise, length) = (to.minus(from), since.plus(until))
  if since.rounded() <= until.rounded() {
    from.plus(rise.times(since.over(length)))
  } else {
    to.minus(rise.times(until.over(length)))
  }
}

fn ticks_between(a: Int, b: Int) -> Wide { Wide.of_ticks(distance(min(a, b), max(a, b))) }
