// Draws the anchors of a path with large numbers. A pin may cancel those, and an F64 would then
// have no digits left for the motion beside it, so everything here is in wide numbers.
import ./constraints { Pinning }
import ./correlation { is_square, wide_loadings }
import ./course { Course }
import ./factors { Constraint, Stop }
import ./pins { Trend }
import ./real { Real, Wide }
import ./setup { Settings }

// An F64 that's this many times one tick's motion is rounded by about 1e-5 of that motion. A path
// with no larger numbers is drawn in F64s, which is faster, and keeps the last digits of its seed.
const large = 1e11

// Says whether a pin, or the trend that it's measured from, is too large for F64s.
pub fn has_large_pin(settings: Settings, trend: Trend) -> Bool {
  require trend.origins.size == settings.channels.size
  proved require settings.is_in_range() and trend.start == settings.start

  settings.pins.any(pin => {
    target = trend.target(pin)
    step = if target.volatility == 0.0 { target.drift.abs() } else { target.volatility }
    size = target.value.abs() + target.origin.abs() + target.drift.abs() * target.elapsed
    step > 0.0 and size > large * step
  })
}

// Says whether values that were drawn in F64s have moved too far for them. Smaller pins can do
// that, by pulling apart channels that are nearly in lockstep.
pub fn has_large_move(trend: Trend, tick: Int, values: [F64]) -> Bool {
  require values.size == trend.origins.size
  proved require trend.start <= tick

  for channel, value in values {
    move = value - trend.value(tick, channel)
    if move.abs() > large * trend.channels[channel].volatility { return true }
  }

  false
}

// Returns every channel's value at each pinning's tick.
pub fn draw(settings: Settings, trend: Trend, pinnings: [Pinning]) -> List<List<F64>> {
  require trend.origins.size == settings.channels.size
  proved require settings.is_in_range() and trend.start == settings.start
  proved require if settings.correlation is some(matrix) {
    is_square(matrix, settings.channels.size)
  }

  count = settings.channels.size
  course = Course.new(settings, trend)
  loadings = wide_loadings(settings.correlation, count)
  volatilities = settings.channels.map(channel => Wide.of(channel.volatility))
  stops = pinnings.map(pinning => Stop {
    tick: pinning.stop.tick,
    constraints: pinning.met.map(pin => Constraint {
      direction: loadings[pin.channel],
      value: Wide.of(pin.value)
        .minus(course.value(pin.tick, pin.channel))
        .over(volatilities[pin.channel]),
    }),
    is_centered: course.is_shared_knot(pinning.stop.tick),
  })

  moves = factors.draw(settings.seed, count, settings.start, stops)
  List.filled_by(stops.size, i => List.filled_by(count, channel => {
    move = volatilities[channel].times(Wide.dot(loadings[channel], moves[i]))
    course.value(stops[i].tick, channel).plus(move).rounded()
  }))
}
