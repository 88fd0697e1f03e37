// Draws the anchors of a path with large numbers. A pin may cancel those, and an F64 would then
// have no digits left for the motion beside it, so everything here is in wide numbers. A path whose
// forced pins need slack is drawn here too.
import ./constraints { Pinning, are_in_order }
import ./correlation { is_square, wide_loadings }
import ./course { Course }
import ./factors { Constraint, Stop }
import ./gaussian { add_scaled }
import ./pins { Trend }
import ./real { Real, Wide }
import ./setup { Settings }
import ./slack

// An F64 that's this many times one tick's motion is rounded by about 1e-5 of that motion. A path
// with no larger numbers is drawn in F64s, which is faster, and keeps the last digits of its seed.
const large = 1e11

// One redraw takes up a forced pin's miss, unless its channel has a trace of its own motion. That's
// at most about 3e-5 of the miss, so this many take one of 1e15 volatilities down to nothing.
const max_redraws = 5

// Says whether a pin, or the trend that it's measured from, is too large for F64s.
pub fn has_large_pin(settings: Settings, trend: Trend) -> Bool {
  require trend.origins.size == settings.channels.size
  proved require settings.is_in_range() and trend.start == settings.start

  settings.pins.any(pin => {
    target = trend.target(pin)
    step = if target.volatility == 0.0 { target.drift.abs() } else { target.volatility }
    size = target.value.abs() + target.origin.abs() + target.drift.abs() * target.elapsed
    step > 0.0 and size > large * step
  })
}

// Says whether values that were drawn in F64s have moved too far for them. Smaller pins can do
// that, by pulling apart channels that are nearly in lockstep.
pub fn has_large_move(trend: Trend, tick: Int, values: [F64]) -> Bool {
  require values.size == trend.origins.size
  proved require trend.start <= tick

  for channel, value in values {
    move = value - trend.value(tick, channel)
    if move.abs() > large * trend.channels[channel].volatility { return true }
  }

  false
}

// Returns every channel's value at each pinning's tick.
pub fn draw(settings: Settings, trend: Trend, pinnings: [Pinning]) -> List<List<F64>> {
  require trend.origins.size == settings.channels.size
  proved require settings.is_in_range() and trend.start == settings.start
  proved require if settings.correlation is some(matrix) {
    is_square(matrix, settings.channels.size)
  }

  proved require are_in_order(pinnings, settings.channels.size, settings.start)

  claim result.size == pinnings.size and result.all(row => row.size == settings.channels.size)

  count = settings.channels.size
  course = Course.new(settings, trend)
  loadings = wide_loadings(settings.correlation, count)
  var slacks = List.filled(pinnings.size, List.filled(count, Wide.of(0.0)))
  var rows = draw_with(settings, course, loadings, pinnings, slacks)
  for _ in 0..max_redraws {
    if not slack.is_needed(pinnings, rows, settings.channels) { break }
    more = slack.to_take_up(pinnings, rows, settings.channels, course)
    for i, row in more { add_scaled(edit slacks[i], row, Wide.of(1.0)) }
    rows = draw_with(settings, course, loadings, pinnings, slacks)
  }

  rows.map(row => row.map(value => value.rounded()))
}

// Draws the factors' motion about the course, once that's been bent by each channel's slack.
fn draw_with(
  settings: Settings,
  course: Course,
  loadings: [List<Wide>],
  pinnings: [Pinning],
  slacks: [List<Wide>],
) -> List<List<Wide>> {
  spec size = settings.channels.size

  proved require size >= 1 and course.trend.origins.size == size and slacks.size == pinnings.size
  proved require is_square(loadings, size) and slacks.all(row => row.size == size)
  proved require are_in_order(pinnings, size, settings.start)

  claim result.size == pinnings.size and result.all(row => row.size == size)

  count = settings.channels.size
  volatilities = settings.channels.map(channel => Wide.of(channel.volatility))
  stops = List.filled_by(pinnings.size, i => {
    tick = pinnings[i].tick
    constraints = pinnings[i].met.map(pin => {
      gap = Wide.of(pin.value).minus(course.value(tick, pin.channel))
      value = gap.over(volatilities[pin.channel]).minus(slacks[i][pin.channel])
      Constraint { direction: loadings[pin.channel], value }
    })

    Stop { tick, constraints, is_centered: course.is_shared_knot(tick) }
  })

  moves = factors.draw(settings.seed, count, settings.start, stops)
  List.filled_by(stops.size, i => List.filled_by(count, channel => {
    move = Wide.dot(loadings[channel], moves[i]).plus(slacks[i][channel])
    course.value(stops[i].tick, channel).plus(volatilities[channel].times(move))
  }))
}
