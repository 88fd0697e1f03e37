// Draws the anchors of a path with large numbers. A pin may cancel those, and an F64 would then
// have no digits left for the motion beside it, so everything here is in wide numbers. A path whose
// forced pins need slack is drawn here too, and so is one that a leap would misplace.
import ./constraints { Pinning, are_in_order }
import ./correlation { is_square, finer_loadings }
import ./course { Course }
import ./factors { Constraint, Stop }
import ./gaussian { add_scaled }
import ./leaps
import ./pins { Trend }
import ./real { Real, Triple, Wide }
import ./setup { Settings }
import ./slack

// An F64 that's this many times one tick's motion is rounded by about 1e-5 of that motion. A path
// with no larger numbers is drawn in F64s, which is faster, and keeps the last digits of its seed.
const large = 1e11

// One redraw takes up a forced pin's miss, unless its channel has a trace of its own motion. That's
// at most about 3e-5 of the miss, so this many take one of 1e15 volatilities down to nothing.
const max_redraws = 5

// Says whether a pin, or the trend that it's measured from, is too large for F64s.
pub fn has_large_pin(settings: Settings, trend: Trend) -> Bool {
  require trend.origins.size == settings.channels.size
  proved require settings.is_in_range() and trend.start == settings.start

  settings.pins.any(pin => {
    target = trend.target(pin)
    step = if target.volatility == 0.0 { target.drift.abs() } else { target.volatility }
    size = target.value.abs() + target.origin.abs() + target.drift.abs() * target.elapsed
    step > 0.0 and size > large * step
  })
}

// Says whether values that were drawn in F64s have moved too far for them. Smaller pins can do
// that, by pulling apart channels that are nearly in lockstep.
pub fn has_large_move(trend: Trend, tick: Int, values: [F64]) -> Bool {
  require values.size == trend.origins.size
  proved require trend.start <= tick

  for channel, value in values {
    move = value - trend.value(tick, channel)
    if move.abs() > large * trend.channels[channel].volatility { return true }
  }

  false
}

// Says whether a leap has misplaced a channel, in factors' moves that were drawn in F64s.
pub fn has_misplacing_leap(
  settings: Settings,
  trend: Trend,
  pinnings: [Pinning],
  drawing: Drawing<F64>,
) -> Bool {
  require trend.origins.size == settings.channels.size
  proved require can_draw(settings, pinnings) and drawing.fits(settings, pinnings)

  not drawing.suspects(settings, pinnings).is_empty()
    and redrawn<F64, Wide>(settings, Course.straight(trend), pinnings, drawing) is not none
}

// Returns every channel's value at each pinning's tick.
pub fn draw(settings: Settings, trend: Trend, pinnings: [Pinning]) -> List<List<F64>> {
  require trend.origins.size == settings.channels.size
  proved require can_draw(settings, pinnings) and trend.start == settings.start

  claim result.size == pinnings.size and result.all(row => row.size == settings.channels.size)

  course = Course.new(settings, trend)
  loadings = finer_loadings<Wide>(settings.correlation, settings.channels.size)
  drawing = Drawing.new(settings, course, pinnings, loadings, no_slack(settings, pinnings))
  if redrawn<Wide, Triple>(settings, course, pinnings, drawing) is some(finer) {
    values_with_slack(settings, course, pinnings, finer)
  } else {
    values_with_slack(settings, course, pinnings, drawing)
  }
}

// The factors' moves at each pinning's tick, and each channel's weight on them.
pub data Drawing<N: Real> { loadings: List<List<N>>, moves: List<List<N>> }

// Finds the steps that could have misplaced a channel, if the weights are at their roughest.
fn Drawing.suspects(self, settings: Settings, pinnings: [Pinning]) -> Map<Int, F64> {
  proved require can_draw(settings, pinnings) and @fits(settings, pinnings)

  is_singular = @loadings.all(row => row[row.size - 1].rounded() == 0.0)
  rounding = N.precision() + (if is_singular { leaps.rounded_weight } else { 0.0 })
  leaps.find(settings, pinnings, @moves, rounding)
}

// Returns the same drawing in finer numbers, if a leap has misplaced a channel in it. The first
// tests are only estimates, which spare other paths the time of a second drawing.
fn redrawn<N: Real, Finer: Real>(
  settings: Settings,
  course: Course,
  pinnings: [Pinning],
  drawing: Drawing<N>,
) -> Drawing<Finer>? {
  proved require can_draw(settings, pinnings) and drawing.fits(settings, pinnings)
  proved require course.trend.origins.size == settings.channels.size

  claim if result is some(finer) { finer.fits(settings, pinnings) }

  suspects = drawing.suspects(settings, pinnings)
  if suspects.is_empty() { return none }

  aligned = leaps.aligned(drawing.loadings, pinnings, suspects)
  rounding = N.precision() + leaps.largest_difference(drawing.loadings, aligned)
  allowed = try leaps.find(settings, pinnings, drawing.moves, rounding).values().min()

  loadings = leaps.aligned(
    finer_loadings<Finer>(settings.correlation, settings.channels.size),
    pinnings,
    suspects,
  )
  finer = Drawing.new(settings, course, pinnings, loadings, no_slack(settings, pinnings))
  error = leaps.separation(settings, pinnings, drawing.moves, finer.moves, rounding)
  if error > allowed { finer } else { none }
}

fn no_slack(settings: Settings, pinnings: [Pinning]) -> List<List<Wide>> {
  List.filled(pinnings.size, List.filled(settings.channels.size, Wide.of(0.0)))
}

// Returns a drawing's values, once it's been drawn again with any slack that its forced pins need.
fn values_with_slack<N: Real>(
  settings: Settings,
  course: Course,
  pinnings: [Pinning],
  drawing: Drawing<N>,
) -> List<List<F64>> {
  proved require can_draw(settings, pinnings) and drawing.fits(settings, pinnings)
  proved require course.trend.origins.size == settings.channels.size
    and course.trend.start == settings.start

  claim result.size == pinnings.size and result.all(row => row.size == settings.channels.size)

  var slacks = no_slack(settings, pinnings)
  var rows = drawing.values(settings, course, pinnings, slacks)
  for _ in 0..max_redraws {
    if not slack.is_needed(pinnings, rows, settings.channels) { break }
    more = slack.to_take_up(pinnings, rows, settings.channels, course)
    for i, row in more { add_scaled(edit slacks[i], row, Wide.of(1.0)) }
    bent = Drawing.new(settings, course, pinnings, drawing.loadings, slacks)
    rows = bent.values(settings, course, pinnings, slacks)
  }

  rows.map(row => row.map(value => value.rounded()))
}

// Draws the factors' motion about the course, once that's been bent by each channel's slack.
fn Drawing.new(
  settings: Settings,
  course: Course,
  pinnings: [Pinning],
  loadings: [List<N>],
  slacks: [List<Wide>],
) -> Drawing<N> {
  spec size = settings.channels.size

  proved require can_draw(settings, pinnings) and course.trend.origins.size == size
  proved require is_square(loadings, size)
  proved require slacks.size == pinnings.size and slacks.all(row => row.size == size)

  claim result.fits(settings, pinnings)

  stops = List.filled_by(pinnings.size, i => {
    tick = pinnings[i].tick
    constraints = pinnings[i].met.map(pin => {
      gap = Wide.of(pin.value).minus(course.value(tick, pin.channel))
      volatility = Wide.of(settings.channels[pin.channel].volatility)
      value = gap.over(volatility).minus(slacks[i][pin.channel])
      Constraint { direction: loadings[pin.channel], value: N.of_wide(value) }
    })

    Stop { tick, constraints, is_centered: course.is_shared_knot(tick) }
  })

  Drawing {
    moves: factors.draw(settings.seed, settings.channels.size, settings.start, stops),
    loadings,
  }
}

fn Drawing.values(
  self,
  settings: Settings,
  course: Course,
  pinnings: [Pinning],
  slacks: [List<Wide>],
) -> List<List<Wide>> {
  spec size = settings.channels.size

  proved require @fits(settings, pinnings) and course.trend.origins.size == size
  proved require slacks.size == pinnings.size and slacks.all(row => row.size == size)

  claim result.size == pinnings.size and result.all(row => row.size == size)

  List.filled_by(pinnings.size, i => List.filled_by(settings.channels.size, channel => {
    move = N.dot(@loadings[channel], @moves[i]).wide().plus(slacks[i][channel])
    volatility = Wide.of(settings.channels[channel].volatility)
    course.value(pinnings[i].tick, channel).plus(volatility.times(move))
  }))
}

pub spec fn Drawing.fits(self, settings: Settings, pinnings: [Pinning]) -> Bool {
  is_square(@loadings, settings.channels.size)
    and @moves.size == pinnings.size
    and @moves.all(row => row.size == settings.channels.size)
}

pub spec fn can_draw(settings: Settings, pinnings: [Pinning]) -> Bool {
  settings.is_in_range()
    and are_in_order(pinnings, settings.channels.size, settings.start)
    and if settings.correlation is some(matrix) { is_square(matrix, settings.channels.size) }
}
