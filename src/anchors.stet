// Draws the anchors within the span, which are at its two ends and at each tick that has a pin.
import ./bridge { Motion }
import ./correlation
import ./course { Course }
import ./drawing { Drawing, finer_drawing, plain_drawing }
import ./leaps
import ./pins { Trend }
import ./plan { Plan }
import ./point { Point, is_rising }
import ./real { Triple, Wide }
import ./setup { Pin, Settings, SetupError, max_magnitude }
import ./slack

// An F64 that's this many times one tick's motion is rounded by about 1e-5 of that motion.
const large = 1e11

pub fn draw_anchors(settings: Settings, trend: Trend, motion: Motion) -> List<Point>
    fails SetupError {
  require trend.origins.size == settings.channels.size
  proved require trend.start == settings.start
  proved require if settings.correlation is some(matrix) {
    correlation.is_square(matrix, settings.channels.size)
  }

  require motion.volatilities.size == settings.channels.size
  proved require settings.is_in_range() and pins.agree(settings.pins)

  claim never fails :conflicting_pins(_, _)
  claim if fails and settings.is_ordinary() { check_drawn failed _ }
  claim if succeeds { result.size >= 1 and is_rising(result) }
  claim if succeeds {
    result[0].tick == settings.start and result[result.size - 1].tick == settings.end
  }

  claim if succeeds {
    every anchor in result { anchor.values.size == settings.channels.size }
  }

  claim if succeeds {
    every pin in settings.pins { is_met(pin, result) }
  }

  ticks = anchor_ticks(settings)
  later_rows = draw_values(Plan.new(settings, trend, motion, ticks), motion)
  for row in later_rows {
    for channel, value in row { check_drawn(value, channel) }
  }

  rows = [trend.origins] + later_rows
  var anchors = List.filled_by(ticks.size, i => Point { tick: ticks[i], values: rows[i] })

  // The values that were drawn meet the pins only to within rounding.
  for done, pin in settings.pins {
    invariant every i, anchor in anchors {
      anchor.tick == ticks[i] and anchor.values.size == settings.channels.size
    }

    invariant every earlier in settings.pins[..done] { is_met(earlier, anchors) }

    position = anchors.partition_point(anchor => anchor.tick < pin.tick)
    anchors[position].values[pin.channel] = pin.value
  }

  anchors
}

fn anchor_ticks(settings: Settings) -> List<Int> {
  proved require settings.is_in_range()

  claim result.size >= 1 and result[0] == settings.start and result[result.size - 1] == settings.end
  claim every j in 0..result.size {
    every i in 0..j { result[i] < result[j] }
  }

  claim every pin in settings.pins { result.has(pin.tick) }

  var ticks = settings.pins.map(pin => pin.tick)
  ticks.push(settings.start)
  ticks.push(settings.end)
  ticks.sort()
  ticks.dedup()
  ticks
}

// Returns every channel's value at each pinning's tick, drawn with the fewest digits that will do:
// - 16, for most paths. That's fastest, and more would change the last digits of a seed's path.
// - 32, if the path has large numbers, a leap that F64s misplace, or a forced pin that needs slack.
// - 48, if a leap is misplaced even with 32.
fn draw_values(plan: Plan, motion: Motion) -> List<List<F64>> {
  proved require motion.volatilities.size == plan.channel_count()

  claim plan.fits(result)

  if draw_in_f64s(plan, motion) is some(rows) { return rows }

  course = Course.through_pins(plan)
  wide = finer_drawing(course, plan.finer_loadings<Wide>())
  if leaps.suspicion(plan, wide) is some(suspicion)
      and leaps.corrected<Wide, Triple>(wide, course, suspicion) is some(triple) {
    return slack.values_with_slack(triple, course)
  }

  slack.values_with_slack(wide, course)
}

// Returns none if F64s won't do for this path.
fn draw_in_f64s(plan: Plan, motion: Motion) -> List<List<F64>>? {
  proved require motion.volatilities.size == plan.channel_count()

  claim if result is some(rows) { plan.fits(rows) }

  if has_large_pin(plan) { return none }

  plain = plain_drawing(plan, motion)
  var rows = List<List<F64>>()
  for i, moves in plain.moves {
    tick = plan.pinnings[i].tick
    row = List.filled_by(
      plan.channel_count(),
      channel => plan.trend.value(tick, channel) + motion.channel_move(channel, moves),
    )
    if has_large_move(plan.trend, tick, row) { return none }
    rows.push(row)
  }

  if has_misplacing_leap(plan, plain) or slack.is_needed(plan, rows) { none } else { rows }
}

// Says whether a pin, or the trend that it's measured from, is too large for F64s. The pin may
// cancel such a number, and an F64 would then have no digits left for the motion beside it.
fn has_large_pin(plan: Plan) -> Bool {
  plan.pins.any(pin => {
    target = plan.trend.target(pin)
    step = if target.volatility == 0.0 { target.drift.abs() } else { target.volatility }
    size = target.value.abs() + target.origin.abs() + target.drift.abs() * target.elapsed
    step > 0.0 and size > large * step
  })
}

// Says whether values that were drawn in F64s have moved too far for them. Smaller pins can do
// that, by pulling apart channels that are nearly in lockstep.
fn has_large_move(trend: Trend, tick: Int, values: [F64]) -> Bool {
  require values.size == trend.origins.size
  proved require trend.start <= tick

  for channel, value in values {
    move = value - trend.value(tick, channel)
    if move.abs() > large * trend.channels[channel].volatility { return true }
  }

  false
}

// The corrected drawing is only a yardstick. Its moves have to be about the straight course, or
// they couldn't be compared with the F64s'. A drawing that's kept is about a course through the
// pins, which is more precise, so `draw_values` starts again.
fn has_misplacing_leap(plan: Plan, plain: Drawing<F64>) -> Bool {
  proved require plain.is_of(plan)

  suspicion = leaps.suspicion(plan, plain) else return false
  leaps.corrected<F64, Wide>(plain, Course.straight(plan), suspicion) is not none
}

pub fn check_drawn(value: F64, channel: Size) fails SetupError {
  claim succeeds == (value.abs() <= 1e300)
  claim if fails { fails :too_large(_) }

  if not (value.abs() <= max_magnitude) { fail :too_large(channel) }
}

// There's an anchor at the pin's tick, and it has the pin's value.
pub spec fn is_met(pin: Pin, anchors: [Point]) -> Bool {
  (any anchor in anchors { anchor.tick == pin.tick }) and every anchor in anchors {
    if anchor.tick == pin.tick {
      0 <= pin.channel < anchor.values.size and anchor.values[pin.channel] == pin.value
    }
  }
}
