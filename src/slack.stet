// A forced pin may miss the value that the factors give its channel, and beside large numbers that
// can be many ticks' motion. So its channel gets some slack, which is a slow bend that takes it
// through the pin and carries on from there, with no jump.
import ./course { Course }
import ./drawing { Drawing, finer_drawing }
import ./factors { Constraint, Stop }
import ./meeting { Forced }
import ./plan { Plan }
import ./real { Real, Wide }
import ./setup { Channel, Pin }

// A miss of up to this share of one tick's motion is left as it is.
const unnoticeable = 1e-4

// One redraw takes up a forced pin's miss, unless its channel has a trace of its own motion. That's
// at most about 3e-5 of the miss, so this many take one of 1e15 volatilities down to nothing.
const max_redraws = 5

// Returns a drawing's values, once it's been drawn again with any slack that its forced pins need.
internal fn values_with_slack<N: Real>(first: Drawing<N>, take course: Course) -> List<List<F64>> {
  proved require first.is_of(course.plan)

  claim (old course).plan.fits(result)

  var rows = first.values(course)
  for _ in 0..max_redraws {
    if not is_needed(course.plan, rows) { break }
    course.add_slack(to_take_up(course, rows))
    rows = finer_drawing(course, first.loadings).values(course)
  }

  rows.map(row => row.map(value => value.rounded()))
}

// Says whether the rows that were drawn at the pinnings' ticks would make a forced channel jump.
internal fn is_needed<N: Real>(plan: Plan, rows: [List<N>]) -> Bool {
  proved require plan.fits(rows)

  for i, pinning in plan.pinnings {
    for forced in pinning.forced {
      jump = miss(forced, pinning.met, rows[i], plan.trend.channels)
      if jump.rounded().abs() > unnoticeable { return true }
    }
  }

  false
}

// Returns each channel's slack at each pinning's tick, in volatilities, that would take up what the
// rows miss by. It's the smoothest that will do, which is the mean of a Brownian motion that's
// constrained to. Channels whose pins are never forced get none.
fn to_take_up(course: Course, rows: [List<Wide>]) -> List<List<Wide>> {
  proved require course.plan.fits(rows)

  claim course.plan.fits(result)

  plan = course.plan
  (pinnings, channels) = (plan.pinnings, plan.trend.channels)
  loose = Set.of(pinnings.flat_map(pinning => pinning.forced.map(forced => forced.pin.channel)))
  stops = List.filled_by(pinnings.size, i => Stop {
    tick: pinnings[i].tick,
    constraints: pinnings[i].forced.map(forced => Constraint {
      direction: direction(forced, pinnings[i].met, loose, channels.size),
      value: miss(forced, pinnings[i].met, rows[i], channels),
    }),
    is_centered: course.is_shared_knot(pinnings[i].tick),
  })

  // A program that imports this package needs this step, to repeat the proof.
  prove every i, stop in stops {
    stop.tick == pinnings[i].tick
      and every constraint in stop.constraints { constraint.direction.size == channels.size }
  }

  factors.draw(none, channels.size, plan.trend.start, stops)
}

// Returns how far a forced pin is from its channel's value, in volatilities. The pins that force it
// count too, so that rounding which they share isn't taken for a miss.
fn miss<N: Real>(forced: Forced, met: [Pin], values: [N], channels: [Channel]) -> N {
  require values.size == channels.size
  proved require is_mix_on(forced, met, channels.size)

  var total = N.of(0.0)
  for i, pin in met {
    total = total.plus(gap(pin, values, channels).times(N.of(forced.shares[i])))
  }

  total.plus(gap(forced.pin, values, channels))
}

fn gap<N: Real>(pin: Pin, values: [N], channels: [Channel]) -> N {
  proved require 0 <= pin.channel < values.size == channels.size

  N.of(pin.value).minus(values[pin.channel]).over(N.of(channels[pin.channel].volatility))
}

// Returns how much of a forced pin's miss each channel's slack takes up.
fn direction(forced: Forced, met: [Pin], loose: Set<Int>, count: Size) -> List<Wide> {
  proved require is_mix_on(forced, met, count)

  claim result.size == count

  var shares = List.filled(count, Wide.of(0.0))
  for i, pin in met {
    if loose.has(pin.channel) { shares[pin.channel] = Wide.of(forced.shares[i]) }
  }

  shares[forced.pin.channel] = Wide.of(1.0)
  shares
}

spec fn is_mix_on(forced: Forced, met: [Pin], count: Size) -> Bool {
  forced.is_on(count)
    and forced.shares.size == met.size
    and met.all(pin => 0 <= pin.channel < count)
}
