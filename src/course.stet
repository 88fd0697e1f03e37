// The lines that a drawing in finer numbers measures its anchors' random motion from. An anchor is
// only as precise as its distance from them, so they go through the pins wherever they can.
//
// A line may only bend at a knot, which is a pin that leaves no correlated channel unpinned at its
// tick. The motion between two knots is a bridge, and starts afresh after the last, so bending
// there changes nothing but the rounding.
import ./gaussian { add_scaled }
import ./plan { Plan }
import ./point { distance }
import ./real { Real, Wide }
import ./setup { Pin }

pub type Course {
  pub readonly plan: read Plan,
  // Each channel's knots, in order.
  knots: List<List<Pin>>,
  // The ticks at which the correlated channels have knots.
  shared_ticks: Set<Int>,
  // How far slack.stet has moved each channel off its line at each pinning, in volatilities.
  slacks: List<List<Wide>>,
}
  claim @knots.size == @plan.channel_count() and @plan.fits(@slacks)

// Returns lines with no knots, which are what a path in F64s is measured from.
pub fn Course.straight(plan: Plan) -> Course {
  claim identical(result.plan, plan)

  count = plan.channel_count()
  Course {
    plan,
    knots: List.filled(count, List<Pin>()),
    shared_ticks: Set(),
    slacks: List.filled(plan.pinnings.size, List.filled(count, Wide.of(0.0))),
  }
}

pub fn Course.through_pins(plan: Plan) -> Course {
  claim identical(result.plan, plan)

  correlated = plan.correlated_channels()
  places = Set.of(plan.pins.map(pin => (pin.tick, pin.channel)))
  var course = Course.straight(plan)
  for pin in plan.pins.sorted_by(pin => pin.tick) {
    if correlated.has(pin.channel) {
      if not correlated.all(channel => places.has((pin.tick, channel))) { continue }
      course.shared_ticks.add(pin.tick)
    }

    course.knots[pin.channel].push(pin)
  }

  course
}

pub fn Course.add_slack(edit self, more: [List<Wide>]) {
  proved require @plan.fits(more)

  claim identical(@plan, old @plan)

  for i, row in more { add_scaled(edit @slacks[i], row, Wide.of(1.0)) }
}

// Says whether the correlated channels are all pinned to their lines at this tick.
pub fn Course.is_shared_knot(self, tick: Int) -> Bool { @shared_ticks.has(tick) }

// Returns the random move, in volatilities, that takes a channel to a value at one of the pinnings.
pub fn Course.move_to(self, position: Size, channel: Size, value: F64) -> Wide {
  proved require position < @plan.pinnings.size and channel < @plan.channel_count()

  gap = Wide.of(value).minus(@line_value(@plan.pinnings[position].tick, channel))
  volatility = Wide.of(@plan.trend.channels[channel].volatility)
  gap.over(volatility).minus(@slacks[position][channel])
}

// Returns the value that such a move takes it to.
pub fn Course.value_after(self, position: Size, channel: Size, move: Wide) -> Wide {
  proved require position < @plan.pinnings.size and channel < @plan.channel_count()

  volatility = Wide.of(@plan.trend.channels[channel].volatility)
  gap = volatility.times(move.plus(@slacks[position][channel]))
  @line_value(@plan.pinnings[position].tick, channel).plus(gap)
}

fn Course.line_value(self, tick: Int, channel: Size) -> Wide {
  proved require channel < @plan.channel_count()

  (trend, knots) = (@plan.trend, @knots[channel])
  next = knots.partition_point(knot => knot.tick <= tick)
  before = knots.get(next - 1)
    else Pin { tick: trend.start, channel, value: trend.origins[channel] }
  (from, since) = (Wide.of(before.value), ticks_between(before.tick, tick))
  after = knots.get(next) else return from.plus(Wide.of(trend.channels[channel].drift).times(since))

  // The farther knot may be so large that it would round away the nearer one.
  (to, until) = (Wide.of(after.value), ticks_between(tick, after.tick))
  (rise, length) = (to.minus(from), since.plus(until))
  if since.rounded() <= until.rounded() {
    from.plus(rise.times(since.over(length)))
  } else {
    to.minus(rise.times(until.over(length)))
  }
}

fn ticks_between(a: Int, b: Int) -> Wide { Wide.of_ticks(distance(min(a, b), max(a, b))) }
