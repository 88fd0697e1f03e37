// Turns the pins of one tick into constraints on the factors.
part bystanders

import math { dot }
import ./bridge { Motion }
import ./correlation { is_determined, is_significant, is_square }
import ./demand { Demand }
import ./factors { Constraint }
import ./gaussian { add_scaled }
import ./pins { Trend }
import ./setup { Pin, SetupError }
import ./turns { Turns, dominant_share, until_balanced }

// The correlations are rounded, so a forced pin may miss by this share of the random motion that
// the other pins call for.
const motion_tolerance = 1e-8

// That covers a lost variance of 1e-9 in a channel that the forced one holds this much of.
const covered_share = 10.0

// A normal number is practically never this many standard deviations from its mean.
const max_deviations = 10.0

// A pin waits if another has this many times as much deviation left. Otherwise pins keep their
// order, which decides the last digits of a seed's path.
const much_freer = 4.0

// The pins of one tick: those that the factors must meet, in order, and those that they force.
pub data Pinning {
  tick: Int,
  met: List<Pin>,
  forced: List<Forced>,
  // How many times larger rounding gets, in telling the met pins' channels apart.
  magnification: F64,
}

pub fn Pinning.has_pins_on(self, channels: Set<Int>) -> Bool {
  channels.all(
    channel => @met.any(pin => pin.channel == channel)
      or @forced.any(forced => forced.channel == channel)
  )
}

// A pin that others force. The mix is of it and them, each with its share, and the factors leave
// that mix of their channels almost still.
pub data Forced { channel: Int, mix: List<(Pin, F64)> }

// Makes orthogonal constraints for the pins of one tick after the start, by the Gram-Schmidt
// process. The pins are sorted by channel. A channel that has no volatility adds no constraint. Nor
// does one that the other pinned channels determine, and its pin is refused if it's anywhere else.
//
// Pins at different ticks never conflict, since the factors can go anywhere within one tick.
pub fn constraints(
  tick: Int,
  pins: [Pin],
  trend: Trend,
  motion: Motion,
  correlation: List<List<F64>>?,
) -> (List<Constraint<F64>>, Pinning) fails SetupError {
  require trend.origins.size == motion.volatilities.size
  proved require trend.start <= tick
  proved require if correlation is some(matrix) { is_square(matrix, trend.origins.size) }
  proved require every pin in pins {
    trend.start <= pin.tick and 0 <= pin.channel < trend.origins.size
  }

  claim if succeeds {
    result.0.all(constraint => constraint.direction.size == trend.origins.size)
  }

  claim if succeeds { result.1.tick == tick and result.1.is_on(trend.origins.size) }

  claim never fails :conflicting_pins(_, _)
  claim if fails {
    correlation is not none and pins.any(pin => pin.channel != pins[0].channel)
  }

  var unmet = List<Unmet>()
  for pin in pins {
    target = trend.target(pin)
    is_repeat = unmet.last() is some(last) and last.pin.channel == pin.channel
    if target.volatility == 0.0 or is_repeat { continue }
    unmet.push(Unmet { pin, direction: motion.loadings[pin.channel], demand: Demand.of(target) })
  }

  elapsed = trend.elapsed(tick)
  meeting = meet(unmet, trend.origins.size, elapsed)

  // Only a pin on another channel can force this one, and only through a correlation.
  if correlation is some(matrix) and pins.any(pin => pin.channel != pins[0].channel) {
    for forced in meeting.forced {
      if not forced.is_negligible(meeting.met, elapsed) { fail :unreachable_pin(forced.pin) }
    }

    if hidden_conflict(unmet, meeting, matrix, elapsed) is some(pin) { fail :unreachable_pin(pin) }
  }

  Meeting { met, units, forced } = take meeting
  var found = List<Constraint<F64>>(), magnification = 1.0
  for unit in take units {
    magnification = max(magnification, unit.weight())
    found.push(Constraint { value: unit.demand.offset.amount, direction: take unit.direction })
  }

  mixes = forced.map(other => other.forced_by(met))
  (found, Pinning { tick, met: met.map(other => other.pin), forced: mixes, magnification })
}

// Every pin is for a path with this many channels.
pub spec fn Pinning.is_on(self, count: Size) -> Bool {
  @met.all(pin => 0 <= pin.channel < count) and @forced.all(forced => forced.is_on(count))
}

pub spec fn Forced.is_on(self, count: Size) -> Bool {
  @mix.all(((pin, _)) => 0 <= pin.channel < count)
}

// The pinnings follow `start` in order, and are for a path with this many channels.
pub spec fn are_in_order(pinnings: [Pinning], count: Size, start: Int) -> Bool {
  every i, pinning in pinnings {
    start <= pinning.tick
      and (i == 0 or pinnings[i - 1].tick <= pinning.tick)
      and pinning.is_on(count)
  }
}

// What's left of a pin, after those that have been met.
data Unmet {
  pin: Pin,
  direction: List<F64>,
  // How far the factors must move in that direction.
  demand: Demand,
  // It's the pin itself, plus these multiples of the pins that have been met.
  shares: List<F64> = [],
  // How far its channel follows each of the constraints that they made.
  overlaps: List<F64> = [],
}

// The pins that were met, in order, the same ones normalized, and what's left of those they force.
data Meeting { met: List<Unmet>, units: List<Unmet>, forced: List<Unmet> }

// Meets pins until the rest are forced. As with the loadings, if one suffers for holding a huge
// share of another, this starts again with that one last.
fn meet(pins: [Unmet], count: Size, elapsed: F64) -> Meeting {
  proved require are_fresh(pins, count)

  claim result.is_on(count)

  until_balanced(
    meet_in_turn(pins, count, Turns.equal()),
    pins.size,
    meeting => meeting.dominant_channel(elapsed),
    (_, turns) => meet_in_turn(pins, count, turns),
  )
}

fn meet_in_turn(take waiting: List<Unmet>, count: Size, turns: Turns) -> Meeting {
  proved require are_fresh(waiting, count)

  claim result.is_on(count)

  var met = List<Unmet>(), units = List<Unmet>()
  while next_free(waiting, turns) is some(position) {
    decreases waiting.size

    chosen = waiting.remove(position)
    unit = chosen.normalized()
    for edit other in waiting { other.subtract(unit) }
    met.push(chosen)
    units.push(unit)
  }

  Meeting { met, units, forced: waiting }
}

// Finds a share that makes a free pin seem forced, or that magnifies rounding into a conflict.
fn Meeting.dominant_channel(self, elapsed: F64) -> Int? {
  proved require every i, other in @met { other.overlaps.size == i }
  proved require every forced in @forced { forced.shares.size == @met.size }

  for forced in @forced {
    position = dominant_share(forced.shares, covered_share) else continue
    if is_significant(forced.variance()) or not forced.is_negligible(@met, elapsed) {
      return @met[position].pin.channel
    }
  }

  none
}

spec fn are_fresh(pins: [Unmet], count: Size) -> Bool {
  every unmet in pins { unmet.is_after(0, count) }
}

// It's for a path with `count` channels, and this many pins were met before it.
spec fn Unmet.is_after(self, earlier: Int, count: Size) -> Bool {
  @direction.size == count
    and 0 <= @pin.channel < count
    and @shares.size == earlier
    and @overlaps.size == earlier
}

spec fn Meeting.is_on(self, count: Size) -> Bool {
  (every i, unmet in @met { unmet.is_after(i, count) })
    and @forced.all(unmet => unmet.is_after(@met.size, count))
    and @units.all(unit => unit.direction.size == count)
}

// Chooses the pin to meet next, or none if the rest are forced. One that's nearly forced goes late,
// since dividing by its deviation would magnify the rounding in all that follow it.
fn next_free(waiting: [Unmet], turns: Turns) -> Size? {
  claim if result is some(position) { position < waiting.size }

  var first = Int.max_value(), largest = 0.0
  for unmet in waiting {
    own = turns.turn_of(unmet.pin.channel)
    if own > first or unmet.is_forced() { continue }
    largest = if own < first { unmet.deviation() } else { max(largest, unmet.deviation()) }
    first = own
  }

  waiting.find_where(
    unmet => turns.turn_of(unmet.pin.channel) == first
      and much_freer * unmet.deviation() >= largest
      and not unmet.is_forced()
  )
}

fn Unmet.is_forced(self) -> Bool { is_determined(@variance(), @shares) }

fn Unmet.weight(self) -> F64 { @shares.sum(share => share.abs()) }
fn Unmet.variance(self) -> F64 { dot(@direction, @direction) }

// Returns the share of its channel's standard deviation that's left.
fn Unmet.deviation(self) -> F64 { @variance().sqrt() }

// Scales the direction to a length of 1, and counts the pin among those that have been met.
fn Unmet.normalized(self) -> Unmet {
  claim result.direction.size == @direction.size and result.shares.size == @shares.size + 1

  deviation = @deviation()
  Unmet {
    pin: @pin,
    direction: @direction.map(x => x / deviation),
    demand: @demand.divided_by(deviation),
    shares: List.filled_by(
      @shares.size + 1,
      i => (if i < @shares.size { @shares[i] } else { 1.0 }) / deviation,
    ),
  }
}

// Leaves what's still to be met once a normalized pin has been met too.
fn Unmet.subtract(edit self, unit: Unmet) {
  require unit.direction.size == @direction.size, unit.shares.size == @shares.size + 1

  claim @direction.size == old @direction.size and @shares.size == unit.shares.size
  claim @overlaps.size == old @overlaps.size + 1 and identical(@pin, old @pin)

  overlap = dot(@direction, unit.direction)
  @shares.push(0.0)
  add_scaled(edit @direction, unit.direction, -overlap)
  add_scaled(edit @shares, unit.shares, -overlap)
  @demand = @demand.less(unit.demand, overlap)
  @overlaps.push(overlap)
}

fn Unmet.forced_by(self, met: [Unmet]) -> Forced {
  require met.size == @shares.size

  claim every (pin, _) in result.mix {
    identical(pin, @pin) or any other in met { identical(pin, other.pin) }
  }

  var mix = List.filled_by(met.size, i => (met[i].pin, @shares[i]))
  mix.push((@pin, 1.0))
  Forced { channel: @pin.channel, mix }
}

// Returns how far one constraint moves this channel, through its own pin and through the later
// ones that follow it. Those may cancel, but the rounding in them doesn't.
fn Unmet.pull(self, met: [Unmet], position: Size) -> F64 {
  require position < met.size == @shares.size
  proved require every i, other in met { other.overlaps.size == i }

  var pull = (@shares[position] * met[position].deviation()).abs()
  for later in position + 1..met.size {
    pull += (@shares[later] * met[later].overlaps[position]).abs()
  }

  pull
}

// Says whether a forced pin is close enough, `elapsed` ticks after the start.
fn Unmet.is_negligible(self, met: [Unmet], elapsed: F64) -> Bool {
  require met.size == @shares.size
  proved require every i, other in met { other.overlaps.size == i }

  demand = @excused(met, elapsed, motion_tolerance)
  demand.offset.amount.is_finite() and demand.is_negligible()
}

// Returns a forced pin's demand, with all that it's allowed to miss by.
fn Unmet.excused(self, met: [Unmet], elapsed: F64, max_doubt: F64) -> Demand {
  require met.size == @shares.size
  proved require every i, other in met { other.overlaps.size == i }

  // The channel may still have a trace of its own motion.
  var demand = @demand.widened(max_deviations * @deviation() * elapsed.sqrt())

  for i, other in met {
    // A weight that should be zero is often a speck of rounding, so all of a tiny one is in doubt.
    pull = @pull(met, i)
    doubt = min(2.0 * pull, max_doubt) / other.deviation()
    demand = demand.allowing_for(other.demand, @shares[i], doubt)

    // Such a speck of a large drift could also cancel the drift that's really left.
    if @shares[i].abs() <= motion_tolerance {
      speck = @shares[i].abs() + F64.epsilon() * pull / other.deviation()
      demand.rise.tolerance += 2.0 * speck * other.demand.drift.abs()
    }
  }

  demand
}
