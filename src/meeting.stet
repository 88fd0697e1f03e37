// Meets the pins of one tick in turn, by the Gram-Schmidt process, until the rest are forced. It
// only works out what's left of those, and allowance.stet judges whether that's too much.
import math { dot }
import ./correlation { is_determined }
import ./demand { Demand }
import ./gaussian { add_scaled }
import ./setup { Pin }
import ./turns { Turns }

// A pin waits if another has this many times as much deviation left. Otherwise pins keep their
// order, which decides the last digits of a seed's path.
const much_freer = 4.0

// What a pin asks of the factors, which is to move this far in its channel's direction.
pub data Request { pin: Pin, direction: List<F64>, demand: Demand }

// The pins that were met, in order, and those that they force.
pub data Meeting { met: List<Met>, forced: List<Forced> }

// A pin whose channel had motion of its own, beyond those that were met before it.
pub data Met {
  pin: Pin,
  // What those pins left of its demand, and of its channel's standard deviation.
  demand: Demand,
  deviation: F64,
  // How far its channel follows each of their axes.
  overlaps: List<F64>,
  axis: Axis,
}

// The motion that a met pin fixes. Its direction has a length of 1, and is at right angles to the
// earlier axes. It's made of these shares of the pins that have been met, its own included.
pub data Axis { direction: List<F64>, demand: Demand, shares: List<F64> }

// A pin whose channel the met pins determine. Adding these shares of them to it makes a mix that
// the factors leave almost still. The direction is the mix's trace of motion, and the demand is its
// miss.
pub data Forced { pin: Pin, direction: List<F64>, demand: Demand, shares: List<F64> }

// A pin that's neither yet. What's left of its request is the whole, plus these shares of the met.
type Waiting { rest: Request, shares: List<F64> = [], overlaps: List<F64> = [] }

// The requests are for a path with `count` channels.
pub fn Meeting.new(requests: [Request], count: Size, turns: Turns) -> Meeting {
  proved require are_on(requests, count)

  claim result.is_on(count)

  var waiting = requests.map(request => Waiting { rest: request }), met = List<Met>()
  while next_free(waiting, turns) is some(position) {
    decreases waiting.size
    invariant every other in waiting { other.is_after(met.size, count) }
    invariant every i, other in met { other.overlaps.size == i and other.is_on(count) }

    chosen = waiting.remove(position).into_met()
    for i in 0..waiting.size {
      invariant every j, other in waiting {
        other.is_after(if j < i { met.size + 1 } else { met.size }, count)
      }

      waiting[i].subtract(chosen.axis)
    }

    met.push(chosen)
  }

  var forced = List<Forced>()
  for other in take waiting { forced.push(other.into_forced()) }

  Meeting { met, forced }
}

// Chooses the pin to meet next, or none if the rest are forced. One that's nearly forced goes late,
// since dividing by its deviation would magnify the rounding in all that follow it.
fn next_free(waiting: [Waiting], turns: Turns) -> Size? {
  claim if result is some(position) { position < waiting.size }

  var first_turn = Int.max_value(), largest = 0.0
  for candidate in waiting {
    turn = turns.turn_of(candidate.rest.pin.channel)
    if turn > first_turn or candidate.is_forced() { continue }
    deviation = candidate.deviation()
    largest = if turn < first_turn { deviation } else { max(largest, deviation) }
    first_turn = turn
  }

  waiting.find_where(
    candidate => turns.turn_of(candidate.rest.pin.channel) == first_turn
      and much_freer * candidate.deviation() >= largest
      and not candidate.is_forced()
  )
}

// These are the shares of its channel's variance and standard deviation that are left.
fn Waiting.variance(self) -> F64 { dot(@rest.direction, @rest.direction) }
fn Waiting.deviation(self) -> F64 { @variance().sqrt() }

fn Waiting.is_forced(self) -> Bool { is_determined(@variance(), @shares) }

// Leaves what's still to be met once the factors have moved along one more axis.
fn Waiting.subtract(edit self, axis: Axis) {
  require axis.direction.size == @rest.direction.size, axis.shares.size == @shares.size + 1

  claim @rest.direction.size == old @rest.direction.size and @shares.size == axis.shares.size
  claim @overlaps.size == old @overlaps.size + 1 and identical(@rest.pin, old @rest.pin)

  overlap = dot(@rest.direction, axis.direction)
  @shares.push(0.0)
  add_scaled(edit @rest.direction, axis.direction, -overlap)
  add_scaled(edit @shares, axis.shares, -overlap)
  @rest.demand = @rest.demand.less(axis.demand, overlap)
  @overlaps.push(overlap)
}

fn Waiting.into_met(take self) -> Met {
  claim result.axis.direction.size == (old self).rest.direction.size
    and result.axis.shares.size == (old self).shares.size + 1

  deviation = @deviation()
  axis = Axis {
    direction: @rest.direction.map(weight => weight / deviation),
    demand: @rest.demand.divided_by(deviation),
    shares: List.filled_by(
      @shares.size + 1,
      i => (if i < @shares.size { @shares[i] } else { 1.0 }) / deviation,
    ),
  }

  Met { pin: @rest.pin, demand: @rest.demand, deviation, overlaps: take @overlaps, axis }
}

fn Waiting.into_forced(take self) -> Forced {
  Request { pin, direction, demand } = take @rest
  Forced { pin, direction, demand, shares: take @shares }
}

// Returns how many times larger rounding gets, in telling this axis from the earlier ones.
pub fn Axis.magnification(self) -> F64 { @shares.sum(share => share.abs()) }

// Returns the share of its channel's variance that the met pins leave.
pub fn Forced.variance(self) -> F64 { dot(@direction, @direction) }

// These say that each thing is for a path with `count` channels.

pub spec fn are_on(requests: [Request], count: Size) -> Bool {
  every request in requests { request.is_on(count) }
}

pub spec fn Request.is_on(self, count: Size) -> Bool {
  @direction.size == count and 0 <= @pin.channel < count
}

pub spec fn Meeting.is_on(self, count: Size) -> Bool {
  @is_in_order()
    and @met.all(met => met.is_on(count))
    and @forced.all(forced => forced.is_on(count))
}

pub spec fn Met.is_on(self, count: Size) -> Bool {
  @axis.direction.size == count and 0 <= @pin.channel < count
}

pub spec fn Forced.is_on(self, count: Size) -> Bool {
  @direction.size == count and 0 <= @pin.channel < count
}

// This also says how many pins were met before it.
spec fn Waiting.is_after(self, earlier: Int, count: Size) -> Bool {
  @rest.is_on(count) and @shares.size == earlier and @overlaps.size == earlier
}

// Each pin has an overlap or a share for every one that was met before it.
pub spec fn Meeting.is_in_order(self) -> Bool {
  (every i, met in @met { met.overlaps.size == i })
    and @forced.all(forced => forced.shares.size == @met.size)
}
