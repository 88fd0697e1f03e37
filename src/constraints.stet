// Turns the pins of one tick into constraints on the factors.
import ./allowance { fair_meeting, is_close_enough }
import ./bridge { Motion }
import ./bystanders { Review }
import ./correlation { is_square }
import ./demand { Demand }
import ./factors { Constraint }
import ./meeting { Forced, Meeting, Request }
import ./pins { Trend }
import ./setup { Pin, SetupError }

// The pins of one tick: those that the factors must meet, in order, and those that they force.
pub data Pinning {
  tick: Int,
  met: List<Pin>,
  forced: List<Forced>,
  // How many times larger rounding gets, in telling the met pins' channels apart.
  magnification: F64,
}

pub fn Pinning.has_pins_on(self, channels: Set<Int>) -> Bool {
  channels.all(
    channel => @met.any(pin => pin.channel == channel)
      or @forced.any(forced => forced.pin.channel == channel)
  )
}

// Makes orthogonal constraints for the pins of one tick after the start, which are sorted by
// channel. A channel that has no volatility adds no constraint. Nor does one that the other pinned
// channels determine, and its pin is refused if it's anywhere else.
//
// Pins at different ticks never conflict, since the factors can go anywhere within one tick.
pub fn constraints(
  tick: Int,
  pins: [Pin],
  trend: Trend,
  motion: Motion,
  correlation: List<List<F64>>?,
) -> (List<Constraint<F64>>, Pinning) fails SetupError {
  require trend.origins.size == motion.volatilities.size
  proved require trend.start <= tick
  proved require if correlation is some(matrix) { is_square(matrix, trend.origins.size) }
  proved require every pin in pins {
    trend.start <= pin.tick and 0 <= pin.channel < trend.origins.size
  }

  claim if succeeds {
    result.0.all(constraint => constraint.direction.size == trend.origins.size)
  }

  claim if succeeds { result.1.tick == tick and result.1.is_on(trend.origins.size) }

  claim never fails :conflicting_pins(_, _)
  claim if fails {
    correlation is not none and pins.any(pin => pin.channel != pins[0].channel)
  }

  var requests = List<Request>()
  for pin in pins {
    target = trend.target(pin)
    is_repeat = requests.last() is some(last) and last.pin.channel == pin.channel
    if target.volatility == 0.0 or is_repeat { continue }
    direction = motion.loadings[pin.channel]
    requests.push(Request { pin, direction, demand: Demand.of(target) })
  }

  elapsed = trend.elapsed(tick)
  whole = fair_meeting(requests, trend.origins.size, elapsed)

  // Only a pin on another channel can force this one, and only through a correlation.
  if correlation is some(matrix) and pins.any(pin => pin.channel != pins[0].channel) {
    for forced in whole.forced {
      if not is_close_enough(forced, whole.met, elapsed) { fail :unreachable_pin(forced.pin) }
    }

    review = Review { requests, whole, matrix, elapsed }
    if review.hidden_conflict() is some(pin) { fail :unreachable_pin(pin) }
  }

  Meeting { met, forced } = take whole
  met_pins = met.map(other => other.pin)
  var found = List<Constraint<F64>>(), magnification = 1.0
  for other in take met {
    axis = take other.axis
    magnification = max(magnification, axis.magnification())
    found.push(Constraint { value: axis.demand.offset.amount, direction: take axis.direction })
  }

  (found, Pinning { tick, met: met_pins, forced, magnification })
}

// Every pin is for a path with this many channels, and a forced one has a share of each that's met.
pub spec fn Pinning.is_on(self, count: Size) -> Bool {
  @met.all(pin => 0 <= pin.channel < count)
    and @forced.all(forced => forced.is_on(count) and forced.shares.size == @met.size)
}

// The pinnings follow `start` in order, and are for a path with this many channels.
pub spec fn are_in_order(pinnings: [Pinning], count: Size, start: Int) -> Bool {
  every i, pinning in pinnings {
    start <= pinning.tick
      and (i == 0 or pinnings[i - 1].tick <= pinning.tick)
      and pinning.is_on(count)
  }
}
