// Draws the factors, which are independent standard Brownian motions, at the ticks that have pins.
//
// A pin on one channel fixes only one mix of the factors, and tells something about the channels
// that are correlated with it, both before and after its tick. So this runs a Kalman filter forward
// through the pins and then samples backward, which gives the exact conditional distribution.
import ./bridge { distance }
import ./gaussian { Gaussian, unit_vector }
import ./noise

// Says that `dot(direction, factors) == value`.
pub data Constraint { direction: List<F64>, value: F64 }

// The directions of one stop's constraints are orthogonal, and have a length of 1.
pub data Stop {
  tick: Int,
  constraints: List<Constraint>,
  // The constraints so far leave every factor a mean of zero here.
  is_centered: Bool = false,
}

// Returns the factors at each stop. They're zero at `start`, and the stops follow it in order.
pub fn draw(seed: u64, count: Size, start: Int, stops: [Stop]) -> List<List<F64>> {
  require count >= 1
  proved require are_valid(stops, count, start)

  claim result.size == stops.size and result.all(row => row.size == count)

  var filtered = filter(count, start, stops), drawn = List<List<F64>>()
  while filtered.pop() is some(from_earlier_pins) {
    invariant filtered.all(earlier => earlier.mean.size == count)
    invariant drawn.all(row => row.size == count)

    position = filtered.size
    tick = stops[position].tick
    belief = if drawn.last() is some(later) {
      given_later(from_earlier_pins, distance(tick, stops[position + 1].tick), later)
    } else {
      from_earlier_pins
    }

    drawn.push(belief.sample(noise.normals(seed, tick, belief.width())))
  }

  drawn.reverse()
  drawn
}

// Returns the distribution at each stop, given the constraints up to and including that stop.
fn filter(count: Size, start: Int, stops: [Stop]) -> List<Gaussian> {
  require count >= 1
  proved require are_valid(stops, count, start)

  claim result.size == stops.size and result.all(belief => belief.mean.size == count)

  var filtered = List<Gaussian>(), belief = Gaussian.zero(count), tick = start
  for stop in stops {
    belief = with_later(belief, distance(tick, stop.tick)).marginal(count)
    for constraint in stop.constraints { belief.observe(constraint.direction, constraint.value) }

    // Otherwise a huge mean at an earlier stop would leave its rounding behind.
    if stop.is_centered { belief.mean = List.filled(count, 0.0) }
    filtered.push(belief)
    tick = stop.tick
  }

  filtered
}

// Returns the joint distribution of the factors after `elapsed` more ticks, and the factors now.
fn with_later(now: Gaussian, elapsed: u64) -> Gaussian {
  claim result.mean.size == 2 * now.mean.size

  count = now.mean.size
  deviation = F64(elapsed).sqrt()
  later_rows =
    List.filled_by(count, i => now.spread[i] + unit_vector(count, i).map(x => x * deviation))
  now_rows = now.spread.map(row => row + List.filled(count, 0.0))

  // allow(slow-guard): testing each row's size costs less than building the rows.
  Gaussian { mean: now.mean + now.mean, spread: later_rows + now_rows }
}

// Returns the distribution of the factors now, given their values after `elapsed` more ticks.
fn given_later(now: Gaussian, elapsed: u64, later: [F64]) -> Gaussian {
  require later.size == now.mean.size

  claim result.mean.size == now.mean.size

  count = later.size
  var joint = with_later(now, elapsed)
  for i, value in later { joint.observe(unit_vector(2 * count, i), value) }
  var mean = take joint.mean, spread = take joint.spread
  Gaussian { mean: mean.split_off(count), spread: spread.split_off(count) }
}

// The stops follow `start` in order, and each constraint has a weight for every factor.
spec fn are_valid(stops: [Stop], count: Size, start: Int) -> Bool {
  every i, stop in stops {
    (if i == 0 { start } else { stops[i - 1].tick }) <= stop.tick
      and stop.constraints.all(constraint => constraint.direction.size == count)
  }
}
