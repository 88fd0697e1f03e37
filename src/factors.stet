// Draws the factors, which are independent standard Brownian motions, at the ticks that have pins.
//
// A pin on one channel fixes only one mix of the factors, and tells something about the channels
// that are correlated with it, both before and after its tick. So this runs a Kalman filter forward
// through the pins and then samples backward, which gives the exact conditional distribution.
import ./bridge { distance }
import ./gaussian { Gaussian, unit_vector }
import ./noise

// Says that `dot(direction, factors) == value`.
pub data Constraint { direction: List<F64>, value: F64 }

// The directions of one stop's constraints are orthogonal, and have a length of 1.
pub data Stop { tick: Int, constraints: List<Constraint> }

// Returns the factors at each stop. They're zero at `start`, and the stops follow it in order.
pub fn draw(seed: u64, count: Size, start: Int, stops: [Stop]) -> List<List<F64>> {
  claim result.size == stops.size

  var filtered = filter(count, start, stops), drawn = List<List<F64>>()
  while filtered.pop() is some(from_earlier_pins) {
    position = filtered.size
    tick = stops[position].tick
    belief = if drawn.last() is some(later) {
      given_later(from_earlier_pins, distance(tick, stops[position + 1].tick), later)
    } else {
      from_earlier_pins
    }

    drawn.push(belief.sample(noise.normals(seed, tick, belief.spread[0].size)))
  }

  drawn.reverse()
  drawn
}

// Returns the distribution at each stop, given the constraints up to and including that stop.
fn filter(count: Size, start: Int, stops: [Stop]) -> List<Gaussian> {
  claim result.size == stops.size

  var filtered = List<Gaussian>(), belief = Gaussian.zero(count), tick = start
  for stop in stops {
    belief = with_later(belief, distance(tick, stop.tick)).marginal(count)
    for constraint in stop.constraints { belief.observe(constraint.direction, constraint.value) }
    filtered.push(belief)
    tick = stop.tick
  }

  filtered
}

// Returns the joint distribution of the factors after `elapsed` more ticks, and the factors now.
fn with_later(now: Gaussian, elapsed: u64) -> Gaussian {
  count = now.mean.size
  deviation = F64(elapsed).sqrt()
  later_rows =
    List.filled_by(count, i => now.spread[i] + unit_vector(count, i).map(x => x * deviation))
  now_rows = now.spread.map(row => row + List.filled(count, 0.0))
  Gaussian { mean: now.mean + now.mean, spread: later_rows + now_rows }
}

// Returns the distribution of the factors now, given their values after `elapsed` more ticks.
fn given_later(now: Gaussian, elapsed: u64, later: [F64]) -> Gaussian {
  count = later.size
  var joint = with_later(now, elapsed)
  for i, value in later { joint.observe(unit_vector(2 * count, i), value) }
  Gaussian { mean: joint.mean.split_off(count), spread: joint.spread.split_off(count) }
}
