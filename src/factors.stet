// Draws the factors, which are independent standard Brownian motions, at the ticks that have pins.
//
// A pin on one channel fixes only one mix of the factors, and tells something about the channels
// that are correlated with it, both before and after its tick. So this runs a Kalman filter forward
// through the pins and then samples backward, which gives the exact conditional distribution.
import ./gaussian { Gaussian, unit_vector }
import ./noise
import ./point { distance }
import ./real { Real }

// Says that `dot(direction, factors) == value`.
pub data Constraint<N: Real> { direction: List<N>, value: N }

// None of a stop's directions is a mix of its others.
pub data Stop<N: Real> {
  tick: Int,
  constraints: List<Constraint<N>>,
  // This stop's constraints override all that the earlier ones said about the factors' means.
  is_centered: Bool = false,
}

// Returns the factors at each stop. They're zero at `start`, and the stops follow it in order. With
// no seed, it returns their means.
internal fn draw<N: Real>(seed: u64?, count: Size, start: Int, stops: [Stop<N>]) -> List<List<N>> {
  require count >= 1
  proved require are_valid(stops, count, start)

  claim result.size == stops.size and result.all(row => row.size == count)

  var filtered = filter(count, start, stops), drawn = List<List<N>>()
  while filtered.pop() is some(from_earlier_pins) {
    invariant filtered.all(earlier => earlier.mean.size == count)
    invariant drawn.all(row => row.size == count)

    position = filtered.size
    tick = stops[position].tick
    belief = if drawn.last() is some(later) {
      given_later(from_earlier_pins, distance(tick, stops[position + 1].tick), later)
    } else {
      from_earlier_pins
    }

    drawn.push(
      if seed is some(key) {
        belief.sample(noise.normals(key, tick, belief.width()).map(N.of))
      } else {
        belief.mean
      }
    )
  }

  drawn.reverse()
  drawn
}

// Returns the distribution at each stop, given the constraints up to and including that stop.
fn filter<N: Real>(count: Size, start: Int, stops: [Stop<N>]) -> List<Gaussian<N>> {
  require count >= 1
  proved require are_valid(stops, count, start)

  claim result.size == stops.size and result.all(belief => belief.mean.size == count)

  var filtered = List<Gaussian<N>>(), belief = Gaussian<N>.zero(count), tick = start
  for stop in stops {
    belief = with_later(belief, distance(tick, stop.tick)).marginal(count)

    // Otherwise a huge mean at an earlier stop would leave its rounding behind.
    if stop.is_centered { belief.mean = List.filled(count, N.of(0.0)) }
    for constraint in stop.constraints { belief.observe(constraint.direction, constraint.value) }
    filtered.push(belief)
    tick = stop.tick
  }

  filtered
}

// Returns the joint distribution of the factors after `elapsed` more ticks, and the factors now.
fn with_later<N: Real>(now: Gaussian<N>, elapsed: u64) -> Gaussian<N> {
  claim result.mean.size == 2 * now.mean.size

  count = now.mean.size
  deviation = N.of_ticks(elapsed).root()
  later_rows = List.filled_by(
    count,
    i => now.spread[i] + unit_vector<N>(count, i).map(x => x.times(deviation)),
  )
  now_rows = now.spread.map(row => row + List.filled(count, N.of(0.0)))

  // allow(slow-guard): testing each row's size costs less than building the rows.
  Gaussian { mean: now.mean + now.mean, spread: later_rows + now_rows }
}

// Returns the distribution of the factors now, given their values after `elapsed` more ticks.
fn given_later<N: Real>(now: Gaussian<N>, elapsed: u64, later: [N]) -> Gaussian<N> {
  require later.size == now.mean.size

  claim result.mean.size == now.mean.size

  count = later.size
  var joint = with_later(now, elapsed)
  for i, value in later { joint.observe(unit_vector(2 * count, i), value) }
  var mean = take joint.mean, spread = take joint.spread
  Gaussian { mean: mean.split_off(count), spread: spread.split_off(count) }
}

// The stops follow `start` in order, and each constraint has a weight for every factor.
pub spec fn are_valid<N: Real>(stops: [Stop<N>], count: Size, start: Int) -> Bool {
  every i, stop in stops {
    (if i == 0 { start } else { stops[i - 1].tick }) <= stop.tick
      and stop.constraints.all(constraint => constraint.direction.size == count)
  }
}
