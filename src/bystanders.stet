// A pin with large numbers is roughly rounded, and excuses a large miss in each pin that it helps
// to force. Two of those misses may add up to a conflict that it has no part in. So the pins of a
// tick are judged again without the largest, and so on down.
import math { dot }
import ./allowance { fair_meeting, miss_with_allowance, motion_tolerance }
import ./correlation { is_square }
import ./demand { Demand, Measure }
import ./meeting { Forced, Meeting, Met, Request, are_on }
import ./setup { Pin }

// Pins are left out together if the misses that they excuse are within this ratio.
const much_larger = 4.0

// A few close channels magnify the matrix's rounding more than they do among the rest, so a group
// gets this in place of `motion_tolerance`.
const group_tolerance = 1e-7

// A covariance this small, for each share in a mix, may be only the rounding of the matrix.
const rounded_covariance = 1e-9

// A shift is worked out to this share of all the motion that the pins call for.
const float_precision = 1e-14

// However large that is, it only counts for this share of the shift, or of one tick's motion.
const shift_precision = 1e-4

// All the pins of a tick that's `elapsed` ticks after the start, and how they were met together.
pub data Review { requests: [Request], whole: read Meeting, matrix: [List<F64>], elapsed: F64 }

// Returns a pin that conflicts with others, though that's excused when they're all met together.
pub fn Review.hidden_conflict(self) -> Pin? {
  proved require @is_valid()

  if @whole.forced.is_empty() { return none }
  if @conflict_among_smaller(demand => demand.offset) is some(pin) { return pin }

  // A pin's offset and its rise must both pass, and with drift another pin may be largest in each.
  if @requests.all(request => request.demand.drift == 0.0) { return none }
  @conflict_among_smaller(demand => demand.rise)
}

// Judges ever smaller groups, each of which leaves out the pins that were largest by this measure.
fn Review.conflict_among_smaller(self, measure: pure fn(Demand) -> Measure) -> Pin? {
  proved require @is_valid()

  var excuses = @requests.map(request => largest_excuse(measure(request.demand)))
  for _ in 0..@requests.size {
    limit = (excuses.max() else break) / much_larger
    excuses.retain(excuse => excuse < limit)
    if excuses.size < 2 { break }

    smaller = @requests.filter(request => largest_excuse(measure(request.demand)) < limit)
    group = fair_meeting(smaller, @matrix.size, @elapsed)
    if group.forced.is_empty() { break }
    if @conflict_in(group) is some(pin) { return pin }
  }

  none
}

// Returns the largest miss that a pin can excuse in another, for each share of it.
fn largest_excuse(measure: Measure) -> F64 {
  measure.tolerance + motion_tolerance * measure.amount.abs()
}

// Returns a pin that misses within a group, unless the pins that were left out explain that.
fn Review.conflict_in(self, group: Meeting) -> Pin? {
  proved require @is_valid() and group.is_on(@matrix.size)

  for forced in group.forced {
    miss = miss_with_allowance(forced, group.met, @elapsed, group_tolerance)
    if miss.is_negligible() { continue }
    is_explained = if @requests.any(other => @moves_with(forced, group, other)) {
      @is_within_reach(forced, miss)
    } else {
      @is_where_rounding_puts_it(forced, miss)
    }

    if not is_explained { return forced.pin }
  }

  none
}

// Says whether a forced pin's mix really moves with another pin's channel. A tiny covariance
// doesn't count if it's only what rounding has left of larger correlations.
fn Review.moves_with(self, forced: Forced, group: Meeting, other: Request) -> Bool {
  proved require @is_valid() and group.is_on(@matrix.size) and other.is_on(@matrix.size)
  proved require forced.is_on(@matrix.size) and forced.shares.size == group.met.size

  correlations = @matrix[other.pin.channel]
  covariance = sum_over_mix(forced, group.met, (channel, share) => share * correlations[channel])
  involvement = sum_over_mix(forced, group.met, (channel, _) => correlations[channel].abs())

  // The rounding grows with the shares of the group's pins in both.
  weight = sum_over_mix(forced, group.met, (_, share) => share.abs())
  other_weight = 1.0 + group.met.sum(
    met => dot(met.axis.direction, other.direction).abs() * met.axis.magnification()
  )
  rounding = min(rounded_covariance * weight * other_weight, involvement / 2.0)
  covariance.abs() > max(rounding, F64.epsilon() * weight)
}

// Adds up a term for each channel in a forced pin's mix, given that channel and its share.
inline fn sum_over_mix(forced: Forced, met: [Met], term: fn(Int, F64) -> F64) -> F64 {
  var sum = 0.0
  for i, other in met { sum += term(other.pin.channel, forced.shares[i]) }
  sum + term(forced.pin.channel, 1.0)
}

// Says whether all the pins move a mix far enough, by its trace of motion, to explain its miss.
fn Review.is_within_reach(self, forced: Forced, miss: Demand) -> Bool {
  proved require @whole.is_on(forced.direction.size)

  var rest = miss
  for met in @whole.met {
    (motion, overlap) = (met.axis.demand, dot(forced.direction, met.axis.direction))
    rest = rest.less(motion, overlap).allowing_for(motion, overlap, 2.0 * overlap.abs())
  }

  rest.is_negligible()
}

// A trace of motion that's only rounding excuses nothing. But a path's own values show it, so a pin
// may miss by just the shift that it gives the mix.
fn Review.is_where_rounding_puts_it(self, forced: Forced, miss: Demand) -> Bool {
  proved require @whole.is_on(forced.direction.size)

  var motion = 0.0, shift = 0.0
  for met in @whole.met {
    move = met.axis.demand.offset.amount
    motion += move.abs()
    shift += dot(forced.direction, met.axis.direction) * move
  }

  noise = float_precision * motion
  expected = if shift.abs() > noise { shift } else { 0.0 }
  doubt = min(noise, shift_precision * max(expected.abs(), 1.0))
  (miss.offset.amount - expected).abs() <= miss.offset.tolerance + doubt
    and (miss.rise.amount - miss.drift - expected).abs() <= miss.rise.tolerance + doubt
}

pub spec fn Review.is_valid(self) -> Bool {
  is_square(@matrix, @matrix.size)
    and are_on(@requests, @matrix.size)
    and @whole.is_on(@matrix.size)
}
