// Judges a forced pin, by how far rounding and its own trace of motion allow it to miss.
import ./correlation { is_significant }
import ./demand { Demand }
import ./meeting { Forced, Meeting, Met, Request, are_on }
import ./turns { Turns, dominant_share, until_balanced }

// The correlations are rounded, so a forced pin may miss by this share of the random motion that
// the other pins call for.
pub const motion_tolerance = 1e-8

// That covers a lost variance of 1e-9 in a channel that the forced one holds this much of.
const covered_share = 10.0

// A normal number is practically never this many standard deviations from its mean.
const max_deviations = 10.0

// Meets the pins in an order that's fair to those which are forced. If one suffers for holding a
// huge share of another, that other is judged in its place.
pub fn fair_meeting(requests: [Request], count: Size, elapsed: F64) -> Meeting {
  proved require are_on(requests, count)

  claim result.is_on(count)

  until_balanced(
    Meeting.new(requests, count, Turns.equal()),
    requests.size,
    attempt => dominant_channel(attempt, elapsed),
    (_, turns) => Meeting.new(requests, count, turns),
  )
}

// Finds a share that makes a free pin seem forced, or that magnifies rounding into a conflict.
fn dominant_channel(meeting: Meeting, elapsed: F64) -> Int? {
  proved require meeting.is_in_order()

  for forced in meeting.forced {
    position = dominant_share(forced.shares, covered_share) else continue
    if is_significant(forced.variance()) or not is_close_enough(forced, meeting.met, elapsed) {
      return meeting.met[position].pin.channel
    }
  }

  none
}

// Says whether a forced pin is within its allowance, `elapsed` ticks after the start.
pub fn is_close_enough(forced: Forced, met: [Met], elapsed: F64) -> Bool {
  require met.size == forced.shares.size
  proved require every i, other in met { other.overlaps.size == i }

  miss = miss_with_allowance(forced, met, elapsed, motion_tolerance)
  miss.offset.amount.is_finite() and miss.is_negligible()
}

// Returns what a forced pin misses by, with tolerances that hold all that it's allowed to.
pub fn miss_with_allowance(forced: Forced, met: [Met], elapsed: F64, max_doubt: F64) -> Demand {
  require met.size == forced.shares.size
  proved require every i, other in met { other.overlaps.size == i }

  // The channel may still have a trace of its own motion.
  var miss = forced.demand.widened(max_deviations * forced.variance().sqrt() * elapsed.sqrt())

  for i, other in met {
    (share, pull) = (forced.shares[i], pull_on(forced, met, i))

    // A weight that should be zero is often a speck of rounding, so all of a tiny one is in doubt.
    doubt = min(2.0 * pull, max_doubt) / other.deviation
    miss = miss.allowing_for(other.demand, share, doubt)

    // Such a speck of a large drift could also cancel the drift that's really left.
    if share.abs() <= motion_tolerance {
      speck = share.abs() + F64.epsilon() * pull / other.deviation
      miss.rise.tolerance += 2.0 * speck * other.demand.drift.abs()
    }
  }

  miss
}

// Returns how far one met pin's axis moves the forced channel, through that pin and through the
// later ones that follow it. Those may cancel, but the rounding in them doesn't.
fn pull_on(forced: Forced, met: [Met], position: Size) -> F64 {
  require position < met.size == forced.shares.size
  proved require every i, other in met { other.overlaps.size == i }

  var pull = (forced.shares[position] * met[position].deviation).abs()
  for later in position + 1..met.size {
    pull += (forced.shares[later] * met[later].overlaps[position]).abs()
  }

  pull
}
