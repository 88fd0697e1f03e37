// Finds the pins that are so abrupt that rounding misplaces another channel, and corrects that.
//
// After a long gap, a channel that's just been pinned is known to a tick's motion, and one that
// hasn't may be billions of those from its course. Rounding leaves a speck of the second in the
// first. If a pin then leaps, that speck is taken to explain some of it, which moves the second.
// That's the main one of three risks, each of which has a method of `Step`.
import ./alignment { aligned, largest_difference, largest_step, rounded_weight }
import ./correlation { tenth_decimal }
import ./course { Course }
import ./drawing { Drawing, finer_drawing }
import ./plan { Plan }
import ./point { distance }
import ./real { Real }

// A path is left as it is if it's within this many standard deviations of where it should be.
const unnoticeable = 1e-4

// A step of up to this many standard deviations is no leap.
const ordinary_step = 10.0

// Rounding that no long gap and leap have magnified may reach this many.
const ordinary_error = 0.05

// A move comes from several sums and products, so even a right one is off by a few times the
// rounding of one. This is a margin for that, and not an exact count.
const roundings_per_move = 10.0

// The positions of the pinnings whose steps may have misplaced a channel, how much rounding there
// is in each weight, and how many standard deviations off the drawing may be.
pub data Suspicion { steps: Map<Int, F64>, rounding: F64, allowed_error: F64 }

// Returns none if no step can have misplaced a channel. It only estimates, which spares most paths
// the time of a second drawing.
internal fn suspicion<N: Real>(plan: Plan, drawn: Drawing<N>) -> Suspicion? {
  proved require drawn.is_of(plan)

  // Measuring a singular matrix's specks takes time, so they're first taken to be at their worst.
  is_singular = drawn.loadings.all(row => row[row.size - 1].rounded() == 0.0)
  steps =
    risky_steps(plan, drawn.moves, N.precision() + (if is_singular { rounded_weight } else { 0.0 }))
  if steps.is_empty() { return none }

  specks = largest_difference(drawn.loadings, aligned(drawn.loadings, plan.pinnings, steps))
  rounding = N.precision() + specks
  allowed_error = try risky_steps(plan, drawn.moves, rounding).values().min()
  Suspicion { steps, rounding, allowed_error }
}

// Draws the path again about the same course, in finer numbers and with no specks. Returns none if
// the first drawing was close enough, so that a path which was right keeps its bits.
internal fn corrected<N: Real, Finer: Real>(
  drawn: Drawing<N>,
  course: Course,
  suspected: Suspicion,
) -> Drawing<Finer>? {
  proved require drawn.is_of(course.plan)

  claim if result is some(finer) { finer.is_of(course.plan) }

  plan = course.plan
  finer =
    finer_drawing(course, aligned(plan.finer_loadings<Finer>(), plan.pinnings, suspected.steps))
  error = separation(plan, drawn.moves, finer.moves, suspected.rounding)
  if error > suspected.allowed_error { finer } else { none }
}

// Finds the pinnings whose steps could misplace a channel, if the factors' moves were drawn with
// this much rounding in each weight. Returns their positions, each with the error that's allowed.
fn risky_steps<N: Real>(plan: Plan, moves: [List<N>], rounding: F64) -> Map<Int, F64> {
  proved require plan.fits(moves)

  var found = Map<Int, F64>(), worst_magnification = 1.0
  origin = List.filled(plan.channel_count(), N.of(0.0))
  for i, pinning in plan.pinnings {
    tick = plan.tick_before(i)
    step = Step {
      size: largest_step(if i == 0 { origin[..] } else { moves[i - 1][..] }, moves[i]),
      length: F64(distance(tick, pinning.tick)),
      wander: F64(distance(plan.trend.start, tick)).sqrt(),
    }

    // A speck that an earlier pinning magnified is still there.
    worst_magnification = max(worst_magnification, pinning.magnification)
    risks_earlier = step.may_move_the_past(rounding * worst_magnification)
    risks_later = step.may_be_skewed(N.precision(), pinning.magnification)
      or step.may_revive_wandering(N.precision())
    if not (risks_earlier or risks_later) { continue }

    // These tests come last because they're slower. Only a correlated channel's pin moves another,
    // and only where that one has no pin of its own.
    correlated = plan.correlated_channels()
    if not pinning.met.any(pin => correlated.has(pin.channel)) { continue }
    shows_earlier = risks_earlier and i > 0 and not plan.pinnings[i - 1].has_pins_on(correlated)
    shows_later = risks_later and not pinning.has_pins_on(correlated)
    if shows_earlier or shows_later { found[i] = step.allowed_error() }
  }

  found
}

// The most that a factor moves between two pinnings, the ticks that it takes, and the standard
// deviation that a factor may have before it.
data Step { size: F64, length: F64, wander: F64 }

fn Step.deviations(self) -> F64 { @size / @length.sqrt() }

fn Step.is_leap(self) -> Bool { @deviations() > ordinary_step }

fn Step.allowed_error(self) -> F64 {
  if @is_leap() { unnoticeable } else { ordinary_error }
}

// The first risk is to a channel that had no pin before the step, and so has a variance of
// wander^2. If the step holds this speck of it, their covariance is speck * wander^2. Conditioning
// moves the channel by that times the step's size, over the step's variance, which is its length.
// Dividing by one `wander` puts that in the channel's own standard deviations.
fn Step.may_move_the_past(self, speck: F64) -> Bool {
  // Without a leap only the rounding of ten decimals counts, since more may be a real weak factor.
  counted = if @is_leap() { speck } else { min(speck, tenth_decimal) }
  counted * @wander * @size / @length > @allowed_error()
}

// The second is to a channel that has no pin after the step, and needs no gap. Channels that are
// nearly in lockstep leave each other a variance of about 1 / magnification^2, which is only known
// to within `precision`. So one that follows their parting is off by that share of the step.
fn Step.may_be_skewed(self, precision: F64, magnification: F64) -> Bool {
  precision * magnification.powi(2) * @deviations() > ordinary_error
}

// The third is to such a channel too, even if they were all pinned before the step. Those pins
// leave each with precision * wander of its wandering, and so with a covariance of that squared.
// This is the first formula for that covariance, but in units of one tick's motion.
fn Step.may_revive_wandering(self, precision: F64) -> Bool {
  @may_move_the_past(precision.powi(2) * @wander)
}

// Returns how far apart two draws of the factors' moves are, beyond the rounding of the moves
// themselves. Their steps are independent, so this is in standard deviations of whatever would show
// it best.
fn separation<N: Real, Finer: Real>(
  plan: Plan,
  moves: [List<N>],
  finer: [List<Finer>],
  rounding: F64,
) -> F64 {
  proved require plan.fits(moves) and plan.fits(finer)

  var total = 0.0, errors = List.filled(plan.channel_count(), 0.0), magnitude = 0.0
  for i, pinning in plan.pinnings {
    length = F64(distance(plan.tick_before(i), pinning.tick))

    // A step is the difference of two moves, so it's blurred by the rounding of both.
    earlier = replace(edit magnitude, finer[i].sum(move => move.rounded().abs()))
    blur = roundings_per_move * rounding * (earlier + magnitude)
    for factor in 0..errors.size {
      error = finer[i][factor].minus(Finer.of_wide(moves[i][factor].wide())).rounded()
      total += max((error - errors[factor]).abs() - blur, 0.0).powi(2) / length
      errors[factor] = error
    }
  }

  total.sqrt()
}
