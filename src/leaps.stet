// Finds the pins that are so abrupt that rounding could misplace another channel.
//
// After a long gap, a channel that's just been pinned is known to a tick's motion, and one that
// hasn't may be billions of those from its course. Rounding leaves a speck of the second in the
// first. If a pin then leaps, that speck is taken to explain some of it, which moves the second.
import ./alignment { aligned, largest_difference, largest_step, rounded_weight }
import ./correlation { tenth_decimal }
import ./course { Course }
import ./drawing { Drawing, finer_drawing }
import ./plan { Plan }
import ./point { distance }
import ./real { Real }

// A path is left as it is if it's within this many standard deviations of where it should be.
const unnoticeable = 1e-4

// A step of up to this many standard deviations is no leap.
const ordinary_step = 10.0

// Rounding that no long gap and leap have magnified may reach this many.
const ordinary_error = 0.05

// The positions of the pinnings whose steps may have misplaced a channel, how much rounding there
// is in each weight, and how many standard deviations off the drawing may be.
pub data Suspicion { steps: Map<Int, F64>, rounding: F64, allowed_error: F64 }

// Returns none if no step can have misplaced a channel. It only estimates, which spares most paths
// the time of a second drawing.
internal fn suspicion<N: Real>(plan: Plan, drawn: Drawing<N>) -> Suspicion? {
  proved require drawn.is_of(plan)

  // Measuring a singular matrix's specks takes time, so they're first taken to be at their worst.
  is_singular = drawn.loadings.all(row => row[row.size - 1].rounded() == 0.0)
  steps = find(plan, drawn.moves, N.precision() + (if is_singular { rounded_weight } else { 0.0 }))
  if steps.is_empty() { return none }

  specks = largest_difference(drawn.loadings, aligned(drawn.loadings, plan.pinnings, steps))
  rounding = N.precision() + specks
  allowed_error = try find(plan, drawn.moves, rounding).values().min()
  Suspicion { steps, rounding, allowed_error }
}

// Draws the path again about the same course, in finer numbers and with no specks. Returns none if
// the first drawing was close enough, so that a path which was right keeps its bits.
internal fn corrected<N: Real, Finer: Real>(
  drawn: Drawing<N>,
  course: Course,
  suspected: Suspicion,
) -> Drawing<Finer>? {
  proved require drawn.is_of(course.plan)

  claim if result is some(finer) { finer.is_of(course.plan) }

  plan = course.plan
  finer =
    finer_drawing(course, aligned(plan.finer_loadings<Finer>(), plan.pinnings, suspected.steps))
  error = separation(plan, drawn.moves, finer.moves, suspected.rounding)
  if error > suspected.allowed_error { finer } else { none }
}

// Finds the pinnings whose steps could misplace a channel, if the factors' moves were drawn with
// this much rounding in each weight. Returns their positions, each with the error that's allowed.
fn find<N: Real>(plan: Plan, moves: [List<N>], rounding: F64) -> Map<Int, F64> {
  proved require plan.fits(moves)

  var found = Map<Int, F64>(), magnification = 1.0
  origin = List.filled(plan.channel_count(), N.of(0.0))
  for i, pinning in plan.pinnings {
    tick = plan.tick_before(i)
    before = if i == 0 { origin[..] } else { moves[i - 1][..] }
    step = Step {
      size: largest_step(before, moves[i]),
      length: F64(distance(tick, pinning.tick)),
      wander: F64(distance(plan.trend.start, tick)).sqrt(),
    }

    magnification = max(magnification, pinning.magnification)
    is_misled = step.is_misled_by(rounding * magnification)
    is_skewed = step.is_skewed_by(N.precision() * pinning.magnification.powi(2))
    if not (is_misled or is_skewed) { continue }

    correlated = plan.correlated_channels()
    if not pinning.met.any(pin => correlated.has(pin.channel)) { continue }

    // It takes an unpinned channel to show it. Once they've all been pinned, what's left of their
    // wandering is itself only a speck.
    was_free = i > 0 and not plan.pinnings[i - 1].has_pins_on(correlated)
    is_free = not pinning.has_pins_on(correlated)
    if (was_free and is_misled)
        or (is_free and (is_skewed or step.is_misled_by(N.precision().powi(2) * step.wander))) {
      found[i] = step.allowed_error()
    }
  }

  found
}

// The most that a factor moves between two pinnings, the ticks that it takes, and the standard
// deviation that a factor may have before it.
data Step { size: F64, length: F64, wander: F64 }

fn Step.deviations(self) -> F64 { @size / @length.sqrt() }

fn Step.is_leap(self) -> Bool { @deviations() > ordinary_step }

fn Step.allowed_error(self) -> F64 {
  if @is_leap() { unnoticeable } else { ordinary_error }
}

// Says whether the step would misplace a channel, if a pinned one had this speck of its wandering.
// Without a leap only the rounding of ten decimals counts, since more may be a real weak factor.
fn Step.is_misled_by(self, speck: F64) -> Bool {
  counted = if @is_leap() { speck } else { min(speck, tenth_decimal) }
  counted * @wander * @size / @length > @allowed_error()
}

// Channels that are nearly in lockstep magnify the rounding of the step itself, after any gap.
fn Step.is_skewed_by(self, share: F64) -> Bool { share * @deviations() > ordinary_error }

// Returns how far apart two draws of the factors' moves are, beyond the rounding of the moves
// themselves. Their steps are independent, so this is in standard deviations of whatever would show
// it best.
fn separation<N: Real, Finer: Real>(
  plan: Plan,
  moves: [List<N>],
  finer: [List<Finer>],
  rounding: F64,
) -> F64 {
  proved require plan.fits(moves) and plan.fits(finer)

  var total = 0.0, errors = List.filled(plan.channel_count(), 0.0), magnitude = 0.0
  for i, pinning in plan.pinnings {
    length = F64(distance(plan.tick_before(i), pinning.tick))
    earlier = replace(edit magnitude, finer[i].sum(move => move.rounded().abs()))
    blur = 10.0 * rounding * (earlier + magnitude)
    for factor in 0..errors.size {
      error = finer[i][factor].minus(Finer.of_wide(moves[i][factor].wide())).rounded()
      total += max((error - errors[factor]).abs() - blur, 0.0).powi(2) / length
      errors[factor] = error
    }
  }

  total.sqrt()
}
