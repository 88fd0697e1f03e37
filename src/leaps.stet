// Finds the pins that are so abrupt that rounding could misplace another channel.
//
// After a long gap, a channel that's just been pinned is known to a tick's motion, and one that
// hasn't may be billions of those from its course. Rounding leaves a speck of the second in the
// first. If a pin then leaps, that speck is taken to explain some of it, which moves the second.
import ./constraints { Pinning, are_in_order }
import ./correlation { is_square, tenth_decimal }
import ./course { correlated_channels }
import ./gaussian { add_scaled }
import ./point { distance }
import ./real { Real }
import ./setup { Settings }

// A path is left as it is if it's within this many standard deviations of where it should be.
const unnoticeable = 1e-4

// A step of up to this many standard deviations is no leap.
const ordinary_step = 10.0

// Rounding that no long gap and leap have magnified may reach this many.
const ordinary_error = 0.05

// A weight this small, in a channel that others determine, is only the rounding of the matrix.
pub const rounded_weight = 1e-8

// A channel may be in several mixes, and making one exact disturbs the others. So that's repeated
// until no weight moves by more than this many times the numbers' own rounding.
const settled = 1e9
const max_sweeps = 20_000

// Finds the pinnings whose steps could misplace a channel, if the factors' moves were drawn with
// this much rounding in each weight. Returns their positions, each with the error that's allowed.
internal fn find<N: Real>(
  settings: Settings,
  pinnings: [Pinning],
  moves: [List<N>],
  rounding: F64,
) -> Map<Int, F64> {
  spec size = settings.channels.size

  proved require moves.size == pinnings.size and moves.all(row => row.size == size)
  proved require are_in_order(pinnings, size, settings.start)
  proved require if settings.correlation is some(matrix) { is_square(matrix, size) }

  var found = Map<Int, F64>(), magnification = 1.0
  origin = List.filled(settings.channels.size, N.of(0.0))
  for i, pinning in pinnings {
    (tick, before) = if i == 0 {
      (settings.start, origin[..])
    } else {
      (pinnings[i - 1].tick, moves[i - 1][..])
    }

    step = Step {
      size: largest_step(before, moves[i]),
      length: F64(distance(tick, pinning.tick)),
      wander: F64(distance(settings.start, tick)).sqrt(),
    }

    magnification = max(magnification, pinning.magnification)
    is_misled = step.is_misled_by(rounding * magnification)
    is_skewed = step.is_skewed_by(N.precision() * pinning.magnification.powi(2))
    if not (is_misled or is_skewed) { continue }

    correlated = correlated_channels(settings)
    if not pinning.met.any(pin => correlated.has(pin.channel)) { continue }

    // It takes an unpinned channel to show it. Once they've all been pinned, what's left of their
    // wandering is itself only a speck.
    was_free = i > 0 and not pinnings[i - 1].has_pins_on(correlated)
    is_free = not pinning.has_pins_on(correlated)
    if (was_free and is_misled)
        or (is_free and (is_skewed or step.is_misled_by(N.precision().powi(2) * step.wander))) {
      found[i] = step.allowed_error()
    }
  }

  found
}

// The most that a factor moves between two pinnings, the ticks that it takes, and the standard
// deviation that a factor may have before it.
data Step { size: F64, length: F64, wander: F64 }

fn Step.deviations(self) -> F64 { @size / @length.sqrt() }

fn Step.is_leap(self) -> Bool { @deviations() > ordinary_step }

fn Step.allowed_error(self) -> F64 {
  if @is_leap() { unnoticeable } else { ordinary_error }
}

// Says whether the step would misplace a channel, if a pinned one had this speck of its wandering.
// Without a leap only the rounding of ten decimals counts, since more may be a real weak factor.
fn Step.is_misled_by(self, speck: F64) -> Bool {
  counted = if @is_leap() { speck } else { min(speck, tenth_decimal) }
  counted * @wander * @size / @length > @allowed_error()
}

// Channels that are nearly in lockstep magnify the rounding of the step itself, after any gap.
fn Step.is_skewed_by(self, share: F64) -> Bool { share * @deviations() > ordinary_error }

// Returns loadings in which a channel is exactly a mix of those that were pinned last before each
// leap, if it's one to within rounding. No number of digits would remove the matrix's own specks.
internal fn aligned<N: Real>(
  take loadings: List<List<N>>,
  pinnings: [Pinning],
  leaps: Map<Int, F64>,
) -> List<List<N>> {
  proved require is_square(loadings, loadings.size)
  proved require pinnings.all(pinning => pinning.is_on(loadings.size))

  claim is_square(result, (old loadings).size)

  orders = recent_channels(pinnings, leaps, loadings.size)
  for _ in 0..max_sweeps {
    before = copy loadings
    for order in orders { align(edit loadings, order) }
    if largest_difference(before, loadings) <= settled * N.precision() { break }
  }

  loadings
}

// Lists the channels that have been pinned by each leap, latest first. No list is repeated.
fn recent_channels(pinnings: [Pinning], leaps: Map<Int, F64>, count: Size) -> List<List<Int>> {
  proved require pinnings.all(pinning => pinning.is_on(count))

  claim result.all(order => order.all(channel => 0 <= channel < count))

  var recent = List<Int>(), orders = List<List<Int>>(), seen = Set<List<Int>>()
  for i, pinning in pinnings {
    invariant recent.all(channel => 0 <= channel < count)

    channels = pinning.met.map(pin => pin.channel)
    recent = channels + recent.filter(channel => not channels.has(channel))
    if leaps.has(i) and not seen.has(recent) {
      seen.add(recent)
      orders.push(recent)
    }
  }

  orders
}

// Takes these channels' motions out of every channel in turn, and drops any speck that's left.
fn align<N: Real>(edit loadings: List<List<N>>, channels: [Int]) {
  proved require is_square(loadings, loadings.size)
  proved require channels.all(channel => 0 <= channel < loadings.size)

  claim is_square(loadings, (old loadings).size)

  var rests = copy loadings
  for channel in channels {
    deviation = N.dot(rests[channel], rests[channel]).root()
    if deviation.rounded() == 0.0 { continue }
    unit = rests[channel].map(weight => weight.over(deviation))
    for i in 0..rests.size {
      overlap = N.dot(rests[i], unit)
      add_scaled(edit rests[i], unit, overlap.negated())
      if N.dot(rests[i], rests[i]).rounded().sqrt() <= rounded_weight {
        add_scaled(edit loadings[i], rests[i], N.of(-1.0))
        rests[i] = List.filled(unit.size, N.of(0.0))
      }
    }
  }
}

internal fn largest_difference<N: Real>(one: [List<N>], other: [List<N>]) -> F64 {
  proved require is_square(one, one.size) and is_square(other, one.size)

  var largest = 0.0
  for i, row in one { largest = max(largest, largest_step(row, other[i])) }
  largest
}

fn largest_step<N: Real>(from: [N], to: [N]) -> F64 {
  proved require from.size == to.size

  var largest = 0.0
  for i, entry in to { largest = max(largest, entry.minus(from[i]).rounded().abs()) }
  largest
}

// Returns how far apart two draws of the factors' moves are, beyond the rounding of the moves
// themselves. Their steps are independent, so this is in standard deviations of whatever would show
// it best.
internal fn separation<N: Real, Finer: Real>(
  settings: Settings,
  pinnings: [Pinning],
  moves: [List<N>],
  finer: [List<Finer>],
  rounding: F64,
) -> F64 {
  spec size = settings.channels.size

  proved require moves.size == pinnings.size and moves.all(row => row.size == size)
  proved require finer.size == pinnings.size and finer.all(row => row.size == size)
  proved require are_in_order(pinnings, size, settings.start)

  var total = 0.0, errors = List.filled(settings.channels.size, 0.0), magnitude = 0.0
  for i, pinning in pinnings {
    length = F64(distance(if i == 0 { settings.start } else { pinnings[i - 1].tick }, pinning.tick))
    earlier = replace(edit magnitude, finer[i].sum(move => move.rounded().abs()))
    blur = 10.0 * rounding * (earlier + magnitude)
    for factor in 0..errors.size {
      error = finer[i][factor].minus(Finer.of_wide(moves[i][factor].wide())).rounded()
      total += max((error - errors[factor]).abs() - blur, 0.0).powi(2) / length
      errors[factor] = error
    }
  }

  total.sqrt()
}
