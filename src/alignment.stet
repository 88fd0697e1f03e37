// Makes a channel exactly the mix of others that it is to within rounding. A singular matrix leaves
// specks of other motion in such a channel, which a leap would magnify as it does any rounding.
import ./constraints { Pinning }
import ./correlation { is_square }
import ./gaussian { add_scaled }
import ./real { Real }

// A weight this small, in a channel that others determine, is only the rounding of the matrix.
pub const rounded_weight = 1e-8

// A channel may be in several mixes, and making one exact disturbs the others. So that's repeated
// until no weight moves by more than this many times the numbers' own rounding.
const settled = 1e9

// Mixes that very nearly coincide settle too slowly to wait for. If the sweeps run out, the
// loadings are used as they stand, with no refusal. The last leap's mixes are then exact, and the
// others keep some of their specks, so those leaps may still misplace a channel. README.md gives
// that limit.
const max_sweeps = 20_000

// Returns loadings in which a channel is exactly a mix of those that were pinned last before each
// leap, if it's one to within rounding. No number of digits would remove the matrix's own specks.
internal fn aligned<N: Real>(
  take loadings: List<List<N>>,
  pinnings: [Pinning],
  leaps: Map<Int, F64>,
) -> List<List<N>> {
  proved require is_square(loadings, loadings.size)
  proved require pinnings.all(pinning => pinning.is_on(loadings.size))

  claim is_square(result, (old loadings).size)

  orders = recent_channels(pinnings, leaps, loadings.size)
  for _ in 0..max_sweeps {
    before = copy loadings
    for order in orders { align(edit loadings, order) }
    if largest_difference(before, loadings) <= settled * N.precision() { break }
  }

  loadings
}

// Lists the channels that have been pinned by each leap, latest first. No list is repeated.
fn recent_channels(pinnings: [Pinning], leaps: Map<Int, F64>, count: Size) -> List<List<Int>> {
  proved require pinnings.all(pinning => pinning.is_on(count))

  claim result.all(order => order.all(channel => 0 <= channel < count))

  var recent = List<Int>(), orders = List<List<Int>>(), seen = Set<List<Int>>()
  for i, pinning in pinnings {
    invariant recent.all(channel => 0 <= channel < count)

    channels = pinning.met.map(pin => pin.channel)
    recent = channels + recent.filter(channel => not channels.has(channel))
    if leaps.has(i) and not seen.has(recent) {
      seen.add(recent)
      orders.push(recent)
    }
  }

  orders
}

// Takes these channels' motions out of every channel in turn, and drops any speck that's left.
fn align<N: Real>(edit loadings: List<List<N>>, channels: [Int]) {
  proved require is_square(loadings, loadings.size)
  proved require channels.all(channel => 0 <= channel < loadings.size)

  claim is_square(loadings, (old loadings).size)

  var rests = copy loadings
  for channel in channels {
    deviation = N.dot(rests[channel], rests[channel]).root()
    if deviation.rounded() == 0.0 { continue }
    unit = rests[channel].map(weight => weight.over(deviation))
    for i in 0..rests.size {
      overlap = N.dot(rests[i], unit)
      add_scaled(edit rests[i], unit, overlap.negated())
      if N.dot(rests[i], rests[i]).rounded().sqrt() <= rounded_weight {
        add_scaled(edit loadings[i], rests[i], N.of(-1.0))
        rests[i] = List.filled(unit.size, N.of(0.0))
      }
    }
  }
}

internal fn largest_difference<N: Real>(one: [List<N>], other: [List<N>]) -> F64 {
  proved require is_square(one, one.size) and is_square(other, one.size)

  var largest = 0.0
  for i, row in one { largest = max(largest, largest_step(row, other[i])) }
  largest
}

internal fn largest_step<N: Real>(from: [N], to: [N]) -> F64 {
  proved require from.size == to.size

  var largest = 0.0
  for i, entry in to { largest = max(largest, entry.minus(from[i]).rounded().abs()) }
  largest
}
