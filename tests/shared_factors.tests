// Channels that are mixes of fewer factors, with their correlations given to ten decimals. The
// factors themselves say which pins are possible, so the rounding must make no difference.
import brownian { Channel, Pin, RandomPath, Settings }
import math { dot }
import random
import ./matrices { cosines, rank }

// Each correlation is rounded up or down, as the seed decides. Each channel's volatility is the
// length of its mix, so its true value is the dot product of its mix and the factors.
fn rounded_model(mixes: [List<F64>], seed: u64) -> Settings {
  var rng = random.new(seed)
  var matrix = List.filled(mixes.size, List.filled(mixes.size, 1.0))
  for i, row in cosines(mixes) {
    for j, exact in row[..i] {
      digits = 1e10 * exact
      entry = (if rng.below(2) == 0 { digits.floor() } else { digits.ceil() }) / 1e10
      matrix[i][j] = entry
      matrix[j][i] = entry
    }
  }

  channels = mixes.map(mix => Channel { volatility: dot(mix, mix).sqrt() })
  Settings { seed, end: 100, channels, correlation: matrix }
}

// Pins the first channels to where the factors put them.
fn true_pins(mixes: [List<F64>], factors: [F64]) -> List<Pin> {
  List.filled_by(mixes.size, i => Pin { tick: 100, channel: i, value: dot(mixes[i], factors) })
}

type SmallWeight = Int where -2 <= it <= 2
type PinCount = Int where 1 <= it <= 5

test "pins are accepted exactly when the true factors could meet them" (
  seed: u64,
  weights: [[SmallWeight; 3]; 5],
  factors: [i8; 3],
  count: PinCount,
  stray_pick: u8,
) {
  mixes: List<List<F64>> = weights.map(row => {
    if row == [0, 0, 0] { [1.0, 1.0, 1.0] } else { row.map(weight => F64(weight)) }
  })

  model = rounded_model(mixes, seed)
  var pins = true_pins(mixes[..count], factors.map(factor => F64(factor)))
  var path = RandomPath.new(Settings { ..model, pins })
  for channel, mix in mixes {
    if rank(mixes[..count] + [mix]) == rank(mixes[..count]) {
      expect path.value(100, channel).is_near(dot(mix, factors.map(factor => F64(factor))), 1e-4)
    }
  }

  stray = Int(stray_pick) % count
  pins[stray].value += 0.01
  if rank(mixes[..stray] + mixes[stray + 1..count]) == rank(mixes[..count]) {
    expect RandomPath.new(Settings { ..model, pins }) fails :unreachable_pin(_)
  } else {
    expect RandomPath.new(Settings { ..model, pins }) succeeds
  }
}

test "rounding is excused when the motion is all in an earlier pin that has no pull itself" {
  // The last channel is a mix of the middle two, and is independent of the first.
  mixes: List<List<F64>> = [[1.0, 1.0, 1.0], [2.0, 1.0, -1.0], [-2.0, -2.0, 2.0], [0.0, 1.0, -1.0]]
  model = rounded_model(mixes, u64(each(0..100)))
  expect RandomPath.new(Settings { ..model, pins: true_pins(mixes, [-2.0, -2.0, -2.0]) }) succeeds
}

type PartCount = Int where 2 <= it <= 30

test "an index is forced by its parts, wherever it comes among them" (
  seed: u64,
  count: PartCount,
  place: u8,
  stray: u8,
) {
  var mixes = List.filled_by(count, i => List.filled_by(count, j => if i == j { 1.0 } else { 0.0 }))
  mixes.insert(Int(place) % (count + 1), List.filled(count, 1.0))
  model = rounded_model(mixes, seed)

  var rng = random.new(seed)
  var pins = true_pins(mixes, List.filled_by(count, _ => 40.0 * rng.float() - 20.0))
  expect RandomPath.new(Settings { ..model, pins }) succeeds
  pins[Int(stray) % pins.size].value += 0.01
  expect RandomPath.new(Settings { ..model, pins }) fails :unreachable_pin(_)
}

test "a weak factor that no pinned channel has can't rescue a stray pin" (seed: u64) {
  // The third channel is a mix of the first two, and the last is nearly one.
  mixes: List<List<F64>> = [[1.0, 2.0, 0.0], [3.0, -1.0, 0.0], [2.0, 5.0, 0.0], [3.0, 1.0, 0.01]]
  model = rounded_model(mixes, seed)
  var pins = true_pins(mixes[..3], [7.0, -4.0, 0.0])
  expect RandomPath.new(Settings { ..model, pins }) succeeds
  pins[2].value += 0.01
  expect RandomPath.new(Settings { ..model, pins }) fails :unreachable_pin(_)
}
