// A pin that leaps only fixes the step that it leaps in. What came before is independent of that.
import brownian { Channel, Pin, RandomPath, Settings }
import math { dot }
import random
import ./statistics { mean }

// The span ends a tick after the gap. Each leap is a channel's value then, and it's 0 until then.
fn leaping(take matrix: List<List<F64>>, gap: Int, leaps: [(Int, F64)]) -> Settings {
  Settings {
    seed: 1,
    end: gap + 1,
    channels: List.filled(matrix.size, Channel {}),
    correlation: matrix,
    pins: leaps.map(((channel, _)) => Pin { tick: gap, channel, value: 0.0 })
      + leaps.map(((channel, value)) => Pin { tick: gap + 1, channel, value }),
  }
}

// Returns a channel's mean and standard deviation a tick before the end, over seeds 1 to 2,000.
fn before_leap(settings: Settings, channel: Int) -> (F64, F64) {
  values = List.filled_by(2000, i => {
    var path = RandomPath.new(Settings { ..settings, seed: u64(i + 1) })
    path.value(settings.end - 1, channel)
  })

  center = mean(values)
  (center, mean(values.map(value => (value - center).powi(2))).sqrt())
}

test "a price that jumps after half a year of nanoseconds doesn't move another beforehand" {
  settings = Settings {
    ..leaping([[1.0, 0.8], [0.8, 1.0]], 15_768_000_000_000_000, [(1, 0.2)]),
    channels: List.filled(2, Channel { volatility: 1e-9 }),
  }

  (center, deviation) = before_leap(settings, 0)
  expect center.is_near(0.0, 0.008) and deviation.is_near(0.0753, 0.005)
}

test "nor does a leap of 1e10 volatilities" {
  (center, deviation) =
    before_leap(leaping([[1.0, 0.5], [0.5, 1.0]], 1_000_000_000_000_000, [(1, 1e10)]), 0)
  expect center.is_near(0.0, 3e6) and deviation.is_near(2.74e7, 2e6)
}

fn close_pair(leap: F64) -> Settings {
  matrix: List<List<F64>> = [[1.0, 0.99999999, 0.5], [0.99999999, 1.0, 0.5001], [0.5, 0.5001, 1.0]]
  leaping(matrix, 1_000_000_000_000_000_000, [(0, 0.0), (1, leap)])
}

test "nor does one that parts two channels which are nearly in lockstep" {
  (center, deviation) = before_leap(close_pair(each(1e5, 1e15)), 2)
  expect center.is_near(0.0, 5e7) and deviation.is_near(5.0e8, 3.5e7)
}

type Weight = Int where -3 <= it <= 3
type Kind = full_rank | singular | rounded

// Channel 1 may be nearly channel 0. Channel 2 is a mix of those two, or else has its own motion,
// and the last two always do.
fn any_mixes(weights: [[Weight; 3]; 4], closeness: u8, is_singular: Bool) -> List<List<F64>> {
  rows = weights.map(row => row.map(weight => F64(weight) + 0.5))
  lean = (0.1).powi(Int(closeness) % 5)
  [
    [1.0, 0.0, 0.0, 0.0, 0.0],
    [1.0, lean * rows[0][0], 0.0, 0.0, 0.0],
    [rows[1][0], rows[1][1], if is_singular { 0.0 } else { rows[1][2] }, 0.0, 0.0],
    [rows[2][0], rows[2][1], rows[2][2], 2.0, 0.0],
    [rows[3][0], rows[3][1], rows[3][2], 1.0, 3.0],
  ]
}

// Once the first two channels are pinned, a step of theirs or of their mix is news that can't
// change where any channel was. So two paths with one seed must have the same levels up to there.
test "no leap moves any channel beforehand, after any gap and with any matrix in any order" (
  seed: u64,
  weights: [[Weight; 3]; 4],
  closeness: u8,
  kind: Kind,
  gap_bits: u8,
  leap_pick: (i8, u8),
) {
  mixes = any_mixes(weights, if kind == :rounded { 0 } else { closeness }, kind != :full_rank)
  var rng = random.new(seed), order = List.filled_by(5, i => i)
  rng.shuffle(edit order)
  matrix = order.map(i => order.map(j => {
    rho = dot(mixes[i], mixes[j]) / (dot(mixes[i], mixes[i]) * dot(mixes[j], mixes[j])).sqrt()
    if kind == :rounded { (rho * 1e10).round() / 1e10 } else { rho }
  }))

  // The leap is on one of the three, and another of them may stay still.
  gap = 1 << (62 - Int(gap_bits) % 62)
  leaper = rng.below(if kind == :full_rank { 2 } else { 3 })
  var places: List<(Int, Int)> = [(gap, 0), (gap, 1)]
  if rng.below(2) == 0 {
    places.push((gap + 1, if leaper == 0 { 1 } else { 0 }))
  }

  places.push((gap + 1, leaper))
  pins =
    places.map(((tick, i)) => Pin { tick, channel: order.find(i) else panic("listed"), value: 0.0 })
  still = Settings { ..leaping(matrix, gap, []), seed, pins }

  var leapt = copy still
  leapt.pins[pins.size - 1].value =
    F64(leap_pick.0) / 128.0 * (10.0).powi(15 - Int(leap_pick.1) % 13)
  var plain = RandomPath.new(still), path = RandomPath.new(leapt)
  for channel in 0..5 {
    expect path.value(gap, channel).is_near(plain.value(gap, channel), 0.1 * F64(gap).sqrt())
  }
}
