// A pin that leaps only fixes the step that it leaps in. What came before is independent of that.
import brownian { Channel, Pin, RandomPath, Settings }
import math { dot }
import random
import ./matrices { Weight, cosines, to_ten_decimals }
import ./sampling { Sampling }
import ./settings { leaping }
import ./statistics { deviation, mean }
import ../src/noise { normals }

// Returns a channel's values a tick before the end.
fn before_leap(settings: Settings, channel: Int) -> List<F64> {
  Sampling { first_seed: 1, count: 2000 }.values(settings, settings.end - 1, channel)
}

test "a price that jumps after half a year of nanoseconds doesn't move another beforehand" {
  settings = Settings {
    ..leaping([[1.0, 0.8], [0.8, 1.0]], 15_768_000_000_000_000, [(1, 0.2)]),
    channels: List.filled(2, Channel { volatility: 1e-9 }),
  }

  values = before_leap(settings, 0)
  expect mean(values).is_near(0.0, 0.008) and deviation(values).is_near(0.0753, 0.005)
}

test "a leap of 1e10 volatilities doesn't move another channel beforehand" {
  values = before_leap(leaping([[1.0, 0.5], [0.5, 1.0]], 1_000_000_000_000_000, [(1, 1e10)]), 0)
  expect mean(values).is_near(0.0, 3e6) and deviation(values).is_near(2.74e7, 2e6)
}

fn close_pair(leap: F64) -> Settings {
  matrix: List<List<F64>> = [[1.0, 0.99999999, 0.5], [0.99999999, 1.0, 0.5001], [0.5, 0.5001, 1.0]]
  leaping(matrix, 1_000_000_000_000_000_000, [(0, 0.0), (1, leap)])
}

test "a leap that parts two channels which are nearly in lockstep doesn't move a third beforehand" {
  values = before_leap(close_pair(each(1e5, 1e15)), 2)
  expect mean(values).is_near(0.0, 5e7) and deviation(values).is_near(5.0e8, 3.5e7)
}

type Kind = full_rank | singular | rounded

// Channel 1 may be nearly channel 0. Channel 2 is a mix of those two, or else has its own motion,
// and the last two always do.
fn any_mixes(weights: [[Weight; 3]; 4], closeness: u8, is_singular: Bool) -> List<List<F64>> {
  rows = weights.map(row => row.map(weight => F64(weight) + 0.5))
  lean = (0.1).powi(Int(closeness) % 5)
  [
    [1.0, 0.0, 0.0, 0.0, 0.0],
    [1.0, lean * rows[0][0], 0.0, 0.0, 0.0],
    [rows[1][0], rows[1][1], if is_singular { 0.0 } else { rows[1][2] }, 0.0, 0.0],
    [rows[2][0], rows[2][1], rows[2][2], 2.0, 0.0],
    [rows[3][0], rows[3][1], rows[3][2], 1.0, 3.0],
  ]
}

// Once the first two channels are pinned, a step of theirs or of their mix is news that can't
// change where any channel was. So two paths with one seed must have the same levels up to there.
test "no leap moves any channel beforehand, after any gap and with any matrix in any order" (
  seed: u64,
  weights: [[Weight; 3]; 4],
  closeness: u8,
  kind: Kind,
  gap_bits: u8,
  leap_pick: u8,
) {
  mixes = any_mixes(weights, if kind == :rounded { 0 } else { closeness }, kind != :full_rank)
  var rng = random.new(seed), order = List.filled_by(5, i => i)
  rng.shuffle(edit order)
  exact = cosines(order.map(i => mixes[i]))
  matrix = if kind == :rounded { to_ten_decimals(exact) } else { exact }

  // The leap is on one of the three, and another of them may stay still.
  gap = 1 << (62 - Int(gap_bits) % 62)
  leaper = rng.below(if kind == :full_rank { 2 } else { 3 })
  var places: List<(Int, Int)> = [(gap, 0), (gap, 1)]
  if rng.below(2) == 0 {
    places.push((gap + 1, if leaper == 0 { 1 } else { 0 }))
  }

  places.push((gap + 1, leaper))
  pins =
    places.map(((tick, i)) => Pin { tick, channel: order.find(i) else panic("listed"), value: 0.0 })
  var up = Settings { ..leaping(matrix, gap, []), seed, pins }, down = copy up
  size = (10.0).pow(15.0 - F64(leap_pick) / 20.0)
  up.pins[pins.size - 1].value = size
  down.pins[pins.size - 1].value = -size

  var rising = RandomPath.new(up), falling = RandomPath.new(down)
  for channel in 0..5 {
    expect rising.value(gap, channel).is_near(falling.value(gap, channel), 0.002 * F64(gap).sqrt())
  }
}

// Returns how much farther a channel goes in the last tick than it would with no leap.
fn extra_step(settings: Settings, channel: Int) -> F64 {
  var path = RandomPath.new(settings)
  var still = RandomPath.new(Settings {
    ..settings,
    pins: settings.pins.map(pin => Pin { ..pin, value: 0.0 }),
  })

  path.increment(path.end - 1, path.end, channel) - still.increment(path.end - 1, path.end, channel)
}

test "a channel follows a leap exactly, even just after they were all pinned" {
  matrix: List<List<F64>> = [[1.0, 0.3, 0.2], [0.3, 1.0, 0.4], [0.2, 0.4, 1.0]]
  var settings = leaping(matrix, Int.max_value() - 1, [(1, 9e10)])
  for channel in [0, 2] {
    settings.pins.push(Pin { tick: settings.end - 1, channel, value: 0.0 })
  }

  expect extra_step(settings, 0).is_near(0.3 * 9e10, 1e-4)
}

test "a channel follows a leap that parts two which are nearly in lockstep, after little or no gap" {
  // The third channel has this covariance with the second's motion beyond the first.
  (apart, lean) = (1.0 / F64(1 << 28), 1.0 / F64(1 << 15))
  matrix: List<List<F64>> = [[1.0, 1.0 - apart, 0.0], [1.0 - apart, 1.0, lean], [0.0, lean, 1.0]]
  leap = each(1e4, 1e6, 1e9)
  settings = leaping(matrix, each(0, 1), [(0, 0.0), (1, leap)])
  expect extra_step(settings, 2).is_near(leap * lean / (apart * (2.0 - apart)), 0.01)
}

test "a small jump moves nothing beforehand, after the longest gap with a matrix of ten decimals" (
  seed: u64,
) {
  // The third channel is a mix of the first two.
  (weight, partly) = (0.7071067812, 0.4949747469)
  matrix: List<List<F64>> = [
    [1.0, 0.0, weight, 0.3],
    [0.0, 1.0, weight, 0.4],
    [weight, weight, 1.0, partly],
    [0.3, 0.4, partly, 1.0],
  ]
  gap = 1 << 62
  var paths = [7.0, -7.0].map(jump => RandomPath.new(Settings {
    ..leaping(matrix, gap, []),
    seed,
    pins: [
      Pin { tick: gap, value: 0.0 },
      Pin { tick: gap, channel: 1, value: 0.0 },
      Pin { tick: gap + 1, channel: 2, value: jump },
    ],
  }))

  expect paths[0].value(gap, 3).is_near(paths[1].value(gap, 3), 0.1 * F64(gap).sqrt())
}

fn expect_triangles_unmoved(seed: u64) {
  // These are the exchange rates between four currencies, and one other price.
  currencies = List.filled_by(4, i => normals(seed, i, 5))
  var mixes = [(0, 1), (1, 2), (0, 2), (2, 3), (0, 3), (1, 3)].map(((a, b)) => {
    List.filled_by(5, i => currencies[a][i] - currencies[b][i])
  })

  mixes.push(normals(seed, 4, 5))
  matrix = cosines(mixes)

  // Each time, two sides of a triangle are pinned, and the third leaps and comes back.
  gap = 1 << 60
  var still = Settings { ..leaping(matrix, 5 * gap, []), seed }, leapt = copy still
  for i, (a, b, c) in [(0, 1, 2), (3, 4, 2), (0, 5, 4), (3, 5, 1)] {
    tick = (i + 1) * gap
    pins = [(0, a), (0, b), (1, c), (2, c)].map(((after, channel)) => Pin {
      tick: tick + after,
      channel,
      value: 0.0,
    })

    still.pins.extend(pins)
    leapt.pins.extend(pins)
    leapt.pins[leapt.pins.size - 2].value = 1e15
  }

  var plain = RandomPath.new(still), path = RandomPath.new(leapt)
  for i in 1..=4 {
    expect path.value(i * gap, 6).is_near(plain.value(i * gap, 6), 0.002 * F64(gap).sqrt())
  }
}

test "several leaps move nothing beforehand, though their channels are in several mixes" (
  seed: u64,
) {
  expect_triangles_unmoved(seed)
}

test "several leaps move nothing beforehand, though their channels' mixes nearly coincide" {
  set_time_limit(120s)
  expect_triangles_unmoved(9960515837454487618)
}

// If this fails, a path that was right has changed.
test "a leap that rounding doesn't disturb keeps its path" {
  var close = RandomPath.new(close_pair(1e15))
  var first = RandomPath.new(leaping([[1.0, 0.5], [0.5, 1.0]], 1_000_000_000_000_000, [(0, 1e10)]))
  expect close.value(close.end - 1, 2) == 427119162.66547894
  expect first.value(first.end - 1, 1) == 14758139.915891323
}
