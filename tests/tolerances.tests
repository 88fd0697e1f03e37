// Most limits in NOTES.md are tried from just inside and just outside, and README.md names the
// rest. The numbers are written out here, so that a change to one of the package's constants is
// noticed.
import brownian { Channel, Pin, RandomPath, Settings }
import ./matrices { all_alike, covariances }
import ./settings { correlated, ending_at, pins_at, single }

const inside = 0.99
const outside = 1.01

test "a pin with no volatility may miss by 1e-12 of itself, the start and the drift" {
  (origin, drift) = each((0.0, 0.5), (-8.0, 0.0), (-50.0, 0.5), (3e9, -1e7))
  channel = Channel { drift, volatility: 0.0 }
  start: List<Pin> = [Pin { tick: 0, value: origin }]
  forced = origin + 100.0 * drift
  limit = each(1e-12, -1e-12) * (forced.abs() + origin.abs() + 100.0 * drift.abs())

  var path = RandomPath.new(single(channel, start + ending_at([forced + inside * limit])))
  expect path.value(100) == forced + inside * limit
  too_far = single(channel, start + ending_at([forced + outside * limit]))
  expect RandomPath.new(too_far) fails :unreachable_pin(_)
}

test "a pin on a channel that never moves can't miss at all" {
  still = Channel { volatility: 0.0 }
  expect RandomPath.new(single(still, ending_at([0.0]))) succeeds
  expect RandomPath.new(single(still, ending_at([5e-324]))) fails :unreachable_pin(_)
}

test "pins in lockstep may miss by 1e-12 of both channels' numbers" {
  (sign, leader, drift) = (each(1.0, -1.0), each(0.0, 500.0), each(0.0, 7.0))
  settings = Settings {
    ..correlated([[1.0, sign], [sign, 1.0]]),
    channels: [Channel { drift }, Channel { volatility: 3.0 }],
  }

  // The standard deviations at tick 100 are 10 and 30, and the leader's numbers count three times.
  forced = sign * 3.0 * (leader - 100.0 * drift)
  limit = each(1e-12, -1e-12) * (3.0 * (leader + 100.0 * drift + 10.0) + forced.abs() + 30.0)
  near = Settings { ..settings, pins: ending_at([leader, forced + inside * limit]) }
  expect RandomPath.new(near) succeeds
  too_far = Settings { ..settings, pins: ending_at([leader, forced + outside * limit]) }
  expect RandomPath.new(too_far) fails :unreachable_pin(_)
}

test "pins near drifts of 1 and 2 in lockstep may miss by about 6,700 at tick 2^50" {
  (tick, limit) = (1 << 50, each(6755.0, -6755.0))
  settings = Settings {
    ..correlated(all_alike(2, 1.0), end: tick),
    channels: [Channel { drift: 1.0 }, Channel { drift: 2.0 }],
  }

  near = pins_at(tick, [F64(tick), 2.0 * F64(tick) + inside * limit])
  expect RandomPath.new(Settings { ..settings, pins: near }) succeeds
  too_far = pins_at(tick, [F64(tick), 2.0 * F64(tick) + outside * limit])
  expect RandomPath.new(Settings { ..settings, pins: too_far }) fails :unreachable_pin(_)
}

test "a pin on a mix of channels may miss by 1e-12 of each one's share, and 1e-8 of each pin" {
  mix: List<List<F64>> = [[1.0, 0.0, 0.6], [0.0, 1.0, 0.8], [0.6, 0.8, 1.0]]

  shares = 0.6 * (40.0 + 10.0) + 0.8 * (20.0 + 10.0) + 8.0 + 10.0
  limit = each(1.0, -1.0) * (1e-12 * shares + 1e-8 * (40.0 + 20.0))
  expect RandomPath.new(correlated(mix, ending_at([40.0, -20.0, 8.0 + inside * limit]))) succeeds
  too_far = correlated(mix, ending_at([40.0, -20.0, 8.0 + outside * limit]))
  expect RandomPath.new(too_far) fails :unreachable_pin(_)
}

test "a distant pin with a tiny weight excuses 1e-8 of itself, or twice its pull if that's less" {
  weight = each(1e-7, 1e-9, 1e-15, 0.0)
  mix: List<List<F64>> = [
    [1.0, 0.0, 0.0, 0.6],
    [0.0, 1.0, 0.0, 0.8],
    [0.0, 0.0, 1.0, weight],
    [0.6, 0.8, weight, 1.0],
  ]

  forced = weight * 1e15
  limit = 1e15 * min(1e-8, 2.0 * weight) + 1e-12 * (2.0 * forced + 24.0)
  near = correlated(mix, ending_at([0.0, 0.0, 1e15, forced + inside * limit]))
  expect RandomPath.new(near) succeeds
  too_far = correlated(mix, ending_at([0.0, 0.0, 1e15, forced + outside * limit]))
  expect RandomPath.new(too_far) fails :unreachable_pin(_)
}

test "a forced pin may miss by 1e-8 of the motion that's called for, which close channels magnify" {
  // The second and third channels lean away from the first, and the pins move the fourth by 1000.
  lean = 1e-4
  (near, across) = (1.0 - lean * lean / 2.0, 1.0 - 2.0 * lean * lean)
  fan: List<List<F64>> = [
    [1.0, near, near, 0.0],
    [near, 1.0, across, lean],
    [near, across, 1.0, -lean],
    [0.0, lean, -lean, 1.0],
  ]

  limit = each(1e-8, -1e-8) * 1000.0
  expect RandomPath.new(correlated(fan, ending_at([0.0, 0.1, inside * limit - 0.1]))) succeeds
  too_far = correlated(fan, ending_at([0.0, 0.1, outside * limit - 0.1]))
  expect RandomPath.new(too_far) fails :unreachable_pin(_)
}

test "motion that two pins call for together counts once" {
  // The third channel is the sum of the first two, and the second is where the first would put it.
  sum: List<List<F64>> = [[1.0, -0.5, 0.5], [-0.5, 1.0, 0.5], [0.5, 0.5, 1.0]]
  limit = each(1e-8, -1e-8) * 40.0
  expect RandomPath.new(correlated(sum, ending_at([40.0, -20.0, 20.0 + inside * limit]))) succeeds
  too_far = correlated(sum, ending_at([40.0, -20.0, 20.0 + outside * limit]))
  expect RandomPath.new(too_far) fails :unreachable_pin(_)
}

test "a distant pin excuses nothing between two channels whose correlation is exactly 1" {
  twins: List<List<F64>> = [[1.0, 0.0, 1.0], [0.0, 1.0, 1e-15], [1.0, 1e-15, 1.0]]
  expect RandomPath.new(correlated(twins, ending_at([0.0, 1e15, 0.0]))) succeeds
  expect RandomPath.new(correlated(twins, ending_at([0.0, 1e15, 1e-9]))) fails :unreachable_pin(_)
}

// Channel 3 moves by 0.6 of channel 1's move plus 0.8 of channel 2's. Channel 0 is another mix of
// those two, and is met first, so its rounding could excuse a conflict among the rest.
fn beside_bystander(origins: [F64], moves: [F64]) -> Settings {
  matrix = covariances([[0.6, -0.8], [1.0, 0.0], [0.0, 1.0], [0.6, 0.8]])
  ends = List.filled_by(4, channel => origins[channel] + moves[channel])
  correlated(matrix, pins_at(0, origins) + ending_at(ends))
}

test "beside a large pin, the others may miss by 1e-7 of the motion that they call for" {
  (origins, limit) = ([1e14, 0.0, 0.0, 0.0], each(1e-7, -1e-7) * (10.0 + 10.0))
  near = beside_bystander(origins, [-2.0, 10.0, 10.0, 14.0 + inside * limit])
  expect RandomPath.new(near) succeeds
  too_far = beside_bystander(origins, [-2.0, 10.0, 10.0, 14.0 + outside * limit])
  expect RandomPath.new(too_far) fails :unreachable_pin(_)
}

test "pins are judged without one that could excuse four times as much as any of them" {
  // The last three allow a miss of 4.8 among themselves, and all four allow 12.4.
  moves = [0.0, 0.0, 0.0, 8.0]
  alike = beside_bystander([inside * 4e12, 1e12, 1e12, 1e12], moves)
  expect RandomPath.new(alike) succeeds
  larger = beside_bystander([outside * 4e12, 1e12, 1e12, 1e12], moves)
  expect RandomPath.new(larger) fails :unreachable_pin(_)
}

test "if a forced pin holds more than ten shares of another, that one is judged in its place" {
  (share, judged) = each((inside * 10.0, 3), (outside * 10.0, 1))

  // Channel 3 holds 1 / 0.28 shares of channel 2, each of which holds 0.96 / lean of channel 1.
  lean = 0.96 / 0.28 / share
  chain = covariances([
    [1.0, 0.0, 0.0],
    [(1.0 - lean * lean).sqrt(), lean, 0.0],
    [0.0, 0.96, 0.28],
    [0.0, 0.0, 1.0],
  ])

  stray = correlated(chain, ending_at([0.0, 0.0, 0.0, 1.0]))
  expect RandomPath.new(stray) fails :unreachable_pin(pin) and pin.channel == judged
}

// Two channels that explain all but this share of each other's variance.
fn nearly_locked(unexplained: F64, take pins: List<Pin> = []) -> Settings {
  rho = (1.0 - unexplained).sqrt()
  correlated([[1.0, rho], [rho, 1.0]], pins)
}

test "channels are in lockstep if they explain all but 1e-9 of the variance" {
  apart = ending_at([0.0, 1.0])
  expect RandomPath.new(nearly_locked(inside * 1e-9, apart)) fails :unreachable_pin(_)
  expect RandomPath.new(nearly_locked(outside * 1e-9, apart)) succeeds

  var locked = RandomPath.new(nearly_locked(inside * 1e-9))
  var loose = RandomPath.new(nearly_locked(outside * 1e-9))
  expect locked.value(50, 0).is_near(locked.value(50, 1), 1e-8)
  expect not loose.value(50, 0).is_near(loose.value(50, 1), 1e-6)
}

test "a channel is a mix of two that explain all but 1e-9 of its variance, wherever it's listed" {
  (edge, place) = (each(inside, outside), each(0..3))
  weight = ((1.0 - edge * 1e-9) / 2.0).sqrt()
  mix = List.filled_by(3, i => List.filled_by(3, j => {
    if i == j { 1.0 } else if i == place or j == place { weight } else { 0.0 }
  }))

  settings = correlated(mix, ending_at([0.0, 0.0, 1.0]))
  if edge == inside {
    expect RandomPath.new(settings) fails :unreachable_pin(_)
  } else {
    expect RandomPath.new(settings) succeeds
  }
}

// The third channel is a mix of the first two, with this little of a fourth that has no pin.
fn nearly_mixed(share: F64, miss: F64 = 1e-8) -> Settings {
  rest = (1.0 - share * share).sqrt()
  (a, b) = (0.6 * rest, 0.8 * rest)
  correlated(
    [[1.0, 0.0, a, 0.0], [0.0, 1.0, b, 0.0], [a, b, 1.0, share], [0.0, 0.0, share, 1.0]],
    ending_at([0.0, 0.0, miss]),
  )
}

test "an unpinned channel can't rescue a pin if it's under 1e-9 of that channel's variance" {
  (weak, real) = ((inside * 1e-9).sqrt(), (outside * 1e-9).sqrt())
  expect RandomPath.new(nearly_mixed(weak, 0.01)) fails :unreachable_pin(_)
  var path = RandomPath.new(nearly_mixed(real, 0.01))
  expect path.value(100, 3).is_near(0.01 / real, 1e-9)
}

test "a forced pin may miss by ten of the standard deviations that its channel has left" {
  share = each(5e-10, 3e-5)
  limit = each(10.0, -10.0) * share * 10.0
  expect RandomPath.new(nearly_mixed(share, inside * limit)) succeeds
  expect RandomPath.new(nearly_mixed(share, outside * limit)) fails :unreachable_pin(_)
}

test "a variance that was lost gives a forced pin no allowance" {
  // The gap between these two would have a standard deviation of 28.
  tick = 1_000_000_000_000
  apart = correlated(all_alike(2, 0.9999999996), pins_at(tick, [0.0, 0.001]), end: tick)
  expect RandomPath.new(apart) fails :unreachable_pin(_)
}

test "beside a leap, a channel is exactly a mix of pinned ones if it's within 1e-8 of that" {
  (edge, gap, leap) = (each(inside, outside), 1 << 40, 1e6)
  pins = pins_at(gap, [0.0, 0.0]) + [Pin { tick: gap + 1, channel: 2, value: leap }]

  // The latest pins count first, so it's channel 1 that's measured, as a mix of channels 2 and 0.
  share = 0.8 * edge * 1e-8
  var path = RandomPath.new(Settings { ..nearly_mixed(share), end: gap + 1, pins })

  // A share that's real puts some of the leap down to the unpinned channel, and moves it by 9e9.
  expected = if edge == inside { 0.0 } else { share * F64(gap) * leap }
  expect path.value(gap, 3).is_near(expected, 5.0 * F64(gap).sqrt())
}

test "a path's own values can pin it, however little the other pins leave of a channel" (
  seed: u64,
) {
  settings = Settings { ..nearly_mixed((0.1).powi(each(3..17))), seed, pins: [] }
  var source = RandomPath.new(settings)
  expect RandomPath.new(Settings { ..settings, pins: ending_at(source.values(100)[..3]) }) succeeds
}

test "a matrix may miss symmetry or its diagonal of ones by 1e-9" {
  miss = each(1e-9, -1e-9)
  expect RandomPath.new(correlated([[1.0, 0.5], [0.5 + inside * miss, 1.0]])) succeeds
  lopsided = correlated([[1.0, 0.5], [0.5 + outside * miss, 1.0]])
  expect RandomPath.new(lopsided) fails :bad_correlation(0, 1)
  expect RandomPath.new(correlated([[1.0 + inside * miss]])) succeeds
  expect RandomPath.new(correlated([[1.0 + outside * miss]])) fails :bad_correlation(0, 0)
}

// The first channel explains 1 + excess of the second's variance, which is impossible.
fn overexplained(excess: F64) -> Settings { nearly_locked(-excess) }

test "a matrix may miss positive semidefiniteness by 1e-9" {
  expect RandomPath.new(overexplained(inside * 1e-9)) succeeds
  expect RandomPath.new(overexplained(outside * 1e-9)) fails :impossible_correlations
}

// The channels are all alike, and would be possible with this much more variance in each.
fn short_of_variance(count: Size, miss: F64) -> Settings {
  correlated(all_alike(count, -(1.0 + miss) / F64(count - 1)))
}

test "a matrix of more than ten channels may miss positive semidefiniteness by 1e-10 for each" {
  (count, limit) = each((3, 5e-10), (10, 5e-10), (11, 11e-10), (40, 40e-10))
  expect RandomPath.new(short_of_variance(count, inside * limit)) succeeds
  expect RandomPath.new(short_of_variance(count, outside * limit)) fails :impossible_correlations
}

test "a matrix is judged possible with every factor, including those too weak to be kept" {
  // The first channel leaves the others variances of 9e-10, and a covariance of 1.2e-9.
  rho = (1.0 - 9e-10).sqrt()
  between = rho * rho + 1.2e-9
  expect RandomPath.new(correlated([
    [1.0, rho, rho],
    [rho, 1.0, between],
    [rho, between, 1.0],
  ])) succeeds
}

// Each of these takes one of the numbers that README.md limits to 1e300, and none of the others.
fn reaching(size: F64) -> List<Settings> {
  half = size / 2.0
  [
    single(Channel { volatility: 2.0 }, [Pin { tick: 0, value: size }]),
    single(Channel { drift: -size / 100.0 }, [Pin { tick: 0, value: half }]),
    single(Channel { volatility: size.abs() / 10.0 }, ending_at([0.0])),
    single(Channel { drift: half / 100.0 }, [Pin { tick: 0, value: half }]),
    single(Channel { volatility: 1e-10 }, ending_at([size * 1e-10])),
  ]
}

test "a pin, a movement, a drawn value or a pin's distance in volatilities may reach 1e300" {
  (which, limit) = (each(0..5), each(1e300, -1e300))
  var path = RandomPath.new(reaching(inside * limit)[which])
  for tick in 0..=100 { expect path.increment(0, tick).is_finite() }
  expect RandomPath.new(reaching(outside * limit)[which]) fails :too_large(0)
}

test "a path that runs on may move by 1e300 from its start to the largest tick" {
  (start, largest) = (each(Int.min_value(), 0, Int.max_value() - 400), Int.max_value())
  length = F64(u64(i128(largest) - start))
  (drift, volatility) =
    each((1e300 / length, 0.0), (-1e300 / length, 0.0), (0.0, 1e300 / length.sqrt()))
  for seed in 0..20 {
    settings = Settings { seed: u64(seed), start, end: start + 1, runs_on: true }
    within = Channel { drift: inside * drift, volatility: inside * volatility }
    beyond = Channel { drift: outside * drift, volatility: outside * volatility }
    var path = RandomPath.new(Settings { ..settings, channels: [within] })
    expect path.increment(start, largest).is_finite()
    expect RandomPath.new(Settings { ..settings, channels: [within, beyond] }) fails :too_large(1)
  }
}

test "running on may take a value past 1e300" {
  var path = RandomPath.new(Settings {
    seed: 1,
    end: 0,
    channels: [Channel { drift: 1e281 }],
    pins: [Pin { tick: 0, value: 1e300 }],
    runs_on: true,
  })

  expect (path.value(Int.max_value()) / 1e300).is_near(1.922337, 1e-6)
}
