// The path has the distribution of Brownian motion, at every zoom.
import brownian { Channel, RandomPath, Settings }
import ./sampling { Sampling }
import ./statistics { expect_covariance, expect_normal }

const seeds = Sampling { first_seed: 0, count: 2000 }

test "every increment of a short, odd span has the right distribution" {
  settings = Settings {
    seed: 0,
    start: -2,
    end: 3,
    channels: [Channel { drift: 0.5, volatility: 2.0 }],
  }

  from = each(-2..3)
  for to in from + 1..=3 {
    expect_normal(seeds.increments(settings, from, to), 0.5 * F64(to - from), 4.0 * F64(to - from))
  }
}

test "increments are right and independent at every zoom of the widest span" {
  settings = Settings { seed: 0, start: Int.min_value(), end: Int.max_value() }
  length = each(1, 1000, 3 << 60)
  before = seeds.increments(settings, 12_345 - length, 12_345)
  expect_normal(before, 0.0, F64(length))
  expect_covariance(before, seeds.increments(settings, 12_345, 12_345 + length), 0.0)
}

test "the steps of a single path are normal and independent" {
  var path = RandomPath.new(Settings { seed: 1, end: 5001, channels: [Channel { drift: -1.0 }] })
  steps = List.filled_by(5001, tick => path.increment(tick, tick + 1))
  expect_normal(steps, -1.0, 1.0)
  for lag in [1, 2, 3, 64] {
    expect_covariance(steps[lag..], steps[..steps.size - lag], 0.0)
  }
}

test "channels are independent, and each has its own drift and volatility" {
  settings = Settings {
    seed: 0,
    end: 100,
    channels: [Channel {}, Channel { drift: 2.0, volatility: 3.0 }],
  }

  second = seeds.increments(settings, 10, 90, 1)
  expect_normal(second, 160.0, 720.0)
  expect_covariance(seeds.increments(settings, 10, 90, 0), second, 0.0)
}

test "channels have their correlations at every zoom" {
  matrix: List<List<F64>> = [[1.0, 0.8, -0.5], [0.8, 1.0, 0.0], [-0.5, 0.0, 1.0]]
  channels: List<Channel> = [Channel {}, Channel { volatility: 2.0 }, Channel { volatility: 3.0 }]
  settings = Settings { seed: 0, end: 1000, channels, correlation: matrix }
  (from, to) = each((0, 1000), (100, 400), (777, 778))
  moves = List.filled_by(3, channel => seeds.increments(settings, from, to, channel))
  for i in 0..3 {
    for j in 0..=i {
      scale = channels[i].volatility * channels[j].volatility * F64(to - from)
      expect_covariance(moves[i], moves[j], matrix[i][j] * scale)
    }
  }
}

test "perfectly opposed channels mirror each other" (seed: u64, tick: u16) {
  var path = RandomPath.new(Settings {
    seed,
    end: 65_535,
    channels: [Channel {}, Channel {}],
    correlation: [[1.0, -1.0], [-1.0, 1.0]],
  })

  expect path.value(tick, 0) == -path.value(tick, 1)
}
