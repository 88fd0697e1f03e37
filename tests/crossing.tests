// A crossing chance is an honest probability.
import brownian { Channel, Pin, RandomPath, Settings }
import ./statistics { expect_mean }

fn through(points: [(Int, F64)], volatility: F64 = 1.0, seed: u64 = 1) -> RandomPath {
  pins = points.map(((tick, value)) => Pin { tick, value })
  RandomPath.new(Settings { seed, end: 400, channels: [Channel { volatility }], pins })
}

fn normal_below(x: F64) -> F64 { 0.5 * (-x / (2.0).sqrt()).erfc() }

test "a bridge has the textbook chance, from either side and in either direction" {
  var path = through([(0, 1.0), (4, 2.0)], 0.5)
  (from, to) = each((0, 4), (4, 0))
  expect path.crossing_chance(from, to, each(3.0, 0.0)).is_near((-4.0).exp(), 1e-15)
}

test "a known touch is certain" {
  var path = through([(0, 1.0), (4, 5.0), (8, 2.0)])
  expect path.crossing_chance(0, 8, each(1.0, 1.5, 2.0, 4.0, 5.0)) == 1.0
}

test "only the pins between the two ticks count" {
  var path = through([(0, 9.0), (1, 0.0), (3, 1.0), (5, 0.0), (6, 9.0)])
  expect path.crossing_chance(1, 5, 2.0).is_near(1.0 - (1.0 - (-2.0).exp()).powi(2), 1e-15)
}

test "a tiny chance isn't rounded to zero" {
  var path = through([(1, 0.0), (2, 0.0)])
  expect (path.crossing_chance(0, 2, 10.0) / (-200.0).exp()).is_near(2.0, 1e-12)
}

test "without time or volatility, the answer is yes or no" {
  var path = through([(7, 2.0)]), still = through([], 0.0)
  expect path.crossing_chance(7, 7, 2.0) == 1.0 and path.crossing_chance(7, 7, 2.001) == 0.0
  expect still.crossing_chance(0, 400, 0.0) == 1.0 and still.crossing_chance(0, 400, 1e-300) == 0.0
  expect path.crossing_chance(0, 400, each(F64.infinity(), -F64.infinity())) == 0.0
}

test "over many seeds, it averages to the first-passage law, whole or in pieces" {
  (drift, volatility, threshold, time) = (0.1, 2.0, 25.0, 100.0)
  deviation = volatility * time.sqrt()
  weight = (2.0 * drift * threshold / (volatility * volatility)).exp()
  expected = normal_below((drift * time - threshold) / deviation)
    + weight * normal_below((-drift * time - threshold) / deviation)

  step = each(100, 20)
  chances = List.filled_by(4000, seed => {
    var path = RandomPath.new(Settings {
      seed: u64(seed),
      end: 333,
      channels: [Channel {}, Channel { drift, volatility }],
      correlation: [[1.0, 0.6], [0.6, 1.0]],
    })

    var missed = 1.0
    for from in 0..100 by step {
      missed *= 1.0 - path.crossing_chance(from, from + step, threshold, 1)
    }

    1.0 - missed
  })

  expect_mean(chances, expected)
}

test "it predicts how often the path itself reaches the threshold" {
  points = [(0, 0.0), (150, 12.0), (400, -5.0)]
  reached = List.filled_by(1000, seed => {
    var path = through(points, seed: u64(seed))
    for tick in 0..=400 {
      if path.value(tick) >= 18.0 { return 1.0 }
    }

    0.0
  })

  // Looking only at whole ticks is like raising the threshold by 0.5826 deviations of one tick
  // (Broadie, Glasserman and Kou, 1997).
  var path = through(points)
  expect_mean(reached, path.crossing_chance(0, 400, 18.0 + 0.5826))
}
