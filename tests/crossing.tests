// A crossing chance is an honest probability.
import brownian { Channel, Pin, RandomPath, Settings }
import ./sampling { Sampling }
import ./settings { single }
import ./statistics { expect_mean }

fn pinned_through(points: [(Int, F64)], volatility: F64 = 1.0) -> Settings {
  single(Channel { volatility }, points.map(((tick, value)) => Pin { tick, value }), end: 400)
}

fn through(points: [(Int, F64)], volatility: F64 = 1.0) -> RandomPath {
  RandomPath.new(pinned_through(points, volatility))
}

fn normal_below(x: F64) -> F64 { 0.5 * (-x / (2.0).sqrt()).erfc() }

test "a bridge has the textbook chance, from either side and in either direction" {
  var path = through([(0, 1.0), (4, 2.0)], 0.5)
  (from, to) = each((0, 4), (4, 0))
  expect path.crossing_chance(from, to, each(3.0, 0.0)).is_near((-4.0).exp(), 1e-15)
}

test "a known touch is certain" {
  var path = through([(0, 1.0), (4, 5.0), (8, 2.0)])
  expect path.crossing_chance(0, 8, each(1.0, 1.5, 2.0, 4.0, 5.0)) == 1.0
}

test "only the pins between the two ticks count" {
  var path = through([(0, 9.0), (1, 0.0), (3, 1.0), (5, 0.0), (6, 9.0)])
  expect path.crossing_chance(1, 5, 2.0).is_near(1.0 - (1.0 - (-2.0).exp()).powi(2), 1e-15)
}

// The textbook chance for points in order: the path misses only if every bridge misses.
fn textbook_chance(points: [(Int, F64)], threshold: F64, volatility: F64) -> F64 {
  var missed = 1.0
  for i in 1..points.size {
    ((s, a), (t, b)) = (points[i - 1], points[i])
    variance = volatility * volatility * F64(t - s)
    missed *= 1.0 - min((-2.0 * (threshold - a) * (threshold - b) / variance).exp(), 1.0)
  }

  1.0 - missed
}

test "every bridge between the pins adds its own chance" {
  // Each bridge has a different length and height, so that none can stand in for another.
  points = [(0, 0.0), (3, 1.0), (4, 1.5), (9, -2.0), (16, 0.5), (18, -0.25)]
  var path = through(points)
  first = each(0..5)
  for last in first + 1..6 {
    chance = path.crossing_chance(points[first].0, points[last].0, 2.5)
    expect chance.is_near(textbook_chance(points[first..last + 1], 2.5, 1.0), 1e-15)
  }
}

test "any interval has the textbook chance, whichever channel its pins are on" (
  seed: u64,
  picks: List<(u8, i8)>,
  from: u8,
  to: u8,
) {
  values = Map.of(picks.first_items(12), pick => pick)
  pins = values.map((tick, value) => Pin { tick, channel: Int(tick) % 2, value: F64(value) / 16.0 })
  var path = RandomPath.new(Settings {
    seed,
    end: 255,
    channels: [Channel { volatility: 0.5 }, Channel { drift: 0.01, volatility: 2.0 }],
    correlation: [[1.0, 0.6], [0.6, 1.0]],
    pins,
  })

  (low, high) = (min(from, to), max(from, to))
  var ticks = (values.keys() + [from, to]).filter(tick => low <= tick <= high).sorted()
  ticks.dedup()
  for channel, volatility in [0.5, 2.0] {
    points = ticks.map(tick => (Int(tick), path.value(tick, channel)))
    for threshold in [-20.1, -9.1, 0.1, 9.1, 20.1] {
      chance = path.crossing_chance(from, to, threshold, channel)
      expect chance.is_near(textbook_chance(points, threshold, volatility), 1e-12)
    }
  }
}

test "a chance that passes the end takes it as given only if it's pinned, on any channel" {
  (pinned_tick, pinned_channel) = (each(60, 100), each(0, 1))
  var path = RandomPath.new(Settings {
    seed: 1,
    end: 100,
    channels: [Channel {}, Channel {}],
    pins: [Pin { tick: pinned_tick, channel: pinned_channel, value: 3.0 }],
    runs_on: true,
  })

  for (from, to) in [(0, 300), (99, 101), (100, 300), (150, 300), (0, Int.max_value())] {
    ticks = [from] + [pinned_tick].filter(tick => from < tick) + [to]
    points = ticks.map(tick => (tick, path.value(tick)))
    for offset in [-9.0, -1.0, 1.0, 9.0] {
      threshold = path.value(100) + offset
      chance = path.crossing_chance(from, to, threshold)
      expect chance.is_near(textbook_chance(points, threshold, 1.0), 1e-12)
      expect path.crossing_chance(to, from, threshold) == chance
    }
  }
}

test "any one of many pins can show a touch" {
  (high, side) = (each(1..6), each(1.0, -1.0))
  points = List.filled_by(7, i => (i, if i == high { side } else { 0.0 }))
  var path = through(points, 0.001)
  expect path.crossing_chance(0, 6, side * each(0.5, 1.0)) == 1.0
  expect path.crossing_chance(0, 6, side * 2.0) == 0.0
}

test "a tiny chance isn't rounded to zero" {
  var path = through([(1, 0.0), (2, 0.0)])
  expect (path.crossing_chance(0, 2, 10.0) / (-200.0).exp()).is_near(2.0, 1e-12)
}

test "without time or volatility, a crossing chance is 0 or 1" {
  var path = through([(7, 2.0)]), still = through([], 0.0)
  expect path.crossing_chance(7, 7, 2.0) == 1.0 and path.crossing_chance(7, 7, 2.001) == 0.0
  expect still.crossing_chance(0, 400, 0.0) == 1.0 and still.crossing_chance(0, 400, 1e-300) == 0.0
  expect path.crossing_chance(0, 400, each(F64.infinity(), -F64.infinity())) == 0.0
}

test "over many seeds, a crossing chance averages to the first-passage law, whole or in pieces" {
  (drift, volatility, threshold, time) = (0.1, 2.0, 25.0, 100.0)
  deviation = volatility * time.sqrt()
  weight = (2.0 * drift * threshold / (volatility * volatility)).exp()
  expected = normal_below((drift * time - threshold) / deviation)
    + weight * normal_below((-drift * time - threshold) / deviation)

  step = each(100, 20)
  (end, runs_on) = each((333, false), (33, true))
  settings = Settings {
    seed: 0,
    end,
    channels: [Channel {}, Channel { drift, volatility }],
    correlation: [[1.0, 0.6], [0.6, 1.0]],
    runs_on,
  }

  chances = Sampling { first_seed: 0, count: 4000 }.results(settings, path => {
    var missed = 1.0
    for from in 0..100 by step {
      missed *= 1.0 - path.crossing_chance(from, from + step, threshold, 1)
    }

    1.0 - missed
  })

  expect_mean(chances, expected)
}

test "a crossing chance predicts how often the path itself reaches the threshold" {
  points: List<(Int, F64)> = each(
    [(0, 0.0), (150, 12.0), (400, -5.0)],
    [(0, 0.0), (40, 9.0), (130, 10.0), (220, 8.0), (310, 10.0), (400, -5.0)],
  )

  reached = Sampling { first_seed: 0, count: 1000 }.results(pinned_through(points), path => {
    for tick in 0..=400 {
      if path.value(tick) >= 18.0 { return 1.0 }
    }

    0.0
  })

  // Looking only at whole ticks is like raising the threshold by 0.5826 deviations of one tick
  // (Broadie, Glasserman and Kou, 1997).
  var path = through(points)
  expect_mean(reached, path.crossing_chance(0, 400, 18.0 + 0.5826))
}
