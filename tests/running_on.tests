// A path that runs on past its end.
import brownian { Channel, Extreme, Limit, Pin, RandomPath, Settings }
import random
import ./sampling { Sampling }
import ./short_paths { ShortPath }
import ./statistics { covariance, deviation, expect_covariance, expect_normal, mean }

const largest = Int.max_value()
const seeds = Sampling { first_seed: 1, count: 4000, cache_size: 0 }

fn running(channel: Channel = Channel {}, pins: List<Pin> = []) -> Settings {
  Settings { seed: 1, end: 1000, channels: [channel], pins, runs_on: true }
}

test "a tick past the end is answered, and the span stays as it was" {
  var path = RandomPath.new(running())
  expect path.value(1001).is_near(34.95453868882539, 10.0) and path.end == 1000
  expect path.value(500) == 17.172074563469565 and path.value(1000) == 34.95453868882539
  expect path.value(-1) fails :outside_span(-1)

  var ending = RandomPath.new(Settings { seed: 1, end: 1000 })
  expect ending.value(1001) fails :outside_span(1001)
}

test "a search carries on until the path leaves a corridor" {
  var path = RandomPath.new(Settings { ..running(), seed: 7 }, cache_size: each(0, 1024))
  corridor = [Limit.at_or_above(13.0), Limit.at_or_below(-40.0)]
  expect path.first_hit(0, largest, corridor) is some(hit) and hit.tick > 1000
  expect path.splits() < 2000
  expect path.first_hit(0, 1000, corridor) is none
  expect path.highest(0, 1000) == Extreme { tick: 59, value: 12.925980149774627 }
}

test "a channel with no volatility stays on its line" {
  line = running(Channel { drift: 0.5, volatility: 0.0 }, [Pin { tick: 0, value: 10.0 }])
  var path = RandomPath.new(line)
  expect path.value(3000).is_near(1510.0, 1e-9)
  expect path.first_hit(0, largest, [Limit.at_or_above(1000.25)])?.tick == 1981
  expect path.crossing_chance(2000, 3000, 1200.0) == 1.0
  expect path.crossing_chance(2000, 3000, 1600.0) == 0.0
}

fn half_pinned_pair() -> Settings {
  Settings {
    ..running(pins: [Pin { tick: 1000, value: 50.0 }]),
    channels: [Channel { drift: 0.1, volatility: 2.0 }, Channel {}],
    correlation: [[1.0, 0.8], [0.8, 1.0]],
  }
}

test "each channel goes on from the end, with its drift, volatility and correlation" {
  pair = half_pinned_pair()
  (first, second) = (seeds.increments(pair, 0, 1400, 0), seeds.increments(pair, 0, 1400, 1))
  expect mean(first).is_near(90.0, 3.0) and deviation(first).is_near(40.0, 2.0)
  expect mean(second).is_near(-20.0, 3.0) and deviation(second).is_near(27.6, 2.0)

  (xs, ys) = (seeds.increments(pair, 1000, 1400, 0), seeds.increments(pair, 1000, 1400, 1))
  expect (covariance(xs, ys) / (deviation(xs) * deviation(ys))).is_near(0.8, 0.03)
}

test "a span of a single tick runs on to the largest" {
  values = seeds.increments(Settings { ..running(), end: 0 }, 0, largest)
  expect (deviation(values) / 3.04e9).is_near(1.0, 0.05)
}

test "a pin past the end is still refused" {
  pin = Pin { tick: each(1001, largest), value: 0.0 }
  expect RandomPath.new(running(pins: [pin])) fails :pin_outside_span(_)
}

test "a channel's movement is limited all the way to the largest tick" {
  steep = running(Channel { drift: 1e290 })
  expect RandomPath.new(steep) fails :too_large(0)
  expect RandomPath.new(Settings { ..steep, runs_on: false }) succeeds

  var path = RandomPath.new(running(Channel { drift: 1e280 }))
  expect (path.value(largest) / 1e298).is_near(9.223372, 5e-7)
}

// Returns the bits of every kind of answer about two ticks, and the splits that they took.
fn answers(edit path: RandomPath, from: Int, to: Int, level: F64) -> (List<u64>, [Int?; 4]) {
  hit = path.first_hit(from, to, [Limit.at_or_above(level)])
  (highest, lowest) = (path.highest(from, to), path.lowest(from, to, 1))
  numbers = path.values(from)
    + path.increments(from, to)
    + [path.crossing_chance(from, to, level), highest.value, lowest.value]
  (numbers.map(number => number.bits()), [hit?.tick, highest.tick, lowest.tick, path.splits()])
}

test "running on changes no answer within the span, and adds no splits there" (seed: u64) {
  var rng = random.new(seed)
  short = ShortPath.new(edit rng)
  var on = RandomPath.new(Settings { ..short.settings, runs_on: true })
  var off = RandomPath.new(Settings { ..short.settings, runs_on: false })
  for _ in 0..8 {
    (from, to) =
      (min(short.random_tick(edit rng), off.end), min(short.random_tick(edit rng), off.end))
    level = short.value(short.random_tick(edit rng), 0) + 0.5
    expect answers(edit on, from, to, level) == answers(edit off, from, to, level)
  }
}

test "running on changes nothing if the span ends at the largest tick" {
  start = each(Int.min_value(), largest - 1, largest)
  settings = Settings { seed: 1, start, end: largest, channels: [Channel {}, Channel {}] }
  var on = RandomPath.new(Settings { ..settings, runs_on: true }), off = RandomPath.new(settings)
  expect answers(edit on, start, largest, 4e9) == answers(edit off, start, largest, 4e9)
}

test "past the end, increments are right at every zoom, and owe nothing to those before" {
  (pair, length) = (half_pinned_pair(), each(1, 400, 1 << 40, largest - 1000))
  (first, second) =
    (seeds.increments(pair, 1000, 1000 + length), seeds.increments(pair, 1000, 1000 + length, 1))
  expect_normal(first, 0.1 * F64(length), 4.0 * F64(length))
  expect_normal(second, 0.0, F64(length))
  expect_covariance(first, second, 1.6 * F64(length))
  expect_covariance(second, seeds.increments(pair, max(1000 - length, 0), 1000, 1), 0.0)
}

test "a step over the end is like any other, wherever the end is" {
  end = each(Int.min_value() + 10, -1, largest - 1)
  settings = Settings { ..running(Channel { drift: 0.5, volatility: 2.0 }), start: end - 10, end }
  expect_normal(seeds.increments(settings, end - 1, end + 1), 1.0, 8.0)
}

test "there's no jump after a pin at the end that cancels a huge number" {
  pins: List<Pin> = [Pin { tick: 0, value: each(0.0, 1e30) }, Pin { tick: 1000, value: 0.0 }]
  settings = running(Channel { drift: 1e10 }, pins)
  expect_normal(seeds.increments(settings, 1000, 1001), 1e10, 1.0)
}

test "perfectly opposed channels go on mirroring each other" (seed: u64, tick: Int) {
  var path = RandomPath.new(Settings {
    seed,
    start: Int.min_value(),
    end: Int.min_value() + 5,
    channels: [Channel {}, Channel {}],
    correlation: [[1.0, -1.0], [-1.0, 1.0]],
    runs_on: true,
  })

  expect path.value(tick, 0) == -path.value(tick, 1)
}
