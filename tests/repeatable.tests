// Answers don't depend on earlier queries or on the cache, and a query does little work.
import brownian { Channel, Pin, RandomPath, Settings }

fn pinned_pair(seed: u64, cache_size: Size, runs_on: Bool = false) -> RandomPath {
  settings = Settings {
    seed,
    start: -128,
    end: if runs_on { 90 } else { 127 },
    channels: [Channel { drift: 0.1 }, Channel { volatility: 2.0 }],
    correlation: [[1.0, 0.5], [0.5, 1.0]],
    pins: [Pin { tick: 5, value: 1.0 }, Pin { tick: 77, channel: 1, value: -3.0 }],
    runs_on,
  }

  RandomPath.new(settings, cache_size)
}

fn bits(values: [F64]) -> List<u64> { values.map(value => value.bits()) }

type Step = values(i8) | increments(i8, i8) | crossing(i8, i8) | forget

test "each answer has the bits that a new path with no cache gives" (
  seed: u64,
  cache_size: u8,
  runs_on: Bool,
  steps: List<Step>,
) {
  var path = pinned_pair(seed, cache_size, runs_on)
  for step in steps {
    var fresh = pinned_pair(seed, 0, runs_on)
    match step {
      :values(tick) => expect bits(path.values(tick)) == bits(fresh.values(tick))
      :increments(from, to) =>
        expect bits(path.increments(from, to)) == bits(fresh.increments(from, to))
      :crossing(from, to) => expect path.crossing_chance(from, to, 2.0).bits()
        == fresh.crossing_chance(from, to, 2.0).bits()
      :forget => path.forget()
    }
  }
}

test "a query makes at most one split for each bit of the span" (a: Int, b: Int, c: Int) {
  [start, tick, end] = [a, b, c].sorted() else panic("there are three")
  var path = RandomPath.new(Settings { seed: 1, start, end }, cache_size: 0)
  expect path.splits() == 0
  expect path.value(tick).is_finite()
  expect path.splits() <= u64(i128(end) - start).bit_width()
}

test "a retry costs nothing until the cache forgets" {
  var path = RandomPath.new(Settings { seed: 1, end: 1 << 40 })
  first = path.value(12_345)
  expect path.splits() == 40
  expect path.value(12_345) == first and path.splits() == 40
  path.forget()
  expect path.value(12_345) == first and path.splits() == 80
}

test "a cache may be allowed more points than memory could hold" {
  var path = RandomPath.new(Settings { seed: 1, end: 1 << 50 }, cache_size: 1 << 50)
  first = path.value(12_345)
  expect path.value(12_345) == first and path.splits() == 50
}

test "a cache of any size only affects speed" (size: u8, tick: i8) {
  cache_size = Int(size) << each(0, 12, 40, 48)
  var path = pinned_pair(1, cache_size), uncached = pinned_pair(1, 0)
  expect path.values(tick) == uncached.values(tick)
  path.forget()
  expect path.values(tick) == uncached.values(tick)
}

test "a large cache keeps more points than a small one could" {
  settings = Settings { seed: 1, end: 20_000 }
  var path = RandomPath.new(settings, cache_size: 1 << 50), small = RandomPath.new(settings)
  for tick in 0..20_000 { _ = path.value(tick) }
  before = path.splits()
  for tick in 0..20_000 { expect path.value(tick) == small.value(tick) }
  expect path.splits() - before < 10_000
}

test "a sweep takes about one split for each tick, however long the span is" {
  var path = RandomPath.new(Settings { seed: 1, end: 1 << 60 })
  for tick in 0..5000 { _ = path.increment(tick, tick + 1) }
  expect path.splits() < 7500
}

// If this fails, everyone who saved a seed would get a different path from it.
test "a seed keeps its path from one version to the next" {
  var path = pinned_pair(2027, 16)
  expect path.values(-1) == [-0.7311789823564305, -8.141895256353976]
  expect path.values(100) == [16.33476762757433, -5.235844846405827]

  var longer = pinned_pair(2027, 16, runs_on: true)
  expect longer.values(100) == [21.037047771807845, -22.240223521441028]
}
