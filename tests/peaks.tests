// A channel's highest and lowest values.
import brownian { Channel, Extreme, Limit, Pin, RandomPath, Settings }
import random
import ./short_paths { ShortPath, ticks_in_turn }

// Returns the highest and the lowest.
fn extremes_by_reading(path: ShortPath, from: Int, to: Int, channel: Int) -> (Extreme, Extreme) {
  first = Extreme { tick: from, value: path.value(from, channel) }
  var highest = first, lowest = first
  for tick in ticks_in_turn(from, to) {
    value = path.value(tick, channel)
    if value > highest.value { highest = Extreme { tick, value } }
    if value < lowest.value { lowest = Extreme { tick, value } }
  }

  (highest, lowest)
}

fn tick_and_bits(extreme: Extreme) -> (Int, u64) { (extreme.tick, extreme.value.bits()) }

test "a search finds the extremes that reading every tick finds, and changes no value" (
  seed: u64,
  cache_size: u8,
) {
  var rng = random.new(seed)
  short = ShortPath.new(edit rng)
  var path = RandomPath.new(short.settings, cache_size)
  for _ in 0..8 {
    (from, to, channel) = (short.random_tick(edit rng), short.random_tick(edit rng), rng.below(2))
    (highest, lowest) = extremes_by_reading(short, from, to, channel)
    expect tick_and_bits(path.highest(from, to, channel)) == tick_and_bits(highest)
    expect tick_and_bits(path.lowest(from, to, channel)) == tick_and_bits(lowest)
    if rng.below(4) == 0 { path.forget() }
  }

  short.expect_same_values(edit path)
}

test "the extremes are those between the two ticks, in either order" {
  var path = RandomPath.new(Settings { seed: 7, end: 1000 })
  expect path.highest(0, 1000) == Extreme { tick: 59, value: 12.925980149774627 }
  expect path.lowest(0, 1000) == Extreme { tick: 761, value: -36.84577855892862 }
  expect path.highest(100, 900) == Extreme { tick: 102, value: 3.0411117244680708 }
  expect path.highest(900, 100) == path.highest(100, 900)
}

test "a bad search for an extreme is refused" {
  var path = RandomPath.new(Settings { seed: 1, end: 100 })
  expect path.highest(-1, 5) fails :outside_span(-1)
  expect path.lowest(5, 101) fails :outside_span(101)
  expect path.highest(5, 5, 1) fails :no_such_channel(1)
  expect path.lowest(5, 6, -1) fails :no_such_channel(-1)
}

test "the peak is found in a long span, with or without a cache" {
  cache_size = each(0, 1024)
  var path = RandomPath.new(Settings { seed: 1, end: 1 << 40 }, cache_size)
  expect path.highest(0, 1 << 40) == Extreme { tick: 675_543_503_157, value: 631184.4369271267 }
  expect 0 < path.splits() < 50_000

  (start, end) = (Int.min_value(), Int.max_value())
  var widest = RandomPath.new(Settings { seed: 1, start, end }, cache_size)
  expect widest.highest(start, end)
    == Extreme { tick: -5_062_517_142_346_244_941, value: 2999513968.005429 }
  expect widest.splits() < 100_000
}

test "a spike one tick wide is found, on its own channel and on a correlated one" {
  (tick, end) = (123_456_789, 1 << 40)
  var path = RandomPath.new(Settings {
    seed: 1,
    end,
    channels: [Channel {}, Channel {}],
    correlation: [[1.0, 0.5], [0.5, 1.0]],
    pins: [
      Pin { tick: tick - 1, value: 0.0 },
      Pin { tick, value: 1e8 },
      Pin { tick: tick + 1, value: 0.0 },
    ],
  })

  expect path.highest(0, end) == Extreme { tick, value: 1e8 }
  expect path.highest(0, end, 1).tick == tick
  expect path.first_hit(end, 0, [Limit.at_or_above(4e7, 1)])?.tick == tick
}

test "motion that's lost in rounding is flat, and isn't read tick by tick" {
  end = 1 << 62
  settings = Settings {
    seed: 1,
    end,
    channels: [Channel { volatility: 1e-9 }],
    pins: [Pin { tick: 0, value: 1e20 }],
  }

  var path = RandomPath.new(settings, cache_size: 0)
  (from, to) = each((5, end), (end, 5))
  expect path.highest(from, to) == Extreme { tick: from, value: 1e20 }
  expect path.lowest(from, to) == Extreme { tick: from, value: 1e20 }
  expect path.first_hit(from, to, [Limit.at_or_above(1.0000000000000002e20)]) is none
  expect path.splits() < 500
}

test "zero ties with minus zero, and the winner keeps its sign" {
  pins: List<Pin> = [Pin { tick: 0, value: -0.0 }, Pin { tick: 1, value: 0.0 }]
  var path = RandomPath.new(Settings { seed: 1, end: 1, pins })
  expect tick_and_bits(path.highest(0, 1)) == tick_and_bits(Extreme { tick: 0, value: -0.0 })
  expect tick_and_bits(path.lowest(1, 0)) == tick_and_bits(Extreme { tick: 1, value: 0.0 })
}
