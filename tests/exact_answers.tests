// Exact answers from each way of drawing a path, and exact refusals. If one of these fails,
// everyone who saved a seed or matched a message would see the change.
import brownian { Channel, Extreme, Limit, Pin, RandomPath, Settings }
import ./matrices { all_alike, cascade }
import ./settings { correlated, leaping, pins_at }

test "a path whose lone pin cancels a huge starting value keeps its bits" {
  pins = pins_at(0, [5e17, 1e18]) + [Pin { tick: 1000, channel: 1, value: 0.0 }]
  var path = RandomPath.new(correlated(all_alike(2, 0.5), pins, end: 1010))
  expect path.values(1000) == [-19.283588948562645, 0.0]
  expect path.values(1010) == [-14.026903676489905, 5.336180047031595]
}

test "a path that's drawn again for a leap of 1e10 keeps its bits" {
  gap = 1_000_000_000_000_000
  var path = RandomPath.new(leaping(all_alike(2, 0.5), gap, [(1, 1e10)]))
  expect path.value(gap) == -7743334.769545075
  expect path.value(gap + 1) == 4992256664.557207
}

test "a path that's drawn again for a leap of 1e24 keeps its bits" {
  gap = 1_000_000_000_000_000_000
  var path = RandomPath.new(leaping(all_alike(2, 0.5), gap, [(1, 1e24)]))
  expect path.value(gap) == -209981591.03073034
}

fn forced_to(value: F64) -> Settings {
  mix: List<List<F64>> = [[1.0, 0.0, 0.6], [0.0, 1.0, 0.8], [0.6, 0.8, 1.0]]
  correlated(mix, pins_at(100, [1e10, 1e10, value]), end: 101)
}

test "a path that bends to meet a forced pin keeps its bits" {
  var path = RandomPath.new(forced_to(14_000_000_100.0))
  expect path.values(50) == [4999999995.823363, 4999999996.86282, 7000000044.984274]
  expect path.values(101) == [10000000000.956814, 10000000000.412428, 14000000100.90403]
}

fn expect_refusal(settings: Settings, message: Str) {
  expect RandomPath.new(settings) fails error and "{error}" == message
}

test "a forced pin that misses by too much is named in its refusal" {
  expect_refusal(
    forced_to(14_000_000_300.0),
    "the pin of channel 2 to 14000000300 at tick 100 conflicts with the value that the drift and "
      + "the other pins force there",
  )
}

test "24 channels whose factors are taken again keep their bits, pinned or not" {
  settings = correlated(cascade(24, 1.5, 0.75), end: 1_000_000)
  var free = RandomPath.new(settings)
  expect [0, 22, 23].map(channel => free.value(500_000, channel))
    == [251.90480385281518, 717.4360015028113, 739.7404372702568]

  pins: List<Pin> = [
    Pin { tick: 1_000_000, channel: 22, value: 0.0 },
    Pin { tick: 1_000_000, channel: 23, value: 1.0 },
  ]
  var pinned = RandomPath.new(Settings { ..settings, pins })
  expect [0, 22, 23].map(channel => pinned.value(500_000, channel))
    == [225.94018598077778, 770.3110782878533, 790.5848843941757]
}

test "a line with a drift of 0.1 keeps its bits past the end, and searches follow them" {
  line = Channel { drift: 0.1, volatility: 0.0 }
  var path = RandomPath.new(Settings { seed: 1, end: 1000, channels: [line], runs_on: true })
  expect [1001, 1003, 2023].map(tick => path.value(tick)) == [100.1, 100.3, 202.3]
  expect path.first_hit(0, 5000, [Limit.at_or_above(202.3)])?.tick == 2023
  expect path.highest(5000, 0) == Extreme { tick: 5000, value: 500.0 }
}

test "a channel with no volatility drops back to its line after a pin that was allowed to miss" {
  var path = RandomPath.new(Settings {
    seed: 1,
    end: 11,
    channels: [Channel { volatility: 0.0 }],
    pins: [Pin { tick: 0, value: 1e15 }, Pin { tick: 10, value: 1e15 + 1000.0 }],
  })

  expect path.value(10) == 1e15 + 1000.0
  expect path.value(11) == 1e15
}

test "of several mistakes, a channel's is reported first, then a pin's, and then the matrix's" {
  var settings = Settings {
    seed: 1,
    end: 100,
    channels: [Channel {}, Channel { volatility: -1.0 }],
    correlation: [[1.0, 2.0], [2.0, 1.0]],
    pins: [Pin { tick: 101, value: 0.0 }, Pin { tick: 5, value: 1.0 }, Pin { tick: 5, value: 2.0 }],
  }

  expect_refusal(settings, "channel 1's volatility is negative or isn't finite")
  settings.channels[1].volatility = 1.0
  expect_refusal(settings, "the pin of channel 0 to 0 at tick 101 is outside the span")
  settings.pins.remove(0)
  expect_refusal(settings, "the pin of channel 0 to 1 at tick 5 conflicts with one to 2")
  settings.pins.clear()
  expect_refusal(
    settings,
    "correlation [0][1] must be from -1 to 1, symmetric, and 1 on the diagonal",
  )
}
