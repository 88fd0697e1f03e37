// A channel with no volatility is often used as a clock, so it has to keep exact time.
import brownian { Channel, Limit, Pin, RandomPath, Settings }

test "a clock reads the very tick past the end, and a search stops there" {
  clock = Channel { drift: 1.0, volatility: 0.0 }
  var path = RandomPath.new(Settings { seed: 1, end: 1000, channels: [clock], runs_on: true })
  for tick in 1001..=3000 { expect path.value(tick) == F64(tick) }
  expect path.first_hit(0, 5000, [Limit.at_or_above(2023.0)]) is some(hit)
    and hit.tick == 2023
    and hit.value == 2023.0
  expect path.crossing_chance(0, 2023, 2023.0) == 1.0
}

test "so does a countdown, and the channel beside it keeps its path" {
  var path = RandomPath.new(Settings {
    seed: 1,
    end: 1000,
    channels: [Channel { drift: -3.0, volatility: 0.0 }, Channel {}],
    correlation: [[1.0, 0.5], [0.5, 1.0]],
    pins: [Pin { tick: 0, value: 500.0 }, Pin { tick: 400, channel: 1, value: 7.0 }],
    runs_on: true,
  })

  expect [1001, 11_000].map(tick => path.value(tick, 1)) == [59.608936648004125, 226.75108159608376]
  for tick in 1001..=11_000 { expect path.value(tick) == F64(500 - 3 * tick) }
}
