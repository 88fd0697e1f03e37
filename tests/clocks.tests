// A channel with no volatility is often used as a clock, so it has to keep exact time.
import brownian { Channel, Limit, Pin, RandomPath, Settings }

test "a clock reads the very tick past the end, and a search stops there" {
  clock = Channel { drift: 1.0, volatility: 0.0 }
  var path = RandomPath.new(Settings { seed: 1, end: 1000, channels: [clock], runs_on: true })
  for tick in 1001..=3000 { expect path.value(tick) == F64(tick) }
  expect path.first_hit(0, 5000, [Limit.at_or_above(2023.0)]) is some(hit)
    and hit.tick == 2023
    and hit.value == 2023.0
  expect path.crossing_chance(0, 2023, 2023.0) == 1.0
}

test "a countdown is exact past the end, and the channel beside it keeps its path" {
  var path = RandomPath.new(Settings {
    seed: 1,
    end: 1000,
    channels: [Channel { drift: -3.0, volatility: 0.0 }, Channel {}],
    correlation: [[1.0, 0.5], [0.5, 1.0]],
    pins: [Pin { tick: 0, value: 500.0 }, Pin { tick: 400, channel: 1, value: 7.0 }],
    runs_on: true,
  })

  expect [1001, 11_000].map(tick => path.value(tick, 1)) == [59.608936648004125, 226.75108159608376]
  for tick in 1001..=11_000 { expect path.value(tick) == F64(500 - 3 * tick) }
}

// Returns a whole number of either sign, and of any size up to the limit.
fn up_to(limit: Int, pick: u64) -> Int {
  size = min(limit, Int(pick >> 7) % (1 << Int(pick % 52)))
  if (pick & 64) == 0 { size } else { -size }
}

const largest_value = 1_000_000_000_000_000

test "past the end, every line of whole numbers is exact, and searches and chances follow it" (
  seed: u64,
  start: Int,
  picks: [u64; 4],
  is_pinned: Bool,
  is_wide: Bool,
) {
  (origin, drift) = (up_to(largest_value, picks[0]), up_to(largest_value / 4, picks[1]))
  room = if drift == 0 { 1 << 62 } else { (largest_value - drift.sign() * origin) / drift.abs() }
  reach = min(room, Int.max_value() - max(start, 0))
  if reach == 0 { return }

  span = up_to(reach - 1, picks[2]).abs()
  elapsed = reach - up_to(reach - span - 1, picks[3]).abs()
  (end, tick, level) = (start + span, start + elapsed, F64(origin + drift * elapsed))
  var pins: List<Pin> = [Pin { tick: start, channel: 1, value: F64(origin) }]
  if is_pinned {
    pins.push(Pin { tick: start + span / 2, channel: 1, value: F64(origin + drift * (span / 2)) })
  }

  if is_wide { pins.push(Pin { tick: end, value: 1e13 }) }
  var path = RandomPath.new(Settings {
    seed,
    start,
    end,
    channels: [Channel {}, Channel { drift: F64(drift), volatility: 0.0 }],
    correlation: [[1.0, 0.5], [0.5, 1.0]],
    pins,
    runs_on: true,
  })

  expect path.value(tick, 1) == level
  expect path.crossing_chance(start, tick, level, 1) == 1.0
  if drift == 0 { return }
  limit = if drift > 0 { Limit.at_or_above(level, 1) } else { Limit.at_or_below(level, 1) }
  expect path.first_hit(end, Int.max_value(), [limit])?.tick == tick
  expect path.crossing_chance(end, tick - 1, level, 1) == 0.0
}

// Searches rely on this, where a line's numbers aren't whole or are too large to be exact.
test "no line turns back past the end, however it's rounded" (
  end: i32,
  origin: (i32, i8),
  drift: (i32, i8),
  ticks: [u64; 2],
) {
  channel = Channel { drift: (F64(drift.0) / 7.0).ldexp(Int(drift.1)), volatility: 0.0 }
  var path = RandomPath.new(Settings {
    seed: 1,
    start: Int(end) - 10,
    end,
    channels: [channel],
    pins: [Pin { tick: Int(end) - 10, value: (F64(origin.0) / 7.0).ldexp(Int(origin.1)) }],
    runs_on: true,
  })

  last = Int.max_value()
  for from in [Int(end), end + Int(ticks[0] / 4), last - 1 - Int(ticks[1] / 4), last - 1] {
    expect path.increment(from, from + 1) * channel.drift >= 0.0
  }
}
