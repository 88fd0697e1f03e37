// The first tick that reaches a limit.
import brownian { Channel, Hit, Limit, Pin, RandomPath, Settings, Side }
import random
import ./short_paths { ShortPath, pick, ticks_in_turn }

fn hit_by_reading(path: ShortPath, from: Int, to: Int, limits: [Limit]) -> Hit? {
  for tick in ticks_in_turn(from, to) {
    for position, limit in limits {
      value = path.value(tick, limit.channel)
      is_reached = if limit.side is :at_or_above {
        value >= limit.level
      } else {
        value <= limit.level
      }

      if is_reached { return Hit { tick, position, value } }
    }
  }

  none
}

// The level is one of the path's own values or the next F64, and is often its farthest.
fn close_limit(edit rng: random.Rng, path: ShortPath) -> Limit {
  (channel, side) = (rng.below(2), pick(edit rng, Side.all))
  values = path.rows.map(row => row[channel]).sorted_by(value => value)
  farthest = values[if side is :at_or_above { values.size - 1 } else { 0 }]
  value = if rng.below(4) == 0 { pick(edit rng, values) } else { farthest }
  Limit { channel, side, level: value.nextafter(pick(edit rng, [value, 1e308, -1e308])) }
}

test "a search finds the hit that reading every tick finds, and changes no value" (
  seed: u64,
  cache_size: u8,
) {
  var rng = random.new(seed)
  short = ShortPath.new(edit rng)
  var path = RandomPath.new(short.settings, cache_size)
  for _ in 0..12 {
    (from, to) = (short.random_tick(edit rng), short.random_tick(edit rng))
    count = rng.below(4)
    limits = List.filled_by(count, _ => close_limit(edit rng, short))
    (found, expected) = (path.first_hit(from, to, limits), hit_by_reading(short, from, to, limits))
    expect found == expected
    expect found?.value.bits() == expected?.value.bits()
    if rng.below(4) == 0 { path.forget() }
  }

  short.expect_same_values(edit path)
}

fn seventh_path() -> RandomPath { RandomPath.new(Settings { seed: 7, end: 1000 }) }

test "a level is reached by an equal value, but not by the F64 just short of it" {
  var path = seventh_path()
  expect path.first_hit(0, 1000, [Limit.at_or_above(12.925980149774627)])?.tick == 59
  expect path.first_hit(0, 1000, [Limit.at_or_above(12.92598014977463)]) is none
}

test "a search goes either way, and includes both of its ticks" {
  var path = seventh_path()
  limits = [Limit.at_or_above(10.0)]
  expect path.first_hit(0, 1000, limits) == Hit { tick: 29, position: 0, value: 11.252882645007737 }
  expect path.first_hit(1000, 0, limits) == Hit { tick: 62, position: 0, value: 10.325703202274294 }
  expect path.first_hit(59, each(59, 1000), limits)?.tick == 59
  expect path.first_hit(0, 29, limits)?.tick == 29 and path.first_hit(0, 28, limits) is none
  expect path.first_hit(1000, 62, limits)?.tick == 62 and path.first_hit(1000, 63, limits) is none
}

test "the first limit to be reached wins, and then the earliest in the list" {
  var path = seventh_path()
  expect path.first_hit(0, 1000, [Limit.at_or_above(13.0), Limit.at_or_below(-20.0)])
    == Hit { tick: 308, position: 1, value: -20.30071309354786 }
  expect path.first_hit(0, 1000, [Limit.at_or_above(11.0), Limit.at_or_above(10.0)])
    == Hit { tick: 29, position: 0, value: 11.252882645007737 }
}

test "infinite levels compare as numbers do, and an empty list is never reached" {
  var path = seventh_path()
  infinity = F64.infinity()
  always_reached = each(Limit.at_or_below(infinity), Limit.at_or_above(-infinity))
  expect path.first_hit(0, 1000, [always_reached])?.tick == 0
  expect path.first_hit(0, 1000, [Limit.at_or_above(infinity), Limit.at_or_below(-infinity)])
    is none
  expect path.first_hit(0, 1000, []) is none
}

test "a bad search is refused, even if another limit is reached at once" {
  var path = seventh_path()
  at_once = Limit.at_or_below(F64.infinity())
  expect path.first_hit(0, 1000, [at_once, Limit.at_or_above(F64.nan())]) fails :nan_threshold
  expect path.first_hit(0, 1000, [at_once, Limit.at_or_above(0.0, 1)]) fails :no_such_channel(1)
  expect path.first_hit(0, 1000, [at_once, Limit.at_or_below(0.0, -1)]) fails :no_such_channel(-1)
  expect path.first_hit(0, 1001, [at_once]) fails :outside_span(1001)
  expect path.first_hit(-1, 1000, []) fails :outside_span(-1)
}

// These seeds come from undoing SplitMix, so that tick 501 moves by 8.57 standard deviations.
test "a search doesn't miss the least likely move there is" {
  (seed, side) = each(
    (u64(17731264591460244945), Side.at_or_above),
    (u64(3734906422215303635), Side.at_or_below),
  )
  var path = RandomPath.new(Settings { seed, end: 1024 })
  level = path.value(501)
  expect (level - (path.value(500) + path.value(502)) / 2.0).abs() > 6.06
  expect path.first_hit(496, 512, [Limit { level, side }])?.tick == 501
}

test "a hit is found in a long span, with or without a cache" {
  var path = RandomPath.new(Settings { seed: 1, end: 1 << 40 }, cache_size: each(0, 1024))
  expect path.first_hit(0, 1 << 40, [Limit.at_or_above(100_000.0)])?.tick == 120_470_856_789
  expect 0 < path.splits() < 50_000
}

test "a line with no volatility is searched by halving" {
  channels: List<Channel> = [Channel { drift: 1.0, volatility: 0.0 }]
  var path = RandomPath.new(Settings { seed: 1, end: 1 << 62, channels }, cache_size: 0)
  expect path.first_hit(0, 1 << 62, [Limit.at_or_above(1000.5)])?.tick == 1001
  expect path.first_hit(1 << 62, 0, [Limit.at_or_below(1000.5)])?.tick == 1000
  expect path.splits() <= 2 * 62
}

test "pins past the answer add no splits" {
  pins = List.filled_by(200, i => Pin { tick: i * 1000, value: if i == 100 { 500.0 } else { 0.0 } })
  var path = RandomPath.new(Settings { seed: 1, end: 200_000, pins }, cache_size: 0)
  limits = [Limit.at_or_above(400.0)]
  (from, to) = each((98_500, path.end), (101_500, path.start))
  near = path.first_hit(from, 100_000, limits)
  splits = path.splits()
  expect path.first_hit(from, to, limits) == near and path.splits() == 2 * splits
}
