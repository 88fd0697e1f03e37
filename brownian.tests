import ./tests/settings { single }

test "a path starts at zero, even if its span is a single tick" {
  var path = RandomPath.new(Settings { seed: 1, start: -5, end: each(-5, -4, 100) })
  expect path.value(-5) == 0.0
}

test "a channel with no volatility follows its drift" {
  var path = RandomPath.new(single(Channel { drift: 0.25, volatility: 0.0 }))
  for tick in 0..=100 { expect path.value(tick).is_near(0.25 * F64(tick), 1e-13) }
}

test "an increment is the difference of two values, in either direction" {
  var path = RandomPath.new(Settings { seed: 1, end: 100, channels: [Channel {}, Channel {}] })
  (from, to) = each((3, 70), (70, 3), (9, 9))
  expected: List<F64> = [0, 1].map(channel => path.value(to, channel) - path.value(from, channel))
  expect path.increments(from, to) == expected
  expect path.increment(from, to, 1) == expected[1]
}

test "bad settings are refused" {
  expect RandomPath.new(Settings { seed: 1, start: 1, end: 0 }) fails :backward_span
  expect RandomPath.new(Settings { seed: 1, end: 9, channels: [] }) fails :no_channels
  not_finite = each(F64.nan(), F64.infinity(), -F64.infinity())
  expect RandomPath.new(single(Channel { drift: not_finite })) fails :bad_drift(0)
  expect RandomPath.new(single(Channel { volatility: not_finite })) fails :bad_volatility(0)
  expect RandomPath.new(single(Channel { volatility: -1.0 })) fails :bad_volatility(0)
  expect RandomPath.new(single(Channel { drift: 1e299 })) fails :too_large(0)
  expect RandomPath.new(single(Channel { volatility: 1e300 })) fails :too_large(0)
}

test "bad queries are refused" {
  var path = RandomPath.new(Settings { seed: 1, end: 100 })
  expect path.values(-1) fails :outside_span(-1)
  expect path.value(101) fails :outside_span(101)
  expect path.increments(0, 101) fails :outside_span(101)
  expect path.value(5, 1) fails :no_such_channel(1)
  expect path.increment(5, 6, -1) fails :no_such_channel(-1)
  expect path.crossing_chance(-1, 5, 0.0) fails :outside_span(-1)
  expect path.crossing_chance(5, 101, 0.0) fails :outside_span(101)
  expect path.crossing_chance(5, 6, 0.0, 1) fails :no_such_channel(1)
  expect path.crossing_chance(5, 6, F64.nan()) fails :nan_threshold
}
