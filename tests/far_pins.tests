// The motion beside a pin keeps its detail, however large the numbers are elsewhere on the path.
import brownian { Channel, Pin, RandomPath, Settings }
import ./matrices { all_alike }
import ./sampling { Sampling }
import ./settings { correlated }
import ./statistics { deviation, expect_normal, mean }

const seeds = Sampling { first_seed: 0, count: 1000 }

test "a path that's pinned after a long drift still drifts and wanders" {
  settings = Settings {
    seed: 0,
    start: Int.min_value(),
    end: 100,
    channels: [Channel { drift: 1.0 }],
    pins: [Pin { tick: 0, value: 0.0 }],
  }

  expect_normal(seeds.values(settings, 100), 100.0, 100.0)
}

test "a path that's pinned far from where it started still wanders" {
  pins: List<Pin> = [Pin { tick: 0, value: 1e18 }, Pin { tick: 10, value: 0.0 }]
  expect_normal(seeds.values(Settings { seed: 0, end: 110, pins }, 110), 0.0, 100.0)
}

test "a channel with no volatility keeps drifting after a distant pin" {
  start = -(1 << 62)
  var path = RandomPath.new(Settings {
    seed: 1,
    start,
    end: 100,
    channels: [Channel { drift: 1.0, volatility: 0.0 }],
    pins: [Pin { tick: start, value: F64(start) }, Pin { tick: 0, value: 0.0 }],
  })

  expect path.value(100) == 100.0
}

test "a path keeps its detail just before a pin, even beside a correlated channel that's still" {
  start = -(1 << 62)
  settings = Settings {
    seed: 0,
    start,
    end: 0,
    channels: [Channel {}, Channel { volatility: 0.0 }],
    correlation: [[1.0, 0.5], [0.5, 1.0]],
    pins: [
      Pin { tick: start, value: F64(start) },
      Pin { tick: -10, channel: 1, value: 0.0 },
      Pin { tick: 0, value: 0.0 },
    ],
  }

  expect_normal(seeds.values(settings, -10), -10.0, 10.0)
}

// Returns a number of either sign, from 1 to 1e30 in size.
fn signed_power_of_ten(pick: u8) -> F64 {
  (if pick < 128 { 1.0 } else { -1.0 }) * (10.0).powi(Int(pick) % 31)
}

fn long_ago(pick: u8) -> Int { -1000 - (1 << (Int(pick) % 63)) }

test "once every channel is pinned, the path goes on as if it had started there" (
  seed: u64,
  age: u8,
  history: [(u8, u8)],
  correlation_pick: u8,
  drifts: [i8; 2],
) {
  rho = [0.0, 0.6, -0.99][Int(correlation_pick) % 3]
  short = Settings {
    seed,
    end: 20,
    channels: drifts.map(drift => Channel { drift: F64(drift) / 7.0, volatility: 0.3 }),
    correlation: [[1.0, rho], [rho, 1.0]],
    pins: [
      Pin { tick: 0, channel: 0, value: 0.1 },
      Pin { tick: 0, channel: 1, value: -2.0 },
      Pin { tick: 7, channel: 1, value: 1.0 },
    ],
  }

  start = long_ago(age)
  earlier = Map.of(history, ((place, size)) => (Int(place) % 8, size)).map((place, size) => Pin {
    tick: start / (1 + place / 2),
    channel: place % 2,
    value: signed_power_of_ten(size),
  })

  var fresh = RandomPath.new(short)
  var path = RandomPath.new(Settings { ..short, start, pins: earlier + short.pins })
  for tick in 0..=20 {
    for channel in 0..2 {
      expect path.value(tick, channel).is_near(fresh.value(tick, channel), 1e-3)
    }
  }
}

test "an independent channel is a bridge between its own pins, wherever others are pinned" (
  seed: u64,
  age: u8,
  drift: u8,
  others: [(i8, u8)],
) {
  pins = Map
    .of(others, pick => pick)
    .map((tick, size) => Pin { tick, channel: 1, value: signed_power_of_ten(size) })
  still = Settings {
    seed,
    start: long_ago(age),
    end: 200,
    channels: [Channel {}, Channel {}],
    pins: pins + [Pin { tick: 0, value: 0.1 }, Pin { tick: 200, value: 5.0 }],
  }

  // A bridge doesn't depend on the drift.
  channels: List<Channel> = [Channel { drift: signed_power_of_ten(drift) }, Channel {}]
  var plain = RandomPath.new(still), path = RandomPath.new(Settings { ..still, channels })
  for tick in -200..200 by 13 { expect path.value(tick).is_near(plain.value(tick), 1e-3) }
}

fn equally_drifting(rho: F64, drift: F64, end: Int, take pins: List<Pin>) -> Settings {
  Settings {
    ..correlated(all_alike(2, rho), pins, end),
    channels: List.filled(2, Channel { drift }),
  }
}

// Checks the first channel at the end of the span, which is a hundred ticks after its last pin.
fn expect_ends_around(settings: Settings, center: F64) {
  ends = Sampling { first_seed: 1, count: 2000 }.values(settings, settings.end)
  expect mean(ends).is_near(center, 1.0) and deviation(ends).is_near(10.0, 0.7)
}

test "a channel follows its twin's lone pin after a long drift" {
  far = 1 << 50
  var path = RandomPath.new(equally_drifting(1.0, 1.0, far + 100, [Pin { tick: far, value: 0.1 }]))
  for tick in far..=far + 100 {
    expect path.value(tick, 1).is_near(path.value(tick, 0), 1e-4)
  }
}

test "a correlated channel keeps moving after a lone pin that cancels its drift" {
  far = 1 << 62
  expect_ends_around(equally_drifting(0.5, 1.0, far + 100, [Pin { tick: far, value: 0.1 }]), 100.1)
}

test "a correlated channel keeps moving after two lone pins, a tick apart, that cancel its drift" {
  far = 1 << 62
  pins: List<Pin> = [Pin { tick: far - 1, channel: 1, value: 0.0 }, Pin { tick: far, value: 0.0 }]
  expect_ends_around(equally_drifting(0.5, 1.0, far + 100, pins), 100.0)
}

test "a correlated channel keeps moving after a lone pin that cancels its starting value" {
  pins: List<Pin> = [Pin { tick: 0, value: 1e18 }, Pin { tick: 10, value: 0.0 }]
  expect_ends_around(equally_drifting(0.5, 0.0, 110, pins), 0.0)
}

test "a channel keeps its detail beside pins that throw an unpinned one far away" (seed: u64) {
  // The last two channels are nearly in lockstep, and their difference moves the first.
  lean = 1e-4
  (near, across) = ((1.0 - lean * lean).sqrt(), 0.6 * (1.0 - lean * lean).sqrt() + 0.8 * lean)
  still = Pin { tick: 10, channel: 1, value: 0.0 }
  settings = Settings {
    seed,
    end: 20,
    channels: List.filled(3, Channel {}),
    correlation: [[1.0, 0.6, across], [0.6, 1.0, near], [across, near, 1.0]],
    pins: [still, Pin { ..still, channel: 2 }],
  }

  apart = Settings { ..settings, pins: [still, Pin { ..still, channel: 2, value: 5e10 }] }
  var plain = RandomPath.new(settings), path = RandomPath.new(apart)
  for tick in 0..=20 {
    expect path.value(tick, 1).is_near(plain.value(tick, 1), 1e-4)
  }
}
