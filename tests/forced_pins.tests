// A forced pin may miss by a little of some large number, which can be many ticks' motion. The path
// must still carry on from the pin, whether or not the other channels are pinned there.
import brownian { Channel, Pin, RandomPath, Settings }

test "a forced channel carries on from its pin, though its drift only cancels to within rounding" {
  far = 1 << 62
  var path = RandomPath.new(Settings {
    seed: 1,
    end: far + 1,
    channels: [Channel { drift: 0.1 }, Channel { drift: 0.3, volatility: 3.0 }, Channel {}],
    correlation: [[1.0, 1.0, 0.5], [1.0, 1.0, 0.5], [0.5, 0.5, 1.0]],
    pins: [Pin { tick: far, value: 0.0 }, Pin { tick: far, channel: 1, value: 0.0 }],
  })

  expect path.value(far + 1, 1).is_near(3.0 * path.value(far + 1, 0), 1e-4)
}

test "a forced channel carries on from a pin that uses the allowance for a rounded matrix" {
  var path = RandomPath.new(Settings {
    seed: 1,
    end: 101,
    channels: List.filled(3, Channel {}),
    correlation: [[1.0, 0.0, 0.6], [0.0, 1.0, 0.8], [0.6, 0.8, 1.0]],
    pins: [
      Pin { tick: 100, channel: 0, value: 1e10 },
      Pin { tick: 100, channel: 1, value: 1e10 },
      Pin { tick: 100, channel: 2, value: 1.4e10 + 100.0 },
    ],
  })

  steps = path.increments(100, 101)
  expect steps[2].is_near(0.6 * steps[0] + 0.8 * steps[1], 1e-4)
}

// The third channel is the first two's sum over the root of 2, and the last is partly like them.
fn sum_of_two(weight: F64) -> List<List<F64>> {
  [
    [1.0, 0.0, weight, 0.5],
    [0.0, 1.0, weight, 0.5],
    [weight, weight, 1.0, weight],
    [0.5, 0.5, weight, 1.0],
  ]
}

fn with_sum(parts: [i8; 2], unit: F64) -> List<F64> {
  (a, b) = (F64(parts[0]) * unit, F64(parts[1]) * unit)
  [a, b, (a + b) * (0.5).sqrt()]
}

test "the motion beside forced pins is the same, whatever large numbers they miss a little of" (
  seed: u64,
  weight_pick: u8,
  age_pick: u8,
  sizes: [i8; 2],
  miss: i8?,
  nearby: (i8, [Bool; 3], [i8; 2]),
  is_last_pinned: Bool,
) {
  weight = [(0.5).sqrt(), 0.7071067812, 0.7071067811][Int(weight_pick) % 3]
  age = 1 << (20 + Int(age_pick) % 43)

  // The pins either hold back a drift, or are far from the start and use some of their allowance.
  drifts = with_sum(sizes, if miss is none { 0.1 } else { 0.0 })
  var levels = with_sum(sizes, if miss is none { 0.0 } else { 1e8 })
  levels[2] += F64(miss else 0) / 128.0 * 9e-9 * (levels[0].abs() + levels[1].abs())

  // Some of the three are pinned again, a few ticks to either side.
  (near_tick, near_values) = (2 * (Int(nearby.0) % 8) + 1, with_sum(nearby.2, 0.05))
  var pins = List.filled_by(3, channel => Pin { tick: 0, channel, value: 0.0 })
  for channel, is_pinned in nearby.1 {
    if is_pinned {
      pins.push(Pin { tick: near_tick, channel, value: near_values[channel] })
    }
  }

  if is_last_pinned { pins.push(Pin { tick: 0, channel: 3, value: 0.0 }) }
  small = Settings {
    seed,
    start: -age,
    end: 20,
    channels: List.filled(4, Channel {}),
    correlation: sum_of_two(weight),
    pins,
  }

  var large = copy small
  for channel, drift in drifts { large.channels[channel].drift = drift }
  for edit pin in large.pins {
    if pin.channel < 3 {
      pin.value += levels[pin.channel]
        + trend_from_level(levels[pin.channel], drifts[pin.channel], age, pin.tick)
    }
  }

  var plain = RandomPath.new(small), path = RandomPath.new(large)
  for channel in 0..3 {
    for tick in -20..=20 {
      expected = plain.increment(0, tick, channel)
        + trend_from_level(levels[channel], drifts[channel], age, tick)
      expect path.increment(0, tick, channel).is_near(expected, 1e-3)
    }
  }
}

// A channel comes straight to its level at tick 0, and then drifts on.
fn trend_from_level(level: F64, drift: F64, age: Int, tick: Int) -> F64 {
  F64(tick) * (if tick < 0 { level / F64(age) } else { drift })
}
