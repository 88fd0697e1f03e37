// The path passes through its pins, and pins that can't all hold are refused.
import brownian { Channel, Pin, RandomPath, Settings }
import math { dot }
import ./matrices { nonzero_mixes, rough_cosines }

// The first two channels move in lockstep, the third is partly correlated with them, and the fourth
// has no volatility.
fn entangled(take pins: List<Pin>, seed: u64 = 1) -> Settings {
  Settings {
    seed,
    end: 1000,
    channels: [
      Channel {},
      Channel { drift: 0.5, volatility: 3.0 },
      Channel { volatility: 0.1 },
      Channel { drift: 0.1, volatility: 0.0 },
    ],
    correlation: [
      [1.0, -1.0, 0.6, 0.0],
      [-1.0, 1.0, -0.6, 0.0],
      [0.6, -0.6, 1.0, 0.0],
      [0.0, 0.0, 0.0, 1.0],
    ],
    pins,
  }
}

type Small = Int where 0 <= it <= 2

test "pins on free channels are refused exactly when two disagree" (
  seed: u64,
  picks: List<(Small, Small, Small)>,
) {
  pins = picks.map(((tick, channel, value)) => Pin {
    tick: tick * 500,
    channel,
    value: F64(value) / 3.0,
  })

  correlation: List<List<F64>> = [[1.0, 0.9, 0.1], [0.9, 1.0, 0.2], [0.1, 0.2, 1.0]]
  settings = Settings { seed, end: 1000, channels: List.filled(3, Channel {}), correlation, pins }
  if pins.any(
    a => pins.any(b => a.tick == b.tick and a.channel == b.channel and a.value != b.value)
  ) {
    expect RandomPath.new(settings) fails :conflicting_pins(_, _)
    return
  }

  var path = RandomPath.new(settings)
  for pin in pins { expect path.value(pin.tick, pin.channel) == pin.value }
}

test "values that were read from one path can pin another" (seed: u64, places: List<(u8, u8)>) {
  var source = RandomPath.new(entangled([], seed))
  pins = places.map(((tick, pick)) => {
    (at, channel) = (Int(tick) % 8 * 141, Int(pick) % 4)
    Pin { tick: at, channel, value: source.value(at, channel) }
  })

  var path = RandomPath.new(entangled(pins))
  for pin in pins { expect path.value(pin.tick, pin.channel) == pin.value }

  // The order of the pins doesn't matter.
  var reordered = RandomPath.new(entangled(pins.reversed()))
  expect reordered.values(333) == path.values(333)
}

test "a channel with no volatility can only be pinned on its line" {
  start = Pin { tick: 0, channel: 3, value: 2.0 }
  _ = RandomPath.new(entangled([start, Pin { tick: 3, channel: 3, value: 2.3 }]))
  stray = Pin { tick: 3, channel: 3, value: 2.300000001 }
  expect RandomPath.new(entangled([start, stray])) fails :unreachable_pin(pin) and pin == stray
}

test "channels in lockstep can only be pinned in step" {
  leader = Pin { tick: 10, channel: 0, value: 2.0 }
  var led = RandomPath.new(entangled([leader]))
  expect led.value(10, 1).is_near(-1.0, 1e-12)
  _ = RandomPath.new(entangled([leader, Pin { tick: 10, channel: 1, value: -1.0 }]))
  stray = Pin { tick: 10, channel: 1, value: -1.000000001 }
  expect RandomPath.new(entangled([leader, stray])) fails :unreachable_pin(_)

  // One tick is enough to get anywhere, and each channel follows the other's pin.
  var path = RandomPath.new(entangled([leader, Pin { tick: 11, channel: 1, value: 35.5 }]))
  expect path.value(10, 1).is_near(-1.0, 1e-12) and path.value(11, 0).is_near(-10.0, 1e-12)
}

test "a channel that's a mix of two pinned ones can only be pinned to that mix" {
  correlation: List<List<F64>> = [[1.0, 0.0, 0.6], [0.0, 1.0, 0.8], [0.6, 0.8, 1.0]]
  settings = Settings { seed: 1, end: 9, channels: List.filled(3, Channel {}), correlation }
  parts: List<Pin> = [
    Pin { tick: 5, channel: 0, value: 1.0 },
    Pin { tick: 5, channel: 1, value: 2.0 },
  ]
  _ = RandomPath.new(Settings {
    ..settings,
    pins: parts + [Pin { tick: 5, channel: 2, value: 2.2 }],
  })

  stray = Pin { tick: 5, channel: 2, value: 2.2001 }
  expect RandomPath.new(Settings { ..settings, pins: parts + [stray] }) fails :unreachable_pin(_)
}

test "a malformed pin is refused" {
  expect RandomPath.new(entangled([
    Pin { tick: each(-1, 1001), value: 0.0 },
  ])) fails :pin_outside_span(_)
  expect RandomPath.new(entangled([
    Pin { tick: 1, channel: each(-1, 4), value: 0.0 },
  ])) fails :pin_on_missing_channel(_)
  expect RandomPath.new(entangled([
    Pin { tick: 1, value: each(F64.nan(), F64.infinity()) },
  ])) fails :bad_pin_value(_)
  expect RandomPath.new(entangled([Pin { tick: 0, value: 1e301 }])) fails :too_large(0)
}

test "a refusal says which pins conflict" {
  pins: List<Pin> = [Pin { tick: 5, value: 1.5 }, Pin { tick: 5, value: 2.5 }]
  expect RandomPath.new(entangled(pins)) fails error
    and "{error}" == "the pin of channel 0 to 1.5 at tick 5 conflicts with one to 2.5"
}

// The cosines between vectors in three dimensions make singular matrices of every kind.
test "pins that a path already meets are accepted, whatever the correlations" (
  seed: u64,
  vectors: [[i8; 3]; 5],
  ticks: List<u32>,
) {
  rows = nonzero_mixes(vectors) + [[1.0, 0.0, 0.0]]
  settings = Settings {
    seed,
    end: 1 << 32,
    channels: rows.map(row => Channel { drift: row[1] / 1000.0, volatility: row[0].abs() / 7.0 }),
    correlation: rough_cosines(rows),
  }

  var source = RandomPath.new(settings), pins = List<Pin>()
  for tick in ticks.first_items(8) {
    for channel, value in source.values(tick) { pins.push(Pin { tick, channel, value }) }
  }

  var path = RandomPath.new(Settings { ..settings, pins })
  for pin in pins { expect path.value(pin.tick, pin.channel) == pin.value }
}

// Two channels in lockstep, whose drifts cancel, with a pin on each.
fn drifting_pair(tick: Int, sign: F64, first: F64, second: F64) -> Settings {
  Settings {
    seed: 1,
    end: 2 * tick,
    channels: [Channel { drift: 1.0 }, Channel { drift: sign }],
    correlation: [[1.0, sign], [sign, 1.0]],
    pins: [Pin { tick, channel: 0, value: first }, Pin { tick, channel: 1, value: sign * second }],
  }
}

test "a drift that two channels share doesn't hide a conflict between their pins" {
  (tick, sign) = (1 << each(30, 50, 61), each(1.0, -1.0))
  expect RandomPath.new(drifting_pair(tick, sign, 0.0, each(100.0, 0.01))) fails :unreachable_pin(_)
  value = each(0.0, 0.1, F64(tick))
  expect RandomPath.new(drifting_pair(tick, sign, value, value)) succeeds
}

test "a drift that cancels out of a mix, if only to within rounding, doesn't hide a conflict" {
  tick = 1 << 50
  mixed = Settings {
    seed: 1,
    end: tick,
    channels: [
      Channel { drift: 0.1 },
      Channel { drift: 0.1 },
      Channel { drift: 0.42, volatility: 3.0 },
    ],
    correlation: [[1.0, 0.0, 0.6], [0.0, 1.0, 0.8], [0.6, 0.8, 1.0]],
    pins: [Pin { tick, channel: 0, value: 1.0 }, Pin { tick, channel: 1, value: 2.0 }],
  }

  forced = Pin { tick, channel: 2, value: 6.6 }
  expect RandomPath.new(Settings { ..mixed, pins: mixed.pins + [forced] }) succeeds
  stray = Pin { ..forced, value: 7.6 }
  expect RandomPath.new(Settings { ..mixed, pins: mixed.pins + [stray] }) fails :unreachable_pin(_)
}

test "drifts that nearly cancel still part two channels in lockstep" {
  tick = 1 << 50
  extra = 1.0 / F64(1 << each(10, 30, 45))
  channels: List<Channel> = [Channel { drift: 1.0 }, Channel { drift: 1.0 + extra }]
  parted = drifting_pair(tick, 1.0, 0.0, extra * F64(tick))
  expect RandomPath.new(Settings { ..parted, channels }) succeeds
}

// The channels are mixes of three factors, and are pinned to where those factors' values put them.
fn held_back(
  vectors: [[i8; 3]],
  factor_drifts: [i8; 3],
  factor_values: [i32; 3],
  tick: Int,
) -> Settings {
  rows = nonzero_mixes(vectors) + [[1.0, 0.0, 0.0]]
  (drifts, values) = (factor_drifts.map(x => F64(x)), factor_values.map(x => F64(x)))
  Settings {
    seed: 1,
    end: tick,
    channels: rows.map(row => Channel {
      drift: dot(row, drifts),
      volatility: dot(row, row).sqrt(),
    }),
    correlation: rough_cosines(rows),
    pins: List.filled_by(rows.size, i => Pin { tick, channel: i, value: dot(rows[i], values) }),
  }
}

test "possible pins that undo a long drift are accepted, whatever the correlations" (
  vectors: [[i8; 3]; 5],
  drifts: [i8; 3],
  values: [i32; 3],
  ticks: u64,
) {
  expect RandomPath.new(held_back(vectors, drifts, values, 1 + Int(ticks / 4))) succeeds
}

test "a distant pin on another channel doesn't get two pins in lockstep refused" {
  // In each case, the first and third channels are exactly opposed, and both are pinned to 0.
  far = held_back(
    [[0, -2, 0], [-1, 0, 1], [0, 18, 0], [-2, 2, 2], [-2, -2, -2]],
    [-2, -1, -1],
    [1 << 30, 0, 0],
    9,
  )
  expect RandomPath.new(far) succeeds
  drifting = held_back([[-1, -1, -1], [40, 25, 0], [9, 9, 9]], [122, -126, 4], [0, 0, 0], 8126)
  expect RandomPath.new(drifting) succeeds
}

test "a distant pin on another channel doesn't get a mix of two nearly parallel channels refused" {
  vectors: List<[i8; 3]> = [[-17, -18, -18], [-1, -1, -1], [0, 2, 1]]
  expect RandomPath.new(held_back(vectors, [0, 0, 0], [0, 184_988_764, -184_818_868], 1)) succeeds
}

test "a pin that strays from a mix of three others is refused, whatever the correlations" (
  picks: [[i8; 3]; 3],
  drifts: [i8; 3],
  values: [i8; 3],
  ticks: u32,
) {
  // The first three channels only force the fourth if their vectors aren't in one plane.
  vectors = picks.map(pick => last_digits(pick))
  [a, b, c] = vectors.map(v => v.map(x => Int(x))) else panic("there are three")
  volume = a[0] * (b[1] * c[2] - b[2] * c[1])
    - a[1] * (b[0] * c[2] - b[2] * c[0])
    + a[2] * (b[0] * c[1] - b[1] * c[0])
  if volume == 0 { return }

  wide_values = [i32(values[0]), i32(values[1]), i32(values[2])]
  var settings = held_back(vectors, last_digits(drifts), wide_values, 1 + Int(ticks))
  settings.pins[3].value += 0.1
  expect RandomPath.new(settings) fails :unreachable_pin(_)
}

fn last_digits(numbers: [i8; 3]) -> [i8; 3] { [numbers[0] % 10, numbers[1] % 10, numbers[2] % 10] }
