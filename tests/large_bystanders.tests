// A large number's rounding only excuses a miss if its channel has a part in forcing the pin.
import brownian { Channel, Pin, RandomPath, Settings }
import math { dot }
import random
import ./matrices { Weight, cosines, to_ten_decimals }

// Lists the channels in another order. The first in it is the one that comes first.
fn reordered(settings: Settings, order: [Int]) -> Settings {
  matrix = settings.correlation else panic("there's a matrix")
  Settings {
    ..settings,
    channels: order.map(i => settings.channels[i]),
    correlation: order.map(i => order.map(j => matrix[i][j])),
    pins: settings.pins.map(pin => Pin {
      ..pin,
      channel: order.find(pin.channel) else panic("every channel is listed"),
    }),
  }
}

test "a channel near 1e14 doesn't excuse a conflict among three others, in any order" {
  var order: List<Int> = [0]
  for channel in 1..4 { order.insert(each(0..=channel), channel) }
  last = each(14.0, 15.0, 100.0)
  settings = Settings {
    seed: 1,
    end: 100,
    channels: List.filled(4, Channel {}),
    correlation: [
      [1.0, 0.6, -0.8, -0.28],
      [0.6, 1.0, 0.0, 0.6],
      [-0.8, 0.0, 1.0, 0.8],
      [-0.28, 0.6, 0.8, 1.0],
    ],
    pins: [
      Pin { tick: 0, value: 1e14 },
      Pin { tick: 100, value: 1e14 - 2.0 },
      Pin { tick: 100, channel: 1, value: 10.0 },
      Pin { tick: 100, channel: 2, value: 10.0 },
      Pin { tick: 100, channel: 3, value: last },
    ],
  }

  if last == 14.0 {
    expect RandomPath.new(reordered(settings, order)) succeeds
  } else {
    expect RandomPath.new(reordered(settings, order)) fails :unreachable_pin(_)
  }
}

type Largeness = start | drift | motion | low_volatility

// Channels 0 to 2 are mixes of two factors, so each is forced by the other two. The bystanders may
// have a third factor too. Every pin is at the end, where the factors put it.
fn with_bystanders(
  bystanders: [([Weight; 3], Largeness, u8)],
  factors: [i8; 2],
  end: Int,
  is_rounded: Bool,
  shared: F64 = 0.0,
) -> Settings {
  var mixes: List<List<F64>> = [
    [shared + 2.0, 1.0, 0.0],
    [shared - 1.0, 3.0, 0.0],
    [shared + 3.0, 2.0, 0.0],
  ]
  for (weights, _, _) in bystanders {
    mixes.push(if weights == [0, 0, 0] { [1.0, 1.0, 1.0] } else { weights.map(x => F64(x)) })
  }

  far = bystanders.first_where(((_, largeness, _)) => largeness == :motion)
  moves = [F64(factors[0]), F64(factors[1]), far.map(((_, _, pick)) => power_of_ten(pick)) else 0.0]
  var channels = mixes.map(mix => Channel { volatility: dot(mix, mix).sqrt() })
  var pins =
    List.filled_by(mixes.size, i => Pin { tick: end, channel: i, value: dot(mixes[i], moves) })
  for i, (_, largeness, pick) in bystanders {
    (channel, size) = (3 + i, power_of_ten(pick))
    match largeness {
      :start => {
        pins[channel].value += size
        pins.push(Pin { tick: 0, channel, value: size })
      }
      :drift => {
        pins[channel].value += size
        channels[channel].drift = size / F64(end)
      }
      :low_volatility => {
        pins[channel].value = 100.0 + pins[channel].value / size
        pins.push(Pin { tick: 0, channel, value: 100.0 })
        channels[channel].volatility /= size
      }
      :motion => {}
    }
  }

  matrix = if is_rounded { to_ten_decimals(cosines(mixes)) } else { cosines(mixes) }
  Settings { seed: 1, end, channels, correlation: matrix, pins }
}

fn power_of_ten(pick: u8) -> F64 { (10.0).powi(Int(pick) % 41) }

fn shuffled(settings: Settings, seed: u64) -> Settings {
  var rng = random.new(seed), order = List.filled_by(settings.channels.size, i => i)
  rng.shuffle(edit order)
  reordered(settings, order)
}

fn expect_strays_refused(settings: Settings, seed: u64, is_rounded: Bool) {
  var accepted = 0
  for miss in [0.1, -0.1] {
    var strayed = copy settings
    strayed.pins[Int(seed % 3)].value += miss
    _ = RandomPath.new(shuffled(strayed, seed)) catch :unreachable_pin(_) { continue }
    accepted += 1
  }

  // A rounded matrix itself puts the channel at one other place, which a stray may land on.
  expect accepted <= if is_rounded { 1 } else { 0 }
}

fn expect_only_agreement_accepted(settings: Settings, seed: u64, is_rounded: Bool) {
  expect RandomPath.new(shuffled(settings, seed)) succeeds
  expect_strays_refused(settings, seed, is_rounded)
}

test "no large numbers on other channels decide whether three pins agree" (
  seed: u64,
  bystanders: [([Weight; 3], Largeness, u8); 3],
  factors: [i8; 2],
  end_pick: u8,
  is_rounded: Bool,
) {
  end = 1 << (Int(end_pick) % 41)
  expect_only_agreement_accepted(
    with_bystanders(bystanders, factors, end, is_rounded),
    seed,
    is_rounded,
  )
}

const rare_bystanders: List<List<([Weight; 3], Largeness, u8)>> = [
  // The last is independent of the three, which the loadings only show to ten decimals.
  [([1, 0, 1], :drift, 20), ([1, 1, 1], :low_volatility, 10), ([0, 0, 1], :drift, 8)],
  // The F64s' rounding of the motion can equal the miss.
  [([1, 1, 1], :motion, 15), ([0, 1, -1], :start, 0), ([3, 3, 2], :low_volatility, 0)],
  // The last is correlated with a small pin that has only a speck of a share.
  [
    ([0, 0, -1], :low_volatility, 0),
    ([0, 1, 0], :low_volatility, 0),
    ([0, 1, 1], :low_volatility, 25),
  ],
  // A motion cancels the first one's drift, and its rounding swallows the last one's.
  [([0, -1, -1], :drift, 26), ([1, 1, 1], :motion, 26), ([-1, 0, 0], :drift, 0)],
]

test "rare mixes of large numbers on other channels don't decide whether three pins agree" (
  seed: u64,
  is_rounded: Bool,
) {
  settings = with_bystanders(rare_bystanders[each(0..4)], [0, 0], 1, is_rounded)
  expect_only_agreement_accepted(settings, seed, is_rounded)
}

// Ten decimals are too few for pins that agree on such channels to be sure of being accepted.
test "no large numbers excuse a stray among three channels so close that they magnify rounding" (
  seed: u64,
  bystanders: [([Weight; 3], Largeness, u8); 3],
) {
  settings = with_bystanders(bystanders, [5, -7], 100, is_rounded: true, shared: 300.0)
  expect_strays_refused(settings, seed, is_rounded: true)
}

test "the allowance for a small drift doesn't excuse a stray among three close channels" {
  bystanders: List<([Weight; 3], Largeness, u8)> = [
    ([1, 1, 1], :start, 0),
    ([-1, 0, 0], :drift, 1),
    ([0, 1, 0], :drift, 11),
  ]
  settings = with_bystanders(bystanders, [5, -7], 100, is_rounded: true, shared: 300.0)
  expect_strays_refused(settings, 5, is_rounded: true)
}

test "a speck of a large drift doesn't get pins that agree refused" (seed: u64) {
  bystanders: List<([Weight; 3], Largeness, u8)> = [
    ([0, 3, -1], :drift, 11),
    ([0, 1, 0], :drift, 2),
    ([1, 1, 1], :motion, 11),
  ]
  settings = with_bystanders(bystanders, [5, -7], 100, is_rounded: true, shared: 30.0)
  expect_only_agreement_accepted(settings, seed, is_rounded: true)
}

test "a large motion excuses rounding among three close channels that they'd be refused for alone" {
  mixes: List<List<F64>> = [
    [298.0, 0.0, 0.0],
    [300.0, -2.0, 0.0],
    [303.0, 0.0, 2.0],
    [300.0, 2.0, 0.0],
  ]
  factors = [-1e4, -8.4e7, 1.1e14]
  pins = List.filled_by(4, i => Pin { tick: 100, channel: i, value: dot(mixes[i], factors) })
  channels = mixes.map(mix => Channel { volatility: dot(mix, mix).sqrt() })
  settings = Settings {
    seed: 1,
    end: 100,
    channels,
    correlation: to_ten_decimals(cosines(mixes)),
    pins,
  }

  expect RandomPath.new(settings) succeeds
  expect RandomPath.new(Settings {
    ..settings,
    pins: [pins[0], pins[1], pins[3]],
  }) fails :unreachable_pin(_)
}

test "a path's own values can pin it, though a large motion shows the rounding of its matrix" (
  seed: u64,
  weights: [Weight; 2],
  size_pick: u8,
  is_rounded: Bool,
) {
  bystander = ([weights[0], weights[1], 1], Largeness.motion, size_pick % 9)
  var settings = with_bystanders([bystander], [5, -7], 100, is_rounded)
  settings.pins.remove(Int(seed % 3))
  settings = shuffled(settings, seed)

  var source = RandomPath.new(settings)
  values = source.values(100)
  settings.pins = List.filled_by(4, channel => Pin { tick: 100, channel, value: values[channel] })
  expect RandomPath.new(settings) succeeds
}
