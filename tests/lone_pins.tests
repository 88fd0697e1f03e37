// Pins that cancel a huge number leave no trace of it, whichever channels they're on.
//
// Pins at a tick pull each channel along a straight line from the start, by its correlation with
// the pinned ones. If a drift or a starting value is exactly the opposite of that pull, the path is
// the one that has neither, plus a line. So two paths with one seed are compared, with no formula
// for either.
import brownian { Channel, Pin, RandomPath, Settings }
import math { dot }

// Every number here is a short binary fraction, so that the pulls are exact.
const volatilities: List<F64> = [1.0, 0.75, 3.0, 0.125]

const matrices: List<List<List<F64>>> = [
  // No channel is determined.
  [
    [1.0, 0.5, 0.25, -0.125],
    [0.5, 1.0, 0.75, 0.0],
    [0.25, 0.75, 1.0, 0.5],
    [-0.125, 0.0, 0.5, 1.0],
  ],
  // The third channel is the sum of the first two.
  [[1.0, -0.5, 0.5, 0.25], [-0.5, 1.0, 0.5, 0.25], [0.5, 0.5, 1.0, 0.5], [0.25, 0.25, 0.5, 1.0]],
  // One pair is opposed, and the other is independent of it.
  [[1.0, 0.0, -1.0, 0.0], [0.0, 1.0, 0.0, 0.875], [-1.0, 0.0, 1.0, 0.0], [0.0, 0.875, 0.0, 1.0]],
  // The channels are independent.
  [[1.0, 0.0, 0.0, 0.0], [0.0, 1.0, 0.0, 0.0], [0.0, 0.0, 1.0, 0.0], [0.0, 0.0, 0.0, 1.0]],
]

// Returns how far each channel is taken by pulls of these strengths.
fn pulled(matrix: [List<F64>], strengths: [F64]) -> List<F64> {
  List.filled_by(4, channel => volatilities[channel] * dot(matrix[channel], strengths))
}

test "pins on any channels leave no trace of a drift or a starting value that they cancel" (
  seed: u64,
  matrix_pick: u8,
  picks: [i8?; 4],
  age_pick: u8,
  size_pick: u8,
  is_drift: Bool,
  nearby: (i8, u8, i8),
) {
  matrix = matrices[Int(matrix_pick) % matrices.size]
  age_bits = 5 + Int(age_pick) % 58
  age = (1 << age_bits) + (if is_drift { Int(age_pick) } else { 0 })

  // The channels that have a pick are pinned at tick 0, and each cancels up to 3e20 volatilities.
  strength = (1.0).ldexp(61 - Int(size_pick) % 32 - age_bits)
  pulls = pulled(matrix, picks.map(pick => F64(pick else 0) * strength))
  values = pulled(matrix, [0.5, -1.0, 0.25, 2.0])
  pins = [0, 1, 2, 3]
    .filter(channel => picks[channel] is not none)
    .map(channel => Pin { tick: 0, channel, value: values[channel] })

  // One more pin is a few ticks to either side.
  (near_tick, near_channel) = (2 * (Int(nearby.0) % 8) + 1, Int(nearby.1) % 4)
  near_line = leftover_trend(pulls[near_channel], near_tick, is_drift)
  near = Pin { tick: near_tick, channel: near_channel, value: near_line + F64(nearby.2) / 16.0 }

  small = Settings {
    seed,
    start: -age,
    end: 20,
    channels: volatilities.map(volatility => Channel { volatility }),
    correlation: matrix,
    pins: pins + [Pin { ..near, value: near.value - near_line }],
  }

  var large = Settings { ..small, pins: pins + [near] }
  for channel, pull in pulls {
    if is_drift {
      large.channels[channel].drift = -pull
    } else {
      large.pins.push(Pin { tick: -age, channel, value: -pull * F64(age) })
    }
  }

  // A path keeps its F64s until a pin cancels 1e11 volatilities, and they're coarser by then.
  is_wide =
    pins.any(pin => (pulls[pin.channel] * F64(age)).abs() > 1e11 * volatilities[pin.channel])
  limit = if is_wide { 1e-4 } else { 1e-3 }

  var plain = RandomPath.new(small), path = RandomPath.new(large)
  for channel, pull in pulls {
    // The plain path is drawn in F64s, which blur where a channel has wandered to since the start.
    expect path.value(0, channel).is_near(plain.value(0, channel), limit + 1e-13 * F64(age))
    for tick in -20..=20 {
      expected = plain.increment(0, tick, channel) + leftover_trend(pull, tick, is_drift)
      expect path.increment(0, tick, channel).is_near(expected, limit + 1e-14 * expected.abs())
    }
  }
}

// A drift goes on after the pins that cancel it, and a starting value is used up by then.
fn leftover_trend(pull: F64, tick: Int, is_drift: Bool) -> F64 {
  if is_drift { -pull * F64(max(tick, 0)) } else { pull * F64(min(tick, 0)) }
}
