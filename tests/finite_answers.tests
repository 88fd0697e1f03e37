// Whatever the numbers are, a path is either refused or gives finite answers.
import brownian { Channel, Pin, RandomPath, Settings }
import ./matrices { all_alike }

const magnitudes: List<F64> = [
  0.0, 5e-324, 1e-300, 1e-150, 1e-9, 1.0, 1e9, 1e150, 1e290, 1e300, 1.7e308,
]

const correlations: List<F64> = [0.0, 0.5, 1.0, -1.0, 0.999999999999, -0.999999999]

fn magnitude(pick: u8) -> F64 { magnitudes[Int(pick) % magnitudes.size] }

fn signed(pick: u8) -> F64 {
  if pick < 128 { magnitude(pick) } else { -magnitude(pick) }
}

test "every answer is finite, and every chance is from 0 to 1" (
  seed: u64,
  ticks: [Int; 5],
  numbers: [u8; 6],
  pin_picks: [(u8, u8)],
) {
  sorted = ticks.sorted()
  rho = correlations[Int(numbers[0]) % correlations.size]
  pins = pin_picks.first_items(3).map(((place, value)) => Pin {
    tick: sorted[Int(place) % 5],
    channel: Int(place) % 2,
    value: signed(value),
  })

  settings = Settings {
    seed,
    start: sorted[0],
    end: sorted[4],
    channels: [1, 3].map(i => Channel {
      drift: signed(numbers[i]),
      volatility: magnitude(numbers[i + 1]),
    }),
    correlation: [[1.0, rho], [rho, 1.0]],
    pins,
    runs_on: each(false, true),
  }

  var path = RandomPath.new(settings) catch error {
    expect error is :too_large(_) | :conflicting_pins(_, _) | :unreachable_pin(_)
    return
  }

  for pin in pins { expect path.value(pin.tick, pin.channel) == pin.value }
  var asked: List<Int> = copy ticks[..]
  if settings.runs_on { asked.extend([path.end.saturating_add(1), Int.max_value()]) }
  for from in asked {
    for to in asked {
      expect path.increments(from, to).all(increment => increment.is_finite())
      expect 0.0 <= path.crossing_chance(from, to, signed(numbers[5]), 1) <= 1.0
    }
  }
}

test "an extreme threshold or volatility still gives a chance from 0 to 1" {
  pins: List<Pin> = [Pin { tick: 0, value: each(0.0, -1e300) }]
  volatility = each(0.0, 1e-200, 1.0, 1e299)
  var path = RandomPath.new(Settings { seed: 1, end: 4, channels: [Channel { volatility }], pins })
  for threshold in magnitudes + [F64.max_value()] {
    expect 0.0 <= path.crossing_chance(0, 3, threshold) <= 1.0
  }
}

const moderate: List<F64> = [1e-15, 1e-9, 0.3, 1.0, 1e9, 1e20]

fn moderate_size(pick: u8) -> F64 { moderate[Int(pick) % moderate.size] }
fn moderate_number(pick: u8) -> F64 { F64(Int(pick) / 86 - 1) * moderate_size(pick) }

// The proof of this stops at the values that are drawn, and at the matrix.
test "moderate settings are accepted if no channel is forced" (
  seed: u64,
  ticks: [Int; 5],
  numbers: [(u8, u8); 3],
  correlation_pick: u8,
  pin_picks: [(u8, u8)],
) {
  sorted = ticks.sorted()
  rho = [0.0, 0.5, -0.49, 0.999999][Int(correlation_pick) % 4]
  values = Map.of(pin_picks, ((place, value)) => ((sorted[Int(place) % 5], Int(place) % 3), value))
  pins =
    values.map(((tick, channel), value) => Pin { tick, channel, value: moderate_number(value) })
  var path = RandomPath.new(Settings {
    seed,
    start: sorted[0],
    end: sorted[4],
    channels: numbers.map(((drift, volatility)) => Channel {
      drift: moderate_number(drift),
      volatility: moderate_size(volatility),
    }),
    correlation: if rho == 0.0 { none } else { all_alike(3, rho) },
    pins,
  })

  for tick in ticks { expect path.values(tick).all(value => value.abs() <= 1e100) }
}
