// Pins on channels that are nearly in lockstep, where rounding is easily magnified.
import brownian { Channel, Pin, RandomPath, Settings }

// Points along a curve, such as interest rates by term. Each moves much as its neighbors do.
fn smooth_curve(count: Size, reach: F64) -> Settings {
  Settings {
    seed: 1,
    end: 51,
    channels: List.filled(count, Channel {}),
    correlation: List.filled_by(count, i => List.filled_by(count, j => {
      (-(F64(i - j) / reach).powi(2)).exp()
    })),
  }
}

// Pins the first channels at tick 50.
fn pinned_to(settings: Settings, values: [F64]) -> Settings {
  pins = List.filled_by(values.size, channel => Pin { tick: 50, channel, value: values[channel] })
  Settings { ..settings, pins }
}

test "a pin that puts a kink in a smooth curve is refused" {
  (count, reach) = each((12, 10.0), (16, 10.0), (24, 30.0), (40, 10.0))
  var values = List.filled(count, 0.0)
  values[count - 2] = each(1.0, 0.001)
  expect RandomPath.new(pinned_to(smooth_curve(count, reach), values)) fails :unreachable_pin(_)
}

test "a smooth curve that's pinned to its own values carries on from them" {
  count = each(24, 40)
  settings = smooth_curve(count, 10.0)
  var source = RandomPath.new(settings)
  values = source.values(50)
  var path = RandomPath.new(pinned_to(settings, values[..count - 1]))
  expect path.value(50, count - 1).is_near(values[count - 1], 0.001)
  expect path.increments(50, 51).all(step => step.abs() < 6.0)
}
