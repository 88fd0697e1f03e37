// A forced pin may miss by a little of some large number, which can be many ticks' motion. The path
// must still carry on from the pin, whether or not the other channels are pinned there.
import brownian { Channel, Pin, RandomPath, Settings }

test "a forced channel carries on from its pin, though its drift only cancels to within rounding" {
  far = 1 << 62
  var path = RandomPath.new(Settings {
    seed: 1,
    end: far + 1,
    channels: [Channel { drift: 0.1 }, Channel { drift: 0.3, volatility: 3.0 }, Channel {}],
    correlation: [[1.0, 1.0, 0.5], [1.0, 1.0, 0.5], [0.5, 0.5, 1.0]],
    pins: [Pin { tick: far, value: 0.0 }, Pin { tick: far, channel: 1, value: 0.0 }],
  })

  expect path.value(far + 1, 1).is_near(3.0 * path.value(far + 1, 0), 1e-4)
}

test "so does one whose pin uses the allowance for a rounded matrix" {
  var path = RandomPath.new(Settings {
    seed: 1,
    end: 101,
    channels: List.filled(3, Channel {}),
    correlation: [[1.0, 0.0, 0.6], [0.0, 1.0, 0.8], [0.6, 0.8, 1.0]],
    pins: [
      Pin { tick: 100, channel: 0, value: 1e10 },
      Pin { tick: 100, channel: 1, value: 1e10 },
      Pin { tick: 100, channel: 2, value: 1.4e10 + 100.0 },
    ],
  })

  steps = path.increments(100, 101)
  expect steps[2].is_near(0.6 * steps[0] + 0.8 * steps[1], 1e-4)
}
