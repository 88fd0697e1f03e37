// The motion beside a pin keeps its detail, however large the numbers are elsewhere on the path.
import brownian { Channel, Pin, RandomPath, Settings }
import ./statistics { expect_normal }

fn across_seeds(settings: Settings, tick: Int) -> List<F64> {
  List.filled_by(1000, seed => {
    var path = RandomPath.new(Settings { ..settings, seed: u64(seed) })
    path.value(tick)
  })
}

test "a path that's pinned after a long drift still drifts and wanders" {
  settings = Settings {
    seed: 0,
    start: Int.min_value(),
    end: 100,
    channels: [Channel { drift: 1.0 }],
    pins: [Pin { tick: 0, value: 0.0 }],
  }

  expect_normal(across_seeds(settings, 100), 100.0, 100.0)
}

test "so does one that's pinned far from where it started" {
  pins: List<Pin> = [Pin { tick: 0, value: 1e18 }, Pin { tick: 10, value: 0.0 }]
  expect_normal(across_seeds(Settings { seed: 0, end: 110, pins }, 110), 0.0, 100.0)
}

test "a channel with no volatility keeps drifting after a distant pin" {
  start = -(1 << 62)
  var path = RandomPath.new(Settings {
    seed: 1,
    start,
    end: 100,
    channels: [Channel { drift: 1.0, volatility: 0.0 }],
    pins: [Pin { tick: start, value: F64(start) }, Pin { tick: 0, value: 0.0 }],
  })

  expect path.value(100) == 100.0
}
