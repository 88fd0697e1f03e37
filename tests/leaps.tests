// A pin that leaps only fixes the step that it leaps in. What came before is independent of that.
import brownian { Channel, Pin, RandomPath, Settings }
import ./statistics { mean }

// The span ends a tick after the gap. Each leap is a channel's value then, and it's 0 until then.
fn leaping(take matrix: List<List<F64>>, gap: Int, leaps: [(Int, F64)]) -> Settings {
  Settings {
    seed: 1,
    end: gap + 1,
    channels: List.filled(matrix.size, Channel {}),
    correlation: matrix,
    pins: leaps.map(((channel, _)) => Pin { tick: gap, channel, value: 0.0 })
      + leaps.map(((channel, value)) => Pin { tick: gap + 1, channel, value }),
  }
}

// Returns a channel's mean and standard deviation a tick before the end, over seeds 1 to 2,000.
fn before_leap(settings: Settings, channel: Int) -> (F64, F64) {
  values = List.filled_by(2000, i => {
    var path = RandomPath.new(Settings { ..settings, seed: u64(i + 1) })
    path.value(settings.end - 1, channel)
  })

  center = mean(values)
  (center, mean(values.map(value => (value - center).powi(2))).sqrt())
}

test "a price that jumps after half a year of nanoseconds doesn't move another beforehand" {
  settings = Settings {
    ..leaping([[1.0, 0.8], [0.8, 1.0]], 15_768_000_000_000_000, [(1, 0.2)]),
    channels: List.filled(2, Channel { volatility: 1e-9 }),
  }

  (center, deviation) = before_leap(settings, 0)
  expect center.is_near(0.0, 0.008) and deviation.is_near(0.0753, 0.005)
}

test "nor does a leap of 1e10 volatilities" {
  (center, deviation) =
    before_leap(leaping([[1.0, 0.5], [0.5, 1.0]], 1_000_000_000_000_000, [(1, 1e10)]), 0)
  expect center.is_near(0.0, 3e6) and deviation.is_near(2.74e7, 2e6)
}

fn close_pair(leap: F64) -> Settings {
  matrix: List<List<F64>> = [[1.0, 0.99999999, 0.5], [0.99999999, 1.0, 0.5001], [0.5, 0.5001, 1.0]]
  leaping(matrix, 1_000_000_000_000_000_000, [(0, 0.0), (1, leap)])
}

test "nor does one that parts two channels which are nearly in lockstep" {
  (center, deviation) = before_leap(close_pair(each(1e5, 1e15)), 2)
  expect center.is_near(0.0, 5e7) and deviation.is_near(5.0e8, 3.5e7)
}
