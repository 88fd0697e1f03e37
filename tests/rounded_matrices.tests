// A correlation matrix that's off by rounding still means what it was meant to.
import brownian { Channel, Pin, RandomPath, Settings }

// Pins the first channels at tick 50.
fn correlated(take matrix: List<List<F64>>, values: [F64]) -> Settings {
  Settings {
    seed: 1,
    end: 100,
    channels: List.filled(matrix.size, Channel {}),
    correlation: matrix,
    pins: List.filled_by(values.size, channel => Pin { tick: 50, channel, value: values[channel] }),
  }
}

test "identical channels can be pinned to the same value, though their matrix is rounded" {
  (diagonal, entry) = each((1.0 - 1e-10, 1.0), (1.0, 1.0 + 1e-10))
  expect RandomPath.new(correlated([[diagonal, entry], [entry, diagonal]], [5.0, 5.0])) succeeds
}

test "a little extra on the diagonal doesn't part identical channels" {
  matrix: List<List<F64>> = [[1.0 + 1e-10, 1.0], [1.0, 1.0 + 1e-10]]
  var path = RandomPath.new(correlated(matrix, []))
  expect RandomPath.new(correlated(matrix, path.values(50))) succeeds
}
