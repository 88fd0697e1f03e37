// Rounding adds up over a matrix's rows, so a large one can miss being possible by much more.
import brownian { Channel, Pin, RandomPath, Settings }
import math { dot }
import ../src/noise { normals }

fn correlated(take matrix: List<List<F64>>, take pins: List<Pin> = []) -> Settings {
  Settings {
    seed: 1,
    end: 100,
    channels: List.filled(matrix.size, Channel {}),
    correlation: matrix,
    pins,
  }
}

fn all_alike(count: Size, rho: F64) -> List<List<F64>> {
  List.filled_by(count, i => List.filled_by(count, j => if i == j { 1.0 } else { rho }))
}

test "61 channels that add up to nothing are accepted at ten decimals, and not at eight" {
  expect RandomPath.new(correlated(all_alike(61, -0.0166666667))) succeeds
  expect RandomPath.new(correlated(all_alike(61, -0.01666667))) fails :impossible_correlations
}

test "the sample correlations of 200 prices over 100 days are accepted at ten decimals" {
  set_time_limit(120s)
  seed = each(1, 2)
  prices = List.filled_by(200, i => normals(u64(seed), i, 100))
  units = prices.map(row => {
    length = dot(row, row).sqrt()
    row.map(x => x / length)
  })

  matrix = units.map(a => units.map(b => (dot(a, b) * 1e10).round() / 1e10))
  expect RandomPath.new(correlated(matrix)) succeeds
}
