// Rounding adds up over a matrix's rows, so a large one can miss being possible by much more.
import brownian { Channel, Pin, RandomPath, Settings }
import math { dot }
import random
import ./matrices { all_alike, cosines, covariances, to_ten_decimals }
import ./settings { correlated }
import ../src/noise { normals }

test "61 channels that add up to nothing are accepted at ten decimals, and not at eight" {
  expect RandomPath.new(correlated(all_alike(61, -0.0166666667))) succeeds
  expect RandomPath.new(correlated(all_alike(61, -0.01666667))) fails :impossible_correlations
}

test "the sample correlations of 200 prices over 100 days are accepted at ten decimals" {
  set_time_limit(120s)
  seed = each(1, 2)
  prices = List.filled_by(200, i => normals(u64(seed), i, 100))
  units = prices.map(row => {
    length = dot(row, row).sqrt()
    row.map(x => x / length)
  })

  matrix = to_ten_decimals(covariances(units))
  expect RandomPath.new(correlated(matrix)) succeeds
}

type ChannelCount = Int where 3 <= it <= 80

test "a possible matrix of any size is accepted, even if its tenth decimals all round the worst way" (
  seed: u64,
  count: ChannelCount,
  rank_pick: u8,
) {
  // These add up to nothing once they've been given their signs.
  rank = 2 + Int(rank_pick) % (count - 2)
  var rng = random.new(seed)
  signs = List.filled_by(count, _ => if rng.below(2) == 0 { 1.0 } else { -1.0 })
  raw = List.filled_by(count, i => normals(seed, i, rank))
  center = List.filled_by(rank, j => raw.sum(row => row[j]) / F64(count))
  mixes = List.filled_by(count, i => List.filled_by(rank, j => signs[i] * (raw[i][j] - center[j])))

  exact = cosines(mixes)
  matrix = List.filled_by(count, i => List.filled_by(count, j => {
    if i == j { 1.0 } else { exact[i][j] - 5e-11 * signs[i] * signs[j] }
  }))

  expect RandomPath.new(correlated(matrix)) succeeds
}
