import ../tests/statistics { expect_covariance, expect_normal }

fn across_seeds(tick: Int, position: Size, first_seed: Int = 0) -> List<F64> {
  List.filled_by(10_000, i => normals(u64(first_seed + i), tick, 2)[position])
}

test "a path's random numbers are standard normal, across seeds and across ticks" {
  expect_normal(across_seeds(each(0, -1, Int.max_value()), each(0, 1)), 0.0, 1.0)
  expect_normal(List.filled_by(10_000, tick => normals(0, tick, 1)[0]), 0.0, 1.0)
}

test "different positions, ticks and seeds get unrelated random numbers" {
  numbers = across_seeds(0, 0)
  expect_covariance(numbers, across_seeds(0, 1), 0.0)
  expect_covariance(numbers, across_seeds(each(1, 1 << 62, Int.min_value()), 0), 0.0)
  expect_covariance(numbers, across_seeds(each(-1, 0, 1), 0, first_seed: 1), 0.0)
}

test "every random number is within 8.6 of zero" (seed: u64, tick: Int) {
  expect normals(seed, tick, 3).all(number => number.abs() <= 8.6)
}

// These states come from undoing SplitMix, so that their first fraction is the largest there is.
test "the largest random numbers are just within max_normal" {
  var state: u64 = each(15160564477689485982, 10874010306718593457)
  expect 8.5716 < next_normal(edit state).abs() < max_normal - 0.01
}
