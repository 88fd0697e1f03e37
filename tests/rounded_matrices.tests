// A correlation matrix that's off by rounding still means what it was meant to.
import brownian { Channel, Pin, RandomPath, Settings }
import math { dot }
import random
import ./matrices { all_alike, covariances, expect_entries_near, rough_cosines }
import ./settings { correlated, ending_at, pins_at }
import ../src/correlation { loadings }

test "identical channels can be pinned to the same value, though their matrix is rounded" {
  (diagonal, entry) = each((1.0 - 1e-10, 1.0), (1.0, 1.0 + 1e-10))
  expect RandomPath.new(correlated([[diagonal, entry], [entry, diagonal]], pins_at(50, [
    5.0, 5.0,
  ]))) succeeds
}

test "a little extra on the diagonal doesn't part identical channels" {
  matrix: List<List<F64>> = [[1.0 + 1e-10, 1.0], [1.0, 1.0 + 1e-10]]
  var path = RandomPath.new(correlated(matrix))
  expect RandomPath.new(correlated(matrix, pins_at(50, path.values(50)))) succeeds
}

// Adding a half keeps every mix from being zero.
fn matrix_of(vectors: [[i8; 3]]) -> List<List<F64>> {
  rough_cosines(vectors.map(vector => vector.map(weight => F64(weight) + 0.5)))
}

// Moves each entry by up to `limit`.
fn blurred(matrix: [List<F64>], limit: F64, seed: u64) -> List<List<F64>> {
  var rng = random.new(seed)
  matrix.map(row => row.map(entry => entry + limit * (2.0 * rng.float() - 1.0)))
}

test "channels with a correlation of 1 or -1 move as one, however the rest is rounded" (
  seed: u64,
  vectors: [[i8; 3]; 3],
  picks: [(u8, Bool); 5],
  overshoots: Bool,
) {
  // Each channel is one of three motions, or its opposite.
  motions = matrix_of(vectors)
  channels = picks.map(((pick, is_opposed)) => (Int(pick) % 3, if is_opposed { -1.0 } else { 1.0 }))
  exact = channels.map(a => channels.map(b => a.1 * b.1 * motions[a.0][b.0]))
  var matrix = blurred(exact, 1e-11, seed)
  for i, a in channels {
    for j, b in channels[..i] {
      if a.0 == b.0 {
        matrix[i][j] = a.1 * b.1 * (if overshoots { 1.0 + 1e-11 } else { 1.0 })
      }
    }
  }

  var path = RandomPath.new(correlated(matrix))
  values = path.values(50)
  for i, a in channels {
    for j, b in channels[..i] {
      if a.0 == b.0 { expect a.1 * values[i] == b.1 * values[j] }
    }
  }

  expect RandomPath.new(correlated(matrix, pins_at(50, values))) succeeds
}

test "a nearly singular matrix may be a little lopsided" {
  expect RandomPath.new(correlated([[1.0, 1.0 - 5e-10], [1.0 - 1e-11, 1.0]])) succeeds
}

test "a singular matrix may be off by 1e-11" {
  exact = matrix_of([[-1, -1, -1], [0, 0, 1], [-1, -1, -2], [0, 0, 0], [0, 0, 0]])
  var matrix = blurred(exact, 1e-11, 9019073134066137122)
  for (i, j) in [(2, 1), (3, 0), (4, 0), (4, 3)] {
    matrix[i][j] = exact[i][j].round() * (1.0 + 1e-11)
  }

  expect RandomPath.new(correlated(matrix)) succeeds
}

test "any possible matrix is accepted with ten decimals right, and keeps its correlations" (
  seed: u64,
  vectors: [[i8; 3]; 5],
) {
  exact = matrix_of(vectors)
  matrix = blurred(exact, 1e-10, seed)
  expect RandomPath.new(correlated(matrix)) succeeds
  expect_entries_near(covariances(loadings(matrix, matrix.size)), exact, 1e-7)
}

test "a channel that rounding leaves a trace of its own motion can be pinned to its own value" {
  signs = [-1.0, 1.0, -1.0, -1.0, -1.0]
  var matrix = blurred(signs.map(a => signs.map(b => a * b)), 1e-11, 9903904356861232808)
  for (i, j) in [(1, 0), (3, 2), (4, 0), (4, 1)] {
    matrix[i][j] = signs[i] * signs[j] * (1.0 + 1e-11)
  }

  var path = RandomPath.new(correlated(matrix))
  expect RandomPath.new(correlated(matrix, pins_at(50, path.values(50)))) succeeds
}

test "a mix of two channels is forced alike, whichever way its tenth decimal was rounded" {
  weight = each(0.7071067812, 0.7071067811)
  mix: List<List<F64>> = [[1.0, 0.0, weight], [0.0, 1.0, weight], [weight, weight, 1.0]]
  for near in [14.142135623730951, 14.1421356] {
    expect RandomPath.new(correlated(mix, ending_at([10.0, 10.0, near]))) succeeds
  }

  for far in [14.14214, 15.0] {
    expect RandomPath.new(correlated(mix, ending_at([10.0, 10.0, far]))) fails :unreachable_pin(_)
  }
}

test "a correlation that's 1 to nine decimals can't be pulled apart" {
  expect RandomPath.new(
    correlated(all_alike(2, 0.9999999999), ending_at([0.0, 1.0]))
  ) fails :unreachable_pin(_)
  expect RandomPath.new(correlated(all_alike(2, 0.99999999), ending_at([0.0, 1.0]))) succeeds
}

test "a correlation of exactly 1 gets no allowance for rounding in the matrix" {
  expect RandomPath.new(
    correlated(all_alike(2, 1.0), ending_at([10.0, 10.000000001]))
  ) fails :unreachable_pin(_)
}
