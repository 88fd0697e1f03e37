import ./real { Wide }
import ../tests/matrices {
  cosines, covariances, expect_entries_near, nonzero_mixes, rank, rough_cosines,
}

fn expect_matrix_back(vectors: [[i8; 3]]) {
  rows = nonzero_mixes(vectors)
  matrix = rough_cosines(rows)
  weights = loadings(matrix, rows.size)

  // A factor may be lost if it's under 1e-9 of one channel, of which another may hold two shares.
  is_factor_lost = not rows.is_empty() and weights.all(row => row[rank(rows) - 1] == 0.0)
  limit = if is_factor_lost { 4e-9 } else { 1e-11 }
  expect_entries_near(covariances(weights), matrix, limit)
}

test "the loadings of any possible matrix give that matrix back" (vectors: List<[i8; 3]>) {
  expect_matrix_back(vectors)
}

test "the loadings nearly give back a matrix with a factor that's too weak to keep" {
  expect_matrix_back([[-104, -103, 99], [-104, -103, 100], [1, 1, 1]])
}

test "wide loadings are the same ones, to twice the digits" (vectors: [[i8; 4]; 4], rho: u8) {
  // Channels that are all alike leave the order of the factors to rounding.
  rows = vectors.map(v => v.map(x => F64(x) + 0.5))
  matrix = each(
    List.filled_by(4, i => List.filled_by(4, j => if i == j { 1.0 } else { F64(rho) / 255.0 })),
    cosines(rows),
  )

  (narrow, wide) = (loadings(matrix, 4), finer_loadings<Wide>(matrix, 4))
  is_full_rank = narrow.any(row => row[3] != 0.0)
  for i in 0..4 {
    for j in 0..4 {
      expect wide[i][j].rounded().is_near(narrow[i][j], 1e-9)
      error = Wide.dot(wide[i], wide[j]).minus(Wide.of(matrix[i][j])).rounded()
      expect error.abs() <= if is_full_rank { 1e-30 } else { 16e-9 }
    }
  }
}

test "a matrix of zero correlations is the same as no matrix" {
  expect loadings(identity(3), 3) == loadings(none, 3)
}

test "a matrix of the wrong shape is refused" {
  expect loadings(identity(3), 2) fails :correlation_shape
  expect loadings([[1.0, 0.0], [0.0]], 2) fails :correlation_shape
}

test "an entry that no correlation matrix has is refused" {
  entry = each(1.01, -1.01, F64.nan(), F64.infinity())
  expect loadings([[1.0, entry], [entry, 1.0]], 2) fails :bad_correlation(0, 1)
  expect loadings([[1.0, 0.5], [0.4, 1.0]], 2) fails :bad_correlation(0, 1)
  expect loadings([[1.0, 0.5], [0.5, 0.9]], 2) fails :bad_correlation(1, 1)
}

test "correlations that contradict each other are refused" {
  (ab, ac, bc) = each((0.9, 0.9, -0.9), (1.0, 1.0, 0.5), (1.0, 0.0, 0.1), (-0.5, -0.5, -0.501))
  matrix: List<List<F64>> = [[1.0, ab, ac], [ab, 1.0, bc], [ac, bc, 1.0]]
  expect loadings(matrix, 3) fails :impossible_correlations
}
