// Correlation matrices for tests. A mix is a channel's weights on some independent factors.
import math { dot }

pub type Weight = Int where -3 <= it <= 3

pub fn all_alike(count: Size, rho: F64) -> List<List<F64>> {
  List.filled_by(count, i => List.filled_by(count, j => if i == j { 1.0 } else { rho }))
}

// Each channel leans away from all those before it.
pub fn cascade(count: Size, first: F64, decay: F64) -> List<List<F64>> {
  List.filled_by(count, i => List.filled_by(count, j => {
    if i == j { 1.0 } else { 1.0 - first * decay.powi(min(i, j)) }
  }))
}

// Returns the mixes' correlations. If they outnumber their factors, the matrix is singular.
pub fn cosines(mixes: [List<F64>]) -> List<List<F64>> {
  mixes.map(a => mixes.map(b => dot(a, b) / (dot(a, a) * dot(b, b)).sqrt()))
}

// Dividing by each length in turn rounds more, so an entry that should be 1 or -1 may just miss it.
pub fn rough_cosines(mixes: [List<F64>]) -> List<List<F64>> {
  mixes.map(a => mixes.map(b => dot(a, b) / dot(a, a).sqrt() / dot(b, b).sqrt()))
}

// These are correlations too, if each mix has a length of 1.
pub fn covariances(mixes: [List<F64>]) -> List<List<F64>> {
  mixes.map(a => mixes.map(b => dot(a, b)))
}

pub fn to_ten_decimals(matrix: [List<F64>]) -> List<List<F64>> {
  matrix.map(row => row.map(entry => (entry * 1e10).round() / 1e10))
}

pub fn nonzero_mixes(vectors: [[i8; 3]]) -> List<List<F64>> {
  vectors.filter(vector => vector != [0, 0, 0]).map(vector => vector.map(weight => F64(weight)))
}

pub fn expect_entries_near(matrix: [List<F64>], expected: [List<F64>], limit: F64) {
  for i, row in matrix {
    for j, entry in row { expect entry.is_near(expected[i][j], limit) }
  }
}

// Counts the independent mixes. If their weights are small integers, this elimination is exact.
pub fn rank(mixes: [List<F64>]) -> Int {
  first = mixes.first() else return 0
  place = first.find_where(weight => weight != 0.0) else return rank(mixes[1..])
  1 + rank(
    mixes[1..].map(
      mix => List.filled_by(mix.size, i => mix[i] * first[place] - first[i] * mix[place])
    )
  )
}
