// Expresses correlated channels as mixes of independent Brownian motions, which are called factors.
import ./gaussian { add_scaled, unit_vector }
import ./real { Real }
import ./setup { SetupError }
import ./turns { Turns, dominant_share, until_balanced }

// A correlation matrix that was computed from data is off by rounding, so its entries may miss
// symmetry, a diagonal of ones and consistency by this much.
const entry_tolerance = 1e-9

// The last place of an entry that's given to ten decimals.
pub const tenth_decimal = 1e-10

// With up to this many channels, the rounding of a whole row is within half of `entry_tolerance`.
const max_small_matrix = 10

// If the other channels explain all but this share of a channel's variance, they determine it. A
// matrix can't show whether less than that is real or is rounding.
const negligible_variance = 1e-9

// A determined channel may hold this much of another, and so lose four times that variance.
const max_share = 2.0

// A variance this small may be only the rounding of F64s.
const float_variance = 1e-12

// Says whether a mix of channels has so little variance that one of them is determined by the rest.
// The mix is one whole channel, and these shares of the others. It's judged in the units of the
// channel that counts for most, so that their order doesn't decide.
pub fn is_determined(variance: F64, shares: [F64]) -> Bool {
  variance <= negligible_variance
    or shares.any(share => variance <= negligible_variance * share * share)
}

// Says whether that's too much of a variance or a covariance to lose.
pub fn is_significant(amount: F64) -> Bool { amount.abs() > negligible_variance }

// Returns each channel's weight on each factor. The dot product of two channels' rows is their
// correlation. There are as many factors as channels, and one that isn't needed has no weight.
pub fn loadings(correlation: List<List<F64>>?, size: Size) -> List<List<F64>> fails SetupError {
  claim if correlation is none { succeeds }
  claim never fails :conflicting_pins(_, _)
  claim if succeeds { is_square(result, size) }
  claim if succeeds and correlation is some(rows) { is_square(rows, size) }

  matrix = correlation else return identity(size)
  validate(matrix, size)
  factoring = factorize(matrix)
  if not (factoring.is_within(entry_tolerance) or is_possible(matrix)) {
    fail :impossible_correlations
  }

  tied(rebalanced(factoring).weights, matrix)
}

// Returns the same loadings as `Wide`s or `Triple`s. The factors are taken in the same order, since
// rounding decides between equal channels, and another order would give a seed another path.
internal fn finer_loadings<N: Real>(correlation: [List<F64>]?, size: Size) -> List<List<N>> {
  proved require if correlation is some(rows) { is_square(rows, size) }

  claim is_square(result, size)

  matrix = correlation else return identity(size)
  in_f64s = rebalanced(factorize(matrix))
  var finer = Factoring<N>.new(in_f64s.matrix)
  for pivot in in_f64s.pivots { finer.add_factor(pivot) }
  tied(finer.weights, matrix)
}

// Channels in lockstep share their weights, or rounding elsewhere in the matrix would part them.
fn tied<N: Real>(take weights: List<List<N>>, matrix: [List<F64>]) -> List<List<N>> {
  proved require is_square(weights, matrix.size) and is_square(matrix, matrix.size)

  claim is_square(result, matrix.size)

  for row in 0..matrix.size {
    for column in 0..row {
      entry = matrix[row][column]
      if entry.abs() >= 1.0 { tie(edit weights, row, column, entry.clamp(-1.0, 1.0)) }
    }
  }

  weights
}

// Gives a channel its leader's weights, times a sign. Any channel that it's tied to comes along.
fn tie<N: Real>(edit weights: [List<N>], follower: Size, leader: Size, sign: F64) {
  require follower < weights.size, leader < weights.size
  proved require is_square(weights, weights.size)

  claim is_square(weights, weights.size)

  (before, after) = (copy weights[follower], scaled(weights[leader], sign))
  if before == after { return }
  opposed = scaled(before, -1.0)
  for edit row in weights {
    if row == before { row = after } else if row == opposed { row = scaled(after, -1.0) }
  }
}

fn scaled<N: Real>(row: [N], scale: F64) -> List<N> { row.map(entry => entry.times(N.of(scale))) }

fn identity<N: Real>(size: Size) -> List<List<N>> {
  List.filled_by(size, row => unit_vector(size, row))
}

pub fn is_square<N: Real>(matrix: [List<N>], size: Size) -> Bool {
  matrix.size == size and matrix.all(row => row.size == size)
}

fn validate(matrix: [List<F64>], size: Size) fails SetupError {
  claim if succeeds { is_square(matrix, size) }

  if not is_square(matrix, size) { fail :correlation_shape }
  for row in 0..size {
    for column in 0..size {
      entry = matrix[row][column]
      expected = if row == column { 1.0 } else { matrix[column][row] }
      if not (entry.abs() <= 1.0 + entry_tolerance and entry.is_near(expected, entry_tolerance)) {
        fail :bad_correlation(row, column)
      }
    }
  }
}

// Takes factors until every channel is determined, so that none is made out of mere rounding.
fn factorize(matrix: [List<F64>]) -> Factoring<F64> {
  proved require is_square(matrix, matrix.size)

  claim result.matrix.size == matrix.size

  as_given = cholesky(matrix, has_own_motion)
  if as_given.is_within(entry_tolerance) { return as_given }

  // A weak factor may have magnified the little by which the matrix misses symmetry or its ones.
  cholesky(symmetric(matrix, diagonal: 1.0), has_own_motion)
}

// Factors the matrix again while a channel loses its own motion to a pivot that dominates it.
fn rebalanced(take factoring: Factoring<F64>) -> Factoring<F64> {
  claim result.matrix.size == (old factoring).matrix.size

  size = factoring.matrix.size
  until_balanced(
    factoring,
    size,
    dominant_pivot,
    (last, turns) => cholesky(last.matrix, has_own_motion, turns),
  )
}

fn dominant_pivot(factoring: Factoring<F64>) -> Int? {
  for channel, lost in factoring.unexplained {
    // The share magnifies rounding too, which may cancel the variance and leave its covariances.
    if lost.any(is_significant)
        and dominant_share(pivot_shares(factoring, channel), max_share) is some(position) {
      return factoring.pivots[position]
    }
  }

  none
}

// Says whether the matrix is positive semidefinite, or nearly so. That takes every factor, however
// weak. One that's only rounding magnifies the rest of it, so this also asks whether a little more
// variance would make the matrix possible.
fn is_possible(matrix: [List<F64>]) -> Bool {
  proved require is_square(matrix, matrix.size)

  padded = symmetric(matrix, diagonal: 1.0 + padding(matrix.size))
  cholesky(matrix, has_any_variance).is_within(entry_tolerance)
    or cholesky(padded, has_any_variance).is_within(float_variance)
}

// Returns how much variance each channel may lack. Rounding to ten decimals moves an entry by up to
// half of `tenth_decimal`, and a channel can lose that much for every entry in its row.
//
// Two channels' padding adds up in what one leaves unexplained of the other, so a small matrix gets
// half of `entry_tolerance`. A larger one needs more, and gets a whole `tenth_decimal` for each
// entry, which is twice its worst rounding. That margin is why the padding jumps between the two.
// Users rely on both limits, so smoothing the jump would change which matrices are refused.
fn padding(size: Size) -> F64 {
  if size <= max_small_matrix { entry_tolerance / 2.0 } else { tenth_decimal * F64(size) }
}

fn symmetric(matrix: [List<F64>], diagonal: F64) -> List<List<F64>> {
  proved require is_square(matrix, matrix.size)

  claim is_square(result, matrix.size)

  List.filled_by(matrix.size, row => List.filled_by(matrix.size, column => {
    if row == column { diagonal } else { (matrix[row][column] + matrix[column][row]) / 2.0 }
  }))
}

// Each channel's weights, and the part of the matrix that they leave out.
type Factoring<N: Real> {
  matrix: List<List<F64>>,
  // The channel that each factor was taken from.
  pivots: List<Size>,
  weights: List<List<N>>,
  unexplained: List<List<N>>,
}
  claim is_square(@matrix, @matrix.size)
  claim is_square(@weights, @matrix.size) and is_square(@unexplained, @matrix.size)
  claim @pivots.size <= @matrix.size and every pivot in @pivots { pivot < @matrix.size }

fn Factoring.new(matrix: [List<F64>]) -> Factoring<N> {
  proved require is_square(matrix, matrix.size)

  Factoring {
    matrix,
    pivots: [],
    weights: List.filled(matrix.size, List.filled(matrix.size, N.of(0.0))),
    unexplained: matrix.map(row => row.map(N.of)),
  }
}

// Makes a factor of the motion that a channel has left.
fn Factoring.add_factor(edit self, pivot: Size) {
  require pivot < @matrix.size, @pivots.size < @matrix.size

  claim @pivots.size == old @pivots.size + 1 and @matrix.size == old @matrix.size

  deviation = @unexplained[pivot][pivot].root()
  column = @unexplained.map(row => row[pivot].over(deviation))
  for row, weight in column {
    @weights[row][@pivots.size] = weight
    add_scaled(edit @unexplained[row], column, weight.negated())
  }

  @pivots.push(pivot)
}

fn Factoring.is_within(self, limit: F64) -> Bool {
  @unexplained.all(row => row.all(entry => entry.rounded().abs() <= limit))
}

// Takes each factor from the eligible channel that has the most variance left, which keeps this
// accurate on a singular matrix, until none is eligible. A channel with a later turn waits for it.
fn cholesky(
  matrix: [List<F64>],
  is_eligible: pure fn(Factoring<F64>, Size) -> Bool,
  turns: Turns = Turns.equal(),
) -> Factoring<F64> {
  proved require is_square(matrix, matrix.size)

  claim result.matrix.size == matrix.size

  var factoring = Factoring<F64>.new(matrix)
  for _ in 0..matrix.size {
    left = List.filled_by(matrix.size, i => (i, factoring.unexplained[i][i]))
    ranked = left.sorted_by(((channel, variance)) => (turns.turn_of(channel), -variance))
    (pivot, _) = ranked.first_where(((channel, _)) => is_eligible(factoring, channel)) else break
    factoring.add_factor(pivot)
  }

  factoring
}

fn has_any_variance(factoring: Factoring<F64>, channel: Size) -> Bool {
  require channel < factoring.matrix.size

  factoring.unexplained[channel][channel] > float_variance
}

fn has_own_motion(factoring: Factoring<F64>, channel: Size) -> Bool {
  require channel < factoring.matrix.size

  has_any_variance(factoring, channel)
    and not is_determined(factoring.unexplained[channel][channel], pivot_shares(factoring, channel))
}

// Returns how much of each pivot is in a channel. No pivot has a later one's factor.
fn pivot_shares(factoring: Factoring<F64>, channel: Size) -> List<F64> {
  require channel < factoring.matrix.size

  claim result.size == factoring.pivots.size

  var rest = copy factoring.weights[channel], shares = List.filled(factoring.pivots.size, 0.0)
  for factor, pivot in reverse factoring.pivots {
    share = rest[factor] / factoring.weights[pivot][factor]
    add_scaled(edit rest, factoring.weights[pivot], -share)
    shares[factor] = share
  }

  shares
}
