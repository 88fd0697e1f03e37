// A joint normal distribution that can be conditioned on exact observations.
import ./real { Real }

// Variable i is `mean[i] + dot(spread[i], z)`, where z is a list of independent standard normal
// numbers. A covariance matrix would be simpler, but its entries are squares, and beside a gap of
// 2^60 ticks they would round away the variance of a single tick.
pub data Gaussian<N: Real> { mean: List<N>, spread: List<List<N>> }
  where 1 <= mean.size == spread.size and spread.all(row => row.size == spread[0].size)

// Returns how many standard normal numbers the variables are made from.
internal fn Gaussian.width(self) -> Size { @spread[0].size }

// Returns variables that are all known to be zero.
internal fn Gaussian.zero(size: Size) -> Gaussian<N> {
  require size >= 1

  claim result.mean.size == size

  zeros = List.filled(size, N.of(0.0))

  // allow(slow-guard): testing each row's size costs less than building the rows.
  Gaussian { mean: zeros, spread: List.filled(size, zeros) }
}

// Returns the variables' values, given a standard normal number for each column of the spread.
internal fn Gaussian.sample(self, normals: [N]) -> List<N> {
  require normals.size == @width()

  claim result.size == @mean.size

  List.filled_by(@mean.size, i => @mean[i].plus(N.dot(@spread[i], normals)))
}

// Conditions on a weighted sum of the variables having this value. The sum must still be uncertain.
internal fn Gaussian.observe(edit self, weights: [N], value: N) {
  require weights.size == @mean.size

  claim @mean.size == old @mean.size

  (deviation, responses) = @take_uncertainty(weights)
  surprise = value.minus(N.dot(weights, @mean)).over(deviation)
  add_scaled(edit @mean, responses, surprise)
}

// Returns the distribution of the first `count` variables, with a square spread.
internal fn Gaussian.marginal(take self, count: Size) -> Gaussian<N> {
  require 1 <= count <= @mean.size

  claim result.mean.size == count

  @keep_first(count)
  columns = List.filled_by(count, i => @take_uncertainty(unit_vector(count, i)).1)

  // allow(slow-guard): testing each row's size costs less than building the rows.
  Gaussian { mean: @mean, spread: List.filled_by(count, i => columns.map(column => column[i])) }
}

fn Gaussian.keep_first(edit self, count: Size) {
  require 1 <= count <= @mean.size

  claim @mean.size == count

  @mean.truncate(count)
  @spread.truncate(count)
}

// Removes the randomness that a weighted sum of the variables reveals. Returns the sum's standard
// deviation, and how far each variable moves when the sum moves by that much.
fn Gaussian.take_uncertainty(edit self, weights: [N]) -> (N, List<N>) {
  require weights.size == @mean.size

  claim result.1.size == @mean.size

  var direction = List.filled(@width(), N.of(0.0))
  for i, row in @spread { add_scaled(edit direction, row, weights[i]) }
  deviation = N.dot(direction, direction).root()
  for edit entry in direction { entry = entry.over(deviation) }

  responses = @spread.map(row => N.dot(row, direction))
  for i in 0..@spread.size {
    add_scaled(edit @spread[i], direction, responses[i].negated())
  }

  (deviation, responses)
}

pub fn add_scaled<N: Real>(edit sum: [N], vector: [N], scale: N) {
  require sum.size == vector.size

  for i in 0..sum.size { sum[i] = sum[i].plus(scale.times(vector[i])) }
}

pub fn unit_vector<N: Real>(size: Size, position: Int) -> List<N> {
  claim result.size == size

  List.filled_by(size, i => N.of(if i == position { 1.0 } else { 0.0 }))
}
