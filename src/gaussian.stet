// A joint normal distribution that can be conditioned on exact observations.
import math { dot }

// Variable i is `mean[i] + dot(spread[i], z)`, where z is a list of independent standard normal
// numbers. A covariance matrix would be simpler, but its entries are squares, and beside a gap of
// 2^60 ticks they would round away the variance of a single tick.
pub data Gaussian { mean: List<F64>, spread: List<List<F64>> }
  where 1 <= mean.size == spread.size and spread.all(row => row.size == spread[0].size)

// Returns how many standard normal numbers the variables are made from.
pub fn Gaussian.width(self) -> Size { @spread[0].size }

// Returns variables that are all known to be zero.
pub fn Gaussian.zero(size: Size) -> Gaussian {
  require size >= 1

  claim result.mean.size == size

  // allow(slow-guard): testing each row's size costs less than building the rows.
  Gaussian { mean: List.filled(size, 0.0), spread: List.filled(size, List.filled(size, 0.0)) }
}

// Returns the variables' values, given a standard normal number for each column of the spread.
pub fn Gaussian.sample(self, normals: [F64]) -> List<F64> {
  require normals.size == @width()

  claim result.size == @mean.size

  List.filled_by(@mean.size, i => @mean[i] + dot(@spread[i], normals))
}

// Conditions on a weighted sum of the variables having this value. The sum must still be uncertain.
pub fn Gaussian.observe(edit self, weights: [F64], value: F64) {
  require weights.size == @mean.size

  claim @mean.size == old @mean.size

  (deviation, responses) = @take_uncertainty(weights)
  surprise = (value - dot(weights, @mean)) / deviation
  add_scaled(edit @mean, responses, surprise)
}

// Returns the distribution of the first `count` variables, with a square spread.
pub fn Gaussian.marginal(take self, count: Size) -> Gaussian {
  require 1 <= count <= @mean.size

  claim result.mean.size == count

  @keep_first(count)
  columns = List.filled_by(count, i => @take_uncertainty(unit_vector(count, i)).1)

  // allow(slow-guard): testing each row's size costs less than building the rows.
  Gaussian { mean: @mean, spread: List.filled_by(count, i => columns.map(column => column[i])) }
}

fn Gaussian.keep_first(edit self, count: Size) {
  require 1 <= count <= @mean.size

  claim @mean.size == count

  @mean.truncate(count)
  @spread.truncate(count)
}

// Removes the randomness that a weighted sum of the variables reveals. Returns the sum's standard
// deviation, and how far each variable moves when the sum moves by that much.
fn Gaussian.take_uncertainty(edit self, weights: [F64]) -> (F64, List<F64>) {
  require weights.size == @mean.size

  claim result.1.size == @mean.size

  var direction = List.filled(@width(), 0.0)
  for i, row in @spread { add_scaled(edit direction, row, weights[i]) }
  deviation = dot(direction, direction).sqrt()
  for edit entry in direction { entry /= deviation }

  responses = @spread.map(row => dot(row, direction))
  for i in 0..@spread.size { add_scaled(edit @spread[i], direction, -responses[i]) }
  (deviation, responses)
}

pub fn add_scaled(edit sum: [F64], vector: [F64], scale: F64) {
  require sum.size == vector.size

  for i in 0..sum.size { sum[i] += scale * vector[i] }
}

pub fn unit_vector(size: Size, position: Int) -> List<F64> {
  claim result.size == size

  List.filled_by(size, i => if i == position { 1.0 } else { 0.0 })
}
