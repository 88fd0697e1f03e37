import math { dot }

fn Gaussian.covariance(self, i: Size, j: Size) -> N { N.dot(@spread[i], @spread[j]) }

// The covariance matrix is [[4, 2, 2], [2, 10, 4], [2, 4, 3]].
fn example() -> Gaussian<F64> {
  Gaussian { mean: [1.0, 2.0, 3.0], spread: [[0.0, 0.0, 2.0], [3.0, 0.0, 1.0], [1.0, 1.0, 1.0]] }
}

expect example().sample([1.0, 0.0, -1.0]) == [-1.0, 4.0, 3.0]

test "observing one variable moves the others by the regression formula" {
  var gaussian = example()
  gaussian.observe([1.0, 0.0, 0.0], 5.0)
  expect gaussian.mean == [5.0, 4.0, 5.0]
  expect gaussian.covariance(0, 0) == 0.0
  expect gaussian.covariance(1, 1) == 9.0 and gaussian.covariance(1, 2) == 3.0
}

test "every sample has the sum that was observed" (normals: [i8; 3]) {
  var gaussian = example()
  gaussian.observe([1.0, -2.0, 0.5], 7.0)
  expect dot(gaussian.sample(normals.map(z => F64(z))), [1.0, -2.0, 0.5]).is_near(7.0, 1e-11)
}

test "a marginal keeps the means and covariances" {
  marginal = example().marginal(2)
  expect marginal.mean == [1.0, 2.0] and marginal.spread.all(row => row.size == 2)
  for i in 0..2 {
    for j in 0..2 {
      expect marginal.covariance(i, j).is_near(example().covariance(i, j), 1e-14)
    }
  }
}

test "a small variance survives beside a huge one" {
  var gaussian = Gaussian { mean: [0.0, 0.0], spread: [[3e9, 1e9, 0.0], [3e9, 1e9, 1.0]] }
  gaussian.observe([1.0, 0.0], 0.0)
  expect gaussian.covariance(1, 1).is_near(1.0, 1e-9)
}
