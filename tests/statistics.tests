// Checks on samples. Each allows 4.5 standard errors, which a correct sampler exceeds about once in
// 150,000 checks. The seeds are fixed, so a test gives the same verdict on every run.

const allowed_errors = 4.5

pub fn mean(samples: [F64]) -> F64 { samples.sum() / F64(samples.size) }

pub fn covariance(xs: [F64], ys: [F64]) -> F64 { mean(centered_products(xs, ys)) }
pub fn deviation(samples: [F64]) -> F64 { covariance(samples, samples).sqrt() }

fn centered_products(xs: [F64], ys: [F64]) -> List<F64> {
  (x_mean, y_mean) = (mean(xs), mean(ys))
  List.filled_by(xs.size, i => (xs[i] - x_mean) * (ys[i] - y_mean))
}

// The standard error is estimated from the samples themselves.
pub fn expect_mean(samples: [F64], expected: F64) {
  variance = covariance(samples, samples)
  expect (mean(samples) - expected).abs() <= allowed_errors * (variance / F64(samples.size)).sqrt()
}

pub fn expect_covariance(xs: [F64], ys: [F64], expected: F64) {
  expect_mean(centered_products(xs, ys), expected)
}

// Checks the mean, the variance, and the share of the samples below five points of the bell curve.
pub fn expect_normal(samples: [F64], center: F64, variance: F64) {
  expect_mean(samples, center)
  expect_covariance(samples, samples, variance)
  for deviations in [-2.0, -1.0, 0.0, 1.0, 2.0] {
    limit = center + deviations * variance.sqrt()
    share = 0.5 * (-deviations / (2.0).sqrt()).erfc()
    expect_mean(samples.map(x => if x < limit { 1.0 } else { 0.0 }), share)
  }
}
