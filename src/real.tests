// Wide numbers are checked against sums of products that are kept exactly.
import math { exact_dot }

// Returns a number that fills both of its parts, from about 1e-30 to 1e38 in size.
fn sample(pick: (i32, i8)) -> Wide {
  high = (F64(pick.0) + 0.1).ldexp(Int(pick.1) % 100)
  exact_sum(high, high * 3e-17 * F64(pick.0).sin())
}

// Returns how far a * b is from c, as a share of c.
fn product_error(a: Wide, b: Wide, c: Wide) -> F64 {
  left = [a.high, a.high, a.low, a.low, c.high, c.low]
  (exact_dot(left, [b.high, b.low, b.high, b.low, -1.0, -1.0]) / c.high).abs()
}

test "a product, a quotient and a root are right to 31 digits" (x: (i32, i8), y: (i32, i8)) {
  (a, b) = (sample(x), sample(y))
  expect product_error(a, b, a.times(b)) < 1e-31
  expect product_error(a.over(b), b, a) < 1e-31
  square = if a.high < 0.0 { a.negated() } else { a }
  expect product_error(square.root(), square.root(), square) < 1e-31
}

test "so is a difference, however much of it cancels" (x: (i32, i8), y: (i32, i8)) {
  (a, other) = (sample(x), sample(y))
  b = each(other, a, a.plus(other), Wide.of(a.high))
  difference = a.minus(b)
  error = math.exact_sum([a.high, a.low, -b.high, -b.low, -difference.high, -difference.low])
  expect error.abs() <= 1e-31 * difference.high.abs()
}

test "every count of ticks is exact" (count: u64) {
  if count > 0 {
    expect Wide.of_ticks(count).minus(Wide.of_ticks(count - 1)) == Wide.of(1.0)
  }

  expect Wide.of_ticks(count).rounded() == F64(count)
}

expect Wide.of(0.0).root() == Wide.of(0.0)
expect Wide.dot([1e30, 0.1, -1e30].map(Wide.of), List.filled(3, Wide.of(2.0))) == Wide.of(0.2)
