// Wide numbers are checked against sums of products that are kept exactly.
import math { exact_dot }

// Returns a number that fills both of its parts, from about 1e-30 to 1e38 in size.
fn sample(pick: (i32, i8)) -> Wide {
  high = (F64(pick.0) + 0.1).ldexp(Int(pick.1) % 100)
  exact_sum(high, high * 3e-17 * F64(pick.0).sin())
}

// Returns how far a * b is from c, as a share of c.
fn product_error(a: Wide, b: Wide, c: Wide) -> F64 {
  left = [a.high, a.high, a.low, a.low, c.high, c.low]
  (exact_dot(left, [b.high, b.low, b.high, b.low, -1.0, -1.0]) / c.high).abs()
}

test "wide numbers multiply, divide and take roots to 31 digits" (x: (i32, i8), y: (i32, i8)) {
  (a, b) = (sample(x), sample(y))
  expect product_error(a, b, a.times(b)) < 1e-31
  expect product_error(a.over(b), b, a) < 1e-31
  square = if a.high < 0.0 { a.negated() } else { a }
  expect product_error(square.root(), square.root(), square) < 1e-31
}

test "wide numbers subtract to 31 digits, however much cancels" (x: (i32, i8), y: (i32, i8)) {
  (a, other) = (sample(x), sample(y))
  b = each(other, a, a.plus(other), Wide.of(a.high))
  difference = a.minus(b)
  error = math.exact_sum([a.high, a.low, -b.high, -b.low, -difference.high, -difference.low])
  expect error.abs() <= 1e-31 * difference.high.abs()
}

test "every count of ticks is exact as a wide number" (count: u64) {
  if count > 0 {
    expect Wide.of_ticks(count).minus(Wide.of_ticks(count - 1)) == Wide.of(1.0)
  }

  expect Wide.of_ticks(count).rounded() == F64(count)
}

expect Wide.of(0.0).root() == Wide.of(0.0)
expect Wide.dot([1e30, 0.1, -1e30].map(Wide.of), List.filled(3, Wide.of(2.0))) == Wide.of(0.2)

fn triple_sample(pick: (i32, i8)) -> Triple {
  wide = sample(pick)
  gathered(wide.high, wide.low, wide.high * 1e-33 * F64(pick.0).cos())
}

fn parts(number: Triple) -> List<F64> { [number.high, number.middle, number.low] }

fn triple_product_error(a: Triple, b: Triple, c: Triple) -> F64 {
  left = parts(a).flat_map(part => List.filled(3, part)) + parts(c)
  right = parts(b) + parts(b) + parts(b) + List.filled(3, -1.0)
  (exact_dot(left, right) / c.high).abs()
}

test "triples multiply, divide and take roots to 46 digits" (x: (i32, i8), y: (i32, i8)) {
  (a, b) = (triple_sample(x), triple_sample(y))
  expect triple_product_error(a, b, a.times(b)) < 1e-46
  expect triple_product_error(a.over(b), b, a) < 1e-46
  square = if a.high < 0.0 { a.negated() } else { a }
  expect triple_product_error(square.root(), square.root(), square) < 1e-46
}

test "triples subtract to 47 of their digits, and the parts stay in order" (
  x: (i32, i8),
  y: (i32, i8),
) {
  (a, other) = (triple_sample(x), triple_sample(y))
  b = each(other, a, a.plus(other), Triple.of(a.high), Triple.of_wide(a.wide()))
  difference = a.minus(b)
  error = math.exact_sum(parts(a) + parts(b.negated()) + parts(difference.negated()))
  expect error.abs() <= 1e-47 * (a.high.abs() + b.high.abs())
  expect difference.middle.abs() <= 3e-16 * difference.high.abs()
  expect difference.low.abs() <= 3e-16 * difference.middle.abs()
}

expect Triple.of(0.0).root() == Triple.of(0.0)
