// The arithmetic that anchors are drawn in, at any of three precisions.
import math

pub trait Real: Plain + Equal {
  of(number: F64) -> Self
  of_ticks(count: u64) -> Self
  of_wide(number: Wide) -> Self

  // How much of a number an operation may round away.
  precision() -> F64
  rounded(self) -> F64
  wide(self) -> Wide
  plus(self, other: Self) -> Self
  minus(self, other: Self) -> Self
  times(self, other: Self) -> Self
  over(self, other: Self) -> Self
  negated(self) -> Self
  root(self) -> Self
  dot(a: [Self], b: [Self]) -> Self
    require a.size == b.size
}

pub F64 is Real {
  fn of(number: F64) -> F64 { number }
  fn of_ticks(count: u64) -> F64 { F64(count) }
  fn of_wide(number: Wide) -> F64 { number.high }
  fn precision() -> F64 { F64.epsilon() }
  fn rounded(self) -> F64 { self }
  fn wide(self) -> Wide { Wide.of(self) }
  fn plus(self, other: F64) -> F64 { self + other }
  fn minus(self, other: F64) -> F64 { self - other }
  fn times(self, other: F64) -> F64 { self * other }
  fn over(self, other: F64) -> F64 { self / other }
  fn negated(self) -> F64 { -self }
  fn root(self) -> F64 { @sqrt() }
  fn dot(a: [F64], b: [F64]) -> F64 { math.dot(a, b) }
}

// A number with about 32 digits, often called a double-double. It's the sum of the nearest F64 and
// what that leaves out. An overflow makes it a NaN.
pub data Wide { high: F64, low: F64 }

pub Wide is Real {
  fn of(number: F64) -> Wide { Wide { high: number, low: 0.0 } }

  fn of_ticks(count: u64) -> Wide {
    rest = count % (1 << 32)
    exact_sum(F64(count - rest), F64(rest))
  }

  fn of_wide(number: Wide) -> Wide { number }
  fn precision() -> F64 { F64.epsilon().powi(2) }
  fn rounded(self) -> F64 { @high }
  fn wide(self) -> Wide { self }

  // The low parts are added exactly too, since they're all that's left when the high ones cancel.
  fn plus(self, other: Wide) -> Wide {
    (highs, lows) = (exact_sum(@high, other.high), exact_sum(@low, other.low))
    most = exact_sum(highs.high, highs.low + lows.high)
    exact_sum(most.high, most.low + lows.low)
  }

  fn minus(self, other: Wide) -> Wide { @plus(other.negated()) }

  fn times(self, other: Wide) -> Wide {
    product = exact_product(@high, other.high)
    exact_sum(product.high, product.low + (@high * other.low + @low * other.high))
  }

  fn over(self, other: Wide) -> Wide {
    guess = @high / other.high
    exact_sum(guess, @minus(other.times(Wide.of(guess))).high / other.high)
  }

  fn negated(self) -> Wide { Wide { high: -@high, low: -@low } }

  // One step of Newton's method doubles the digits.
  fn root(self) -> Wide {
    if @high == 0.0 { return self }
    guess = @high.sqrt()
    exact_sum(guess, (guess.mul_add(-guess, @high) + @low) / (2.0 * guess))
  }

  fn dot(a: [Wide], b: [Wide]) -> Wide { sum_of_products(a, b) }
}

// A number with about 48 digits, as the sum of three F64s. A sum is only that precise beside the
// numbers that were added.
pub data Triple { high: F64, middle: F64, low: F64 }

pub Triple is Real {
  fn of(number: F64) -> Triple { Triple { high: number, middle: 0.0, low: 0.0 } }
  fn of_ticks(count: u64) -> Triple { Triple.of_wide(Wide.of_ticks(count)) }
  fn of_wide(number: Wide) -> Triple { Triple { high: number.high, middle: number.low, low: 0.0 } }
  fn precision() -> F64 { F64.epsilon().powi(3) }
  fn rounded(self) -> F64 { @high }
  fn wide(self) -> Wide { exact_sum(@high, @middle + @low) }

  fn plus(self, other: Triple) -> Triple {
    (highs, middles) = (exact_sum(@high, other.high), exact_sum(@middle, other.middle))
    second = exact_sum(highs.low, middles.high)
    gathered(highs.high, second.high, second.low + middles.low + @low + other.low)
  }

  fn minus(self, other: Triple) -> Triple { @plus(other.negated()) }

  fn times(self, other: Triple) -> Triple {
    first = exact_product(@high, other.high)
    (left, right) = (exact_product(@high, other.middle), exact_product(@middle, other.high))
    crossed = exact_sum(left.high, right.high)
    second = exact_sum(first.low, crossed.high)
    third = @high * other.low + @middle * other.middle + @low * other.high
    gathered(first.high, second.high, third + left.low + right.low + crossed.low + second.low)
  }

  // This and `root` correct the answer in wide numbers by what it leaves over.
  fn over(self, other: Triple) -> Triple {
    guess = Triple.of_wide(@wide().over(other.wide()))
    gathered(guess.high, guess.middle, @minus(other.times(guess)).high / other.high)
  }

  fn negated(self) -> Triple { Triple { high: -@high, middle: -@middle, low: -@low } }

  fn root(self) -> Triple {
    if @high == 0.0 { return self }
    guess = Triple.of_wide(@wide().root())
    gathered(guess.high, guess.middle, @minus(guess.times(guess)).high / (2.0 * guess.high))
  }

  fn dot(a: [Triple], b: [Triple]) -> Triple { sum_of_products(a, b) }
}

// Adds three numbers exactly. It takes a second pass if the first two cancel.
fn gathered(a: F64, b: F64, c: F64) -> Triple {
  lower = exact_sum(b, c)
  upper = exact_sum(a, lower.high)
  rest = exact_sum(upper.low, lower.low)
  top = exact_sum(upper.high, rest.high)
  tail = exact_sum(top.low, rest.low)
  Triple { high: top.high, middle: tail.high, low: tail.low }
}

fn sum_of_products<N: Real>(a: [N], b: [N]) -> N {
  require a.size == b.size

  var sum = N.of(0.0)
  for i in 0..a.size { sum = sum.plus(a[i].times(b[i])) }
  sum
}

fn exact_product(a: F64, b: F64) -> Wide {
  high = a * b
  Wide { high, low: a.mul_add(b, -high) }
}

// Knuth's two-sum, which loses nothing whichever number is the larger.
fn exact_sum(a: F64, b: F64) -> Wide {
  high = a + b
  from_b = high - a
  Wide { high, low: (a - (high - from_b)) + (b - from_b) }
}
