// The arithmetic that anchors are drawn in, at either of two precisions.
import math

pub trait Real: Plain + Equal {
  of(number: F64) -> Self
  of_ticks(count: u64) -> Self
  rounded(self) -> F64
  plus(self, other: Self) -> Self
  minus(self, other: Self) -> Self
  times(self, other: Self) -> Self
  over(self, other: Self) -> Self
  negated(self) -> Self
  root(self) -> Self
  dot(a: [Self], b: [Self]) -> Self
    require a.size == b.size
}

pub F64 is Real {
  fn of(number: F64) -> F64 { number }
  fn of_ticks(count: u64) -> F64 { F64(count) }
  fn rounded(self) -> F64 { self }
  fn plus(self, other: F64) -> F64 { self + other }
  fn minus(self, other: F64) -> F64 { self - other }
  fn times(self, other: F64) -> F64 { self * other }
  fn over(self, other: F64) -> F64 { self / other }
  fn negated(self) -> F64 { -self }
  fn root(self) -> F64 { @sqrt() }
  fn dot(a: [F64], b: [F64]) -> F64 { math.dot(a, b) }
}

// A number with about 32 digits, often called a double-double. It's the sum of the nearest F64 and
// what that leaves out. An overflow makes it a NaN.
pub data Wide { high: F64, low: F64 }

pub Wide is Real {
  fn of(number: F64) -> Wide { Wide { high: number, low: 0.0 } }

  fn of_ticks(count: u64) -> Wide {
    rest = count % (1 << 32)
    exact_sum(F64(count - rest), F64(rest))
  }

  fn rounded(self) -> F64 { @high }

  // The low parts are added exactly too, since they're all that's left when the high ones cancel.
  fn plus(self, other: Wide) -> Wide {
    (highs, lows) = (exact_sum(@high, other.high), exact_sum(@low, other.low))
    most = exact_sum(highs.high, highs.low + lows.high)
    exact_sum(most.high, most.low + lows.low)
  }

  fn minus(self, other: Wide) -> Wide { @plus(other.negated()) }

  fn times(self, other: Wide) -> Wide {
    product = @high * other.high
    error = @high.mul_add(other.high, -product)
    exact_sum(product, error + (@high * other.low + @low * other.high))
  }

  fn over(self, other: Wide) -> Wide {
    guess = @high / other.high
    exact_sum(guess, @minus(other.times(Wide.of(guess))).high / other.high)
  }

  fn negated(self) -> Wide { Wide { high: -@high, low: -@low } }

  // One step of Newton's method doubles the digits.
  fn root(self) -> Wide {
    if @high == 0.0 { return self }
    guess = @high.sqrt()
    exact_sum(guess, (guess.mul_add(-guess, @high) + @low) / (2.0 * guess))
  }

  fn dot(a: [Wide], b: [Wide]) -> Wide {
    var sum = Wide.of(0.0)
    for i in 0..a.size { sum = sum.plus(a[i].times(b[i])) }
    sum
  }
}

// Knuth's two-sum, which loses nothing whichever number is the larger.
fn exact_sum(a: F64, b: F64) -> Wide {
  high = a + b
  from_b = high - a
  Wide { high, low: (a - (high - from_b)) + (b - from_b) }
}
