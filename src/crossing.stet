// The chance that a channel touched a threshold between two known points.
import ./point { Point, distance, is_rising }

// A threshold on one channel, with that channel's volatility.
pub data Barrier { channel: Size, threshold: F64, volatility: F64 }

// Returns the chance of a touch from `first` to `last`, given those two and the points in between.
// The path is an independent bridge from each of those points to the next.
pub fn Barrier.chance(self, first: Point, between: [Point], last: Point) -> F64 {
  proved require is_rising(between) and first.tick <= last.tick
  proved require every point in between { first.tick <= point.tick <= last.tick }
  require between.all(point => @channel < point.values.size)
  require @channel < first.values.size, @channel < last.values.size

  claim not (result < 0.0 or result > 1.0)
  claim if @is_straddled([first] + between + [last]) { result == 1.0 }

  (from, to) = (first.values[@channel], last.values[@channel])
  reaches_up = from >= @threshold
    or to >= @threshold
    or between.any(point => point.values[@channel] >= @threshold)
  reaches_down = from <= @threshold
    or to <= @threshold
    or between.any(point => point.values[@channel] <= @threshold)
  if reaches_up and reaches_down { return 1.0 }

  var chance = @bridge_chance(first, between.first() else last)
  for i, point in between {
    chance = either(chance, @bridge_chance(point, between.get(i + 1) else last))
  }

  // The prover can't follow exp, so this clamp is what proves the range. It lets a NaN through.
  chance.clamp(0.0, 1.0)
}

// One of the points is at or below the threshold, and one is at or above it.
spec fn Barrier.is_straddled(self, points: [Point]) -> Bool {
  require every point in points { @channel < point.values.size }

  points.any(point => point.values[@channel] <= @threshold)
    and points.any(point => point.values[@channel] >= @threshold)
}

// By the reflection principle, a bridge whose ends are a and b standard deviations to the same side
// of the threshold touches it with a chance of exp(-2ab).
fn Barrier.bridge_chance(self, left: Point, right: Point) -> F64 {
  proved require left.tick <= right.tick
  require @channel < left.values.size, @channel < right.values.size

  (from, to) = (left.values[@channel], right.values[@channel])
  deviation = @volatility * F64(distance(left.tick, right.tick)).sqrt()
  if deviation == 0.0 { return 0.0 }
  (-2.0 * ((@threshold - from) / deviation) * ((@threshold - to) / deviation)).exp()
}

// The chance of at least one of two independent events. The usual 1 - (1 - a) * (1 - b) would round
// a tiny chance to zero.
fn either(a: F64, b: F64) -> F64 { a + (1.0 - a) * b }
