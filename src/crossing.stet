// The chance that a channel touched a threshold between two known points.
import ./bridge { Point, distance }
import ./outline { is_rising }

// A threshold on one channel, with that channel's volatility.
pub data Barrier { channel: Size, threshold: F64, volatility: F64 }

// Returns the chance of a touch from `first` to `last`, given those two and the points in between.
// The path is an independent bridge from each of those points to the next.
pub fn Barrier.chance(self, first: Point, between: [Point], last: Point) -> F64 {
  proved require is_rising(between) and first.tick <= last.tick
  proved require every point in between { first.tick <= point.tick <= last.tick }
  require between.all(point => @channel < point.values.size)
  require @channel < first.values.size, @channel < last.values.size

  if between.is_empty() { return @bridge_chance(first, last) }
  var chance = @bridge_chance(first, between[0])
  for i in 1..between.size {
    chance = either(chance, @bridge_chance(between[i - 1], between[i]))
  }

  either(chance, @bridge_chance(between[between.size - 1], last))
}

// By the reflection principle, a bridge whose ends are a and b standard deviations to the same side
// of the threshold touches it with a chance of exp(-2ab).
fn Barrier.bridge_chance(self, left: Point, right: Point) -> F64 {
  proved require left.tick <= right.tick
  require @channel < left.values.size, @channel < right.values.size

  (from, to) = (left.values[@channel], right.values[@channel])
  if from <= @threshold <= to or to <= @threshold <= from { return 1.0 }

  deviation = @volatility * F64(distance(left.tick, right.tick)).sqrt()
  if deviation == 0.0 { return 0.0 }
  (-2.0 * ((@threshold - from) / deviation) * ((@threshold - to) / deviation)).exp()
}

// The chance of at least one of two independent events. The usual 1 - (1 - a) * (1 - b) would round
// a tiny chance to zero.
fn either(a: F64, b: F64) -> F64 { a + (1.0 - a) * b }
