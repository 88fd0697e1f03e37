// The random numbers of a path. Each is a function of the seed and a tick, with no state that's
// carried from one query to the next, which is why the order of queries can't matter.
//
// Changing anything here changes the path that every seed gives.
import math { tau }
import splitmix

// No number is farther from zero than this, which searches rely on. A fraction has 53 bits, so the
// largest radius is sqrt(106 ln 2), or about 8.572. The rest is room for rounding.
pub const max_normal = 8.6

// Returns the independent standard normal numbers that belong to a tick.
//
// This doesn't use the random package. Its streams may repeat for indexes that are 2^62 apart, as
// the midpoints of a long span are, and its normal numbers may change between releases.
pub fn normals(seed: u64, tick: Int, count: Size) -> List<F64> {
  claim result.size == count

  key = splitmix.mix(seed +% splitmix.increment)
  var state = splitmix.mix(key +% splitmix.mix(u64.wrap(tick)))
  var numbers = List.filled(count, 0.0)
  for edit number in numbers { number = next_normal(edit state) }
  numbers
}

// The Box-Muller transform, which takes a fixed amount of work.
fn next_normal(edit state: u64) -> F64 {
  radius = (-2.0 * (1.0 - next_fraction(edit state)).ln()).sqrt()
  radius * (tau * next_fraction(edit state)).cos()
}

// Returns a number that's at least 0 and less than 1.
fn next_fraction(edit state: u64) -> F64 { F64(splitmix.next(edit state) >> 11) / F64(1 << 53) }
