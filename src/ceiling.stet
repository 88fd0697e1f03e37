// How far a piece's splits could possibly take a channel, which lets a search skip the piece.
//
// True Brownian motion has no such bound, but this path's random numbers have a largest size.
import ./bridge { Motion }
import ./noise { max_normal }
import ./point { Point, distance }

pub type Side = at_or_above | at_or_below

// Turns a value over if need be, so that farther to this side is always higher.
pub fn Side.height(self, value: F64) -> F64 {
  match self {
    :at_or_above => value
    :at_or_below => -value
  }
}

// Returns a height that no split between these two points can exceed, at any depth.
//
// A split adds its move to a value that's between its piece's ends. So this starts at the higher
// end, and adds the largest move for each depth. It has to multiply and add in the same order as
// `Motion.split`. Rounding never puts two numbers out of order, so the bound then needs no margin,
// and a move that the path loses in rounding is lost here too. With any margin, a search would have
// to read every tick of a flat stretch. A line past the end never turns back, so it stays between
// the piece's ends too.
pub fn ceiling(motion: Motion, left: Point, right: Point, channel: Size, side: Side) -> F64 {
  require channel < motion.volatilities.size
  require channel < left.values.size, channel < right.values.size
  proved require left.tick <= right.tick

  weight = motion.loadings[channel].sum(loading => loading.abs())
  largest_move = motion.volatilities[channel] * (weight * max_normal)
  var height = max(side.height(left.values[channel]), side.height(right.values[channel]))
  var length = distance(left.tick, right.tick)
  while length > 1 {
    length -= length / 2  // This is the longer half.
    largest_deviation = (0.5 * F64(length)).sqrt()
    height += largest_deviation * largest_move
  }

  height
}
