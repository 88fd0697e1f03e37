// Fills in the path between two known points by random midpoint splits.
//
// Given its two ends, a piece of Brownian motion is a Brownian bridge, whatever the drift is and
// whatever happens outside it. So a split needs only the piece's ends and its midpoint's noise.
import math { dot }
import ./noise
import ./point { Point, distance, middle }
import ./run_on { RunOn }

// The source of a path's motion.
pub data Motion { seed: u64, volatilities: List<F64>, loadings: List<List<F64>> }
  where loadings.size == volatilities.size
    and every row in loadings { row.size == volatilities.size }

// Returns how far a channel moves, apart from its drift, when the factors move by these amounts.
pub fn Motion.channel_move(self, channel: Size, factor_moves: [F64]) -> F64 {
  require channel < @volatilities.size, factor_moves.size == @volatilities.size

  @volatilities[channel] * dot(@loadings[channel], factor_moves)
}

// Returns the point in the middle of a piece that has at least one tick inside it.
// Searches rely on ceiling.stet bounding this arithmetic, rounding included, so change them
// together.
pub fn Motion.split(self, left: Point, right: Point, run_on: RunOn? = none) -> Point {
  require left.tick < right.tick
  require left.values.size == @volatilities.size, right.values.size == @volatilities.size

  claim never panics
  claim terminates
  claim result.tick == middle(left.tick, right.tick) and result.values.size == @volatilities.size

  tick = middle(left.tick, right.tick)

  // The share is a little under a half if the piece's length is odd.
  share = F64(distance(left.tick, tick)) / F64(distance(left.tick, right.tick))
  deviation = (share * F64(distance(tick, right.tick))).sqrt()

  normals = noise.normals(@seed, tick, @volatilities.size)
  values = List.filled_by(@volatilities.size, channel => {
    if run_on is some(past) and past.line_value(tick, channel) is some(value) { return value }

    expected = left.values[channel] + share * (right.values[channel] - left.values[channel])
    expected + deviation * @channel_move(channel, normals)
  })

  Point { tick, values }
}

// Returns the point at the largest tick, for a path that runs on. One at a tick that a query named
// would make the path depend on what it had been asked.
pub fn Motion.last_point(self, run_on: RunOn) -> Point {
  require run_on.channels.size == @volatilities.size

  claim result.tick == Int.max_value() and result.values.size == @volatilities.size

  tick = Int.max_value()
  deviation = F64(distance(run_on.end.tick, tick)).sqrt()
  normals = noise.normals(@seed, tick, @volatilities.size)
  values = List.filled_by(
    @volatilities.size,
    channel => run_on.expected(tick, channel) + deviation * @channel_move(channel, normals),
  )

  Point { tick, values }
}
