// Fills in the path between two known points by random midpoint splits.
//
// Given its two ends, a piece of Brownian motion is a Brownian bridge, whatever the drift is and
// whatever happens outside it. So a split needs only the piece's ends and its midpoint's noise.
import math { dot }
import ./noise

// Every channel's value at one tick.
pub data Point { tick: Int, values: List<F64> }

// A span may cover every Int, so a distance needs all 64 bits. The wraps cancel out.
pub fn distance(from: Int, to: Int) -> u64 {
  proved require from <= to

  claim result == to - from

  u64.wrap(to) -% u64.wrap(from)
}

// Rounds down.
pub fn middle(from: Int, to: Int) -> Int {
  require from <= to

  claim if from + 1 < to { from < result < to }

  from + Int(distance(from, to) / 2)
}

// Where a channel with no volatility goes after the span's end.
pub data Line { end: Int, end_value: F64, drift: F64 }

// This has to round as `Motion.advance` does, so that no value passes the one at the largest tick.
fn Line.value(self, tick: Int) -> F64 {
  proved require @end <= tick

  @end_value + @drift * F64(distance(@end, tick))
}

// The source of a path's motion.
pub data Motion {
  seed: u64,
  volatilities: List<F64>,
  loadings: List<List<F64>>,
  // By channel, for those that have one.
  lines: List<Line?> = [],
}
  where loadings.size == volatilities.size
    and every row in loadings { row.size == volatilities.size }

// Returns how far a channel moves, apart from its drift, when the factors move by these amounts.
pub fn Motion.channel_move(self, channel: Size, factor_moves: [F64]) -> F64 {
  require channel < @volatilities.size, factor_moves.size == @volatilities.size

  @volatilities[channel] * dot(@loadings[channel], factor_moves)
}

// Returns the point in the middle of a piece that has at least one tick inside it.
// Searches rely on ceiling.stet bounding this arithmetic, rounding included, so change them
// together.
pub fn Motion.split(self, left: Point, right: Point) -> Point {
  require left.tick < right.tick
  require left.values.size == @volatilities.size, right.values.size == @volatilities.size

  claim never panics
  claim terminates
  claim result.tick == middle(left.tick, right.tick) and result.values.size == @volatilities.size

  tick = middle(left.tick, right.tick)

  // The share is a little under a half if the piece's length is odd.
  share = F64(distance(left.tick, tick)) / F64(distance(left.tick, right.tick))
  deviation = (share * F64(distance(tick, right.tick))).sqrt()

  normals = noise.normals(@seed, tick, @volatilities.size)
  values = List.filled_by(@volatilities.size, channel => {
    // Splitting a line would hand down the rounding of its huge value at the largest tick.
    if @lines.get(channel) is some(some(line)) and line.end < tick { return line.value(tick) }

    expected = left.values[channel] + share * (right.values[channel] - left.values[channel])
    expected + deviation * @channel_move(channel, normals)
  })

  Point { tick, values }
}

// Returns the point at a later tick, when nothing is known of the path after `from`.
pub fn Motion.advance(self, from: Point, tick: Int, drifts: [F64]) -> Point {
  proved require from.tick < tick
  require from.values.size == @volatilities.size, drifts.size == @volatilities.size

  claim result.tick == tick and result.values.size == @volatilities.size

  elapsed = F64(distance(from.tick, tick))
  normals = noise.normals(@seed, tick, @volatilities.size)
  values = List.filled_by(@volatilities.size, channel => {
    expected = from.values[channel] + drifts[channel] * elapsed
    expected + elapsed.sqrt() * @channel_move(channel, normals)
  })

  Point { tick, values }
}

// Defines the point at a tick inside a piece, by plain recursion with no cache.
pub spec fn Motion.point_between(self, left: Point, right: Point, tick: Int) -> Point {
  require left.values.size == @volatilities.size, right.values.size == @volatilities.size
  decreases max(right.tick - left.tick, 0)

  claim result.values.size == @volatilities.size

  if tick >= right.tick { return right }
  if tick <= left.tick { return left }
  point = @split(left, right)
  if tick <= point.tick {
    @point_between(left, point, tick)
  } else {
    @point_between(point, right, tick)
  }
}
