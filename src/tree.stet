// Finds the path's value at a tick, by splitting only the pieces that hold that tick.
import ./bridge { Motion }
import ./cache { Cache }
import ./ceiling { ceiling }
import ./halving { halvings, halvings_grow }
import ./outline { Outline }
import ./point { Point, middle }

// The stretch between two neighboring anchors, or a half of another piece.
pub data Piece { left: Point, right: Point }

pub type Tree {
  pub readonly outline: Outline,
  // This counts the midpoints that have been worked out, rather than found in the cache. It stops
  // at the largest Int, so that a statistic can't make a query panic.
  pub readonly splits: Int,
  cache: Cache,
}
  // The cache never holds a wrong point.
  claim every slot in @cache.slots {
    if slot is some(point) { identical(point, @outline.point_at(point.tick)) }
  }

pub fn Tree.new(take outline: Outline, cache_size: Size) -> Tree {
  Tree { outline, splits: 0, cache: Cache.new(cache_size) }
}

pub fn Tree.forget(edit self) { @cache = Cache.new(@cache.limit) }

pub fn Tree.find(edit self, tick: Int) -> Point {
  require @outline.start() <= tick <= @outline.last_tick()

  claim identical(@outline, old @outline)
  claim identical(result, @outline.point_at(tick))
  claim @splits - old @splits <= @outline.depth_at(tick)
  claim Motion.split.calls.size <= @outline.depth_at(tick)
  claim Outline.anchor.calls.size <= @outline.depth() + 3
  claim result.tick == tick
  claim result.values.size == @outline.motion.volatilities.size
  claim terminates

  if @cache.get(tick) is some(point) { return point }

  next = @outline.first_anchor_from(tick)
  var right = copy @outline.anchor(next)
  if right.tick == tick { return right }

  var left = copy @outline.anchor(next - 1)
  spec var levels = 0
  spec end = if tick <= @outline.end() { @outline.end() } else { @outline.last_tick() }
  proof halvings_grow(right.tick - left.tick, end - @outline.start())
  loop {
    decreases right.tick - left.tick

    // The tick stays inside a piece whose splits give the path's own points.
    invariant left.tick < tick < right.tick and is_piece(@outline, left, right)

    // This limits every pass, including those that find their midpoint in the cache.
    invariant levels + halvings(right.tick - left.tick) <= @outline.depth_at(tick)

    // Each pass makes at most one split.
    invariant Motion.split.calls.size <= levels

    point = @midpoint(left, right)
    spec levels += 1
    proof halvings_grow(point.tick - left.tick, right.tick - point.tick)
    if point.tick == tick { return point }
    if tick < point.tick { right = point } else { left = point }
  }
}

// Returns the piece that ends at the anchor in this position.
pub fn Tree.gap(self, position: Size) -> Piece {
  proved require 1 <= position < @outline.anchor_count()

  claim result.is_of(@outline)

  Piece { left: @outline.anchor(position - 1), right: @outline.anchor(position) }
}

// Returns the earlier half of a piece, and the later.
pub fn Tree.halves(edit self, take piece: Piece) -> (Piece, Piece) {
  proved require piece.is_of(@outline) and piece.left.tick + 1 < piece.right.tick

  claim identical(@outline, old @outline)
  claim result.0.is_of(@outline) and result.1.is_of(@outline)
  claim result.0.left.tick == (old piece).left.tick
    and result.1.right.tick == (old piece).right.tick
  claim result.0.right.tick == result.1.left.tick

  Piece { left, right } = take piece
  point = @midpoint(left, right)
  (Piece { left, right: point }, Piece { left: point, right })
}

// Splits a piece, unless the cache has its midpoint.
fn Tree.midpoint(edit self, left: Point, right: Point) -> Point {
  require left.tick + 1 < right.tick
  require left.values.size == @outline.motion.volatilities.size
  require right.values.size == @outline.motion.volatilities.size
  proved require is_piece(@outline, left, right)

  claim identical(@outline, old @outline)
  claim identical(result, @outline.motion.split(left, right, @outline.run_on))
  claim result.values.size == @outline.motion.volatilities.size
  claim left.tick < result.tick < right.tick
  claim @splits <= old @splits + 1
  claim Motion.split.calls.size <= 1

  if @cache.get(middle(left.tick, right.tick)) is some(point) { return point }
  point = @outline.motion.split(left, right, @outline.run_on)
  @cache.put(point)
  if @splits < Int.max_value() { @splits += 1 }
  point
}

// Splitting between these two points gives the path's own points.
spec fn is_piece(outline: Outline, left: Point, right: Point) -> Bool {
  left.values.size == outline.motion.volatilities.size
    and right.values.size == outline.motion.volatilities.size
    and every tick: Int {
      if left.tick < tick < right.tick {
        identical(outline.point_at(tick), outline.point_between(left, right, tick))
      }
    }
}

// Its ends are the path's own points too.
pub spec fn Piece.is_of(self, outline: Outline) -> Bool {
  @left.tick < @right.tick
    and identical(@left, outline.point_at(@left.tick))
    and identical(@right, outline.point_at(@right.tick))
    and is_piece(outline, @left, @right)
}

// No value is a NaN, or passes its piece's ceiling. This is true of every path, but is only tested,
// since the prover can't follow the `ln` and `cos` that the random numbers come from.
pub spec fn is_bounded(outline: Outline) -> Bool {
  (every tick: Int {
    every value in outline.point_at(tick).values { not value.is_nan() }
  })
    and every piece: Piece {
      if piece.is_of(outline) { piece.is_under_ceiling(outline) }
    }
}

pub spec fn Piece.is_under_ceiling(self, outline: Outline) -> Bool {
  require @is_of(outline)

  every tick in @left.tick + 1..@right.tick {
    every channel, value in outline.point_at(tick).values {
      value <= ceiling(outline.motion, @left, @right, channel, :at_or_above)
        and -value <= ceiling(outline.motion, @left, @right, channel, :at_or_below)
    }
  }
}
