// Finds the path's value at a tick, by splitting only the pieces that hold that tick.
import ./bridge { Motion, Point, middle }
import ./cache { Cache }
import ./halving { halvings, halvings_grow }
import ./outline { Outline }

// The stretch between two neighboring anchors, or a half of another piece.
pub data Piece { left: Point, right: Point }

pub type Tree {
  pub readonly outline: Outline,
  // This counts the midpoints that have been worked out, rather than found in the cache. It stops
  // at the largest Int, so that a statistic can't make a query panic.
  pub readonly splits: Int,
  cache: Cache,
}
  // The cache never holds a wrong point.
  claim every slot in @cache.slots {
    if slot is some(point) { identical(point, @outline.point_at(point.tick)) }
  }

pub fn Tree.new(take outline: Outline, cache_size: Size) -> Tree {
  Tree { outline, splits: 0, cache: Cache.new(cache_size) }
}

pub fn Tree.forget(edit self) { @cache = Cache.new(@cache.limit) }

pub fn Tree.find(edit self, tick: Int) -> Point {
  require @outline.start() <= tick <= @outline.end()

  claim identical(@outline, old @outline)
  claim identical(result, @outline.point_at(tick))
  claim @splits - old @splits <= @outline.depth()
  claim Motion.split.calls.size <= @outline.depth()
  claim Outline.anchor.calls.size <= @outline.depth() + 3
  claim result.tick == tick
  claim result.values.size == @outline.motion.volatilities.size
  claim terminates

  if @cache.get(tick) is some(point) { return point }

  next = @outline.first_anchor_from(tick)
  var right = copy @outline.anchor(next)
  if right.tick == tick { return right }

  var left = copy @outline.anchor(next - 1)
  spec var levels = 0
  proof halvings_grow(right.tick - left.tick, @outline.end() - @outline.start())
  loop {
    decreases right.tick - left.tick

    // The tick stays inside a piece whose splits give the path's own points.
    invariant left.tick < tick < right.tick and is_piece(@outline, left, right)

    // This limits every pass, including those that find their midpoint in the cache.
    invariant levels + halvings(right.tick - left.tick) <= @outline.depth()

    // Each pass makes at most one split.
    invariant Motion.split.calls.size <= levels

    point = @midpoint(left, right)
    spec levels += 1
    proof halvings_grow(point.tick - left.tick, right.tick - point.tick)
    if point.tick == tick { return point }
    if tick < point.tick { right = point } else { left = point }
  }
}

// Returns the piece that ends at the anchor in this position.
pub fn Tree.gap(self, position: Size) -> Piece {
  Piece { left: @outline.anchor(position - 1), right: @outline.anchor(position) }
}

// Returns the earlier half of a piece, and the later.
pub fn Tree.halves(edit self, take piece: Piece) -> (Piece, Piece) {
  Piece { left, right } = take piece
  point = @midpoint(left, right)
  (Piece { left, right: point }, Piece { left: point, right })
}

// Splits a piece, unless the cache has its midpoint.
fn Tree.midpoint(edit self, left: Point, right: Point) -> Point {
  require left.tick + 1 < right.tick
  require left.values.size == @outline.motion.volatilities.size
  require right.values.size == @outline.motion.volatilities.size
  proved require is_piece(@outline, left, right)

  claim identical(@outline, old @outline)
  claim identical(result, @outline.motion.split(left, right))
  claim result.values.size == @outline.motion.volatilities.size
  claim left.tick < result.tick < right.tick
  claim @splits <= old @splits + 1
  claim Motion.split.calls.size <= 1

  if @cache.get(middle(left.tick, right.tick)) is some(point) { return point }
  point = @outline.motion.split(left, right)
  @cache.put(point)
  if @splits < Int.max_value() { @splits += 1 }
  point
}

// Splitting between these two points gives the path's own points.
spec fn is_piece(outline: Outline, left: Point, right: Point) -> Bool {
  left.values.size == outline.motion.volatilities.size
    and right.values.size == outline.motion.volatilities.size
    and every tick: Int {
      if left.tick < tick < right.tick {
        identical(outline.point_at(tick), outline.motion.point_between(left, right, tick))
      }
    }
}
