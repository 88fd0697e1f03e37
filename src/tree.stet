// Finds the path's value at a tick, by splitting only the pieces that hold that tick.
import ./bridge { Point, middle }
import ./cache { Cache }
import ./outline { Outline }

pub type Tree {
  pub readonly outline: Outline,
  // This counts the midpoints that have been worked out, rather than found in the cache.
  pub readonly splits: Int,
  cache: Cache,
}
  // The cache never holds a wrong point.
  claim every slot in @cache.slots {
    if slot is some(point) { identical(point, @outline.point_at(point.tick)) }
  }

pub fn Tree.new(take outline: Outline, cache_size: Size) -> Tree {
  Tree { outline, splits: 0, cache: Cache.new(cache_size) }
}

pub fn Tree.forget(edit self) { @cache = Cache.new(@cache.slots.size) }

pub fn Tree.find(edit self, tick: Int) -> Point {
  require @outline.start() <= tick <= @outline.end()

  claim identical(@outline, old @outline)
  claim identical(result, @outline.point_at(tick))

  if @cache.get(tick) is some(point) { return point }

  next = @outline.anchors.partition_point(anchor => anchor.tick < tick)
  if @outline.anchors[next].tick == tick { return @outline.anchors[next] }

  var left = @outline.anchors[next - 1], right = @outline.anchors[next]
  loop {
    invariant left.tick < tick < right.tick
    invariant left.values.size == @outline.motion.volatilities.size
    invariant right.values.size == @outline.motion.volatilities.size
    invariant every slot in @cache.slots {
      if slot is some(kept) { identical(kept, @outline.point_at(kept.tick)) }
    }

    invariant every inside: Int {
      if left.tick < inside < right.tick {
        identical(@outline.point_at(inside), @outline.motion.point_between(left, right, inside))
      }
    }

    point = if @cache.get(middle(left.tick, right.tick)) is some(known) {
      copy known
    } else {
      fresh = @outline.motion.split(left, right)
      @cache.put(fresh)
      @splits += 1
      fresh
    }

    if point.tick == tick { return point }
    if tick < point.tick { right = point } else { left = point }
  }
}
