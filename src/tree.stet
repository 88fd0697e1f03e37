// Finds the path's value at a tick, by splitting only the pieces that hold that tick.
import ./bridge { Motion, Point, middle }
import ./cache { Cache }

pub type Tree {
  pub readonly motion: Motion,
  pub readonly anchors: List<Point>,
  // This counts the midpoints that have been worked out, rather than found in the cache.
  pub readonly splits: Int,
  cache: Cache,
}

pub fn Tree.new(take motion: Motion, take anchors: List<Point>, cache_size: Size) -> Tree {
  Tree { motion, anchors, splits: 0, cache: Cache.new(cache_size) }
}

pub fn Tree.forget(edit self) { @cache = Cache.new(@cache.slots.size) }

// The tick must be from the first anchor's to the last one's.
pub fn Tree.find(edit self, tick: Int) -> Point {
  if @cache.get(tick) is some(point) { return point }

  next = @anchors.partition_point(anchor => anchor.tick < tick)
  if @anchors[next].tick == tick { return @anchors[next] }

  var left = @anchors[next - 1], right = @anchors[next]
  loop {
    point = if @cache.get(middle(left.tick, right.tick)) is some(known) {
      copy known
    } else {
      fresh = @motion.split(left, right)
      @cache.put(fresh)
      @splits += 1
      fresh
    }

    if point.tick == tick { return point }
    if tick < point.tick { right = point } else { left = point }
  }
}
