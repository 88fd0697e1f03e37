// Finds the path's value at a tick, by splitting only the pieces that hold that tick.
import ./bridge { Point, middle }
import ./cache { Cache }
import ./outline { Outline }

pub type Tree {
  pub readonly outline: Outline,
  // This counts the midpoints that have been worked out, rather than found in the cache.
  pub readonly splits: Int,
  cache: Cache,
}

pub fn Tree.new(take outline: Outline, cache_size: Size) -> Tree {
  Tree { outline, splits: 0, cache: Cache.new(cache_size) }
}

pub fn Tree.forget(edit self) { @cache = Cache.new(@cache.slots.size) }

// The tick must be from the first anchor's to the last one's.
pub fn Tree.find(edit self, tick: Int) -> Point {
  if @cache.get(tick) is some(point) { return point }

  next = @outline.anchors.partition_point(anchor => anchor.tick < tick)
  if @outline.anchors[next].tick == tick { return @outline.anchors[next] }

  var left = @outline.anchors[next - 1], right = @outline.anchors[next]
  loop {
    point = if @cache.get(middle(left.tick, right.tick)) is some(known) {
      copy known
    } else {
      fresh = @outline.motion.split(left, right)
      @cache.put(fresh)
      @splits += 1
      fresh
    }

    if point.tick == tick { return point }
    if tick < point.tick { right = point } else { left = point }
  }
}
