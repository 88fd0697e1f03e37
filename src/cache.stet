// Remembers recent splits. Each tick has one slot that it can go in, and replaces what was there.
import splitmix
import ./bridge { Point }

pub type Cache { pub readonly slots: List<Point?> }

pub fn Cache.new(size: Size) -> Cache { Cache { slots: List.filled(size, none) } }

pub fn Cache.get(self, tick: Int) -> read Point? {
  claim if result is some(point) { point.tick == tick }

  if @slots.is_empty() { return none }
  if @slots[@slot(tick)] is some(point) and point.tick == tick { point } else { none }
}

pub fn Cache.put(edit self, point: Point) {
  if not @slots.is_empty() { @slots[@slot(point.tick)] = point }
}

// The tick is scrambled because midpoints are often multiples of a large power of two.
fn Cache.slot(self, tick: Int) -> Size {
  require not @slots.is_empty()

  Int(splitmix.mix(u64.wrap(tick)) % u64(@slots.size))
}
