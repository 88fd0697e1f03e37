// Remembers recent splits. Each tick has one slot that it can go in, and replaces what was there.
import splitmix
import ./point { Point }

const initial_size = 1024

// It grows toward its limit as it's used, so the limit may be more than memory could hold.
pub type Cache {
  pub readonly limit: Size,
  pub readonly slots: List<Point?>,
  puts_until_growth: Size,
}
  claim @slots.size <= @limit

pub fn Cache.new(limit: Size, size: Int = initial_size) -> Cache {
  require size >= 0

  slots: List<Point?> = List.filled(min(size, limit), none)
  Cache { limit, puts_until_growth: slots.size / 4, slots }
}

pub fn Cache.get(self, tick: Int) -> read Point? {
  claim if result is some(point) { point.tick == tick }

  if @slots.is_empty() { return none }
  if @slots[@slot(tick)] is some(point) and point.tick == tick { point } else { none }
}

pub fn Cache.put(edit self, point: Point) {
  if @puts_until_growth > 0 {
    @puts_until_growth -= 1
  } else if @slots.size < @limit {
    self = @grown()
  }

  @store(point)
}

fn Cache.grown(self) -> Cache {
  claim every slot in result.slots {
    slot is none or any kept in @slots { identical(kept, slot) }
  }

  var larger = Cache.new(@limit, 2 * @slots.size)
  for slot in @slots {
    if slot is some(point) { larger.store(point) }
  }

  larger
}

fn Cache.store(edit self, point: Point) {
  if not @slots.is_empty() { @slots[@slot(point.tick)] = point }
}

// The tick is scrambled because midpoints are often multiples of a large power of two.
fn Cache.slot(self, tick: Int) -> Size {
  require not @slots.is_empty()

  Int(splitmix.mix(u64.wrap(tick)) % u64(@slots.size))
}
