// A point of a path, and the arithmetic of ticks.

// Every channel's value at one tick.
pub data Point { tick: Int, values: List<F64> }

// A span may cover every Int, so a distance needs all 64 bits. The wraps cancel out.
pub fn distance(from: Int, to: Int) -> u64 {
  proved require from <= to

  claim result == to - from

  u64.wrap(to) -% u64.wrap(from)
}

// Rounds down.
pub fn middle(from: Int, to: Int) -> Int {
  require from <= to

  claim if from + 1 < to { from < result < to }

  from + Int(distance(from, to) / 2)
}

pub spec fn is_rising(anchors: [Point]) -> Bool {
  every j in 0..anchors.size {
    every i in 0..j { anchors[i].tick < anchors[j].tick }
  }
}
