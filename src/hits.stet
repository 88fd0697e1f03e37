// Finds the first tick that reaches a limit. It goes through the pieces in order, and splits only
// those in which a limit could be reached.
import ./bridge { Motion, Point }
import ./ceiling { Side, ceiling }
import ./route { Route }
import ./tree { Piece, Tree }

pub data Limit { channel: Int = 0, level: F64, side: Side }

pub fn Limit.at_or_above(level: F64, channel: Int = 0) -> Limit {
  Limit { channel, level, side: :at_or_above }
}

pub fn Limit.at_or_below(level: F64, channel: Int = 0) -> Limit {
  Limit { channel, level, side: :at_or_below }
}

// The position is that of the limit in the caller's list, and the value is its channel's.
pub data Hit { tick: Int, position: Int, value: F64 }

pub fn first(edit tree: Tree, route: Route, limits: [Limit]) -> Hit? {
  if hit_at(tree.find(route.from), limits) is some(hit) { return hit }
  if route.from == route.to { return none }

  (low, high) = route.gaps(tree.outline)
  for passed in 0..high - low + 1 {
    gap = tree.gap(if route.is_forward() { low + passed } else { high - passed })
    if first_in(edit tree, gap, route, limits) is some(hit) { return hit }
  }

  none
}

// Searches all of a gap but its near end.
fn first_in(edit tree: Tree, take gap: Piece, route: Route, limits: [Limit]) -> Hit? {
  var ahead: List<Piece> = [gap]  // The nearest piece is the last.
  while ahead.pop() is some(piece) {
    if route.enters(piece)
        and limits.any(limit => limit.is_possible_in(piece, tree.outline.motion)) {
      (earlier, later) = tree.halves(piece)
      (nearer, farther) = if route.is_forward() { (earlier, later) } else { (later, earlier) }
      ahead.push(farther)
      ahead.push(nearer)
    } else {
      point = route.far_end(piece)
      if route.has(point.tick) and hit_at(point, limits) is some(hit) { return hit }
    }
  }

  none
}

fn hit_at(point: Point, limits: [Limit]) -> Hit? {
  position = try limits.find_where(limit => limit.is_reached_at(point))
  Hit { tick: point.tick, position, value: point.values[limits[position].channel] }
}

fn Limit.is_reached_at(self, point: Point) -> Bool {
  @side.height(point.values[@channel]) >= @side.height(@level)
}

fn Limit.is_possible_in(self, piece: Piece, motion: Motion) -> Bool {
  ceiling(motion, piece.left, piece.right, @channel, @side) >= @side.height(@level)
}
